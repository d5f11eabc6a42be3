// Times three jobs that clones are typically used for. Pass the names of those to run: database,
// machines or tree. Each prints a digest of its answers, so that two builds can be compared.

import random
import ../clones { FileId, Volume }

const kib = 1024
const mib = 1024 * kib
const gib = 1024 * mib
const block = 4 * kib

type Job {
  volume: Volume,
  rng: random.Rng,

  // Every write takes its bytes from somewhere in here.
  noise: List<u8>,
  buffer: List<u8>,
  digest: u64 = 0,
}

fn Job.new() -> Job {
  var rng = random.new(1)
  noise = rng.bytes(256 * kib)
  Job { volume: Volume.new(8 * gib / block), rng, noise, buffer: List.filled(64 * kib, u8(0)) }
}

fn Job.note(edit self, answer: Int) { @digest = @digest *% 1_000_003 +% u64.wrap(answer) }

fn Job.write(edit self, file: FileId, offset: Size, length: Size) {
  from = @rng.below(@noise.size - length)
  @volume.write(file, offset, @noise[from..from + length])
}

fn Job.read(edit self, file: FileId, offset: Size, length: Size) {
  got = @volume.read_into(file, offset, edit @buffer[..length])
  @note(Int(@buffer[0]) + @buffer[got / 2] + @buffer[got - 1])
}

fn Job.new_file(edit self, size: Size) -> FileId {
  file = @volume.create()
  for offset in 0..size by 128 * kib { @write(file, offset, min(128 * kib, size - offset)) }
  file
}

fn Job.list_runs(edit self) {
  for run in @volume.shared_runs() { @note(run.first_block + run.block_count * run.owners) }
}

// A database takes random writes and reads, and keeps its last 24 snapshots.
fn Job.database(edit self) {
  file = @new_file(gib)
  var snapshots = Deque<FileId>()
  for round in 1..=500 {
    for _ in 0..500 {
      @write(file, @rng.below(gib / block) * block, block)
      for _ in 0..4 { @read(file, @rng.below(gib / block) * block, block) }
    }

    snapshots.push_back(@volume.clone(file))
    if snapshots.size > 24 and snapshots.pop_front() is some(oldest) { @volume.delete(oldest) }
    if round % 10 != 0 { continue }

    @list_runs()
    for snapshot in snapshots {
      for range in @volume.shared_ranges(snapshot) { @note(range.offset + range.length) }
    }
  }
}

// Puts an image together from about 30,000 scattered ranges of four other files.
fn Job.new_image(edit self) -> FileId {
  source_size = 256 * mib
  var sources = List<FileId>()
  for _ in 0..4 { sources.push(@new_file(source_size)) }

  image = @volume.create()
  var size = 0
  while size < gib {
    length = min(@rng.between(1, 16) * block, gib - size)
    from = @rng.below((source_size - length) / block + 1) * block
    @volume.clone_range(sources[@rng.below(4)], from, image, size, length)
    size += length
  }

  image
}

// Returns the offset and length of a machine's request. Nine in ten are in the same twentieth.
fn Job.request(edit self) -> (Size, Size) {
  blocks = @rng.between(1, 16)
  reach = if @rng.below(10) < 9 { gib / block / 20 } else { gib / block }
  (@rng.below(reach - blocks + 1) * block, blocks * block)
}

// Short-lived machines each run on a clone of one image. One starts and one ends in each turn, and
// all that are alive do a twentieth of their work.
fn Job.machines(edit self) {
  image = @new_image()
  var alive = Deque<FileId>()
  for turn in 0..1000 + 19 {
    if turn < 1000 { alive.push_back(@volume.clone(image)) }
    for machine in alive {
      for step in 0..60 {
        (offset, length) = @request()
        if step % 6 == 0 { @write(machine, offset, length) } else { @read(machine, offset, length) }
      }
    }

    if turn >= 19 and alive.pop_front() is some(oldest) { @volume.delete(oldest) }
  }
}

// Overwrites part of a file, appends to it or cuts it short.
fn Job.change(edit self, file: FileId) {
  size = @volume.size(file)
  offset = @rng.below(size)
  match @rng.below(3) {
    0 => @write(file, offset, @rng.between(1, size - offset))
    1 => @write(file, size, @rng.between(1, block))
    else => @volume.resize(file, offset)
  }
}

// A tree of small files is copied again and again, and a few files of each copy are changed.
fn Job.tree(edit self) {
  var originals = List<FileId>()
  for _ in 0..50_000 { originals.push(@new_file(@rng.between(1, 16 * kib))) }

  var copies = Deque<List<FileId>>()
  for _ in 0..100 {
    files = originals.map(file => @volume.clone(file))
    for _ in 0..files.size / 20 {
      file = files[@rng.below(files.size)]
      if @volume.size(file) > 0 { @change(file) }
    }

    copies.push_back(files)
    if copies.size > 20 and copies.pop_front() is some(oldest) {
      for file in oldest { @volume.delete(file) }
    }
  }
}

pub type JobName = database | machines | tree

// Runs a job on a new volume, and sums up its answers.
pub fn run(name: JobName) -> Text {
  var job = Job.new()
  match name {
    :database => job.database()
    :machines => job.machines()
    :tree => job.tree()
  }

  job.list_runs()
  "{job.volume.used_blocks()} blocks in use, digest {job.digest}"
}

fn main() -> u8 {
  for word in Env.args() {
    name = JobName.from_name(word.text()) else {
      Log.line("the jobs are database, machines and tree")
      return 2
    }

    start = Clock.monotonic()
    Console.print("{name.name}: {run(name)}")
    Log.line("it took {Clock.monotonic() - start}")
  }

  0
}
