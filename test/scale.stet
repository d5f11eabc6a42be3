// Clones files so large that the wrong kind of cost, for each block or for each pair of runs, would
// take minutes. The right kind takes a small fraction of the time that's allowed. cost.stet
// looks for smaller slowdowns.

import random
import ../clones { FileId, Range, Refusal, SharedRun, Usage, Volume }
import ./support/checks { check }

fn check_quick(rule: Str, work: fn() fails Refusal) {
  start = Clock.monotonic()
  work()
  check(Clock.monotonic() - start < 10s, rule)
}

fn one_long_run() {
  blocks = 1 << 26
  var volume = Volume.new(blocks, block_size: 1)
  original = volume.create()
  volume.write(original, 0, List.filled(blocks, u8(7)))

  check_quick("a clone's time doesn't depend on its blocks", () => {
    for _ in 0..50_000 { _ = volume.clone(original) }
  })

  expected = SharedRun { first_block: 0, block_count: blocks, owners: 50_001 }
  check(volume.shared_runs() == [expected], "the clones are counted in one run")

  check_quick("clearing doesn't take time for each block", () => {
    for _ in 0..50_000 { volume.clear_range(volume.clone(original), 1, blocks - 2) }
  })

  middle = SharedRun { ..expected, first_block: 1, block_count: blocks - 2 }
  check(volume.shared_runs()[1] == middle, "the cleared clones no longer count")
}

// Every extent of one file points to the same blocks, which another has cut into many runs.
fn many_extents_over_many_runs() {
  runs = 200_000
  var volume = Volume.new(runs, block_size: 1)
  (original, striped, repeated) = (volume.create(), volume.create(), volume.create())
  volume.write(original, 0, List.filled_by(runs, at => u8(at % 251)))
  for at in 0..runs { volume.clone_range(original, 0, repeated, at * runs, runs) }
  for at in 0..runs by 2 { volume.clone_range(original, at, striped, at, 1) }

  var clone = repeated
  check_quick("a clone visits each run once", () => { clone = volume.clone(repeated) })

  shared = volume.shared_runs()
  check(shared.size == runs, "each block is a run")
  check(shared.all(run => run.owners == 2 * runs + 2 - run.first_block % 2), "every range counts")
  check(
    volume.read(clone, (runs - 1) * runs, runs) == volume.read(original, 0, runs),
    "the clone ends with the original's bytes",
  )

  check_quick("listing the shared ranges visits each run once", () => {
    whole = Range { offset: 0, length: runs * runs }
    check(volume.shared_ranges(repeated) == [whole], "the whole file is shared")
  })

  ranged = volume.create()
  check_quick("a cloned range visits each run once", () => {
    for _ in 0..2 { volume.clone_range(repeated, 0, ranged, 0, runs * runs) }
  })

  check(
    volume.shared_runs().all(run => run.owners == 3 * runs + 2 - run.first_block % 2),
    "a range that's cloned over itself counts once",
  )

  check_quick("a delete visits each run once", () => {
    for file in [original, repeated, striped, clone, ranged] { volume.delete(file) }
  })

  check(volume.used_blocks() == 0, "every block is freed")
}

// These are all the calls that go through a file's runs, apart from `extents`, which lists each run
// under each extent, and `share_again`, which would give this file as many.
type Call =
  | clone
  | clone_range
  | clone_over
  | delete
  | write
  | read
  | cut
  | clear_range
  | shared_runs
  | shared_ranges
  | measure
  | preview_share_again

fn make_call(call: Call, edit volume: Volume, file: FileId) {
  size = volume.size(file)
  match call {
    :clone => for _ in 0..3 { volume.delete(volume.clone(file)) }
    :clone_range => volume.clone_range(file, 0, file, size, size)
    :clone_over =>
      volume.clone_range(file, volume.block_size(), file, 0, size - volume.block_size())
    :delete => volume.delete(file)
    :write => volume.write(file, size / 2, "x") catch :full {}
    :read => _ = volume.read(file, size / 2, 1 << 20)
    :cut => volume.resize(file, 1)
    :clear_range => volume.clear_range(file, 1, size - 2)
    :shared_runs => _ = volume.shared_runs()
    :shared_ranges => _ = volume.shared_ranges(file)
    :measure => _ = volume.measure([file])
    :preview_share_again => _ = volume.preview_share_again([file])
  }
}

// A file's extents overlap in every way, over many runs, and it has blocks of its own between them.
// The volume is full, so that a cut or a clear has to look for a block that it frees.
fn no_call_takes_time_for_each_pair() {
  (runs, size) = (200_000, 2)
  var volume = Volume.new(2 * runs, block_size: size), rng = random.new(1)
  (original, striped, file) = (volume.create(), volume.create(), volume.create())
  volume.write(original, 0, rng.bytes(runs * size))
  for _ in 0..runs {
    start = rng.below(runs)
    length = rng.between(1, runs - start)
    volume.clone_range(original, start * size, file, volume.size(file), length * size)
    volume.write(file, volume.size(file), rng.bytes(size))
  }

  for at in 0..runs * size by 2 * size { volume.clone_range(original, at, striped, at, size) }

  for call in Call.all {
    var fresh = copy volume
    check_quick("{call.name} visits each run once", () => make_call(call, edit fresh, file))
  }
}

// A guest deletes its files one at a time, so the image has more runs at each call. It then clears
// them all at once, from a full volume.
fn many_small_clears() {
  (pieces, size) = (200_000, 4)
  var volume = Volume.new(3 * pieces, block_size: size)
  image = volume.create()
  volume.write(image, 0, List.filled(3 * pieces * size, u8(7)))
  snapshot = volume.clone(image)
  volume.clear_range(snapshot, size, (3 * pieces - 2) * size)

  filler = volume.create()
  check_quick("clearing takes no time for the runs outside its range", () => {
    for at in 0..pieces {
      volume.clear_range(image, (3 * at + 1) * size - Int(at > 0), size + Int(at > 0))
      volume.write(filler, at * size, "x")
    }
  })

  check(volume.free_blocks() == 0, "each clear frees one block")
  check_quick("one clear frees many runs", () => {
    volume.clear_range(image, 1, volume.size(image) - 2)
  })

  check(volume.used_blocks() == pieces + 4, "the image keeps a copy of each end")
}

// Returns a file whose blocks are zeros but for their last four bytes, which number them from 1.
fn numbered(edit volume: Volume, blocks: Int) -> FileId {
  (file, size) = (volume.create(), volume.block_size())
  var bytes = List.filled(size, u8(0))
  for at in 0..blocks {
    bytes[size - 4..].copy_from(u32(at + 1).be_bytes())
    volume.write(file, at * size, bytes)
  }

  file
}

fn check_sharing(what: Str, edit volume: Volume, files: [FileId], freed: Int, used: Int) {
  check_quick("the preview of {what} is quick", () => {
    check(volume.preview_share_again(files) == freed, "the preview of {what} is {freed}")
  })

  check_quick("sharing {what} again is quick", () => {
    check(volume.share_again(files) == freed, "sharing {what} again frees {freed}")
  })

  check(volume.used_blocks() == used, "{what} ends up in {used} blocks")
}

// Each of a thousand clones of a 1 GiB image has copied one unit, to write the same block.
fn fleet() {
  var volume = Volume.new(400_000)
  image = numbered(edit volume, 262_144)
  machines = List.filled_by(1000, _ => volume.clone(image))
  for at, machine in machines { volume.write(machine, 32 * at * 4096, "x".repeat(4096)) }

  check_quick("measuring a fleet is quick", () => {
    expected = Usage { blocks: 294_144, exclusive_blocks: 32_000 }
    check(volume.measure(machines) == expected, "each machine has one unit to itself")
  })

  check_sharing("a fleet", edit volume, [image] + machines, freed: 31_999, used: 262_145)
}

fn equal_blocks() {
  blocks = 262_144
  var volume = Volume.new(blocks)
  file = volume.create()
  for at in 0..blocks { volume.write(file, at * 4096, "x".repeat(4096)) }
  check_sharing("a file of equal blocks", edit volume, [file], freed: blocks - 1, used: 1)
}

// Many clones, and a file with many extents, all move from the same many runs to another copy that
// has as many.
fn many_files_over_many_runs() {
  (runs, size) = (200_000, 4)
  var volume = Volume.new(2 * runs, block_size: size)
  (kept, moved) = (numbered(edit volume, runs), numbered(edit volume, runs))
  (unlisted, striped, repeated) = (volume.clone(kept), volume.create(), volume.create())
  machines = List.filled_by(runs, _ => volume.clone(moved))
  for _ in 0..runs {
    volume.clone_range(moved, 0, repeated, volume.size(repeated), runs * size)
  }

  for at in 0..runs * size by 2 * size {
    volume.clone_range(kept, at, unlisted, runs * size + at, size)
    volume.clone_range(moved, at, striped, at, size)
  }

  files = machines + [moved, striped, repeated, kept]
  check_sharing("many files over many runs", edit volume, files, freed: runs, used: runs)
}

fn main() {
  one_long_run()
  many_extents_over_many_runs()
  no_call_takes_time_for_each_pair()
  many_small_clears()
  fleet()
  equal_blocks()
  many_files_over_many_runs()
}
