import random
import ../clones { Extent, FileId, Range, Refusal, SharedRun, Volume }
import ./model {
  Model, PlainFile, RangeStep, Step, after, largest_file, owners, plain_measure, plain_read,
}

data Pair { volume: Volume, ids: List<FileId> = [], deleted: List<FileId> = [], model: Model }

fn Pair.new(block_count: Int, block_size: Int, copy_blocks: Int) -> Pair {
  Pair {
    volume: Volume.new(block_count, block_size, copy_blocks),
    model: Model { block_count, block_size, copy_blocks },
  }
}

fn Pair.apply_to_volume(edit self, step: Step) fails Refusal {
  ids = @ids + @deleted
  match step {
    :create => @ids.push(@volume.create())
    :clone(file) => @ids.push(@volume.clone(ids[file]))
    :delete(file) => {
      @volume.delete(ids[file])
      @deleted.push(@ids.remove(file))
    }
    :write(file, offset, bytes) => @volume.write(ids[file], offset, bytes)
    :resize(file, size) => @volume.resize(ids[file], size)
    :clear_range(file, offset, length) => @volume.clear_range(ids[file], offset, length)
    :clone_range(r) => @volume.clone_range(ids[r.source], r.from, ids[r.target], r.to, r.length)
    :share_again(listed) => {
      files = listed.map(file => ids[file])
      were_used = @volume.used_blocks()
      preview: Int? = @volume.preview_share_again(files) catch :no_such_file { none }
      freed = @volume.share_again(files)
      expect freed == preview and freed == were_used - @volume.used_blocks()
    }
  }
}

// A step that's refused leaves the model as it was, so the comparison shows if the volume changed.
fn Pair.apply(edit self, step: Step) {
  var actual: Refusal? = none, expected: Refusal? = none
  @apply_to_volume(step) catch refusal { actual = refusal }
  @model = after(@model, step) catch refusal {
    expected = refusal
    @model
  }

  expect actual == expected
  @compare()
}

fn Pair.compare(self) {
  counts = owners(@model)
  for at, file in @model.files {
    id = @ids[at]
    expect @volume.size(id) == file.size
    for (start, end) in ranges_to_read(file, @model.block_size) {
      expect @volume.read(id, start, end - start) == plain_read(file, @model.block_size, start, end)
    }

    extents = plain_extents(file, counts, @model.block_size)
    expect @volume.extents(id) == extents
    expect @volume.shared_ranges(id) == plain_shared_ranges(extents)
  }

  // These lists are the last few files, and then the first of those again.
  for first in 0..@ids.size {
    listed = List.filled_by(@ids.size - first, at => first + at) + [first]
    expect @volume.measure(listed.map(file => @ids[file])) == plain_measure(@model, listed)
  }

  for id in @deleted {
    expect @volume.measure(@ids + [id]) fails :no_such_file
    expect @volume.preview_share_again(@ids + [id]) fails :no_such_file
    expect @volume.size(id) fails :no_such_file
    expect @volume.read(id, 0, 1) fails :no_such_file
    expect @volume.extents(id) fails :no_such_file
    expect @volume.shared_ranges(id) fails :no_such_file
  }

  pointers = List.filled_by(@model.block_count, block => counts.get(block) else 0)
  expect @volume.shared_runs() == plain_shared_runs(pointers)
  expect @volume.used_blocks() == counts.size
}

// `choose` is given the number of files that are left, and returns the position of the next to go.
fn Pair.check_deleting_frees_all(edit self, choose: fn(Int) -> Int) {
  while not @ids.is_empty() { @apply(:delete(choose(@ids.size))) }
  expect @volume.used_blocks() == 0
}

// These cover all of a file and a little more, apart from the middle of any hole of over a
// megabyte.
fn ranges_to_read(file: PlainFile, block_size: Int) -> List<(Int, Int)> {
  var ranges = List<(Int, Int)>(), start = 0, end = block_size
  for offset in file.blocks.keys().sorted().map(at => at * block_size) + [file.size] {
    if offset - end > 1 << 20 {
      ranges.push((start, end))
      start = offset - block_size - 1
    }

    end = offset + 2 * block_size + 1
  }

  ranges + [(start, end)]
}

fn plain_extents(file: PlainFile, counts: Map<Int, Int>, block_size: Int) -> List<Extent> {
  var extents = List<Extent>()
  for at in file.blocks.keys().sorted() {
    label = file.blocks[at].label
    offset = at * block_size
    length = min(block_size, file.size - offset)
    if file.blocks.get(at - 1)?.label == label - 1 and counts[label - 1] == counts[label] {
      extents[extents.size - 1].length += length
    } else {
      extents.push(Extent { offset, length, first_block: label, owners: counts[label] })
    }
  }

  extents
}

fn plain_shared_runs(pointers: [Int]) -> List<SharedRun> {
  var runs = List<SharedRun>(), first_block = 0
  for same in pointers.chunks_by(count => count) {
    if same[0] > 1 {
      runs.push(SharedRun { first_block, block_count: same.size, owners: same[0] })
    }

    first_block += same.size
  }

  runs
}

fn plain_shared_ranges(extents: [Extent]) -> List<Range> {
  var ranges = List<Range>()
  for extent in extents.filter(extent => extent.owners > 1) {
    if ranges.last().map(last => last.offset + last.length) == extent.offset {
      ranges[ranges.size - 1].length += extent.length
    } else {
      ranges.push(Range { offset: extent.offset, length: extent.length })
    }
  }

  ranges
}

// One in twenty has been deleted, if any has.
fn Pair.random_file(self, edit rng: random.Rng) -> Int {
  if not @deleted.is_empty() and rng.chance(0.05) { return @ids.size + rng.below(@deleted.size) }
  rng.below(@ids.size)
}

// Offsets are in the `reach` blocks after one of the origins. A range covers up to `longest`, or
// else the rest of its file.
fn Pair.random_step(
  self,
  edit rng: random.Rng,
  reach: Int,
  longest: Int,
  origins: [Int] = [0],
) -> Step {
  if @ids.is_empty() { return :create }

  block_size = @model.block_size
  file = @random_file(edit rng)
  origin = origins[rng.below(origins.size)] * block_size
  offset = min(origin + rng.below(reach * block_size), largest_file)
  match rng.below(23) {
    0 => if @ids.size < 4 { :create } else { :delete(file) }
    1..=2 => if @ids.size < 4 { :clone(file) } else { :delete(file) }
    3..=4 => :resize(file, offset)
    5..=11 => :write(file, offset, rng.bytes(rng.below(longest * block_size + 1)))
    12..=14 => {
      length = if rng.chance(0.1) { largest_file } else { rng.below(longest * block_size + 1) }
      step = if rng.chance(0.3) { block_size } else { 1 }
      :clear_range(file, offset / step * step, length / step * step)
    }
    else => {
      size = @model.files.get(file)?.size else 0
      first = origins[rng.below(origins.size)]
      most = if origins.size > 1 { reach } else { largest_file }
      block = first + rng.below((size / block_size - first).clamp(0, most) + 1)
      from = min(block * block_size + Int(rng.chance(0.05)), largest_file)
      to = min(offset / block_size * block_size + Int(rng.chance(0.05)), largest_file)
      length = if rng.chance(0.3) {
        max(size - from, 0)
      } else {
        rng.below(longest + 1) * block_size
      }

      :clone_range(RangeStep { source: file, from, target: @random_file(edit rng), to, length })
    }
  }
}

test "a small volume that's often full agrees with the plain version" (seed: u64) {
  var rng = random.new(seed)
  var pair =
    Pair.new(1 + rng.below(30), block_size: 1 + rng.below(4), copy_blocks: 1 + rng.below(5))
  for _ in 0..150 {
    pair.apply(pair.random_step(edit rng, reach: 12, longest: 5))
  }

  pair.check_deleting_frees_all(_ => 0)
}

// Here an end of the range is often shared, with another file or with the range itself, and only
// fits if the holes free a block.
test "clearing parts of shared blocks on a nearly full volume agrees with the plain version" (
  seed: u64,
) {
  var rng = random.new(seed)
  (blocks, size) = (rng.between(1, 6), rng.between(2, 4))
  var pair = Pair.new(blocks + rng.below(3), block_size: size, copy_blocks: 1 + rng.below(4))
  pair.apply(:create)
  pair.apply(:write(0, 0, rng.bytes(blocks * size - rng.below(size))))
  pair.apply(:create)
  for _ in 0..15 {
    for _ in 0..3 {
      (source, target) = (rng.below(2), rng.below(2))
      (from, to) = (rng.below(blocks) * size, rng.below(6) * size)
      pair.apply(:clone_range(RangeStep { source, from, target, to, length: size }))
    }

    pair.apply(:write(rng.below(2), rng.below(6 * size), rng.bytes(size)))
    pair.apply(:clear_range(rng.below(2), rng.below(4 * size), rng.below(5 * size)))
  }
}

test "a volume with more runs than a node of a tree can hold agrees with the plain version" {
  var rng = random.new(each(1, 2)), pair = Pair.new(1500, block_size: 2, copy_blocks: 2)
  pair.apply(:create)
  pair.apply(:write(0, 0, rng.bytes(1200)))
  pair.apply(:clone(0))
  for block in 0..600 by 4 { pair.apply(:write(1, 2 * block, rng.bytes(1))) }
  pair.apply(:clone(1))

  // There are 150 runs between the written units, and the units' new blocks make one more.
  expect pair.volume.shared_runs().size == 151 and pair.volume.extents(pair.ids[1]).size == 300

  for _ in 0..150 {
    pair.apply(pair.random_step(edit rng, reach: 600, longest: 20))
  }
}

test "a volume with blocks of a realistic size agrees with the plain version" (seed: u64) {
  var rng = random.new(seed)
  block_size = [512, 3000, 4096, 4096, 8192][rng.below(5)]
  var pair = Pair.new(1 + rng.below(40), block_size, copy_blocks: 1 + rng.below(8))
  for _ in 0..40 { pair.apply(pair.random_step(edit rng, reach: 8, longest: 3)) }
}

// The origins are just below the largest row, the largest volume and the largest file.
test "files that are written far from their starts agree with the plain version" (seed: u64) {
  var rng = random.new(seed)
  block_size = [1, 1, 3, 512, 4096][rng.below(5)]
  var pair = Pair.new(10 + rng.below(90), block_size, copy_blocks: [1, 3, 4, 1 << 40][rng.below(4)])
  origins = [0, (1 << 32) - 4, (1 << 48) / block_size - 4, largest_file / block_size - 6]
  for _ in 0..100 {
    pair.apply(pair.random_step(edit rng, reach: 8, longest: 4, origins: origins))
  }

  pair.check_deleting_frees_all(_ => 0)
}

// Only a file with many extents that's cloned twice in a row gets a baseline.
test "many clones of one scattered file agree with the plain version" (seed: u64) {
  var rng = random.new(seed), pair = Pair.new(700, block_size: 1, copy_blocks: 1 + rng.below(4))
  pair.apply(:create)
  pair.apply(:create)
  pair.apply(:write(0, 0, rng.bytes(300)))
  for to in 0..200 by 4 {
    length = if to == 196 { rng.between(1, 200) } else { rng.between(2, 4) }
    pair.apply(:clone_range(RangeStep { source: 0, from: rng.below(100), target: 1, to, length }))
  }

  for _ in 0..2 { pair.apply(:clone(1)) }
  for _ in 0..50 {
    if pair.ids.is_empty() { return }

    file = rng.below(pair.ids.size)
    match rng.below(6) {
      0 => for _ in 0..2 { pair.apply(:clone(file)) }
      1..=2 if pair.ids.size > 3 => pair.apply(:delete(file))
      else => pair.apply(pair.random_step(edit rng, reach: 250, longest: 6))
    }
  }

  pair.check_deleting_frees_all(left => rng.below(left))
}

// Ranges of more than 128 blocks take another path, where several of them overlap.
test "long ranges that overlap, among a file's own blocks, agree with the plain version" (
  seed: u64,
) {
  var rng = random.new(seed), pair = Pair.new(700, block_size: 1, copy_blocks: 1 + rng.below(4))
  pair.apply(:create)
  pair.apply(:create)
  pair.apply(:write(0, 0, rng.bytes(500)))
  for _ in 0..rng.between(2, 5) {
    length = rng.between(120, 250)
    (from, to) = (rng.below(500 - length), pair.model.files[1].size + rng.below(2))
    pair.apply(:clone_range(RangeStep { source: 0, from, target: 1, to, length }))
  }

  pair.apply(:delete(0))
  for _ in 0..10 {
    pair.apply(pair.random_step(edit rng, reach: 600, longest: 20))
  }
}

// Returns a step that may share again. Its bytes are mostly zeros and ones, in rows as long as half
// a block, so that many blocks come to be equal.
fn Pair.repetitive_step(self, edit rng: random.Rng, reach: Int, longest: Int) -> Step {
  if not @ids.is_empty() and rng.chance(0.15) {
    return :share_again(List.filled_by(rng.below(6), _ => @random_file(edit rng)))
  }

  step = @random_step(edit rng, reach, longest)
  :write(file, offset, noise) = step else return step
  row = @model.block_size.ceil_div(2)
  bytes = List.filled_by(noise.size, at => noise[max(at - (offset + at) % row, 0)])
  :write(file, offset, bytes.map(byte => if byte < 240 { byte % 2 } else { byte }))
}

test "files that share their equal blocks again agree with the plain version" (seed: u64) {
  var rng = random.new(seed)
  block_size = [1, 2, 2, 3, 4, 1000, 4096, 6000][rng.below(8)]
  var pair = Pair.new(1 + rng.below(60), block_size, copy_blocks: 1 + rng.below(5))
  for _ in 0..if block_size < 1000 { 120 } else { 30 } {
    pair.apply(pair.repetitive_step(edit rng, reach: 12, longest: 5))
  }

  pair.check_deleting_frees_all(_ => 0)
}

// With bytes of every value, only a few blocks move at a time, and most of a clone's tree stays
// shared. A clone loses its baseline if any of its blocks move, and keeps it if none do.
test "clones of a scattered file that share again agree with the plain version" (seed: u64) {
  var rng = random.new(seed), pair = Pair.new(900, block_size: 1, copy_blocks: 1 + rng.below(4))
  pair.apply(:create)
  pair.apply(:write(0, 0, rng.bytes(400)))
  pair.apply(:share_again([0]))
  for _ in 0..25 {
    if pair.ids.is_empty() { return }

    file = rng.below(pair.ids.size)
    match rng.below(6) {
      0 if pair.ids.size < 5 => for _ in 0..2 { pair.apply(:clone(file)) }
      1 if pair.ids.size > 2 => pair.apply(:delete(file))
      2..=3 => pair.apply(:write(file, rng.below(400), rng.bytes(3)))
      else => pair.apply(pair.repetitive_step(edit rng, reach: 400, longest: 6))
    }

    if not pair.ids.is_empty() and rng.chance(0.3) {
      pair.apply(:share_again(List.filled_by(2, _ => rng.below(pair.ids.size))))
    }
  }

  pair.check_deleting_frees_all(left => rng.below(left))
}

// The files have more extents than the volume has blocks in use, so it only keeps four footprints.
test "more versions of a file than the volume keeps footprints for agree with the plain version" {
  var rng = random.new(each(0..4)), pair = Pair.new(200, block_size: 1, copy_blocks: 1)
  pair.apply(:create)
  pair.apply(:write(0, 0, rng.bytes(20)))
  for to in 20..80 {
    pair.apply(:clone_range(RangeStep { source: 0, from: rng.below(20), target: 0, to, length: 1 }))
  }

  for _ in 0..40 {
    file = rng.below(pair.ids.size)
    if rng.chance(0.6) { pair.apply(:write(file, rng.below(80), rng.bytes(1))) }
    for _ in 0..[1, 2, 2, 10][rng.below(4)] { pair.apply(:clone(file)) }
    while pair.ids.size > 6 { pair.apply(:delete(rng.below(pair.ids.size))) }
  }

  pair.check_deleting_frees_all(_ => 0)
}
