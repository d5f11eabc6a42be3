import random
import ../clones { Extent, FileId, Range, Refusal, SharedRun, Volume }
import ./model { Model, PlainFile, RangeStep, Step, after, owners }

data Pair { volume: Volume, ids: List<FileId> = [], model: Model }

fn Pair.new(block_count: Int, block_size: Int, copy_blocks: Int) -> Pair {
  Pair {
    volume: Volume.new(block_count, block_size, copy_blocks),
    model: Model { block_count, block_size, copy_blocks },
  }
}

fn Pair.apply_to_volume(edit self, step: Step) fails Refusal {
  match step {
    :create => @ids.push(@volume.create())
    :clone(file) => @ids.push(@volume.clone(@ids[file]))
    :delete(file) => @volume.delete(@ids.remove(file))
    :write(file, offset, bytes) => @volume.write(@ids[file], offset, bytes)
    :resize(file, size) => @volume.resize(@ids[file], size)
    :clone_range(r) => @volume.clone_range(@ids[r.source], r.from, @ids[r.target], r.to, r.length)
  }
}

// A step that's refused leaves the model as it was, so the comparison shows if the volume changed.
fn Pair.apply(edit self, step: Step) {
  var actual: Refusal? = none, expected: Refusal? = none
  @apply_to_volume(step) catch refusal { actual = refusal }
  @model = after(@model, step) catch refusal {
    expected = refusal
    @model
  }

  expect actual == expected
  @compare()
}

fn Pair.compare(self) {
  counts = owners(@model)
  for at, file in @model.files {
    id = @ids[at]
    expect @volume.read(id, 0, file.bytes.size + 1) == file.bytes
    expect @volume.shared_ranges(id) == plain_shared_ranges(file, counts, @model.block_size)
    expect @volume.extents(id) == plain_extents(file, counts, @model.block_size)
  }

  pointers = List.filled_by(@model.block_count, block => counts.get(block) else 0)
  expect @volume.shared_runs() == plain_shared_runs(pointers)
  expect @volume.used_blocks() == counts.size
}

fn plain_extents(file: PlainFile, counts: Map<Int, Int>, block_size: Int) -> List<Extent> {
  var extents = List<Extent>()
  for at, label in file.labels {
    block = label else continue
    length = min(block_size, file.bytes.size - at * block_size)
    if at > 0 and file.labels[at - 1] == block - 1 and counts[block - 1] == counts[block] {
      extents[extents.size - 1].length += length
    } else {
      offset = at * block_size
      extents.push(Extent { offset, length, first_block: block, owners: counts[block] })
    }
  }

  extents
}

fn plain_shared_runs(pointers: [Int]) -> List<SharedRun> {
  var runs = List<SharedRun>(), first_block = 0
  for same in pointers.chunks_by(count => count) {
    if same[0] > 1 {
      runs.push(SharedRun { first_block, block_count: same.size, owners: same[0] })
    }

    first_block += same.size
  }

  runs
}

fn plain_shared_ranges(file: PlainFile, counts: Map<Int, Int>, block_size: Int) -> List<Range> {
  is_shared = file.labels.map(label => label is some(block) and counts[block] > 1)
  var ranges = List<Range>(), offset = 0
  for same in is_shared.chunks_by(flag => flag) {
    length = min(same.size * block_size, file.bytes.size - offset)
    if same[0] { ranges.push(Range { offset, length }) }
    offset += length
  }

  ranges
}

// Offsets are in a file's first `reach` blocks, and ranges cover up to `longest`.
fn random_step(edit rng: random.Rng, model: Model, reach: Int, longest: Int) -> Step {
  if model.files.is_empty() { return :create }

  block_size = model.block_size
  file = rng.below(model.files.size)
  offset = rng.below(reach * block_size)
  match rng.below(20) {
    0 => if model.files.size < 4 { :create } else { :delete(file) }
    1..=2 => if model.files.size < 4 { :clone(file) } else { :delete(file) }
    3..=4 => :resize(file, offset)
    5..=11 => :write(file, offset, rng.bytes(rng.below(longest * block_size + 1)))
    else => {
      size = model.files[file].bytes.size
      from = rng.below(size / block_size + 1) * block_size + Int(rng.chance(0.05))
      to = rng.below(reach) * block_size + Int(rng.chance(0.05))
      length = if rng.chance(0.3) {
        max(size - from, 0)
      } else {
        rng.below(longest + 1) * block_size
      }

      :clone_range(RangeStep {
        source: file,
        from,
        target: rng.below(model.files.size),
        to,
        length,
      })
    }
  }
}

test "a small volume that's often full agrees with the plain version" (seed: u64) {
  var rng = random.new(seed)
  var pair =
    Pair.new(1 + rng.below(30), block_size: 1 + rng.below(4), copy_blocks: 1 + rng.below(5))
  for _ in 0..150 {
    pair.apply(random_step(edit rng, pair.model, reach: 12, longest: 5))
  }

  while not pair.ids.is_empty() { pair.apply(:delete(0)) }
  expect pair.volume.used_blocks() == 0
}

test "so does one with more runs than a node of a tree can hold" {
  var rng = random.new(each(1, 2)), pair = Pair.new(1500, block_size: 2, copy_blocks: 2)
  pair.apply(:create)
  pair.apply(:write(0, 0, rng.bytes(1200)))
  pair.apply(:clone(0))
  for block in 0..600 by 4 { pair.apply(:write(1, 2 * block, rng.bytes(1))) }
  pair.apply(:clone(1))

  // There are 150 runs between the written units, and the units' new blocks make one more.
  expect pair.volume.shared_runs().size == 151 and pair.volume.extents(pair.ids[1]).size == 300

  for _ in 0..150 {
    pair.apply(random_step(edit rng, pair.model, reach: 600, longest: 20))
  }
}

test "so does one with blocks of a realistic size" (seed: u64) {
  var rng = random.new(seed)
  block_size = [512, 3000, 4096, 4096, 8192][rng.below(5)]
  var pair = Pair.new(1 + rng.below(40), block_size, copy_blocks: 1 + rng.below(8))
  for _ in 0..40 {
    pair.apply(random_step(edit rng, pair.model, reach: 8, longest: 3))
  }
}

// Only a file with many extents that's cloned twice in a row gets a baseline.
test "so do many clones of one scattered file, whatever becomes of it" (seed: u64) {
  var rng = random.new(seed), pair = Pair.new(700, block_size: 1, copy_blocks: 1 + rng.below(4))
  pair.apply(:create)
  pair.apply(:create)
  pair.apply(:write(0, 0, rng.bytes(300)))
  for to in 0..200 by 4 {
    length = if to == 196 { rng.between(1, 200) } else { rng.between(2, 4) }
    pair.apply(:clone_range(RangeStep { source: 0, from: rng.below(100), target: 1, to, length }))
  }

  for _ in 0..2 { pair.apply(:clone(1)) }
  for _ in 0..50 {
    if pair.ids.is_empty() { return }

    file = rng.below(pair.ids.size)
    match rng.below(6) {
      0 => for _ in 0..2 { pair.apply(:clone(file)) }
      1..=2 if pair.ids.size > 3 => pair.apply(:delete(file))
      else => pair.apply(random_step(edit rng, pair.model, reach: 250, longest: 6))
    }
  }

  while not pair.ids.is_empty() { pair.apply(:delete(rng.below(pair.ids.size))) }
  expect pair.volume.used_blocks() == 0
}
