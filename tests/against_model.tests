import random
import ../clones { FileId, Range, Refusal, SharedRun, Volume }
import ./model { Model, PlainFile, RangeStep, Step, after, owners }

// `places` has the block where each of the model's labels was first seen.
data Pair { volume: Volume, ids: List<FileId> = [], model: Model, places: Map<Int, Int> = Map() }

fn Pair.new(block_count: Int, block_size: Int, copy_blocks: Int) -> Pair {
  Pair {
    volume: Volume.new(block_count, block_size, copy_blocks),
    model: Model { block_count, block_size, copy_blocks },
  }
}

fn Pair.apply_to_volume(edit self, step: Step) fails Refusal {
  match step {
    :create => @ids.push(@volume.create())
    :clone(file) => @ids.push(@volume.clone(@ids[file]))
    :delete(file) => @volume.delete(@ids.remove(file))
    :write(file, offset, bytes) => @volume.write(@ids[file], offset, bytes)
    :resize(file, size) => @volume.resize(@ids[file], size)
    :clone_range(r) => @volume.clone_range(@ids[r.source], r.from, @ids[r.target], r.to, r.length)
  }
}

// A step that's refused leaves the model as it was, so the comparison shows if the volume changed.
fn Pair.apply(edit self, step: Step) {
  var actual: Refusal? = none, expected: Refusal? = none
  @apply_to_volume(step) catch refusal { actual = refusal }
  @model = after(@model, step) catch refusal {
    expected = refusal
    @model
  }

  expect actual == expected
  @compare()
}

fn Pair.compare(edit self) {
  counts = owners(@model)
  var pointers = List.filled(@model.block_count, 0)
  for at, file in copy @model.files {
    id = @ids[at]
    expect @volume.read(id, 0, file.bytes.size + 1) == file.bytes
    expect @volume.shared_ranges(id) == plain_shared_ranges(file, counts, @model.block_size)

    var labels_seen = 0
    for extent in @volume.extents(id) {
      for step in 0..extent.length.ceil_div(@model.block_size) {
        label = file.labels[extent.offset / @model.block_size + step] else panic("it's a hole")
        block = extent.first_block + step

        // A block only moves when the model gives it a new label.
        expect @places.get_or_insert(label, block) == block
        expect extent.owners == counts[label]
        pointers[block] += 1
        labels_seen += 1
      }
    }

    expect labels_seen == file.labels.count(label => label is not none)
  }

  expect @volume.shared_runs() == plain_shared_runs(pointers)
  expect @volume.used_blocks() == counts.size and pointers.count(count => count > 0) == counts.size
}

fn plain_shared_runs(pointers: [Int]) -> List<SharedRun> {
  var runs = List<SharedRun>(), first_block = 0
  for same in pointers.chunks_by(count => count) {
    if same[0] > 1 {
      runs.push(SharedRun { first_block, block_count: same.size, owners: same[0] })
    }

    first_block += same.size
  }

  runs
}

fn plain_shared_ranges(file: PlainFile, counts: Map<Int, Int>, block_size: Int) -> List<Range> {
  is_shared = file.labels.map(label => label is some(block) and counts[block] > 1)
  var ranges = List<Range>(), offset = 0
  for same in is_shared.chunks_by(flag => flag) {
    length = min(same.size * block_size, file.bytes.size - offset)
    if same[0] { ranges.push(Range { offset, length }) }
    offset += length
  }

  ranges
}

// Offsets are in a file's first `reach` blocks, and ranges cover up to `longest`.
fn random_step(edit rng: random.Rng, model: Model, reach: Int, longest: Int) -> Step {
  if model.files.is_empty() { return :create }

  block_size = model.block_size
  file = rng.below(model.files.size)
  offset = rng.below(reach * block_size)
  match rng.below(20) {
    0 => if model.files.size < 4 { :create } else { :delete(file) }
    1..=2 => if model.files.size < 4 { :clone(file) } else { :delete(file) }
    3..=4 => :resize(file, offset)
    5..=11 => :write(file, offset, rng.bytes(rng.below(longest * block_size + 1)))
    else => {
      size = model.files[file].bytes.size
      from = rng.below(size / block_size + 1) * block_size + Int(rng.chance(0.05))
      to = rng.below(reach) * block_size + Int(rng.chance(0.05))
      length = if rng.chance(0.3) {
        max(size - from, 0)
      } else {
        rng.below(longest + 1) * block_size
      }

      :clone_range(RangeStep {
        source: file,
        from,
        target: rng.below(model.files.size),
        to,
        length,
      })
    }
  }
}

test "a small volume that's often full agrees with the plain version" (seed: u64) {
  var rng = random.new(seed)
  var pair =
    Pair.new(1 + rng.below(30), block_size: 1 + rng.below(4), copy_blocks: 1 + rng.below(5))
  for _ in 0..150 {
    pair.apply(random_step(edit rng, pair.model, reach: 12, longest: 5))
  }

  while not pair.ids.is_empty() { pair.apply(:delete(0)) }
  expect pair.volume.used_blocks() == 0
}

test "so does one with more runs than a node of a tree can hold" {
  var rng = random.new(each(1, 2)), pair = Pair.new(1500, block_size: 2, copy_blocks: 2)
  pair.apply(:create)
  pair.apply(:write(0, 0, rng.bytes(1200)))
  pair.apply(:clone(0))
  for block in 0..600 by 4 { pair.apply(:write(1, 2 * block, rng.bytes(1))) }
  pair.apply(:clone(1))

  // There are 150 runs between the written units, and the units' new blocks make one more.
  expect pair.volume.shared_runs().size == 151 and pair.volume.extents(pair.ids[1]).size == 300

  for _ in 0..150 {
    pair.apply(random_step(edit rng, pair.model, reach: 600, longest: 20))
  }
}
