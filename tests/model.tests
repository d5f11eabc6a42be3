// The plain version of a volume. Every file has a full copy of its bytes, and a label for each of
// its blocks, which is that block's number on the volume. A block is shared if its label appears
// twice, and free if it doesn't appear, which is found out by counting.

import ../clones { Refusal }

pub data PlainFile { bytes: List<u8> = [], labels: List<Int?> = [] }

pub data Model { block_count: Int, block_size: Int, copy_blocks: Int, files: List<PlainFile> = [] }

// A file is named by its position in the list.
pub type Step =
  | create
  | clone(Int)
  | delete(Int)
  | write(Int, Int, List<u8>)
  | resize(Int, Int)
  | clone_range(RangeStep)

pub data RangeStep { source: Int, from: Int, target: Int, to: Int, length: Int }

// Returns the number of times that each label appears.
pub fn owners(model: Model) -> Map<Int, Int> {
  var counts = Map<Int, Int>()
  for file in model.files {
    for label in file.labels {
      if label is some(block) { counts.increment(block) }
    }
  }

  counts
}

// Returns the model after a step, or fails if the step should be refused.
pub fn after(take model: Model, step: Step) -> Model fails Refusal {
  match step {
    :create => model.files.push(PlainFile {})
    :clone(file) => model.files.push(model.files[file])
    :delete(file) => model.files.remove(file)
    :write(file, offset, bytes) => write(edit model, file, offset, bytes)
    :resize(file, size) => resize(edit model, file, size)
    :clone_range(range) => clone_range(edit model, range)
  }

  model
}

fn grow(edit model: Model, file: Int, size: Int) {
  model.files[file].bytes.grow_to(size, 0)
  model.files[file].labels.grow_to(size.ceil_div(model.block_size), none)
}

fn write(edit model: Model, file: Int, offset: Int, bytes: [u8]) fails Refusal {
  if bytes.is_empty() { return }
  grow(edit model, file, offset + bytes.size)
  var written = List<Int>()
  model.files[file].bytes[offset..offset + bytes.size].copy_from(bytes)
  for block in offset / model.block_size..=(offset + bytes.size - 1) / model.block_size {
    written.push(block)
  }

  give_private_blocks(edit model, file, written)
}

fn give_private_blocks(edit model: Model, file: Int, written: [Int]) fails Refusal {
  counts = owners(model)
  file_counts = model.files[file].labels.map(label => if label is some(l) { counts[l] } else { 0 })
  needed = written.filter(block => file_counts[block] != 1)
  units = Set.of(written.filter(block => file_counts[block] > 1).map(b => b / model.copy_blocks))

  var rounded = Set.of(needed)
  for block, count in file_counts {
    if count > 1 and units.has(block / model.copy_blocks) { _ = rounded.add(block) }
  }

  free = model.block_count - counts.size
  if needed.size > free { fail :full }

  replaced = if rounded.size <= free { rounded } else { Set.of(needed) }
  var is_free = List.filled_by(model.block_count, block => not counts.has(block))
  edit labels = model.files[file].labels
  for first in replaced.keys().sorted() {
    if replaced.has(first - 1) { continue }

    goal = if first > 0 { labels[first - 1].map(label => label + 1) } else { none }
    var block = first, end = first
    while replaced.has(end) { end += 1 }
    while block < end {
      (length, start) = chosen_run(is_free, end - block, goal)
      for label in start..start + min(length, end - block) {
        labels[block] = label
        is_free[label] = false
        block += 1
      }
    }
  }
}

// Returns the length and start of the free run that a row of new blocks is taken from.
fn chosen_run(is_free: [Bool], wanted: Int, goal: Int?) -> (Int, Int) {
  var runs = List<(Int, Int)>(), start = 0
  for same in is_free.chunks_by(flag => flag) {
    if same[0] { runs.push((same.size, start)) }
    start += same.size
  }

  fitting = runs.filter(run => run.0 >= wanted)
  if fitting.first_where(run => run.1 == goal) is some(run) { return run }
  fitting.min() else runs.max() else panic("a block is free")
}

fn resize(edit model: Model, file: Int, size: Int) fails Refusal {
  if size >= model.files[file].bytes.size { return grow(edit model, file, size) }

  model.files[file].bytes.truncate(size)
  model.files[file].labels.truncate(size.ceil_div(model.block_size))
  last = size / model.block_size
  if size % model.block_size != 0 and model.files[file].labels[last] is not none {
    give_private_blocks(edit model, file, [last])
  }
}

fn clone_range(edit model: Model, range: RangeStep) fails Refusal {
  RangeStep { source, from, target, to, length } = range
  block_size = model.block_size
  original = copy model.files[source]
  if from % block_size != 0 or to % block_size != 0 { fail :unaligned }
  if from + length > original.bytes.size { fail :past_end }
  ends_both = from + length == original.bytes.size and to + length >= model.files[target].bytes.size
  if length % block_size != 0 and not ends_both { fail :unaligned }

  if length == 0 { return }
  grow(edit model, target, to + length)
  model.files[target].bytes[to..to + length].copy_from(original.bytes[from..from + length])
  for at in 0..length by block_size {
    model.files[target].labels[(to + at) / block_size] = original.labels[(from + at) / block_size]
  }
}
