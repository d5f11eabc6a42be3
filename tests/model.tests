// The plain version of a volume. Every file has a full copy of its bytes, and a label for each of
// its blocks. A block is shared if its label appears twice, which is found out by counting.

import ../clones { Refusal }

pub data PlainFile { bytes: List<u8> = [], labels: List<Int?> = [] }

pub data Model {
  block_count: Int,
  block_size: Int,
  copy_blocks: Int,
  files: List<PlainFile> = [],
  next_label: Int = 0,
}

// A file is named by its position in the list.
pub type Step =
  | create
  | clone(Int)
  | delete(Int)
  | write(Int, Int, List<u8>)
  | resize(Int, Int)
  | clone_range(RangeStep)

pub data RangeStep { source: Int, from: Int, target: Int, to: Int, length: Int }

// Returns the number of times that each label appears.
pub fn owners(model: Model) -> Map<Int, Int> {
  var counts = Map<Int, Int>()
  for file in model.files {
    for label in file.labels {
      if label is some(block) { counts.increment(block) }
    }
  }

  counts
}

// Returns the model after a step, or fails if the step should be refused.
pub fn after(take model: Model, step: Step) -> Model fails Refusal {
  match step {
    :create => model.files.push(PlainFile {})
    :clone(file) => model.files.push(model.files[file])
    :delete(file) => model.files.remove(file)
    :write(file, offset, bytes) => write(edit model, file, offset, bytes)
    :resize(file, size) => resize(edit model, file, size)
    :clone_range(range) => clone_range(edit model, range)
  }

  model
}

fn grow(edit model: Model, file: Int, size: Int) {
  model.files[file].bytes.grow_to(size, 0)
  model.files[file].labels.grow_to(size.ceil_div(model.block_size), none)
}

fn write(edit model: Model, file: Int, offset: Int, bytes: [u8]) fails Refusal {
  if bytes.is_empty() { return }
  grow(edit model, file, offset + bytes.size)
  var written = Set<Int>()
  for at, byte in bytes {
    model.files[file].bytes[offset + at] = byte
    _ = written.add((offset + at) / model.block_size)
  }

  give_private_blocks(edit model, file, written.keys())
}

fn give_private_blocks(edit model: Model, file: Int, written: [Int]) fails Refusal {
  counts = owners(model)
  file_counts = model.files[file].labels.map(label => if label is some(l) { counts[l] } else { 0 })
  needed = written.filter(block => file_counts[block] != 1)
  units = Set.of(written.filter(block => file_counts[block] > 1).map(b => b / model.copy_blocks))

  var rounded = Set.of(needed)
  for block, count in file_counts {
    if count > 1 and units.has(block / model.copy_blocks) { _ = rounded.add(block) }
  }

  free = model.block_count - counts.size
  if needed.size > free { fail :full }
  for block in if rounded.size <= free { rounded.keys() } else { needed } {
    model.files[file].labels[block] = model.next_label
    model.next_label += 1
  }
}

fn resize(edit model: Model, file: Int, size: Int) fails Refusal {
  if size >= model.files[file].bytes.size { return grow(edit model, file, size) }

  model.files[file].bytes.truncate(size)
  model.files[file].labels.truncate(size.ceil_div(model.block_size))
  last = size / model.block_size
  if size % model.block_size != 0 and model.files[file].labels[last] is not none {
    give_private_blocks(edit model, file, [last])
  }
}

fn clone_range(edit model: Model, range: RangeStep) fails Refusal {
  RangeStep { source, from, target, to, length } = range
  block_size = model.block_size
  original = copy model.files[source]
  if from % block_size != 0 or to % block_size != 0 { fail :unaligned }
  if from + length > original.bytes.size { fail :past_end }
  ends_both = from + length == original.bytes.size and to + length >= model.files[target].bytes.size
  if length % block_size != 0 and not ends_both { fail :unaligned }

  for at in 0..length {
    grow(edit model, target, to + at + 1)
    model.files[target].bytes[to + at] = original.bytes[from + at]
    model.files[target].labels[(to + at) / block_size] = original.labels[(from + at) / block_size]
  }
}
