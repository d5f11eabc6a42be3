// The plain version of a volume. Every file has a full copy of each of its blocks, with a label,
// which is that block's number on the volume. A block is shared if its label appears twice, and
// free if it doesn't appear, which is found out by counting.

import ../clones { Refusal, Usage }

pub const largest_file = 1 << 56

pub data PlainBlock { label: Int, bytes: List<u8> }

// The keys are the blocks' positions in the file. Holes are left out, so a file can be any size.
pub data PlainFile { size: Int = 0, blocks: Map<Int, PlainBlock> = Map() }

pub data Model { block_count: Int, block_size: Int, copy_blocks: Int, files: List<PlainFile> = [] }

// A file is named by its position in the list. One that's past the end has been deleted.
pub type Step =
  | create
  | clone(Int)
  | delete(Int)
  | write(Int, Int, List<u8>)
  | resize(Int, Int)
  | clear_range(Int, Int, Int)
  | clone_range(RangeStep)
  | share_again(List<Int>)

pub data RangeStep { source: Int, from: Int, target: Int, to: Int, length: Int }

// Returns the number of times that each label appears.
pub fn owners(model: Model) -> Map<Int, Int> {
  var counts = Map<Int, Int>()
  for file in model.files {
    for _, block in file.blocks { counts.increment(block.label) }
  }

  counts
}

// Returns the labels that the files that aren't listed have.
fn labels_outside(model: Model, listed: [Int]) -> Set<Int> {
  var labels = Set<Int>()
  for at, file in model.files {
    if not listed.has(at) { labels.extend(file.blocks.map((_, block) => block.label)) }
  }

  labels
}

pub fn plain_measure(model: Model, listed: [Int]) -> Usage {
  labels = Set.of(listed.flat_map(file => model.files[file].blocks.map((_, block) => block.label)))
  Usage {
    blocks: labels.size,
    exclusive_blocks: labels.difference(labels_outside(model, listed)).size,
  }
}

// Returns the model after a step, or fails if the step should be refused.
pub fn after(take model: Model, step: Step) -> Model fails Refusal {
  if files_named(step).any(file => file >= model.files.size) { fail :no_such_file }

  match step {
    :create => model.files.push(PlainFile {})
    :clone(file) => model.files.push(model.files[file])
    :delete(file) => model.files.remove(file)
    :write(file, offset, bytes) => write(edit model, file, offset, bytes)
    :resize(file, size) => resize(edit model, file, size)
    :clear_range(file, offset, length) => clear_range(edit model, file, offset, length)
    :clone_range(range) => clone_range(edit model, range)
    :share_again(listed) => share_again(edit model, listed)
  }

  model
}

fn files_named(step: Step) -> List<Int> {
  match step {
    :create => []
    :clone(file) | :delete(file) | :write(file, _, _) | :resize(file, _) => [file]
    :clear_range(file, _, _) => [file]
    :clone_range(range) => [range.source, range.target]
    :share_again(listed) => listed
  }
}

// Returns a file's bytes from `start` to `end`, or fewer if it ends first.
pub fn plain_read(file: PlainFile, block_size: Int, start: Int, end: Int) -> List<u8> {
  var bytes = List<u8>()
  for at in start / block_size..end.ceil_div(block_size) {
    if file.blocks.get(at) is some(block) {
      bytes.extend(block.bytes)
    } else {
      bytes.grow_by(block_size, 0)
    }
  }

  first = start % block_size
  copy bytes[first..first + max(min(end, file.size) - start, 0)]
}

fn write(edit model: Model, file: Int, offset: Int, bytes: [u8]) fails Refusal {
  end = offset + bytes.size
  if end > largest_file { fail :file_too_large }
  if bytes.is_empty() { return }

  block_size = model.block_size
  var written = List<Int>()
  for at in offset / block_size..=(end - 1) / block_size { written.push(at) }
  give_private_blocks(edit model, file, written)
  for at in written {
    first = at * block_size
    (from, to) = (max(offset, first), min(end, first + block_size))
    edit block = model.files[file].blocks[at]
    block.bytes[from - first..to - first].copy_from(bytes[from - offset..to - offset])
  }

  model.files[file].size = max(model.files[file].size, end)
}

fn give_private_blocks(edit model: Model, file: Int, written: [Int]) fails Refusal {
  counts = owners(model)
  var file_counts = Map<Int, Int>()
  for at, block in model.files[file].blocks { file_counts[at] = counts[block.label] }
  needed = written.filter(at => file_counts.get(at) != 1)
  units = Set.of(needed.filter(at => file_counts.has(at)).map(at => at / model.copy_blocks))

  var rounded = Set.of(needed)
  for at, count in file_counts {
    if count > 1 and units.has(at / model.copy_blocks) { _ = rounded.add(at) }
  }

  free = model.block_count - counts.size
  if needed.size > free { fail :full }

  replaced = if rounded.size <= free { rounded } else { Set.of(needed) }
  var is_free = List.filled_by(model.block_count, label => not counts.has(label))
  zeros = PlainBlock { label: 0, bytes: List.filled(model.block_size, 0) }
  edit blocks = model.files[file].blocks
  for first in replaced.keys().sorted() {
    if replaced.has(first - 1) { continue }

    goal = blocks.get(first - 1).map(block => block.label + 1)
    var at = first, end = first
    while replaced.has(end) { end += 1 }
    while at < end {
      (length, start) = chosen_run(is_free, end - at, goal)
      for label in start..start + min(length, end - at) {
        blocks.get_or_insert(at, zeros).label = label
        is_free[label] = false
        at += 1
      }
    }
  }
}

// Returns the length and start of the free run that a row of new blocks is taken from.
fn chosen_run(is_free: [Bool], wanted: Int, goal: Int?) -> (Int, Int) {
  var runs = List<(Int, Int)>(), start = 0
  for same in is_free.chunks_by(flag => flag) {
    if same[0] { runs.push((same.size, start)) }
    start += same.size
  }

  fitting = runs.filter(run => run.0 >= wanted)
  if fitting.first_where(run => run.1 == goal) is some(run) { return run }
  fitting.min() else runs.max() else panic("a block is free")
}

fn resize(edit model: Model, file: Int, size: Int) fails Refusal {
  block_size = model.block_size
  is_cut = size < model.files[file].size
  model.files[file].size = size
  model.files[file].blocks.retain((at, _) => at * block_size < size)

  last = size / block_size
  if is_cut and model.files[file].blocks.has(last) {
    give_private_blocks(edit model, file, [last])
    model.files[file].blocks[last].bytes[size % block_size..].fill(0)
  }
}

fn clear_range(edit model: Model, file: Int, offset: Int, length: Int) fails Refusal {
  (block_size, size) = (model.block_size, model.files[file].size)
  var partial = List<(Int, Int, Int)>()
  for at in model.files[file].blocks.keys() {
    (first, last) = (at * block_size, min((at + 1) * block_size, size))
    (from, to) = (max(offset, first), min(offset + length, last))
    if from == first and to == last {
      _ = model.files[file].blocks.swap_remove(at)
    } else if from < to {
      partial.push((at, from - first, to - first))
    }
  }

  give_private_blocks(edit model, file, partial.map(part => part.0))
  for (at, from, to) in partial { model.files[file].blocks[at].bytes[from..to].fill(0) }
}

fn clone_range(edit model: Model, range: RangeStep) fails Refusal {
  RangeStep { source, from, target, to, length } = range
  block_size = model.block_size
  original = copy model.files[source]
  if from % block_size != 0 or to % block_size != 0 { fail :unaligned }
  if from + length > original.size { fail :past_end }
  if to + length > largest_file { fail :file_too_large }
  ends_both = from + length == original.size and to + length >= model.files[target].size
  if length % block_size != 0 and not ends_both { fail :unaligned }

  if length == 0 { return }
  edit file = model.files[target]
  file.size = max(file.size, to + length)
  file.blocks.retain((at, _) => not to <= at * block_size < to + length)
  for at, block in original.blocks {
    if from <= at * block_size < from + length {
      file.blocks[at + (to - from) / block_size] = block
    }
  }
}

fn share_again(edit model: Model, listed: [Int]) {
  outside = labels_outside(model, listed)
  var kept = Map<List<u8>, Int>()
  for file in listed {
    blocks = model.files[file].blocks
    for at in blocks.keys().sorted() {
      PlainBlock { label, bytes } = blocks[at]
      edit first = kept.get_or_insert(bytes, label)
      if outside.has(label) and not outside.has(first) { first = label }
    }
  }

  for file in listed {
    edit blocks = model.files[file].blocks
    blocks.retain((_, block) => block.bytes.any(byte => byte != 0))
    for at in blocks.keys() { blocks[at].label = kept[blocks[at].bytes] }
  }
}
