// Finds the blocks that a list of files points to, and those of them that no other file does.

import ./file_table { FileId, FileTable }
import ./runs { Run, plus }
import ./space { Space }

// Returns the ranges of blocks that some files' extents point to, in the order that they first do.
// A range's value is how often they do, so the list is short even for many clones of one file.
pub fn stored_ranges(files: FileTable, listed: [FileId]) -> List<Run> {
  var ranges = Map<(Size, Size), Run>()
  for id in listed {
    file = files.get(id) else panic("a listed file exists")
    for blocks in file.blocks() {
      edit range = ranges.get_or_insert((blocks.start, blocks.end), Run { ..blocks, value: 0 })
      range.value = plus(range.value, 1)
    }
  }

  ranges.values()
}

// Returns the blocks that have no references but these, in order.
pub fn exclusive_blocks(references: [Run], space: Space) -> List<Run> {
  var exclusive = List<Run>()
  for blocks in references {
    var from = blocks.start
    while from < blocks.end {
      run = space.run_from(from, blocks.end)
      if run.value == blocks.value { exclusive.push(run) }
      from = run.end
    }
  }

  exclusive
}
