// Finds the blocks that a list of files points to, and those of them that no other file does.

import ./file_table { FileId, FileTable }
import ./runs { Run, net_changes }
import ./space { Space }

// Returns the blocks that some files point to, in order. A run's value is how often they do.
pub fn summed_references(files: FileTable, listed: [FileId]) -> List<Run> {
  var runs = List<Run>(), summed: Size = 0
  for id in listed {
    file = files.get(id) else panic("a listed file exists")
    runs.append(file.blocks())

    // Summing whenever the list has doubled keeps it short, even for many clones of a scattered
    // file.
    if runs.size > 2 * summed {
      runs = net_changes(runs)
      summed = runs.size
    }
  }

  net_changes(runs)
}

// Returns the blocks that have no references but these, in order.
pub fn exclusive_blocks(references: [Run], space: Space) -> List<Run> {
  var exclusive = List<Run>()
  for blocks in references {
    var from = blocks.start
    while from < blocks.end {
      run = space.run_from(from, blocks.end)
      if run.value == blocks.value { exclusive.push(run) }
      from = run.end
    }
  }

  exclusive
}
