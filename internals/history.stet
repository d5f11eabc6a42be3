// Remembers enough about a file with many extents to clone it, and delete its clones, in one pass
// over the counts. It only saves time, so it can be forgotten at any point.
//
// A file that's cloned twice with no change between gets a baseline, which its clones inherit. Each
// then notes which of its blocks differ from the baseline's.

import ./footprint { Footprint }
import ./file_map { FileMap, Scattered, block_limit }
import ./run_tree { RunTree }
import ./runs { Run, net_changes }

// The blocks that a file once had, and the references that they add up to.
pub data Baseline { map: FileMap, footprint: Footprint, extent_count: Int }

pub type History {
  pub readonly baseline: Frozen<Baseline>?,

  // The ranges of the file that have been replaced since the baseline. They may overlap.
  pub readonly changed: List<Run>,
  was_cloned_as_it_is: Bool,
}

pub fn History.new() -> History {
  History { baseline: none, changed: [], was_cloned_as_it_is: false }
}

pub fn History.note_change(edit self, start: Int, end: Int) {
  @was_cloned_as_it_is = false
  extent_count = @baseline?.extent_count else return

  // A baseline is no help once much of the file differs from it.
  if @changed.size < extent_count / 4 {
    @changed.push(Run { start, end, value: 1 })
  } else {
    self = History.new()
  }
}

pub fn History.note_clone(edit self, shifts: RunTree) {
  is_current = @baseline is not none and @changed.is_empty()
  if @was_cloned_as_it_is and not is_current and not shifts.is_one_leaf() {
    @baseline = Frozen.of(baseline_of(:tree(Box.of(Scattered { shifts }))))
    @changed = []
  }

  @was_cloned_as_it_is = true
}

fn baseline_of(take map: FileMap) -> Baseline {
  runs = blocks_in(map, [Run { start: 0, end: block_limit, value: 1 }])
  Baseline { map, footprint: Footprint.of(net_changes(runs)), extent_count: runs.size }
}

// Returns the volume's blocks that a map points to from some of its ranges.
pub fn blocks_in(map: FileMap, ranges: [Run]) -> List<Run> {
  var runs = List<Run>()
  for range in ranges {
    map.each_extent(range.start, range.end, extent => runs.push(extent.blocks() else return))
  }

  runs
}
