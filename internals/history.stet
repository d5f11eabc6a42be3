// Remembers enough about a file with many extents to clone it, and delete its clones, in one pass
// over the counts. It only saves time, so it can be forgotten at any point.
//
// A file that's cloned twice with no change between gets a baseline, which its clones inherit. Each
// then notes which of its blocks differ from the baseline's, and forgets it once too many do.

import ./file_map { FileMap, Scattered, are_shifts, block_limit, shifted }
import ./footprint { Footprint }
import ./references { passing_extent, references, references_in, references_over }
import ./run_tree { RunTree }
import ./runs { Run, covers, net_changes, total_at }

// The blocks that a file once had, and the references that they add up to.
pub type Baseline {
  pub readonly map: FileMap,
  pub readonly footprint: Footprint,
  extent_count: Size,
}
  claim @map.is_valid() and every target: Int {
    total_at(@footprint.runs, target) == references(@map, target)
  }

pub type History {
  pub readonly baseline: Frozen<Baseline>?,

  // The ranges of the file that have been replaced since the baseline. They may overlap.
  pub readonly changed: List<Run>,

  // The sum of those ranges' lengths.
  changed_blocks: Size,
  was_cloned_as_it_is: Bool,
}
  claim every range in @changed { range.value == 1 }

// Says if a file's blocks are the baseline's, wherever no change has been noted.
pub spec fn History.describes(self, shifts: RunTree) -> Bool {
  baseline = @baseline else return true
  every block in 0..block_limit {
    covers(@changed, block) or baseline.map.at(block) == shifted(shifts, block)
  }
}

pub fn History.new() -> History {
  claim result.baseline is none

  History { baseline: none, changed: [], changed_blocks: 0, was_cloned_as_it_is: false }
}

pub fn History.note_change(edit self, start: Size, end: Size) {
  require start < end
  claim @baseline is none
    or identical(@baseline, old @baseline)
      and @changed == old @changed + [Run { start, end, value: 1 }]

  @was_cloned_as_it_is = false
  extent_count = @baseline?.extent_count else return

  // Deleting a clone visits all of its baseline's runs, so the file has to keep a fair share of
  // them. One range can cover any number, which is why blocks are counted. A changed block takes
  // away at most two extents, so the file keeps a third as many as its baseline has.
  if @changed_blocks + end - start <= extent_count / 3 {
    @changed.push(Run { start, end, value: 1 })
    @changed_blocks += end - start
  } else {
    self = History.new()
  }
}

pub fn History.note_clone(edit self, shifts: RunTree) {
  proved require are_shifts(shifts) and @describes(shifts)
  claim @describes(shifts)

  is_current = @baseline is not none and @changed.is_empty()
  if @was_cloned_as_it_is and not is_current and not shifts.is_one_leaf() {
    @baseline = Frozen.of(baseline_of(:tree(Box.of(Scattered { shifts }))))
    @changed = []
    @changed_blocks = 0
  }

  @was_cloned_as_it_is = true
}

fn baseline_of(take map: FileMap) -> Baseline {
  proved require map.is_valid()
  claim identical(result.map, map)

  runs = all_blocks(map)
  Baseline { map, footprint: Footprint.of(net_changes(runs)), extent_count: runs.size }
}

// Returns the volume's blocks that a map points to, each time that it does.
pub inline fn all_blocks(map: FileMap) -> List<Run> {
  proved require map.is_valid()
  claim every run in result { run.value == 1 }
  claim every target: Int { total_at(result, target) == references(map, target) }

  blocks_in(map, [Run { start: 0, end: block_limit, value: 1 }])
}

// Returns the volume's blocks that a map points to from some of its ranges.
pub fn blocks_in(map: FileMap, ranges: [Run]) -> List<Run> {
  proved require map.is_valid()
  claim every run in result { run.value == 1 }
  claim every target: Int {
    total_at(result, target) == references_over(map, target, ranges)
  }

  var runs = List<Run>()
  for done, range in ranges {
    invariant every target: Int {
      total_at(runs, target) == references_over(map, target, ranges[..done])
    }

    for extent in map.extents(range.start, range.end) {
      invariant _rest.is_within(map, range.start, range.end)
        and every run in runs { run.value == 1 }
      invariant every target: Int {
        total_at(runs, target)
          == references_over(map, target, ranges[..done])
            + references_in(map, target, range.start, _rest.from)
      }

      proof passing_extent(map, range.start, extent)
      if extent.blocks() is some(blocks) { runs.push(blocks) }
    }
  }

  runs
}
