// Remembers enough about a file with many extents to clone it, and delete its clones, in one pass
// over the counts. It only saves time, so it can be forgotten at any point.
//
// A file that's cloned twice with no change between gets a baseline, which its clones inherit. Each
// then notes which of its blocks differ from the baseline's, and forgets it once too many do.

import ./file_map { FileMap, Scattered, are_shifts, block_limit, shifted }
import ./footprint { Footprint }
import ./footprints { Baseline, Footprints }
import ./run_tree { RunTree }
import ./spans { Span, covers }

// A range of a file that has been replaced. Clones share the changes from before they were made.
type Change { start: Size, end: Size, previous: Frozen<Change>? } where start < end

spec fn has_changed(latest: Frozen<Change>?, block: Int) -> Bool {
  change = latest else return false
  change.start <= block < change.end or has_changed(change.previous, block)
}

spec fn change_count(latest: Frozen<Change>?) -> Int {
  claim result >= 0

  change = latest else return 0
  1 + change_count(change.previous)
}

pub type History {
  pub readonly baseline: Frozen<Baseline>?,

  // The last of the changes since the baseline. They may overlap.
  latest: Frozen<Change>?,

  // The sum of those changes' lengths.
  changed_blocks: Size,

  // How often the file has been cloned as it is, which starts again from 0 at `clones_to_renew`.
  clones: Size,
}

// Making a footprint takes as long as several clones, and much memory for a while. So a file that
// has changed since its baseline, or whose footprint is forgotten, needs this many in a row for
// another.
const clones_to_renew = 4

pub spec fn History.has_changed(self, block: Int) -> Bool { has_changed(@latest, block) }

// Says if a file's blocks are the baseline's, wherever no change has been noted.
pub spec fn History.describes(self, shifts: RunTree) -> Bool {
  baseline = @baseline else return true
  every block in 0..block_limit {
    @has_changed(block) or baseline.map.at(block) == shifted(shifts, block)
  }
}

pub fn History.new() -> History {
  claim result.baseline is none

  History { baseline: none, latest: none, changed_blocks: 0, clones: 0 }
}

// Returns the file's footprint, if it's just like its baseline and the volume still has that.
pub inline fn History.footprint(self, footprints: Footprints) -> read Footprint? {
  if @latest is none { footprints.of(try @baseline) } else { none }
}

// Returns the ranges of the file that have been replaced since the baseline.
pub fn History.changed(self) -> List<Span> {
  claim every block: Int { covers(result, block) == @has_changed(block) }

  var ranges = List<Span>(), rest = @latest
  while rest is some(change) {
    invariant every block: Int {
      (covers(ranges, block) or has_changed(rest, block)) == @has_changed(block)
    }

    decreases change_count(rest)

    ranges.push(Span { start: change.start, end: change.end })
    rest = change.previous
  }

  ranges
}

pub fn History.note_change(edit self, start: Size, end: Size) {
  require start < end
  claim @baseline is none
    or identical(@baseline, old @baseline) and every block: Int {
      @has_changed(block) == ((old self).has_changed(block) or start <= block < end)
    }

  @clones = 0
  extent_count = @baseline?.extent_count else return

  // Deleting a clone visits all of its baseline's runs, so the file has to keep a fair share of
  // them. One range can cover any number, which is why blocks are counted. A changed block takes
  // away at most two extents, so the file keeps a third as many as its baseline has.
  if @changed_blocks + end - start <= extent_count / 3 {
    @latest = Frozen.of(Change { start, end, previous: @latest.take() })
    @changed_blocks += end - start
  } else {
    self = History.new()
  }
}

pub fn History.note_clone(
  edit self,
  shifts: RunTree,
  edit footprints: Footprints,
  used_blocks: Int,
) {
  proved require are_shifts(shifts) and @describes(shifts)
  claim @describes(shifts)

  needed = if @baseline is none { 2 } else { clones_to_renew }
  if @clones + 1 == needed and @footprint(footprints) is none and not shifts.is_one_leaf() {
    @baseline = footprints.add(:tree(Box.of(Scattered { shifts })), used_blocks)
    @latest = none
    @changed_blocks = 0
  }

  @clones = (@clones + 1) % clones_to_renew
}
