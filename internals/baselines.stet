// Lets a file with many extents be cloned, and its clones deleted, in one pass over the counts.
//
// A baseline is the blocks that a file once had. Its footprint is those blocks' references, sorted
// so that they can all be counted at once. A file's `History` has its baseline and the ranges that
// have changed since, and a clone starts with a copy of that. A file that hasn't changed is cloned
// by adding the footprint. One that has changed a little is still deleted by subtracting it, and
// correcting for those ranges. This only saves time, so any of it can be forgotten at any point.
//
// This is the whole life of a baseline.
// - A file gets one at its second clone in a row, which means with no change between. It never does
//   if it has no tree, or a tree of one leaf. See `History.note_clone`.
// - A file loses it once its changes add up to more than a third as many blocks as the baseline has
//   extents. A cut, or a clear to its end, changes every block from there to the end of the largest
//   file, so that's nearly always too many. See `History.note_change`. It also loses it if sharing
//   again moves any of its blocks. See `History.forget`. It then starts again as if it never had
//   one.
// - The volume forgets the oldest footprints to make room for a new one. Their files keep their
//   baselines, but those save no more time. See `Baselines.add`.
// - A file renews it at each fourth clone in a row, if by then the file has changed since or the
//   footprint has been forgotten. See `History.note_clone` again.

import ./file_map { BlockExtent, FileMap, Scattered, are_shifts, is_among, shifted }
import ./footprint { Footprint }
import ./limits { block_limit }
import ./references { all_blocks, references }
import ./run_tree { RunTree }
import ./runs { coverage, minus, plus, total_at }
import ./spans { Span, covers }

// The blocks that a file once had. Its number says how many baselines the volume had before.
pub type Baseline { pub readonly map: FileMap, pub readonly extent_count: Size, number: Int }
  claim @map.is_valid()

// A range of a file that has been replaced. Clones share the changes from before they were made.
type Change { start: Size, end: Size, previous: Frozen<Change>? } where start < end

spec fn has_changed(latest: Frozen<Change>?, block: Int) -> Bool {
  change = latest else return false
  change.start <= block < change.end or has_changed(change.previous, block)
}

spec fn change_count(latest: Frozen<Change>?) -> Int {
  claim result >= 0

  change = latest else return 0
  1 + change_count(change.previous)
}

pub type History {
  pub readonly baseline: Frozen<Baseline>?,

  // The last of the changes since the baseline. They may overlap.
  latest: Frozen<Change>?,

  // The sum of those changes' lengths.
  changed_blocks: Size,

  // How often the file has been cloned since it last changed.
  clones_in_a_row: Int,
}

// Making a footprint takes as long as several clones, and much memory for a while. So it waits for
// a sign that the file is going to be cloned again and again, and for a surer one if the file has
// already outlived a footprint.
const clones_for_first = 2
const clones_to_renew = 4

pub spec fn History.has_changed(self, block: Int) -> Bool { has_changed(@latest, block) }

// Says if a file's blocks are the baseline's, wherever no change has been noted.
pub spec fn History.describes(self, shifts: RunTree) -> Bool {
  baseline = @baseline else return true
  every block in 0..block_limit {
    @has_changed(block) or baseline.map.at(block) == shifted(shifts, block)
  }
}

pub fn History.new() -> History {
  claim result.baseline is none

  History { baseline: none, latest: none, changed_blocks: 0, clones_in_a_row: 0 }
}

// Returns the file's footprint, if it's just like its baseline and the volume still has that.
pub inline fn History.footprint(self, baselines: Baselines) -> read Footprint? {
  if @latest is none { baselines.footprint_of(try @baseline) } else { none }
}

// Returns the ranges of the file that have been replaced since the baseline.
pub fn History.changed(self) -> List<Span> {
  claim every block: Int { covers(result, block) == @has_changed(block) }

  var ranges = List<Span>(), rest = @latest
  while rest is some(change) {
    invariant every block: Int {
      (covers(ranges, block) or has_changed(rest, block)) == @has_changed(block)
    }

    decreases change_count(rest)

    ranges.push(Span { start: change.start, end: change.end })
    rest = change.previous
  }

  ranges
}

fn History.note_change(edit self, start: Size, end: Size) {
  require start < end
  claim @baseline is none
    or identical(@baseline, old @baseline) and every block: Int {
      @has_changed(block) == ((old self).has_changed(block) or start <= block < end)
    }

  @clones_in_a_row = 0
  extent_count = @baseline?.extent_count else return

  // Deleting a clone visits all of its baseline's runs, so the file has to keep a fair share of
  // them. One range can cover any number, which is why blocks are counted. A changed block takes
  // away at most two extents, so the file keeps a third as many as its baseline has.
  if @changed_blocks + end - start <= extent_count / 3 {
    @latest = Frozen.of(Change { start, end, previous: @latest.take() })
    @changed_blocks += end - start
  } else {
    @forget()
  }
}

pub inline fn History.note_changes(edit self, extents: [BlockExtent]) {
  claim @baseline is none or identical(@baseline, old @baseline)
  claim @baseline is none or every block in 0..block_limit {
    @has_changed(block) == ((old self).has_changed(block) or is_among(extents, block))
  }

  for extent in extents { @note_change(extent.start, extent.end) }
}

pub inline fn History.forget(edit self) { self = History.new() }

// Counts a clone of the file, whose tree is `shifts`, and gives the file a baseline if one is due.
pub fn History.note_clone(edit self, shifts: RunTree, edit baselines: Baselines, used_blocks: Int) {
  proved require are_shifts(shifts) and @describes(shifts)
  claim @describes(shifts)

  @clones_in_a_row += 1
  if @is_due_for_baseline(baselines) and not shifts.is_one_leaf() {
    @baseline = baselines.add(:tree(Box.of(Scattered { shifts })), used_blocks)
    @latest = none
    @changed_blocks = 0
  }
}

inline fn History.is_due_for_baseline(self, baselines: Baselines) -> Bool {
  if @baseline is none { return @clones_in_a_row == clones_for_first }
  @clones_in_a_row % clones_to_renew == 0 and @footprint(baselines) is none
}

type Kept { baseline: Frozen<Baseline>, footprint: Footprint }
  claim @baseline.adds_up_to(@footprint)

spec fn Baseline.adds_up_to(self, footprint: Footprint) -> Bool {
  every target: Int { total_at(footprint.runs, target) == references(@map, target) }
}

// The footprints of a volume's latest baselines. One takes memory for all of a file's runs, however
// many of them it has in common with its clones. So they belong to the volume, which only keeps so
// many, and not to the files.
pub type Baselines {
  kept: Deque<Kept> = Deque(),
  forgotten: Int = 0,

  // The sum of the kept baselines' extents.
  extent_count: Int = 0,
}

// This many are kept even if they're large, so that a few versions of an image can take turns.
const fewest_kept = 4

pub fn Baselines.new() -> Baselines { Baselines {} }

// Returns a baseline's footprint, unless it has been forgotten.
pub fn Baselines.footprint_of(self, baseline: Frozen<Baseline>) -> read Footprint? {
  claim if result is some(footprint) { baseline.adds_up_to(footprint) }

  kept = try @kept.get(minus(baseline.number, @forgotten))

  // This is quick, since the two are one value in memory.
  if kept.baseline != baseline { panic("each baseline has its own number") }
  kept.footprint
}

// Makes a baseline, and forgets the oldest until there's at most an extent for each block in use.
// That's room for any number of files that have no blocks in common.
pub fn Baselines.add(edit self, take map: FileMap, used_blocks: Int) -> Frozen<Baseline> {
  proved require map.is_valid()
  claim identical(result.map, map)

  spans = all_blocks(map)
  baseline =
    Frozen.of(Baseline { map, extent_count: spans.size, number: plus(@forgotten, @kept.size) })
  @extent_count = plus(@extent_count, spans.size)
  while @kept.size >= fewest_kept
      and @extent_count > used_blocks
      and @kept.pop_front() is some(oldest) {
    decreases @kept.size

    @extent_count = minus(@extent_count, oldest.baseline.extent_count)
    @forgotten += 1
  }

  @kept.push_back(Kept { baseline, footprint: Footprint.of(coverage(spans)) })
  baseline
}
