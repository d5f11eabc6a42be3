// Says where on the volume each of a file's blocks is.

import ./history { History }
import ./run_tree { RunTree }
import ./runs { Run }

// A range of a file's blocks. They're stored in a row from the volume's block `location`, or else
// they're a hole, which reads as zeros.
pub data Extent { start: Int, end: Int, location: Int? }

// No file has this many blocks, or more.
pub const block_limit = 1 << 56

// Most files are one extent, so they're just a number of blocks in a row and the location of the
// first. The rest of such a file is a hole.
//
// Any other has a tree, with each block's location minus its position in the file. That's the same
// all along an extent, so extents that continue each other are merged like any other runs.
pub type FileMap = row(u32, Int) | tree(Box<Scattered>)

pub data Scattered { shifts: RunTree, history: History = History.new() }

// No real shift is this far from 0.
const hole = Int.min_value()

pub fn FileMap.new() -> FileMap { :row(0, 0) }

pub fn FileMap.location_of(self, block: Int) -> Int? {
  match self {
    :row(length, location) => if block < length { location + block } else { none }
    :tree(tree) => {
      shift = tree.shifts.run_at(block).value
      if shift == hole { none } else { block + shift }
    }
  }
}

// Visits the extents from `start` to `end` in order, including holes.
pub inline fn FileMap.each_extent(self, start: Int, end: Int, visit: fn(Extent)) {
  match self {
    :row(length, location) => {
      middle = Int(length).clamp(start, max(start, end))
      if start < middle {
        visit(Extent { start, end: middle, location: location + start })
      }

      if middle < end { visit(Extent { start: middle, end, location: none }) }
    }
    :tree(tree) => tree.shifts.each_run(start, end, run => visit(extent_of(run)))
  }
}

// Returns the volume's blocks that each extent points to, in the file's order. A run's value is
// where it starts in the file.
pub fn FileMap.stored_runs(self) -> List<Run> {
  var runs = List<Run>()
  match self {
    :row(length, start) => if length > 0 { runs.push(Run { start, end: start + length, value: 0 }) }
    :tree(tree) => tree.shifts.scan(run => if run.value != hole {
      runs.push(Run { start: run.start + run.value, end: run.end + run.value, value: run.start })
    })
  }

  runs
}

// Says if two maps have their blocks in the same places, whatever their histories.
pub fn FileMap.matches(self, other: FileMap) -> Bool {
  match (self, other) {
    (:tree(left), :tree(right)) => left.shifts == right.shifts
    (:row(a, b), :row(c, d)) => a == c and b == d
    else => false
  }
}

// Puts these extents in place of what was there, and visits what they replace. They have to be in
// order, and can't be empty or overlap.
pub fn FileMap.replace(edit self, extents: [Extent], visit_old: fn(Extent)) {
  if self is :row(length, location) {
    if row_after(length, location, extents) is some(row) {
      for extent in extents { @each_extent(extent.start, extent.end, visit_old) }
      self = row
      return
    }

    var shifts = RunTree.new(block_limit, hole)
    if length > 0 {
      shifts.update([Run { start: 0, end: length, value: location }])
    }

    self = :tree(Box.of(Scattered { shifts }))
  }

  for extent in extents { @each_extent(extent.start, extent.end, visit_old) }
  :tree(tree) = edit self else panic("a row has just become a tree")
  for extent in extents { tree.history.note_change(extent.start, extent.end) }
  tree.shifts.update(extents.map(run_of))
}

// Returns the row that's left if the extents only cut one short, extend it or replace all of it.
fn row_after(length: u32, location: Int, extents: [Extent]) -> FileMap? {
  var end = Int(length), first = location
  for extent in extents {
    if extent.end < end { return none }
    if extent.location is some(at) {
      if extent.start > 0 and (extent.start > end or at != first + extent.start) { return none }
      (first, end) = (at - extent.start, extent.end)
    } else {
      end = min(end, extent.start)
    }
  }

  :row(try u32.of(end), first)
}

// Returns the volume's blocks that an extent points to, with a value of 1.
pub inline fn Extent.blocks(self) -> Run? {
  start = try @location
  Run { start, end: start + @end - @start, value: 1 }
}

fn extent_of(run: Run) -> Extent {
  location: Int? = if run.value == hole { none } else { run.start + run.value }
  Extent { start: run.start, end: run.end, location }
}

fn run_of(extent: Extent) -> Run {
  value = if extent.location is some(location) { location - extent.start } else { hole }
  Run { start: extent.start, end: extent.end, value }
}
