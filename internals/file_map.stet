// Says where on the volume each of a file's blocks is.

import ./run_tree { Run, RunTree }

// A range of a file's blocks. They're stored in a row from the volume's block `location`, or else
// they're a hole, which reads as zeros.
pub data Extent { start: Int, end: Int, location: Int? }

// The tree has each block's location minus its position in the file. That's the same all along an
// extent, so extents that continue each other are merged like any other runs.
pub type FileMap { shifts: RunTree, pub readonly block_count: Int }

// No real shift is this far from 0.
const hole = Int.min_value()

pub fn FileMap.new(block_count: Int) -> FileMap {
  require block_count > 0

  FileMap { shifts: RunTree.new(block_count, hole), block_count }
}

pub fn FileMap.location_of(self, block: Int) -> Int? {
  shift = @shifts.run_at(block).value
  if shift == hole { none } else { block + shift }
}

// Visits the extents from `start` to `end` in order, including holes.
pub fn FileMap.each_extent(self, start: Int, end: Int, visit: fn(Extent)) {
  @shifts.each_run(start, end, run => visit(extent_of(run)))
}

// Puts these extents in place of what was there, and visits what they replace. They have to be in
// order, and can't be empty or overlap.
pub fn FileMap.replace(edit self, extents: [Extent], visit_old: fn(Extent)) {
  @shifts.update(extents.map(run_of), (old_run, shift) => {
    visit_old(extent_of(old_run))
    shift
  })
}

fn extent_of(run: Run) -> Extent {
  location: Int? = if run.value == hole { none } else { run.start + run.value }
  Extent { start: run.start, end: run.end, location }
}

fn run_of(extent: Extent) -> Run {
  value = if extent.location is some(location) { location - extent.start } else { hole }
  Run { start: extent.start, end: extent.end, value }
}
