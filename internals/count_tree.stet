// An ordered tree that holds a count for each run of a volume's blocks. Neighboring runs always
// have different counts, and the last run has a count of 0 and never ends.
//
// It's a radix tree. Each leaf has the runs that start in 64 blocks, so a block's leaf is found by
// a division, and its run by counting bits. The levels above only say which leaves have any runs.

import ./bit_tree { BitTree }
import ./bits { bits_through, last_bit }
import ./footprint { Footprint }
import ./leaf { Leaf, Sign, leaf_blocks }
import ./runs { Run }

pub type CountTree { leaves: List<Leaf>, occupied: BitTree }

pub fn CountTree.new() -> CountTree { CountTree { leaves: [], occupied: BitTree.new() } }

pub inline fn CountTree.count_at(self, block: Size) -> Int {
  if @leaves.get(block / leaf_blocks) is some(leaf) and leaf.starts != 0 {
    return leaf.count_at(block % leaf_blocks)
  }

  leaf = @leaves[@occupied.at_most(block / leaf_blocks) else return 0]
  leaf.last_count()
}

// Returns the first block of a block's run.
pub fn CountTree.start_of(self, block: Size) -> Size {
  var index = block / leaf_blocks
  var earlier = (@leaves.get(index)?.starts else 0) & bits_through(block)
  if earlier == 0 {
    if index == 0 { return 0 }
    index = @occupied.at_most(index - 1) else return 0
    earlier = @leaves[index].starts
  }

  index * leaf_blocks + last_bit(earlier)
}

// Returns the end of a block's run, or `limit` if that comes first.
pub inline fn CountTree.end_of(self, block: Size, limit: Size) -> Size {
  var index = block / leaf_blocks
  var later = (@leaves.get(index)?.starts else 0) & ~bits_through(block)
  if later == 0 {
    if limit <= (index + 1) * leaf_blocks { return limit }
    index = @occupied.after(index) else return limit
    later = @leaves[index].starts
  }

  min(index * leaf_blocks + later.trailing_zeros(), limit)
}

// Visits the runs from `start` to `end` in order. The first and last are cut to fit that range.
pub inline fn CountTree.each_run(self, start: Size, end: Size, visit: fn(Run)) {
  var from = start
  while from < end {
    to = @end_of(from, end)
    visit(Run { start: from, end: to, value: @count_at(from) })
    from = to
  }
}

// Hints that the counts of some runs are being visited in order, and that this one is next. A leaf
// is fetched well before its counts, since it says where they are.
pub inline fn CountTree.prefetch_after(self, runs: [Run], at: Size) {
  if runs.get(at + 16) is some(far) { @leaves.prefetch(far.start / leaf_blocks) }
  near = runs.get(at + 8) else return
  if @leaves.get(near.start / leaf_blocks) is some(leaf) { leaf.prefetch() }
}

// Adds an amount to the counts from `start` to `end`. Returns true if any of them was 0 or less,
// either before or after.
pub inline fn CountTree.add(edit self, start: Size, end: Size, amount: Int) -> Bool {
  require start < end

  (first, last) = (start / leaf_blocks, end / leaf_blocks)
  if not @has_runs(first) { @occupy(first) }
  if not @has_runs(last) { @occupy(last) }

  var signs = 0
  if first == last {
    signs = @leaves[first].add_within(start % leaf_blocks, end % leaf_blocks, amount)
  } else {
    signs = @leaves[first].add_from(start % leaf_blocks, amount)
    if first + 1 < last { signs |= @add_between(first, last, amount) }

    edit tail = @leaves[last]
    signs |= tail.add_before(end % leaf_blocks, amount)
    if tail.starts == 0 { @occupied.remove(last) }
  }

  if @leaves[first].starts == 0 { @occupied.remove(first) }
  signs < 0
}

fn CountTree.add_between(edit self, first: Size, last: Size, amount: Int) -> Int {
  var signs = 0, index = first
  while @occupied.after(index) is some(next) and next < last {
    edit leaf = @leaves[next]
    signs |= leaf.add_to_all(amount)
    index = next
  }

  signs
}

inline fn CountTree.has_runs(self, index: Size) -> Bool { (@leaves.get(index)?.starts else 0) != 0 }

// Gets a leaf with no runs ready to have some.
fn CountTree.occupy(edit self, index: Size) {
  count = @count_at(index * leaf_blocks)
  @leaves.grow_to(index + 1, Leaf.new())
  @leaves[index].fill(count)
  @occupied.add(index)
}

// Adds or subtracts a footprint. Returns true if any count that it changes was 0 or less, either
// before or after.
pub simd fn CountTree.add_footprint(edit self, footprint: Footprint, sign: Sign) -> Bool {
  // This comes first, since a leaf that had no runs takes its count from the leaves before it.
  for part in footprint.parts {
    if not @has_runs(part.index) { @occupy(part.index) }
  }

  var signs = 0, previous = 0
  for part in footprint.parts {
    amounts = footprint.counts[part.first..part.first + part.starts.count_ones() + 1]
    if previous + 1 < part.index and amounts[0] != 0 {
      signs |= @add_between(previous, part.index, sign * amounts[0])
    }

    if @leaves.get(part.index + 8) is some(later) { later.prefetch() }
    edit leaf = @leaves[part.index]
    signs |= leaf.add_runs(part.starts, amounts, sign)
    if leaf.starts == 0 { @occupied.remove(part.index) }
    previous = part.index
  }

  signs < 0
}
