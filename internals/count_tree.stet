// An ordered tree that holds a count for each run of a volume's blocks. Neighboring runs always
// have different counts, and the last run has a count of 0 and never ends.
//
// It's a radix tree. Each leaf has the runs that start in 64 blocks, so a block's leaf is found by
// a division, and its run by counting bits. The levels above only say which leaves have any runs.

part proofs/count_tree

import ./bit_tree { BitTree }
import ./bits { bits_through, ends, last_bit }
import ./footprint { Footprint, block_bound, totals_before, totals_within }
import ./leaf { Leaf, Sign, either_negative, last_leaf, leaf_blocks, signed }
import ./limits { block_limit }
import ./runs { Run, total_at }
import ./spans { Span, Spanned }

// The tally is everything that has been added to the tree, which the leaves are proved to show.
pub type CountTree { leaves: List<Leaf>, occupied: BitTree, tally: ProofOnly<Tally> }

spec data Term { runs: List<Run>, sign: Int }
spec data Tally { terms: List<Term> }

spec fn Tally.at(self, block: Int) -> Int {
  opaque
  @terms.sum(term => term.sign * total_at(term.runs, block))
}

spec fn Tally.plus(self, runs: [Run], sign: Int) -> Tally {
  opaque

  claim every block: Int {
    result.at(block) == @at(block) + sign * total_at(runs, block)
  }

  Tally { terms: @terms + [Term { runs, sign }] }
}

// A block's count.
pub spec fn CountTree.at(self, block: Int) -> Int { @tally.at(block) }

// Says if the leaves show the tally, with a run starting exactly where the count changes.
pub spec fn CountTree.is_valid(self) -> Bool {
  @shows_tally() and every index: Size {
    if @occupied.has(index) { @starts_in(index) != 0 }
  }
}

pub fn CountTree.new() -> CountTree {
  claim result.is_valid() and every block: Int { result.at(block) == 0 }

  CountTree { leaves: [], occupied: BitTree.new(), tally: proof_only(Tally { terms: [] }) }
}

inline fn CountTree.starts_in(self, index: Size) -> u64 { @leaves.get(index)?.starts else 0 }

pub inline fn CountTree.count_at(self, block: Size) -> Int {
  proved require @shows_tally()
  claim result == @at(block)

  index = block / leaf_blocks
  proof leaf_shows(self, index, block)
  if @leaves.get(index) is some(leaf) and leaf.starts != 0 {
    return leaf.count_at(block % leaf_blocks)
  }

  earlier = @occupied.at_most(index) else {
    proof flat_over(self, 0, block)
    return 0
  }

  proof if earlier < index { flat_over(self, earlier + 1, block) }
  @leaves[earlier].last_count()
}

// Returns the first block of a block's run.
pub fn CountTree.start_of(self, block: Size) -> Size {
  proved require @is_valid()
  claim result <= block and every other in result..block { @at(other) == @at(block) }
  claim result == 0 or @at(result - 1) != @at(block)

  start = @last_start(block)
  proof {
    same_until_start(self, start, block + 1)
    starts_at_change(self, start)
  }

  start
}

inline fn CountTree.last_start(self, block: Size) -> Size {
  proved require @is_valid()
  claim result <= block and (result == 0 or @is_start(result))
  claim every other in result + 1..block + 1 { not @is_start(other) }

  var index = block / leaf_blocks
  var earlier = @starts_in(index) & bits_through(block)
  proof {
    ends(earlier)
    starts_are_occupied(self)
  }

  if earlier == 0 {
    if index == 0 { return 0 }
    index = @occupied.at_most(index - 1) else return 0
    earlier = @leaves[index].starts
    proof ends(earlier)
  }

  index * leaf_blocks + last_bit(earlier)
}

// Returns the end of a block's run, or `limit` if that comes first.
pub inline fn CountTree.end_of(self, block: Size, limit: Size) -> Size {
  proved require @is_valid()
  claim result <= limit and (block < result or result == limit)
  claim every other in block..result { @at(other) == @at(block) }
  claim result == limit or @at(result) != @at(block)

  end = @next_start(block, limit)
  proof {
    same_until_start(self, block, end)
    starts_at_change(self, end)
  }

  end
}

inline fn CountTree.next_start(self, block: Size, limit: Size) -> Size {
  proved require @is_valid()
  claim result <= limit and (result == limit or (block < result and @is_start(result)))
  claim every other in block + 1..result { not @is_start(other) }

  var index = block / leaf_blocks
  var later = @starts_in(index) & ~bits_through(block)
  proof {
    ends(later)
    starts_are_occupied(self)
  }

  if later == 0 {
    if limit <= (index + 1) * leaf_blocks { return limit }
    index = @occupied.after(index) else return limit
    later = @leaves[index].starts
  }

  min(index * leaf_blocks + later.trailing_zeros(), limit)
}

// Visits the runs from `start` to `end` in order. The first and last are cut to fit that range.
pub inline fn CountTree.each_run(self, start: Size, end: Size, visit: fn(Run)) {
  proved require @is_valid()

  var from = start
  while from < end {
    to = @end_of(from, end)
    visit(Run { start: from, end: to, count: @count_at(from) })
    from = to
  }
}

// Hints that the counts of some spans are being visited in order, and that this one is next. A leaf
// is fetched well before its counts, since it says where they are.
pub inline fn CountTree.prefetch_after(self, items: [any Spanned], at: Size) {
  if items.get(at + 16) is some(far) { @leaves.prefetch(far.span().start / leaf_blocks) }
  near = items.get(at + 8) else return
  if @leaves.get(near.span().start / leaf_blocks) is some(leaf) { leaf.prefetch() }
}

// Says if these are an earlier tree's counts, with some runs added or subtracted. Unless
// `met_zero`, each count that changed was positive and still is.
pub spec fn CountTree.has_added(
  self,
  was: CountTree,
  runs: [Run],
  sign: Int,
  met_zero: Bool,
) -> Bool {
  every block: Int {
    amount = sign * total_at(runs, block)
    @at(block) == was.at(block) + amount
      and (met_zero
        or amount == 0
        or not 0 <= block < block_bound
        or (was.at(block) > 0 and @at(block) > 0))
  }
}

// Adds an amount to the counts of some blocks. Returns true if any of them was 0 or less, either
// before or after.
pub inline fn CountTree.add(edit self, span: Span, amount: Int) -> Bool {
  proved require @is_valid()
  claim @is_valid()
  claim every block: Int {
    @at(block) == (old self).at(block) + if span.has(block) { amount } else { 0 }
  }

  claim result
    or amount == 0
    or every block in span.start..span.end { (old self).at(block) > 0 and @at(block) > 0 }

  Span { start, end } = span
  (first, last) = (start / leaf_blocks, end / leaf_blocks)
  @occupy(first)
  @occupy(last)

  spec ready = self
  proof {
    leaf_shows(ready, first, start)
    leaf_shows(ready, last, end)
  }

  var signs = 0
  if first == last {
    signs = @leaves[first].add_within(start % leaf_blocks, end % leaf_blocks, amount)
  } else {
    signs = @leaves[first].add_from(start % leaf_blocks, amount)
    if first + 1 < last {
      signs = either_negative(signs, @add_between(first, last, amount))
    }

    signs = either_negative(signs, @leaves[last].add_before(end % leaf_blocks, amount))
    if @leaves[last].starts == 0 { @occupied.remove(last) }
  }

  if @leaves[first].starts == 0 { @occupied.remove(first) }
  spec run = Run { start, end, count: amount }
  @tally = proof_only(@tally.plus([run], 1))

  prove every block: Int {
    total_at([run], block) == if span.has(block) { amount } else { 0 }
  }

  prove every index in first + 1..last { is_updated(ready, self, index, [run], 1, signs) }
  proof updating_each_leaf_adds(ready, self, [run], 1, signs)
  signs < 0
}

// Adds to all the counts of the leaves between two others.
fn CountTree.add_between(edit self, first: Size, last: Size, amount: Int) -> Int {
  proved require every index in first + 1..last {
    if @occupied.has(index) { @is_merged(index) }
  }

  claim identical(@occupied, old @occupied) and identical(@tally, old @tally)
  claim @leaves.size == old @leaves.size
  claim every index in 0..@leaves.size {
    if first < index < last and @occupied.has(index) {
      is_raised((old @leaves)[index], @leaves[index], amount, result)
    } else {
      @leaves[index] == (old @leaves)[index]
    }
  }

  var signs = 0, done = first
  while @occupied.after(done) is some(next) and next < last {
    invariant first <= done and (done == first or done < last) and @leaves.size == old @leaves.size
    invariant every index in 0..@leaves.size {
      if first < index <= done and @occupied.has(index) {
        is_raised((old @leaves)[index], @leaves[index], amount, signs)
      } else {
        @leaves[index] == (old @leaves)[index]
      }
    }

    decreases last - done

    signs = either_negative(signs, @leaves[next].add_to_all(amount))
    done = next
  }

  signs
}

// Gets a leaf ready to have runs, if it has none.
inline fn CountTree.occupy(edit self, index: Size) {
  proved require @shows_tally() and index <= last_leaf
  claim @has_occupied(old self, index)

  if @starts_in(index) == 0 { @occupy_empty(index) }
}

fn CountTree.occupy_empty(edit self, index: Size) {
  claim index < @leaves.size

  proved require @shows_tally() and @starts_in(index) == 0 and index <= last_leaf
  claim @has_occupied(old self, index)

  count = @count_at(index * leaf_blocks)
  prove every block in index * 64 - 1..index * 64 + 64 { @at(block) == count } by {
    leaf_shows(self, index, block)
    leaf_shows(self, index, index * 64)
  }

  @leaves.grow_to(index + 1, Leaf.new())
  @leaves[index].fill(count)
  @occupied.add(index)
  prove @shows_leaf(index)
}

// Adds or subtracts a footprint. Returns true if any count that it changes was 0 or less, either
// before or after.
pub simd fn CountTree.add_footprint(edit self, footprint: Footprint, sign: Sign) -> Bool {
  proved require @is_valid()
  claim @is_valid() and @has_added(old self, footprint.runs, sign, result)

  sections = footprint.sections

  // This comes first, since a leaf that had no runs takes its count from the leaves before it.
  for at, section in sections {
    invariant @shows_tally() and identical(@tally, old @tally)
    invariant every i in 0..at { @occupied.has(sections[i].index) }
    invariant every index: Size {
      if @occupied.has(index) and @starts_in(index) == 0 {
        any i in 0..at { sections[i].index == index }
      }
    }

    @occupy(section.index)
  }

  spec ready = self
  var signs = 0, previous: Size = 0
  for at, section in sections {
    spec done = if at == 0 { 0 } else { previous + 1 }

    invariant previous == if at == 0 { 0 } else { sections[at - 1].index }
    invariant every index in 0..done { is_updated(ready, self, index, footprint.runs, sign, signs) }
    invariant every index: Size {
      if index >= done { is_untouched(ready, self, index) }
    }

    amounts = footprint.counts[section.first..section.first + section.starts.count_ones() + 1]
    prove every block in done * 64 - 1..section.index * 64 {
      total_at(footprint.runs, block) == amounts[0]
    } by {
      totals_before(footprint, at, block)
    }

    prove every index in done..section.index {
      if ready.occupied.has(index) { ready.starts_in(index) != 0 }
    }

    prove every index in done..section.index + 1 { ready.shows_leaf(index) }
    if previous + 1 < section.index and amounts[0] != 0 {
      signs =
        either_negative(signs, @add_between(previous, section.index, signed(sign, amounts[0])))
    }

    prove every index in done..section.index {
      is_updated(ready, self, index, footprint.runs, sign, signs)
    }

    prove is_untouched(ready, self, section.index)
    if @leaves.get(section.index + 8) is some(later) { later.prefetch() }
    signs = either_negative(signs, @add_section(footprint, at, sign))
    previous = section.index

    prove every index in 0..done { is_updated(ready, self, index, footprint.runs, sign, signs) }
  }

  spec done = if sections.is_empty() { 0 } else { previous + 1 }
  prove every block in done * 64 - 1..block_bound { total_at(footprint.runs, block) == 0 } by {
    totals_before(footprint, sections.size, block)
  }

  @tally = proof_only(@tally.plus(footprint.runs, sign))
  prove every index: Size {
    if index >= done and ready.occupied.has(index) { ready.starts_in(index) != 0 }
  }

  prove every index: Size {
    if index >= done { is_updated(ready, self, index, footprint.runs, sign, signs) }
  }

  proof updating_each_leaf_adds(ready, self, footprint.runs, sign, signs)
  signs < 0
}

inline fn CountTree.add_section(edit self, footprint: Footprint, at: Size, sign: Sign) -> Int {
  require at < footprint.sections.size
  proved require @occupied.has(footprint.sections[at].index)
    and @is_merged(footprint.sections[at].index)
  claim identical(@tally, old @tally) and @leaves.size == old @leaves.size
  claim is_updated(old self, self, footprint.sections[at].index, footprint.runs, sign, result)
  claim every index: Size {
    index == footprint.sections[at].index or is_untouched(old self, self, index)
  }

  section = footprint.sections[at]
  amounts = footprint.counts[section.first..section.first + section.starts.count_ones() + 1]
  prove every k in -1..64 {
    total_at(footprint.runs, section.index * 64 + k)
      == (amounts.get(bits.rank(section.starts, k)) else 0)
  } by {
    totals_within(footprint, at, k)
    bits.ranks(section.starts)
  }

  edit leaf = @leaves[section.index]
  signs = leaf.add_runs(section.starts, amounts, sign)
  if leaf.starts == 0 { @occupied.remove(section.index) }
  signs
}
