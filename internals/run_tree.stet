// A B+ tree that gives a number to every block from 0 up to some size, and stores each run of
// blocks with the same number once. Neighboring runs always have different numbers.
//
// Only the start of a run is stored, since it ends where the next one starts. So merging two runs
// is just leaving out the second one's start, even if they're in different leaves.
//
// A copy of a tree shares its nodes, until a change to one of the two reaches them.

part known_nodes, proofs/run_tree

import ./runs { plus }
import ./spans { Span, Spanned, are_ordered, covers }

// Some blocks in a row that a tree gives the same number. What the number means is up to the tree's
// owner.
pub data Segment { start: Size, end: Size, value: Int } where start < end

pub Segment is Spanned {
  inline fn span(self) -> Span { Span { start: @start, end: @end } }
}

// The most entries that a node may have. Every node but the root has at least a quarter as many.
pub type Fanout = Int where 8 <= it <= 1024

type Entry { start: Size, value: Int }

// `start` is that of the first run below the node.
type Child { start: Size, node: Frozen<Node> }
type Node = leaf(List<Entry>) | branch(List<Child>)

pub type RunTree { root: Frozen<Node>, pub readonly size: Size, fanout: Fanout }
  claim @root.is_indexed() and fills(@root.entries(), 0, @size)

// A block's number.
pub spec fn RunTree.at(self, block: Int) -> Int { value_in(@root.entries(), block, 0) }

pub fn RunTree.new(size: Size, value: Int, fanout: Fanout = 32) -> RunTree {
  require size > 0
  claim result.size == size and every block in 0..size { result.at(block) == value }

  RunTree { root: Frozen.of(Node.leaf([Entry { start: 0, value }])), size, fanout }
}

pub fn RunTree.is_one_leaf(self) -> Bool { @root is :leaf(_) }

// The runs of one leaf that haven't been read yet, and where the last of them ends.
pub type Window { entries: [Entry], limit: Size }

pub inline fn Window.empty() -> Window {
  claim result.is_empty()

  Window { entries: [], limit: 0 }
}

pub inline fn Window.is_empty(self) -> Bool { @entries.is_empty() }

// Says if a window is empty, or else has a tree's runs from the one that a block is in.
pub spec fn Window.shows(self, tree: RunTree, block: Int) -> Bool {
  @is_empty() or (@limit <= tree.size and @starts_at(block) and @agrees_with(tree.root.entries()))
}

// Returns a window that starts with a block's run. The caller means to read as far as `end`.
pub inline fn RunTree.window_at(self, block: Size, end: Size) -> Window {
  require block < @size
  claim not result.is_empty() and result.shows(self, block)

  @root.window_at(block, end, @size)
}

fn Node.window_at(self, block: Size, end: Size, limit: Size) -> Window {
  proved require @is_indexed() and start_within(@entries(), 0, limit)
  proved require @entries().size > 0 and @entries()[0].start <= block < limit
  claim result.limit <= limit and result.starts_at(block) and result.agrees_with(@entries())
  claim result.entries[0].start >= @entries()[0].start

  // Counting is faster than a binary search in nodes this small, since its cache misses overlap.
  proof first_entry(self)
  match self {
    :leaf(entries) => {
      proof count_of_prefix(entries, entry => entry.start <= block)
      at = entries.count(entry => entry.start <= block) - 1
      prove every i in at..entries.size {
        every other in entries[i].start..entry_end(entries, i, limit) {
          value_in(entries, other, 0) == entries[i].value
        }
      } by {
        value_of_entry(entries, i, other, 0)
      }

      Window { entries: entries[at..], limit }
    }
    :branch(children) => {
      if block == children[0].start and limit <= end { prefetch_leaves(children) }
      proof {
        children_rise(children, limit)
        count_of_prefix(children, child => child.start <= block)
      }

      at = children.count(child => child.start <= block) - 1
      proof {
        below_range(children, at, at + 1, limit)
        prove children[at..at + 1] == [children[at]]
      }

      children[at].node.window_at(block, end, child_end(children, at, limit))
    }
  }
}

const entries_per_line = 4

fn prefetch_leaves(children: [Child]) {
  for child in children {
    if child.node is :leaf(entries) {
      for at in 0..entries.size by entries_per_line { entries.prefetch(at) }
    }
  }
}

// Takes the first run out of a window, and returns its part from `start` on.
pub inline fn Window.pop(edit self, start: Size, _tree: ProofOnly<RunTree>) -> Segment {
  proved require not @is_empty() and @shows(_tree, start)
  claim result.start == start and result.end <= _tree.size and @shows(_tree, result.end)
  claim every block in start..result.end { _tree.at(block) == result.value }

  segment = Segment { start, end: entry_end(@entries, 0, @limit), value: @entries[0].value }
  @entries = @entries[1..]
  segment
}

// Returns the part of a block's run from that block on, as far as `limit`.
pub fn RunTree.segment_from(self, start: Size, limit: Size) -> Segment {
  require start < limit <= @size
  claim result.start == start and result.end <= limit
  claim every block in start..result.end { @at(block) == result.value }

  var window = @window_at(start, start + 1)
  segment = window.pop(start, proof_only(self))
  Segment { ..segment, end: min(segment.end, limit) }
}

fn entry_end(entries: [Entry], at: Size, limit: Size) -> Size {
  entries.get(at + 1)?.start else limit
}

fn child_end(children: [Child], at: Size, limit: Size) -> Size {
  children.get(at + 1)?.start else limit
}

// Says if a block's number went from `was` to `now` because of some changes.
pub spec fn is_changed(changes: [Segment], block: Int, was: Int, now: Int) -> Bool {
  (every change in changes {
    if change.has(block) { now == change.value }
  }) and (covers(changes, block) or now == was)
}

// Gives some runs of blocks new numbers, in one pass over the nodes that they touch.
pub fn RunTree.update(edit self, changes: [Segment]) {
  proved require are_ordered(changes) and every change in changes { change.end <= @size }
  claim @size == old @size
  claim every block in 0..@size { is_changed(changes, block, (old self).at(block), @at(block)) }

  if changes.is_empty() { return }

  var previous = Previous { end: -1, value: 0 }
  (size, fanout) = (@size, @fanout)
  proof first_entry(@root)
  @root.edit_value(root => root.update(changes, size, fanout, edit previous))

  spec entries = @root.entries()
  while @root.size() > fanout {
    invariant @root.is_indexed() and @root.entries() == entries
    decreases @root.size()

    proof first_entry(@root)
    var children: List<Child> = [Child { start: 0, node: @root }]
    split_child(edit children, 0, fanout)
    @root = Frozen.of(Node.branch(children))
  }

  while @root is :branch([only]) {
    decreases @root.height()

    @root = copy only.node
  }
}

// Where the leaf that was last rewritten ends, and the value that it ends with.
type Previous { end: Int, value: Int }

// Updates a node that ends at `limit`. It may be left with any number of entries, for its parent to
// rebalance.
//
// A change also goes to a child that it only borders on. So wherever two leaves might come to meet
// with equal values, both are rewritten, and `previous` lets the second drop its first entry.
fn Node.update(
  edit self,
  changes: [Segment],
  limit: Size,
  fanout: Fanout,
  edit previous: Previous,
) {
  spec was = (old self).entries()

  proved require @is_indexed() and @size() > 0 and fills(was, @start(), limit)
  proved require all_touch(changes, @start(), limit)
    and changes.size > 0
    and previous.end <= @start()
  claim @is_indexed()
  claim is_update(@entries(), was, changes, (old self).start(), limit, old previous, previous)
  claim terminates
  decreases (@height(), 1)

  match edit self {
    :leaf(entries) => entries = updated_leaf(entries, changes, limit, edit previous)

    // allow(deep-input): each call is one level down a balanced tree.
    :branch(children) => update_children(edit children, changes, limit, fanout, edit previous)
  }
}

fn update_children(
  edit children: List<Child>,
  changes: [Segment],
  limit: Size,
  fanout: Fanout,
  edit previous: Previous,
) {
  spec was = entries_below(old children)
  spec start = (old children)[0].start

  proved require children.size > 0 and are_indexed(children) and fills(was, start, limit)
  proved require all_touch(changes, start, limit) and previous.end <= start
  claim are_indexed(children)
  claim is_update(entries_below(children), was, changes, start, limit, old previous, previous)
  decreases (tallest(children) + 1, 0)

  proof children_rise(children, limit)
  var next: Size = 0, at: Size = 0, is_balanced = true
  while at < children.size and next < changes.size {
    spec done = start_at(old children, at, limit)

    invariant at <= children.size and children.size == old children.size and next <= changes.size
    invariant every i in at..children.size { children[i] == (old children)[i] }
    invariant every i in 0..at {
      children[i].is_labeled() and (children[i].node.size() > 0 or not is_balanced)
    }

    invariant every i, change in changes { (i < next) == (change.end < done) }
    invariant is_update(
      entries_below(children[..at]),
      was,
      changes,
      start,
      done,
      old previous,
      previous,
    )

    spec skipped = at
    at = last_before(children, at, changes[next].start)
    proof passing_over(old children, children, skipped, at, changes, limit, old previous, previous)

    end = child_end(children, at, limit)
    (touching, finished) = changes_until(changes, next, end)
    spec before = children
    spec earlier = previous
    proof {
      below_range(old children, at, at + 1, limit)
      prove (old children)[at..at + 1] == [children[at]]
    }

    edit child = children[at]
    child.node.edit_value(node => node.update(changes[next..touching], end, fanout, edit previous))
    if child.node.size() > 0 { child.start = child.node.start() }
    if not fanout / 4 <= child.node.size() <= fanout { is_balanced = false }

    proof {
      widening(
        child.node.entries(),
        before[at].node.entries(),
        was,
        changes,
        next,
        touching,
        before[at].start,
        end,
        earlier,
        previous,
      )
      joining(
        entries_below(before[..at]),
        child.node.entries(),
        was,
        changes,
        start,
        before[at].start,
        end,
        old previous,
        earlier,
        previous,
      )
    }

    prove children[..at + 1] == before[..at] + [children[at]]
    next = finished
    at += 1
  }

  proof passing_over(
    old children,
    children,
    at,
    children.size,
    changes,
    limit,
    old previous,
    previous,
  )
  if not is_balanced { rebalance(edit children, fanout) }
}

// Returns the last child after `at` that starts before a block, or else `at`.
inline fn last_before(children: [Child], at: Size, block: Size) -> Size {
  require at < children.size
  proved require every j in at..children.size {
    every i in at..j { children[i].start < children[j].start }
  }

  claim at <= result < children.size
  claim every i in at + 1..children.size { (children[i].start < block) == (i <= result) }

  proof count_of_prefix(children[at + 1..], child => child.start < block)
  at + children[at + 1..].count(child => child.start < block)
}

// Returns how many changes start by a block, and how many end before it, if `next` already do.
inline fn changes_until(changes: [Segment], next: Size, block: Size) -> (Size, Size) {
  require next <= changes.size
  proved require are_ordered(changes) and every i in 0..next { changes[i].end < block }
  claim next <= result.1 <= result.0 <= changes.size
  claim every i, change in changes {
    (i < result.0) == (change.start <= block) and (i < result.1) == (change.end < block)
  }

  touching = next + changes[next..].partition_point(change => change.start <= block)
  (touching, next + changes[next..touching].partition_point(change => change.end < block))
}

fn updated_leaf(
  entries: [Entry],
  changes: [Segment],
  limit: Size,
  edit previous: Previous,
) -> List<Entry> {
  require entries.size > 0 and changes.size > 0
  proved require fills(entries, entries[0].start, limit)
    and all_touch(changes, entries[0].start, limit)
  claim is_update(result, entries, changes, entries[0].start, limit, old previous, previous)

  var updated = List<Entry>()
  updated.reserve_exact(entries.size + 2 * changes.size)

  start = entries[0].start
  var from = start, at: Size = 0, last = previous.value
  var next: Size = if changes[0].end == from { 1 } else { 0 }
  while from < limit {
    invariant start <= from <= limit and start_within(updated, start, from) and next <= changes.size
    invariant from == limit
      or (at < entries.size and entries[at].start <= from < entry_end(entries, at, limit))
    invariant every i, change in changes { (i < next) == (change.end <= from) }
    invariant from == start
      or previous.end == start
      or (updated.size > 0 and updated[0].start == start)
    invariant last == (updated.last()?.value else previous.value)

    decreases limit - from

    run_end = entry_end(entries, at, limit)
    var to = run_end, value = entries[at].value
    if changes.get(next) is some(change) {
      if change.start > from {
        to = min(to, change.start)
      } else {
        (to, value) = (min(to, change.end), change.value)
        if to == change.end { next += 1 }
      }
    }

    if value != last or (from == start and previous.end != start) {
      updated.push(Entry { start: from, value })
    }

    last = value
    if to == run_end { at += 1 }
    from = to
  }

  previous = Previous { end: limit, value: last }
  updated
}

// Joins the children that are too small to a neighbor, and then splits those that are too large. An
// only child may stay too small. Its parent is then too small as well, and joining that comes back
// here.
fn rebalance(edit children: List<Child>, fanout: Fanout) {
  proved require every child in children { child.is_labeled() }
  claim are_reshaped(children, old children)
  claim terminates
  decreases (tallest(children), 2)

  proof dropping_empty(children)
  children.retain(child => child.node.size() > 0)

  var at: Size = 0
  while at < children.size {
    decreases (children.size, children.size - at)

    if children[at].node.size() < fanout / 4 and children.size > 1 {
      at = min(at, children.size - 2)

      // allow(deep-input): joining only rebalances the level below this one.
      join_children(edit children, at, fanout)
    } else {
      at += 1
    }
  }

  for index in reverse 0..children.size {
    if children[index].node.size() > fanout { split_child(edit children, index, fanout) }
  }
}

inline fn split_child(edit children: List<Child>, at: Size, fanout: Fanout) {
  require at < children.size
  proved require are_indexed(children)
  claim are_reshaped(children, old children)
  claim 2 * (children.size - old children.size) < (old children)[at].node.size()

  siblings = children[at].node.edit_value(node => node.split(fanout))
  spec parts = [children[at]] + siblings
  proof same_first(children[at].node, (old children)[at], entries_below(siblings))
  children.replace_range(at + 1, at + 1, siblings)
  prove children == (old children)[..at] + parts + (old children)[at + 1..]
}

// Joins a child to the one after it.
fn join_children(edit children: List<Child>, at: Size, fanout: Fanout) {
  require at + 1 < children.size
  proved require are_indexed(children)
  claim are_reshaped(children, old children) and children.size == old children.size - 1
  decreases (tallest(children), 1)

  right = children.remove(at + 1)
  spec added = right.node.entries()
  children[at].node.edit_value(node => node.join(right.node.into_owned(), fanout))
  proof same_first(children[at].node, (old children)[at], added)
  prove children == (old children)[..at] + [children[at]] + (old children)[at + 2..]
  prove (old children)[at..at + 2] == [(old children)[at]] + [(old children)[at + 1]]
}

// Cuts a node into parts that fit. It keeps the first, and returns the rest.
fn Node.split(edit self, fanout: Fanout) -> List<Child> {
  proved require @is_indexed() and @size() > 0
  claim @is_indexed() and @size() > 0 and are_indexed(result)
  claim @entries() + entries_below(result) == (old self).entries()
  claim 2 * result.size < (old self).size()
  claim @height() <= (old self).height() and tallest(result) <= (old self).height()

  var siblings = List<Child>()
  while @size() > fanout {
    invariant @entries() + entries_below(siblings.reversed()) == (old self).entries()
    invariant 2 * siblings.size + @size() <= (old self).size()

    decreases @size()

    node = @split_off(@last_cut(fanout))
    siblings.push(Child { start: node.start(), node: Frozen.of(node) })
  }

  match edit self {
    :leaf(entries) => entries.shrink_to_fit()
    :branch(children) => children.shrink_to_fit()
  }

  siblings.reverse()
  siblings
}

// Returns where the last part of a node that's too large begins.
//
// A cut always goes before a run whose start is rounder than all those within a node's reach. So
// two trees that are given the same many runs get the same nodes for them, whatever else they have.
fn Node.last_cut(self, fanout: Fanout) -> Size {
  require @size() > fanout
  claim 0 < result <= @size() - 2

  (fewest, size) = (fanout / 4, @size())

  // This looks a little too far, so as not to cut too close to a rounder start to cut there next.
  cut = @roundest(max(size - fanout - fewest, fewest), size - fewest)
  if size - cut <= fanout { cut } else { @roundest(cut + fewest, size - fewest) }
}

// Of the entries from `first` to `last`, returns the one whose start differs from the start before
// it in the highest bit.
fn Node.roundest(self, first: Size, last: Size) -> Size {
  require 0 < first <= last < @size()
  claim first <= result <= last

  var best = first, highest = 0
  for at in first..=last {
    difference = @start_of(at - 1) ^ @start_of(at)
    if difference > highest { (best, highest) = (at, difference) }
  }

  best
}

inline fn Node.start_of(self, at: Size) -> Size {
  require at < @size()

  match self {
    :leaf(entries) => entries[at].start
    :branch(children) => children[at].start
  }
}

inline fn Node.split_off(edit self, at: Size) -> Node {
  proved require @is_indexed() and at <= @size()
  claim @is_indexed()
    and @size() == at
    and result.is_indexed()
    and result.size() == (old self).size() - at
  claim @entries() + result.entries() == (old self).entries()
  claim max(@height(), result.height()) <= (old self).height()

  match edit self {
    :leaf(entries) => :leaf(entries.split_off(at))
    :branch(children) => :branch(children.split_off(at))
  }
}

fn Node.join(edit self, take right: Node, fanout: Fanout) {
  proved require @is_indexed() and right.is_indexed()
  claim @is_indexed() and @entries() == (old self).entries() + right.entries()
  claim @height() <= max((old self).height(), right.height())
  decreases (max(@height(), right.height()), 0)

  match (edit self, take right) {
    (:leaf(entries), :leaf(more)) => entries.append(more)
    (:branch(children), :branch(more)) => {
      children.append(more)
      rebalance(edit children, fanout)
    }
    else => panic("siblings have the same height")
  }
}

fn Node.size(self) -> Size {
  match self {
    :leaf(entries) => entries.size
    :branch(children) => children.size
  }
}

fn Node.start(self) -> Size {
  require @size() > 0

  match self {
    :leaf(entries) => entries[0].start
    :branch(children) => children[0].start
  }
}
