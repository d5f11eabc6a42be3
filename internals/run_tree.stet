// A B+ tree that gives a number to every block from 0 up to some size, and stores each run of
// blocks with the same number once. Neighboring runs always have different numbers.
//
// Only the start of a run is stored, since it ends where the next one starts. So merging two runs
// is just leaving out the second one's start, even if they're in different leaves.
//
// A copy of a tree shares its nodes, until a change to one of the two reaches them.

part proofs/run_tree

import ./runs { Run }

// The most entries that a node may have. Every node but the root has at least a quarter as many.
pub type Fanout = Int where 8 <= it <= 1024

type Entry { start: Size, value: Int }

// `start` is that of the first run below the node.
type Child { start: Size, node: Frozen<Node> }
type Node = leaf(List<Entry>) | branch(List<Child>)

pub type RunTree { root: Frozen<Node>, size: Int, fanout: Fanout }

pub fn RunTree.new(size: Int, value: Int, fanout: Fanout = 32) -> RunTree {
  require size > 0

  RunTree { root: Frozen.of(Node.leaf([Entry { start: 0, value }])), size, fanout }
}

pub fn RunTree.is_one_leaf(self) -> Bool { @root is :leaf(_) }

// Returns the whole run that a block is in.
pub fn RunTree.run_at(self, block: Int) -> Run {
  require 0 <= block < @size

  @root.run_at(block, @size)
}

fn Node.run_at(self, block: Int, limit: Int) -> Run {
  match self {
    :leaf(entries) => {
      at = entry_of(entries, block)
      Run { start: entries[at].start, end: entry_end(entries, at, limit), value: entries[at].value }
    }
    :branch(children) => {
      at = child_of(children, block)
      children[at].node.run_at(block, child_end(children, at, limit))
    }
  }
}

// Visits the runs from `start` to `end` in order. The first and last are cut to fit that range.
pub fn RunTree.each_run(self, start: Int, end: Int, visit: fn(Run)) {
  require 0 <= start, end <= @size

  if start < end { @root.each_run(start, end, visit) }
}

// The range has to be inside the node's own.
fn Node.each_run(self, start: Int, end: Int, visit: fn(Run)) {
  var from = start
  match self {
    :leaf(entries) => {
      for at in entry_of(entries, start)..entries.size {
        to = min(entry_end(entries, at, end), end)
        visit(Run { start: from, end: to, value: entries[at].value })
        if to == end { return }
        from = to
      }
    }
    :branch(children) => {
      for at in child_of(children, start)..children.size {
        to = min(child_end(children, at, end), end)
        children[at].node.each_run(from, to, visit)
        if to == end { return }
        from = to
      }
    }
  }
}

// Visits every run in order. It's faster than `each_run`, since it fetches the leaves ahead.
pub inline fn RunTree.scan(self, visit: fn(Run)) { @root.scan(@size, visit) }

fn Node.scan(self, limit: Int, visit: fn(Run)) {
  match self {
    :leaf(entries) => for at, entry in entries {
      visit(Run { start: entry.start, end: entry_end(entries, at, limit), value: entry.value })
    }
    :branch(children) => {
      for child in children {
        if child.node is :leaf(entries) {
          for at in 0..entries.size by entries_per_line { entries.prefetch(at) }
        }
      }

      for at, child in children { child.node.scan(child_end(children, at, limit), visit) }
    }
  }
}

const entries_per_line = 4

// Counting is faster than a binary search in nodes this small, since its cache misses overlap.
fn entry_of(entries: [Entry], block: Int) -> Int {
  entries.count(entry => entry.start <= block) - 1
}

fn child_of(children: [Child], block: Int) -> Int {
  children.count(child => child.start <= block) - 1
}

fn entry_end(entries: [Entry], at: Int, limit: Int) -> Int { entries.get(at + 1)?.start else limit }

fn child_end(children: [Child], at: Int, limit: Int) -> Int {
  children.get(at + 1)?.start else limit
}

// Applies a batch of changes in one pass over the nodes that they touch. The changes have to be in
// order, and can't be empty or overlap.
//
// `combine` is called in order for each part of a run that a change covers. It's given that part
// and the change's value, and returns the part's new value.
pub fn RunTree.update(edit self, changes: [Run], combine: fn(Run, Int) -> Int) {
  if changes.is_empty() { return }

  var previous = Previous { end: -1, value: 0 }
  (size, fanout) = (@size, @fanout)
  @root.edit_value(root => root.update(changes, size, fanout, edit previous, combine))

  while @root.size() > fanout {
    var children: List<Child> = [Child { start: 0, node: @root }]
    rebalance(edit children, fanout)
    @root = Frozen.of(Node.branch(children))
  }

  while @root is :branch([only]) { @root = copy only.node }
}

// Where the leaf that was last rewritten ends, and the value that it ends with.
type Previous { end: Int, value: Int }

// Updates a node that ends at `limit`. It may be left with any number of entries, for its parent to
// rebalance.
//
// A change also goes to a child that it only borders on. So wherever two leaves might come to meet
// with equal values, both are rewritten, and `previous` lets the second drop its first entry.
fn Node.update(
  edit self,
  changes: [Run],
  limit: Int,
  fanout: Fanout,
  edit previous: Previous,
  combine: fn(Run, Int) -> Int,
) {
  match edit self {
    :leaf(entries) => entries = updated_leaf(entries, changes, limit, edit previous, combine)
    :branch(children) => {
      var rest = changes, at = 0, is_balanced = true
      while at < children.size and not rest.is_empty() {
        first = rest[0].start
        at += children[at + 1..].count(child => child.start < first)
        end = child_end(children, at, limit)
        touching = rest[..rest.partition_point(change => change.start <= end)]

        edit child = children[at]

        // allow(may-not-terminate): each call is one level down a balanced tree.
        child.node.edit_value(node => node.update(touching, end, fanout, edit previous, combine))
        if child.node.size() > 0 { child.start = child.node.start() }
        if not fanout / 4 <= child.node.size() <= fanout { is_balanced = false }

        rest = rest[touching.partition_point(change => change.end < end)..]
        at += 1
      }

      if not is_balanced { rebalance(edit children, fanout) }
    }
  }
}

fn updated_leaf(
  entries: [Entry],
  changes: [Run],
  limit: Int,
  edit previous: Previous,
  combine: fn(Run, Int) -> Int,
) -> List<Entry> {
  var updated = List<Entry>()
  updated.reserve_exact(entries.size + 2 * changes.size)

  var from = entries[0].start, at = 0
  var last: Int? = if previous.end == from { previous.value } else { none }
  var next = if changes[0].end == from { 1 } else { 0 }
  while from < limit {
    run_end = entry_end(entries, at, limit)
    var to = run_end, value = entries[at].value
    if changes.get(next) is some(change) {
      if change.start > from {
        to = min(to, change.start)
      } else {
        to = min(to, change.end)
        value = combine(Run { start: from, end: to, value }, change.value)
        if to == change.end { next += 1 }
      }
    }

    if last != value { updated.push(Entry { start: from, value }) }
    last = value
    if to == run_end { at += 1 }
    from = to
  }

  previous = Previous { end: limit, value: last else panic("a leaf covers at least one block") }
  updated
}

// Splits the children that are too large, and joins those that are too small to a neighbor. An only
// child may stay too small. Its parent is then too small as well, and joining that comes back here.
fn rebalance(edit children: List<Child>, fanout: Fanout) {
  proved require every child in children { child.is_labeled() }
  claim are_indexed(children) and entries_below(children) == entries_below(old children)

  proof dropping_empty(children)
  children.retain(child => child.node.size() > 0)

  var at: Size = 0
  while at < children.size {
    invariant are_indexed(children) and entries_below(children) == entries_below(old children)

    size = children[at].node.size()
    if size > fanout {
      split_child(edit children, at, fanout)
    } else if size < fanout / 4 and children.size > 1 {
      at = min(at, children.size - 2)
      join_children(edit children, at, fanout)
    } else {
      at += 1
    }
  }
}

inline fn split_child(edit children: List<Child>, at: Size, fanout: Fanout) {
  require at < children.size
  proved require are_indexed(children)
  claim are_indexed(children) and entries_below(children) == entries_below(old children)

  siblings = children[at].node.edit_value(node => node.split(fanout))
  spec parts = [children[at]] + siblings
  proof same_first(children[at].node, (old children)[at], entries_below(siblings))
  children.replace_range(at + 1, at + 1, siblings)
  prove children == (old children)[..at] + parts + (old children)[at + 1..]
  proof replacing_children(old children, at, at + 1, parts)
}

// Joins a child to the one after it.
fn join_children(edit children: List<Child>, at: Size, fanout: Fanout) {
  require at + 1 < children.size
  proved require are_indexed(children)
  claim are_indexed(children) and entries_below(children) == entries_below(old children)

  right = children.remove(at + 1)
  spec added = right.node.entries()

  // allow(may-not-terminate): joining only rebalances the level below this one.
  children[at].node.edit_value(node => node.join(right.node.into_owned(), fanout))
  proof same_first(children[at].node, (old children)[at], added)
  prove children == (old children)[..at] + [children[at]] + (old children)[at + 2..]
  prove (old children)[at..at + 2] == [(old children)[at]] + [(old children)[at + 1]]
  proof replacing_children(old children, at, at + 2, [children[at]])
}

// Cuts a node into even parts that fit. It keeps the first, and returns the rest.
fn Node.split(edit self, fanout: Fanout) -> List<Child> {
  proved require @is_indexed() and @size() > 0
  claim @is_indexed() and @size() > 0 and are_indexed(result)
  claim @entries() + entries_below(result) == (old self).entries()

  var siblings = List<Child>()
  for earlier_parts in reverse 1..@size().ceil_div(fanout) {
    invariant @is_indexed() and @size() >= max(earlier_parts, 1) and are_indexed(siblings)
    invariant @entries() + entries_below(siblings.reversed()) == (old self).entries()

    length = @size() / (earlier_parts + 1)
    prove 1 <= length <= @size() - earlier_parts by { fair_share(@size(), earlier_parts) }
    node = @split_off(@size() - length)
    spec later = siblings.reversed()
    siblings.push(Child { start: node.start(), node: Frozen.of(node) })
    prove siblings.reversed() == [siblings[siblings.size - 1]] + later
  }

  match edit self {
    :leaf(entries) => entries.shrink_to_fit()
    :branch(children) => children.shrink_to_fit()
  }

  siblings.reverse()
  siblings
}

inline fn Node.split_off(edit self, at: Size) -> Node {
  proved require @is_indexed() and at <= @size()
  claim @is_indexed()
    and @size() == at
    and result.is_indexed()
    and result.size() == (old self).size() - at
  claim @entries() + result.entries() == (old self).entries()

  prove if self is :branch(all) { all == all[..at] + all[at..] }
  match edit self {
    :leaf(entries) => :leaf(entries.split_off(at))
    :branch(children) => :branch(children.split_off(at))
  }
}

fn Node.join(edit self, take right: Node, fanout: Fanout) {
  proved require @is_indexed() and right.is_indexed()
  claim @is_indexed() and @entries() == (old self).entries() + right.entries()

  match (edit self, take right) {
    (:leaf(entries), :leaf(more)) => entries.append(more)
    (:branch(children), :branch(more)) => {
      children.append(more)
      rebalance(edit children, fanout)
    }
    else => panic("siblings have the same height")
  }
}

fn Node.size(self) -> Size {
  match self {
    :leaf(entries) => entries.size
    :branch(children) => children.size
  }
}

fn Node.start(self) -> Size {
  require @size() > 0

  match self {
    :leaf(entries) => entries[0].start
    :branch(children) => children[0].start
  }
}
