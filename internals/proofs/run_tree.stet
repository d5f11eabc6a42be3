// A tree stands for the list of its leaves' entries. Changes of shape leave that list alone.

part of run_tree

spec fn Node.entries(self) -> [Entry] {
  match self {
    :leaf(entries) => entries
    :branch(children) => children.flat_map(child => child.node.entries())
  }
}

spec fn entries_below(children: [Child]) -> [Entry] {
  children.flat_map(child => child.node.entries())
}

// Says if no node below this one is empty, and each is listed under the start of its first run.
spec fn Node.is_indexed(self) -> Bool {
  match self {
    :leaf(_) => true
    :branch(children) => every child in children {
      child.node.is_indexed() and child.node.size() > 0 and child.start == child.node.start()
    }
  }
}

spec fn Child.is_labeled(self) -> Bool {
  @node.is_indexed() and (@node.size() == 0 or @start == @node.start())
}

spec fn are_indexed(children: [Child]) -> Bool {
  every child in children { child.is_labeled() and child.node.size() > 0 }
}

proof fn first_entry(node: Node) {
  require node.is_indexed()
  claim (node.size() > 0) == (node.entries().size > 0)
  claim if node.size() > 0 { node.entries()[0].start == node.start() }

  if node is :branch(children) and children.size > 0 {
    first_entry(children[0].node)
    prove children == [children[0]] + children[1..]
  }
}

// A node keeps its start if it only gains or loses entries at its end.
proof fn same_first(node: Node, was: Child, others: [Entry]) {
  require node.is_indexed() and was.is_labeled() and was.node.size() > 0
  require node.size() > 0 and node.entries() + others == was.node.entries()
    or node.entries() == was.node.entries() + others
  claim node.size() > 0 and node.start() == was.start

  first_entry(node)
  first_entry(was.node)
}

proof fn dropping_empty(children: [Child]) {
  require every child in children { child.is_labeled() }
  claim entries_below(children.filter(child => child.node.size() > 0)) == entries_below(children)

  if children.last() is some(last) { dropping_empty(children[..children.size - 1]) }
}

spec fn Node.height(self) -> Int {
  claim result >= 0

  match self {
    :leaf(_) => 0
    :branch(children) => 1 + highest(children.map(child => child.node.height()))
  }
}

spec fn tallest(children: [Child]) -> Int {
  claim result >= 0 and every child in children { child.node.height() <= result }
  claim result == 0 or any child in children { child.node.height() == result }

  highest(children.map(child => child.node.height()))
}

spec fn highest(heights: [Int]) -> Int {
  claim result >= 0 and every height in heights { height <= result }
  claim result == 0 or any height in heights { height == result }

  last = heights.last() else return 0
  max(highest(heights[..heights.size - 1]), last)
}

// Says if some children have the same entries as they had, and none has grown taller.
spec fn are_reshaped(now: [Child], was: [Child]) -> Bool {
  are_indexed(now)
    and entries_below(now) == entries_below(was)
    and every child in now { child.node.height() <= tallest(was) }
}

// The value of the last entry that starts by a block, or else of whatever comes before them.
spec fn value_in(entries: [Entry], block: Int, before: Int) -> Int {
  last = entries.last() else return before
  if last.start <= block {
    last.value
  } else {
    value_in(entries[..entries.size - 1], block, before)
  }
}

// Says if some entries are in order, and all start in a range.
spec fn start_within(entries: [Entry], start: Int, end: Int) -> Bool {
  (every entry in entries { start <= entry.start < end }) and every j in 0..entries.size {
    every i in 0..j { entries[i].start < entries[j].start }
  }
}

spec fn fills(entries: [Entry], start: Int, end: Int) -> Bool {
  start_within(entries, start, end) and entries.size > 0 and entries[0].start == start
}

proof fn value_of_entry(entries: [Entry], at: Int, block: Int, before: Int) {
  require 0 <= at < entries.size and entries[at].start <= block
  require every i in at + 1..entries.size { block < entries[i].start }
  claim value_in(entries, block, before) == entries[at].value

  if at + 1 < entries.size {
    value_of_entry(entries[..entries.size - 1], at, block, before)
  }
}

// What comes before some entries only matters to the blocks before them.
proof fn value_before(entries: [Entry], block: Int, before: Int, other: Int) {
  claim if every entry in entries { block < entry.start } {
    value_in(entries, block, before) == before
  }

  claim if entries.size > 0 and entries[0].start <= block {
    value_in(entries, block, before) == value_in(entries, block, other)
  }

  if entries.size > 0 {
    value_before(entries[..entries.size - 1], block, before, other)
  }
}

spec fn start_at(children: [Child], at: Int, limit: Int) -> Int {
  if 0 <= at < children.size { children[at].start } else { limit }
}

proof fn first_below(children: [Child]) {
  require are_indexed(children) and children.size > 0
  claim entries_below(children).size > 0 and entries_below(children)[0].start == children[0].start

  first_entry(children[0].node)
  prove children == [children[0]] + children[1..]
}

// Some children in a row have the entries and values of the blocks up to the next child.
proof fn below_range(children: [Child], from: Int, to: Int, limit: Int) {
  spec part = entries_below(children[from..to])
  spec start = start_at(children, from, limit)
  spec end = start_at(children, to, limit)

  require 0 <= from < to <= children.size
    and are_indexed(children)
    and start_within(entries_below(children), 0, limit)

  claim fills(part, start, end) and start < end <= limit
  claim every block in start..end {
    value_in(part, block, 0) == value_in(entries_below(children), block, 0)
  }

  left = entries_below(children[..from])
  right = entries_below(children[to..])
  first_below(children[from..to])
  middle_of(left, part, right, limit)
}

proof fn middle_of(left: [Entry], part: [Entry], right: [Entry], limit: Int) {
  spec end = if right.size > 0 { Int(right[0].start) } else { limit }

  require start_within(left + part + right, 0, limit) and part.size > 0

  claim fills(part, part[0].start, end) and end <= limit
  claim every block in part[0].start..end {
    value_in(part, block, 0) == value_in(left + part + right, block, 0)
  }
}

proof fn children_rise(children: [Child], limit: Int) {
  require are_indexed(children) and start_within(entries_below(children), 0, limit)
  claim every j in 0..children.size {
    every i in 0..j { children[i].start < children[j].start }
  }

  claim every i in 0..children.size { children[i].start < limit }

  prove every j in 0..children.size {
    every i in 0..j { children[i].start < children[j].start }
  } by {
    below_range(children, i, j, limit)
  }

  prove every i in 0..children.size { children[i].start < limit } by {
    below_range(children, i, children.size, limit)
  }
}

proof fn count_of_prefix<T: Exact>(items: [T], passes: fn(T) -> Bool) {
  require every j in 0..items.size {
    every i in 0..j { passes(items[i]) or not passes(items[j]) }
  }

  claim every i in 0..items.size { passes(items[i]) == (i < items.count(passes)) }

  if items.size > 0 { count_of_prefix(items[..items.size - 1], passes) }
}

spec fn all_touch(changes: [Segment], start: Int, end: Int) -> Bool {
  are_ordered(changes) and every change in changes { start <= change.end and change.start <= end }
}

// Says if the entries `now` are right for a range once it's changed. They can only leave its first
// blocks to the run before them if that has just been rewritten.
spec fn is_update(
  now: [Entry],
  was: [Entry],
  changes: [Segment],
  start: Int,
  end: Int,
  before: Previous,
  after: Previous,
) -> Bool {
  start <= end
    and start_within(now, start, end)
    and (if start == end {
      after == before
    } else {
      before.end == start or (now.size > 0 and now[0].start == start)
    })
    and after.end <= end
    and (after.end < end or after.value == (now.last()?.value else before.value))
    and every block in start..end {
      is_changed(changes, block, value_in(was, block, 0), value_in(now, block, before.value))
    }
}

proof fn joining(
  left: [Entry],
  right: [Entry],
  was: [Entry],
  changes: [Segment],
  start: Int,
  middle: Int,
  end: Int,
  before: Previous,
  between: Previous,
  after: Previous,
) {
  require is_update(left, was, changes, start, middle, before, between)
  require is_update(right, was, changes, middle, end, between, after)
  claim is_update(left + right, was, changes, start, end, before, after)

  prove every block in start..end {
    value_in(left + right, block, before.value)
      == if block < middle {
        value_in(left, block, before.value)
      } else {
        value_in(right, block, between.value)
      }
  } by {
    value_before(right, block, value_in(left, block, before.value), between.value)
  }
}

// A child's update is right for its parent too, whose other changes don't reach it.
proof fn widening(
  now: [Entry],
  own: [Entry],
  was: [Entry],
  changes: [Segment],
  from: Int,
  to: Int,
  start: Int,
  end: Int,
  before: Previous,
  after: Previous,
) {
  require 0 <= from <= to <= changes.size
    and is_update(now, own, changes[from..to], start, end, before, after)
  require every i, change in changes {
    from <= i < to or change.end <= start or end <= change.start
  }

  require every block in start..end { value_in(own, block, 0) == value_in(was, block, 0) }
  claim is_update(now, was, changes, start, end, before, after)
}

// Children that no change reaches are right as they are.
proof fn passing_over(
  was: [Child],
  now: [Child],
  from: Int,
  to: Int,
  changes: [Segment],
  limit: Int,
  before: Previous,
  after: Previous,
) {
  spec all = entries_below(was)
  spec middle = start_at(was, from, limit)
  spec end = start_at(was, to, limit)

  require 0 <= from <= to <= was.size and now.size == was.size and was.size > 0
  require are_indexed(was)
    and start_within(all, 0, limit)
    and every i in from..to { now[i] == was[i] }
  require from == to or every change in changes { change.end <= middle or end <= change.start }
  require is_update(entries_below(now[..from]), all, changes, was[0].start, middle, before, after)

  claim is_update(entries_below(now[..to]), all, changes, was[0].start, end, before, after)

  if from == to { return }
  part = entries_below(was[from..to])
  below_range(was, from, to, limit)
  prove every block in middle..end {
    value_in(part, block, after.value) == value_in(all, block, 0)
  } by {
    value_before(part, block, after.value, 0)
  }

  joining(
    entries_below(now[..from]),
    part,
    all,
    changes,
    was[0].start,
    middle,
    end,
    before,
    after,
    after,
  )
  prove now[..to] == now[..from] + was[from..to]
}

spec fn Window.starts_at(self, block: Int) -> Bool {
  @entries.size > 0
    and start_within(@entries, 0, @limit)
    and @entries[0].start <= block < entry_end(@entries, 0, @limit)
}

spec fn Window.agrees_with(self, all: [Entry]) -> Bool {
  every i, entry in @entries {
    every block in entry.start..entry_end(@entries, i, @limit) {
      value_in(all, block, 0) == entry.value
    }
  }
}
