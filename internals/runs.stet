// The blocks from `start` up to but not including `end`, which all have this value.
pub data Run { start: Size, end: Size, value: Int } where start < end

// Adds to a count of references, or to a change in one.
pub inline fn plus(count: Int, amount: Int) -> Int {
  count.checked_add(amount) else too_many_references()
}

pub inline fn minus(count: Int, amount: Int) -> Int {
  count.checked_sub(amount) else too_many_references()
}

// Each reference to a block is a different extent, in some file.
pub fn too_many_references() -> never { panic("memory runs out before a count overflows") }

pub spec fn Run.has(self, block: Int) -> Bool { @start <= block < @end }

// Says if some runs are in order, and none overlaps another.
pub spec fn are_ordered(runs: [Run]) -> Bool {
  every j in 0..runs.size {
    every i in 0..j { runs[i].end <= runs[j].start }
  }
}

pub spec fn covers(runs: [Run], block: Int) -> Bool {
  any run in runs { run.has(block) }
}

// Returns the run that a block is in, of some that are in order.
pub inline fn run_around(runs: [Run], block: Size) -> Run? {
  run = try runs.get(runs.partition_point(earlier => earlier.end <= block))
  if run.start <= block { run } else { none }
}

// The sum of the values of the runs that a block is in.
pub spec fn total_at(runs: [Run], block: Int) -> Int {
  runs.sum(run => if run.has(block) { run.value } else { 0 })
}

// In runs that don't overlap, a block's total is the value of its own run.
pub proof fn totals_of_ordered(runs: [Run], block: Int) {
  require are_ordered(runs)
  claim every run in runs {
    if run.has(block) { total_at(runs, block) == run.value }
  }

  claim covers(runs, block) or total_at(runs, block) == 0

  if runs.size > 0 { totals_of_ordered(runs[..runs.size - 1], block) }
}

// Runs whose values are all positive never cancel out.
pub proof fn totals_of_positive(runs: [Run], block: Int) {
  require every run in runs { run.value > 0 }
  claim total_at(runs, block) >= 0 and (total_at(runs, block) > 0) == covers(runs, block)

  if runs.size > 0 { totals_of_positive(runs[..runs.size - 1], block) }
}

pub spec fn blocks_among(runs: [Run]) -> Int { runs.sum(run => run.end - run.start) }

pub fn total_blocks(runs: [Run]) -> Int {
  proved require are_ordered(runs)
  claim result == blocks_among(runs)

  var total = 0
  for done, run in runs {
    invariant total == blocks_among(runs[..done])
    invariant 0 <= total <= if done == 0 { 0 } else { runs[done - 1].end }

    total += run.end - run.start
  }

  total
}

// Runs that don't overlap have each of their blocks once.
pub proof fn counting_blocks(runs: [Run], end: Int) {
  require are_ordered(runs) and end >= 0 and every run in runs { run.end <= end }
  claim blocks_among(runs) == range_list(0, end).count(block => covers(runs, block))

  if runs.last() is some(last) {
    earlier = runs[..runs.size - 1]
    counting_blocks(earlier, last.start)
    range_list_join(0, last.start, last.end)
    range_list_join(0, last.end, end)
    count_same(
      range_list(0, last.start),
      block => covers(runs, block),
      block => covers(earlier, block),
    )
  }
}

// A step up or down, which applies from a block on.
type Edge { block: Size, step: Int }

spec fn level_at(edges: [Edge], block: Int) -> Int {
  edges.sum(edge => if edge.block <= block { edge.step } else { 0 })
}

// Sums the changes into ones that are in order and don't overlap.
pub fn net_changes(changes: [Run]) -> List<Run> {
  claim are_ordered(result) and every run in result { run.value != 0 }
  claim every block: Int { total_at(result, block) == total_at(changes, block) }

  edges = sorted_edges(changes)
  var net = List<Run>(), start: Size = 0, value = 0
  for at, edge in edges {
    invariant are_ordered(net) and every run in net { run.value != 0 and run.end <= start }
    invariant value == edges[..at].sum(passed => passed.step)
    invariant start == if at == 0 { 0 } else { edges[at - 1].block }
    invariant every block: Int {
      total_at(net, block) == if block < start { level_at(edges, block) } else { 0 }
    }

    prove every block in start..edge.block { level_at(edges, block) == value } by {
      level_between(edges, at, block)
    }

    if edge.block > start and value != 0 {
      add_run(edit net, Run { start, end: edge.block, value })
    }

    start = edge.block
    value = plus(value, edge.step)
  }

  prove every block: Int {
    if block >= start { level_at(edges, block) == 0 }
  }

  net
}

proof fn level_between(edges: [Edge], at: Int, block: Int) {
  require 0 <= at <= edges.size, every i, edge in edges { (edge.block <= block) == (i < at) }
  claim level_at(edges, block) == edges[..at].sum(passed => passed.step)
}

inline fn sorted_edges(changes: [Run]) -> List<Edge> {
  claim every j in 0..result.size {
    every i in 0..j { result[i].block <= result[j].block }
  }

  claim result.sum(edge => edge.step) == 0
  claim every block: Int { level_at(result, block) == total_at(changes, block) }

  var edges = List<Edge>()
  edges.reserve(2 * changes.size)
  for at, change in changes {
    // A change is a step up at its start, and the same step down at its end.
    invariant every block: Int { level_at(edges, block) == total_at(changes[..at], block) }

    edges.push(Edge { block: change.start, step: change.value })
    edges.push(Edge { block: change.end, step: minus(0, change.value) })
  }

  edges.sort_by_int(edge => edge.block)
  edges
}

// Adds a run to the end of a list, and joins it to the last one if that continues into it.
pub inline fn add_run(edit runs: List<Run>, added: Run) {
  proved require are_ordered(runs)
  proved require every run in runs { run.end <= added.start }
  claim are_ordered(runs) and every run in runs { run.end <= added.end }
  claim every run in runs { run.start >= ((old runs).first()?.start else added.start) }
  claim every block: Int {
    covers(runs, block) == (covers(old runs, block) or added.has(block))
  }

  claim every run in runs {
    run.value == added.value or any was in old runs { was.value == run.value }
  }

  claim every block: Int {
    total_at(runs, block)
      == total_at(old runs, block) + if added.has(block) { added.value } else { 0 }
  }

  if edit runs.last() is some(last) and last.end == added.start and last.value == added.value {
    last.end = added.end
  } else {
    runs.push(added)
  }
}
