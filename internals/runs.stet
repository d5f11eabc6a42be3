// Counts of references, and how those of many ranges add up.

import ./spans { Span, Spanned, are_ordered, covers }

// The blocks from `start` up to but not including `end`, which each have this many references.
pub data Run { start: Size, end: Size, count: Int } where start < end

pub Run is Spanned {
  inline fn span(self) -> Span { Span { start: @start, end: @end } }
}

// Adds to a count of references, or to a change in one.
pub inline fn plus(count: Int, amount: Int) -> Int {
  count.checked_add(amount) else too_many_references()
}

pub inline fn minus(count: Int, amount: Int) -> Int {
  count.checked_sub(amount) else too_many_references()
}

// Each reference to a block is a different extent, in some file.
pub fn too_many_references() -> never { panic("memory runs out before a count overflows") }

// The sum of the counts of the runs that a block is in.
pub spec fn total_at(runs: [Run], block: Int) -> Int {
  runs.sum(run => if run.has(block) { run.count } else { 0 })
}

// In runs that don't overlap, a block's total is the count of its own run.
pub proof fn totals_of_ordered(runs: [Run], block: Int) {
  require are_ordered(runs)
  claim every run in runs {
    if run.has(block) { total_at(runs, block) == run.count }
  }

  claim covers(runs, block) or total_at(runs, block) == 0

  if runs.size > 0 { totals_of_ordered(runs[..runs.size - 1], block) }
}

// The number of some items that a block is in.
pub spec fn times_covered<T: Spanned>(items: [T], block: Int) -> Int {
  items.sum(item => if item.has(block) { 1 } else { 0 })
}

// Runs whose counts are all positive never cancel out.
pub proof fn totals_of_positive(runs: [Run], block: Int) {
  require every run in runs { run.count > 0 }
  claim total_at(runs, block) >= 0 and (total_at(runs, block) > 0) == covers(runs, block)

  if runs.size > 0 { totals_of_positive(runs[..runs.size - 1], block) }
}

// Returns the blocks that some items cover, in order, each with the number of items that do.
pub fn coverage<T: Spanned>(items: [T]) -> List<Run> {
  claim are_ordered(result) and every run in result { run.count > 0 }
  claim every block: Int { total_at(result, block) == times_covered(items, block) }

  runs = runs_between(sorted_edges(items, _ => 1))
  prove every run in runs { run.count > 0 } by { totals_of_ordered(runs, run.start) }

  runs
}

// Returns the blocks that some spans cover, in order and each just once.
pub fn union(spans: [Span]) -> List<Span> {
  claim are_ordered(result) and every block: Int { covers(result, block) == covers(spans, block) }

  coverage(spans).map(run => run.span())
}

// Sums some runs into ones that are in order and don't overlap.
pub fn summed(runs: [Run]) -> List<Run> {
  proved require every run in runs { run.count > 0 }
  claim are_ordered(result) and every run in result { run.count > 0 }
  claim every block: Int { total_at(result, block) == total_at(runs, block) }
  claim every block: Int { covers(result, block) == (total_at(runs, block) > 0) }

  sums = runs_between(sorted_edges(runs, run => run.count))
  prove every run in sums { run.count > 0 } by { totals_of_ordered(sums, run.start) }

  sums
}

// A step up or down, which applies from a block on.
type Edge { block: Size, step: Int }

spec fn level_at(edges: [Edge], block: Int) -> Int {
  edges.sum(edge => if edge.block <= block { edge.step } else { 0 })
}

// Says if some edges are in order, and come back down to 0.
spec fn are_closed(edges: [Edge]) -> Bool {
  edges.sum(edge => edge.step) == 0 and every j in 0..edges.size {
    every i in 0..j { edges[i].block <= edges[j].block }
  }
}

// Returns the runs from each edge to the next, apart from those at level 0.
fn runs_between(edges: [Edge]) -> List<Run> {
  proved require are_closed(edges)
  claim are_ordered(result) and every run in result { run.count != 0 }
  claim every block: Int { total_at(result, block) == level_at(edges, block) }

  var runs = List<Run>(), start: Size = 0, level = 0
  for at, edge in edges {
    // The level is the sum of the steps so far.
    invariant level == edges[..at].sum(passed => passed.step)
    invariant start == if at == 0 { 0 } else { edges[at - 1].block }
    invariant every block: Int {
      total_at(runs, block) == if block < start { level_at(edges, block) } else { 0 }
    }

    prove every block in start..edge.block { level_at(edges, block) == level } by {
      level_between(edges, at, block)
    }

    if edge.block > start and level != 0 {
      add_run(edit runs, Run { start, end: edge.block, count: level })
    }

    start = edge.block
    level = plus(level, edge.step)
  }

  runs
}

proof fn level_between(edges: [Edge], at: Int, block: Int) {
  require 0 <= at <= edges.size, every i, edge in edges { (edge.block <= block) == (i < at) }
  claim level_at(edges, block) == edges[..at].sum(passed => passed.step)
}

// Each item is a step up by its height at its start, and the same step down at its end.
inline fn sorted_edges<T: Spanned>(items: [T], height: pure fn(T) -> Int) -> List<Edge> {
  claim are_closed(result) and every block: Int {
    level_at(result, block) == items.sum(item => if item.has(block) { height(item) } else { 0 })
  }

  var edges = List<Edge>()
  edges.reserve(2 * items.size)
  for at, item in items {
    invariant edges.sum(edge => edge.step) == 0 and every block: Int {
      level_at(edges, block)
        == items[..at].sum(done => if done.has(block) { height(done) } else { 0 })
    }

    edges.push(Edge { block: item.span().start, step: height(item) })
    edges.push(Edge { block: item.span().end, step: minus(0, height(item)) })
  }

  edges.sort_by_int(edge => edge.block)
  edges
}

// Adds a run to the end of a list, and joins it to the last one if that continues into it.
inline fn add_run(edit runs: List<Run>, added: Run) {
  proved require are_ordered(runs)
  proved require every run in runs { run.end <= added.start }
  claim are_ordered(runs) and every run in runs { run.end <= added.end }
  claim every run in runs { run.start >= ((old runs).first()?.start else added.start) }
  claim every block: Int {
    covers(runs, block) == (covers(old runs, block) or added.has(block))
  }

  claim every run in runs {
    run.count == added.count or any was in old runs { was.count == run.count }
  }

  claim every block: Int {
    total_at(runs, block)
      == total_at(old runs, block) + if added.has(block) { added.count } else { 0 }
  }

  if edit runs.last() is some(last) and last.end == added.start and last.count == added.count {
    last.end = added.end
  } else {
    runs.push(added)
  }
}
