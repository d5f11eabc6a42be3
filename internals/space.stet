// Keeps track of how many references each of a volume's blocks has, and hands out the free ones.

import ./count_tree { CountTree }
import ./footprint { Footprint }
import ./free_runs { BlockCount, FreeRuns, is_run }
import ./leaf { Sign, signed }
import ./runs { Run, total_at }
import ./spans { Span, Spanned }

pub type Space { counts: CountTree, free_runs: FreeRuns, pub readonly block_count: BlockCount }
  claim @counts.is_valid() and @free_runs.is_free.size == @block_count
  // No count is negative, and only the volume's own blocks have any.
  claim every block: Int {
    if 0 <= block < @block_count { @count(block) >= 0 } else { @count(block) == 0 }
  }
  // The blocks that are listed as free are exactly those with no references.
  claim every block in 0..@block_count { @free_runs.is_free[block] == (@count(block) == 0) }

// The number of references to a block.
pub spec fn Space.count(self, block: Int) -> Int { @counts.at(block) }

pub fn Space.new(block_count: BlockCount) -> Space {
  claim result.free_blocks() == block_count
  claim result.block_count == block_count and every block: Int { result.count(block) == 0 }

  Space { counts: CountTree.new(), free_runs: FreeRuns.new(block_count), block_count }
}

pub inline fn Space.free_blocks(self) -> Size { @free_runs.blocks }
pub inline fn Space.used_blocks(self) -> Int { @block_count - @free_blocks() }

// No block is lost: each one with no references counts as free.
pub proof fn free_blocks_have_no_references(space: Space) {
  claim space.free_blocks()
    == range_list(0, space.block_count).count(block => space.count(block) == 0)
}

pub inline fn Space.count_at(self, block: Size) -> Int {
  claim result == @count(block)

  @counts.count_at(block)
}

// Returns the first block of a block's run.
pub inline fn Space.start_of(self, block: Size) -> Size {
  claim result <= block and every other in result..block { @count(other) == @count(block) }

  @counts.start_of(block)
}

// Returns the blocks from `start` that have the same count as it.
pub inline fn Space.run_from(self, start: Size, limit: Size) -> Run {
  require start < limit
  claim result.start == start and result.end <= limit
  claim every block in start..result.end { @count(block) == result.count }
  claim result.end == limit or @count(result.end) != result.count

  Run { start, end: @counts.end_of(start, limit), count: @counts.count_at(start) }
}

// Visits the runs from `start` to `end` in order.
pub inline fn Space.each_run(self, start: Size, end: Size, visit: fn(Run)) {
  @counts.each_run(start, end, visit)
}

pub inline fn Space.prefetch_after(self, items: [any Spanned], at: Size) {
  @counts.prefetch_after(items, at)
}

// Says if these are an earlier space's counts, with an amount added to those of a span.
pub spec fn Space.has_added(self, was: Space, span: Span, amount: Int) -> Bool {
  @block_count == was.block_count and every block: Int {
    @count(block) == was.count(block) + if span.has(block) { amount } else { 0 }
  }
}

// Gives one reference each to up to `wanted` free blocks in a row, and returns them. It only
// returns fewer if no free run is long enough. `goal` is where the caller would like them to start.
pub fn Space.allocate(edit self, wanted: Size, goal: Size?) -> Span {
  require wanted > 0

  // No block is handed out twice.
  claim every block in result.start..result.end { (old self).count(block) == 0 }
  claim result.end - result.start <= wanted and result.end <= @block_count
  claim @has_added(old self, result, 1)

  (length, start) = @choose_free_run(wanted, goal)
  taken = Span { start, end: start + min(wanted, length) }
  @free_runs.use_start(taken.start, taken.end, start + length)
  _ = @counts.add(taken, 1)
  taken
}

// Prefers the run that starts at the goal, then the shortest that's long enough, then the longest.
fn Space.choose_free_run(self, wanted: Size, goal: Size?) -> (Int, Int) {
  require wanted > 0
  claim is_run(@free_runs.is_free, result.1, result.1 + result.0)

  if goal is some(start) and @counts.count_at(start) == 0 and @counts.start_of(start) == start {
    length = @counts.end_of(start, @block_count) - start
    if length >= wanted { return (length, start) }
  }

  @free_runs.best_fit(wanted)
}

// Adds an amount to the counts of blocks that are in use. Those that reach 0 become free.
pub inline fn Space.adjust(edit self, span: Span, amount: Int) {
  proved require amount != 0
  claim @has_added(old self, span, amount)
  claim every block in span.start..span.end { (old self).count(block) > 0 }
  claim @free_blocks() >= (old self).free_blocks()
  claim if amount > 0 { @free_blocks() == (old self).free_blocks() }

  if not @counts.add(span, amount) { return }
  if amount > 0 { panic("a free block is never shared") }
  list_freed(edit @free_runs, @counts, @block_count, span.start, span.end)
}

// Adds a footprint's references, to blocks that are in use.
pub fn Space.share(edit self, footprint: Footprint) {
  claim @block_count == old @block_count and @free_blocks() == (old self).free_blocks()
  claim every block: Int {
    @count(block) == (old self).count(block) + total_at(footprint.runs, block)
  }

  claim every block: Int { (@count(block) > 0) == ((old self).count(block) > 0) }

  if @counts.add_footprint(footprint, 1) { panic("a free block is never shared") }
}

// Drops a footprint's references, apart from those that were dropped already. If any of its blocks
// would be free afterward, it leaves the counts as they were and returns false.
pub fn Space.release_if_shared(edit self, footprint: Footprint, dropped: [Run]) -> Bool {
  claim @block_count == old @block_count and @free_blocks() == (old self).free_blocks()
  claim every block: Int { (@count(block) > 0) == ((old self).count(block) > 0) }
  claim every block: Int {
    @count(block)
      == (old self).count(block)
        + if result { total_at(dropped, block) - total_at(footprint.runs, block) } else { 0 }
  }

  has_free_block = add_each(edit @counts, dropped, 1)
  frees_a_block = @counts.add_footprint(footprint, -1)
  if not has_free_block and not frees_a_block { return true }

  _ = @counts.add_footprint(footprint, 1)
  _ = add_each(edit @counts, dropped, -1)
  false
}

// Returns true if any count that it changes was 0 or less, at any point.
inline fn add_each(edit counts: CountTree, runs: [Run], sign: Sign) -> Bool {
  proved require counts.is_valid() and (sign == 1 or sign == -1)
  claim counts.is_valid()
  claim every block: Int {
    counts.at(block) == (old counts).at(block) + sign * total_at(runs, block)
  }

  claim result or every block: Int {
    counts.at(block) == (old counts).at(block)
      or (counts.at(block) > 0 and (old counts).at(block) > 0)
  }

  var met_zero = false
  for run in runs {
    if counts.add(run.span(), signed(sign, run.count)) { met_zero = true }
  }

  met_zero
}

// Lists the free runs in a range whose blocks were all in use until now.
fn list_freed(
  edit free_runs: FreeRuns,
  counts: CountTree,
  block_count: BlockCount,
  start: Size,
  end: Size,
) {
  proved require counts.is_valid() and free_runs.is_free.size == block_count and start < end
  proved require every block in 0..block_count {
    if start <= block < end {
      counts.at(block) < 0 or not free_runs.is_free[block]
    } else {
      free_runs.is_free[block] == (counts.at(block) == 0)
    }
  }

  proved require every block in start..end { block < block_count or counts.at(block) < 0 }
  claim free_runs.is_free.size == block_count and free_runs.blocks >= old free_runs.blocks
  claim every block in start..end { counts.at(block) >= 0 }
  claim every block in 0..block_count { free_runs.is_free[block] == (counts.at(block) == 0) }

  var from = start
  while from < end {
    invariant free_runs.is_free.size == block_count and free_runs.blocks >= old free_runs.blocks
    invariant start <= from and every block in start..min(from, end) { counts.at(block) >= 0 }
    invariant every block in 0..block_count {
      if from <= block < end {
        counts.at(block) < 0 or not free_runs.is_free[block]
      } else {
        free_runs.is_free[block] == (counts.at(block) == 0)
      }
    }

    decreases end - from

    count = counts.count_at(from)
    to = counts.end_of(from, block_count)

    // A free run's neighbor is checked before the run is listed, since that relies on it.
    if count < 0 or (count == 0 and to < end and counts.count_at(to) < 0) {
      panic("a file's blocks are all counted")
    }

    // Any part of the run that's outside the range was free already.
    if count == 0 {
      free_runs.free(counts.start_of(from), from, min(end, to), to)
    }

    from = to
  }
}
