// Keeps track of how many references each of a volume's blocks has, and hands out the free ones.

import sorted { SortedSet }
import ./count_tree { CountTree }
import ./footprint { Footprint }
import ./runs { Run }

pub type Space {
  counts: CountTree,

  // The length and start of each run whose count is 0.
  free_runs: SortedSet<(Int, Int)>,
  pub readonly block_count: Int,
  pub readonly free_blocks: Int,
}
  claim @counts.is_valid()

pub fn Space.new(block_count: Int) -> Space {
  require block_count > 0

  Space {
    counts: CountTree.new(),
    free_runs: SortedSet.of([(block_count, 0)]),
    block_count,
    free_blocks: block_count,
  }
}

pub inline fn Space.count_at(self, block: Size) -> Int { @counts.count_at(block) }

// Visits the runs from `start` to `end`, whose values are their counts.
pub inline fn Space.each_run(self, start: Int, end: Int, visit: fn(Run)) {
  @counts.each_run(start, end, visit)
}

pub inline fn Space.prefetch_after(self, runs: [Run], at: Size) { @counts.prefetch_after(runs, at) }

// Gives one reference each to up to `wanted` free blocks in a row, and returns them. It only
// returns fewer if no free run is long enough. `goal` is where the caller would like them to start.
pub fn Space.allocate(edit self, wanted: Int, goal: Int?) -> Run {
  require 0 < wanted <= @free_blocks

  (length, start) = @choose_free_run(wanted, goal)
  taken = Run { start, end: start + min(wanted, length), value: 1 }
  @unlist_free_run(start, start + length)
  @list_free_run(taken.end, start + length)
  _ = @counts.add(taken)
  taken
}

// Prefers the run that starts at the goal, then the shortest that's long enough, then the longest.
fn Space.choose_free_run(self, wanted: Int, goal: Int?) -> (Int, Int) {
  if goal is some(start) and @counts.count_at(start) == 0 and @counts.start_of(start) == start {
    length = @counts.end_of(start, @block_count) - start
    if length >= wanted { return (length, start) }
  }

  if @free_runs.iter().at_least((wanted, 0)).first() is some(fitting) { return fitting }
  @free_runs.last() else panic("every free block is in a listed run")
}

// Adds an amount to the counts of blocks that are in use. Those that are left with no references
// become free, and are passed to `on_free`.
pub inline fn Space.adjust(edit self, start: Size, end: Size, amount: Int, on_free: fn(Run)) {
  if @counts.add(Run { start, end, value: amount }) {
    if amount > 0 { panic("a free block is never shared") }
    @list_freed(start, end, on_free)
  }
}

// Adds a footprint's references, to blocks that are in use.
pub fn Space.share(edit self, footprint: Footprint) {
  if @counts.add_footprint(footprint, 1) { panic("a free block is never shared") }
}

// Drops a footprint's references, apart from those that were dropped already. If any of its blocks
// would be free afterward, it changes nothing and returns false.
pub fn Space.release_if_shared(edit self, footprint: Footprint, dropped: [Run]) -> Bool {
  for run in dropped { _ = @counts.add(run) }
  if not @counts.add_footprint(footprint, -1) { return true }

  _ = @counts.add_footprint(footprint, 1)
  for run in dropped { _ = @counts.add(Run { ..run, value: -run.value }) }
  false
}

// Lists the free runs in a range whose blocks were all in use until now.
fn Space.list_freed(edit self, start: Size, end: Size, on_free: fn(Run)) {
  var from = start
  while from < end {
    count = @counts.count_at(from)
    to = @counts.end_of(from, @block_count)
    if count < 0 { panic("a file's blocks are all counted") }
    if count == 0 {
      // Any part of the run that's outside the range was free already.
      merged_start = @counts.start_of(from)
      @unlist_free_run(merged_start, from)
      @unlist_free_run(min(end, to), to)
      @list_free_run(merged_start, to)
      on_free(Run { start: from, end: min(end, to), value: 0 })
    }

    from = to
  }
}

fn Space.list_free_run(edit self, start: Int, end: Int) {
  if start == end { return }
  if not @free_runs.add((end - start, start)) { panic("a free run is listed once") }
  @free_blocks += end - start
}

fn Space.unlist_free_run(edit self, start: Int, end: Int) {
  if start == end { return }
  if not @free_runs.remove((end - start, start)) { panic("every free run is listed") }
  @free_blocks -= end - start
}
