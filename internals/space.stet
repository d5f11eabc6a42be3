// Keeps track of how many references each of a volume's blocks has, and hands out the free ones.

import sorted { SortedSet }
import ./run_tree { Run, RunTree }

pub type Space {
  counts: RunTree,

  // The length and start of each run whose count is 0.
  free_runs: SortedSet<(Int, Int)>,
  pub readonly block_count: Int,
  pub readonly free_blocks: Int,
}

pub fn Space.new(block_count: Int) -> Space {
  require block_count > 0

  Space {
    counts: RunTree.new(block_count, 0),
    free_runs: SortedSet.of([(block_count, 0)]),
    block_count,
    free_blocks: block_count,
  }
}

// Visits the runs from `start` to `end`, whose values are their counts.
pub fn Space.each_run(self, start: Int, end: Int, visit: fn(Run)) {
  @counts.each_run(start, end, visit)
}

// Gives one reference each to up to `wanted` free blocks in a row, and returns them. It only
// returns fewer if no free run is long enough. `goal` is where the caller would like them to start.
pub fn Space.allocate(edit self, wanted: Int, goal: Int?) -> Run {
  require 0 < wanted <= @free_blocks

  (length, start) = @choose_free_run(wanted, goal)
  taken = Run { start, end: start + min(wanted, length), value: 1 }
  @unlist_free_run(start, start + length)
  @list_free_run(taken.end, start + length)
  @counts.update([taken], (_, count) => count)
  taken
}

// Prefers the run that starts at the goal, then the shortest that's long enough, then the longest.
fn Space.choose_free_run(self, wanted: Int, goal: Int?) -> (Int, Int) {
  if goal is some(start) and start < @block_count {
    run = @counts.run_at(start)
    if run.value == 0 and run.start == start and run.end - start >= wanted {
      return (run.end - start, start)
    }
  }

  if @free_runs.iter().at_least((wanted, 0)).first() is some(fitting) { return fitting }
  @free_runs.last() else panic("every free block is in a listed run")
}

// Adds each change's value to the count of its blocks, which have to be in use. The changes may
// overlap, and be in any order. Returns the blocks that are left with no references, and are free.
pub fn Space.adjust(edit self, changes: [Run]) -> ignorable List<Run> {
  var freed = List<Run>()
  @counts.update(net_changes(changes), (run, added) => {
    count = run.value + added
    if run.value == 0 or count < 0 { panic("a file's blocks are all counted") }
    if count == 0 { freed.push(run) }
    count
  })

  @list_freed(freed)
  freed
}

// Sums the changes into ones that are in order and don't overlap. That way a run is visited once,
// however many of a file's ranges point to it, and not at all where the changes cancel out.
fn net_changes(changes: [Run]) -> List<Run> {
  var edges = List<(Int, Int)>()
  edges.reserve(2 * changes.size)
  for change in changes {
    edges.push((change.start, change.value))
    edges.push((change.end, -change.value))
  }

  edges.sort_by_int(((block, _)) => block)

  var net = List<Run>(), start = 0, value = 0
  for (block, step) in edges {
    if block > start and value != 0 {
      if edit net.last() is some(last) and last.end == start and last.value == value {
        last.end = block
      } else {
        net.push(Run { start, end: block, value })
      }
    }

    start = block
    value += step
  }

  net
}

// Updates the list of free runs, after the tree has merged these with their free neighbors.
fn Space.list_freed(edit self, freed: [Run]) {
  var next = 0
  while next < freed.size {
    merged = @counts.run_at(freed[next].start)

    // The gaps between the freed parts are the runs that were already free.
    var gap_start = merged.start
    while next < freed.size and freed[next].start < merged.end {
      @unlist_free_run(gap_start, freed[next].start)
      gap_start = freed[next].end
      next += 1
    }

    @unlist_free_run(gap_start, merged.end)
    @list_free_run(merged.start, merged.end)
  }
}

fn Space.list_free_run(edit self, start: Int, end: Int) {
  if start == end { return }
  if not @free_runs.add((end - start, start)) { panic("a free run is listed once") }
  @free_blocks += end - start
}

fn Space.unlist_free_run(edit self, start: Int, end: Int) {
  if start == end { return }
  if not @free_runs.remove((end - start, start)) { panic("every free run is listed") }
  @free_blocks -= end - start
}
