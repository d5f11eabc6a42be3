// An index of a volume's runs of free blocks, by their lengths.

import sorted { SortedMap }
import ./limits { location_limit }

// A volume can't have more blocks than this.
pub type BlockCount = Int where 1 <= it <= location_limit

pub type FreeRuns {
  // The keys are each run's length and start.
  runs: SortedMap<(Int, Int), ()>,
  pub readonly blocks: Size,
  pub readonly is_free: ProofOnly<List<Bool>>,
}
  claim @runs.is_valid() and @is_free.size <= location_limit
  claim every length: Int, start: Int {
    @runs.has((length, start)) == is_run(@is_free, start, start + length)
  }
  claim @blocks == @is_free.count_of(true)

// Says if some blocks are all free, and those on either side aren't.
pub spec fn is_run(is_free: [Bool], start: Int, end: Int) -> Bool {
  0 <= start < end <= is_free.size
    and (every block in start..end { is_free[block] })
    and (start == 0 or not is_free[start - 1])
    and (end == is_free.size or not is_free[end])
}

pub spec fn marked(is_free: [Bool], start: Int, end: Int, mark: Bool) -> [Bool] {
  opaque

  require 0 <= start <= end <= is_free.size
  decreases end - start
  claim result.size == is_free.size
  claim every block in 0..is_free.size {
    result[block] == if start <= block < end { mark } else { is_free[block] }
  }

  claim if every block in start..end { is_free[block] != mark } {
    result.count_of(true) == is_free.count_of(true) + if mark { end - start } else { start - end }
  }

  if start == end {
    is_free
  } else {
    marked(is_free, start, end - 1, mark).with_item_at(end - 1, mark)
  }
}

pub fn FreeRuns.new(block_count: BlockCount) -> FreeRuns {
  claim result.blocks == block_count
  claim result.is_free.size == block_count and every flag in result.is_free { flag }

  var runs = SortedMap<(Int, Int), ()>.new()
  list(edit runs, 0, block_count)
  spec is_free = range_list(0, block_count).map(_ => true)

  FreeRuns { runs, blocks: block_count, is_free: proof_only(is_free) }
}

// Returns the length and start of the shortest run that's long enough, or else of the longest.
pub inline fn FreeRuns.best_fit(self, wanted: Size) -> (Int, Int) {
  claim is_run(@is_free, result.1, result.1 + result.0)

  for shortest in @runs.iter().at_least((wanted, 0)) {
    prove @runs.has(shortest.key)
    return shortest.key
  }

  longest = @runs.last() else panic("a block is free")
  prove @runs.has(longest.key)
  longest.key
}

// Marks the first blocks of a run as used.
pub inline fn FreeRuns.use_start(edit self, start: Size, end: Size, run_end: Size) {
  proved require is_run(@is_free, start, run_end) and start < end <= run_end
  claim @is_free == marked(old @is_free, start, end, false)
    and @blocks == old @blocks - (end - start)

  unlist(edit @runs, start, run_end)
  list(edit @runs, end, run_end)
  @is_free = proof_only(marked(@is_free, start, end, false))
  @blocks -= end - start
  prove every length: Int, first: Int {
    @runs.has((length, first)) == is_run(@is_free, first, first + length)
  } by {
    runs_around(@is_free, old @is_free, start, start, end, run_end, first, first + length)
  }
}

// Marks the blocks from `start` to `end` as free, which makes them part of a longer run.
pub inline fn FreeRuns.free(edit self, run_start: Size, start: Size, end: Size, run_end: Size) {
  proved require run_start <= start < end <= run_end <= @is_free.size
  proved require every block in start..end { not @is_free[block] }
  proved require is_run(marked(@is_free, start, end, true), run_start, run_end)
  claim @is_free == marked(old @is_free, start, end, true)
    and @blocks == old @blocks + (end - start)

  unlist(edit @runs, run_start, start)
  unlist(edit @runs, end, run_end)
  list(edit @runs, run_start, run_end)
  @is_free = proof_only(marked(@is_free, start, end, true))
  @blocks += end - start
  prove every length: Int, first: Int {
    @runs.has((length, first)) == is_run(@is_free, first, first + length)
  } by {
    runs_around(old @is_free, @is_free, run_start, start, end, run_end, first, first + length)
  }
}

// Freeing some blocks joins the runs on either side of them, and leaves the others alone.
proof fn runs_around(
  fewer: [Bool],
  more: [Bool],
  run_start: Int,
  start: Int,
  end: Int,
  run_end: Int,
  from: Int,
  to: Int,
) {
  require run_start <= start < end <= run_end
    and is_run(more, run_start, run_end)
    and fewer.size == more.size
  require every block in 0..more.size { fewer[block] == (more[block] and not start <= block < end) }
  claim if to <= run_start or run_end <= from or to <= from {
    is_run(fewer, from, to) == is_run(more, from, to)
  } else {
    is_run(more, from, to) == (from == run_start and to == run_end)
      and is_run(fewer, from, to)
        == (from == run_start and to == start or from == end and to == run_end)
  }
}

inline fn list(edit runs: SortedMap<(Int, Int), ()>, start: Size, end: Size) {
  proved require runs.is_valid()
  claim runs.is_valid() and every length: Int, first: Int {
    runs.has((length, first))
      == ((old runs).has((length, first))
        or (start < end and first == start and length == end - start))
  }

  if start < end { _ = runs.put((end - start, start), ()) }
}

inline fn unlist(edit runs: SortedMap<(Int, Int), ()>, start: Size, end: Size) {
  proved require runs.is_valid()
  claim runs.is_valid() and every length: Int, first: Int {
    runs.has((length, first))
      == ((old runs).has((length, first))
        and not (start < end and first == start and length == end - start))
  }

  if start < end { _ = runs.remove((end - start, start)) }
}
