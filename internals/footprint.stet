// A count for each of some runs, laid out like a count tree's leaves, so that it can be added to
// the tree in one pass with no searching.

import ./bits { bit, ends, masks, rank, ranks, ranks_with }
import ./leaf { leaf_blocks }
import ./runs { Run, total_at }
import ./spans { are_ordered }

// Its counts are from `first` on. They follow those of the part before, whose last is its first.
pub data Part { index: Size, starts: u64, first: Size }

pub type Footprint {
  pub readonly parts: List<Part>,
  pub readonly counts: List<Int>,
  pub readonly runs: ProofOnly<List<Run>>,
}
  claim is_laid_out(@parts, @counts) and @counts[@counts.size - 1] == 0
  claim every block in -1..block_bound {
    count_in(@parts, @counts, block) == total_at(@runs, block)
  }

// No leaf has a block this high.
pub const block_bound = 1 << 57

pub spec fn is_laid_out(parts: [Part], counts: [Int]) -> Bool {
  counts.size > 0
    and counts[0] == 0
    and (every part in parts {
      part.first + part.starts.count_ones() < counts.size and part.index <= 1 << 50
    })
    and (every i in 0..parts.size { parts[i].first == last_slot(parts[..i]) })
    and counts.size == last_slot(parts) + 1
    and every j in 0..parts.size {
      every i in 0..j { parts[i].index < parts[j].index }
    }
}

pub spec fn last_slot(parts: [Part]) -> Int {
  last = parts.last() else return 0
  last.first + last.starts.count_ones()
}

// The index in `counts` of a block's run, which the last part that starts by then says.
pub spec fn slot_in(parts: [Part], block: Int) -> Int {
  last = parts.last() else return 0
  if block < last.index * 64 { return slot_in(parts[..parts.size - 1], block) }
  last.first + rank(last.starts, min(block - last.index * 64, 63))
}

pub spec fn count_in(parts: [Part], counts: [Int], block: Int) -> Int {
  counts.get(slot_in(parts, block)) else 0
}

// The parts after a block make no difference to it.
proof fn slot_ignores_later(parts: [Part], at: Int, block: Int) {
  require 0 <= at <= parts.size, every i in at..parts.size { block < parts[i].index * 64 }
  decreases parts.size
  claim slot_in(parts, block) == slot_in(parts[..at], block)

  if at < parts.size { slot_ignores_later(parts[..parts.size - 1], at, block) }
}

// Says what the totals are between the part before `at` and that one, or after the last.
pub proof fn totals_before(footprint: Footprint, at: Int, block: Int) {
  spec parts = footprint.parts

  require 0 <= at <= parts.size and -1 <= block < block_bound
  require at == 0 or block >= parts[at - 1].index * 64 + 63
  require at == parts.size or block < parts[at].index * 64

  claim total_at(footprint.runs, block) == (footprint.counts.get(last_slot(parts[..at])) else 0)

  slot_ignores_later(parts, at, block)
  if at > 0 { ranks(parts[at - 1].starts) }
}

// Says what the totals are in a part's own leaf, and in the block before.
pub proof fn totals_within(footprint: Footprint, at: Int, place: Int) {
  require 0 <= at < footprint.parts.size and -1 <= place < 64
  claim total_at(footprint.runs, footprint.parts[at].index * 64 + place)
    == (footprint.counts.get(footprint.parts[at].first + rank(footprint.parts[at].starts, place))
      else 0)

  if place < 0 {
    totals_before(footprint, at, footprint.parts[at].index * 64 - 1)
  } else {
    slot_ignores_later(footprint.parts, at + 1, footprint.parts[at].index * 64 + place)
  }
}

pub fn Footprint.of(runs: [Run]) -> Footprint {
  proved require are_ordered(runs)
  claim result.runs == runs

  var parts = List<Part>(), counts: List<Int> = [0]
  for at, run in runs {
    spec is_joined = 0 < at < runs.size and runs[at - 1].end == runs[at].start
    spec done = if at == 0 { 0 } else { Int(runs[at - 1].end) }

    invariant is_laid_out(parts, counts) and (is_joined or counts[counts.size - 1] == 0)
    invariant ends_before(parts, if at == 0 or is_joined { done } else { done + 1 })
    invariant every block in -1..done { count_in(parts, counts, block) == total_at(runs, block) }
    invariant every block in done..block_bound {
      count_in(parts, counts, block) == counts[counts.size - 1]
    }

    start_run(edit parts, edit counts, run.start, run.count)
    if runs.get(at + 1)?.start != run.end { start_run(edit parts, edit counts, run.end, 0) }
  }

  prove every block in -1..block_bound {
    if runs.is_empty() or block >= runs[runs.size - 1].end { total_at(runs, block) == 0 }
  }

  Footprint { parts, counts, runs: proof_only(runs) }
}

// Says if every run so far starts before a block.
spec fn ends_before(parts: [Part], block: Int) -> Bool {
  last = parts.last() else return true
  last.index * 64 <= block and every k in 0..64 {
    if has_bit(last.starts, k) { last.index * 64 + k < block }
  }
}

fn start_run(edit parts: List<Part>, edit counts: List<Int>, start: Size, count: Int) {
  proved require is_laid_out(parts, counts) and ends_before(parts, start)
  claim is_laid_out(parts, counts)
    and ends_before(parts, start + 1)
    and counts == old counts + [count]
  claim every block in -1..block_bound {
    count_in(parts, counts, block)
      == if block < start { count_in(old parts, old counts, block) } else { count }
  }

  index = start / leaf_blocks
  if parts.last()?.index != index {
    proof {
      ranks(0)
      ends(0)
    }

    proof if parts.last() is some(last) { ranks(last.starts) }
    parts.push(Part { index, starts: 0, first: counts.size - 1 })
    prove every block in -1..block_bound { slot_in(parts, block) == slot_in(old parts, block) }
  }

  spec before = parts
  spec was = parts[parts.size - 1].starts
  prove is_laid_out(parts, counts)
  prove every block in -1..block_bound { slot_in(parts, block) < counts.size } by {
    slot_fits(parts, counts, block)
  }

  parts[parts.size - 1].starts |= bit(start)
  counts.push(count)

  spec now = parts[parts.size - 1].starts
  proof {
    masks(was, start)
    ranks_with(was, now, start % 64)
    ranks(was)
    ranks(now)
  }

  prove every k in start % 64..64 { rank(was, k) == rank(was, start % 64 - 1) }
  prove parts[..parts.size - 1] == before[..before.size - 1]
  prove every block in -1..block_bound {
    slot_in(parts, block) == if block < start { slot_in(before, block) } else { counts.size - 1 }
  }
}

proof fn slot_fits(parts: [Part], counts: [Int], block: Int) {
  require counts.size > 0,
    every part in parts { part.first + part.starts.count_ones() < counts.size }
  claim 0 <= slot_in(parts, block) < counts.size

  if parts.last() is some(last) {
    ranks(last.starts)
    slot_fits(parts[..parts.size - 1], counts, block)
  }
}
