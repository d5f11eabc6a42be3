// A count for each of some runs, laid out like a count tree's leaves, so that it can be added to
// the tree in one pass with no searching.

import ./bits { bit, ends, masks, rank, ranks, ranks_with }
import ./leaf { last_leaf, leaf_blocks }
import ./limits { block_limit }
import ./runs { Run, total_at }
import ./spans { are_ordered }

// The runs that start in one leaf's blocks. Its counts are from `first` on. They follow those of
// the section before, whose last is its first.
pub data Section { index: Size, starts: u64, first: Size }

pub type Footprint {
  pub readonly sections: List<Section>,
  pub readonly counts: List<Int>,
  pub readonly runs: ProofOnly<List<Run>>,
}
  claim is_laid_out(@sections, @counts) and @counts[@counts.size - 1] == 0
  claim every block in -1..block_bound {
    count_in(@sections, @counts, block) == total_at(@runs, block)
  }

// No leaf has a block this high.
pub const block_bound = 2 * block_limit

pub spec fn is_laid_out(sections: [Section], counts: [Int]) -> Bool {
  counts.size > 0
    and counts[0] == 0
    and (every section in sections {
      section.first + section.starts.count_ones() < counts.size and section.index <= last_leaf
    })
    and (every i in 0..sections.size { sections[i].first == last_slot(sections[..i]) })
    and counts.size == last_slot(sections) + 1
    and every j in 0..sections.size {
      every i in 0..j { sections[i].index < sections[j].index }
    }
}

pub spec fn last_slot(sections: [Section]) -> Int {
  last = sections.last() else return 0
  last.first + last.starts.count_ones()
}

// The index in `counts` of a block's run, which the last section that starts by then says.
pub spec fn slot_in(sections: [Section], block: Int) -> Int {
  last = sections.last() else return 0
  if block < last.index * 64 { return slot_in(sections[..sections.size - 1], block) }
  last.first + rank(last.starts, min(block - last.index * 64, 63))
}

pub spec fn count_in(sections: [Section], counts: [Int], block: Int) -> Int {
  counts.get(slot_in(sections, block)) else 0
}

// The sections after a block make no difference to it.
proof fn slot_ignores_later(sections: [Section], at: Int, block: Int) {
  require 0 <= at <= sections.size, every i in at..sections.size { block < sections[i].index * 64 }
  decreases sections.size
  claim slot_in(sections, block) == slot_in(sections[..at], block)

  if at < sections.size { slot_ignores_later(sections[..sections.size - 1], at, block) }
}

// Says what the totals are between the section before `at` and that one, or after the last.
pub proof fn totals_before(footprint: Footprint, at: Int, block: Int) {
  spec sections = footprint.sections

  require 0 <= at <= sections.size and -1 <= block < block_bound
  require at == 0 or block >= sections[at - 1].index * 64 + 63
  require at == sections.size or block < sections[at].index * 64

  claim total_at(footprint.runs, block) == (footprint.counts.get(last_slot(sections[..at])) else 0)

  slot_ignores_later(sections, at, block)
  if at > 0 { ranks(sections[at - 1].starts) }
}

// Says what the totals are in a section's own leaf, and in the block before.
pub proof fn totals_within(footprint: Footprint, at: Int, place: Int) {
  require 0 <= at < footprint.sections.size and -1 <= place < 64
  claim total_at(footprint.runs, footprint.sections[at].index * 64 + place)
    == (footprint.counts.get(
      footprint.sections[at].first + rank(footprint.sections[at].starts, place)
    ) else 0)

  if place < 0 {
    totals_before(footprint, at, footprint.sections[at].index * 64 - 1)
  } else {
    slot_ignores_later(footprint.sections, at + 1, footprint.sections[at].index * 64 + place)
  }
}

pub fn Footprint.of(runs: [Run]) -> Footprint {
  proved require are_ordered(runs)
  claim result.runs == runs

  var sections = List<Section>(), counts: List<Int> = [0]
  for at, run in runs {
    spec is_joined = 0 < at < runs.size and runs[at - 1].end == runs[at].start
    spec done = if at == 0 { 0 } else { Int(runs[at - 1].end) }

    invariant is_laid_out(sections, counts) and (is_joined or counts[counts.size - 1] == 0)
    invariant ends_before(sections, if at == 0 or is_joined { done } else { done + 1 })
    invariant every block in -1..done { count_in(sections, counts, block) == total_at(runs, block) }
    invariant every block in done..block_bound {
      count_in(sections, counts, block) == counts[counts.size - 1]
    }

    start_run(edit sections, edit counts, run.start, run.count)
    if runs.get(at + 1)?.start != run.end { start_run(edit sections, edit counts, run.end, 0) }
  }

  prove every block in -1..block_bound {
    if runs.is_empty() or block >= runs[runs.size - 1].end { total_at(runs, block) == 0 }
  }

  Footprint { sections, counts, runs: proof_only(runs) }
}

// Says if every run so far starts before a block.
spec fn ends_before(sections: [Section], block: Int) -> Bool {
  last = sections.last() else return true
  last.index * 64 <= block and every k in 0..64 {
    if has_bit(last.starts, k) { last.index * 64 + k < block }
  }
}

fn start_run(edit sections: List<Section>, edit counts: List<Int>, start: Size, count: Int) {
  proved require is_laid_out(sections, counts) and ends_before(sections, start)
  claim is_laid_out(sections, counts)
    and ends_before(sections, start + 1)
    and counts == old counts + [count]
  claim every block in -1..block_bound {
    count_in(sections, counts, block)
      == if block < start { count_in(old sections, old counts, block) } else { count }
  }

  index = start / leaf_blocks
  if sections.last()?.index != index {
    proof {
      ranks(0)
      ends(0)
    }

    proof if sections.last() is some(last) { ranks(last.starts) }
    sections.push(Section { index, starts: 0, first: counts.size - 1 })
    prove every block in -1..block_bound {
      slot_in(sections, block) == slot_in(old sections, block)
    }
  }

  spec before = sections
  spec was = sections[sections.size - 1].starts
  prove is_laid_out(sections, counts)
  prove every block in -1..block_bound { slot_in(sections, block) < counts.size } by {
    slot_fits(sections, counts, block)
  }

  sections[sections.size - 1].starts |= bit(start)
  counts.push(count)

  spec now = sections[sections.size - 1].starts
  proof {
    masks(was, start)
    ranks_with(was, now, start % 64)
    ranks(was)
    ranks(now)
  }

  prove every k in start % 64..64 { rank(was, k) == rank(was, start % 64 - 1) }
  prove sections[..sections.size - 1] == before[..before.size - 1]
  prove every block in -1..block_bound {
    slot_in(sections, block) == if block < start { slot_in(before, block) } else { counts.size - 1 }
  }
}

proof fn slot_fits(sections: [Section], counts: [Int], block: Int) {
  require counts.size > 0,
    every section in sections { section.first + section.starts.count_ones() < counts.size }
  claim 0 <= slot_in(sections, block) < counts.size

  if sections.last() is some(last) {
    ranks(last.starts)
    slot_fits(sections[..sections.size - 1], counts, block)
  }
}
