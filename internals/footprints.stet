// Keeps the footprints of a volume's latest baselines.
//
// A footprint takes memory for all of a file's runs, however many of them it has in common with its
// clones. So they belong to the volume, which only keeps so many, and not to the files.

import ./file_map { FileMap }
import ./footprint { Footprint }
import ./references { all_blocks, references }
import ./runs { coverage, minus, plus, total_at }

// The blocks that a file once had. Its number says how many baselines the volume had before.
pub type Baseline { pub readonly map: FileMap, pub readonly extent_count: Size, number: Int }
  claim @map.is_valid()

type Kept { baseline: Frozen<Baseline>, footprint: Footprint }
  claim @baseline.adds_up_to(@footprint)

spec fn Baseline.adds_up_to(self, footprint: Footprint) -> Bool {
  every target: Int { total_at(footprint.runs, target) == references(@map, target) }
}

pub type Footprints {
  kept: Deque<Kept> = Deque(),
  forgotten: Int = 0,

  // The sum of the kept baselines' extents.
  extent_count: Int = 0,
}

// This many are kept even if they're large, so that a few versions of an image can take turns.
const fewest_kept = 4

pub fn Footprints.new() -> Footprints { Footprints {} }

// Returns a baseline's footprint, unless it has been forgotten.
pub fn Footprints.of(self, baseline: Frozen<Baseline>) -> read Footprint? {
  claim if result is some(footprint) { baseline.adds_up_to(footprint) }

  kept = try @kept.get(minus(baseline.number, @forgotten))

  // This is quick, since the two are one value in memory.
  if kept.baseline != baseline { panic("each baseline has its own number") }
  kept.footprint
}

// Makes a baseline, and forgets the oldest until there's at most an extent for each block in use.
// That's room for any number of files that have no blocks in common.
pub fn Footprints.add(edit self, take map: FileMap, used_blocks: Int) -> Frozen<Baseline> {
  proved require map.is_valid()
  claim identical(result.map, map)

  spans = all_blocks(map)
  baseline =
    Frozen.of(Baseline { map, extent_count: spans.size, number: plus(@forgotten, @kept.size) })
  @extent_count = plus(@extent_count, spans.size)
  while @kept.size >= fewest_kept
      and @extent_count > used_blocks
      and @kept.pop_front() is some(oldest) {
    decreases @kept.size

    @extent_count = minus(@extent_count, oldest.baseline.extent_count)
    @forgotten += 1
  }

  @kept.push_back(Kept { baseline, footprint: Footprint.of(coverage(spans)) })
  baseline
}
