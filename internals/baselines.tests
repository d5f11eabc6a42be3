// Every other block is a hole, so that each of the rest is an extent.
fn striped(extents: Int) -> FileMap {
  var map = FileMap.new()
  map.replace(List.filled_by(extents, at => BlockExtent {
    start: 2 * at,
    end: 2 * at + 1,
    location: at,
  }))

  map
}

fn Baselines.have_footprints(self, baselines: [Frozen<Baseline>]) -> List<Bool> {
  baselines.map(baseline => @footprint_of(baseline) is not none)
}

test "all the footprints are kept while there's a block in use for each of their extents" {
  var kept = Baselines.new()
  baselines = List.filled_by(20, _ => kept.add(striped(50), used_blocks: 1000))
  expect kept.have_footprints(baselines) == List.filled(20, true)

  _ = kept.add(striped(60), used_blocks: 1000)
  expect kept.have_footprints(baselines) == [false, false] + List.filled(18, true)
}

test "the last four are kept however large they are" {
  var kept = Baselines.new()
  baselines = List.filled_by(6, at => kept.add(striped(50 + at), used_blocks: 1))
  expect kept.have_footprints(baselines) == [false, false, true, true, true, true]
}

// Clones a file some times, and returns those clones' numbers, from 1, that gave it a baseline.
fn clones_with_new_baseline(edit map: FileMap, edit kept: Baselines, times: Int) -> List<Int> {
  :tree(tree) = edit map else panic("the file is scattered")
  var found = List<Int>()
  for clone in 1..=times {
    before = tree.history.baseline?.number
    tree.history.note_clone(tree.shifts, edit kept, used_blocks: 1)
    if tree.history.baseline?.number != before { found.push(clone) }
  }

  found
}

fn make_hole(edit map: FileMap, blocks: Int) {
  map.replace([BlockExtent { start: 0, end: blocks, location: none }])
}

test "a file gets a baseline at its second clone in a row, unless its tree is one leaf" {
  var large = striped(90), small = striped(5), kept = Baselines.new()
  expect clones_with_new_baseline(edit large, edit kept, 1) == []
  make_hole(edit large, 1)
  expect clones_with_new_baseline(edit large, edit kept, 10) == [2]
  expect clones_with_new_baseline(edit small, edit kept, 10) == []
}

test "a few changes wait for four clones to renew a baseline, and more lose it" {
  (changed, due) = each((30, 4), (31, 2))
  var map = striped(90), kept = Baselines.new()
  _ = clones_with_new_baseline(edit map, edit kept, 2)
  make_hole(edit map, changed)
  expect clones_with_new_baseline(edit map, edit kept, 10) == [due]
}

test "a baseline whose footprint is forgotten is renewed at the next fourth clone in a row" {
  var map = striped(90), kept = Baselines.new()
  _ = clones_with_new_baseline(edit map, edit kept, 5)
  for _ in 0..fewest_kept { _ = kept.add(striped(50), used_blocks: 1) }
  expect clones_with_new_baseline(edit map, edit kept, 10) == [3]
}
