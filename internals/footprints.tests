import ./file_map { Extent }

// Every other block is a hole, so that each of the rest is an extent.
fn striped(extents: Int) -> FileMap {
  var map = FileMap.new()
  map.replace(List.filled_by(extents, at => Extent {
    start: 2 * at,
    end: 2 * at + 1,
    location: at,
  }))

  map
}

fn Footprints.have(self, baselines: [Frozen<Baseline>]) -> List<Bool> {
  baselines.map(baseline => @of(baseline) is not none)
}

test "all the footprints are kept while there's a block in use for each of their extents" {
  var footprints = Footprints.new()
  baselines = List.filled_by(20, _ => footprints.add(striped(50), used_blocks: 1000))
  expect footprints.have(baselines) == List.filled(20, true)

  _ = footprints.add(striped(60), used_blocks: 1000)
  expect footprints.have(baselines) == [false, false] + List.filled(18, true)
}

test "the last four are kept however large they are" {
  var footprints = Footprints.new()
  baselines = List.filled_by(6, at => footprints.add(striped(50 + at), used_blocks: 1))
  expect footprints.have(baselines) == [false, false, true, true, true, true]
}
