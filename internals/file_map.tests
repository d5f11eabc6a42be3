fn FileMap.stored(self) -> List<BlockExtent> {
  var extents = List<BlockExtent>()
  for extent in @extents(0, block_limit) {
    if extent.location is not none { extents.push(extent) }
  }

  extents
}

fn map_of(extents: [BlockExtent]) -> FileMap {
  var map = FileMap.new()
  for extent in extents { map.replace([extent]) }

  map
}

test "a file that's extended, cut short and replaced needs no tree" {
  map = map_of([
    BlockExtent { start: 0, end: 2, location: 7 },
    BlockExtent { start: 2, end: 5, location: 9 },
    BlockExtent { start: 3, end: block_limit, location: none },
    BlockExtent { start: 0, end: 3, location: 20 },
  ])

  expect map is :row(3, 20)
}

test "an extent that's too long for a row gets a tree" {
  long = BlockExtent { start: 0, end: 1 << 32, location: 7 }
  expect map_of([long]).stored() == [long]
}
