import ../clones { Extent, Range, SharedRun, Volume }
import ./helpers { file_with }

test "a write splits a shared run, and deleting the writer merges it again" {
  var volume = Volume.new(9, block_size: 2, copy_blocks: 1)
  original = file_with(edit volume, "aabbccdde")
  expect volume.shared_runs().is_empty() and volume.shared_ranges(original).is_empty()

  _ = volume.clone(original)
  writer = volume.clone(original)
  expect volume.shared_runs() == [SharedRun { first_block: 0, block_count: 5, owners: 3 }]

  volume.write(writer, 4, "X")
  expect volume.shared_runs() == [
    SharedRun { first_block: 0, block_count: 2, owners: 3 },
    SharedRun { first_block: 2, block_count: 1, owners: 2 },
    SharedRun { first_block: 3, block_count: 2, owners: 3 },
  ]

  expect volume.shared_ranges(original) == [Range { offset: 0, length: 9 }]
  expect volume.shared_ranges(writer)
    == [Range { offset: 0, length: 4 }, Range { offset: 6, length: 3 }]

  volume.delete(writer)
  expect volume.shared_runs() == [SharedRun { first_block: 0, block_count: 5, owners: 2 }]
  expect volume.shared_ranges(writer) fails :no_such_file
}

test "extents leave out holes, and a write doesn't move one with a single owner" {
  var volume = Volume.new(9, block_size: 2)
  file = file_with(edit volume, "aabb")
  _ = volume.clone(file)
  volume.write(file, 8, "eef")
  before = volume.extents(file)
  expect before == [
    Extent { offset: 0, length: 4, first_block: 0, owners: 2 },
    Extent { offset: 8, length: 3, first_block: 2, owners: 1 },
  ]

  volume.write(file, 8, "EEF")
  expect volume.extents(file) == before
}

test "a file grows into the blocks after its last, and not into a closer fit" {
  var volume = Volume.new(9, block_size: 2)
  gap = file_with(edit volume, "--")
  file = file_with(edit volume, "aa")
  volume.delete(gap)
  volume.write(file, 2, "bb")
  expect volume.extents(file) == [Extent { offset: 0, length: 4, first_block: 1, owners: 1 }]
}
