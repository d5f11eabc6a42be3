import ../clones { SharedRun, Volume }
import ./helpers { file_with, new_volume, text_of }

test "a cloned range replaces the target's blocks, and frees them" {
  var volume = Volume.new(7, block_size: 2)
  source = file_with(edit volume, "aabbcc")
  target = file_with(edit volume, "WWXXYYZZ")
  volume.clone_range(source, 2, target, 2, length: 4)
  expect text_of(volume, target) == "WWbbccZZ" and volume.free_blocks() == 2
  expect volume.shared_runs() == [SharedRun { first_block: 1, block_count: 2, owners: 2 }]
}

test "ranges that are cloned one by one merge into one run and one extent" {
  var volume = Volume.new(3, block_size: 2)
  source = file_with(edit volume, "aabbcc")
  target = volume.create()
  for offset in [4, 0, 2] {
    volume.clone_range(source, offset, target, offset, length: 2)
  }

  expect volume.shared_runs() == [SharedRun { first_block: 0, block_count: 3, owners: 2 }]
  expect volume.extents(target).size == 1
}

test "a file that shares a block with itself counts twice, and a write changes one range" {
  var volume = Volume.new(2, block_size: 2, copy_blocks: 1)
  file = file_with(edit volume, "ab")
  volume.clone_range(file, 0, file, 4, length: 2)
  expect volume.shared_runs() == [SharedRun { first_block: 0, block_count: 1, owners: 2 }]

  volume.write(file, 0, "X")
  expect text_of(volume, file) == "Xb..ab" and volume.shared_runs().is_empty()
}

test "overlapping ranges get what was there before the call" {
  var volume = Volume.new(4, block_size: 1)
  file = file_with(edit volume, "abcd")
  volume.clone_range(file, 0, file, 0, length: 4)
  expect text_of(volume, file) == "abcd" and volume.shared_runs().is_empty()
  volume.clone_range(file, 0, file, 1, length: 4)
  expect text_of(volume, file) == "aabcd"
  volume.clone_range(file, 2, file, 0, length: 3)
  expect text_of(volume, file) == "bcdcd" and volume.free_blocks() == 1
}

test "a cloned hole is a hole" {
  var volume = Volume.new(3, block_size: 2)
  source = volume.create()
  volume.write(source, 2, "bb")
  target = file_with(edit volume, "XXYY")
  volume.clone_range(source, 0, target, 0, length: 2)
  expect text_of(volume, target) == "..YY" and volume.free_blocks() == 1
}

test "part of a block can be cloned only where it ends both files" {
  var volume = Volume.new(9, block_size: 4)
  source = file_with(edit volume, "abcdef")
  target = file_with(edit volume, "1234567")
  expect volume.clone_range(source, 4, target, 4, length: 2) fails :unaligned
  expect volume.clone_range(source, 4, target, 8, length: 1) fails :unaligned
  volume.clone_range(source, 4, target, 8, length: 2)
  expect text_of(volume, target) == "1234567.ef"
}

test "a range that's refused or empty changes nothing" {
  var volume = Volume.new(9, block_size: 4)
  source = file_with(edit volume, "abcdefgh")
  target = file_with(edit volume, "1234")
  deleted = volume.create()
  volume.delete(deleted)

  expect volume.clone_range(source, 1, target, 0, length: 4) fails :unaligned
  expect volume.clone_range(source, 0, target, 2, length: 4) fails :unaligned
  expect volume.clone_range(source, 4, target, 0, length: 8) fails :past_end
  expect volume.clone_range(source, 0, target, 1 << 56, length: 4) fails :file_too_large
  expect volume.clone_range(deleted, 0, target, 0, length: 0) fails :no_such_file
  expect volume.clone_range(source, 0, deleted, 0, length: 4) fails :no_such_file
  volume.clone_range(source, 0, target, 40, length: 0)
  expect text_of(volume, target) == "1234" and volume.shared_runs().is_empty()
}

test "a bad range is refused for a missing file, then its offsets, its ends and its length" {
  var volume = new_volume()
  (a, b, g) = (file_with(edit volume, "aaaabbbb"), volume.create(), volume.create())
  volume.delete(g)

  expect volume.clone_range(a, 1, g, 0, length: 100) fails :no_such_file
  expect volume.clone_range(a, 1, b, 0, length: 100) fails :unaligned
  expect volume.clone_range(a, 4, b, 1 << 56, length: 5) fails :past_end
  expect volume.clone_range(a, 0, b, 1 << 56, length: 5) fails :file_too_large
  expect volume.clone_range(a, 0, b, 0, length: 5) fails :unaligned
  expect volume.size(b) == 0 and volume.used_blocks() == 2
}
