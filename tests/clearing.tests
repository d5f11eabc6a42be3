import ../clones { SharedRun, Usage }
import ./helpers { blocks_of, file_with, hole, new_volume, text_of }

test "whole blocks become holes, and are freed" {
  var volume = new_volume()
  a = file_with(edit volume, "aaaabbbbccccdddd")
  for _ in 0..2 {
    volume.clear_range(a, 4, 8)
    expect text_of(volume, a) == "aaaa........dddd"
    expect blocks_of(volume, a) == [0, hole, hole, 3] and volume.used_blocks() == 2
  }

  volume.write(a, 5, "X")
  expect text_of(volume, a) == "aaaa.X......dddd" and volume.used_blocks() == 3
}

test "a block that's covered in part stays, even if it's then all zeros, and so does a hole" {
  var volume = new_volume()
  a = file_with(edit volume, "aaaabbbbccccdddd")
  volume.clear_range(a, 2, 8)
  expect text_of(volume, a) == "aa........ccdddd" and blocks_of(volume, a) == [0, hole, 2, 3]

  for (offset, length) in [(0, 2), (5, 1), (13, 2)] { volume.clear_range(a, offset, length) }
  expect text_of(volume, a) == "..........ccd..d"
  expect blocks_of(volume, a) == [0, hole, 2, 3] and volume.used_blocks() == 3
}

test "the range stops at the end of the file, and can cover a partial last block whole" {
  var volume = new_volume()
  a = file_with(edit volume, "aaaabbbbcc")
  for (offset, length) in [(5, 0), (10, 5), (100, 1)] {
    volume.clear_range(a, offset, length)
    expect text_of(volume, a) == "aaaabbbbcc" and blocks_of(volume, a) == [0, 1, 2]
  }

  volume.clear_range(a, 8, 2)
  expect text_of(volume, a) == "aaaabbbb.." and volume.used_blocks() == 2
  volume.clear_range(a, 6, 1 << 56)
  expect text_of(volume, a) == "aaaabb...." and volume.size(a) == 10 and volume.used_blocks() == 2
}

test "a last block that keeps one of the file's bytes isn't covered whole" {
  var volume = new_volume()
  (a, b) = (file_with(edit volume, "cc"), file_with(edit volume, "cc"))
  volume.clear_range(a, 0, 1)
  volume.clear_range(b, 1, 9)
  expect text_of(volume, a) == ".c" and text_of(volume, b) == "c." and volume.used_blocks() == 2
}

test "a block is only freed once no snapshot points to it" {
  var volume = new_volume()
  a = file_with(edit volume, "aaaabbbbccccdddd")
  b = volume.clone(a)
  volume.clear_range(b, 4, 8)
  expect blocks_of(volume, b) == [0, hole, hole, 3] and volume.used_blocks() == 4
  expect volume.shared_runs() == [
    SharedRun { first_block: 0, block_count: 1, owners: 2 },
    SharedRun { first_block: 3, block_count: 1, owners: 2 },
  ]

  expect volume.measure([a]) == Usage { blocks: 4, exclusive_blocks: 2 }

  volume.clear_range(a, 4, 4)
  expect text_of(volume, a) == "aaaa....ccccdddd" and volume.used_blocks() == 3
}

test "it works on a full volume, but not on a deleted file" {
  var volume = new_volume(block_count: 2)
  (a, g) = (file_with(edit volume, "aaaabbbb"), volume.create())
  volume.delete(g)
  expect volume.clear_range(g, 0, 0) fails :no_such_file

  volume.clear_range(a, 0, 4)
  expect volume.free_blocks() == 1
  b = volume.create()
  volume.write(b, 3, "c")
  expect text_of(volume, b) == "...c" and text_of(volume, a) == "....bbbb"
}

test "the largest file's hole costs nothing" {
  var volume = new_volume()
  (a, size) = (file_with(edit volume, "aaaa"), 1 << 56)
  volume.write(a, size - 4, "aaaa")
  volume.clear_range(a, 1, size - 2)
  expect volume.read(a, 0, 4) == "a\0\0\0".bytes and volume.read(a, size - 4, 4) == "\0\0\0a".bytes
  expect volume.used_blocks() == 2

  volume.clear_range(a, 0, size)
  expect volume.used_blocks() == 0 and volume.size(a) == size
}

test "a shared block that's covered in part is copied with its unit, apart from the new holes" {
  var volume = new_volume()
  a = file_with(edit volume, "aaaabbbbccccddddeeee")
  b = volume.clone(a)
  volume.clear_range(b, 6, 6)
  expect text_of(volume, b) == "aaaabb......ddddeeee" and blocks_of(volume, b) == [5, 6, hole, 7, 4]
  expect text_of(volume, a) == "aaaabbbbccccddddeeee"
}

test "rounding one end never takes the block that the other needs" {
  var volume = new_volume(block_count: 5 + each(2..=4))
  a = file_with(edit volume, "aaaabbbbccccddddeeee")
  b = volume.clone(a)
  volume.clear_range(b, 15, 2)
  expect text_of(volume, b) == "aaaabbbbccccddd..eee" and blocks_of(volume, b) == [0, 1, 2, 5, 6]
}

test "if there's no room to copy both ends, it's refused and makes no holes" {
  var volume = new_volume(block_count: 3 + each(0, 1))
  b = volume.clone(file_with(edit volume, "aaaabbbbcccc"))
  expect volume.clear_range(b, 2, 8) fails :full
  expect text_of(volume, b) == "aaaabbbbcccc" and blocks_of(volume, b) == [0, 1, 2]

  volume.clear_range(b, 4, 4)
  expect blocks_of(volume, b) == [0, hole, 2]
}

test "a full volume refuses to clear part of a shared block, but still clears whole ones" {
  var volume = new_volume(block_count: 4)
  a = file_with(edit volume, "aaaabbbbccccdddd")
  b = volume.clone(a)
  expect volume.clear_range(b, 2, 12) fails :full
  expect blocks_of(volume, b) == [0, 1, 2, 3]

  volume.clear_range(b, 4, 8)
  expect blocks_of(volume, b) == [0, hole, hole, 3] and volume.used_blocks() == 4
  expect text_of(volume, a) == "aaaabbbbccccdddd"
}

test "a range inside one shared block needs one free block" {
  var volume = new_volume(block_count: 2)
  a = file_with(edit volume, "aaaa")
  (b, c) = (volume.clone(a), volume.clone(a))
  volume.clear_range(b, 1, 2)
  expect volume.clear_range(c, 1, 2) fails :full
  expect [a, b, c].map(file => text_of(volume, file)) == ["aaaa", "a..a", "aaaa"]
}

test "on a full volume, the ends can use the blocks that the holes free" {
  var volume = new_volume(block_count: 4)
  a = file_with(edit volume, "aaaabbbbccccdddd")
  b = volume.clone(a)
  volume.clear_range(a, 4, 8)
  volume.clear_range(b, 2, 12)
  expect text_of(volume, b) == "aa............dd" and blocks_of(volume, b) == [1, hole, hole, 2]
  expect text_of(volume, a) == "aaaa........dddd"
}

test "an end needs no block if its other owners become holes" {
  var volume = new_volume(block_count: 1)
  a = file_with(edit volume, "abcd")
  for offset in [4, 8] { volume.clone_range(a, 0, a, offset, length: 4) }
  expect volume.clear_range(a, 2, 8) fails :full

  volume.clear_range(a, 2, 10)
  expect text_of(volume, a) == "ab.........." and blocks_of(volume, a) == [0, hole, hole]
}

test "clearing a clone's block in pieces takes blocks, and clearing it whole takes none" {
  var volume = new_volume()
  a = file_with(edit volume, "aaaabbbbccccdddd")
  (b, c) = (volume.clone(a), volume.clone(a))
  volume.clear_range(b, 4, 2)
  volume.clear_range(b, 6, 2)
  expect blocks_of(volume, b) == [4, 5, 6, 7] and volume.used_blocks() == 8

  volume.clear_range(c, 4, 4)
  expect blocks_of(volume, c) == [0, hole, 2, 3] and volume.used_blocks() == 8
  for file in [b, c] { expect text_of(volume, file) == "aaaa....ccccdddd" }

  expect volume.share_again([a, b, c]) == 4
  for file in [b, c] { expect blocks_of(volume, file) == [0, hole, 2, 3] }
}
