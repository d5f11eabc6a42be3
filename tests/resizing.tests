import ../clones { Volume }
import ./helpers { file_with, text_of }

test "bytes that were cut off don't come back, and stay in a clone" {
  var volume = Volume.new(9, block_size: 4)
  original = file_with(edit volume, "hello world")
  clone = volume.clone(original)
  volume.resize(clone, 2)
  expect text_of(volume, clone) == "he"
  volume.resize(clone, 9)
  expect text_of(volume, clone) == "he......." and volume.used_blocks() == 4
  expect text_of(volume, original) == "hello world"
}

test "a cut inside a hole takes no block" {
  var volume = Volume.new(1, block_size: 4)
  file = file_with(edit volume, "abcd")
  volume.resize(file, 1 << 56)
  volume.resize(file, 6)
  expect text_of(volume, file) == "abcd.."
}

test "on a full volume, a cut inside a shared block can use a block that it frees" {
  var volume = Volume.new(2, block_size: 4)
  original = file_with(edit volume, "abcd")
  clone = volume.clone(original)
  volume.write(clone, 4, "efgh")
  volume.resize(clone, 2)
  expect text_of(volume, clone) == "ab" and text_of(volume, original) == "abcd"
}

test "if it frees none, it's refused and changes nothing" {
  var volume = Volume.new(2, block_size: 4)
  clone = volume.clone(file_with(edit volume, "abcdefgh"))
  before = volume.extents(clone)
  expect volume.resize(clone, 2) fails :full
  expect text_of(volume, clone) == "abcdefgh" and volume.extents(clone) == before

  volume.resize(clone, 4)
  expect text_of(volume, clone) == "abcd"
}

test "it needs no block if the other owners of the one that it's in are cut off" {
  var volume = Volume.new(1, block_size: 4)
  file = file_with(edit volume, "abcd")
  for offset in [4, 8] { volume.clone_range(file, 0, file, offset, length: 4) }
  expect volume.resize(file, 6) fails :full

  volume.resize(file, 2)
  volume.resize(file, 5)
  expect text_of(volume, file) == "ab..."
}

test "it can use a block that was only shared among the ranges that are cut off" {
  var volume = Volume.new(2, block_size: 4)
  original = file_with(edit volume, "abcd")
  clone = volume.clone(original)
  volume.write(clone, 4, "efgh")
  volume.clone_range(clone, 4, clone, 8, length: 4)
  volume.resize(clone, 2)
  expect text_of(volume, clone) == "ab" and text_of(volume, original) == "abcd"
}
