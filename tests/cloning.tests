import ../clones { Volume }
import ./helpers { file_with, text_of }

test "a clone takes no blocks, even on a full volume" {
  var volume = Volume.new(3, block_size: 4)
  original = file_with(edit volume, "hello world")
  clone = volume.clone(original)
  expect text_of(volume, clone) == "hello world" and volume.used_blocks() == 3
}

test "writing to one clone doesn't change the others" {
  var volume = Volume.new(9, block_size: 4)
  original = file_with(edit volume, "hello world")
  child = volume.clone(original)
  grandchild = volume.clone(child)
  volume.write(original, 0, "J")
  volume.write(child, 7, "ide web")
  expect text_of(volume, original) == "Jello world"
  expect text_of(volume, child) == "hello wide web"
  expect text_of(volume, grandchild) == "hello world"
}

test "a block is freed along with its last owner" {
  var volume = Volume.new(3, block_size: 4)
  original = file_with(edit volume, "hello world")
  clone = volume.clone(original)
  volume.delete(original)
  expect text_of(volume, clone) == "hello world" and volume.used_blocks() == 3
  expect volume.clone(original) fails :no_such_file
  volume.delete(clone)
  expect volume.used_blocks() == 0
}

test "on a full volume, only a block's sole owner can overwrite it" {
  var volume = Volume.new(2, block_size: 4)
  original = file_with(edit volume, "abcdefgh")
  clone = volume.clone(original)
  expect volume.write(clone, 0, "X") fails :full
  expect text_of(volume, clone) == "abcdefgh"

  volume.delete(original)
  volume.write(clone, 0, "X")
  expect text_of(volume, clone) == "Xbcdefgh"
}
