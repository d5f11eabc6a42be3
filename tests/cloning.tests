import ../clones { Range, SharedRun, Usage, Volume }
import ./helpers { file_with, new_volume, text_of }

test "a clone takes no blocks, even on a full volume" {
  var volume = Volume.new(3, block_size: 4)
  original = file_with(edit volume, "hello world")
  clone = volume.clone(original)
  expect text_of(volume, clone) == "hello world" and volume.used_blocks() == 3
}

test "writing to one clone doesn't change the others" {
  var volume = Volume.new(9, block_size: 4)
  original = file_with(edit volume, "hello world")
  child = volume.clone(original)
  grandchild = volume.clone(child)
  volume.write(original, 0, "J")
  volume.write(child, 7, "ide web")
  expect text_of(volume, original) == "Jello world"
  expect text_of(volume, child) == "hello wide web"
  expect text_of(volume, grandchild) == "hello world"
}

test "a block is freed along with its last owner" {
  var volume = Volume.new(3, block_size: 4)
  original = file_with(edit volume, "hello world")
  clone = volume.clone(original)
  volume.delete(original)
  expect text_of(volume, clone) == "hello world" and volume.used_blocks() == 3
  expect volume.clone(original) fails :no_such_file
  volume.delete(clone)
  expect volume.used_blocks() == 0
}

test "on a full volume, only a block's sole owner can overwrite it" {
  var volume = Volume.new(2, block_size: 4)
  original = file_with(edit volume, "abcdefgh")
  clone = volume.clone(original)
  expect volume.write(clone, 0, "X") fails :full
  expect text_of(volume, clone) == "abcdefgh"

  volume.delete(original)
  volume.write(clone, 0, "X")
  expect text_of(volume, clone) == "Xbcdefgh"
}

test "a clone of a file with holes shares only its blocks, and reads to its end" {
  var volume = new_volume()
  a = file_with(edit volume, "aaaa")
  volume.write(a, 12, "dd")
  volume.resize(a, 22)
  b = volume.clone(a)
  expect volume.shared_ranges(b)
    == [Range { offset: 0, length: 4 }, Range { offset: 12, length: 4 }]
  expect volume.shared_runs() == [SharedRun { first_block: 0, block_count: 2, owners: 2 }]
  expect volume.measure([b]) == Usage { blocks: 2, exclusive_blocks: 0 }

  var buffer = List.filled(4, u8('?'))
  expect volume.read_into(b, 20, edit buffer) == 2 and buffer == "\0\0??".bytes
  buffer.fill('?')
  expect volume.read_into(b, 22, edit buffer) == 0 and buffer == "????".bytes
}
