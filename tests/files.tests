import ../clones { Volume }
import ./helpers { file_with, text_of }

test "a file reads back what was written, and stops at its end" {
  var volume = Volume.new(8, block_size: 4)
  file = file_with(edit volume, "hello world")
  volume.write(file, 3, "p, W")
  expect text_of(volume, file) == "help, World"
  expect volume.read(file, 6, 99) == "World".bytes
  expect volume.read(file, 12, 1).is_empty()
  expect volume.used_blocks() == 3

  var buffer = copy "????".bytes
  expect volume.read_into(file, 9, edit buffer) == 2 and buffer == "ld??".bytes
}

test "a gap takes no blocks, and never shows a deleted file's bytes" {
  var volume = Volume.new(2, block_size: 4)
  volume.delete(file_with(edit volume, "a secret"))
  file = volume.create()
  volume.write(file, 9, "x")
  volume.write(file, 14, "y")
  expect text_of(volume, file) == ".........x....y"
}

test "an empty write doesn't grow a file" {
  var volume = Volume.new(1)
  file = volume.create()
  volume.write(file, 100, "")
  expect volume.size(file) == 0 and volume.used_blocks() == 0
}

test "a write is spread over the free runs if none is long enough" {
  var volume = Volume.new(4, block_size: 2)
  files = ["aa", "bb", "cc", "dd"].map(text => file_with(edit volume, text))
  volume.delete(files[0])
  volume.delete(files[2])
  file = file_with(edit volume, "wxyz")
  expect [files[1], files[3], file].map(id => text_of(volume, id)) == ["bb", "dd", "wxyz"]
}

test "a write that doesn't fit changes nothing" {
  var volume = Volume.new(2, block_size: 4)
  file = file_with(edit volume, "abcd")
  expect volume.write(file, 0, "123456789") fails :full
  expect text_of(volume, file) == "abcd" and volume.free_blocks() == 1
}

test "a deleted file's id never names another file" {
  var volume = Volume.new(2), buffer = [u8(0); 1]
  deleted = file_with(edit volume, "old")
  volume.delete(deleted)
  expect file_with(edit volume, "new") != deleted
  expect volume.size(deleted) fails :no_such_file
  expect volume.read(deleted, 0, 1) fails :no_such_file
  expect volume.write(deleted, 0, "x") fails :no_such_file
  expect volume.read_into(deleted, 0, edit buffer) fails :no_such_file
  expect volume.resize(deleted, 0) fails :no_such_file
  expect volume.delete(deleted) fails :no_such_file
}

test "the largest file on the largest volume" {
  block_size = each(1, 3, 4096)
  expect Volume.new((1 << 48) / block_size + 1, block_size) fails :volume_too_large

  var volume = Volume.new((1 << 48) / block_size, block_size)
  file = volume.create()
  expect volume.write(file, (1 << 56) - 1, "ab") fails :file_too_large
  volume.write(file, (1 << 56) - 1, "z")
  expect volume.read(file, (1 << 56) - 2, 1 << 56) == [0, 'z']
}
