import ../clones { FileId, SharedRun, Usage, Volume }
import ./helpers { blocks_of, file_with, hole, new_volume, text_of }

// Returns a file, and a clone that one write has separated from it.
fn separated(edit volume: Volume) -> (FileId, FileId) {
  original = file_with(edit volume, "aaaabbbbccccdddd")
  clone = volume.clone(original)
  volume.write(clone, 4, "X")
  expect blocks_of(volume, original) == [0, 1, 2, 3] and blocks_of(volume, clone) == [4, 5, 6, 7]
  (original, clone)
}

test "rounding is undone" {
  var volume = new_volume()
  (a, b) = separated(edit volume)
  expect volume.preview_share_again([a, b]) == 3 and volume.used_blocks() == 8
  expect volume.share_again([a, b]) == 3 and volume.used_blocks() == 5
  expect blocks_of(volume, a) == [0, 1, 2, 3] and blocks_of(volume, b) == [0, 5, 2, 3]
  expect volume.shared_runs() == [
    SharedRun { first_block: 0, block_count: 1, owners: 2 },
    SharedRun { first_block: 2, block_count: 2, owners: 2 },
  ]

  expect volume.share_again([a, b]) == 0
  expect blocks_of(volume, a) == [0, 1, 2, 3] and blocks_of(volume, b) == [0, 5, 2, 3]
  expect volume.measure([b]) == Usage { blocks: 4, exclusive_blocks: 1 }

  volume.write(b, 0, "Y")
  expect volume.used_blocks() == 8
  expect text_of(volume, b) == "YaaaXbbbccccdddd" and text_of(volume, a) == "aaaabbbbccccdddd"
}

test "the list's order decides which block is kept" {
  var volume = new_volume()
  (a, b) = separated(edit volume)
  expect volume.share_again([b, a, b]) == 3
  expect blocks_of(volume, b) == [4, 5, 6, 7] and blocks_of(volume, a) == [4, 1, 6, 7]
}

test "an empty list frees nothing" {
  var volume = new_volume()
  _ = separated(edit volume)
  expect volume.preview_share_again([]) == 0 and volume.share_again([]) == 0
  expect volume.used_blocks() == 8
}

test "zeros become a hole, a last block is padded, and a file shares with itself" {
  var volume = new_volume()
  a = file_with(edit volume, "ab......cccccccc".replace(".", "\0"))
  b = file_with(edit volume, "ab")
  expect volume.share_again([a, b]) == 3
  expect blocks_of(volume, a) == [0, hole, 2, 2] and blocks_of(volume, b) == [0]
  expect volume.size(a) == 16 and volume.size(b) == 2

  volume.write(b, 3, "z")
  expect text_of(volume, b) == "ab.z" and text_of(volume, a) == "ab......cccccccc"
}

test "the first block that an unlisted file points to is kept, and no unlisted file moves" {
  var volume = new_volume()
  [a, b, c, d] = List.filled_by(4, _ => file_with(edit volume, "aaaa")) else panic("there are four")
  z = file_with(edit volume, "\0\0\0\0")
  (s, t, u) = (volume.clone(b), volume.clone(c), volume.clone(z))
  expect volume.preview_share_again([a, b, c, z]) == 1 and volume.share_again([a, b, c, z]) == 1

  for file in [a, b, c, s] { expect blocks_of(volume, file) == [1] }
  expect volume.shared_runs() == [SharedRun { first_block: 1, block_count: 1, owners: 4 }]
  expect blocks_of(volume, z) == [hole] and volume.size(z) == 4
  expect blocks_of(volume, t) == [2] and blocks_of(volume, d) == [3] and blocks_of(volume, u) == [4]
}

test "it works on a full volume, but not with a deleted file" {
  var volume = new_volume(block_count: 2)
  (a, b, g) = (file_with(edit volume, "aaaa"), file_with(edit volume, "aaaa"), volume.create())
  volume.delete(g)
  expect volume.measure([a, b, g]) fails :no_such_file
  expect volume.preview_share_again([a, b, g]) fails :no_such_file
  expect volume.share_again([a, b, g]) fails :no_such_file
  expect volume.free_blocks() == 0 and volume.shared_runs().is_empty()

  expect volume.share_again([a, b]) == 1
  expect blocks_of(volume, a) == [0] and blocks_of(volume, b) == [0]
}

test "the largest file's hole costs nothing" {
  var volume = new_volume()
  a = file_with(edit volume, "aaaa")
  volume.write(a, (1 << 56) - 4, "aaaa")
  expect volume.measure([a]) == Usage { blocks: 2, exclusive_blocks: 2 }
  expect volume.share_again([a]) == 1 and volume.size(a) == 1 << 56
  expect volume.read(a, (1 << 56) - 5, 5) == "\0aaaa".bytes
}

test "files with no blocks need no memory for one" {
  var volume = Volume.new(1, block_size: 1 << 48)
  file = volume.create()
  volume.resize(file, 1 << 56)
  expect volume.share_again([file]) == 0
}

test "a write can't use a block that it frees" {
  var volume = new_volume(block_count: 2)
  a = file_with(edit volume, "aaaaaaaa")
  expect volume.share_again([a]) == 1
  expect volume.write(a, 0, "bbbbcccc") fails :full
  expect text_of(volume, a) == "aaaaaaaa"

  volume.write(a, 0, "bbbb")
  volume.write(a, 4, "cccc")
  expect text_of(volume, a) == "bbbbcccc" and blocks_of(volume, a) == [1, 0]
}
