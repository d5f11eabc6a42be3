import ../clones { FileId, Range, Volume }
import ./helpers { blocks_of, file_with, new_volume, text_of }

// Draws a file whose blocks are one byte each. S is shared, p is private and a dot is a hole.
fn picture(volume: Volume, file: FileId) -> Text {
  var blocks = List.filled(volume.size(file), u8('.'))
  for extent in volume.extents(file) {
    blocks[extent.offset..extent.offset + extent.length].fill(
      if extent.owners > 1 { 'S' } else { 'p' }
    )
  }

  blocks.utf8_lossy()
}

// Writes to a clone of 14 blocks, in units of 4.
fn after_write(offset: Size, text: Str, free_blocks: Size = 99) -> Text {
  var volume = Volume.new(14 + free_blocks, block_size: 1, copy_blocks: 4)
  original = file_with(edit volume, "abcdefghijklmn")
  clone = volume.clone(original)
  volume.write(clone, offset, text)
  expect text_of(volume, original) == "abcdefghijklmn"
  picture(volume, clone)
}

test "a write to shared blocks is rounded outward to whole units" {
  expect after_write(5, "x") == "SSSSppppSSSSSS"
  expect after_write(4, "xxxx") == "SSSSppppSSSSSS"
  expect after_write(3, "xx") == "ppppppppSSSSSS"
  expect after_write(13, "x") == "SSSSSSSSSSSSpp"
}

test "a write that only fills a hole copies nothing" {
  expect after_write(15, "x") == "SSSSSSSSSSSSSS.p"
}

test "rounding is left out if only the write itself fits" {
  expect after_write(5, "x", free_blocks: 4) == "SSSSppppSSSSSS"
  expect after_write(5, "x", free_blocks: 3) == "SSSSSpSSSSSSSS"
}

test "rounding doesn't fill a hole or move a private block" {
  var volume = Volume.new(20, block_size: 1, copy_blocks: 8)
  file = file_with(edit volume, "ab")
  volume.write(file, 5, "fghij")
  _ = volume.clone(file)
  volume.write(file, 3, "d")
  volume.write(file, 3, "D")
  expect picture(volume, file) == "SS.p.SSSSS"
  private = volume.extents(file)[1]

  volume.write(file, 6, "G")
  expect picture(volume, file) == "pp.p.pppSS" and text_of(volume, file) == "ab.D.fGhij"
  expect volume.extents(file).has(private)
}

test "writing every other block of a clone leaves it in one extent" {
  var volume = Volume.new(512, block_size: 1)
  clone = volume.clone(file_with(edit volume, "-".repeat(256)))
  for offset in 0..256 by 2 { volume.write(clone, offset, "x") }
  expect volume.extents(clone).size == 1 and text_of(volume, clone) == "x-".repeat(128)
}

test "a unit can reach past the end of the largest file" {
  var volume = Volume.new(4, block_size: 1, copy_blocks: each(3, (1 << 56) - 1, 1 << 56))
  original = volume.create()
  volume.write(original, (1 << 56) - 2, "ab")
  clone = volume.clone(original)
  volume.write(clone, (1 << 56) - 1, "B")
  expect volume.read(clone, (1 << 56) - 2, 2) == "aB".bytes
  expect volume.read(original, (1 << 56) - 2, 2) == "ab".bytes
}

const two_units = "aaaabbbbccccddddeeeeffffgggghhhh"

test "rounding takes the last room, and sharing again wins some back" {
  var volume = new_volume(block_count: 12)
  a = file_with(edit volume, two_units)
  b = volume.clone(a)
  volume.write(b, 0, "X")
  expect volume.free_blocks() == 0
  expect volume.write(b, 16, "Y") fails :full
  volume.write(b, 4, "Y")

  expect volume.share_again([a, b]) == 2
  volume.write(b, 16, "Z")
  expect blocks_of(volume, b) == [8, 9, 2, 3, 10, 5, 6, 7] and volume.free_blocks() == 1
  expect text_of(volume, a) == two_units
}

test "a cut inside a shared block is rounded" {
  var volume = new_volume()
  a = file_with(edit volume, two_units)
  b = volume.clone(a)
  volume.resize(b, 22)
  expect blocks_of(volume, b) == [0, 1, 2, 3, 8, 9] and volume.used_blocks() == 10
  expect volume.shared_ranges(a) == [Range { offset: 0, length: 16 }]

  volume.resize(b, 24)
  expect text_of(volume, b) == "aaaabbbbccccddddeeeeff.."
}
