import ../clones { FileId, Volume }

pub fn file_with(edit volume: Volume, text: Str) -> FileId {
  file = volume.create()
  volume.write(file, 0, text)
  file
}

// Returns a file's contents, with a dot for each zero.
pub fn text_of(volume: Volume, file: FileId) -> Text {
  volume.read(file, 0, volume.size(file)).replace([0], ".").utf8_lossy()
}

pub const hole = -1

pub fn new_volume(block_count: Int = 100) -> Volume {
  Volume.new(block_count, block_size: 4, copy_blocks: 4)
}

// Returns the volume's block for each of a file's.
pub fn blocks_of(volume: Volume, file: FileId) -> List<Int> {
  var blocks = List.filled(volume.size(file).ceil_div(4), hole)
  for extent in volume.extents(file) {
    for at in 0..extent.length.ceil_div(4) {
      blocks[extent.offset / 4 + at] = extent.first_block + at
    }
  }

  blocks
}
