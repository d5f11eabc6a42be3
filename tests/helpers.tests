import ../clones { FileId, Volume }

pub fn file_with(edit volume: Volume, text: Str) -> FileId {
  file = volume.create()
  volume.write(file, 0, text)
  file
}

// Returns a file's contents, with a dot for each zero.
pub fn text_of(volume: Volume, file: FileId) -> Text {
  volume.read(file, 0, volume.size(file)).replace([0], ".").utf8_lossy()
}
