// Points a file at other blocks, which have the same bytes as its own.

part of file

// Points the file at each of its blocks' destinations. It leaves the counts to the caller, who can
// then change them once for many files.
pub fn File.redirect(edit self, destinations: FileMap) {
  // Only what moves is replaced, so the rest of the tree stays shared with the file's clones.
  var moves = List<Extent>()
  for extent in @map.extents(0, block_limit) {
    blocks = extent.blocks() else continue
    shift = extent.start - blocks.start
    for moved in destinations.extents(blocks.start, blocks.end) {
      if moved.location != moved.start {
        moves.push(Extent { ..moved, start: moved.start + shift, end: moved.end + shift })
      }
    }
  }

  @map.replace(moves)
}
