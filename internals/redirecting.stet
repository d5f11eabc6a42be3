// Points a file at other blocks, which have the same bytes as its own.

part of file

// Points the file at each of its blocks' destinations. It leaves the counts to the caller, who can
// then change them once for many files.
pub fn File.redirect(edit self, destinations: FileMap, edit known: KnownNodes) {
  proved require destinations.is_valid()
  claim @is_redirected(old self, destinations)

  // Only what moves is replaced, so the rest of the tree stays shared with the file's clones.
  var moves = List<BlockExtent>()
  for extent in @map.extents(0, block_limit) {
    invariant _rest.is_within(@map, 0, block_limit) and @has_moves(moves, destinations, _rest.from)

    blocks = extent.blocks() else continue
    shift = extent.start - blocks.start
    for moved in destinations.extents(blocks.start, blocks.end) {
      invariant _rest.is_within(destinations, blocks.start, blocks.end)
      invariant @has_moves(moves, destinations, _rest.from + shift)

      if moved.location != moved.start {
        moves.push(BlockExtent { ..moved, start: moved.start + shift, end: moved.end + shift })
      }
    }
  }

  @map.replace_in_common(moves, edit known)
}

pub spec fn File.is_redirected(self, was: File, destinations: FileMap) -> Bool {
  @size == was.size
    and every block in 0..block_limit { @map.at(block) == was.destination(destinations, block) }
}

spec fn File.destination(self, destinations: FileMap, block: Int) -> Int {
  if @map.at(block) < 0 { -1 } else { destinations.at(@map.at(block)) }
}

// Says if some extents take each block before `end` to its destination, unless it's there already.
spec fn File.has_moves(self, moves: [BlockExtent], destinations: FileMap, end: Int) -> Bool {
  are_in_order(moves)
    and (every move in moves {
      move.end <= end and every block in move.start..move.end {
        move.at(block) == @destination(destinations, block)
      }
    })
    and every block in 0..end {
      is_among(moves, block) or @map.at(block) == @destination(destinations, block)
    }
}

// Says if a block is its own destination.
pub spec fn stays(destinations: FileMap, block: Int) -> Bool {
  0 <= block < block_limit and destinations.at(block) == block
}

pub spec fn are_final(destinations: FileMap) -> Bool {
  destinations.is_valid() and every block in 0..block_limit {
    destinations.at(block) == -1 or stays(destinations, destinations.at(block))
  }
}

// A block that stays loses none of a file's references, and any other loses them all.
pub proof fn redirected_references(now: File, was: File, destinations: FileMap, target: Int) {
  require now.is_redirected(was, destinations) and are_final(destinations)
  claim if stays(destinations, target) {
    now.references(target) >= was.references(target)
  } else {
    now.references(target) == 0
  }
}

pub proof fn redirected_bytes(now: File, was: File, destinations: FileMap, storage: Storage) {
  require now.is_redirected(was, destinations) and destinations.is_valid()
  require every block: Int {
    if was.references(block) > 0 {
      storage.contents(destinations.at(block)) == storage.contents(block)
    }
  }

  claim every offset: Offset { now.byte(storage, offset) == was.byte(storage, offset) }

  prove every offset: Offset { now.byte(storage, offset) == was.byte(storage, offset) } by {
    block = block_of(offset, storage.block_size)
    if 0 <= block < block_limit and was.map.at(block) >= 0 {
      are_references(was.map, block, block)

      // The byte is at this place in its old block.
      byte_of_contents(storage, was.map.at(block), offset)

      // It's at the same place in its new one.
      byte_of_contents(storage, now.map.at(block), offset)
    }
  }
}

proof fn byte_of_contents(storage: Storage, location: Int, offset: Offset) {
  require location >= -1
  claim storage.device.byte(address_in(location, offset, storage.block_size))
    == storage.contents(location)[offset % storage.block_size]
}
