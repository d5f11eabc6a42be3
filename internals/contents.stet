// Finds blocks that have the same bytes.

import siphash { siphash13 }
import ./file_map { Location }
import ./storage { Storage }

// A larger block is read in pieces, since it may be far larger than the memory that it takes.
const piece_size = 1 << 20

// The blocks that are kept, by their checksums. No two are equal, and none is all zeros.
pub type Keepers { by_checksum: Map<u64, List<Location>> }

pub fn Keepers.new() -> Keepers { Keepers { by_checksum: Map() } }

// Returns the kept block that equals this one, or none if it's all zeros. If no kept block equals
// it, it's kept itself.
pub fn Keepers.keeper_for(edit self, storage: Storage, block: Location) -> Location? {
  if are_equal(storage, block, none) { return none }

  edit alike = @by_checksum.get_or_insert(checksum(storage, block), [])
  for kept in alike {
    if are_equal(storage, block, kept) { return kept }
  }

  alike.push(block)
  block
}

// A faster hash would let someone write many blocks with one checksum, and each would be compared
// with all the others. With this one they can find a few, even though its key is no secret.
fn checksum(storage: Storage, block: Location) -> u64 {
  var sum: u64 = 0
  for index in 0..storage.block_size.ceil_div(piece_size) {
    sum = siphash13([0; 16], sum, piece_of(storage, block, index))
  }

  sum
}

// Compares a block with another, or with a hole.
fn are_equal(storage: Storage, block: Location, other: Location?) -> Bool {
  for index in 0..storage.block_size.ceil_div(piece_size) {
    if piece_of(storage, block, index) != piece_of(storage, other, index) { return false }
  }

  true
}

fn piece_of(storage: Storage, location: Location?, index: Size) -> List<u8> {
  length = min(piece_size, storage.block_size - index * piece_size)
  block = location else return List.filled(length, u8(0))
  start = block * storage.block_size + index * piece_size
  storage.device.bytes(start, start + length)
}
