// Finds blocks that have the same bytes.

import siphash { siphash13, siphash_with_prefix_spec }
import ./file_map { Location }
import ./storage { Storage }

// A larger block is read in pieces, since it may be far larger than the memory that it takes.
const piece_size = 1 << 20

const key: [u8; 16] = [0; 16]

// The blocks that are kept, by their checksums. No two are equal, and none is all zeros.
pub type Keepers { by_checksum: Map<u64, List<Location>> }

pub spec fn Keepers.has(self, storage: Storage, block: Int) -> Bool {
  @by_checksum.get(checksum_of(storage.contents(block))) is some(alike)
    and any kept in alike { kept == block }
}

pub spec fn Keepers.is_valid(self, storage: Storage) -> Bool {
  every sum, alike in @by_checksum {
    every kept in alike {
      storage.count(kept) > 0 and checksum_of(storage.contents(kept)) == sum
    }
  }
}

pub fn Keepers.new() -> Keepers {
  claim every storage: Storage, block: Int {
    result.is_valid(storage) and not result.has(storage, block)
  }

  Keepers { by_checksum: Map() }
}

// Returns the kept block that equals this one, or none if it's all zeros. If no kept block equals
// it, it's kept itself.
pub fn Keepers.keeper_for(edit self, storage: Storage, block: Location) -> Location? {
  spec bytes = storage.contents(block)

  proved require @is_valid(storage) and storage.count(block) > 0
  claim @is_valid(storage) and storage.contents(result else -1) == bytes
  claim (result is none) == (bytes == storage.contents(-1))
  claim every other: Location {
    @has(storage, other) == ((old self).has(storage, other) or result == other)
  }

  claim if result is some(kept) and not (old self).has(storage, kept) {
    kept == block and every other: Location {
      if (old self).has(storage, other) { storage.contents(other) != bytes }
    }
  }

  if are_equal(storage, block, none) { return none }

  edit alike = @by_checksum.get_or_insert(checksum(storage, block), [])
  for kept in alike {
    if are_equal(storage, block, kept) { return kept }
  }

  alike.push(block)
  block
}

// A faster hash would let someone write many blocks with one checksum, and each would be compared
// with all the others. With this one they can find a few, even though its key is no secret.
fn checksum(storage: Storage, block: Location) -> u64 {
  proved require storage.count(block) > 0
  claim result == checksum_of(storage.contents(block))

  var sum: u64 = 0
  for index in 0..storage.block_size.ceil_div(piece_size) {
    sum = siphash13(key, sum, piece_of(storage, block, index))
  }

  sum
}

spec fn checksum_of(bytes: [u8]) -> u64 { checksum_before(bytes, bytes.size.ceil_div(piece_size)) }

spec fn checksum_before(bytes: [u8], index: Int) -> u64 {
  if index <= 0 { return 0 }
  siphash_with_prefix_spec(
    key[..],
    checksum_before(bytes, index - 1),
    piece_in(bytes, index - 1),
    1,
    3,
  )
}

// Compares a block with another, or with a hole.
fn are_equal(storage: Storage, block: Location, other: Location?) -> Bool {
  spec bytes = storage.contents(block)
  spec other_bytes = storage.contents(other else -1)

  proved require storage.count(block) > 0 and storage.count(other else block) > 0
  claim result == (bytes == other_bytes)

  for index in 0..storage.block_size.ceil_div(piece_size) {
    invariant every at in 0..min(index * piece_size, bytes.size) { bytes[at] == other_bytes[at] }

    if piece_of(storage, block, index) != piece_of(storage, other, index) { return false }
  }

  true
}

fn piece_of(storage: Storage, location: Location?, index: Size) -> List<u8> {
  proved require index * piece_size < storage.block_size
  proved require if location is some(block) { storage.count(block) > 0 }
  claim result == piece_in(storage.contents(location else -1), index)

  length = min(piece_size, storage.block_size - index * piece_size)
  block = location else return List.filled(length, u8(0))
  start = block * storage.block_size + index * piece_size
  storage.device.bytes(start, start + length)
}

spec fn piece_in(bytes: [u8], index: Int) -> [u8] {
  bytes[(index * piece_size).clamp(0, bytes.size)..((index + 1) * piece_size).clamp(0, bytes.size)]
}
