fn storage_with(blocks: [List<u8>]) -> Storage {
  size = blocks[0].size
  var storage = Storage.new(blocks.size, size, copy_blocks: 1) else panic("it fits")
  _ = storage.allocate(blocks.size, none)
  for at, bytes in blocks { storage.write(at * size, bytes) }
  storage
}

fn keepers_of(blocks: [List<u8>]) -> List<Location?> {
  storage = storage_with(blocks)
  var keepers = Keepers.new()
  List.filled_by(blocks.size, block => keepers.keeper_for(storage, block))
}

// It took some billions of tries to find these two.
test "blocks with the same checksum are told apart" {
  a = copy u64(0xb8e86a47090b4837).le_bytes()[..]
  b = copy u64(0x72e53a9301d1db09).le_bytes()[..]
  storage = storage_with([a, b])
  expect checksum(storage, 0) == checksum(storage, 1)
  expect keepers_of([a, b, b, a]) == [0, 1, 1, 0]
}

test "one byte makes a difference, wherever it is in a block" {
  size = each(1, 1000, 4096, 6000, piece_size, 2 * piece_size + 5)
  at = each(0, size / 2, size - 1)
  zeros = List.filled(size, u8(0))
  var one = zeros, two = zeros
  (one[at], two[at]) = (1, 2)
  expect keepers_of([zeros, one, two, one, zeros, two]) == [none, 1, 2, 1, none, 2]

  storage = storage_with([one, two])
  expect not are_equal(storage, 0, 1) and checksum(storage, 0) != checksum(storage, 1)
}
