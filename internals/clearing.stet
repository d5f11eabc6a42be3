// Sets a range of a file to zeros, and gives up the blocks that it covers whole.

part of file

import ./spans { Spanned }

pub fn File.clear(edit self, edit storage: Storage, start: Size, end: Size) fails NoSpace {
  proved require @is_stored_in(storage) and @is_zero_past_end(storage) and start < end <= @size
  claim @size == old @size and @spares_others(storage, old self, old storage)
  claim if succeeds {
    @has_zeros(storage, old self, old storage, start, end)
      and @has_holes(old self, storage.block_size, start, end)
      and @only_moves_shared(old self, old storage)
  }

  claim if fails {
    identical(self, old self) and identical(storage, old storage)
  }

  claim if fails {
    storage.space.free_blocks() < if end < @size { 2 } else { 1 }
  }

  claim (old self).splits_shared_block(old storage, start)
    or (old self).splits_shared_block(old storage, end)
    or (succeeds and @moves_nothing(old self))

  // What's past the end of the file is zeros already. Taking it in covers a partial last block.
  block_size = storage.block_size
  reach = if end < @size { end } else { blocks_in_largest(block_size) * block_size }
  if not @has_room_to_clear(storage, start, reach) { fail NoSpace {} }

  // The holes come first, since a block that's covered in part may need one that they free.
  if whole_blocks(start, reach, block_size) is some(whole) { @drop_blocks(edit storage, whole) }
  prove if @has_shared_block(storage, start, reach) {
    (old self).is_inside_shared(old storage, start)
      or (old self).is_inside_shared(old storage, reach)
  } by {
    // Every block between the two ends has just become a hole.
    only_ends_are_partial(start, reach, block_size)
  }

  if start % block_size != 0 or reach % block_size != 0 { @write_zeros(edit storage, start, reach) }
}

// Says if a file has zeros from `start` to `end`, and an earlier one's bytes elsewhere.
pub spec fn File.has_zeros(
  self,
  storage: Storage,
  was: File,
  before: Storage,
  start: Int,
  end: Int,
) -> Bool {
  every at: Offset {
    @byte(storage, at) == if start <= at < end { 0 } else { was.byte(before, at) }
  }
}

// Says if a file's holes are an earlier one's, and the blocks whose bytes are all in a range.
pub spec fn File.has_holes(self, was: File, block_size: Positive, start: Int, end: Int) -> Bool {
  (every block in 0..block_limit { was.map.at(block) != -1 or @map.at(block) == -1 })
    and every block in 0..was.size.ceil_div(block_size) {
      is_covered = start <= block * block_size and min((block + 1) * block_size, was.size) <= end
      (@map.at(block) == -1) == (is_covered or was.map.at(block) == -1)
    }
}

// Says if each block that had a single owner is still where it was, or else is a hole.
pub spec fn File.only_moves_shared(self, was: File, before: Storage) -> Bool {
  every block in 0..block_limit {
    was.owners(before, block) != 1 or @map.at(block) == -1 or @map.at(block) == was.map.at(block)
  }
}

// Says if each block is still where it was, or else is a hole.
pub spec fn File.moves_nothing(self, was: File) -> Bool {
  every block in 0..block_limit { @map.at(block) == -1 or @map.at(block) == was.map.at(block) }
}

// Says if the file has bytes on both sides of an offset, in one shared block.
pub spec fn File.splits_shared_block(self, storage: Storage, offset: Int) -> Bool {
  offset < @size and @is_inside_shared(storage, offset)
}

spec fn File.is_inside_shared(self, storage: Storage, offset: Int) -> Bool {
  offset % storage.block_size != 0 and @owners(storage, offset / storage.block_size) > 1
}

// Returns the blocks that a range of bytes covers whole, if there are any.
fn whole_blocks(start: Offset, end: Offset, block_size: Positive) -> Span? {
  proved require end <= blocks_in_largest(block_size) * block_size
  claim every block: Int {
    (result is some(whole) and whole.has(block))
      == (start <= block * block_size and (block + 1) * block_size <= end)
  }

  (first, last) = (start.ceil_div(block_size), end / block_size)
  if first < last { Span { start: first, end: last } } else { none }
}

proof fn only_ends_are_partial(start: Offset, end: Offset, block_size: Positive) {
  claim every block in start / block_size..end.ceil_div(block_size) {
    (start <= block * block_size and (block + 1) * block_size <= end)
      or (block == start / block_size and start % block_size != 0)
      or (block == end / block_size and end % block_size != 0)
  }
}

// Says if there's a free block for each shared one that a range covers in part, once those that it
// covers whole are dropped.
fn File.has_room_to_clear(self, storage: Storage, start: Offset, end: Offset) -> Bool {
  proved require start < end <= blocks_in_largest(storage.block_size) * storage.block_size
  claim result or @is_inside_shared(storage, start) or @is_inside_shared(storage, end)
  claim result or storage.space.free_blocks() < if end % storage.block_size != 0 { 2 } else { 1 }

  (block_size, free) = (storage.block_size, storage.space.free_blocks())
  if free >= Int(start % block_size != 0) + Int(end % block_size != 0) { return true }

  dropped = if whole_blocks(start, end, block_size) is some(whole) {
    coverage(blocks_in(@map, [whole]))
  } else {
    []
  }

  (head, tail) = (@needs_copy(storage, start, dropped), @needs_copy(storage, end, dropped))
  needed = if start / block_size == end / block_size {
    Int(head or tail)
  } else {
    Int(head) + Int(tail)
  }

  needed - free <= blocks_freed(storage.space, dropped)
}

// Says if an offset is inside a block that would still be shared without some references.
fn File.needs_copy(self, storage: Storage, offset: Offset, dropped: [Run]) -> Bool {
  proved require offset <= block_limit * storage.block_size
    and every loss in dropped { loss.count > 0 }
  claim if result { @is_inside_shared(storage, offset) }

  if offset % storage.block_size == 0 { return false }
  location = @map.location_of(offset / storage.block_size) else return false
  minus(storage.space.count_at(location), item_around(dropped, location)?.count else 0) > 1
}

// Counts the blocks that have no references but these.
fn blocks_freed(space: Space, dropped: [Run]) -> Int {
  claim result >= 0

  var freed = 0
  for loss in dropped {
    space.each_run(loss.start, loss.end, run => if run.count == loss.count {
      freed = plus(freed, run.end - run.start)
    })
  }

  freed
}

fn File.drop_blocks(edit self, edit storage: Storage, blocks: Span) {
  proved require @is_stored_in(storage)
  claim @size == old @size and @spares_others(storage, old self, old storage)
  claim @has_zeros(
    storage,
    old self,
    old storage,
    blocks.start * storage.block_size,
    blocks.end * storage.block_size,
  )
  claim every block in 0..block_limit {
    @map.at(block) == if blocks.has(block) { -1 } else { (old @map).at(block) }
  }

  claim every target: Int { storage.count(target) <= (old storage).count(target) }

  proof bytes_of_blocks(storage.block_size, blocks.start, blocks.end)
  @replace(edit storage, [BlockExtent { start: blocks.start, end: blocks.end, location: none }])
}

// Writes zeros as `write` would, but leaves holes as they are.
fn File.write_zeros(edit self, edit storage: Storage, start: Offset, end: Offset) {
  proved require @is_stored_in(storage)
    and start < end <= blocks_in_largest(storage.block_size) * storage.block_size
  claim @size == old @size and @spares_others(storage, old self, old storage)
  claim @has_zeros(storage, old self, old storage, start, end)
    and @keeps_in_place(old self, old storage)
  claim every block in 0..block_limit { (@map.at(block) == -1) == ((old @map).at(block) == -1) }
  claim (old self).has_shared_block(old storage, start, end) or @moves_nothing(old self)

  spans = @spans_to_replace(storage, start, end, with_holes: false)
  @prepare_write(edit storage, spans, start, end)
  proof blocks_are_counted(old self, old storage)
  @zero_in_place(edit storage, start, end)
}

inline fn File.zero_in_place(self, edit storage: Storage, start: Offset, end: Offset) {
  proved require @is_stored_in(storage) and start < end <= block_limit * storage.block_size
  proved require every offset in start..end {
    @location_at(storage, offset) == -1
      or @owners(storage, block_of(offset, storage.block_size)) == 1
  }

  claim storage.has_space_of(old storage) and @spares_others(storage, self, old storage)
  claim @has_zeros(storage, self, old storage, start, end)

  proof is_on_device(self, storage)
  for part in parts(@map, storage.block_size, start, end) {
    invariant _rest.is_within(@map, storage.block_size, start, end)
    invariant @has_zeros(storage, self, old storage, start, _rest.from)

    address = part.address else continue
    spec before = storage
    proof part_is_on_device(self, storage, part)
    storage.clear(address, address + part.end - part.start)
    proof overwriting(self, before, storage, part)
  }
}
