// Sets a range of a file to zeros, and gives up the blocks that it covers whole.

part of file

pub fn File.clear(edit self, edit storage: Storage, start: Size, end: Size) fails NoSpace {
  proved require @is_stored_in(storage) and @is_zero_past_end(storage) and start < end <= @size

  // What's past the end of the file is zeros already. Taking it in covers a partial last block.
  block_size = storage.block_size
  reach = if end < @size { end } else { blocks_in_largest(block_size) * block_size }
  if not @has_room_to_clear(storage, start, reach) { fail NoSpace {} }

  // The holes come first, since a block that's covered in part may need one that they free.
  if whole_blocks(start, reach, block_size) is some(whole) { @drop_blocks(edit storage, whole) }
  if start % block_size != 0 or reach % block_size != 0 { @write_zeros(edit storage, start, reach) }
}

// Returns the blocks that a range of bytes covers whole, if there are any.
fn whole_blocks(start: Offset, end: Offset, block_size: Positive) -> Run? {
  proved require end <= blocks_in_largest(block_size) * block_size

  (first, last) = (start.ceil_div(block_size), end / block_size)
  if first < last { Run { start: first, end: last, value: 1 } } else { none }
}

// Says if there's a free block for each shared one that a range covers in part, once those that it
// covers whole are dropped.
fn File.has_room_to_clear(self, storage: Storage, start: Offset, end: Offset) -> Bool {
  proved require start < end <= blocks_in_largest(storage.block_size) * storage.block_size

  block_size = storage.block_size
  var room = storage.space.free_blocks()
  if room >= Int(start % block_size != 0) + Int(end % block_size != 0) { return true }

  dropped = if whole_blocks(start, end, block_size) is some(whole) {
    net_changes(blocks_in(@map, [whole]))
  } else {
    []
  }

  for loss in dropped {
    storage.space.each_run(loss.start, loss.end, run => if run.value == loss.value {
      room = plus(room, run.end - run.start)
    })
  }

  var partial = List<Size>()
  for edge in [start, end] {
    if edge % block_size != 0 { _ = partial.push_unique(edge / block_size) }
  }

  room >= partial.count(block => @stays_shared(storage, block, dropped))
}

// Says if one of the file's blocks would still be shared without some references.
fn File.stays_shared(self, storage: Storage, block: Size, dropped: [Run]) -> Bool {
  require block < block_limit

  location = @map.location_of(block) else return false
  minus(storage.space.count_at(location), run_around(dropped, location)?.value else 0) > 1
}

fn File.drop_blocks(edit self, edit storage: Storage, blocks: Run) {
  proved require @is_stored_in(storage)

  @replace(edit storage, [Extent { start: blocks.start, end: blocks.end, location: none }])
}

// Writes zeros as `write` would, but leaves holes as they are.
fn File.write_zeros(edit self, edit storage: Storage, start: Offset, end: Offset) {
  proved require @is_stored_in(storage)
    and start < end <= blocks_in_largest(storage.block_size) * storage.block_size

  spans = @spans_to_replace(storage, start, end, with_holes: false)
  @prepare_write(edit storage, spans, start, end)
  for part in parts(@map, storage.block_size, start, end) {
    address = part.address else continue
    storage.clear(address, address + part.end - part.start)
  }
}
