// Writes to a file, once it has blocks of its own to write to.

part of file

pub fn File.write(edit self, edit storage: Storage, offset: Size, bytes: [u8]) fails NoSpace {
  spec end = offset + bytes.size
  spec blocks = (end - 1) / (old storage).block_size + 1 - offset / (old storage).block_size

  proved require @is_stored_in(storage) and end <= largest_file
  claim if fails {
    identical(self, old self)
      and identical(storage, old storage)
      and storage.space.free_blocks() < blocks
  }

  claim if (old self).is_private(old storage, offset, end) { succeeds }
  claim @spares_others(storage, old self, old storage) and @keeps_in_place(old self, old storage)
  claim if succeeds {
    @is_private(storage, offset, end)
      and @size == if bytes.is_empty() { old @size } else { max(old @size, end) }
  }

  claim if succeeds {
    every at: Offset {
      @byte(storage, at)
        == if offset <= at < end { bytes[at - offset] } else { (old self).byte(old storage, at) }
    }
  }

  if bytes.is_empty() { return }

  spans = @spans_to_replace(storage, offset, offset + bytes.size, with_holes: true)
  if total_blocks(spans) > storage.space.free_blocks() { fail NoSpace {} }

  @prepare_write(edit storage, spans, offset, offset + bytes.size)
  @overwrite(edit storage, offset, bytes)
  @size = max(@size, offset + bytes.size)
}

// Says if the bytes from `start` to `end` are all in blocks with a single owner.
pub spec fn File.is_private(self, storage: Storage, start: Int, end: Int) -> Bool {
  every offset in start..end { @owners(storage, block_of(offset, storage.block_size)) == 1 }
}

// Says if each block that had a single owner is still where it was.
pub spec fn File.keeps_in_place(self, was: File, before: Storage) -> Bool {
  every block in 0..block_limit {
    was.owners(before, block) != 1 or @map.at(block) == was.map.at(block)
  }
}

inline fn File.overwrite(self, edit storage: Storage, offset: Size, bytes: [u8]) {
  spec end = offset + bytes.size

  proved require @is_stored_in(storage)
    and @is_private(storage, offset, end)
    and end <= largest_file
  claim storage.has_space_of(old storage) and @spares_others(storage, self, old storage)
  claim every at: Offset {
    @byte(storage, at)
      == if offset <= at < end { bytes[at - offset] } else { @byte(old storage, at) }
  }

  proof is_on_device(self, storage)
  for part in parts(@map, storage.block_size, offset, offset + bytes.size) {
    invariant _rest.is_within(@map, storage.block_size, offset, end)
    invariant storage.has_space_of(old storage) and @spares_others(storage, self, old storage)
    invariant every at: Offset {
      @byte(storage, at)
        == if offset <= at < _rest.from { bytes[at - offset] } else { @byte(old storage, at) }
    }

    spec before = storage
    proof part_is_on_device(self, storage, part)
    storage.write(private_address(part), bytes[part.start - offset..part.end - offset])
    proof overwriting(self, before, storage, part)
  }
}

inline fn private_address(part: Part) -> Address {
  part.address else panic("every block that is written has just been made private")
}

// Gives the file new blocks for these spans, before the bytes from `start` to `end` are written.
// The caller has to overwrite all of those, since a new block may only be filled in around them.
fn File.prepare_write(edit self, edit storage: Storage, spans: [Span], start: Offset, end: Offset) {
  proved require @is_stored_in(storage) and @are_replaceable(storage, spans, with_holes: true)
  claim @size == old @size and every block in 0..block_limit {
    (covers(spans, block) or @map.at(block) == (old @map).at(block))
      and if covers(spans, block) or (old self).owners(old storage, block) == 1 {
        @owners(storage, block) == 1
      }
  }

  claim @spares_others(storage, old self, old storage) and @keeps_in_place(old self, old storage)
  claim every at: Offset {
    start <= at < end or @byte(storage, at) == (old self).byte(old storage, at)
  }

  if spans.is_empty() { return }

  extents = @new_extents(edit storage, spans, start, end)
  @replace(edit storage, extents)
  proof {
    is_on_device(old self, old storage)
    blocks_are_counted(self, storage)
  }

  prove every block in 0..block_limit {
    if is_among(extents, block) or (old self).owners(old storage, block) == 1 {
      @owners(storage, block) == 1
    }
  }
}

// Finds new blocks for each span, right after the file's previous block if they fit there. They're
// filled with the file's bytes, except perhaps for those from `start` to `end`.
inline fn File.new_extents(
  self,
  edit storage: Storage,
  spans: [Span],
  start: Offset,
  end: Offset,
) -> List<BlockExtent> {
  proved require @is_stored_in(storage)
    and are_within(spans, 0, blocks_in_largest(storage.block_size))
  claim @are_new_copies(result, storage, old storage, start, end) and are_in_order(result)
  claim every block: Int { is_among(result, block) == covers(spans, block) }

  var extents = List<BlockExtent>()
  for done, span in spans {
    previous = if span.start > 0 { @map.location_of(span.start - 1) } else { none }
    goal: Size? = if previous is some(block) { block + 1 } else { none }
    var first = span.start
    while first < span.end {
      invariant span.start <= first <= span.end and every extent in extents { extent.end <= first }
      invariant @are_new_copies(extents, storage, old storage, start, end) and are_in_order(extents)
      invariant every block: Int {
        is_among(extents, block) == (covers(spans[..done], block) or span.start <= block < first)
      }

      decreases span.end - first

      spec before = storage
      extent = @new_extent(edit storage, Span { ..span, start: first }, goal, start, end)
      proof {
        one_more_copy(self, extents, extent, storage, before, old storage, start, end)
      }

      extents.push(extent)
      first = extent.end
    }
  }

  extents
}

// Says if some extents are all that has been allocated, from blocks that were free, and hold the
// file's bytes apart from those from `start` to `end`.
spec fn File.are_new_copies(
  self,
  extents: [BlockExtent],
  storage: Storage,
  before: Storage,
  start: Int,
  end: Int,
) -> Bool {
  storage.is_like(before)
    and (every target: Int {
      storage.count(target) == before.count(target) + pointers(extents, target)
        and (pointers(extents, target) == 0 or storage.count(target) == 1)
    })
    and (every address: Int {
      not before.is_used(address) or storage.device.byte(address) == before.device.byte(address)
    })
    and every extent in extents { @is_new_copy(extent, storage, before, start, end) }
}

spec fn File.is_new_copy(
  self,
  extent: BlockExtent,
  storage: Storage,
  before: Storage,
  start: Int,
  end: Int,
) -> Bool {
  (every block in extent.start..extent.end {
    storage.count(extent.at(block)) == 1 and before.count(extent.at(block)) == 0
  })
    and every at: Offset {
      if extent.start <= block_of(at, before.block_size) < extent.end and not start <= at < end {
        byte_in(extent, storage, at) == @byte(before, at)
      }
    }
}

// Finds and fills new blocks for as much of a span as will fit in one run.
inline fn File.new_extent(
  self,
  edit storage: Storage,
  span: Span,
  goal: Size?,
  start: Offset,
  end: Offset,
) -> BlockExtent {
  proved require @is_stored_in(storage) and span.end <= blocks_in_largest(storage.block_size)
  claim result.start == span.start and result.end <= span.end
  claim @are_new_copies([result], storage, old storage, start, end)

  block_size = storage.block_size
  taken = storage.allocate(span.end - span.start, goal)
  extent = BlockExtent {
    start: span.start,
    end: span.start + taken.end - taken.start,
    location: taken.start,
  }

  proof {
    bytes_of_blocks(block_size, taken.start, taken.end)
    bytes_of_blocks(block_size, extent.start, extent.end)
  }

  part = part_in(extent, block_size, extent.start * block_size, extent.end * block_size)
  prove part.address == taken.start * block_size
  spec allocated = storage
  @copy_around(edit storage, part, start, end)
  prove every at: Offset { @byte(allocated, at) == @byte(old storage, at) }
  extent
}

// Copies the file's bytes to the new part that's about to hold them, but needn't copy those from
// `start` to `end`.
inline fn File.copy_around(self, edit storage: Storage, part: Part, start: Offset, end: Offset) {
  proved require @can_copy_to(storage, part)
  claim @has_copied(storage, old storage, part)
  claim every at in part.start..part.end {
    start <= at < end or storage.device.byte(part.at(at)) == @byte(old storage, at)
  }

  // The device copies a whole page more cheaply than part of one, so only whole ones are left out.
  step = min(storage.block_size, page_size)
  (skip_from, skip_to) = (start.round_up(step), end - end % step)
  if skip_from < skip_to {
    @copy_to(edit storage, part, part.start, min(part.end, skip_from))
    @copy_to(edit storage, part, max(part.start, skip_to), part.end)
  } else {
    @copy_to(edit storage, part, part.start, part.end)
  }
}

// Says if a part is on the device, in blocks that the file doesn't point to.
spec fn File.can_copy_to(self, storage: Storage, part: Part) -> Bool {
  @is_stored_in(storage)
    and part.start < part.end <= block_limit * storage.block_size
    and part.address is some(first)
    and part.at(part.end) <= storage.device.size()
    and every address in first..part.at(part.end) {
      @references(block_of(address, storage.block_size)) == 0
    }
}

spec fn File.has_copied(self, storage: Storage, before: Storage, part: Part) -> Bool {
  storage.has_space_of(before)
    and storage.device.differs_only_in(before.device, part.at(part.start), part.at(part.end))
    and every at: Offset { @byte(storage, at) == @byte(before, at) }
}

// Copies the file's bytes from `start` to `end` to their places in a new part.
fn File.copy_to(self, edit storage: Storage, target: Part, start: Offset, end: Offset) {
  proved require @can_copy_to(storage, target) and target.start <= start and end <= target.end
  claim @has_copied(storage, old storage, target)
  claim storage.device.differs_only_in(old storage.device, target.at(start), target.at(end))
  claim every at in start..end { storage.device.byte(target.at(at)) == @byte(old storage, at) }

  if start >= end { return }

  proof is_on_device(self, storage)
  shift = private_address(target) - target.start
  for part in parts(@map, storage.block_size, start, end) {
    invariant _rest.is_within(@map, storage.block_size, start, end)
      and storage.has_space_of(old storage)
    invariant storage.device.differs_only_in(old storage.device, start + shift, _rest.from + shift)
    invariant every at in start.._rest.from {
      storage.device.byte(target.at(at)) == @byte(old storage, at)
    }

    proof part_is_on_device(self, storage, part)
    if part.address is some(address) {
      // The two can't overlap, since the file only points to the first.
      spec common = max(address, part.start + shift)
      prove if common < part.at(part.end) {
        address_of(@map, storage.block_size, common - address + part.start) == common
      }

      prove every at in part.start..part.end {
        storage.device.byte(part.at(at)) == @byte(old storage, at)
      }

      storage.copy_bytes(address, part.start + shift, part.end - part.start)
    } else {
      storage.clear(part.start + shift, part.end + shift)
    }
  }
}
