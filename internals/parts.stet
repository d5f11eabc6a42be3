// Says where on the device each of a file's bytes is.

import ./file_map { BlockExtent, Extents, FileMap }
import ./limits { block_limit, largest_device, largest_file }
import ./storage { Positive, block_of }

// A position in a file. The largest file's last block may reach past its size.
pub type Offset = Int where 0 <= it <= 2 * largest_file

pub type Address = Int where 0 <= it <= largest_device

// A range of a file's bytes that are in a row on the device, or else in a hole.
pub data Part { start: Offset, end: Offset, address: Address? }

pub spec fn Part.at(self, offset: Int) -> Int {
  if @address is some(first) { first + offset - @start } else { -1 }
}

// Where a byte of a file is, if its block is at this location. Both are -1 in a hole.
pub spec fn address_in(location: Int, offset: Int, block_size: Positive) -> Int {
  opaque

  claim result >= -1 and (result < 0) == (location < 0)
  claim block_of(result, block_size) == max(location, -1) by { unfold block_of(result, block_size) }

  if location < 0 { -1 } else { location * block_size + offset.floor_mod(block_size) }
}

pub spec fn address_of(map: FileMap, block_size: Positive, offset: Int) -> Int {
  block = block_of(offset, block_size)
  address_in(if 0 <= block < block_limit { map.at(block) } else { -1 }, offset, block_size)
}

// Moving a byte by whole blocks leaves it at the same place in its block.
pub proof fn moving_by_blocks(location: Int, offset: Int, blocks: Int, block_size: Positive) {
  spec moved = offset + blocks * block_size

  require offset >= 0 and moved >= 0

  claim block_of(moved, block_size) == block_of(offset, block_size) + blocks
  claim address_in(location, moved, block_size) == address_in(location, offset, block_size)
}

// Says if a location's bytes could all be on a device.
pub spec fn fits_device(location: Int, block_size: Int) -> Bool {
  (location + 1) * block_size <= largest_device
}

// Returns the part of a range of bytes that's in an extent. The range has to start in it.
pub inline fn part_in(
  extent: BlockExtent,
  block_size: Positive,
  start: Offset,
  end: Offset,
) -> Part {
  proved require extent.start * block_size <= start < min(end, extent.end * block_size)
  proved require extent.end * block_size <= 4 * largest_file
    and fits_device(extent.at(extent.end - 1), block_size)
  claim result.start == start and result.end == min(end, extent.end * block_size)
  claim (result.address is none) == (extent.location is none)
  claim every offset in start..result.end {
    extent.start <= block_of(offset, block_size) < extent.end
      and result.at(offset)
        == address_in(extent.at(block_of(offset, block_size)), offset, block_size)
  }

  skipped = start - extent.start * block_size
  address: Address? = if extent.location is some(first) {
    first * block_size + skipped
  } else {
    none
  }

  part = Part { start, end: min(end, extent.end * block_size), address }

  part
}

// Goes through the parts of a range of bytes, in order.
pub type Parts { extents: Extents, block_size: Positive, pub readonly from: Offset, end: Offset }
  claim every block in 0..block_limit { fits_device(@extents.map.at(block), @block_size) }
  claim @from >= @end
    or (@extents.from * @block_size <= @from < (@extents.from + 1) * @block_size
      and @end <= @extents.end * @block_size < @end + @block_size)

pub spec fn Parts.is_within(self, map: FileMap, block_size: Int, start: Int, end: Int) -> Bool {
  identical(@extents.map, map)
    and @block_size == block_size
    and @end == end
    and start <= @from <= max(start, end)
}

pub spec fn is_part_of(map: FileMap, block_size: Positive, part: Part) -> Bool {
  part.start < part.end and every offset in part.start..part.end {
    address_of(map, block_size, offset) == part.at(offset)
  }
}

pub inline fn parts(map: FileMap, block_size: Positive, start: Offset, end: Offset) -> Parts {
  proved require map.is_valid() and max(start, end) <= block_limit * block_size
  proved require every block in 0..block_limit { fits_device(map.at(block), block_size) }
  claim result.is_within(map, block_size, start, end) and result.from == start

  Parts {
    extents: map.extents(start / block_size, end.ceil_div(block_size)),
    block_size,
    from: start,
    end,
  }
}

pub Parts is Iterator {
  inline fn next(edit self) -> Part? {
    claim identical(@extents.map, old @extents.map)
      and @block_size == old @block_size
      and @end == old @end
    claim if result is some(part) {
      part.start == old @from
        and part.end == @from
        and @from <= @end
        and is_part_of(@extents.map, @block_size, part)
    } else {
      @from == old @from and @from >= @end
    }

    if @from >= @end { return none }

    extent = try @extents.next()
    part = part_in(extent, @block_size, @from, @end)
    @from = part.end
    part
  }
}
