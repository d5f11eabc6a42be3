// What all of a volume's files have in common.

import ./device { Device }
import ./footprint { Footprint }
import ./limits { largest_device }
import ./runs { Run, total_at }
import ./space { Space }
import ./spans { Span }
import ./transfer { page_size }

pub type Positive = Int where 1 <= it <= 1 << 56

pub type Storage {
  pub readonly block_size: Positive,
  pub readonly copy_blocks: Positive,
  pub readonly space: Space,

  // It only reaches as far as the highest block that has been allocated.
  pub readonly device: Device,
}
  claim @space.block_count * @block_size <= largest_device
  claim every block in 0..@space.block_count {
    @count(block) == 0 or (block + 1) * @block_size <= @device.size()
  }

pub spec fn Storage.count(self, block: Int) -> Int { @space.count(block) }

// The block that a byte is in, of the device or of a file. A negative address isn't in any.
pub spec fn block_of(address: Int, block_size: Int) -> Int {
  opaque
  if address < 0 or block_size < 1 { -1 } else { address / block_size }
}

pub spec fn Storage.is_used(self, address: Int) -> Bool {
  @count(block_of(address, @block_size)) > 0
}

// A block's bytes. Block -1 stands for a hole, and is all zeros.
pub spec fn Storage.contents(self, block: Int) -> [u8] {
  opaque

  claim result.size == @block_size
  claim every at, byte in result { byte == @device.byte(block * @block_size + at) }

  range_list(0, @block_size).map(at => @device.byte(block * @block_size + at))
}

pub proof fn bytes_of_blocks(block_size: Int, start: Int, end: Int) {
  require block_size >= 1 and start >= 0
  claim every address: Int {
    (start <= block_of(address, block_size) < end)
      == (start * block_size <= address < end * block_size)
  }
}

pub spec fn Storage.is_like(self, other: Storage) -> Bool {
  @block_size == other.block_size
    and @copy_blocks == other.copy_blocks
    and @space.block_count == other.space.block_count
}

// Says if no block has come into use, and those that stay in use have the bytes that they had.
// Unless some were freed, the device is just as it was.
pub spec fn Storage.keeps_blocks_of(self, was: Storage) -> Bool {
  @is_like(was)
    and (every block: Int { @count(block) == 0 or was.count(block) > 0 })
    and (every address: Int {
      not @is_used(address) or @device.byte(address) == was.device.byte(address)
    })
    and (@space.free_blocks() > was.space.free_blocks() or @frees_nothing_of(was))
}

pub spec fn Storage.frees_nothing_of(self, was: Storage) -> Bool {
  @space.free_blocks() == was.space.free_blocks() and identical(@device, was.device)
}

pub fn Storage.new(block_count: Positive, block_size: Positive, copy_blocks: Positive) -> Storage? {
  claim (result is not none) == (block_count * block_size <= largest_device)
  claim if result is some(storage) {
    storage.block_size == block_size and storage.space.free_blocks() == block_count
  }

  claim if result is some(storage) {
    every block: Int { storage.count(block) == 0 }
  }

  if block_count > largest_device / block_size { return none }
  Storage { block_size, copy_blocks, space: Space.new(block_count), device: Device.new() }
}

// Takes free blocks as `Space.allocate` does, and makes room for them on the device.
pub inline fn Storage.allocate(edit self, wanted: Size, goal: Size?) -> Span {
  require wanted > 0
  claim @is_like(old self) and @space.has_added(old @space, result, 1)
  claim result.end - result.start <= wanted and result.end <= @space.block_count
  claim every block in result.start..result.end { (old self).count(block) == 0 }
  claim result.end * @block_size <= @device.size()
  claim every address: Int { @device.byte(address) == (old @device).byte(address) }

  taken = @space.allocate(wanted, goal)
  @device.grow_to(taken.end * @block_size)
  taken
}

// Says if nothing has changed but some of the device's bytes.
pub spec fn Storage.has_space_of(self, was: Storage) -> Bool {
  @is_like(was) and identical(@space, was.space) and @device.size() == was.device.size()
}

pub inline fn Storage.write(edit self, start: Size, bytes: [u8]) {
  proved require start + bytes.size <= @device.size()
  claim @has_space_of(old self) and @device.has_written(old @device, start, bytes)

  @device.write(start, bytes)
}

pub inline fn Storage.clear(edit self, start: Size, end: Size) {
  proved require end <= @device.size()
  claim @has_space_of(old self) and @device.differs_only_in(old @device, start, end)
  claim every address in start..end { @device.byte(address) == 0 }

  @device.clear(start, end)
}

pub inline fn Storage.copy_bytes(edit self, source: Size, target: Size, length: Size) {
  proved require max(source, target) + length <= @device.size()
  proved require source + length <= target or target + length <= source
  claim @has_space_of(old self) and @device.differs_only_in(old @device, target, target + length)
  claim every address in target..target + length {
    @device.byte(address) == (old @device).byte(source + address - target)
  }

  @device.copy_bytes(source, target, length)
}

// Adds an amount to the counts of blocks that are in use, and discards those that become free.
pub inline fn Storage.adjust(edit self, span: Span, amount: Int) {
  proved require amount != 0
  claim @space.has_added(old @space, span, amount) and @keeps_blocks_of(old self)
  claim if amount > 0 { @frees_nothing_of(old self) }

  were_free = @space.free_blocks()
  @space.adjust(span, amount)
  if @space.free_blocks() > were_free {
    prove (old self).count(span.end - 1) > 0
    discard_free(edit @device, @space, @block_size, span.start, span.end)
  }
}

// Discards each page that these blocks reach into, if all of its blocks are free. Some of those may
// be outside the range, and have been freed earlier.
fn discard_free(edit device: Device, space: Space, block_size: Positive, start: Size, end: Size) {
  proved require start < end and end * block_size <= device.size()
  claim device.size() == (old device).size()
  claim every address: Int {
    space.count(block_of(address, block_size)) == 0
      or device.byte(address) == (old device).byte(address)
  }

  (low, high) = (start * block_size / page_size * page_size, (end * block_size).round_up(page_size))
  limit = high.ceil_div(block_size)
  var from = start
  while from < end {
    decreases end - from

    run = space.run_from(from, limit)
    if run.count == 0 {
      first = space.start_of(from)
      proof bytes_of_blocks(block_size, first, run.end)
      device.discard(max(first * block_size, low), min(run.end * block_size, high))
    }

    from = run.end
  }
}

// Adds a footprint's references, to blocks that are in use.
pub inline fn Storage.share(edit self, footprint: Footprint) {
  claim @keeps_blocks_of(old self) and @frees_nothing_of(old self)
  claim every block: Int {
    @count(block) == (old self).count(block) + total_at(footprint.runs, block)
  }

  @space.share(footprint)
}

// See `Space.release_if_shared`.
pub inline fn Storage.release_if_shared(edit self, footprint: Footprint, dropped: [Run]) -> Bool {
  claim @keeps_blocks_of(old self)
  claim every block: Int {
    @count(block)
      == (old self).count(block)
        + if result { total_at(dropped, block) - total_at(footprint.runs, block) } else { 0 }
  }

  @space.release_if_shared(footprint, dropped)
}
