// Copies whole pages between the device's memory and a caller's bytes, several at a time.
//
// A processor only reads ahead within a page, so copying one page after another leaves it waiting
// for memory. Taking a row from each page in turn is a quarter faster to read, and twice as fast to
// write.

pub const page_size = 4096

const row_size = 256
const lead = 512
const cache_line = 64
const most_pages = 16

// Where a page is in the device's memory, and in the caller's bytes.
type Move { address: Size, offset: Size }

pub type Transfer { moves: [Move; most_pages], size: Size } where size <= most_pages

pub inline fn Transfer.new() -> Transfer {
  Transfer { moves: [Move { address: 0, offset: 0 }; most_pages], size: 0 }
}

pub inline fn Transfer.is_full(self) -> Bool { @size == most_pages }

pub inline fn Transfer.add(edit self, address: Size, offset: Size) {
  require @size < most_pages

  @moves[@size] = Move { address, offset }
  @size += 1
}

// Copies the pages out of memory, and forgets them.
pub simd fn Transfer.read(edit self, memory: [u8], edit buffer: [u8]) {
  if @moves[..@size] is [Move { address, offset }] {
    buffer[offset..offset + page_size].copy_from(memory[address..address + page_size])
  } else if @size > 0 {
    for move in @moves[..@size] { prefetch(memory, move.address, lead) }
    for row in 0..page_size by row_size {
      for move in @moves[..@size] {
        (from, to) = (move.address + row, move.offset + row)
        if row + lead < page_size { prefetch(memory, from + lead, row_size) }
        buffer[to..to + row_size].copy_from(memory[from..from + row_size])
      }
    }
  }

  @size = 0
}

// Copies the pages into memory, and forgets them.
pub simd fn Transfer.write(edit self, edit memory: [u8], bytes: [u8]) {
  if @size == 0 { return }

  for move in @moves[..@size] { prefetch(memory, move.address, lead) }
  for row in 0..page_size by row_size {
    for move in @moves[..@size] {
      (from, to) = (move.offset + row, move.address + row)
      if row + lead < page_size { prefetch(memory, to + lead, row_size) }
      memory[to..to + row_size].copy_from(bytes[from..from + row_size])
    }
  }

  @size = 0
}

inline fn prefetch(memory: [u8], start: Int, length: Size) {
  for at in 0..length by cache_line { memory.prefetch(start + at) }
}
