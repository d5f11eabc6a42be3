// Copies whole pages between the device's memory and a caller's bytes, several at a time.
//
// A processor only reads ahead within a page, so copying one page after another leaves it waiting
// for memory. Taking a row from each page in turn is a quarter faster to read, and twice as fast to
// write.

import ./limits { longest_list }

pub const page_size = 4096

const row_size = 256
const lead = 512
const cache_line = 64
const most_pages = 16

// The position of a page in the device's memory, and where it starts in the caller's bytes.
pub data Move { page: PageNumber, offset: Size }

pub type PageNumber = Int where 0 <= it < longest_list

pub type Transfer { moves: [Move; most_pages], size: Size } where size <= most_pages

// The moves that haven't been made yet.
pub spec fn Transfer.pending(self) -> [Move] { @moves[..@size] }

// Says if the moves are all in range, and in order in the caller's bytes.
pub spec fn fit(moves: [Move], memory_size: Int, bytes_size: Int) -> Bool {
  (every move in moves {
    (move.page + 1) * page_size <= memory_size and move.offset + page_size <= bytes_size
  })
    and every j in 0..moves.size {
      every i in 0..j { moves[i].offset + page_size <= moves[j].offset }
    }
}

pub spec fn reaches_offset(moves: [Move], at: Int) -> Bool {
  any move in moves { move.offset <= at < move.offset + page_size }
}

pub spec fn reaches_page(moves: [Move], page: Int) -> Bool {
  any move in moves { move.page == page }
}

// Says if the first `length` bytes of a move are the same on both sides.
pub spec fn Move.is_made(self, memory: [u8], bytes: [u8], length: Int) -> Bool {
  every k in 0..length { memory.get(@page * page_size + k) == bytes.get(@offset + k) }
}

pub inline fn Transfer.new() -> Transfer {
  claim result.pending().is_empty()

  Transfer { moves: [Move { page: 0, offset: 0 }; most_pages], size: 0 }
}

pub inline fn Transfer.is_full(self) -> Bool { @size == most_pages }

pub inline fn Transfer.add(edit self, move: Move) {
  require not @is_full()
  claim @pending() == (old self).pending() + [move]

  @moves[@size] = move
  @size += 1
}

// Copies the pages out of memory, and forgets them.
pub simd fn Transfer.read(edit self, memory: [u8], edit buffer: [u8]) {
  proved require fit(@pending(), memory.size, buffer.size)
  claim @pending().is_empty() and not @is_full() and buffer.size == old buffer.size
  claim every move in (old self).pending() { move.is_made(memory, buffer, page_size) }
  claim every at in 0..buffer.size {
    reaches_offset((old self).pending(), at) or buffer[at] == (old buffer)[at]
  }

  moves = @moves[..@size]
  if moves is [only] {
    copy_row(memory, only.page * page_size, edit buffer, only.offset, page_size)
  } else if not moves.is_empty() {
    for move in moves { prefetch(memory, move.page * page_size, lead) }
    for count in 0..page_size / row_size {
      row = count * row_size
      for done, move in moves {
        invariant every i, other in moves {
          other.is_made(memory, buffer, if i < done { row + row_size } else { row })
        }

        from = move.page * page_size + row
        if row + lead < page_size { prefetch(memory, from + lead, row_size) }
        copy_row(memory, from, edit buffer, move.offset + row, row_size)
      }
    }
  }

  @size = 0
}

// Copies the pages into memory, and forgets them.
pub simd fn Transfer.write(edit self, edit memory: [u8], bytes: [u8]) {
  proved require fit(@pending(), memory.size, bytes.size)
  proved require every j in 0..@pending().size {
    every i in 0..j { @pending()[i].page != @pending()[j].page }
  }

  claim @pending().is_empty() and not @is_full() and memory.size == old memory.size
  claim every move in (old self).pending() { move.is_made(memory, bytes, page_size) }
  claim every at in 0..memory.size {
    reaches_page((old self).pending(), at / page_size) or memory[at] == (old memory)[at]
  }

  if @size == 0 { return }

  moves = @moves[..@size]
  for move in moves { prefetch(memory, move.page * page_size, lead) }
  for count in 0..page_size / row_size {
    row = count * row_size
    for done, move in moves {
      invariant every i, other in moves {
        other.is_made(memory, bytes, if i < done { row + row_size } else { row })
      }

      to = move.page * page_size + row
      if row + lead < page_size { prefetch(memory, to + lead, row_size) }
      copy_row(bytes, move.offset + row, edit memory, to, row_size)
    }
  }

  @size = 0
}

inline fn copy_row(source: [u8], from: Size, edit target: [u8], to: Size, length: Size) {
  require from + length <= source.size and to + length <= target.size
  claim target.size == old target.size and every at in 0..target.size {
    target[at] == if to <= at < to + length { source[from + at - to] } else { (old target)[at] }
  }

  target[to..to + length].copy_from(source[from..from + length])
}

inline fn prefetch(memory: [u8], start: Size, length: Size) {
  for at in 0..length by cache_line { memory.prefetch(start + at) }
}
