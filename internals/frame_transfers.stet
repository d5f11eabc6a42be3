// Reads and writes whole pages by way of a transfer, which copies several at a time.

part of frames

// Says if a transfer's moves are between these frames and the first `length` of some bytes.
pub spec fn Frames.can_make(self, transfer: Transfer, length: Int) -> Bool {
  fit(transfer.pending(), @pool.size, length)
}

pub spec fn reaches_frame(moves: [Move], frame: Frame) -> Bool {
  frame is :full(page) and reaches_page(moves, page)
}

// The byte that a buffer will have once some moves have been read into it.
pub spec fn Frames.once_read(self, moves: [Move], buffer: [u8], at: Int) -> u8 {
  move = moves.last() else return buffer.get(at) else 0
  if move.offset <= at < move.offset + page_size {
    @pool.get(move.page * page_size + at - move.offset) else 0
  } else {
    @once_read(moves[..moves.size - 1], buffer, at)
  }
}

// Has a transfer copy a full frame to an offset in a buffer, at the latest when it's finished.
pub inline fn Frames.read_whole(
  self,
  page: PageNumber,
  edit transfer: Transfer,
  edit buffer: [u8],
  offset: Size,
) {
  proved require @users_of(:full(page)) > 0
  proved require @can_make(transfer, offset) and offset + page_size <= buffer.size
  claim @can_make(transfer, offset + page_size) and buffer.size == old buffer.size
  claim every at in 0..offset + page_size {
    @once_read(transfer.pending(), buffer, at)
      == if at < offset {
        @once_read((old transfer).pending(), old buffer, at)
      } else {
        @byte(:full(page), at - offset)
      }
  }

  if transfer.is_full() { @finish_read(edit transfer, edit buffer) }
  transfer.add(Move { page, offset })
}

pub inline fn Frames.finish_read(self, edit transfer: Transfer, edit buffer: [u8]) {
  proved require @can_make(transfer, buffer.size)
  claim transfer.pending().is_empty() and not transfer.is_full() and buffer.size == old buffer.size
  claim every at in 0..buffer.size {
    buffer[at] == @once_read((old transfer).pending(), old buffer, at)
  }

  transfer.read(@pool, edit buffer)
}

// Returns the page of a full frame with one user, in place of any frame that it had. A transfer
// fills it from an offset in some bytes, at the latest when it's finished.
pub inline fn Frames.write_whole(
  edit self,
  replaced: Frame?,
  edit transfer: Transfer,
  bytes: [u8],
  offset: Size,
) -> PageNumber {
  proved require if replaced is some(frame) { @users_of(frame) > 0 }
  proved require not transfer.is_full() and offset + page_size <= bytes.size
  claim @users_of(:full(result)) == 1 and @has_moved_user(old self, replaced, Frame.full(result))
  claim if transfer.pending() == (old transfer).pending() {
    every at in 0..page_size { @byte(:full(result), at) == bytes[offset + at] }
  } else {
    transfer.pending() == (old transfer).pending() + [Move { page: result, offset }]
  }

  // If that was its last user, the same frame comes straight back.
  if replaced is some(frame) { @release(frame) }
  @make_room()
  if @unused.is_empty() { return @add_whole(bytes[offset..offset + page_size]) }

  page = @allocate_full()
  transfer.add(Move { page, offset })
  page
}

inline fn Frames.add_whole(edit self, bytes: [u8]) -> PageNumber {
  require bytes.size == page_size
  claim @users_of(:full(result)) == 1 and @has_moved_user(old self, none, Frame.full(result))
  claim every at in 0..page_size { @byte(:full(result), at) == bytes[at] }

  @pool.extend(bytes)
  page = @users.add_page()
  @users.add_first_user(page)
  page
}

pub inline fn Frames.finish_write(edit self, edit transfer: Transfer, bytes: [u8]) {
  spec moves = (old transfer).pending()

  proved require every move in moves {
    @users_of(:full(move.page)) > 0 and move.offset + page_size <= bytes.size
  }

  proved require every j in 0..moves.size {
    every i in 0..j {
      moves[i].offset + page_size <= moves[j].offset and moves[i].page != moves[j].page
    }
  }

  claim transfer.pending().is_empty() and not transfer.is_full()
  claim every frame: Frame {
    @users_of(frame) == (old self).users_of(frame)
      and @room(frame) == (old self).room(frame)
      and (reaches_frame(moves, frame) or @is_as_in(old self, frame))
  }

  claim every move in moves {
    every at in 0..page_size { @byte(:full(move.page), at) == bytes[move.offset + at] }
  }

  transfer.write(edit @pool, bytes)
}
