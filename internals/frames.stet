// The memory that holds the device's bytes, in frames that several pages can share.

import ./shelves { Shelves, are_apart, are_distinct, longest_short, room_step }
import ./transfer { Move, Transfer, fit, page_size, reaches_offset, reaches_page }

// A full frame has room for a page, and is numbered from 0 up. A short one only has room for about
// the bytes that it was made with, such as the end of a small file, and is numbered from -1 down.
pub type Frame = Int where -(1 << 48) <= it < 1 << 48

// A position in a page, or its end.
pub type Within = Int where 0 <= it <= page_size

pub const zero_page: [u8; page_size] = [0; page_size]

pub type Frames {
  // The full frames are in one list, so that finding one's bytes doesn't cost a cache miss. The
  // short ones are kept inside full ones that have no users, so either kind can reuse the other's
  // memory.
  pool: List<u8> = [],

  // These are bytes, so that they stay in the cache. Any users that don't fit are in `more_users`.
  users: List<u8> = [],
  more_users: Map<Frame, Int> = Map<Frame, Int>(),
  unused: List<Frame> = [],
  short: Shelves = Shelves.new(),
}
  claim @pool.size == @users.size * page_size
  claim every frame, more in @more_users { more > 0 and @users.get(frame) == u8.max_value() }
  claim every page: Int {
    if @short.holds(page) { @users.get(page) == 0 }
  }
  // No frame is handed out while it has a user, or is handed out twice.
  claim are_distinct(@unused)
    and every frame in @unused { @users.get(frame) == 0 and not @short.holds(frame) }

pub spec fn Frames.users_of(self, frame: Frame) -> Int {
  if frame < 0 {
    @short.users_of(-1 - frame)
  } else {
    Int(@users.get(frame) else 0) + (@more_users.get(frame) else 0)
  }
}

pub spec fn Frames.room(self, frame: Frame) -> Int {
  if frame < 0 { @short.room(-1 - frame) } else { page_size }
}

// Where one of a frame's bytes is in the pool.
spec fn Frames.address(self, frame: Frame, at: Int) -> Int {
  if frame < 0 { @short.address(-1 - frame, at) } else { frame * page_size + at }
}

pub spec fn Frames.byte(self, frame: Frame, at: Int) -> u8 {
  if at < @room(frame) { @pool.get(@address(frame, at)) else 0 } else { 0 }
}

pub spec fn Frames.is_as_in(self, was: Frames, frame: Frame) -> Bool {
  @room(frame) == was.room(frame)
    and every at in 0..page_size { @byte(frame, at) == was.byte(frame, at) }
}

// Says if one user has left a frame and one has come to another, either of which may be none. Each
// frame that kept a user has the bytes that it had.
pub spec fn Frames.has_moved_user(self, was: Frames, left: Frame?, joined: Frame?) -> Bool {
  every frame: Frame {
    stayed = was.users_of(frame) - Int(left == frame)
    @users_of(frame) == stayed + Int(joined == frame) and (stayed <= 0 or @is_as_in(was, frame))
  }
}

pub fn Frames.new() -> Frames {
  claim every frame: Frame { result.users_of(frame) == 0 }

  Frames {}
}

// Returns where a frame's bytes from `at` are in the pool, and how many are in a row there, up to
// `end`.
inline fn Frames.piece(self, frame: Frame, at: Within, end: Within) -> (Size, Within) {
  proved require @users_of(frame) > 0 and at < end <= @room(frame)
  claim 0 < result.1 <= end - at and result.0 + result.1 <= @pool.size
  claim every k in at..at + result.1 { @address(frame, k) == result.0 + k - at }

  if frame >= 0 { return (frame * page_size + at, end - at) }

  address = @short.find(~frame, at)
  (address, min(end - at, page_size - address % page_size))
}

// Fills a buffer with a frame's bytes from `at`. Only a page knows how many of them are its own,
// and the rest may be anything.
pub inline fn Frames.read(self, frame: Frame, at: Within, edit buffer: [u8]) {
  proved require @users_of(frame) > 0 and at + buffer.size <= @room(frame)
  claim buffer.size == old buffer.size
    and every k in 0..buffer.size { buffer[k] == @byte(frame, at + k) }

  var done: Size = 0
  while done < buffer.size {
    decreases buffer.size - done

    (address, length) = @piece(frame, at + done, at + buffer.size)
    buffer[done..done + length].copy_from(@pool[address..address + length])
    done += length
  }
}

pub inline fn Frames.share(edit self, frame: Frame) {
  proved require @users_of(frame) > 0
  claim @has_moved_user(old self, none, frame)

  if frame < 0 {
    @short.share(~frame)
  } else if @users[frame] < u8.max_value() {
    @users[frame] += 1
  } else {
    @more_users.get_or_insert(frame, 0) += 1
  }
}

pub inline fn Frames.release(edit self, frame: Frame) {
  proved require @users_of(frame) > 0
  claim @has_moved_user(old self, frame, none) and @pool == old @pool

  if frame < 0 { return @short.release(~frame) }
  if @users[frame] == u8.max_value() and @release_more(frame) { return }

  @users[frame] -= 1
  if @users[frame] == 0 { @unused.push(frame) }
}

// Returns false if all of the frame's users fit in its byte.
fn Frames.release_more(edit self, frame: Frame) -> Bool {
  claim result == (old @more_users).has(frame) and @pool == old @pool
  claim if result { @has_moved_user(old self, frame, none) } else { identical(self, old self) }

  users = @more_users.get(frame) else return false
  if users > 1 { @more_users[frame] = users - 1 } else { _ = @more_users.swap_remove(frame) }
  true
}

// Fewer spare short frames than this aren't worth going through the shelves for.
const fewest_to_remove = 32

// Takes back the memory of the spare short frames, if the pool would otherwise have to grow or
// they're most of those that there are.
inline fn Frames.make_room(edit self) {
  claim @has_moved_user(old self, none, none)

  if @short.spare_count < fewest_to_remove { return }
  if @unused.is_empty() or @short.are_mostly_spare() { @remove_spares() }
}

fn Frames.remove_spares(edit self) {
  claim @has_moved_user(old self, none, none)

  for size in 0..longest_short + 1 by room_step {
    while @short.take_spare(size) is some(index) {
      invariant @has_moved_user(old self, none, none)
      decreases @short.spare_count

      @remove_short(~index)
    }
  }
}

fn Frames.remove_short(edit self, frame: Frame) {
  proved require frame < 0 and @users_of(frame) == 1
  claim @has_moved_user(old self, frame, none) and @short.spare_count == old @short.spare_count

  successor = ~@short.successor(~frame)
  if successor != frame and @short.user_count(~successor) > 0 {
    @copy_range(successor, frame, 0, @short.room_in(~frame))
  }

  if @short.remove(~frame) is some(page) { @unused.push(page) }
}

// Says if a transfer's moves are between these frames and the first `length` of some bytes.
pub spec fn Frames.can_make(self, transfer: Transfer, length: Int) -> Bool {
  fit(transfer.pending(), @pool.size, length)
}

// The byte that a buffer will have once some moves have been read into it.
pub spec fn Frames.once_read(self, moves: [Move], buffer: [u8], at: Int) -> u8 {
  move = moves.last() else return buffer.get(at) else 0
  if move.offset <= at < move.offset + page_size {
    @pool.get(move.page * page_size + at - move.offset) else 0
  } else {
    @once_read(moves[..moves.size - 1], buffer, at)
  }
}

pub proof fn moves_decide_reads(frames: Frames, moves: [Move], buffer: [u8], at: Int) {
  require every j in 0..moves.size {
    every i in 0..j { moves[i].offset + page_size <= moves[j].offset }
  }

  claim reaches_offset(moves, at) or frames.once_read(moves, buffer, at) == (buffer.get(at) else 0)
  claim every move in moves {
    if move.offset <= at < move.offset + page_size {
      frames.once_read(moves, buffer, at)
        == (frames.pool.get(move.page * page_size + at - move.offset) else 0)
    }
  }

  if moves.size > 0 {
    moves_decide_reads(frames, moves[..moves.size - 1], buffer, at)
  }
}

// Has a transfer copy a whole frame to an offset in a buffer, at the latest when it's finished.
pub inline fn Frames.read_whole(
  self,
  frame: Frame,
  edit transfer: Transfer,
  edit buffer: [u8],
  offset: Size,
) {
  proved require @users_of(frame) > 0 and @room(frame) == page_size
  proved require @can_make(transfer, offset) and offset + page_size <= buffer.size
  claim @can_make(transfer, offset + page_size) and buffer.size == old buffer.size
  claim every at in 0..offset + page_size {
    @once_read(transfer.pending(), buffer, at)
      == if at < offset {
        @once_read((old transfer).pending(), old buffer, at)
      } else {
        @byte(frame, at - offset)
      }
  }

  if transfer.is_full() { @finish_read(edit transfer, edit buffer) }
  transfer.add(Move { page: frame, offset })
}

pub inline fn Frames.finish_read(self, edit transfer: Transfer, edit buffer: [u8]) {
  proved require @can_make(transfer, buffer.size)
  claim transfer.pending().is_empty() and not transfer.is_full() and buffer.size == old buffer.size
  claim every at in 0..buffer.size {
    buffer[at] == @once_read((old transfer).pending(), old buffer, at)
  }

  transfer.read(@pool, edit buffer)
}

// Returns a frame with one user, in place of any that it had. A transfer fills it from an offset in
// some bytes, at the latest when it's finished.
pub inline fn Frames.write_whole(
  edit self,
  replaced: Frame?,
  edit transfer: Transfer,
  bytes: [u8],
  offset: Size,
) -> Frame {
  proved require if replaced is some(frame) { @users_of(frame) > 0 }
  proved require not transfer.is_full() and offset + page_size <= bytes.size
  claim result >= 0 and @users_of(result) == 1 and @has_moved_user(old self, replaced, result)
  claim if transfer.pending() == (old transfer).pending() {
    every at in 0..page_size { @byte(result, at) == bytes[offset + at] }
  } else {
    transfer.pending() == (old transfer).pending() + [Move { page: result, offset }]
  }

  // If that was its last user, the same frame comes straight back.
  if replaced is some(frame) { @release(frame) }
  @make_room()
  if @unused.is_empty() { return @add_whole(bytes[offset..offset + page_size]) }

  frame = @allocate()
  transfer.add(Move { page: frame, offset })
  frame
}

inline fn Frames.add_whole(edit self, bytes: [u8]) -> Frame {
  require bytes.size == page_size
  claim result >= 0 and @users_of(result) == 1 and @has_moved_user(old self, none, result)
  claim every at in 0..page_size { @byte(result, at) == bytes[at] }

  @pool.extend(bytes)
  @users.push(1)
  @users.size - 1
}

pub inline fn Frames.finish_write(edit self, edit transfer: Transfer, bytes: [u8]) {
  spec moves = (old transfer).pending()

  proved require every move in moves {
    move.page < 1 << 48 and @users_of(move.page) > 0 and move.offset + page_size <= bytes.size
  }

  proved require every j in 0..moves.size {
    every i in 0..j {
      moves[i].offset + page_size <= moves[j].offset and moves[i].page != moves[j].page
    }
  }

  claim transfer.pending().is_empty() and not transfer.is_full()
  claim every frame: Frame {
    @users_of(frame) == (old self).users_of(frame)
      and @room(frame) == (old self).room(frame)
      and (reaches_page(moves, frame) or @is_as_in(old self, frame))
  }

  claim every move in moves {
    every at in 0..page_size { @byte(move.page, at) == bytes[move.offset + at] }
  }

  transfer.write(edit @pool, bytes)
}

// Says if a frame starts with some earlier bytes, then zeros, with others written over them at
// `at`.
pub spec fn Frames.has_written(
  self,
  frame: Frame,
  was: Frames,
  source: Frame,
  length: Int,
  at: Int,
  bytes: [u8],
) -> Bool {
  end = max(length, at + bytes.size)
  end <= @room(frame) and every k in 0..end {
    @byte(frame, k)
      == if at <= k < at + bytes.size {
        bytes[k - at]
      } else if k < length {
        was.byte(source, k)
      } else {
        0
      }
  }
}

// Returns a frame with one user, which has zeros up to `at` and then these bytes.
pub fn Frames.add(edit self, at: Within, bytes: [u8]) -> Frame {
  require at + bytes.size <= page_size
  claim @users_of(result) == 1 and @has_moved_user(old self, none, result)
  claim @has_written(result, old self, 0, 0, at, bytes)

  frame = @allocate_for(at + bytes.size)
  @store(frame, 0, at, bytes)
  frame
}

// Writes to a frame for one of its users, whose bytes are the first `length` and then zeros.
// Returns the frame that the user has afterward, which is a new one if the old one was shared or is
// too short. A page that grows is likely to grow again, so that gets a full one.
pub fn Frames.overwrite(edit self, frame: Frame, length: Within, at: Within, bytes: [u8]) -> Frame {
  require at + bytes.size <= page_size
  proved require @users_of(frame) > 0 and length <= @room(frame)
  claim @users_of(result) == 1 and @has_moved_user(old self, frame, result)
  claim @has_written(result, old self, frame, length, at, bytes)

  end = at + bytes.size
  is_shared = if frame < 0 { @short.user_count(~frame) > 1 } else { @users[frame] > 1 }
  if not is_shared and (frame >= 0 or end <= @short.room_in(~frame)) {
    @store(frame, length, at, bytes)
    return frame
  }

  target = @allocate_for(if is_shared { max(length, end) } else { page_size })
  @copy_range(frame, target, 0, min(at, length))
  @copy_range(frame, target, end, length)
  @store(target, length, at, bytes)
  @release(frame)
  target
}

// Returns a frame with one user, and room for at least this many bytes.
fn Frames.allocate_for(edit self, size: Within) -> Frame {
  claim size <= @room(result) and @users_of(result) == 1 and @has_moved_user(old self, none, result)

  if @short.take_spare(size) is some(index) { return ~index }

  @make_room()
  if size > longest_short { return @allocate() }
  if not @short.needs_page(size) { return ~@short.add(size, none) }

  page = @allocate()
  @users[page] = 0
  ~@short.add(size, page)
}

// Returns a full frame with one user.
fn Frames.allocate(edit self) -> Frame {
  claim result >= 0 and @users_of(result) == 1 and @has_moved_user(old self, none, result)

  if @unused.pop() is some(frame) {
    @users[frame] = 1
    return frame
  }

  @pool.grow_by(page_size, 0)
  @users.push(1)
  @users.size - 1
}

// Says if nothing that's in use has changed but one frame's bytes.
spec fn Frames.differs_only_in(self, was: Frames, changed: Frame) -> Bool {
  identical(@short, was.short) and @pool.size == was.pool.size and every frame: Frame {
    @users_of(frame) == was.users_of(frame)
      and (frame == changed or @users_of(frame) <= 0 or @is_as_in(was, frame))
  }
}

// No other byte that's in use is where a piece of a frame is.
proof fn changing_piece(
  was: Frames,
  now: Frames,
  frame: Frame,
  at: Within,
  address: Size,
  length: Within,
) {
  require was.users_of(frame) > 0 and at + length <= was.room(frame)
  require every k in at..at + length { was.address(frame, k) == address + k - at }
  require identical(now, Frames { ..was, pool: now.pool }) and now.pool.size == was.pool.size
  require every k in 0..was.pool.size {
    address <= k < address + length or now.pool[k] == was.pool[k]
  }

  claim now.differs_only_in(was, frame)
  claim every k in 0..page_size {
    at <= k < at + length or now.byte(frame, k) == was.byte(frame, k)
  }

  prove every other: Frame {
    every k in 0..was.room(other) {
      if was.users_of(other) > 0 and address <= was.address(other, k) < address + length {
        other == frame and at <= k < at + length
      }
    }
  } by {
    are_apart(was.short)
    prove was.address(frame, was.address(other, k) - address + at) == was.address(other, k)
  }
}

fn Frames.copy_range(edit self, source: Frame, target: Frame, from: Within, to: Within) {
  proved require @users_of(source) > 0 and to <= @room(source)
  proved require @users_of(target) > 0 and to <= @room(target) and target != source
  claim @differs_only_in(old self, target)
  claim every k in 0..page_size {
    @byte(target, k) == (old self).byte(if from <= k < to { source } else { target }, k)
  }

  var at = from
  while at < to {
    invariant from <= at <= max(from, to) and @differs_only_in(old self, target)
    invariant every k in 0..page_size {
      @byte(target, k) == (old self).byte(if from <= k < at { source } else { target }, k)
    }

    decreases to - at

    (original, available) = @piece(source, at, to)
    (address, length) = @piece(target, at, at + available)
    spec before = self
    @pool.copy_items(original, address, length)
    proof changing_piece(before, self, target, at, address, length)
    at += length
  }
}

// Writes bytes at `at`, and zeros in any gap between `length` and there.
inline fn Frames.store(edit self, frame: Frame, length: Within, at: Within, bytes: [u8]) {
  proved require @users_of(frame) > 0 and max(length, at + bytes.size) <= @room(frame)
  claim @differs_only_in(old self, frame)
    and @has_written(frame, old self, frame, length, at, bytes)

  if length < at { @write(frame, length, zero_page[..at - length]) }
  @write(frame, at, bytes)
}

fn Frames.write(edit self, frame: Frame, at: Within, bytes: [u8]) {
  proved require @users_of(frame) > 0 and at + bytes.size <= @room(frame)
  claim @differs_only_in(old self, frame)
  claim every k in 0..page_size {
    @byte(frame, k)
      == if at <= k < at + bytes.size { bytes[k - at] } else { (old self).byte(frame, k) }
  }

  var done: Size = 0
  while done < bytes.size {
    invariant every k in 0..page_size {
      @byte(frame, k) == if at <= k < at + done { bytes[k - at] } else { (old self).byte(frame, k) }
    }

    decreases bytes.size - done

    (address, length) = @piece(frame, at + done, at + bytes.size)
    spec before = self
    @pool[address..address + length].copy_from(bytes[done..done + length])
    proof changing_piece(before, self, frame, at + done, address, length)
    done += length
  }
}
