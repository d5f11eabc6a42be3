// The memory that holds the device's bytes, in frames that several pages can share.

import ./transfer { Move, Transfer, fit, page_size, reaches_offset, reaches_page }

// A full frame has room for a page, and is numbered from 0 up. A short one only has room for the
// bytes that it was made with, such as the end of a small file, and is numbered from -1 down.
pub type Frame = Int where -(1 << 48) <= it < 1 << 48

// A position in a page, or its end.
pub type Within = Int where 0 <= it <= page_size

// A short frame for more than this would save next to nothing.
const longest_short = page_size - page_size / 8

type ShortFrame { bytes: List<u8>, users: Int }

pub type Frames {
  // The full frames are in one list, so that finding one's bytes doesn't cost a cache miss.
  pool: List<u8> = [],

  // These are bytes, so that they stay in the cache. Any users that don't fit are in `more_users`.
  users: List<u8> = [],
  more_users: Map<Frame, Int> = Map<Frame, Int>(),
  unused: List<Frame> = [],
  short: List<ShortFrame> = [],
  unused_short: List<Frame> = [],
}
  claim @pool.size == @users.size * page_size
  claim every frame, more in @more_users { more > 0 and @users.get(frame) == u8.max_value() }
  claim every short in @short { short.users >= 0 and short.bytes.size <= longest_short }
  // No frame is handed out while it has a user, or is handed out twice.
  claim are_distinct(@unused) and every frame in @unused { @users.get(frame) == 0 }
  claim are_distinct(@unused_short)
    and every frame in @unused_short { @short.get(-1 - frame)?.users == 0 }

spec fn are_distinct(frames: [Frame]) -> Bool {
  every j in 0..frames.size {
    every i in 0..j { frames[i] != frames[j] }
  }
}

pub spec fn Frames.users_of(self, frame: Frame) -> Int {
  if frame < 0 {
    @short.get(-1 - frame)?.users else 0
  } else {
    Int(@users.get(frame) else 0) + (@more_users.get(frame) else 0)
  }
}

pub spec fn Frames.room(self, frame: Frame) -> Int {
  if frame < 0 { @short.get(-1 - frame)?.bytes.size else 0 } else { page_size }
}

pub spec fn Frames.byte(self, frame: Frame, at: Int) -> u8 {
  if frame < 0 {
    @short.get(-1 - frame)?.bytes.get(at) else 0
  } else {
    @pool.get(frame * page_size + at) else 0
  }
}

pub spec fn Frames.is_as_in(self, was: Frames, frame: Frame) -> Bool {
  @room(frame) == was.room(frame)
    and every at in 0..page_size { @byte(frame, at) == was.byte(frame, at) }
}

// Says if one user has left a frame and one has come to another, either of which may be none. Each
// frame that kept a user has the bytes that it had.
pub spec fn Frames.has_moved_user(self, was: Frames, left: Frame?, joined: Frame?) -> Bool {
  every frame: Frame {
    stayed = was.users_of(frame) - Int(left == frame)
    @users_of(frame) == stayed + Int(joined == frame) and (stayed <= 0 or @is_as_in(was, frame))
  }
}

pub fn Frames.new() -> Frames {
  claim every frame: Frame { result.users_of(frame) == 0 }

  Frames {}
}

// Only a page knows how many of these bytes are its own. The rest may be anything.
pub inline fn Frames.bytes(self, frame: Frame) -> [u8] {
  proved require @users_of(frame) > 0
  claim result.size == @room(frame)
    and every at in 0..result.size { result[at] == @byte(frame, at) }

  if frame < 0 { @short[~frame].bytes } else { @pool[frame * page_size..(frame + 1) * page_size] }
}

pub inline fn Frames.share(edit self, frame: Frame) {
  proved require @users_of(frame) > 0
  claim @has_moved_user(old self, none, frame)

  if frame < 0 {
    @short[~frame].users += 1
  } else if @users[frame] < u8.max_value() {
    @users[frame] += 1
  } else {
    @more_users.get_or_insert(frame, 0) += 1
  }
}

pub inline fn Frames.release(edit self, frame: Frame) {
  proved require @users_of(frame) > 0
  claim @has_moved_user(old self, frame, none) and @pool == old @pool

  if frame < 0 { return @release_short(frame) }
  if @users[frame] == u8.max_value() and @release_more(frame) { return }

  @users[frame] -= 1
  if @users[frame] == 0 { @unused.push(frame) }
}

// Returns false if all of the frame's users fit in its byte.
fn Frames.release_more(edit self, frame: Frame) -> Bool {
  claim result == (old @more_users).has(frame) and @pool == old @pool
  claim if result { @has_moved_user(old self, frame, none) } else { identical(self, old self) }

  users = @more_users.get(frame) else return false
  if users > 1 { @more_users[frame] = users - 1 } else { _ = @more_users.swap_remove(frame) }
  true
}

fn Frames.release_short(edit self, frame: Frame) {
  proved require frame < 0 and @users_of(frame) > 0
  claim @has_moved_user(old self, frame, none) and @pool == old @pool

  edit short = @short[~frame]
  short.users -= 1
  if short.users == 0 {
    short.bytes = []
    @unused_short.push(frame)
  }
}

// Says if a transfer's moves are between these frames and the first `length` of some bytes.
pub spec fn Frames.can_make(self, transfer: Transfer, length: Int) -> Bool {
  fit(transfer.pending(), @pool.size, length)
}

// The byte that a buffer will have once some moves have been read into it.
pub spec fn Frames.once_read(self, moves: [Move], buffer: [u8], at: Int) -> u8 {
  move = moves.last() else return buffer.get(at) else 0
  if move.offset <= at < move.offset + page_size {
    @pool.get(move.page * page_size + at - move.offset) else 0
  } else {
    @once_read(moves[..moves.size - 1], buffer, at)
  }
}

pub proof fn moves_decide_reads(frames: Frames, moves: [Move], buffer: [u8], at: Int) {
  require every j in 0..moves.size {
    every i in 0..j { moves[i].offset + page_size <= moves[j].offset }
  }

  claim reaches_offset(moves, at) or frames.once_read(moves, buffer, at) == (buffer.get(at) else 0)
  claim every move in moves {
    if move.offset <= at < move.offset + page_size {
      frames.once_read(moves, buffer, at)
        == (frames.pool.get(move.page * page_size + at - move.offset) else 0)
    }
  }

  if moves.size > 0 {
    moves_decide_reads(frames, moves[..moves.size - 1], buffer, at)
  }
}

// Has a transfer copy a whole frame to an offset in a buffer, at the latest when it's finished.
pub inline fn Frames.read_whole(
  self,
  frame: Frame,
  edit transfer: Transfer,
  edit buffer: [u8],
  offset: Size,
) {
  proved require @users_of(frame) > 0 and @room(frame) == page_size
  proved require @can_make(transfer, offset) and offset + page_size <= buffer.size
  claim @can_make(transfer, offset + page_size) and buffer.size == old buffer.size
  claim every at in 0..offset + page_size {
    @once_read(transfer.pending(), buffer, at)
      == if at < offset {
        @once_read((old transfer).pending(), old buffer, at)
      } else {
        @byte(frame, at - offset)
      }
  }

  if transfer.is_full() { @finish_read(edit transfer, edit buffer) }
  transfer.add(Move { page: frame, offset })
}

pub inline fn Frames.finish_read(self, edit transfer: Transfer, edit buffer: [u8]) {
  proved require @can_make(transfer, buffer.size)
  claim transfer.pending().is_empty() and not transfer.is_full() and buffer.size == old buffer.size
  claim every at in 0..buffer.size {
    buffer[at] == @once_read((old transfer).pending(), old buffer, at)
  }

  transfer.read(@pool, edit buffer)
}

// Returns a frame with one user, in place of any that it had. A transfer fills it from an offset in
// some bytes, at the latest when it's finished.
pub inline fn Frames.write_whole(
  edit self,
  replaced: Frame?,
  edit transfer: Transfer,
  bytes: [u8],
  offset: Size,
) -> Frame {
  proved require if replaced is some(frame) { @users_of(frame) > 0 }
  proved require not transfer.is_full() and offset + page_size <= bytes.size
  claim result >= 0 and @users_of(result) == 1 and @has_moved_user(old self, replaced, result)
  claim if transfer.pending() == (old transfer).pending() {
    every at in 0..page_size { @byte(result, at) == bytes[offset + at] }
  } else {
    transfer.pending() == (old transfer).pending() + [Move { page: result, offset }]
  }

  // If that was its last user, the same frame comes straight back.
  if replaced is some(frame) { @release(frame) }
  if @unused.is_empty() { return @add_whole(bytes[offset..offset + page_size]) }

  frame = @allocate()
  transfer.add(Move { page: frame, offset })
  frame
}

inline fn Frames.add_whole(edit self, bytes: [u8]) -> Frame {
  require bytes.size == page_size
  claim result >= 0 and @users_of(result) == 1 and @has_moved_user(old self, none, result)
  claim every at in 0..page_size { @byte(result, at) == bytes[at] }

  @pool.extend(bytes)
  @users.push(1)
  @users.size - 1
}

pub inline fn Frames.finish_write(edit self, edit transfer: Transfer, bytes: [u8]) {
  spec moves = (old transfer).pending()

  proved require every move in moves {
    move.page < 1 << 48 and @users_of(move.page) > 0 and move.offset + page_size <= bytes.size
  }

  proved require every j in 0..moves.size {
    every i in 0..j {
      moves[i].offset + page_size <= moves[j].offset and moves[i].page != moves[j].page
    }
  }

  claim transfer.pending().is_empty() and not transfer.is_full()
  claim every frame: Frame {
    @users_of(frame) == (old self).users_of(frame)
      and @room(frame) == (old self).room(frame)
      and (reaches_page(moves, frame) or @is_as_in(old self, frame))
  }

  claim every move in moves {
    every at in 0..page_size { @byte(move.page, at) == bytes[move.offset + at] }
  }

  transfer.write(edit @pool, bytes)
}

// Says if a frame starts with some earlier bytes, then zeros, with others written over them at
// `at`.
pub spec fn Frames.has_written(
  self,
  frame: Frame,
  was: Frames,
  source: Frame,
  length: Int,
  at: Int,
  bytes: [u8],
) -> Bool {
  end = max(length, at + bytes.size)
  end <= @room(frame) and every k in 0..end {
    @byte(frame, k)
      == if at <= k < at + bytes.size {
        bytes[k - at]
      } else if k < length {
        was.byte(source, k)
      } else {
        0
      }
  }
}

// Returns a frame with one user, which has zeros up to `at` and then these bytes.
pub fn Frames.add(edit self, at: Within, bytes: [u8]) -> Frame {
  require at + bytes.size <= page_size
  claim @users_of(result) == 1 and @has_moved_user(old self, none, result)
  claim @has_written(result, old self, 0, 0, at, bytes)

  if at + bytes.size <= longest_short { return @add_short(overwritten([], at, bytes)) }

  frame = @allocate()
  @store(frame, 0, at, bytes)
  frame
}

// Writes to a frame for one of its users, whose bytes are the first `length` and then zeros.
// Returns the frame that the user has afterward, which is a new one if the old one was shared or is
// too short. A page that grows is likely to grow again, so that gets a full one.
pub fn Frames.overwrite(edit self, frame: Frame, length: Within, at: Within, bytes: [u8]) -> Frame {
  require at + bytes.size <= page_size
  proved require @users_of(frame) > 0 and length <= @room(frame)
  claim @users_of(result) == 1 and @has_moved_user(old self, frame, result)
  claim @has_written(result, old self, frame, length, at, bytes)

  end = at + bytes.size
  is_shared = if frame < 0 { @short[~frame].users > 1 } else { @users[frame] > 1 }
  if not is_shared and end <= @bytes(frame).size {
    @store(frame, length, at, bytes)
    return frame
  }

  target = if is_shared and max(length, end) <= longest_short {
    @add_short(overwritten(@bytes(frame)[..length], at, bytes))
  } else {
    @add_overwritten(frame, length, at, bytes)
  }

  @release(frame)
  target
}

// Returns a full frame with one user, which is a copy of another with some bytes written over it.
inline fn Frames.add_overwritten(
  edit self,
  source: Frame,
  length: Within,
  at: Within,
  bytes: [u8],
) -> Frame {
  require at + bytes.size <= page_size
  proved require @users_of(source) > 0 and length <= @room(source)
  claim @users_of(result) == 1 and @has_moved_user(old self, none, result)
  claim @has_written(result, old self, source, length, at, bytes)

  target = @allocate()
  @copy_range(source, target, 0, min(at, length))
  @copy_range(source, target, at + bytes.size, length)
  @store(target, length, at, bytes)
  target
}

// Returns a copy of some bytes with others written over them, after zeros if there's a gap.
fn overwritten(before: [u8], at: Within, bytes: [u8]) -> List<u8> {
  claim result.size == max(before.size, at + bytes.size) and every k in 0..result.size {
    result[k] == if at <= k < at + bytes.size { bytes[k - at] } else { before.get(k) else 0 }
  }

  var after = List<u8>()
  after.reserve_exact(max(before.size, at + bytes.size))
  after.extend(before.first_items(at))
  after.grow_to(at, 0)
  after.extend(bytes)
  if after.size < before.size { after.extend(before[after.size..]) }
  after
}

fn Frames.add_short(edit self, take bytes: List<u8>) -> Frame {
  require bytes.size <= longest_short
  claim @users_of(result) == 1 and @has_moved_user(old self, none, result)
  claim @room(result) == bytes.size and every at in 0..bytes.size { @byte(result, at) == bytes[at] }

  if @unused_short.pop() is some(frame) {
    @short[~frame] = ShortFrame { bytes, users: 1 }
    return frame
  }

  @short.push(ShortFrame { bytes, users: 1 })
  -@short.size
}

// Returns a full frame with one user.
fn Frames.allocate(edit self) -> Frame {
  claim result >= 0 and @users_of(result) == 1 and @has_moved_user(old self, none, result)

  if @unused.pop() is some(frame) {
    @users[frame] = 1
    return frame
  }

  @pool.grow_by(page_size, 0)
  @users.push(1)
  @users.size - 1
}

// Says if nothing but one frame's bytes has changed.
spec fn Frames.differs_only_in(self, was: Frames, changed: Frame) -> Bool {
  @room(changed) == was.room(changed) and every frame: Frame {
    @users_of(frame) == was.users_of(frame) and (frame == changed or @is_as_in(was, frame))
  }
}

fn Frames.copy_range(edit self, source: Frame, target: Frame, from: Within, to: Within) {
  proved require @users_of(source) > 0 and to <= @room(source)
  proved require target >= 0 and @users_of(target) > 0 and target != source
  claim @differs_only_in(old self, target)
  claim every k in 0..page_size {
    @byte(target, k) == (old self).byte(if from <= k < to { source } else { target }, k)
  }

  if from >= to { return }

  start = target * page_size + from
  if source < 0 {
    @pool[start..start + to - from].copy_from(@short[~source].bytes[from..to])
  } else {
    @pool.copy_items(source * page_size + from, start, to - from)
  }
}

// Writes bytes at `at`, and zeros in any gap between `length` and there.
fn Frames.store(edit self, frame: Frame, length: Within, at: Within, bytes: [u8]) {
  proved require @users_of(frame) > 0 and max(length, at + bytes.size) <= @room(frame)
  claim @differs_only_in(old self, frame)
    and @has_written(frame, old self, frame, length, at, bytes)

  if frame < 0 {
    write_after_zeros(edit @short[~frame].bytes, length, at, bytes)
  } else {
    start = frame * page_size
    write_after_zeros(edit @pool, start + length, start + at, bytes)
  }
}

inline fn write_after_zeros(edit target: [u8], length: Size, at: Size, bytes: [u8]) {
  require at + bytes.size <= target.size
  claim target.size == old target.size and every k in 0..target.size {
    target[k]
      == if at <= k < at + bytes.size {
        bytes[k - at]
      } else if length <= k < at {
        0
      } else {
        (old target)[k]
      }
  }

  if length < at { target[length..at].fill(0) }
  target[at..at + bytes.size].copy_from(bytes)
}
