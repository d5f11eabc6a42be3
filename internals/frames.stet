// The memory that holds the device's bytes, in frames that several pages can share.

import ./transfer { Move, Transfer, page_size }

// A full frame has room for a page, and is numbered from 0 up. A short one only has room for the
// bytes that it was made with, such as the end of a small file, and is numbered from -1 down.
pub type Frame = Int

// A short frame for more than this would save next to nothing.
const longest_short = page_size - page_size / 8

type ShortFrame { bytes: List<u8>, users: Int }

pub type Frames {
  // The full frames are in one list, so that finding one's bytes doesn't cost a cache miss.
  pool: List<u8> = [],

  // These are bytes, so that they stay in the cache. Any users that don't fit are in `more_users`.
  users: List<u8> = [],
  more_users: Map<Frame, Int> = Map<Frame, Int>(),
  unused: List<Frame> = [],
  short: List<ShortFrame> = [],
  unused_short: List<Frame> = [],
}

pub fn Frames.new() -> Frames { Frames {} }

// Only a page knows how many of these bytes are its own. The rest may be anything.
pub inline fn Frames.bytes(self, frame: Frame) -> [u8] {
  if frame < 0 { @short[~frame].bytes } else { @pool[frame * page_size..(frame + 1) * page_size] }
}

pub inline fn Frames.share(edit self, frame: Frame) {
  if frame < 0 {
    @short[~frame].users += 1
  } else if @users[frame] < u8.max_value() {
    @users[frame] += 1
  } else {
    @more_users.increment(frame)
  }
}

pub inline fn Frames.release(edit self, frame: Frame) {
  if frame < 0 { return @release_short(frame) }
  if @users[frame] == u8.max_value() and @more_users.has(frame) { return @release_more(frame) }

  @users[frame] -= 1
  if @users[frame] == 0 { @unused.push(frame) }
}

fn Frames.release_more(edit self, frame: Frame) {
  users = @more_users.swap_remove(frame) else panic("the frame has more users")
  if users > 1 { @more_users[frame] = users - 1 }
}

fn Frames.release_short(edit self, frame: Frame) {
  edit short = @short[~frame]
  short.users -= 1
  if short.users == 0 {
    short.bytes = []
    @unused_short.push(frame)
  }
}

// Has a transfer copy a whole frame to an offset in a buffer, at the latest when it's finished.
pub inline fn Frames.read_whole(
  self,
  frame: Frame,
  edit transfer: Transfer,
  edit buffer: [u8],
  offset: Size,
) {
  if transfer.is_full() { transfer.read(@pool, edit buffer) }
  transfer.add(Move { page: frame, offset })
}

pub inline fn Frames.finish_read(self, edit transfer: Transfer, edit buffer: [u8]) {
  transfer.read(@pool, edit buffer)
}

// Returns a frame with one user, in place of any that it had. A transfer fills it from an offset in
// some bytes, at the latest when it's finished.
pub inline fn Frames.write_whole(
  edit self,
  replaced: Frame?,
  edit transfer: Transfer,
  bytes: [u8],
  offset: Size,
) -> Frame {
  // If that was its last user, the same frame comes straight back.
  if replaced is some(frame) { @release(frame) }
  if @unused.is_empty() {
    @pool.extend(bytes[offset..offset + page_size])
    @users.push(1)
    return @users.size - 1
  }

  frame = @allocate()
  if transfer.is_full() { transfer.write(edit @pool, bytes) }
  transfer.add(Move { page: frame, offset })
  frame
}

pub inline fn Frames.finish_write(edit self, edit transfer: Transfer, bytes: [u8]) {
  transfer.write(edit @pool, bytes)
}

// Returns a frame with one user, which has zeros up to `at` and then these bytes.
pub fn Frames.add(edit self, at: Int, bytes: [u8]) -> Frame {
  require at + bytes.size <= page_size

  if at + bytes.size <= longest_short { return @add_short(overwritten([], at, bytes)) }

  frame = @allocate()
  @store(frame, 0, at, bytes)
  frame
}

// Writes to a frame for one of its users, whose bytes are the first `length` and then zeros.
// Returns the frame that the user has afterward, which is a new one if the old one was shared or is
// too short. A page that grows is likely to grow again, so that gets a full one.
pub fn Frames.overwrite(edit self, frame: Frame, length: Int, at: Int, bytes: [u8]) -> Frame {
  require at + bytes.size <= page_size

  end = at + bytes.size
  is_shared = if frame < 0 { @short[~frame].users > 1 } else { @users[frame] > 1 }
  if not is_shared and end <= @bytes(frame).size {
    @store(frame, length, at, bytes)
    return frame
  }

  var target = frame
  if is_shared and max(length, end) <= longest_short {
    target = @add_short(overwritten(@bytes(frame)[..length], at, bytes))
  } else {
    target = @allocate()
    @copy_range(frame, target, 0, min(at, length))
    @copy_range(frame, target, end, length)
    @store(target, length, at, bytes)
  }

  @release(frame)
  target
}

// Returns a copy of some bytes with others written over them, after zeros if there's a gap.
fn overwritten(before: [u8], at: Int, bytes: [u8]) -> List<u8> {
  var after = List<u8>()
  after.reserve_exact(max(before.size, at + bytes.size))
  after.extend(before.first_items(at))
  after.grow_to(at, 0)
  after.extend(bytes)
  if after.size < before.size { after.extend(before[after.size..]) }
  after
}

fn Frames.add_short(edit self, take bytes: List<u8>) -> Frame {
  if @unused_short.pop() is some(frame) {
    @short[~frame] = ShortFrame { bytes, users: 1 }
    return frame
  }

  @short.push(ShortFrame { bytes, users: 1 })
  -@short.size
}

// Returns a full frame with one user.
fn Frames.allocate(edit self) -> Frame {
  if @unused.pop() is some(frame) {
    @users[frame] = 1
    return frame
  }

  @pool.grow_by(page_size, 0)
  @users.push(1)
  @users.size - 1
}

// The target has to be a full frame.
fn Frames.copy_range(edit self, source: Frame, target: Frame, from: Int, to: Int) {
  if from >= to { return }

  start = target * page_size + from
  if source < 0 {
    @pool[start..start + to - from].copy_from(@short[~source].bytes[from..to])
  } else {
    @pool.copy_items(source * page_size + from, start, to - from)
  }
}

// Writes bytes at `at`, and zeros in any gap between `length` and there.
fn Frames.store(edit self, frame: Frame, length: Int, at: Int, bytes: [u8]) {
  edit target = if frame < 0 {
    @short[~frame].bytes[..]
  } else {
    @pool[frame * page_size..(frame + 1) * page_size]
  }

  if length < at { target[length..at].fill(0) }
  target[at..at + bytes.size].copy_from(bytes)
}
