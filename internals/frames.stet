// The memory that holds the device's bytes, in frames that several pages can share.

import ./transfer { Transfer, page_size }

pub type Frame = Int

// The frames are in one list, so that finding one's bytes doesn't cost a cache miss of its own.
pub type Frames { pool: List<u8>, users: List<Int>, unused: List<Frame> }

pub fn Frames.new() -> Frames { Frames { pool: [], users: [], unused: [] } }

// Only a page knows how many of these bytes are its own. The rest may be anything.
pub inline fn Frames.bytes(self, frame: Frame) -> [u8] {
  @pool[frame * page_size..(frame + 1) * page_size]
}

pub inline fn Frames.share(edit self, frame: Frame) { @users[frame] += 1 }

pub inline fn Frames.release(edit self, frame: Frame) {
  @users[frame] -= 1
  if @users[frame] == 0 { @unused.push(frame) }
}

// Has a transfer copy a whole frame to an offset in a buffer, at the latest when it's finished.
pub inline fn Frames.read_whole(
  self,
  frame: Frame,
  edit transfer: Transfer,
  edit buffer: [u8],
  offset: Size,
) {
  if transfer.is_full() { transfer.read(@pool, edit buffer) }
  transfer.add(frame * page_size, offset)
}

pub inline fn Frames.finish_read(self, edit transfer: Transfer, edit buffer: [u8]) {
  transfer.read(@pool, edit buffer)
}

// Returns a frame with one user, in place of any that it had. A transfer fills it from an offset in
// some bytes, at the latest when it's finished.
pub inline fn Frames.write_whole(
  edit self,
  replaced: Frame?,
  edit transfer: Transfer,
  bytes: [u8],
  offset: Size,
) -> Frame {
  // If that was its last user, the same frame comes straight back.
  if replaced is some(frame) { @release(frame) }
  if @unused.is_empty() {
    @pool.extend(bytes[offset..offset + page_size])
    @users.push(1)
    return @users.size - 1
  }

  frame = @allocate()
  if transfer.is_full() { transfer.write(edit @pool, bytes) }
  transfer.add(frame * page_size, offset)
  frame
}

pub inline fn Frames.finish_write(edit self, edit transfer: Transfer, bytes: [u8]) {
  transfer.write(edit @pool, bytes)
}

// Returns a frame with one user, which has zeros up to `at` and then these bytes.
pub fn Frames.add(edit self, at: Int, bytes: [u8]) -> Frame {
  frame = @allocate()
  @store(frame, 0, at, bytes)
  frame
}

// Writes to a frame for one of its users, whose bytes are the first `length` and then zeros.
// Returns the frame that the user has afterward, which is a new one if the old one was shared.
pub fn Frames.overwrite(edit self, frame: Frame, length: Int, at: Int, bytes: [u8]) -> Frame {
  var target = frame
  if @users[frame] > 1 {
    target = @allocate()
    @copy_range(frame, target, 0, min(at, length))
    @copy_range(frame, target, at + bytes.size, length)
    @release(frame)
  }

  @store(target, length, at, bytes)
  target
}

fn Frames.allocate(edit self) -> Frame {
  if @unused.pop() is some(frame) {
    @users[frame] = 1
    return frame
  }

  @pool.grow_by(page_size, 0)
  @users.push(1)
  @users.size - 1
}

fn Frames.copy_range(edit self, source: Frame, target: Frame, from: Int, to: Int) {
  if from < to {
    @pool.copy_items(source * page_size + from, target * page_size + from, to - from)
  }
}

// Writes bytes at `at`, and zeros in any gap between `length` and there.
fn Frames.store(edit self, frame: Frame, length: Int, at: Int, bytes: [u8]) {
  edit target = @pool[frame * page_size..(frame + 1) * page_size]
  if length < at { target[length..at].fill(0) }
  target[at..at + bytes.size].copy_from(bytes)
}
