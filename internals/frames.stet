// The memory that holds the device's bytes, in frames that several pages can share. This file hands
// them out and takes them back.

part compacting, frame_bytes, frame_transfers, proofs/frames

import ./shelves { Shelves, are_apart, are_distinct, longest_short, room_step }
import ./transfer { Move, Transfer, fit, page_size, reaches_offset, reaches_page }

// A full frame has room for a page, and is numbered from 0 up. A short one only has room for about
// the bytes that it was made with, such as the end of a small file, and is numbered from -1 down.
pub type Frame = Int where -(1 << 48) <= it < 1 << 48

// A position in a page, or its end.
pub type Within = Int where 0 <= it <= page_size

pub type Frames {
  // The full frames are in one list, so that finding one's bytes doesn't cost a cache miss. The
  // short ones are kept inside full ones that have no users, so either kind can reuse the other's
  // memory.
  pool: List<u8> = [],

  // These are bytes, so that they stay in the cache. Any users that don't fit are in `more_users`.
  users: List<u8> = [],
  more_users: Map<Frame, Int> = Map<Frame, Int>(),
  unused: List<Frame> = [],
  short: Shelves = Shelves.new(),
}
  claim @pool.size == @users.size * page_size
  claim every frame, more in @more_users { more > 0 and @users.get(frame) == u8.max_value() }
  claim every page: Int {
    if @short.holds(page) { @users.get(page) == 0 }
  }
  // No frame is handed out while it has a user, or is handed out twice.
  claim are_distinct(@unused)
    and every frame in @unused { @users.get(frame) == 0 and not @short.holds(frame) }

pub spec fn Frames.users_of(self, frame: Frame) -> Int {
  if frame < 0 {
    @short.users_of(-1 - frame)
  } else {
    Int(@users.get(frame) else 0) + (@more_users.get(frame) else 0)
  }
}

pub spec fn Frames.room(self, frame: Frame) -> Int {
  if frame < 0 { @short.room(-1 - frame) } else { page_size }
}

// Where one of a frame's bytes is in the pool.
spec fn Frames.address(self, frame: Frame, at: Int) -> Int {
  if frame < 0 { @short.address(-1 - frame, at) } else { frame * page_size + at }
}

pub spec fn Frames.byte(self, frame: Frame, at: Int) -> u8 {
  if at < @room(frame) { @pool.get(@address(frame, at)) else 0 } else { 0 }
}

pub spec fn Frames.is_as_in(self, was: Frames, frame: Frame) -> Bool {
  @room(frame) == was.room(frame)
    and every at in 0..page_size { @byte(frame, at) == was.byte(frame, at) }
}

// Says if one user has left a frame and one has come to another, either of which may be none. Each
// frame that kept a user has the bytes that it had.
pub spec fn Frames.has_moved_user(self, was: Frames, left: Frame?, joined: Frame?) -> Bool {
  every frame: Frame {
    stayed = was.users_of(frame) - Int(left == frame)
    @users_of(frame) == stayed + Int(joined == frame) and (stayed <= 0 or @is_as_in(was, frame))
  }
}

pub fn Frames.new() -> Frames {
  claim every frame: Frame { result.users_of(frame) == 0 }

  Frames {}
}

pub inline fn Frames.share(edit self, frame: Frame) {
  proved require @users_of(frame) > 0
  claim @has_moved_user(old self, none, frame)

  if frame < 0 {
    @short.share(~frame)
  } else if @users[frame] < u8.max_value() {
    @users[frame] += 1
  } else {
    @more_users.get_or_insert(frame, 0) += 1
  }
}

pub inline fn Frames.release(edit self, frame: Frame) {
  proved require @users_of(frame) > 0
  claim @has_moved_user(old self, frame, none) and @pool == old @pool

  if frame < 0 { return @short.release(~frame) }
  if @users[frame] == u8.max_value() and @release_more(frame) { return }

  @users[frame] -= 1
  if @users[frame] == 0 { @unused.push(frame) }
}

// Returns false if all of the frame's users fit in its byte.
fn Frames.release_more(edit self, frame: Frame) -> Bool {
  claim result == (old @more_users).has(frame) and @pool == old @pool
  claim if result { @has_moved_user(old self, frame, none) } else { identical(self, old self) }

  users = @more_users.get(frame) else return false
  if users > 1 { @more_users[frame] = users - 1 } else { _ = @more_users.swap_remove(frame) }
  true
}

// Returns a frame with one user, and room for at least this many bytes.
fn Frames.allocate_for(edit self, size: Within) -> Frame {
  claim size <= @room(result) and @users_of(result) == 1 and @has_moved_user(old self, none, result)

  if @short.take_spare(size) is some(index) { return ~index }

  @make_room()
  if size > longest_short { return @allocate() }
  if not @short.needs_page(size) { return ~@short.add(size, none) }

  page = @allocate()
  @users[page] = 0
  ~@short.add(size, page)
}

// Returns a full frame with one user.
fn Frames.allocate(edit self) -> Frame {
  claim result >= 0 and @users_of(result) == 1 and @has_moved_user(old self, none, result)

  if @unused.pop() is some(frame) {
    @users[frame] = 1
    return frame
  }

  @pool.grow_by(page_size, 0)
  @users.push(1)
  @users.size - 1
}
