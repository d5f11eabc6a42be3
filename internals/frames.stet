// The memory that holds the device's bytes, in frames that several pages can share. This file hands
// them out and takes them back.

part compacting, frame_bytes, frame_transfers, proofs/frames

import ./shelves { Shelves, ShortNumber, are_distinct, longest_short, no_frames_overlap, room_step }
import ./transfer { Move, PageNumber, Transfer, fit, page_size, reaches_offset, reaches_page }
import ./user_counts { UserCounts }

// A full frame is one of the pool's pages. A short one only has room for about the bytes that it
// was made with, such as the end of a small file, and the shelves say where those are.
pub type Frame = full(PageNumber) | short(ShortNumber)

// A position in a page, or its end.
pub type Within = Int where 0 <= it <= page_size

pub type Frames {
  // The pages are in one list, so that finding one's bytes doesn't cost a cache miss. The shelves
  // take their pages from it too, so either kind of frame can reuse the other's memory.
  pool: List<u8> = [],
  users: UserCounts = UserCounts.new(),
  short: Shelves = Shelves.new(),

  // The pages that are neither a full frame nor part of a shelf.
  unused: List<PageNumber> = [],
}
  claim @pool.size == @users.page_count() * page_size
  claim every page: Int {
    if @short.holds(page) { is_idle(@users, page) }
  }
  // No page is handed out while it has a user, or is handed out twice.
  claim are_distinct(@unused)
    and every page in @unused { is_idle(@users, page) and not @short.holds(page) }

// Says if a page is in the pool, and isn't a full frame that's in use.
spec fn is_idle(users: UserCounts, page: Int) -> Bool {
  0 <= page < users.page_count() and users.of(page) == 0
}

pub spec fn Frames.users_of(self, frame: Frame) -> Int {
  match frame {
    :full(page) => @users.of(page)
    :short(index) => @short.users_of(index)
  }
}

pub spec fn Frames.room(self, frame: Frame) -> Int {
  match frame {
    :full(_) => page_size
    :short(index) => @short.room(index)
  }
}

// Where one of a frame's bytes is in the pool.
spec fn Frames.address(self, frame: Frame, at: Int) -> Int {
  match frame {
    :full(page) => page * page_size + at
    :short(index) => @short.address(index, at)
  }
}

// Says if a frame has memory of its own. One with a user does, and so does a spare on its shelf.
spec fn Frames.has(self, frame: Frame) -> Bool {
  match frame {
    :full(page) => @users.of(page) > 0
    :short(index) => @short.has(index)
  }
}

pub spec fn Frames.byte(self, frame: Frame, at: Int) -> u8 {
  if at < @room(frame) { @pool.get(@address(frame, at)) else 0 } else { 0 }
}

pub spec fn Frames.is_as_in(self, was: Frames, frame: Frame) -> Bool {
  @room(frame) == was.room(frame)
    and every at in 0..page_size { @byte(frame, at) == was.byte(frame, at) }
}

// Says if one user has left a frame and one has come to another, either of which may be none. Each
// frame that kept a user has the bytes that it had.
pub spec fn Frames.has_moved_user(self, was: Frames, left: Frame?, joined: Frame?) -> Bool {
  every frame: Frame {
    stayed = was.users_of(frame) - Int(left == frame)
    @users_of(frame) == stayed + Int(joined == frame) and (stayed <= 0 or @is_as_in(was, frame))
  }
}

pub fn Frames.new() -> Frames {
  claim every frame: Frame { result.users_of(frame) == 0 }

  Frames {}
}

inline fn Frames.is_shared(self, frame: Frame) -> Bool {
  proved require @users_of(frame) > 0
  claim result == (@users_of(frame) > 1)

  match frame {
    :full(page) => @users.is_shared(page)
    :short(index) => @short.user_count(index) > 1
  }
}

inline fn Frames.room_in(self, frame: Frame) -> Size {
  proved require @users_of(frame) > 0
  claim result == @room(frame)

  match frame {
    :full(_) => page_size
    :short(index) => @short.room_in(index)
  }
}

pub inline fn Frames.share(edit self, frame: Frame) {
  proved require @users_of(frame) > 0
  claim @has_moved_user(old self, none, frame)

  match frame {
    :full(page) => @users.add_user(page)
    :short(index) => @short.share(index)
  }
}

pub inline fn Frames.release(edit self, frame: Frame) {
  proved require @users_of(frame) > 0
  claim @has_moved_user(old self, frame, none) and @pool == old @pool

  match frame {
    :full(page) => if @users.remove_user(page) { @unused.push(page) }
    :short(index) => @short.release(index)
  }
}

// Returns a frame with one user, and room for at least this many bytes.
fn Frames.allocate_for(edit self, size: Within) -> Frame {
  claim size <= @room(result) and @users_of(result) == 1 and @has_moved_user(old self, none, result)

  if @short.take_spare(size) is some(index) { return :short(index) }

  @make_room()
  if size > longest_short { return :full(@allocate_full()) }
  if not @short.needs_page(size) { return :short(@short.add(size, none)) }

  page = @take_page()
  :short(@short.add(size, page))
}

// Returns the page of a full frame with one user.
inline fn Frames.allocate_full(edit self) -> PageNumber {
  claim @users_of(:full(result)) == 1 and @has_moved_user(old self, none, Frame.full(result))

  page = @take_page()
  @users.add_first_user(page)
  page
}

// Returns a page that nothing else has, for a full frame or a shelf.
inline fn Frames.take_page(edit self) -> PageNumber {
  claim is_idle(@users, result) and not @short.holds(result) and not @unused.has(result)
  claim @has_moved_user(old self, none, none) and identical(@short, old @short)

  if @unused.pop() is some(page) { return page }

  @pool.grow_by(page_size, 0)
  @users.add_page()
}
