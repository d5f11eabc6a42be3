// Says where in the pool each short frame's bytes are.
//
// The frames of each size stand side by side on a shelf, which is made of any of the pool's pages.
// So one may be in two pieces. A frame that loses its last user stays there as a spare, for the
// next of its size. If it's removed instead, the last on its shelf takes its place. That leaves no
// gaps, and a page that the shelf no longer needs can go to a frame of any size.

import ./limits { longest_list }
import ./transfer { PageNumber, page_size }

// A short frame for more than this would save next to nothing.
pub const longest_short = page_size - page_size / 8

// Each shelf's frames have room for this many more bytes than those of the shelf before.
pub const room_step = 16

// Names a short frame, by its place in a list.
pub type ShortNumber = Int where 0 <= it < longest_list

type ShelfNumber = Int where 0 <= it <= longest_short / room_step

type Short { users: Int, shelf: ShelfNumber, slot: Size }

// `frames` has the number of the frame in each slot, and `spares` has those with no users.
type Shelf { pages: List<PageNumber> = [], frames: List<Size> = [], spares: List<Size> = [] }

pub type Shelves {
  shelves: List<Shelf> = [],
  frames: List<Short> = [],

  // The frames that are on no shelf.
  unused: List<Size> = [],
  pub readonly spare_count: Int = 0,
}
  claim every index, short in @frames {
    short.users == 0 or short.users > 0 and is_shelved(@shelves, short, index)
  }
  claim every number, shelf in @shelves {
    every slot, index in shelf.frames {
      @frames.get(index) is some(short) and short.shelf == number and short.slot == slot
    }
  }
  // A shelf has just the pages that its frames reach into, and no page is in two places.
  claim every number, shelf in @shelves {
    shelf.pages.size == (shelf.frames.size * number * room_step).ceil_div(page_size)
  }
  claim every number, shelf in @shelves {
    every other_number, other in @shelves {
      every i, page in shelf.pages {
        every j, other_page in other.pages {
          page != other_page or (number == other_number and i == j)
        }
      }
    }
  }
  // No frame is handed out while it has a user, or is handed out twice.
  claim are_distinct(@unused) and every index in @unused {
    @frames.get(index) is some(short) and not is_shelved(@shelves, short, index)
  }
  claim every number, shelf in @shelves {
    are_distinct(shelf.spares) and every index in shelf.spares {
      @frames.get(index) is some(short)
        and short.users == 0
        and short.shelf == number
        and is_shelved(@shelves, short, index)
    }
  }
  claim @spare_count == @shelves.sum(shelf => shelf.spares.size) and @spare_count >= 0

spec fn is_shelved(shelves: [Shelf], short: Short, index: Int) -> Bool {
  shelves.get(short.shelf)?.frames.get(short.slot) == index
}

pub spec fn are_distinct<T: Exact>(items: [T]) -> Bool {
  every j in 0..items.size {
    every i in 0..j { items[i] != items[j] }
  }
}

pub spec fn Shelves.holds(self, page: Int) -> Bool {
  any shelf in @shelves {
    any held in shelf.pages { held == page }
  }
}

pub spec fn Shelves.users_of(self, index: Int) -> Int { @frames.get(index)?.users else 0 }

// Says if a frame is on a shelf, whether it has users or is a spare.
pub spec fn Shelves.has(self, index: Int) -> Bool {
  claim if @users_of(index) > 0 { result }

  @frames.get(index) is some(short) and is_shelved(@shelves, short, index)
}

pub spec fn Shelves.room(self, index: Int) -> Int {
  if @frames.get(index) is some(short) and @has(index) { short.shelf * room_step } else { 0 }
}

// Where one of a frame's bytes is in the pool.
pub spec fn Shelves.address(self, index: Int, at: Int) -> Int {
  claim if 0 <= at < @room(index) { result >= 0 and @holds(result / page_size) }

  short = @frames.get(index) else return -1
  along = short.slot * short.shelf * room_step + at
  (@shelves.get(short.shelf)?.pages.get(along / page_size) else 0) * page_size + along % page_size
}

// No two bytes of frames are in the same place.
pub proof fn no_frames_overlap(shelves: Shelves) {
  claim every a: Int, b: Int {
    every i in 0..shelves.room(a) {
      every j in 0..shelves.room(b) {
        shelves.address(a, i) != shelves.address(b, j) or (a == b and i == j)
      }
    }
  }
}

// Says if a frame has the room and the place that one had earlier.
pub spec fn Shelves.is_where(self, index: Int, was: Shelves, earlier: Int) -> Bool {
  @room(index) == was.room(earlier)
    and every at in 0..@room(index) { @address(index, at) == was.address(earlier, at) }
}

// Says if one frame's number of users is all that has changed, by this much.
pub spec fn Shelves.has_added_users(self, was: Shelves, index: Int, added: Int) -> Bool {
  (every page: Int { @holds(page) == was.holds(page) }) and every other: Int {
    @users_of(other) == was.users_of(other) + if other == index { added } else { 0 }
      and (min(@users_of(other), was.users_of(other)) == 0 or @is_where(other, was, other))
  }
}

pub fn Shelves.new() -> Shelves {
  claim every index: Int { result.users_of(index) == 0 and not result.holds(index) }

  Shelves {}
}

pub inline fn Shelves.user_count(self, index: Size) -> Int {
  claim result == @users_of(index)

  @frames.get(index)?.users else 0
}

pub inline fn Shelves.room_in(self, index: Size) -> Size {
  proved require @has(index)
  claim result == @room(index)

  @frames[index].shelf * room_step
}

pub inline fn Shelves.are_mostly_spare(self) -> Bool { @spare_count > @frames.size / 2 }

// Returns where one of a frame's bytes is. Those after it follow it, to the end of that page.
pub inline fn Shelves.find(self, index: Size, at: Size) -> Int {
  proved require at < @room(index)
  claim every k in at..min(@room(index), at + page_size - result % page_size) {
    @address(index, k) == result + k - at
  }

  claim result == @address(index, at)

  short = @frames[index]
  along = short.slot * short.shelf * room_step + at
  @shelves[short.shelf].pages[along / page_size] * page_size + along % page_size
}

pub inline fn Shelves.share(edit self, index: Size) {
  proved require @users_of(index) > 0
  claim @has_added_users(old self, index, 1)

  @frames[index].users += 1
}

pub fn Shelves.release(edit self, index: Size) {
  proved require @users_of(index) > 0
  claim @has_added_users(old self, index, -1)

  edit short = @frames[index]
  short.users -= 1
  if short.users == 0 {
    @shelves[short.shelf].spares.push(index)
    @spare_count += 1
  }
}

// Gives one user to a spare frame of the size for this many bytes, if there is one.
pub fn Shelves.take_spare(edit self, size: Size) -> ShortNumber? {
  claim if result is some(index) {
    @has_added_users(old self, index, 1) and @users_of(index) == 1 and size <= @room(index)
  } else {
    identical(self, old self)
  }

  edit shelf = @shelves.get(size.ceil_div(room_step)) else return none
  index = try shelf.spares.pop()
  @frames[index].users = 1
  @spare_count -= 1
  index
}

// Says if another frame for this many bytes would reach past the end of its shelf.
pub fn Shelves.needs_page(self, size: Size) -> Bool {
  require size <= longest_short

  number = size.ceil_div(room_step)
  shelf = @shelves.get(number) else return number > 0
  (shelf.frames.size + 1) * number * room_step > shelf.pages.size * page_size
}

// Returns a new frame with one user, and room for at least this many bytes.
pub fn Shelves.add(edit self, size: Size, page: PageNumber?) -> ShortNumber {
  require size <= longest_short
  proved require if page is some(new) {
    @needs_page(size) and not @holds(new)
  } else {
    not @needs_page(size)
  }

  claim (old self).users_of(result) == 0 and @users_of(result) == 1
  claim size <= @room(result)
  claim every other: Int { @holds(other) == ((old self).holds(other) or page == other) }
  claim every other: Int {
    other == result
      or @users_of(other) == (old self).users_of(other)
        and (@users_of(other) == 0 or @is_where(other, old self, other))
  }

  number = size.ceil_div(room_step)
  @shelves.grow_to(number + 1, Shelf {})
  edit shelf = @shelves[number]
  if page is some(new) { shelf.pages.push(new) }

  short = Short { users: 1, shelf: number, slot: shelf.frames.size }
  index = @unused.pop() else @frames.size
  if index < @frames.size { @frames[index] = short } else { @frames.push(short) }
  shelf.frames.push(index)
  index
}

// Returns the frame that would take this one's place, which is itself if it's the last.
pub fn Shelves.successor(self, index: Size) -> ShortNumber {
  proved require @has(index)
  claim @users_of(result) == 0 or @room(result) == @room(index)

  frames = @shelves[@frames[index].shelf].frames
  frames[frames.size - 1]
}

// Says if a frame is the last of its shelf's spares.
pub spec fn Shelves.is_next_spare(self, index: Int) -> Bool {
  @frames.get(index) is some(short) and @shelves.get(short.shelf)?.spares.last() == index
}

// Returns the spare that `take_spare` would for this many bytes, and leaves it as a spare.
pub inline fn Shelves.next_spare(self, size: Size) -> ShortNumber? {
  claim if result is some(index) {
    @is_next_spare(index) and @has(index) and @users_of(index) == 0
  }

  try @shelves.get(size.ceil_div(room_step))?.spares.last()
}

// Removes the next spare of a shelf, once its successor's bytes have been copied into it. Returns
// any page that this leaves empty.
pub fn Shelves.remove_spare(edit self, index: ShortNumber) -> PageNumber? {
  spec moved = (old self).successor(index)

  proved require @is_next_spare(index)
  claim @spare_count < old @spare_count
  claim if result is some(page) { (old self).holds(page) }
  claim every page: Int { @holds(page) == ((old self).holds(page) and result != page) }
  claim every other: Int {
    @users_of(other) == (old self).users_of(other)
      and (@users_of(other) == 0
        or @is_where(other, old self, if other == moved { index } else { other }))
  }

  Short { shelf: number, slot, .. } = @frames[index]
  @frames[@successor(index)].slot = slot
  @unused.push(index)

  edit shelf = @shelves[number]
  shelf.frames.swap_remove(slot)
  _ = shelf.spares.pop()
  @spare_count -= 1

  // Or else each shelf would keep its lists for the most frames that it has ever had.
  if shelf.frames.size.count_ones() == 1 {
    shelf.frames.shrink_to_fit()
    shelf.spares.shrink_to_fit()
    shelf.pages.shrink_to_fit()
  }

  if shelf.frames.size * number * room_step > (shelf.pages.size - 1) * page_size { return none }

  shelf.pages.pop()
}
