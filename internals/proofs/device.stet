// Why a change to one page leaves the others alone, though they may share its frame.

part of device

proof fn replacing_page(pages: [Page], was: Frames, now: Frames, index: Int, page: Page) {
  require 0 <= index < pages.size and are_users_of(pages, was) and page.fits(now)
  require now.has_moved_user(was, pages[index].used_frame(), page.used_frame())
  claim are_users_of(pages.with_item_at(index, page), now)
  claim every i, other in pages {
    i == index or other.length() == 0 or now.is_as_in(was, other.frame())
  }
}

// Changing a buffer after the end of a transfer's moves doesn't get in their way.
proof fn reads_around(device: Device, transfer: Transfer, was: [u8], now: [u8], start: Int) {
  require device.is_reading(transfer, start) and start <= now.size and now.size == was.size
  require every at in 0..start { now[at] == was[at] }
  claim every at in 0..now.size {
    device.once_read(transfer, now, at)
      == if at < start { device.once_read(transfer, was, at) } else { now[at] }
  }
}

spec fn Device.page_is_as_in(self, was: Device, index: Int) -> Bool {
  0 <= index < min(@pages.size, was.pages.size)
    and @pages[index] == was.pages[index]
    and (@pages[index].length() == 0 or @frames.is_as_in(was.frames, @pages[index].frame()))
}

spec fn Device.page_holds(self, index: Int, bytes: [u8], offset: Int) -> Bool {
  0 <= index < @pages.size
    and every at in 0..page_size { bytes.get(offset + at) == @pages[index].byte(@frames, at) }
}

// Says if a page has a full frame to itself.
spec fn Device.owns(self, index: Int, frame: Frame) -> Bool {
  0 <= index < @pages.size
    and @pages[index].frame() == frame
    and @pages[index].length() == page_size
    and @frames.users_of(@pages[index].frame()) == 1
}

// Says if `done` pages from `first` have been written, apart from some moves, and no others have.
spec fn Device.is_writing(
  self,
  was: Device,
  moves: [Move],
  first: Int,
  done: Int,
  bytes: [u8],
) -> Bool {
  @pages.size == was.pages.size
    and done * page_size <= bytes.size
    and (every move in moves {
      move.offset % page_size == 0
        and move.offset / page_size < done
        and @owns(first + move.offset / page_size, :full(move.page))
    })
    and (every j in 0..moves.size {
      every i in 0..j { moves[i].offset + page_size <= moves[j].offset }
    })
    and every index in 0..@pages.size {
      if first <= index < first + done {
        reaches_frame(moves, @pages[index].frame()) and @pages[index].length() > 0
          or @page_holds(index, bytes, (index - first) * page_size)
      } else {
        @page_is_as_in(was, index)
      }
    }
}

spec fn Device.has_started_page(
  self,
  was: Device,
  index: Int,
  before: [Move],
  moves: [Move],
  bytes: [u8],
  offset: Size,
) -> Bool {
  @pages.size == was.pages.size
    and 0 <= index < @pages.size
    and @pages[index].frame() is :full(target)
    and @owns(index, @pages[index].frame())
    and @frames.has_moved_user(was.frames, was.pages[index].used_frame(), @pages[index].frame())
    and (every other in 0..@pages.size { other == index or @page_is_as_in(was, other) })
    and if moves == before {
      @page_holds(index, bytes, offset)
    } else {
      moves == before + [Move { page: target, offset }]
    }
}

proof fn wrote_one_more(
  was: Device,
  then: Device,
  now: Device,
  before: [Move],
  moves: [Move],
  first: Size,
  done: Size,
  bytes: [u8],
) {
  require then.is_writing(was, before, first, done, bytes)
    and (done + 1) * page_size <= bytes.size <= largest_device
  require now.has_started_page(then, first + done, before, moves, bytes, done * page_size)
  claim now.is_writing(was, moves, first, done + 1, bytes)
}
