// Why a change to one page leaves the others alone, though they may share its frame.

part of device

proof fn has_users(device: Device, index: Int) {
  require 0 <= index < device.pages.size
  claim device.pages[index].fits(device.frames)
  claim if device.pages[index].used_frame() is some(frame) { device.frames.users_of(frame) > 0 }
}

proof fn two_users(pages: [Page], a: Int, b: Int, frame: Frame) {
  require 0 <= a < pages.size and 0 <= b < pages.size and a != b
  claim pages.count(page => page.used_frame() == frame)
    >= Int(pages[a].used_frame() == frame) + Int(pages[b].used_frame() == frame)

  count_with(pages, a, blank, page => page.used_frame() == frame)
  prove pages.with_item_at(a, blank)[b] == pages[b]
}

proof fn have_own_users(device: Device, a: Int, b: Int) {
  require 0 <= a < device.pages.size and 0 <= b < device.pages.size and a != b
  claim if device.pages[a].used_frame() is some(frame) and device.pages[b].used_frame() == frame {
    device.frames.users_of(frame) > 1
  }

  two_users(device.pages, a, b, device.pages[a].frame())
}

proof fn replacing_page(pages: [Page], was: Frames, now: Frames, index: Int, page: Page) {
  require 0 <= index < pages.size and are_counted(pages, was) and page.fits(now)
  require now.has_moved_user(was, pages[index].used_frame(), page.used_frame())
  claim are_counted(pages.with_item_at(index, page), now)
  claim every i, other in pages {
    i == index or other.length() == 0 or now.is_as_in(was, other.frame())
  }

  prove every i in 0..pages.size {
    i == index or pages[i].length() == 0 or now.is_as_in(was, pages[i].frame())
  } by {
    if i != index { two_users(pages, i, index, pages[i].frame()) }
  }

  prove every frame: Frame {
    now.users_of(frame)
      == pages.with_item_at(index, page).count(other => other.used_frame() == frame)
  } by {
    count_with(pages, index, page, other => other.used_frame() == frame)
  }
}

// Changing a buffer after the end of a transfer's moves doesn't get in their way.
proof fn reads_around(device: Device, transfer: Transfer, was: [u8], now: [u8], start: Int) {
  require device.is_reading(transfer, start) and start <= now.size and now.size == was.size
  require every at in 0..start { now[at] == was[at] }
  claim every at in 0..now.size {
    device.once_read(transfer, now, at)
      == if at < start { device.once_read(transfer, was, at) } else { now[at] }
  }

  prove every at in 0..now.size {
    device.once_read(transfer, now, at)
      == if at < start { device.once_read(transfer, was, at) } else { now[at] }
  } by {
    moves_decide_reads(device.frames, transfer.pending(), was, at)
    moves_decide_reads(device.frames, transfer.pending(), now, at)
  }
}

spec fn Device.page_is_as_in(self, was: Device, index: Int) -> Bool {
  0 <= index < min(@pages.size, was.pages.size)
    and @pages[index] == was.pages[index]
    and (@pages[index].length() == 0 or @frames.is_as_in(was.frames, @pages[index].frame()))
}

spec fn Device.page_holds(self, index: Int, bytes: [u8], offset: Int) -> Bool {
  0 <= index < @pages.size
    and every at in 0..page_size { bytes.get(offset + at) == @pages[index].byte(@frames, at) }
}

// Says if a page has a full frame to itself.
spec fn Device.owns(self, index: Int, frame: Int) -> Bool {
  0 <= index < @pages.size
    and @pages[index].frame() == frame
    and @pages[index].length() == page_size
    and @frames.users_of(@pages[index].frame()) == 1
}

// Says if `done` pages from `first` have been written, apart from some moves, and no others have.
spec fn Device.is_writing(
  self,
  was: Device,
  moves: [Move],
  first: Int,
  done: Int,
  bytes: [u8],
) -> Bool {
  @pages.size == was.pages.size
    and done * page_size <= bytes.size
    and (every move in moves {
      move.offset % page_size == 0
        and move.offset / page_size < done
        and @owns(first + move.offset / page_size, move.page)
    })
    and (every j in 0..moves.size {
      every i in 0..j { moves[i].offset + page_size <= moves[j].offset }
    })
    and every index in 0..@pages.size {
      if first <= index < first + done {
        reaches_page(moves, @pages[index].frame()) and @pages[index].length() > 0
          or @page_holds(index, bytes, (index - first) * page_size)
      } else {
        @page_is_as_in(was, index)
      }
    }
}

spec fn Device.has_started_page(
  self,
  was: Device,
  index: Int,
  before: [Move],
  moves: [Move],
  bytes: [u8],
  offset: Size,
) -> Bool {
  @pages.size == was.pages.size
    and 0 <= index < @pages.size
    and @pages[index].frame() >= 0
    and @owns(index, @pages[index].frame())
    and @frames.has_moved_user(was.frames, was.pages[index].used_frame(), @pages[index].frame())
    and (every other in 0..@pages.size { other == index or @page_is_as_in(was, other) })
    and if moves == before {
      @page_holds(index, bytes, offset)
    } else {
      moves == before + [Move { page: @pages[index].frame(), offset }]
    }
}

proof fn wrote_one_more(
  was: Device,
  then: Device,
  now: Device,
  before: [Move],
  moves: [Move],
  first: Size,
  done: Size,
  bytes: [u8],
) {
  require then.is_writing(was, before, first, done, bytes)
    and (done + 1) * page_size <= bytes.size <= 1 << 48
  require now.has_started_page(then, first + done, before, moves, bytes, done * page_size)
  claim now.is_writing(was, moves, first, done + 1, bytes)

  prove every move in before { now.owns(first + move.offset / page_size, move.page) } by {
    have_own_users(then, first + move.offset / page_size, first + done)
    have_own_users(now, first + move.offset / page_size, first + done)
    prove now.page_is_as_in(then, first + move.offset / page_size)
  }

  prove every index in first..first + done {
    reaches_page(moves, now.pages[index].frame()) and now.pages[index].length() > 0
      or now.page_holds(index, bytes, (index - first) * page_size)
  } by {
    prove now.page_is_as_in(then, index)
  }

  prove moves == before or reaches_page(moves, now.pages[first + done].frame()) by {
    if moves != before {
      prove moves[before.size].page == now.pages[first + done].frame()
    }
  }

  prove every index in 0..now.pages.size {
    first <= index <= first + done or now.page_is_as_in(was, index)
  }
}

// No other page sees what a move writes.
proof fn moves_have_own_frames(
  device: Device,
  was: Device,
  moves: [Move],
  first: Int,
  done: Int,
  bytes: [u8],
) {
  require device.is_writing(was, moves, first, done, bytes)
  claim every index, page in device.pages {
    every move in moves {
      if page.length() > 0 and page.frame() == move.page {
        move.offset == (index - first) * page_size and page.length() == page_size
      }
    }
  }

  claim every j in 0..moves.size {
    every i in 0..j { moves[i].page != moves[j].page }
  }

  prove every index in 0..device.pages.size {
    every move in moves {
      if device.pages[index].length() > 0 and device.pages[index].frame() == move.page {
        index == first + move.offset / page_size
      }
    }
  } by {
    if index != first + move.offset / page_size {
      have_own_users(device, index, first + move.offset / page_size)
    }
  }
}
