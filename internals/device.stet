// The simulated device, which is an array of bytes. It knows nothing of files or blocks.
//
// It's divided into pages, whose bytes are kept in frames. Copying a whole page only points it at
// the same frame, and the two are separated when either is written. So the blocks that a write
// copies for the sake of rounding cost almost no time or memory.

import ./frames { Frame, Frames }
import ./transfer { Transfer, page_size }

// A page's frame, and how many of its bytes are there. The rest are zeros, so a page of length 0
// has no frame. The two share a number, to keep the table of pages small enough for the cache.
type Page { bits: Int }

const length_bits = 13
const blank = Page { bits: 0 }

fn Page.new(frame: Frame, length: Int) -> Page { Page { bits: (frame << length_bits) + length } }
fn Page.frame(self) -> Frame { @bits >> length_bits }
fn Page.length(self) -> Int { @bits & ((1 << length_bits) - 1) }

pub type Device { pages: List<Page>, frames: Frames }

pub fn Device.new() -> Device { Device { pages: [], frames: Frames.new() } }

// Adds zeros until the device has at least this many bytes.
pub fn Device.grow_to(edit self, size: Size) { @pages.grow_to(size.ceil_div(page_size), blank) }

// Visits the pages that a range of bytes touches. `visit` gets each one's index, and where the
// range starts and ends within it.
inline fn each_page(start: Size, end: Size, visit: fn(Int, Int, Int)) {
  var at = start
  while at < end {
    from = at % page_size
    to = min(from + end - at, page_size)
    visit(at / page_size, from, to)
    at += to - from
  }
}

// Reads the bytes from `start` to `end` into a buffer, at an offset. Some of them are left to the
// transfer, so they may not be there until `finish_read`.
pub inline fn Device.read(
  self,
  start: Size,
  end: Size,
  edit transfer: Transfer,
  edit buffer: [u8],
  offset: Size,
) {
  each_page(start, end, (index, from, to) => {
    page = @pages[index]
    at = offset + (index * page_size + from - start)
    if to - from == page_size and page.length() == page_size {
      @frames.read_whole(page.frame(), edit transfer, edit buffer, at)
    } else {
      @read_part(page, from, edit buffer[at..at + to - from])
    }
  })
}

pub inline fn Device.finish_read(self, edit transfer: Transfer, edit buffer: [u8]) {
  @frames.finish_read(edit transfer, edit buffer)
}

fn Device.read_part(self, page: Page, from: Int, edit buffer: [u8]) {
  stored = (page.length() - from).clamp(0, buffer.size)
  if stored > 0 {
    buffer[..stored].copy_from(@frames.bytes(page.frame())[from..from + stored])
  }

  if stored < buffer.size { buffer[stored..].fill(0) }
}

pub fn Device.write(edit self, start: Size, bytes: [u8]) {
  require start + bytes.size <= @pages.size * page_size

  var transfer = Transfer.new()
  each_page(start, start + bytes.size, (index, from, to) => {
    at = index * page_size + from - start
    if to - from == page_size {
      if transfer.is_full() { @frames.finish_write(edit transfer, bytes) }
      page = @pages[index]
      replaced: Frame? = if page.length() > 0 { page.frame() } else { none }
      @pages[index] = Page.new(@frames.write_whole(replaced, edit transfer, bytes, at), page_size)
    } else {
      @write_part(index, from, bytes[at..at + to - from])
    }
  })

  @frames.finish_write(edit transfer, bytes)
}

fn Device.write_part(edit self, index: Int, from: Int, bytes: [u8]) {
  page = @pages[index]
  length = max(page.length(), from + bytes.size)
  frame = if page.length() == 0 {
    @frames.add(from, bytes)
  } else {
    @frames.overwrite(page.frame(), page.length(), from, bytes)
  }

  @pages[index] = Page.new(frame, length)
}

// Copies `length` bytes from one address to another. The two ranges can't overlap.
pub fn Device.copy_bytes(edit self, source: Size, target: Size, length: Size) {
  var scratch = List<u8>()
  each_page(target, target + length, (index, from, to) => {
    start = source + (index * page_size + from - target)
    if start % page_size == 0 and from == 0 and (to == page_size or @pages[index].length() <= to) {
      @share_page(@pages[start / page_size], index, to)
    } else {
      scratch.grow_to(min(length, page_size), 0)
      @copy_part(start, index, from, edit scratch[..to - from])
    }
  })
}

// Replaces a page with the first `length` bytes of another, and then zeros.
fn Device.share_page(edit self, source: Page, index: Int, length: Int) {
  if source.length() > 0 { @frames.share(source.frame()) }
  @shorten(index, 0)
  @pages[index] = Page.new(source.frame(), min(source.length(), length))
}

// Copies from an address into part of a page, by way of a buffer as long as that part.
fn Device.copy_part(edit self, start: Size, index: Int, from: Int, edit bytes: [u8]) {
  each_page(start, start + bytes.size, (source, first, last) => {
    at = source * page_size + first - start
    @read_part(@pages[source], first, edit bytes[at..at + last - first])
  })

  @write_part(index, from, bytes)
}

// Sets the bytes from `start` to `end` to zero.
pub fn Device.clear(edit self, start: Size, end: Size) {
  each_page(start, end, (index, from, to) => {
    if to >= @pages[index].length() {
      @shorten(index, from)
    } else {
      @write_part(index, from, zero_page[from..to])
    }
  })
}

const zero_page: List<u8> = List.filled(page_size, 0)

// Gives up the memory of the whole pages in a range, whose bytes nobody is going to read.
pub fn Device.discard(edit self, start: Size, end: Size) {
  for index in start.ceil_div(page_size)..end / page_size { @shorten(index, 0) }
}

// Sets all but the first `length` bytes of a page to zero.
inline fn Device.shorten(edit self, index: Int, length: Int) {
  page = @pages[index]
  if length >= page.length() { return }

  if length == 0 { @frames.release(page.frame()) }
  @pages[index] = Page.new(page.frame(), length)
}
