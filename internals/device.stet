// The simulated device, which is an array of bytes. It knows nothing of files or blocks.
//
// It's divided into pages, whose bytes are kept in frames. Copying a whole page only points it at
// the same frame, and the two are separated when either is written. So the blocks that a write
// copies for the sake of rounding cost almost no time or memory.

part proofs/device

import ./frames { Frame, Frames, Within, reaches_frame, zero_page }
import ./limits { largest_device }
import ./transfer { Move, Transfer, page_size }

// A page's frame, and how many of its bytes are there. The rest are zeros, so a page of length 0
// has no frame. They share one word, to keep the table of pages small enough for the cache. The
// length is in its lowest bits, and the frame's number is above that. A short frame's number has
// its bits flipped, so that telling the two kinds apart only takes a look at the word's sign.
type Page { bits: Int } where -(1 << 61) <= bits < 1 << 61
  claim @bits & length_mask <= page_size

const length_bits = 13
const length_mask = (1 << length_bits) - 1
const blank = Page { bits: 0 }

fn Page.new(frame: Frame, length: Within) -> Page {
  claim result.frame() == frame and result.length() == length

  match frame {
    :full(page) => Page { bits: (page << length_bits) + length }
    :short(index) => Page { bits: (~index << length_bits) + length }
  }
}

fn Page.frame(self) -> Frame {
  if @bits >= 0 { :full(@bits >> length_bits) } else { :short(~(@bits >> length_bits)) }
}

fn Page.length(self) -> Size { @bits & length_mask }

fn Page.with_length(self, length: Within) -> Page {
  claim result.frame() == @frame() and result.length() == length

  Page { bits: (@bits >> length_bits << length_bits) + length }
}

fn Page.used_frame(self) -> Frame? {
  if @length() > 0 { @frame() } else { none }
}

pub type Device { pages: List<Page>, frames: Frames }
  claim are_users_of(@pages, @frames) and @size() <= largest_device

// Says if each frame's count of users is the number of pages that point to it, and it has room for
// each of their bytes.
spec fn are_users_of(pages: [Page], frames: Frames) -> Bool {
  (every frame: Frame {
    frames.users_of(frame) == pages.count(page => page.used_frame() == frame)
  }) and every page in pages { page.fits(frames) }
}

spec fn Page.fits(self, frames: Frames) -> Bool {
  @length() == 0 or @length() <= frames.room(@frame())
}

spec fn Page.byte(self, frames: Frames, at: Int) -> u8 {
  if at < @length() { frames.byte(@frame(), at) } else { 0 }
}

pub spec fn Device.size(self) -> Int { @pages.size * page_size }

pub spec fn Device.byte(self, address: Int) -> u8 {
  if 0 <= address < @size() {
    @pages[address / page_size].byte(@frames, address % page_size)
  } else {
    0
  }
}

// Says if only the bytes from `start` to `end` differ from an earlier device's.
pub spec fn Device.differs_only_in(self, was: Device, start: Int, end: Int) -> Bool {
  @size() == was.size() and every address: Int {
    start <= address < end or @byte(address) == was.byte(address)
  }
}

pub fn Device.new() -> Device { Device { pages: [], frames: Frames.new() } }

// Adds zeros until the device has at least this many bytes.
pub fn Device.grow_to(edit self, size: Size) {
  require size <= largest_device
  claim @size() >= max(size, (old self).size())
  claim every address: Int { @byte(address) == (old self).byte(address) }

  @pages.grow_to(size.ceil_div(page_size), blank)
}

// Returns the end of an address's page, or `limit` if that comes first.
inline fn page_end(address: Size, limit: Size) -> Size {
  min(address - address % page_size + page_size, limit)
}

// Says if a transfer only has moves to the first `length` bytes of a buffer.
pub spec fn Device.is_reading(self, transfer: Transfer, length: Int) -> Bool {
  @frames.can_make(transfer, length)
}

// The byte that a buffer will have once a transfer is finished.
pub spec fn Device.once_read(self, transfer: Transfer, buffer: [u8], at: Int) -> u8 {
  @frames.once_read(transfer.pending(), buffer, at)
}

// Reads the bytes from `start` to `end` into a buffer, at an offset. Some of them are left to the
// transfer, so they may not be there until `finish_read`.
pub inline fn Device.read(
  self,
  start: Size,
  end: Size,
  edit transfer: Transfer,
  edit buffer: [u8],
  offset: Size,
) {
  proved require start <= end <= @size() and offset + end - start <= buffer.size
  proved require @is_reading(transfer, offset)
  claim @is_reading(transfer, offset + end - start) and buffer.size == old buffer.size
  claim every at in 0..offset + end - start {
    @once_read(transfer, buffer, at)
      == if at < offset {
        @once_read(old transfer, old buffer, at)
      } else {
        @byte(start + at - offset)
      }
  }

  var from = start
  while from < end {
    invariant start <= from <= end and buffer.size == old buffer.size

    to = page_end(from, end)
    page = @pages[from / page_size]
    first = offset + from - start
    if to - from == page_size and page.length() == page_size and page.frame() is :full(source) {
      @frames.read_whole(source, edit transfer, edit buffer, first)
    } else {
      spec before = buffer
      @read_part(from, edit buffer[first..first + to - from])
      proof reads_around(self, transfer, before, buffer, first)
    }

    from = to
  }
}

// Sets part of a buffer to zeros, in the middle of a read.
pub inline fn Device.read_zeros(
  self,
  transfer: Transfer,
  edit buffer: [u8],
  start: Size,
  end: Size,
) {
  require start <= end <= buffer.size
  proved require @is_reading(transfer, start)
  claim @is_reading(transfer, end) and buffer.size == old buffer.size
  claim every at in 0..end {
    @once_read(transfer, buffer, at)
      == if at < start { @once_read(transfer, old buffer, at) } else { 0 }
  }

  buffer[start..end].fill(0)
}

pub inline fn Device.finish_read(self, edit transfer: Transfer, edit buffer: [u8]) {
  proved require @is_reading(transfer, buffer.size)
  claim buffer.size == old buffer.size
  claim every at in 0..buffer.size { buffer[at] == @once_read(old transfer, old buffer, at) }

  @frames.finish_read(edit transfer, edit buffer)
}

// Returns the bytes from `start` to `end`.
pub fn Device.bytes(self, start: Size, end: Size) -> List<u8> {
  proved require start <= end <= @size()
  claim result.size == end - start and every at, byte in result { byte == @byte(start + at) }

  var bytes = List.filled(end - start, u8(0)), transfer = Transfer.new()
  @read(start, end, edit transfer, edit bytes, 0)
  @finish_read(edit transfer, edit bytes)
  bytes
}

// Fills a buffer from one page.
fn Device.read_part(self, start: Size, edit buffer: [u8]) {
  proved require start < @size() and start % page_size + buffer.size <= page_size
  claim buffer.size == old buffer.size
    and every at in 0..buffer.size { buffer[at] == @byte(start + at) }

  (page, from) = (@pages[start / page_size], start % page_size)
  stored = (page.length() - from).clamp(0, buffer.size)
  if stored > 0 { @frames.read(page.frame(), from, edit buffer[..stored]) }
  if stored < buffer.size { buffer[stored..].fill(0) }
}

// Says if these are an earlier device's bytes, with others written over them at `start`.
pub spec fn Device.has_written(self, was: Device, start: Int, bytes: [u8]) -> Bool {
  @size() == was.size() and every address: Int {
    @byte(address)
      == if start <= address < start + bytes.size {
        bytes[address - start]
      } else {
        was.byte(address)
      }
  }
}

pub fn Device.write(edit self, start: Size, bytes: [u8]) {
  require start + bytes.size <= @pages.size * page_size
  claim @has_written(old self, start, bytes)

  head = min(start.round_up(page_size) - start, bytes.size)
  tail = bytes.size - (bytes.size - head) % page_size
  if head > 0 { @write_part(start, bytes[..head]) }
  if head < tail { @write_pages((start + head) / page_size, bytes[head..tail]) }
  if tail < bytes.size { @write_part(start + tail, bytes[tail..]) }
}

inline fn Device.write_pages(edit self, first: Size, bytes: [u8]) {
  proved require bytes.size % page_size == 0 and first + bytes.size / page_size <= @pages.size
  claim @has_written(old self, first * page_size, bytes)

  var transfer = Transfer.new()
  for done in 0..bytes.size / page_size {
    if transfer.is_full() {
      @finish_write(edit transfer, bytes, proof_only(old self), first, done)
    }

    spec before = self
    spec moves = transfer.pending()
    @write_page(first + done, edit transfer, bytes, done * page_size)
    proof wrote_one_more(old self, before, self, moves, transfer.pending(), first, done, bytes)
  }

  @finish_write(edit transfer, bytes, proof_only(old self), first, bytes.size / page_size)
}

inline fn Device.write_page(
  edit self,
  index: Size,
  edit transfer: Transfer,
  bytes: [u8],
  offset: Size,
) {
  proved require index < @pages.size and not transfer.is_full() and offset + page_size <= bytes.size
  claim @has_started_page(
    old self,
    index,
    (old transfer).pending(),
    transfer.pending(),
    bytes,
    offset,
  )

  target = @frames.write_whole(@pages[index].used_frame(), edit transfer, bytes, offset)
  page = Page.new(:full(target), page_size)
  proof replacing_page(@pages, old @frames, @frames, index, page)
  @pages[index] = page
}

inline fn Device.finish_write(
  edit self,
  edit transfer: Transfer,
  bytes: [u8],
  _was: ProofOnly<Device>,
  _first: Size,
  _done: Size,
) {
  proved require @is_writing(_was, transfer.pending(), _first, _done, bytes)
  claim @is_writing(_was, [], _first, _done, bytes)
    and transfer.pending().is_empty()
    and not transfer.is_full()

  @frames.finish_write(edit transfer, bytes)
}

// Writes within one page.
fn Device.write_part(edit self, start: Size, bytes: [u8]) {
  require bytes.size > 0 and start % page_size + bytes.size <= page_size
  proved require start < @size()
  claim @has_written(old self, start, bytes)

  (index, from) = (start / page_size, start % page_size)
  page = @pages[index]
  frame = if page.length() == 0 {
    @frames.add(from, bytes)
  } else {
    @frames.overwrite(page.frame(), page.length(), from, bytes)
  }

  written = Page.new(frame, max(page.length(), from + bytes.size))
  proof replacing_page(@pages, old @frames, @frames, index, written)
  @pages[index] = written
}

// Copies `length` bytes from one address to another.
pub fn Device.copy_bytes(edit self, source: Size, target: Size, length: Size) {
  require max(source, target) + length <= @pages.size * page_size
  proved require source + length <= target or target + length <= source
  claim @differs_only_in(old self, target, target + length)
  claim every address in target..target + length {
    @byte(address) == (old self).byte(source + address - target)
  }

  var scratch = List<u8>(), from = target
  while from < target + length {
    invariant target <= from <= target + length and @differs_only_in(old self, target, from)
    invariant every address in target..from {
      @byte(address) == (old self).byte(source + address - target)
    }

    to = page_end(from, target + length)
    start = source + from - target
    is_aligned = start % page_size == 0 and from % page_size == 0
    if is_aligned and @pages[from / page_size].length() <= to - from {
      @share_page(start / page_size, from / page_size, to - from)
    } else {
      scratch.grow_to(min(length, page_size), 0)
      @copy_part(start, from, edit scratch[..to - from])
    }

    from = to
  }
}

// Replaces a page with the first `length` bytes of another, which cover all that it had.
fn Device.share_page(edit self, source: Size, index: Size, length: Within) {
  proved require source < @pages.size and index < @pages.size and source != index
  proved require length > 0 and @pages[index].length() <= length
  claim @differs_only_in(old self, index * page_size, index * page_size + length)
  claim every address in index * page_size..index * page_size + length {
    @byte(address) == (old self).byte(address + (source - index) * page_size)
  }

  (original, replaced) = (@pages[source], @pages[index])
  page = original.with_length(min(original.length(), length))
  if original.length() > 0 { @frames.share(original.frame()) }
  if replaced.length() > 0 { @frames.release(replaced.frame()) }
  proof replacing_page(@pages, old @frames, @frames, index, page)
  @pages[index] = page
}

// Copies from an address into part of a page, by way of a buffer as long as that part.
fn Device.copy_part(edit self, source: Size, target: Size, edit bytes: [u8]) {
  proved require bytes.size > 0 and target % page_size + bytes.size <= page_size
  proved require max(source, target) + bytes.size <= @size()
  claim @differs_only_in(old self, target, target + bytes.size) and bytes.size == old bytes.size
  claim every address in target..target + bytes.size {
    @byte(address) == (old self).byte(source + address - target)
  }

  head = min(page_size - source % page_size, bytes.size)
  @read_part(source, edit bytes[..head])
  if head < bytes.size { @read_part(source + head, edit bytes[head..]) }
  @write_part(target, bytes)
}

// Sets the bytes from `start` to `end` to zero.
pub inline fn Device.clear(edit self, start: Size, end: Size) {
  require end <= @pages.size * page_size
  claim @differs_only_in(old self, start, end)
    and every address in start..end { @byte(address) == 0 }

  var from = start
  while from < end {
    invariant start <= from <= max(start, end) and @differs_only_in(old self, start, from)

    to = page_end(from, end)
    if from % page_size + to - from >= @pages[from / page_size].length() {
      @shorten(from / page_size, from % page_size)
    } else {
      @write_part(from, zero_page[..to - from])
    }

    from = to
  }
}

// Gives up the memory of the whole pages in a range, whose bytes nobody is going to read.
pub fn Device.discard(edit self, start: Size, end: Size) {
  require end <= @pages.size * page_size
  claim @differs_only_in(old self, start, end)

  for index in start.ceil_div(page_size)..end / page_size { @shorten(index, 0) }
}

// Sets all but the first `length` bytes of a page to zero.
inline fn Device.shorten(edit self, index: Size, length: Within) {
  proved require index < @pages.size
  claim @differs_only_in(
    old self,
    index * page_size + length,
    index * page_size + (old @pages)[index].length(),
  )
  claim every address in index * page_size + length..(index + 1) * page_size { @byte(address) == 0 }

  page = @pages[index]
  if length >= page.length() { return }

  shorter = page.with_length(length)
  if length == 0 { @frames.release(page.frame()) }

  @pages[index] = shorter
}
