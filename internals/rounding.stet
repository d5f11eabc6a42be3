// Chooses the blocks that a write replaces with new ones.

part of file

// The number of references to one of the file's blocks. A hole's is 0.
pub spec fn File.owners(self, storage: Storage, block: Int) -> Int {
  if 0 <= block < block_limit { storage.count(@map.at(block)) } else { 0 }
}

// Returns the blocks that a write replaces with new ones. Those are the shared blocks that it
// covers and perhaps the holes, and if there's room, the other shared blocks of each unit where it
// covers one.
fn File.spans_to_replace(
  self,
  storage: Storage,
  start: Offset,
  end: Offset,
  with_holes: Bool,
) -> List<Span> {
  spec written = (end - 1) / storage.block_size + 1 - start / storage.block_size

  proved require start < end <= blocks_in_largest(storage.block_size) * storage.block_size
  claim @are_replaceable(storage, result, with_holes) and every offset in start..end {
    block = block_of(offset, storage.block_size)
    covers(result, block) or not @needs_block(storage, block, with_holes)
  }

  claim blocks_among(result) <= max(storage.space.free_blocks(), written)
  claim if @is_private(storage, start, end) { result.is_empty() }
  claim with_holes or result.is_empty() or @has_shared_block(storage, start, end)

  block_size = storage.block_size
  (first, last) = (start / block_size, end.ceil_div(block_size))
  limit = blocks_in_largest(block_size)
  prove first < last <= limit and last == (end - 1) / block_size + 1
  prove every offset in start..end { first <= block_of(offset, block_size) < last }

  var needed = List<Span>()
  shared = @add_spans(edit needed, storage, first, last, with_holes)
  proof blocks_within(needed, first, last)
  prove if @is_private(storage, start, end) {
    every block in first..last { @owners(storage, block) == 1 }
  } by {
    every_block_is_written(self, storage, start, end)
  }

  prove if needed.first() is some(span) { covers(needed, span.start) }
  units = round_outward(shared else return needed, storage.copy_blocks, limit)
  if units.start >= first and units.end <= last { return needed }

  var rounded = List<Span>()
  _ = @add_spans(edit rounded, storage, min(units.start, first), first, with_holes: false)
  add_all(edit rounded, needed, first, last)
  _ = @add_spans(edit rounded, storage, last, max(units.end, last), with_holes: false)

  if total_blocks(rounded) <= storage.space.free_blocks() { rounded } else { needed }
}

inline fn blocks_in_largest(block_size: Positive) -> Size {
  claim largest_file <= result * block_size < largest_file + block_size

  largest_file.ceil_div(block_size)
}

// Says if one of the file's blocks is shared, or is a hole that's to be filled.
spec fn File.needs_block(self, storage: Storage, block: Int, with_holes: Bool) -> Bool {
  @owners(storage, block) > 1 or (@owners(storage, block) != 1 and with_holes)
}

spec fn File.are_replaceable(self, storage: Storage, spans: [Span], with_holes: Bool) -> Bool {
  are_ordered(spans)
    and (every span in spans { span.end <= blocks_in_largest(storage.block_size) })
    and every block: Int {
      not covers(spans, block) or @needs_block(storage, block, with_holes)
    }
}

// Says if a range of bytes reaches into a shared block.
spec fn File.has_shared_block(self, storage: Storage, start: Int, end: Int) -> Bool {
  any block in start / storage.block_size..end.ceil_div(storage.block_size) {
    @owners(storage, block) > 1
  }
}

// Returns the fewest whole units that cover a span. The last of them is cut off at `limit`.
fn round_outward(span: Span, unit: Positive, limit: Size) -> Span {
  require span.end <= limit
  claim result.start % unit == 0 and (result.end % unit == 0 or result.end == limit)
  claim 0 <= span.start - result.start < unit and 0 <= result.end - span.end < unit
  claim result.end <= limit

  Span { start: span.start / unit * unit, end: min(span.end.round_up(unit), limit) }
}

// Adds the shared blocks from `start` to `end` to some spans, and perhaps the holes. Returns the
// range from the first of those shared blocks to the last.
fn File.add_spans(
  self,
  edit spans: List<Span>,
  storage: Storage,
  start: Size,
  end: Size,
  with_holes: Bool,
) -> Span? {
  proved require start <= end and are_within(spans, 0, start)
  claim are_within(spans, if (old spans).is_empty() { start } else { 0 }, end)
  claim @has_added(storage, spans, old spans, start, end, with_holes)
  claim if result is some(span) {
    start <= span.start < span.end <= end and @owners(storage, span.start) > 1
  }

  var shared: Span? = none
  for extent in @map.extents(start, end) {
    invariant _rest.is_within(@map, start, end)
    invariant are_within(spans, if (old spans).is_empty() { start } else { 0 }, _rest.from)
    invariant @has_added(storage, spans, old spans, start, _rest.from, with_holes)
    invariant if shared is some(span) {
      start <= span.start < span.end <= _rest.from and @owners(storage, span.start) > 1
    }

    var from = extent.start
    while from < extent.end {
      invariant if shared is some(span) {
        start <= span.start < span.end <= from and @owners(storage, span.start) > 1
      }

      decreases extent.end - from

      run = counted_run(storage.space, extent, from)
      if run.count > 1 {
        shared = Span { start: shared?.start else from, end: run.end }
      }

      if run.count > 1 or (run.count != 1 and with_holes) { add_span(edit spans, run.span()) }

      from = run.end
    }
  }

  shared
}

spec fn are_within(spans: [Span], start: Int, end: Int) -> Bool {
  are_ordered(spans) and every span in spans { start <= span.start and span.end <= end }
}

spec fn File.has_added(
  self,
  storage: Storage,
  spans: [Span],
  before: [Span],
  start: Int,
  end: Int,
  with_holes: Bool,
) -> Bool {
  every block: Int {
    covers(spans, block)
      == (covers(before, block)
        or (start <= block < end and @needs_block(storage, block, with_holes)))
  }
}

// Returns the blocks of an extent from `start` that have the same count.
inline fn counted_run(space: Space, extent: BlockExtent, start: Size) -> Run {
  require extent.start <= start < extent.end
  claim result.start == start and result.end <= extent.end
  claim every block in start..result.end { space.count(extent.at(block)) == result.count }

  location = extent.location else return Run { start, end: extent.end, count: 0 }
  shift = location - extent.start
  run = space.run_from(start + shift, extent.end + shift)
  Run { start, end: run.end - shift, count: run.count }
}

inline fn add_all(edit spans: List<Span>, later: [Span], _start: Size, _end: Size) {
  proved require _start <= _end and are_within(spans, 0, _start) and are_within(later, _start, _end)
  claim are_within(spans, 0, _end)
  claim every block: Int {
    covers(spans, block) == (covers(old spans, block) or covers(later, block))
  }

  for span in later { add_span(edit spans, span) }
}

proof fn blocks_within(spans: [Span], start: Int, end: Int) {
  require start <= end and are_within(spans, start, end)
  claim blocks_among(spans) <= end - start

  if spans.last() is some(last) { blocks_within(spans[..spans.size - 1], start, last.start) }
}

proof fn every_block_is_written(file: File, storage: Storage, start: Offset, end: Offset) {
  spec size = storage.block_size

  require start < end and file.is_private(storage, start, end)

  claim every block in start / size..(end - 1) / size + 1 { file.owners(storage, block) == 1 }

  prove every block in start / size..(end - 1) / size + 1 { file.owners(storage, block) == 1 } by {
    prove start <= max(start, block * size) < end
      and block_of(max(start, block * size), size) == block
  }
}
