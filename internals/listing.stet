// Lists the parts of a file that are in shared blocks, and its extents with their counts.

part of file

// Returns the ranges of the file's blocks before `end` that are shared, in order. No two meet.
pub fn File.shared_spans(self, space: Space, end: Size) -> List<Span> {
  claim are_within(result, 0, end) and are_separated(result)
  claim every block in 0..end { covers(result, block) == (space.count(@map.at(block)) > 1) }

  stored = @map.stored_extents(end)
  known = shared_in_overlaps(stored, space)
  var spans = List<Span>()
  for at, extent in stored {
    invariant are_within(spans, 0, end_before(stored, at)) and are_separated(spans)
    invariant every block in 0..end_before(stored, at) {
      covers(spans, block) == (space.count(@map.at(block)) > 1)
    }

    space.prefetch_after(stored, at)
    add_shared(edit spans, space, known, extent.blocks, extent.position)
  }

  spans
}

// Says if there's a gap after each of some spans.
pub spec fn are_separated(spans: [Span]) -> Bool {
  every i in 1..spans.size { spans[i - 1].end < spans[i].start }
}

spec fn are_shared(spans: [Span], space: Space) -> Bool {
  every block: Int { not covers(spans, block) or space.count(block) > 1 }
}

// Returns the shared blocks that several long extents point to. They're looked up just once, or
// else a file with many extents over the same many runs would take time for each pair of them.
fn shared_in_overlaps(stored: [Stored], space: Space) -> List<Span> {
  claim are_shared(result, space)

  overlaps = coverage(stored.filter(extent => is_long(extent.blocks)))
  var shared = List<Span>()
  for at, run in overlaps {
    invariant are_within(shared, 0, if at == 0 { 0 } else { overlaps[at - 1].end })

    if run.count > 1 { add_shared(edit shared, space, [], run.span(), run.start) }
  }

  shared
}

// Adds the shared parts of some blocks to a list of spans, where the first block is numbered
// `first`. Those in `known` are already known to be shared.
inline fn add_shared(
  edit spans: List<Span>,
  space: Space,
  known: [Span],
  blocks: Span,
  first: Size,
) {
  proved require are_within(spans, 0, first) and first + blocks.end - blocks.start <= block_limit
  proved require are_separated(spans) and are_shared(known, space)
  claim are_within(spans, 0, first + blocks.end - blocks.start) and are_separated(spans)
  claim every block: Int {
    location = blocks.start + block - first
    covers(spans, block)
      == (covers(old spans, block) or (blocks.has(location) and space.count(location) > 1))
  }

  shift = first - blocks.start
  var from = blocks.start
  while from < blocks.end {
    invariant every block: Int {
      covers(spans, block)
        == (covers(old spans, block)
          or (first <= block < from + shift and space.count(block - shift) > 1))
    }

    decreases blocks.end - from

    (is_shared, to) = if item_around(known, from) is some(span) {
      (true, min(span.end, blocks.end))
    } else {
      run = space.run_from(from, blocks.end)
      (run.count > 1, run.end)
    }

    if is_shared {
      add_span(edit spans, Span { start: from + shift, end: to + shift })
    }

    from = to
  }
}

// Visits the extents before block `end`, cut wherever the count of their blocks changes, along with
// that count. A hole's is 0.
pub inline fn File.each_counted(self, space: Space, end: Size, visit: fn(BlockExtent, Int)) {
  for extent in @map.extents(0, end) {
    var from = extent.start
    while from < extent.end {
      run = counted_run(space, extent, from)
      location: Location? = if extent.location is some(first) {
        first + from - extent.start
      } else {
        none
      }

      visit(BlockExtent { start: from, end: run.end, location }, run.count)
      from = run.end
    }
  }
}
