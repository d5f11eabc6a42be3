// Plain ranges of blocks, and lists of anything that has such a range.

// The blocks from `start` up to but not including `end`, of a file or of the volume.
pub data Span { start: Size, end: Size } where start < end

// A span, or something that also says more about its blocks.
pub trait Spanned { span(self) -> Span }

pub Span is Spanned {
  inline fn span(self) -> Span { self }
}

pub spec fn Spanned.has(self, block: Int) -> Bool { @span().start <= block < @span().end }

// Says if some items are in order, and none overlaps another.
pub spec fn are_ordered<T: Spanned>(items: [T]) -> Bool {
  every j in 0..items.size {
    every i in 0..j { items[i].span().end <= items[j].span().start }
  }
}

pub spec fn covers<T: Spanned>(items: [T], block: Int) -> Bool {
  any item in items { item.has(block) }
}

// Returns the item that a block is in, of some that are in order.
pub inline fn item_around<T: Spanned + Plain>(items: [T], block: Size) -> T? {
  item = try items.get(items.partition_point(earlier => earlier.span().end <= block))
  if item.span().start <= block { item } else { none }
}

pub spec fn blocks_among<T: Spanned>(items: [T]) -> Int {
  items.sum(item => item.span().end - item.span().start)
}

pub fn total_blocks<T: Spanned>(items: [T]) -> Int {
  proved require are_ordered(items)
  claim result == blocks_among(items)

  var total = 0
  for done, item in items {
    invariant total == blocks_among(items[..done])
    invariant 0 <= total <= if done == 0 { 0 } else { items[done - 1].span().end }

    total += item.span().end - item.span().start
  }

  total
}

// Items that don't overlap have each of their blocks once.
pub proof fn counting_blocks<T: Spanned>(items: [T], end: Int) {
  require are_ordered(items) and end >= 0 and every item in items { item.span().end <= end }
  claim blocks_among(items) == range_list(0, end).count(block => covers(items, block))

  if items.last() is some(item) {
    (earlier, last) = (items[..items.size - 1], item.span())
    counting_blocks(earlier, last.start)
    range_list_join(0, last.start, last.end)
    range_list_join(0, last.end, end)
    count_same(
      range_list(0, last.start),
      block => covers(items, block),
      block => covers(earlier, block),
    )
  }
}

// Adds a span to the end of a list, and joins it to the last one if the two meet.
pub inline fn add_span(edit spans: List<Span>, added: Span) {
  proved require are_ordered(spans)
  proved require every span in spans { span.end <= added.start }
  claim are_ordered(spans) and every span in spans { span.end <= added.end }
  claim every span in spans { span.start >= ((old spans).first()?.start else added.start) }
  claim every block: Int {
    covers(spans, block) == (covers(old spans, block) or added.has(block))
  }

  if edit spans.last() is some(last) and last.end == added.start {
    last.end = added.end
  } else {
    spans.push(added)
  }
}
