// Checks the ranges of bytes that callers give, and works out those that they get back.

part of clones

data Position { offset: Size, file_size: Size }

fn range_refusal(from: Position, to: Position, length: Size, block_size: Positive) -> Refusal? {
  spec is_aligned = from.offset % block_size == 0 and to.offset % block_size == 0
  spec fits = from.offset + length <= from.file_size and to.offset + length <= promised_file_size
  spec ends_both = from.offset + length == from.file_size and to.offset + length >= to.file_size

  claim (result is none) == (is_aligned and fits and (length % block_size == 0 or ends_both))

  // Sharing whole blocks never gives away a byte after the range, or overwrites one.
  claim if result is none {
    every extra in length..length.round_up(block_size) {
      from.offset + extra >= from.file_size and to.offset + extra >= to.file_size
    }
  }

  if from.offset % block_size != 0 or to.offset % block_size != 0 { return :unaligned }
  if length > from.file_size - from.offset { return :past_end }
  if length > largest_file - to.offset { return :file_too_large }
  if length % block_size == 0 { return none }

  has_bytes_after = from.file_size - from.offset > length or to.file_size - to.offset > length
  if has_bytes_after { :unaligned } else { none }
}

fn bytes_available(size: Size, offset: Size, wanted: Size) -> Size {
  if offset >= size { 0 } else { min(wanted, size - offset) }
}

// Returns the bytes that a file of this size has in some spans of its blocks.
fn byte_ranges(spans: [Span], block_size: Positive, size: Size) -> List<Range> {
  proved require are_separated(spans)
    and every span in spans { span.end <= size.ceil_div(block_size) }
  claim have_gaps(result) and every offset: Int {
    includes(result, offset) == (offset < size and covers(spans, block_of(offset, block_size)))
  }

  spans.map(span => byte_range(span, block_size, size))
}

fn byte_range(span: Span, block_size: Positive, size: Size) -> Range {
  proved require span.end <= size.ceil_div(block_size)
  claim result.offset == span.start * block_size and result.length > 0
  claim result.end() <= span.end * block_size
  claim every offset: Int {
    result.has(offset) == (offset < size and span.has(block_of(offset, block_size)))
  }

  offset = span.start * block_size
  Range { offset, length: min(span.end * block_size, size) - offset }
}
