// The references that a file's map makes to the volume's blocks: how to list them, and for proofs,
// how many there are.

import ./file_map { BlockExtent, FileMap, are_in_order, is_among }
import ./limits { block_limit }
import ./runs { times_covered }
import ./spans { Span, are_ordered, covers }

// The number of a map's blocks from `start` to `end` that are stored at `target`.
pub spec fn references_in(map: FileMap, target: Int, start: Int, end: Int) -> Int {
  decreases end - start
  claim result >= 0

  if end <= start { return 0 }
  references_in(map, target, start, end - 1) + Int(target >= 0 and map.at(end - 1) == target)
}

pub spec fn references(map: FileMap, target: Int) -> Int {
  references_in(map, target, 0, block_limit)
}

pub spec fn references_over(map: FileMap, target: Int, ranges: [Span]) -> Int {
  ranges.sum(range => references_in(map, target, range.start, range.end))
}

// Returns the volume's blocks that a map points to, each time that it does.
pub inline fn all_blocks(map: FileMap) -> List<Span> {
  proved require map.is_valid()
  claim every target: Int { times_covered(result, target) == references(map, target) }

  blocks_in(map, [Span { start: 0, end: block_limit }])
}

// Returns the volume's blocks that a map points to from some of its ranges.
pub fn blocks_in(map: FileMap, ranges: [Span]) -> List<Span> {
  proved require map.is_valid()
  claim every target: Int {
    times_covered(result, target) == references_over(map, target, ranges)
  }

  var spans = List<Span>()
  for done, range in ranges {
    invariant every target: Int {
      times_covered(spans, target) == references_over(map, target, ranges[..done])
    }

    for extent in map.extents(range.start, range.end) {
      invariant _rest.is_within(map, range.start, range.end)
      invariant every target: Int {
        times_covered(spans, target)
          == references_over(map, target, ranges[..done])
            + references_in(map, target, range.start, _rest.from)
      }

      proof passing_extent(map, range.start, extent)
      if extent.blocks() is some(blocks) { spans.push(blocks) }
    }
  }

  spans
}

pub spec fn references_under(map: FileMap, target: Int, extents: [BlockExtent]) -> Int {
  extents.sum(extent => references_in(map, target, extent.start, extent.end))
}

pub spec fn points_to(extent: BlockExtent, target: Int) -> Bool {
  extent.location is some(first) and first <= target < first + extent.end - extent.start
}

// The number of these extents that point to a block.
pub spec fn pointers(extents: [BlockExtent], target: Int) -> Int {
  extents.count(extent => points_to(extent, target))
}

proof fn splitting(map: FileMap, target: Int, start: Int, middle: Int, end: Int) {
  require start <= middle <= end
  decreases end - middle
  claim references_in(map, target, start, end)
    == references_in(map, target, start, middle) + references_in(map, target, middle, end)

  if middle < end { splitting(map, target, start, middle, end - 1) }
}

pub proof fn same_references(a: FileMap, b: FileMap, target: Int, start: Int, end: Int) {
  require every block in start..end { a.at(block) == b.at(block) }
  decreases end - start
  claim references_in(a, target, start, end) == references_in(b, target, start, end)

  if start < end { same_references(a, b, target, start, end - 1) }
}

// Says what one more of a map's extents adds to those from `start`.
pub proof fn passing_extent(map: FileMap, start: Int, extent: BlockExtent) {
  require start <= extent.start and map.has(extent)
  claim every target: Int {
    references_in(map, target, start, extent.end)
      == references_in(map, target, start, extent.start) + Int(points_to(extent, target))
  }

  prove every target: Int {
    references_in(map, target, start, extent.end)
      == references_in(map, target, start, extent.start) + Int(points_to(extent, target))
  } by {
    splitting(map, target, start, extent.start, extent.end)
    references_of_extent(map, target, extent, extent.end)
  }
}

proof fn references_of_extent(map: FileMap, target: Int, extent: BlockExtent, end: Int) {
  require map.has(extent) and extent.start <= end <= extent.end
  decreases end - extent.start
  claim references_in(map, target, extent.start, end)
    == Int(extent.location is some(first) and first <= target < first + end - extent.start)

  if extent.start < end { references_of_extent(map, target, extent, end - 1) }
}

// Each of a map's blocks is one reference.
pub proof fn are_references(map: FileMap, a: Int, b: Int) {
  require 0 <= a < block_limit and 0 <= b < block_limit and map.at(a) >= 0
  claim references(map, map.at(a)) >= 1 + Int(a != b and map.at(a) == map.at(b))
}

// If two maps only differ in some ranges, their references elsewhere are the same.
pub proof fn same_outside(a: FileMap, b: FileMap, target: Int, ranges: [Span], end: Int) {
  require are_ordered(ranges) and every range in ranges { range.end <= end }
  require every block in 0..end { covers(ranges, block) or a.at(block) == b.at(block) }
  claim references_in(a, target, 0, end) - references_over(a, target, ranges)
    == references_in(b, target, 0, end) - references_over(b, target, ranges)

  if ranges.last() is some(last) {
    earlier = ranges[..ranges.size - 1]
    same_outside(a, b, target, earlier, last.start)
    same_references(a, b, target, last.end, end)
    splitting(a, target, 0, last.start, last.end)
    splitting(b, target, 0, last.start, last.end)
  }
}

// A map loses the references that were under some extents, and gains theirs.
pub proof fn replacing(was: FileMap, now: FileMap, target: Int, extents: [BlockExtent]) {
  require are_in_order(extents) and now.has_replaced(was, extents)
  claim references(now, target)
    == references(was, target) - references_under(was, target, extents) + pointers(extents, target)
  claim references(now, target) >= pointers(extents, target) >= 0

  replacing_until(was, now, target, extents, block_limit)
}

proof fn replacing_until(
  was: FileMap,
  now: FileMap,
  target: Int,
  extents: [BlockExtent],
  end: Int,
) {
  require are_in_order(extents)
    and every extent in extents { extent.end <= end and now.has(extent) }
  require every block in 0..end { is_among(extents, block) or now.at(block) == was.at(block) }
  claim references_in(now, target, 0, end) - pointers(extents, target)
    == references_in(was, target, 0, end) - references_under(was, target, extents)
  claim references_in(now, target, 0, end) >= pointers(extents, target)

  if extents.last() is some(last) {
    earlier = extents[..extents.size - 1]
    replacing_until(was, now, target, earlier, last.start)
    same_references(was, now, target, last.end, end)
    references_of_extent(now, target, last, last.end)
    splitting(was, target, 0, last.start, last.end)
    splitting(now, target, 0, last.start, last.end)
    splitting(was, target, 0, last.end, end)
    splitting(now, target, 0, last.end, end)
  }
}
