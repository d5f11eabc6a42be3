// Finds the blocks that a list of files points to, and those of them that no other file does.

import ./file_table { FileId, FileTable }
import ./runs { Run, plus, times_covered, total_at }
import ./space { Space }
import ./spans { Span, are_ordered, covers }

// Says if some runs add up to the references that a list of files makes.
pub spec fn are_references_from(runs: [Run], files: FileTable, listed: [FileId]) -> Bool {
  (every run in runs { run.count > 0 }) and every block: Int {
    total_at(runs, block) == files.references_from(listed, block)
  }
}

// Returns the ranges of blocks that some files' extents point to, in the order that they first do.
// A range's count is how often they do, so the list is short even for many clones of one file.
pub fn stored_ranges(files: FileTable, listed: [FileId]) -> List<Run> {
  claim are_references_from(result, files, listed)

  var ranges = List<Run>(), places = Map<(Size, Size), Size>()
  for done, id in listed {
    invariant are_places(places, ranges) and are_references_from(ranges, files, listed[..done])

    file = files.get(id) else panic("a listed file exists")
    spans = file.blocks()
    for at, span in spans {
      invariant are_places(places, ranges) and every range in ranges { range.count > 0 }
      invariant every block: Int {
        total_at(ranges, block)
          == files.references_from(listed[..done], block) + times_covered(spans[..at], block)
      }

      if places.get((span.start, span.end)) is some(place) {
        ranges[place].count = plus(ranges[place].count, 1)
      } else {
        places[(span.start, span.end)] = ranges.size
        ranges.push(Run { start: span.start, end: span.end, count: 1 })
      }
    }
  }

  ranges
}

spec fn are_places(places: Map<(Size, Size), Size>, ranges: [Run]) -> Bool {
  every bounds, place in places {
    place < ranges.size and ranges[place].start == bounds.0 and ranges[place].end == bounds.1
  }
}

// Returns the blocks that have no references but these, in order.
pub fn exclusive_blocks(references: [Run], space: Space) -> List<Span> {
  proved require are_ordered(references)
  claim are_ordered(result) and every block: Int {
    covers(result, block) == is_exclusive(references, space, block)
  }

  var exclusive = List<Span>()
  for done, blocks in references {
    spec reached = if done == 0 { 0 } else { Int(references[done - 1].end) }

    invariant are_exclusive_before(exclusive, references, space, reached)

    var from = blocks.start
    while from < blocks.end {
      invariant are_exclusive_before(exclusive, references, space, from)
      decreases blocks.end - from

      run = space.run_from(from, blocks.end)
      if run.count == blocks.count { exclusive.push(run.span()) }
      from = run.end
    }
  }

  exclusive
}

pub spec fn is_exclusive(references: [Run], space: Space, block: Int) -> Bool {
  covers(references, block) and space.count(block) == total_at(references, block)
}

spec fn are_exclusive_before(spans: [Span], references: [Run], space: Space, end: Int) -> Bool {
  are_ordered(spans) and (every span in spans { span.end <= end }) and every block: Int {
    covers(spans, block) == (block < end and is_exclusive(references, space, block))
  }
}
