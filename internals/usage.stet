// Finds the blocks that a list of files points to, and those of them that no other file does.

import ./file_table { FileId, FileTable, dividing_references }
import ./runs { Run, plus, summed, times_covered, total_at }
import ./space { Space }
import ./spans { Span, Spanned, are_ordered, counting_blocks, covers, total_blocks }
import ./storage { Storage }

pub data Holdings {
  // What `stored_ranges` returns, which is in the files' order.
  ranges: List<Run>,

  // The same references, summed and in the volume's order.
  references: List<Run>,

  // The blocks that have no other references.
  exclusive: List<Span>,
}

pub fn Holdings.of(files: FileTable, listed: [FileId], storage: Storage) -> Holdings {
  proved require are_counted(files, storage) and files.has_each_once(listed)
  claim are_references_from(result.references, files, listed)
  claim are_ordered(result.references) and are_ordered(result.exclusive)
  claim every block: Int {
    held = files.references_from(listed, block)
    held <= storage.count(block)
      and covers(result.ranges, block) == (held > 0)
      and covers(result.references, block) == (held > 0)
      and covers(result.exclusive, block) == (0 < held == storage.count(block))
  }

  ranges = stored_ranges(files, listed)
  references = summed(ranges)
  exclusive = exclusive_blocks(references, storage.space)
  prove every block: Int {
    covers(ranges, block) == (files.references_from(listed, block) > 0)
      and files.references_from(listed, block) <= storage.count(block)
  } by {
    dividing_references(files, listed, block)
  }

  Holdings { ranges, references, exclusive }
}

// Counts the volume's blocks that some items cover, all of which are in use.
pub fn blocks_on_volume(items: [any Spanned], _storage: Storage) -> Int {
  proved require are_ordered(items)
    and every block: Int { not covers(items, block) or _storage.count(block) > 0 }

  claim result == range_list(0, _storage.space.block_count).count(block => covers(items, block))

  prove every item in items { item.span().end <= _storage.space.block_count } by {
    prove covers(items, item.span().end - 1)
  }

  proof counting_blocks(items, _storage.space.block_count)
  total_blocks(items)
}

// Says if each block's count is the number of the files' references to it.
pub spec fn are_counted(files: FileTable, storage: Storage) -> Bool {
  every block: Int { storage.count(block) == files.references(block) }
}

// Says if some runs add up to the references that a list of files makes.
pub spec fn are_references_from(runs: [Run], files: FileTable, listed: [FileId]) -> Bool {
  (every run in runs { run.count > 0 }) and every block: Int {
    total_at(runs, block) == files.references_from(listed, block)
  }
}

// Returns the ranges of blocks that some files' extents point to, in the order that they first do.
// A range's count is how often they do, so the list is short even for many clones of one file.
pub fn stored_ranges(files: FileTable, listed: [FileId]) -> List<Run> {
  claim are_references_from(result, files, listed)

  var ranges = List<Run>(), places = Map<(Size, Size), Size>()
  for done, id in listed {
    invariant are_places(places, ranges) and are_references_from(ranges, files, listed[..done])

    file = files.get(id) else panic("a listed file exists")
    spans = file.blocks()
    for at, span in spans {
      invariant are_places(places, ranges) and every range in ranges { range.count > 0 }
      invariant every block: Int {
        total_at(ranges, block)
          == files.references_from(listed[..done], block) + times_covered(spans[..at], block)
      }

      if places.get((span.start, span.end)) is some(place) {
        ranges[place].count = plus(ranges[place].count, 1)
      } else {
        places[(span.start, span.end)] = ranges.size
        ranges.push(Run { start: span.start, end: span.end, count: 1 })
      }
    }
  }

  ranges
}

spec fn are_places(places: Map<(Size, Size), Size>, ranges: [Run]) -> Bool {
  every bounds, place in places {
    place < ranges.size and ranges[place].start == bounds.0 and ranges[place].end == bounds.1
  }
}

// Returns the blocks that have no references but these, in order.
fn exclusive_blocks(references: [Run], space: Space) -> List<Span> {
  proved require are_ordered(references)
  claim are_ordered(result) and every block: Int {
    covers(result, block) == is_exclusive(references, space, block)
  }

  var exclusive = List<Span>()
  for done, blocks in references {
    spec reached = if done == 0 { 0 } else { Int(references[done - 1].end) }

    invariant are_exclusive_before(exclusive, references, space, reached)

    var from = blocks.start
    while from < blocks.end {
      invariant are_exclusive_before(exclusive, references, space, from)
      decreases blocks.end - from

      run = space.run_from(from, blocks.end)
      if run.count == blocks.count { exclusive.push(run.span()) }
      from = run.end
    }
  }

  exclusive
}

spec fn is_exclusive(references: [Run], space: Space, block: Int) -> Bool {
  covers(references, block) and space.count(block) == total_at(references, block)
}

spec fn are_exclusive_before(spans: [Span], references: [Run], space: Space, end: Int) -> Bool {
  are_ordered(spans) and (every span in spans { span.end <= end }) and every block: Int {
    covers(spans, block) == (block < end and is_exclusive(references, space, block))
  }
}
