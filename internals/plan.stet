// Works out where each block of some files goes when they share their equal blocks again.

part proofs/plan

import ./batch { adjust_each }
import ./contents { Keepers }
import ./file { are_final, redirected_references, stays }
import ./file_map { BlockExtent, FileMap, Location }
import ./file_table { FileId, FileTable, dividing_references }
import ./limits { block_limit, location_limit }
import ./run_tree { KnownNodes, RunTree, Segment }
import ./runs { Run, summed }
import ./space { free_blocks_have_no_references }
import ./spans { Span, are_ordered, covers, item_around }
import ./storage { Storage }
import ./usage { Holdings, are_counted, are_references_from, blocks_on_volume, stored_ranges }

pub type Plan {
  // This maps the volume's blocks, as a file's map does the file's: each of the listed files'
  // blocks goes to the one that's kept in its place, or to a hole. Blocks that move together are
  // one extent, so following it takes time for runs.
  pub readonly destinations: FileMap,

  // The listed files' references as they are now.
  references: List<Run>,

  // The number of blocks that following it frees.
  pub readonly freed: Size,
}
  claim are_final(@destinations)

// Says if the blocks that stay are all different, and none is all zeros.
pub spec fn keeps_no_repeats(destinations: FileMap, storage: Storage) -> Bool {
  every block: Int, other: Int {
    if stays(destinations, block)
        and other != block
        and (other == -1 or stays(destinations, other)) {
      storage.contents(block) != storage.contents(other)
    }
  }
}

pub spec fn Plan.is_for(self, files: FileTable, listed: [FileId], storage: Storage) -> Bool {
  are_references_from(@references, files, listed)
    and keeps_no_repeats(@destinations, storage)
    and (every block: Int {
      if files.references_from(listed, block) > 0 {
        storage.contents(@destinations.at(block)) == storage.contents(block)
      }
    })
    and @freed == range_list(0, storage.space.block_count)
      .count(block => frees(@destinations, files, listed, block))
}

spec fn frees(destinations: FileMap, files: FileTable, listed: [FileId], block: Int) -> Bool {
  0 < files.references(block) == files.references_from(listed, block)
    and not stays(destinations, block)
}

pub fn Plan.new(files: FileTable, listed: [FileId], storage: Storage) -> Plan {
  proved require are_counted(files, storage) and files.has_each_once(listed)
  claim result.is_for(files, listed, storage)

  Holdings { ranges, references, exclusive } = Holdings.of(files, listed, storage)

  // The first of some equal blocks is kept, so those that can't be freed go before the others.
  var blocks = different_blocks(ranges)
  blocks.sort_by_int(block => Int(item_around(exclusive, block) is not none))

  destinations = destinations_of(blocks, storage)
  freed = moved_blocks(destinations, exclusive)
  prove every block: Int {
    covers(freed, block) == frees(destinations, files, listed, block)
  }

  Plan { destinations, references, freed: blocks_on_volume(freed, storage) }
}

// Moves the files that the plan was made for.
pub fn Plan.follow(
  self,
  edit files: FileTable,
  listed: [FileId],
  edit storage: Storage,
  edit known: KnownNodes,
) {
  proved require are_counted(files, storage) and files.has_each_once(listed)
  proved require @is_for(files, listed, storage)
  claim are_counted(files, storage) and storage.keeps_blocks_of(old storage)
  claim are_redirected(files, old files, listed, @destinations) and files.remembers(old files)
  claim storage.space.free_blocks() == (old storage).space.free_blocks() + @freed

  for done, id in listed {
    invariant are_redirected(files, old files, listed[..done], @destinations)
    invariant files.remembers(old files) and every block: Int {
      files.references_outside(listed, block) == (old files).references_outside(listed, block)
    }

    edit file = files.get(id) else panic("a listed file exists")
    file.redirect(@destinations, edit known)
  }

  known.limit_to(storage.space.used_blocks())

  // The counts change once for all the files, or else each clone would go through the runs that
  // they share. The gains come first, so a block that's kept is never freed.
  adjust_each(edit storage, summed(stored_ranges(files, listed)), :gain)
  adjust_each(edit storage, @references, :loss)

  prove every block: Int { storage.count(block) == files.references(block) } by {
    dividing_references(old files, listed, block)
    dividing_references(files, listed, block)
  }

  proof freeing(@destinations, old files, old storage, files, storage, listed)
}

// Says if the listed files have gone to their destinations, and the others are just as they were.
pub spec fn are_redirected(
  now: FileTable,
  was: FileTable,
  listed: [FileId],
  destinations: FileMap,
) -> Bool {
  every id: FileId {
    if listed.has(id) {
      now.get(id) is some(later)
        and was.get(id) is some(earlier)
        and later.is_redirected(earlier, destinations)
    } else {
      identical(now.get(id), was.get(id))
    }
  }
}

// The numbers that a tree gives the blocks that have been gone through, and the others.
const already_seen = 1
const not_yet_seen = 0

// Returns the blocks of some ranges in their order, each at its first place only. Those that have
// been seen are passed over a run at a time.
fn different_blocks(ranges: [Run]) -> List<Location> {
  proved require every block: Int { not covers(ranges, block) or block < location_limit }
  claim every block: Location { result.has(block) == covers(ranges, block) }

  var blocks = List<Location>(), seen = RunTree.new(location_limit, not_yet_seen)
  for done, range in ranges {
    invariant are_seen(seen, blocks)

    prove covers(ranges, range.end - 1)
    var from = range.start
    while from < range.end {
      invariant every block: Location {
        blocks.has(block) == (covers(ranges[..done], block) or range.start <= block < from)
      }

      decreases range.end - from

      segment = seen.segment_from(from, range.end)
      if segment.value == not_yet_seen {
        spec before = blocks
        for block in segment.start..segment.end {
          invariant every other: Location {
            blocks.has(other) == (before.has(other) or segment.start <= other < block)
          }

          blocks.push(block)
        }

        seen.update([Segment { ..segment, value: already_seen }])
      }

      from = segment.end
    }
  }

  blocks
}

spec fn are_seen(seen: RunTree, blocks: [Location]) -> Bool {
  seen.size == location_limit
    and every block: Location { seen.at(block) == not_yet_seen or blocks.has(block) }
}

fn destinations_of(blocks: [Location], storage: Storage) -> FileMap {
  proved require every block in blocks { storage.count(block) > 0 }
  claim are_destinations_of(result, blocks, storage)

  var keepers = Keepers.new(), destinations = FileMap.new()
  for done, block in blocks {
    invariant are_destinations_of(destinations, blocks[..done], storage)
      and keepers.is_valid(storage)
    invariant every kept: Location { keepers.has(storage, kept) == stays(destinations, kept) }

    location = keepers.keeper_for(storage, block)
    prove if stays(destinations, block) { location == block }
    spec before = destinations
    destinations.replace([BlockExtent { start: block, end: block + 1, location }])
    prove every other in 0..block_limit {
      destinations.at(other) == if other == block { location else -1 } else { before.at(other) }
    }
  }

  destinations
}

spec fn are_destinations_of(destinations: FileMap, blocks: [Location], storage: Storage) -> Bool {
  are_final(destinations) and keeps_no_repeats(destinations, storage) and every block in blocks {
    storage.contents(destinations.at(block)) == storage.contents(block)
  }
}

// Returns the blocks of some spans that aren't their own destinations.
fn moved_blocks(destinations: FileMap, spans: [Span]) -> List<Span> {
  proved require destinations.is_valid() and are_ordered(spans)
  claim are_ordered(result) and every block: Int {
    covers(result, block) == (covers(spans, block) and not stays(destinations, block))
  }

  var moved = List<Span>()
  for done, span in spans {
    invariant have_moved(
      moved,
      destinations,
      spans,
      if done == 0 { 0 } else { spans[done - 1].end },
    )

    for extent in destinations.extents(span.start, span.end) {
      invariant _rest.is_within(destinations, span.start, span.end)
      invariant have_moved(moved, destinations, spans, _rest.from)

      if extent.location != extent.start {
        moved.push(Span { start: extent.start, end: extent.end })
      }
    }
  }

  moved
}

spec fn have_moved(moved: [Span], destinations: FileMap, spans: [Span], end: Int) -> Bool {
  are_ordered(moved) and (every span in moved { span.end <= end }) and every block: Int {
    covers(moved, block)
      == (block < end and covers(spans, block) and not stays(destinations, block))
  }
}
