// Works out where each block of some files goes when they share their equal blocks again.

import ./batch { adjust_each }
import ./contents { Keepers }
import ./file_map { Extent, FileMap, Location, location_limit }
import ./file_table { FileId, FileTable }
import ./run_tree { RunTree }
import ./runs { Run, run_around }
import ./storage { Storage }
import ./usage { exclusive_blocks, stored_ranges, summed }

pub type Plan {
  // This maps the volume's blocks, as a file's map does the file's: each of the listed files'
  // blocks goes to the one that's kept in its place, or to a hole. Blocks that move together are
  // one extent, so following it takes time for runs.
  destinations: FileMap,

  // The listed files' references as they are now.
  references: List<Run>,

  // The number of blocks that following it frees.
  pub readonly freed: Size,
}

pub fn Plan.new(files: FileTable, listed: [FileId], storage: Storage) -> Plan {
  ranges = stored_ranges(files, listed)
  references = summed(ranges)
  exclusive = exclusive_blocks(references, storage.space)

  // The first of some equal blocks is kept, so those that can't be freed go before the others.
  var blocks = different_blocks(ranges)
  blocks.sort_by_int(block => Int(run_around(exclusive, block) is not none))

  destinations = destinations_of(blocks, storage)
  Plan { destinations, references, freed: count_moved(destinations, exclusive) }
}

// Moves the files that the plan was made for.
pub fn Plan.follow(self, edit files: FileTable, listed: [FileId], edit storage: Storage) {
  for id in listed {
    edit file = files.get(id) else panic("a listed file exists")
    file.redirect(@destinations)
  }

  // The counts change once for all the files, or else each clone would go through the runs that
  // they share. The gains come first, so a block that's kept is never freed.
  adjust_each(edit storage, summed(stored_ranges(files, listed)), :gain)
  adjust_each(edit storage, @references, :loss)
}

// Returns the blocks of some ranges in their order, each at its first place only. Those that have
// been seen are passed over a run at a time.
fn different_blocks(ranges: [Run]) -> List<Location> {
  var blocks = List<Location>(), seen = RunTree.new(location_limit, 0)
  for range in ranges {
    var from = range.start
    while from < range.end {
      run = seen.run_from(from, range.end)
      if run.value == 0 {
        for block in run.start..run.end { blocks.push(block) }
        seen.update([Run { ..run, value: 1 }])
      }

      from = run.end
    }
  }

  blocks
}

fn destinations_of(blocks: [Location], storage: Storage) -> FileMap {
  var keepers = Keepers.new(), destinations = FileMap.new()
  for block in blocks {
    location = keepers.keeper_for(storage, block)
    destinations.replace([Extent { start: block, end: block + 1, location }])
  }

  destinations
}

// Counts the blocks of some runs that aren't their own destinations.
fn count_moved(destinations: FileMap, runs: [Run]) -> Size {
  var moved: Size = 0
  for run in runs {
    for extent in destinations.extents(run.start, run.end) {
      if extent.location != extent.start { moved += extent.end - extent.start }
    }
  }

  moved
}
