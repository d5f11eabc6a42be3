// One file's size and blocks, and how its bytes are read and written.

part clearing, listing, redirecting, rounding, writing, proofs/file

import ./baselines { Baselines }
import ./batch { Batch, Direction, adjust_all, is_long }
import ./file_map { BlockExtent, FileMap, Location, Stored, are_in_order, end_before, is_among }
import ./limits { block_limit, largest_file }
import ./parts {
  Address, Offset, Part, address_in, address_of, fits_device, is_part_of, moving_by_blocks, part_in,
  parts,
}
import ./references {
  all_blocks, are_references, blocks_in, passing_extent, pointers, points_to, references,
  references_in, references_over, references_under, replacing, same_outside,
}
import ./run_tree { KnownNodes }
import ./runs { Run, coverage, minus, plus, times_covered, union }
import ./space { Space }
import ./spans { Span, add_span, are_ordered, blocks_among, covers, item_around, total_blocks }
import ./storage { Positive, Storage, block_of, bytes_of_blocks }
import ./transfer { Transfer, page_size }

// A file has no blocks past its size, and the rest of its last block is zeros. So it can grow
// without writing anything.
pub type File { map: FileMap, pub readonly size: Size = 0 }
  claim @map.is_valid()

// The number of the file's blocks that are stored in one of the volume's.
pub spec fn File.references(self, target: Int) -> Int { references(@map, target) }

// Says if the counts include all of the file's references.
pub spec fn File.is_stored_in(self, storage: Storage) -> Bool {
  every target: Int { @references(target) <= storage.count(target) }
}

// One of the file's bytes. A hole's address is -1, which reads as zero.
pub spec fn File.byte(self, storage: Storage, offset: Int) -> u8 {
  storage.device.byte(address_of(@map, storage.block_size, offset))
}

// The volume's block that one of the file's bytes is in, or -1 if it's in a hole.
pub spec fn File.location_at(self, storage: Storage, offset: Int) -> Int {
  @map.at(block_of(offset, storage.block_size))
}

pub spec fn File.is_zero_past_end(self, storage: Storage) -> Bool {
  every offset: Offset { offset < @size or @byte(storage, offset) == 0 }
}

// The number of references that a block has from other files.
pub spec fn File.others(self, storage: Storage, target: Int) -> Int {
  storage.count(target) - @references(target)
}

// Says if a change to a file has left alone other files' references, and their blocks' bytes.
pub spec fn File.spares_others(self, storage: Storage, was: File, before: Storage) -> Bool {
  storage.is_like(before)
    and (every target: Int { @others(storage, target) == was.others(before, target) })
    and every address: Int {
      was.others(before, block_of(address, before.block_size)) <= 0
        or storage.device.byte(address) == before.device.byte(address)
    }
}

pub data NoSpace {}

pub fn File.new() -> File {
  claim result.size == 0 and every target: Int { result.references(target) == 0 }
  claim every storage: Storage, offset: Offset { result.byte(storage, offset) == 0 }

  file = File { map: FileMap.new() }
  file
}

// Says if two files have the same size and blocks.
pub fn File.matches(self, other: File) -> Bool { @size == other.size and @map.matches(other.map) }

// Returns the volume's blocks that the file points to, in its own order and each time that it does.
pub fn File.blocks(self) -> List<Span> {
  claim every target: Int { times_covered(result, target) == @references(target) }

  all_blocks(@map)
}

// Returns a file that points to the same blocks. baselines.stet says when it has a footprint.
pub inline fn File.clone(edit self, edit storage: Storage, edit baselines: Baselines) -> File {
  claim identical(result, self) and @matches(old self) and @has_blocks_of(old self)
  claim every target: Int {
    storage.count(target) == (old storage).count(target) + @references(target)
  }

  claim storage.keeps_blocks_of(old storage) and storage.frees_nothing_of(old storage)

  if edit @map is :tree(tree) {
    tree.history.note_clone(tree.shifts, edit baselines, storage.space.used_blocks())
  }

  if @map is :tree(tree) and tree.history.footprint(baselines) is some(footprint) {
    proof if tree.history.baseline is some(baseline) { same_blocks(@map, baseline.map) }
    storage.share(footprint)
  } else {
    @adjust_counts(edit storage, :gain)
  }

  self
}

pub spec fn File.has_blocks_of(self, other: File) -> Bool {
  @size == other.size
    and (every block in 0..block_limit { @map.at(block) == other.map.at(block) })
    and every target: Int { @references(target) == other.references(target) }
}

pub inline fn File.delete(take self, edit storage: Storage, baselines: Baselines) {
  claim every target: Int { storage.count(target) == @others(old storage, target) }
  claim storage.keeps_blocks_of(old storage)

  if not @release_by_baseline(edit storage, baselines) { @adjust_counts(edit storage, :loss) }
}

// Gives up all of the file's blocks, or returns false if its baseline is no help with that.
inline fn File.release_by_baseline(self, edit storage: Storage, baselines: Baselines) -> Bool {
  claim every target: Int {
    storage.count(target)
      == (old storage).count(target) - if result { @references(target) } else { 0 }
  }

  claim storage.keeps_blocks_of(old storage)

  :tree(tree) = @map else return false
  baseline = tree.history.baseline else return false
  footprint = baselines.footprint_of(baseline) else return false
  changed = union(tree.history.changed())
  prove every target: Int {
    @references(target) - references_over(@map, target, changed)
      == references(baseline.map, target) - references_over(baseline.map, target, changed)
  } by {
    same_outside(@map, baseline.map, target, changed, block_limit)
  }

  dropped = coverage(blocks_in(baseline.map, changed))
  if not storage.release_if_shared(footprint, dropped) { return false }

  adjust_all(edit storage, blocks_in(@map, changed), :loss)
  true
}

inline fn File.adjust_counts(self, edit storage: Storage, direction: Direction) {
  claim every target: Int {
    storage.count(target) == (old storage).count(target) + direction.applied(@references(target))
  }

  claim direction.is_all_that_changed(old storage, storage)

  match @map {
    :row(length, start) => {
      proof references_of_row(length, start)
      if length > 0 {
        storage.adjust(Span { start, end: start + length }, direction.step())
      }
    }
    :tree(_) => adjust_all(edit storage, all_blocks(@map), direction)
  }
}

// Returns the extents from block `start` to `end`, moved to where a clone at `target` has them.
pub fn File.moved_extents(self, start: Size, end: Size, target: Size) -> List<BlockExtent> {
  require start <= end and target + end - start <= block_limit
  claim @has_moved(result, start, end, target)

  var moved = List<BlockExtent>()
  for extent in @map.extents(start, end) {
    invariant _rest.is_within(@map, start, end) and @has_moved(moved, start, _rest.from, target)
    invariant every earlier in moved { earlier.end <= target + _rest.from - start }

    moved.push(BlockExtent {
      ..extent,
      start: extent.start - start + target,
      end: extent.end - start + target,
    })
  }

  moved
}

pub spec fn File.has_moved(self, moved: [BlockExtent], start: Int, end: Int, target: Int) -> Bool {
  are_in_order(moved)
    and (every block: Int {
      is_among(moved, block) == (target <= block < target + end - start)
    })
    and every extent in moved {
      every block in extent.start..extent.end {
        extent.at(block) == @map.at(block - target + start)
      }
    }
}

// Points the file at blocks that are already in use, and grows it to at least `end` bytes.
pub fn File.share(edit self, edit storage: Storage, extents: [BlockExtent], end: Size) {
  proved require @is_stored_in(storage) and are_in_order(extents)
  claim @size == max(old @size, end) and @has_bytes_of(storage, old self, old storage, extents)
  claim @spares_others(storage, old self, old storage) and storage.keeps_blocks_of(old storage)

  // The gains come first, so a block that has a loss as well is never freed.
  var gains = Batch.new(:gain)
  for done, extent in extents {
    invariant gains.direction == :gain and Direction.gain.is_all_that_changed(old storage, storage)
    invariant every target: Int {
      gains.count(storage, target)
        == (old storage).count(target) + pointers(extents[..done], target)
    }

    add_extent(edit gains, edit storage, extent)
  }

  gains.finish(edit storage)
  @replace(edit storage, extents)
  @size = max(@size, end)
}

// Says if this is an earlier file, with the bytes that some extents held in place of its own.
pub spec fn File.has_bytes_of(
  self,
  storage: Storage,
  was: File,
  before: Storage,
  extents: [BlockExtent],
) -> Bool {
  every offset: Offset {
    block = block_of(offset, before.block_size)
    (is_among(extents, block) or @byte(storage, offset) == was.byte(before, offset))
      and every extent in extents {
        if extent.start <= block < extent.end {
          @byte(storage, offset) == byte_in(extent, before, offset)
        }
      }
  }
}

spec fn byte_in(extent: BlockExtent, storage: Storage, offset: Int) -> u8 {
  storage.device.byte(
    address_in(extent.at(block_of(offset, storage.block_size)), offset, storage.block_size)
  )
}

// Points the file at blocks that have been counted, and gives up those that it had there.
fn File.replace(edit self, edit storage: Storage, extents: [BlockExtent]) {
  proved require are_in_order(extents)
    and every target: Int { @others(storage, target) >= pointers(extents, target) }
  claim @size == old @size and @map.has_replaced(old @map, extents)
  claim storage.keeps_blocks_of(old storage)
    and @has_bytes_of(storage, old self, old storage, extents)
  claim every target: Int {
    @others(storage, target) == (old self).others(old storage, target) - pointers(extents, target)
      and storage.count(target) <= (old storage).count(target)
  }

  release_under(@map, edit storage, extents)
  @map.replace(extents)
  prove every target: Int {
    @references(target)
      == (old self).references(target)
        - references_under(old @map, target, extents)
        + pointers(extents, target)
  } by {
    replacing(old @map, @map, target, extents)
  }

  proof is_on_device(self, storage)
}

inline fn release_under(map: FileMap, edit storage: Storage, extents: [BlockExtent]) {
  proved require map.is_valid()
  claim storage.keeps_blocks_of(old storage)
  claim every target: Int {
    storage.count(target) == (old storage).count(target) - references_under(map, target, extents)
  }

  var losses = Batch.new(:loss)
  for done, extent in extents {
    invariant every target: Int {
      losses.count(storage, target)
        == (old storage).count(target) - references_under(map, target, extents[..done])
    }

    for replaced in map.extents(extent.start, extent.end) {
      invariant _rest.is_within(map, extent.start, extent.end)
      invariant losses.direction == :loss and storage.keeps_blocks_of(old storage)
      invariant every target: Int {
        losses.count(storage, target) + references_in(map, target, extent.start, _rest.from)
          == (old storage).count(target) - references_under(map, target, extents[..done])
      }

      proof passing_extent(map, extent.start, replaced)
      add_extent(edit losses, edit storage, replaced)
    }
  }

  losses.finish(edit storage)
}

inline fn add_extent(edit batch: Batch, edit storage: Storage, extent: BlockExtent) {
  claim batch.direction == old batch.direction
    and batch.direction.is_all_that_changed(old storage, storage)
  claim every target: Int {
    batch.count(storage, target)
      == (old batch).count(old storage, target)
        + batch.direction.applied(Int(points_to(extent, target)))
  }

  if extent.blocks() is some(blocks) { batch.add(edit storage, blocks) }
}

// Fills the buffer with the bytes at an offset.
pub fn File.read(self, storage: Storage, offset: Size, edit buffer: [u8]) {
  proved require @is_stored_in(storage) and offset + buffer.size <= largest_file
  claim buffer.size == old buffer.size
    and every at in 0..buffer.size { buffer[at] == @byte(storage, offset + at) }

  proof is_on_device(self, storage)
  device = storage.device
  end = offset + buffer.size
  var transfer = Transfer.new()
  for part in parts(@map, storage.block_size, offset, end) {
    invariant every at in 0.._rest.from - offset {
      device.once_read(transfer, buffer, at) == @byte(storage, offset + at)
    }

    if part.address is some(address) {
      prove address_of(@map, storage.block_size, part.end - 1) == part.at(part.end - 1)
      device.read(
        address,
        address + part.end - part.start,
        edit transfer,
        edit buffer,
        part.start - offset,
      )
    } else {
      device.read_zeros(transfer, edit buffer, part.start - offset, part.end - offset)
    }
  }

  device.finish_read(edit transfer, edit buffer)
}

pub fn File.resize(edit self, edit storage: Storage, size: Size) fails NoSpace {
  proved require @is_stored_in(storage) and @is_zero_past_end(storage)
  claim @spares_others(storage, old self, old storage)
  claim if succeeds { @is_cut(storage, old self, old storage, size) }
  claim if fails {
    identical(self, old self) and identical(storage, old storage)
  }

  claim if fails { size < @size and storage.space.free_blocks() == 0 } else { @size == size }

  if size < @size { @clear(edit storage, size, @size) }
  @size = size
}

// Says if a file has an earlier one's bytes up to an offset, and then zeros.
pub spec fn File.is_cut(self, storage: Storage, was: File, before: Storage, end: Int) -> Bool {
  every at: Offset {
    @byte(storage, at) == if at < end { was.byte(before, at) } else { 0 }
  }
}
