// A simulated volume whose files can be cloned by sharing their blocks.
//
// Offsets and lengths are in bytes, unless their names say blocks. A call that fails changes
// nothing.

pub module

// These cover the internal modules too, so every index, sum and loop in them has to be proved.
must only panic explicitly
must terminate

// Only the public calls are in this file. These have their helpers, their claims' terms and their
// lemmas.
part internals/byte_ranges, internals/claim_terms, proofs/clones

import ./internals/baselines { Baselines }
import ./internals/file {
  File, NoSpace, are_separated, is_kept, is_spared, redirected_bytes, same_bytes, sharing_blocks,
  stays,
}
import ./internals/file_map { BlockExtent }
import ./internals/file_table {
  FileTable, dividing_references, includes_both, same_files, totals_with,
}
import ./internals/limits { largest_file }
import ./internals/parts { Offset }
import ./internals/plan { Plan, are_redirected, moving_references }
import ./internals/run_tree { KnownNodes }
import ./internals/space { free_blocks_have_no_references }
import ./internals/spans { Span, Spanned, covers }
import ./internals/storage { Storage, block_of, bytes_of_blocks }
import ./internals/usage { Holdings, are_counted, blocks_on_volume }

pub type Positive = storage.Positive

// Names a file on the volume that made it. A volume never uses an id twice.
pub type FileId = file_table.FileId

pub type Refusal = no_such_file | full | unaligned | past_end | file_too_large | volume_too_large

Refusal is Shown {
  fn text(self) -> Text {
    match self {
      :no_such_file => "the file isn't on this volume"
      :full => "the volume doesn't have enough free blocks"
      :unaligned => "a cloned range has to be made of whole blocks, unless it ends both files"
      :past_end => "the range goes past the end of its file"
      :file_too_large => "a file can't be larger than 2^56 bytes"
      :volume_too_large => "a volume can't be larger than 2^48 bytes"
    }
  }
}

// A run of the volume's blocks, and the number of file ranges that point to each of them.
pub data SharedRun { first_block: Int, block_count: Int, owners: Int }

// A range of a file's bytes.
pub data Range { offset: Int, length: Int }

// A range of a file that's stored in a row from `first_block`, in blocks that all have this many
// owners.
pub data Extent { offset: Int, length: Int, first_block: Int, owners: Int }

// How many different blocks some files point to, and how many of those no other file does.
pub data Usage { blocks: Int, exclusive_blocks: Int }

pub type Volume {
  storage: Storage,
  files: FileTable,
  baselines: Baselines,
  known_nodes: KnownNodes,
}
  // Each block's count is the number of the files' blocks that are stored in it, and each file is
  // zeros past its end.
  claim is_sound(@files, @storage)

  // A deleted file's id never names a file again, whatever is called later.
  claim every method {
    every deleted: FileId {
      if (old @files).has_expired(deleted) {
        @files.has_expired(deleted) and not @files.has(deleted)
      }
    }
  }

// Makes an empty volume. It takes memory for its blocks only as they come into use.
//
// Each file is divided into units of `copy_blocks` blocks, and a write to a shared block copies all
// the shared blocks of its unit. Larger units mean fewer runs, and smaller ones keep more shared.
pub fn Volume.new(
  block_count: Positive,
  block_size: Positive = 4096,
  copy_blocks: Positive = 32,
) -> Volume fails Refusal {
  claim fails == (block_count * block_size > promised_volume_size)
  claim if succeeds {
    result.block_size() == block_size and result.free_blocks() == block_count
  }

  empty = Storage.new(block_count, block_size, copy_blocks) else fail :volume_too_large
  Volume {
    storage: empty,
    files: FileTable.new(),
    baselines: Baselines.new(),
    known_nodes: KnownNodes.new(),
  }
}

pub fn Volume.block_size(self) -> Int { @storage.block_size }

pub fn Volume.free_blocks(self) -> Int {
  // No block is lost: each one that no file points to is free.
  claim result
    == range_list(0, @storage.space.block_count).count(block => @files.references(block) == 0)

  proof free_blocks_have_no_references(@storage.space)
  @storage.space.free_blocks()
}

// A shared block counts once.
pub fn Volume.used_blocks(self) -> Int { @storage.space.used_blocks() }

// Makes an empty file.
pub fn Volume.create(edit self) -> FileId {
  claim not (old @files).has(result) and @files.get(result)?.size == 0
  claim @changes_only(old self, result)

  @files.add(File.new())
}

// Makes a new file with the same contents. It takes no blocks, so it works even on a full volume.
pub fn Volume.clone(edit self, id: FileId) -> FileId fails Refusal {
  claim fails == not (old @files).has(id)
  claim if succeeds { not (old @files).has(result) }
  claim if succeeds {
    @files.get(result) is some(clone)
      and (old @files).get(id) is some(original)
      and clone.matches(original)
  }

  claim if fails { identical(self, old self) }
  claim identical(@storage.device, old @storage.device)
    and @free_blocks() == (old self).free_blocks()
  claim if succeeds {
    @changes_only(old self, result)
      and every offset: Offset { @byte(result, offset) == (old self).byte(id, offset) }
  }

  edit file = @files.get(id) else fail :no_such_file
  spec original = file
  clone = file.clone(edit @storage, edit @baselines)
  proof {
    totals_with(old @files, @files, id)
    same_bytes(clone, original)
  }

  @files.add(clone)
}

// Makes `length` bytes of the target share the source's blocks, in place of what they held, and
// grows the target if they end past it. The two may be the same file, and the ranges may overlap.
// It takes no blocks.
//
// Both offsets have to be multiples of the block size. So does the length, unless the range ends
// where the source does, and at or past the end of the target.
pub fn Volume.clone_range(
  edit self,
  source: FileId,
  source_offset: Size,
  target: FileId,
  target_offset: Size,
  length: Size,
) fails Refusal {
  claim if fails { identical(self, old self) }

  // The device only changes by discarding the blocks that the target was the last to point to.
  claim @storage.keeps_blocks_of(old @storage)
  claim @free_blocks() > (old self).free_blocks() or identical(@storage.device, old @storage.device)
  claim if (old @files).get(source) is some(from) and (old @files).get(target) is some(to) {
    fails
      == (range_refusal(
        Position { offset: source_offset, file_size: from.size },
        Position { offset: target_offset, file_size: to.size },
        length,
        @storage.block_size,
      ) is not none)
  } else {
    fails :no_such_file
  }

  claim if succeeds and length > 0 {
    @files.get(target)?.size
      == (old @files).get(target).map(file => max(file.size, target_offset + length))
  }

  claim if length == 0 { identical(self, old self) }
  claim @changes_only(old self, target)
  claim if succeeds {
    every at: Offset {
      @byte(target, at)
        == if target_offset <= at < target_offset + length {
          (old self).byte(source, at - target_offset + source_offset)
        } else {
          (old self).byte(target, at)
        }
    }
  }

  from = Position { offset: source_offset, file_size: @size(source) }
  to = Position { offset: target_offset, file_size: @size(target) }
  if range_refusal(from, to, length, @storage.block_size) is some(refusal) { fail refusal }
  if length == 0 { return }

  block_size = @storage.block_size
  (start, first) = (source_offset / block_size, target_offset / block_size)
  end = start + length.ceil_div(block_size)
  original = @files.get(source) else panic("the source has a size")
  extents = original.moved_extents(start, end, first)

  proof is_stored(@files, @storage, target)
  edit file = @files.get(target) else panic("the target has a size")
  file.share(edit @storage, extents, target_offset + length)
  proof cloning_range(old self, @files, @storage, source, from, target, to, length, extents)
}

// Deletes a file, and frees the blocks that nothing else points to.
pub fn Volume.delete(edit self, id: FileId) fails Refusal {
  claim fails == not (old @files).has(id)
  claim if fails {
    identical(self, old self)
  } else {
    @files.has_expired(id) and not @files.has(id)
  }

  claim @changes_only(old self, id)

  // It takes away that file's references, and no others.
  claim every other: FileId {
    other == id or identical(@files.get(other), (old @files).get(other))
  }

  claim @storage.is_like(old @storage) and every block: Int {
    @files.references(block)
      == (old @files).references(block) - (old @files).references_of(id, block)
  }

  file = @files.remove(id) else fail :no_such_file
  file.delete(edit @storage, @baselines)
  proof recounting(old @storage, @files, @storage)
}

pub fn Volume.size(self, id: FileId) -> Size fails Refusal {
  claim if @files.get(id) is some(file) {
    succeeds and result == file.size
  } else {
    fails :no_such_file
  }

  @files.get(id)?.size else fail :no_such_file
}

// Returns `length` bytes from an offset, or fewer if the file ends first.
pub fn Volume.read(self, id: FileId, offset: Size, length: Size) -> List<u8> fails Refusal {
  claim fails == not @files.has(id)
  claim if succeeds {
    result.size == max(min(length, @size(id) - offset), 0)
      and every at, byte in result { byte == @byte(id, offset + at) }
  }

  var bytes = List.filled(bytes_available(@size(id), offset, length), u8(0))
  _ = @read_into(id, offset, edit bytes)
  bytes
}

// Reads into the start of a buffer until it's full or the file ends. Returns the number of bytes.
pub fn Volume.read_into(self, id: FileId, offset: Size, edit buffer: [u8]) -> Size fails Refusal {
  claim fails == not @files.has(id) and buffer.size == old buffer.size
  claim if succeeds {
    result == max(min(buffer.size, @size(id) - offset), 0) and every at, byte in buffer {
      byte == if at < result { @byte(id, offset + at) } else { (old buffer)[at] }
    }
  }

  proof is_stored(@files, @storage, id)
  file = @files.get(id) else fail :no_such_file
  length = bytes_available(file.size, offset, buffer.size)
  file.read(@storage, offset, edit buffer[..length])
  length
}

// Writes bytes at an offset, and grows the file if they end past it. Any gap before them reads as
// zeros, and whole blocks of it take no space.
//
// A block with a single owner is overwritten in place, and a shared one is replaced by a new block.
// So are the other shared blocks of its unit, unless the volume has no room for them.
pub fn Volume.write(edit self, id: FileId, offset: Size, bytes: [u8]) fails Refusal {
  claim if fails { identical(self, old self) }
  claim every other: FileId {
    other == id or identical(@files.get(other), (old @files).get(other))
  }

  claim if succeeds and not bytes.is_empty() {
    @files.get(id)?.size == (old @files).get(id).map(file => max(file.size, offset + bytes.size))
  }

  claim if bytes.is_empty() { @files.get(id)?.size == (old @files).get(id)?.size }

  // Writing to one clone never changes another.
  claim @changes_only(old self, id)
  claim if succeeds {
    every at: Offset {
      @byte(id, at)
        == if offset <= at < offset + bytes.size {
          bytes[at - offset]
        } else {
          (old self).byte(id, at)
        }
    }
  }

  // A block with a single owner stays in place, and each block that's written has one afterward.
  claim if (old @files).get(id) is some(was) and @files.get(id) is some(now) {
    now.keeps_in_place(was, old @storage)
      and (fails or now.is_private(@storage, offset, offset + bytes.size))
  }

  // It only runs out of room if it needs a new block, and covers more blocks than are free.
  claim if fails :full {
    @files.get(id) is some(file)
      and not file.is_private(@storage, offset, offset + bytes.size)
      and @free_blocks() <= (offset + bytes.size - 1) / @block_size() - offset / @block_size()
  }

  claim if not (old @files).has(id) {
    fails :no_such_file
  } else if offset + bytes.size > promised_file_size {
    fails :file_too_large
  } else {
    succeeds or fails :full
  }

  proof is_stored(@files, @storage, id)
  edit file = @files.get(id) else fail :no_such_file
  if offset + bytes.size > largest_file { fail :file_too_large }

  file.write(edit @storage, offset, bytes) catch NoSpace(_) { fail :full }
  proof changing_one(old @files, old @storage, @files, @storage, id)
}

// Cuts a file short, or extends it with zeros that take no space.
//
// A cut inside a block counts as a write to that block. So if the block is still shared and the
// volume is still full once the rest is cut off, it fails.
pub fn Volume.resize(edit self, id: FileId, size: Size) fails Refusal {
  claim if fails { identical(self, old self) } else { @files.get(id)?.size == size }
  claim if (old @files).has(id) { succeeds or fails :full } else { fails :no_such_file }
  claim if (old @files).get(id) is some(file)
      and (size >= file.size or (old self).free_blocks() > 0) {
    succeeds
  }

  claim every other: FileId {
    other == id or identical(@files.get(other), (old @files).get(other))
  }

  claim @changes_only(old self, id)
  claim if succeeds {
    every at: Offset {
      @byte(id, at) == if at < size { (old self).byte(id, at) } else { 0 }
    }
  }

  proof is_stored(@files, @storage, id)
  edit file = @files.get(id) else fail :no_such_file
  file.resize(edit @storage, size) catch NoSpace(_) { fail :full }
  proof changing_one(old @files, old @storage, @files, @storage, id)
}

// Sets `length` bytes from an offset to zero, or fewer if the file ends first. Each block that they
// cover whole becomes a hole, and a hole stays one.
//
// The blocks that they cover in part then count as one write. So if more of those are still shared
// than the volume has free once the holes are made, it fails.
pub fn Volume.clear_range(edit self, id: FileId, offset: Size, length: Size) fails Refusal {
  spec end = offset + length

  claim if fails or length == 0 or offset >= ((old @files).get(id)?.size else 0) {
    identical(self, old self)
  }

  claim if (old @files).has(id) { succeeds or fails :full } else { fails :no_such_file }
  claim every other: FileId {
    other == id or identical(@files.get(other), (old @files).get(other))
  }

  // The range reads as zeros, and no size or other byte changes, of this file or any other.
  claim @changes_only(old self, id) and @files.get(id)?.size == (old @files).get(id)?.size
  claim if succeeds {
    every at: Offset {
      @byte(id, at) == if offset <= at < end { 0 } else { (old self).byte(id, at) }
    }
  }

  // Exactly the blocks that it covers whole become holes, and no hole gets a block.
  claim if succeeds and (old @files).get(id) is some(was) and @files.get(id) is some(now) {
    now.has_holes(was, @storage.block_size, offset, end)
      and now.only_moves_shared(was, old @storage)
  }

  // Unless it starts or ends inside a shared block, it takes and moves none, so it needs no room.
  claim if (old @files).get(id) is some(was) and @files.get(id) is some(now) {
    was.splits_shared_block(old @storage, offset)
      or was.splits_shared_block(old @storage, end)
      or (succeeds and now.moves_nothing(was))
  }

  claim if fails :full { @free_blocks() < 2 }

  proof is_stored(@files, @storage, id)
  edit file = @files.get(id) else fail :no_such_file
  cleared = bytes_available(file.size, offset, length)
  if cleared == 0 { return }

  file.clear(edit @storage, offset, offset + cleared) catch NoSpace(_) { fail :full }
  proof changing_one(old @files, old @storage, @files, @storage, id)
}

// Lists the runs that have more than one owner, in order. Two that meet never have equal counts.
pub fn Volume.shared_runs(self) -> List<SharedRun> {
  claim @lists_shared_runs(result, @storage.space.block_count)

  space = @storage.space
  var runs = List<SharedRun>(), from: Size = 0
  while from < space.block_count {
    // The list is complete up to here, and a run never stops short of a change in its count.
    invariant from <= space.block_count and @lists_shared_runs(runs, from)
    decreases space.block_count - from

    run = space.run_from(from, space.block_count)
    if run.count > 1 {
      runs.push(SharedRun {
        first_block: run.start,
        block_count: run.end - run.start,
        owners: run.count,
      })
    }

    from = run.end
  }

  runs
}

// Lists the ranges of a file that are in shared blocks, in order. No two of them meet.
pub fn Volume.shared_ranges(self, id: FileId) -> List<Range> fails Refusal {
  claim fails == not @files.has(id)
  claim if succeeds {
    have_gaps(result) and every offset: Int { includes(result, offset) == @is_shared(id, offset) }
  }

  file = @files.get(id) else fail :no_such_file
  block_size = @storage.block_size
  spans = file.shared_spans(@storage.space, file.size.ceil_div(block_size))
  byte_ranges(spans, block_size, file.size)
}

// Lists where a file's bytes are stored, in order. Holes are left out.
pub fn Volume.extents(self, id: FileId) -> List<Extent> fails Refusal {
  file = @files.get(id) else fail :no_such_file
  block_size = @storage.block_size
  var extents = List<Extent>()
  file.each_counted(@storage.space, file.size.ceil_div(block_size), (extent, owners) => {
    first_block = extent.location else return
    offset = extent.start * block_size
    length = min(extent.end * block_size, file.size) - offset
    extents.push(Extent { offset, length, first_block, owners })
  })

  extents
}

// Counts the blocks that some files point to. Deleting them all would free the exclusive ones.
pub fn Volume.measure(self, ids: [FileId]) -> Usage fails Refusal {
  spec all_blocks = range_list(0, @storage.space.block_count)

  claim if ids.all(id => @files.has(id)) { succeeds } else { fails :no_such_file }
  claim if succeeds {
    result.blocks == all_blocks.count(block => @files.points_to(ids, block))
      and result.exclusive_blocks == all_blocks.count(block => @is_exclusive_to(ids, block))
  }

  listed = @files.distinct(ids) else fail :no_such_file
  holdings = Holdings.of(@files, listed, @storage)
  proof leaving_out_repeats(@files, listed, ids)
  Usage {
    blocks: blocks_on_volume(holdings.references, @storage),
    exclusive_blocks: blocks_on_volume(holdings.exclusive, @storage),
  }
}

// Makes some files share their equal blocks, turns their blocks of zeros into holes, and returns
// the number of blocks that this frees. It takes no blocks, and moves no other file.
//
// Of some equal blocks, it keeps the first that another file points to as well, or else the first.
// That's going through the files in the list's order, each from its start.
pub fn Volume.share_again(edit self, ids: [FileId]) -> Int fails Refusal {
  claim if ids.all(id => (old @files).has(id)) { succeeds } else { fails :no_such_file }
  claim if fails { identical(self, old self) }

  // No file's size or bytes change, and an unlisted file stays in its blocks.
  claim every id: FileId {
    reads_the_same(old @files, old @storage, @files, @storage, id)
  }

  claim every id: FileId {
    ids.has(id) or identical(@files.get(id), (old @files).get(id))
  }

  // It takes no blocks, and frees the number that it returns and that the preview gave.
  claim @storage.keeps_blocks_of(old @storage)
  claim if succeeds {
    result == @free_blocks() - (old self).free_blocks()
      and result == (old self).preview_share_again(ids)
  }

  claim if succeeds { have_no_repeats(@files, @storage, ids) }

  listed = @files.distinct(ids) else fail :no_such_file
  plan = Plan.new(@files, listed, @storage)
  plan.follow(edit @files, listed, edit @storage, edit @known_nodes)
  proof {
    sharing_keeps_bytes(plan, old @files, old @storage, @files, @storage, listed)
    sharing_leaves_no_repeats(plan, old @files, old @storage, @files, @storage, listed, ids)
  }

  plan.freed
}

// Returns the number that `share_again` would return now.
pub fn Volume.preview_share_again(self, ids: [FileId]) -> Int fails Refusal {
  claim if ids.all(id => @files.has(id)) { succeeds } else { fails :no_such_file }

  listed = @files.distinct(ids) else fail :no_such_file
  Plan.new(@files, listed, @storage).freed
}
