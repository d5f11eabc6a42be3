// Defines the terms that the claims in clones.stet use. None of this is ever run.

part of clones

// The limits that README.md gives, in bytes. They're apart from those in limits.stet, so that a
// slip in the code's limits breaks a claim.
const promised_file_size = 1 << 56
const promised_volume_size = 1 << 48

// One of a file's bytes, as `read` returns it.
spec fn Volume.byte(self, id: FileId, offset: Int) -> u8 { byte_of(@files, @storage, id, offset) }

// Says if every file but one has the size and bytes that it had, and none has come or gone.
spec fn Volume.changes_only(self, was: Volume, id: FileId) -> Bool {
  every other: FileId {
    other == id or reads_the_same(was.files, was.storage, @files, @storage, other)
  }
}

// Says if the counts are the files' references, and each file is zeros past its end.
spec fn is_sound(files: FileTable, blocks: Storage) -> Bool {
  (every block: Int { blocks.count(block) == files.references(block) }) and every id: FileId {
    if files.get(id) is some(file) { file.is_zero_past_end(blocks) }
  }
}

// Says if a file has the size and bytes that it had, or is missing both then and now.
spec fn reads_the_same(
  was: FileTable,
  before: Storage,
  now: FileTable,
  after: Storage,
  id: FileId,
) -> Bool {
  now.get(id)?.size == was.get(id)?.size and every offset: Offset {
    byte_of(now, after, id, offset) == byte_of(was, before, id, offset)
  }
}

spec fn byte_of(files: FileTable, blocks: Storage, id: FileId, offset: Int) -> u8 {
  if files.get(id) is some(file) { file.byte(blocks, offset) } else { 0 }
}

spec fn SharedRun.end(self) -> Int { @first_block + @block_count }

// Says if these are all the shared runs before a block, in order. Each has the number of references
// that the files really make to its blocks, and the block after it has a different number.
spec fn Volume.lists_shared_runs(self, runs: [SharedRun], end: Int) -> Bool {
  (every run in runs {
    0 <= run.first_block < run.end() <= end
      and run.owners > 1
      and (every block in run.first_block..run.end() { @files.references(block) == run.owners })
      and @files.references(run.end()) != run.owners
  })
    and (every i in 1..runs.size { runs[i - 1].end() <= runs[i].first_block })
    and every block in 0..end {
      @files.references(block) <= 1 or any run in runs { run.first_block <= block < run.end() }
    }
}

spec fn Range.end(self) -> Int { @offset + @length }

spec fn Range.has(self, offset: Int) -> Bool { @offset <= offset < @end() }

spec fn includes(ranges: [Range], offset: Int) -> Bool {
  any range in ranges { range.has(offset) }
}

// Says if some ranges are in order, and none is empty or meets the next.
spec fn have_gaps(ranges: [Range]) -> Bool {
  (every range in ranges { range.length > 0 })
    and every i in 1..ranges.size { ranges[i - 1].end() < ranges[i].offset }
}

// Says if a file has a byte at an offset, in a block that the files point to more than once.
spec fn Volume.is_shared(self, id: FileId, offset: Int) -> Bool {
  @files.get(id) is some(file)
    and 0 <= offset < file.size
    and @files.references(file.location_at(@storage, offset)) > 1
}

// Says if a block is in use, and no file points to it but these.
spec fn Volume.is_exclusive_to(self, ids: [FileId], block: Int) -> Bool {
  @files.references(block) > 0 and @files.references_outside(ids, block) == 0
}

// Says if no two different blocks of some files are equal, and none is all zeros.
spec fn have_no_repeats(files: FileTable, blocks: Storage, ids: [FileId]) -> Bool {
  every block: Int, other: Int {
    if files.points_to(ids, block) {
      (any byte in blocks.contents(block) { byte != 0 })
        and (other == block
          or not files.points_to(ids, other)
          or blocks.contents(other) != blocks.contents(block))
    }
  }
}
