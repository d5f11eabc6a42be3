// Why a change to one file keeps the volume's counts right, and leaves the other files alone.

part of clones

spec fn is_sound(files: FileTable, blocks: Storage) -> Bool {
  (every block: Int { blocks.count(block) == files.references(block) }) and every id: FileId {
    if files.get(id) is some(file) { file.is_zero_past_end(blocks) }
  }
}

// Each file's references are among those that are counted.
proof fn is_stored(files: FileTable, blocks: Storage, id: FileId) {
  require is_sound(files, blocks)
  claim if files.get(id) is some(file) {
    file.is_stored_in(blocks) and file.is_zero_past_end(blocks)
  }

  includes_both(files, id, id)
}

proof fn changing_one(was: FileTable, before: Storage, now: FileTable, after: Storage, id: FileId) {
  require is_sound(was, before) and now.differs_only_in(was, id)
  require was.get(id) is some(earlier)
    and now.get(id) is some(later)
    and later.spares_others(after, earlier, before)
    and later.is_zero_past_end(after)
  claim is_sound(now, after)
  claim every other: FileId {
    other == id or reads_the_same(was, before, now, after, other)
  }

  totals_with(was, now, id)
  prove every other: FileId {
    other == id or reads_the_same(was, before, now, after, other)
  } by {
    includes_both(was, id, other)
    if other != id
        and was.get(id) is some(changed)
        and was.get(other) is some(file)
        and now.get(id) is some(later) {
      is_spared(file, changed, later, before, after)
    }
  }
}

// A change to the counts alone leaves each file that's still there as it was.
proof fn recounting(before: Storage, now: FileTable, after: Storage) {
  require after.keeps_blocks_of(before)
    and every block: Int { after.count(block) == now.references(block) }
  claim every id: FileId {
    if now.get(id) is some(file) {
      every offset: Offset { file.byte(after, offset) == file.byte(before, offset) }
    }
  }

  prove every id: FileId {
    if now.get(id) is some(file) {
      every offset: Offset { file.byte(after, offset) == file.byte(before, offset) }
    }
  } by {
    includes_both(now, id, id)
    if now.get(id) is some(file) { is_kept(file, before, after) }
  }
}

spec fn reads_the_same(
  was: FileTable,
  before: Storage,
  now: FileTable,
  after: Storage,
  id: FileId,
) -> Bool {
  now.get(id)?.size == was.get(id)?.size and every offset: Offset {
    byte_of(now, after, id, offset) == byte_of(was, before, id, offset)
  }
}

spec fn byte_of(files: FileTable, blocks: Storage, id: FileId, offset: Int) -> u8 {
  if files.get(id) is some(file) { file.byte(blocks, offset) } else { 0 }
}
