// Why a change to one file keeps the volume's counts right, and leaves the other files alone.

part of clones

// Each file's references are among those that are counted.
proof fn is_stored(files: FileTable, blocks: Storage, id: FileId) {
  require is_sound(files, blocks)
  claim if files.get(id) is some(file) {
    file.is_stored_in(blocks) and file.is_zero_past_end(blocks)
  }

  includes_both(files, id, id)
}

proof fn changing_one(was: FileTable, before: Storage, now: FileTable, after: Storage, id: FileId) {
  require is_sound(was, before) and now.differs_only_in(was, id)
  require was.get(id) is some(earlier)
    and now.get(id) is some(later)
    and later.spares_others(after, earlier, before)
    and later.is_zero_past_end(after)
  claim is_sound(now, after)
  claim every other: FileId {
    other == id or reads_the_same(was, before, now, after, other)
  }

  totals_with(was, now, id)
  prove every other: FileId {
    other == id or reads_the_same(was, before, now, after, other)
  } by {
    includes_both(was, id, other)
    if other != id
        and was.get(id) is some(changed)
        and was.get(other) is some(file)
        and now.get(id) is some(later) {
      is_spared(file, changed, later, before, after)
    }
  }
}

// Sharing the whole blocks under a range gives the target just that range's bytes, since any others
// in its last block are zeros in both files.
proof fn cloning_range(
  was: Volume,
  now: FileTable,
  after: Storage,
  source: FileId,
  from: Position,
  target: FileId,
  to: Position,
  length: Size,
  extents: [BlockExtent],
) {
  spec size = was.storage.block_size
  spec start = from.offset / size
  spec end = start + length.ceil_div(size)

  require length > 0 and range_refusal(from, to, length, size) is none
  require now.differs_only_in(was.files, target)
  require was.files.get(source) is some(original)
    and original.size == from.file_size
    and original.has_moved(extents, start, end, to.offset / size)
  require was.files.get(target) is some(earlier)
    and earlier.size == to.file_size
    and now.get(target) is some(later)
    and later.size == max(earlier.size, to.offset + length)
    and later.has_bytes_of(after, earlier, was.storage, extents)
    and later.spares_others(after, earlier, was.storage)

  claim is_sound(now, after)
  claim every other: FileId {
    other == target or reads_the_same(was.files, was.storage, now, after, other)
  }

  claim every at: Offset {
    byte_of(now, after, target, at)
      == if to.offset <= at < to.offset + length {
        was.byte(source, at - to.offset + from.offset)
      } else {
        was.byte(target, at)
      }
  }

  original = was.files.get(source) else return
  earlier = was.files.get(target) else return
  later = now.get(target) else return
  is_stored(was.files, was.storage, source)
  is_stored(was.files, was.storage, target)
  sharing_blocks(
    original,
    earlier,
    later,
    was.storage,
    after,
    extents,
    start,
    end,
    to.offset / size,
  )
  prove every at: Offset {
    later.byte(after, at)
      == if to.offset <= at < to.offset + length {
        original.byte(was.storage, at - to.offset + from.offset)
      } else {
        earlier.byte(was.storage, at)
      }
  }

  changing_one(was.files, was.storage, now, after, target)
}

// A change to the counts alone leaves each file that's still there as it was.
proof fn recounting(before: Storage, now: FileTable, after: Storage) {
  require after.keeps_blocks_of(before)
    and every block: Int { after.count(block) == now.references(block) }
  claim every id: FileId {
    if now.get(id) is some(file) {
      every offset: Offset { file.byte(after, offset) == file.byte(before, offset) }
    }
  }

  prove every id: FileId {
    if now.get(id) is some(file) {
      every offset: Offset { file.byte(after, offset) == file.byte(before, offset) }
    }
  } by {
    includes_both(now, id, id)
    if now.get(id) is some(file) { is_kept(file, before, after) }
  }
}

// What some files point to, and what only they do, can be found from a list that has each just
// once.
proof fn leaving_out_repeats(files: FileTable, listed: [FileId], ids: [FileId]) {
  require files.has_each_once(listed) and every id: FileId { listed.has(id) == ids.has(id) }
  claim every block: Int {
    files.points_to(ids, block) == (files.references_from(listed, block) > 0)
      and files.references_outside(ids, block)
        == files.references(block) - files.references_from(listed, block)
  } by {
    dividing_references(files, listed, block)
    same_files(files, listed, ids, block)
  }
}

// Each block goes to one with the same bytes, and no block that stays in use is changed.
proof fn sharing_keeps_bytes(
  plan: Plan,
  was: FileTable,
  before: Storage,
  now: FileTable,
  after: Storage,
  listed: [FileId],
) {
  require is_sound(was, before) and was.has_each_once(listed) and plan.is_for(was, listed, before)
  require are_redirected(now, was, listed, plan.destinations)
  require are_counted(now, after) and after.keeps_blocks_of(before)
  claim is_sound(now, after) and every id: FileId { reads_the_same(was, before, now, after, id) }

  recounting(before, now, after)
  prove every id: FileId { reads_the_same(was, before, now, after, id) } by {
    if listed.has(id) and was.get(id) is some(earlier) and now.get(id) is some(later) {
      prove every block: Int {
        earlier.references(block) <= 0 or was.references_from(listed, block) > 0
      } by {
        dividing_references(was, listed, block)
      }

      redirected_bytes(later, earlier, plan.destinations, before)
    }
  }
}

// The listed files only point to blocks that stay, which were all different.
proof fn sharing_leaves_no_repeats(
  plan: Plan,
  was: FileTable,
  before: Storage,
  now: FileTable,
  after: Storage,
  listed: [FileId],
  ids: [FileId],
) {
  require plan.is_for(was, listed, before) and are_redirected(now, was, listed, plan.destinations)
  require are_counted(now, after) and after.keeps_blocks_of(before) and was.has_each_once(listed)
  require every id: FileId { listed.has(id) == ids.has(id) }
  claim have_no_repeats(now, after, ids)

  prove every block: Int {
    if now.points_to(ids, block) {
      stays(plan.destinations, block) and after.contents(block) == before.contents(block)
    }
  } by {
    same_files(now, listed, ids, block)
    dividing_references(now, listed, block)
    moving_references(now, was, listed, plan.destinations, block)
    bytes_of_blocks(before.block_size, block, block + 1)
  }

  prove every byte in before.contents(-1) { byte == 0 }
  prove every block: Int {
    if now.points_to(ids, block) {
      any byte in after.contents(block) { byte != 0 }
    }
  } by {
    prove if now.points_to(ids, block) { after.contents(block) != before.contents(-1) }
  }
}

// Nothing calls this. It makes the real calls, to prove that they agree.
fn deleting_frees_what_was_measured(edit volume: Volume, ids: [FileId]) -> Bool {
  claim if succeeds { result }

  spec was = volume.files
  (measured, were_free) = (volume.measure(ids), volume.free_blocks())
  listed = volume.files.distinct(ids) else return false
  for done, id in listed {
    invariant every at in done..listed.size {
      identical(volume.files.get(listed[at]), was.get(listed[at]))
    }

    invariant every block: Int {
      volume.files.references(block)
        == was.references(block) - was.references_from(listed[..done], block)
    }

    volume.delete(id)
  }

  prove every block: Int {
    Int(volume.files.references(block) == 0)
      == Int(was.references(block) == 0) + Int((old volume).is_exclusive_to(ids, block))
  } by {
    dividing_references(was, listed, block)
    same_files(was, listed, ids, block)
  }

  volume.free_blocks() - were_free == measured.exclusive_blocks
}
