// Why following a plan frees the blocks that it counted.

part of plan

// A block that stays loses none of the listed files' references, and any other loses them all.
pub proof fn moving_references(
  now: FileTable,
  was: FileTable,
  listed: [FileId],
  destinations: FileMap,
  block: Int,
) {
  require are_redirected(now, was, listed, destinations) and are_final(destinations)
  claim every id in listed {
    if stays(destinations, block) {
      now.references_of(id, block) >= was.references_of(id, block)
    } else {
      now.references_of(id, block) == 0
    }
  } by {
    if now.get(id) is some(later) and was.get(id) is some(earlier) {
      redirected_references(later, earlier, destinations, block)
    }
  }
}

proof fn freeing(
  destinations: FileMap,
  was: FileTable,
  before: Storage,
  now: FileTable,
  after: Storage,
  listed: [FileId],
) {
  require are_counted(was, before) and are_counted(now, after) and after.keeps_blocks_of(before)
  require are_redirected(now, was, listed, destinations) and are_final(destinations)
  require was.has_each_once(listed) and every block: Int {
    now.references_outside(listed, block) == was.references_outside(listed, block)
  }

  claim after.space.free_blocks() - before.space.free_blocks()
    == range_list(0, before.space.block_count)
      .count(block => frees(destinations, was, listed, block))

  prove every block: Int {
    Int(after.count(block) == 0)
      == Int(before.count(block) == 0) + Int(frees(destinations, was, listed, block))
  } by {
    dividing_references(was, listed, block)
    dividing_references(now, listed, block)
    moving_references(now, was, listed, destinations, block)
  }

  free_blocks_have_no_references(before.space)
  free_blocks_have_no_references(after.space)
}
