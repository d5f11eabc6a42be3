// Holds a volume's files in a list of slots, so that finding one takes no hashing.

import ./file { File }

// The number of a slot, and of the files that were in it before. They share one word, since callers
// keep an id for each file. No machine has the memory for 2^40 slots.
pub type FileId { bits: u64 }

pub FileId is Equal

const slot_bits = 40

// A slot that has had this many files isn't used again, so that no id ever is.
const generations = 1 << (64 - slot_bits)

type Generation = Int where 0 <= it <= generations

fn FileId.new(slot: Size, generation: Generation) -> FileId {
  require generation < generations
  claim result.slot() == slot and result.generation() == generation

  if slot >= 1 << slot_bits { panic("memory runs out before slots do") }
  FileId { bits: (u64(generation) << slot_bits) | u64(slot) }
}

fn FileId.slot(self) -> Int { Int(@bits % (1 << slot_bits)) }
fn FileId.generation(self) -> Int { Int(@bits >> slot_bits) }

type Slot { generation: Generation, file: File? }

pub type FileTable { slots: List<Slot>, vacant: List<Size> }
  // The vacant list has only slots that are empty and not retired, and has none of them twice.
  claim every index in @vacant {
    index < @slots.size and @slots[index].file is none and @slots[index].generation < generations
  }
  claim every j in 0..@vacant.size {
    every i in 0..j { @vacant[i] != @vacant[j] }
  }

// Says if an id's slot has moved on to a later generation, so that the id names nothing.
pub spec fn FileTable.has_expired(self, id: FileId) -> Bool {
  id.slot() < @slots.size and id.generation() < @slots[id.slot()].generation
}

// Says if every id that had expired in an earlier table still has.
pub spec fn FileTable.remembers(self, earlier: FileTable) -> Bool {
  every id: FileId {
    if earlier.has_expired(id) { @has_expired(id) }
  }
}

spec fn Slot.references(self, block: Int) -> Int {
  if @file is some(file) { file.references(block) } else { 0 }
}

// The number of all the files' blocks that are stored in one of the volume's.
pub spec fn FileTable.references(self, block: Int) -> Int {
  @slots.sum(slot => slot.references(block))
}

pub spec fn FileTable.references_of(self, id: FileId, block: Int) -> Int {
  if @get(id) is some(file) { file.references(block) } else { 0 }
}

// Says if some ids all name files, and none is there twice.
pub spec fn FileTable.has_each_once(self, ids: [FileId]) -> Bool {
  (every id in ids { @has(id) }) and every j in 0..ids.size {
    every i in 0..j { ids[i] != ids[j] }
  }
}

pub spec fn FileTable.references_from(self, ids: [FileId], block: Int) -> Int {
  ids.sum(id => @references_of(id, block))
}

// The number of references that a block would have left if some files were deleted.
pub spec fn FileTable.references_outside(self, ids: [FileId], block: Int) -> Int {
  range_list(0, @slots.size).sum(index => @slot_references(ids, index, block))
}

spec fn FileTable.slot_references(self, left_out: [FileId], index: Int, block: Int) -> Int {
  if any id in left_out { id.slot() == index } { return 0 }
  @slots.get(index)?.references(block) else 0
}

pub spec fn FileTable.points_to(self, ids: [FileId], block: Int) -> Bool {
  any id in ids { @references_of(id, block) > 0 }
}

pub spec fn FileTable.differs_only_in(self, was: FileTable, id: FileId) -> Bool {
  was.has(id)
    and @has(id)
    and identical(@slots, was.slots.with_item_at(id.slot(), @slots[id.slot()]))
}

pub proof fn includes_both(table: FileTable, a: FileId, b: FileId) {
  claim every block: Int {
    table.references(block)
      >= table.references_of(a, block) + if a == b { 0 } else { table.references_of(b, block) }
  }
}

pub proof fn totals_with(was: FileTable, now: FileTable, id: FileId) {
  require now.differs_only_in(was, id)
  claim every block: Int {
    now.references(block) - now.references_of(id, block)
      == was.references(block) - was.references_of(id, block)
  }

  claim every other: FileId { other == id or identical(now.get(other), was.get(other)) }
}

// Each reference to a block is from a listed file or else from another.
pub proof fn dividing_references(table: FileTable, ids: [FileId], block: Int) {
  require table.has_each_once(ids)
  claim table.references(block)
    == table.references_from(ids, block) + table.references_outside(ids, block)
  claim table.references_from(ids, block) >= 0 and table.references_outside(ids, block) >= 0
  claim (table.references_from(ids, block) > 0) == table.points_to(ids, block)

  if ids.last() is some(last) {
    earlier = ids[..ids.size - 1]
    dividing_references(table, earlier, block)
    sum_differs_at(
      range_list(0, table.slots.size),
      last.slot(),
      index => table.slot_references(ids, index, block),
      index => table.slot_references(earlier, index, block),
    )
  }
}

// A list's order and repeats make no difference to which files it has.
pub proof fn same_files(table: FileTable, a: [FileId], b: [FileId], block: Int) {
  require every id: FileId { a.has(id) == b.has(id) }
  claim table.references_outside(a, block) == table.references_outside(b, block)
  claim table.points_to(a, block) == table.points_to(b, block)

  // Each list has all of the other's ids.
  prove every id in a { b.has(id) }
  prove every id in b { a.has(id) }

  sum_same(
    range_list(0, table.slots.size),
    index => table.slot_references(a, index, block),
    index => table.slot_references(b, index, block),
  )
}

pub fn FileTable.new() -> FileTable {
  claim every block: Int { result.references(block) == 0 }
  claim every id: FileId { not result.has(id) }

  FileTable { slots: [], vacant: [] }
}

pub fn FileTable.has(self, id: FileId) -> Bool { @get(id) is not none }

pub inline fn FileTable.get(self, id: FileId) -> edit File? {
  if id.slot() < @slots.size and @slots[id.slot()].generation == id.generation() {
    @slots[id.slot()].file
  } else {
    none
  }
}

// Returns some ids with each at its first place only, or none if any doesn't name a file.
pub fn FileTable.distinct(self, ids: [FileId]) -> List<FileId>? {
  claim (result is none) == any id in ids { not @has(id) }
  claim if result is some(listed) {
    @has_each_once(listed) and every id: FileId { listed.has(id) == ids.has(id) }
  }

  var seen = Set<u64>(), firsts = List<FileId>()
  for done, id in ids {
    invariant @has_each_once(firsts) and every other: FileId {
      firsts.has(other) == ids[..done].has(other) and seen.has(other.bits) == firsts.has(other)
    }

    if not @has(id) { return none }
    if seen.add(id.bits) { firsts.push(id) }
  }

  firsts
}

pub inline fn FileTable.add(edit self, take file: File) -> FileId {
  claim not (old self).has(result) and not (old self).has_expired(result)
  claim identical(@get(result), some(old file))
  claim every block: Int {
    @references(block) == (old self).references(block) + file.references(block)
  }

  claim every other: FileId {
    other == result or identical(@get(other), (old self).get(other))
  }

  claim @remembers(old self)

  if @vacant.pop() is some(index) {
    @slots[index].file = file
    return FileId.new(index, @slots[index].generation)
  }

  @slots.push(Slot { generation: 0, file })
  FileId.new(@slots.size - 1, 0)
}

pub inline fn FileTable.remove(edit self, id: FileId) -> File? {
  claim identical(result, (old self).get(id))
  claim every block: Int {
    @references(block) == (old self).references(block) - (old self).references_of(id, block)
  }

  claim if result is none { identical(self, old self) } else { @has_expired(id) }
  claim every other: FileId { other == id or identical(@get(other), (old self).get(other)) }
  claim @remembers(old self)

  if not @has(id) { return none }

  edit slot = @slots[id.slot()]
  slot.generation += 1
  if slot.generation < generations { @vacant.push(id.slot()) }
  slot.file.take()
}
