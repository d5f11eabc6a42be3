// Holds a volume's files in a list of slots, so that finding one takes no hashing.

import ./file { File }

// The number of a slot, and of the files that were in it before. They share one word, since callers
// keep an id for each file. No machine has the memory for 2^40 slots.
pub type FileId { bits: u64 }

pub FileId is Equal

const slot_bits = 40

// A slot that has had this many files isn't used again, so that no id ever is.
const generations = 1 << (64 - slot_bits)

fn FileId.new(slot: Int, generation: Int) -> FileId {
  if slot >= 1 << slot_bits { panic("memory runs out before slots do") }
  FileId { bits: (u64(generation) << slot_bits) | u64(slot) }
}

fn FileId.slot(self) -> Int { Int(@bits % (1 << slot_bits)) }
fn FileId.generation(self) -> Int { Int(@bits >> slot_bits) }

type Slot { generation: Int, file: File? }

pub type FileTable { slots: List<Slot>, vacant: List<Int> }

pub fn FileTable.new() -> FileTable { FileTable { slots: [], vacant: [] } }

pub fn FileTable.has(self, id: FileId) -> Bool { @get(id) is not none }

pub inline fn FileTable.get(self, id: FileId) -> edit File? {
  if id.slot() < @slots.size and @slots[id.slot()].generation == id.generation() {
    @slots[id.slot()].file
  } else {
    none
  }
}

pub inline fn FileTable.add(edit self, take file: File) -> FileId {
  if @vacant.pop() is some(index) {
    @slots[index].file = file
    return FileId.new(index, @slots[index].generation)
  }

  @slots.push(Slot { generation: 0, file })
  FileId.new(@slots.size - 1, 0)
}

pub inline fn FileTable.remove(edit self, id: FileId) -> File? {
  if not @has(id) { return none }

  edit slot = @slots[id.slot()]
  slot.generation += 1
  if slot.generation < generations { @vacant.push(id.slot()) }
  slot.file.take()
}
