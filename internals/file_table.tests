import ./space { Space }
import ./storage { Storage }

fn empty_file() -> File {
  File.new(Storage { block_size: 1, copy_blocks: 1, space: Space.new(1) })
}

test "a slot is used again, but its old id isn't" {
  var table = FileTable.new()
  first = table.add(empty_file())
  expect table.remove(first) is not none and table.remove(first) is none

  second = table.add(empty_file())
  expect table.slots.size == 1 and table.has(second) and not table.has(first)
  expect table.remove(first) is none and table.has(second)
}

test "a slot is retired before its ids would repeat" {
  var table = FileTable.new()
  first = table.add(empty_file())
  _ = table.remove(first)
  table.slots[0].generation = generations - 1

  last = table.add(empty_file())
  expect last.slot() == 0 and table.remove(last) is not none
  expect table.add(empty_file()).slot() == 1
  expect not table.has(first) and not table.has(last)
}
