test "a slot is used again, but its old id isn't" {
  var table = FileTable.new()
  first = table.add(File.new())
  expect table.remove(first) is not none and table.remove(first) is none

  second = table.add(File.new())
  expect table.slots.size == 1 and table.has(second) and not table.has(first)
  expect table.remove(first) is none and table.has(second)
}

test "a slot is retired before its ids would repeat" {
  var table = FileTable.new()
  first = table.add(File.new())
  _ = table.remove(first)
  table.slots[0].generation = generations - 1

  last = table.add(File.new())
  expect last.slot() == 0 and table.remove(last) is not none
  expect table.add(File.new()).slot() == 1
  expect not table.has(first) and not table.has(last)
}
