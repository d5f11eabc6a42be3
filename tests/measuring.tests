import ../clones { FileId, Usage, Volume }
import ./helpers { file_with }

fn measured(volume: Volume, files: [FileId]) -> (Int, Int) {
  Usage { blocks, exclusive_blocks } = volume.measure(files)
  (blocks, exclusive_blocks)
}

test "a block counts once, and is exclusive if no unlisted file points to it" {
  var volume = Volume.new(100, block_size: 4, copy_blocks: 4)
  a = file_with(edit volume, "aaaabbbbccccdddd")
  (b, c) = (volume.clone(a), volume.clone(a))
  volume.write(c, 0, "X")
  d = file_with(edit volume, "eeee")
  volume.clone_range(d, 0, d, 4, 4)

  expect measured(volume, [a]) == (4, 0) and measured(volume, [a, a]) == (4, 0)
  expect measured(volume, [a, b]) == (4, 4)
  expect measured(volume, [a, c]) == (8, 4)
  expect measured(volume, [a, b, c]) == (8, 8)
  expect measured(volume, [d]) == (1, 1)
  expect measured(volume, []) == (0, 0)

  were_free = volume.free_blocks()
  for file in [a, c] { volume.delete(file) }
  expect volume.free_blocks() == were_free + 4
}

test "a deleted file is refused, even if a listed one has taken its slot" {
  var volume = Volume.new(100, block_size: 4)
  deleted = volume.create()
  volume.delete(deleted)
  file = file_with(edit volume, "aaaa")
  expect volume.measure([file, deleted]) fails :no_such_file
}
