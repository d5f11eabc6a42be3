test "a few bytes take a short frame, until they grow" {
  var frames = Frames.new()
  short = frames.add(1, "ab")
  expect frames.bytes(short) == [0, 'a', 'b'] and frames.pool.is_empty()
  expect frames.overwrite(short, 3, 0, "x") == short

  frames.share(short)
  separate = frames.overwrite(short, 3, 1, "y")
  expect frames.bytes(separate) == "xyb".bytes and frames.bytes(short) == "xab".bytes

  grown = frames.overwrite(short, 3, 4, "z")
  expect frames.bytes(grown).size == page_size
  expect frames.bytes(grown)[..5] == ['x', 'a', 'b', 0, 'z']
}
