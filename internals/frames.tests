import random

fn Frames.first_bytes(self, frame: Frame, length: Within) -> List<u8> {
  var bytes = List.filled(length, u8('?'))
  @read(frame, 0, edit bytes)
  bytes
}

test "a few bytes take a short frame, until they outgrow it" {
  var frames = Frames.new()
  short = frames.add(1, "ab")
  expect short is :short(_) and frames.first_bytes(short, 3) == [0, 'a', 'b']
  expect frames.overwrite(short, 3, 0, "x") == short

  frames.share(short)
  separate = frames.overwrite(short, 3, 1, "y")
  expect frames.first_bytes(separate, 3) == "xyb".bytes
    and frames.first_bytes(short, 3) == "xab".bytes
  expect frames.pool.size == page_size

  grown = frames.overwrite(short, 3, 16, "z")
  expect grown is :full(_)
    and frames.first_bytes(grown, 17) == concat(["xab", "\0".repeat(13), "z"])
}

// Frames of a few sizes come and go in any order. Each size can leave part of a page empty, and a
// few spare frames may be left.
test "frames keep their bytes, and the pool is never larger than they have needed" (seed: u64) {
  var rng = random.new(seed), frames = Frames.new(), live = List<(Frame, List<u8>)>(), most = 0
  sizes = [rng.between(1, 300), rng.between(1, longest_short), longest_short, page_size]
  for _ in 0..6 {
    size = sizes[rng.below(sizes.size)]
    for _ in 0..rng.below(150) {
      bytes = rng.bytes(size)
      live.push((frames.add(0, bytes), bytes))
    }

    most = max(most, live.sum(((_, bytes)) => bytes.size.round_up(16)))
    expect frames.pool.size < most + 3 * page_size + fewest_to_remove * longest_short

    rng.shuffle(edit live)
    for (frame, _) in live.split_off(rng.below(live.size + 1)) { frames.release(frame) }
    for (frame, bytes) in live { expect frames.first_bytes(frame, bytes.size) == bytes }
  }
}
