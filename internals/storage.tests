import random

test "a batch counts short and long ranges that overlap" (seed: u64) {
  size = 600
  var rng = random.new(seed), counts = List.filled(size, 1), ranges = List<(Int, Int)>()
  var storage = Storage { block_size: 1, copy_blocks: 1, space: Space.new(size) }
  storage.device.grow_to(storage.space.allocate(size, none).end)

  var gains = Batch.new(1)
  for _ in 0..rng.below(12) {
    start = rng.below(size)
    end = rng.between(start + 1, size)
    ranges.push((start, end))
    gains.add(edit storage, start, end)
    for edit count in counts[start..end] { count += 1 }
  }

  gains.finish(edit storage)
  storage.space.each_run(0, size, run => {
    expect counts[run.start..run.end].all(count => count == run.value)
  })

  var losses = Batch.new(-1)
  losses.add(edit storage, 0, size)
  for (start, end) in ranges { losses.add(edit storage, start, end) }
  losses.finish(edit storage)
  expect storage.space.free_blocks() == size
}
