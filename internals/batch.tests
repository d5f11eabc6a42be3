import random

test "a batch counts short and long ranges that overlap" (seed: u64) {
  size = 600
  var rng = random.new(seed), counts = List.filled(size, 1), ranges = List<(Int, Int)>()
  var storage = Storage.new(size, block_size: 1, copy_blocks: 1) else panic("it fits")
  _ = storage.allocate(size, none)

  var gains = Batch.new(:gain)
  for _ in 0..rng.below(12) {
    start = rng.below(size)
    end = rng.between(start + 1, size)
    ranges.push((start, end))
    gains.add(edit storage, Span { start, end })
    for edit count in counts[start..end] { count += 1 }
  }

  gains.finish(edit storage)
  storage.space.each_run(0, size, run => {
    expect counts[run.start..run.end].all(count => count == run.count)
  })

  var losses = Batch.new(:loss)
  losses.add(edit storage, Span { start: 0, end: size })
  for (start, end) in ranges { losses.add(edit storage, Span { start, end }) }
  losses.finish(edit storage)
  expect storage.space.free_blocks() == size
}
