// These tests see inside a volume. Those of its public calls are in tests/.

import ./internals/device { pages_with_memory }

test "a queue that frees its oldest block at each step doesn't pile up memory" {
  size = each(512, 4096, 6000)
  var volume = Volume.new(1000, block_size: size)
  (queue, hole) = (volume.create(), volume.create())
  volume.resize(hole, size)
  for at in 0..1000 {
    volume.write(queue, at * size, "x".repeat(size))
    if at > 0 { volume.clone_range(hole, 0, queue, (at - 1) * size, size) }
  }

  expect volume.used_blocks() == 1 and pages_with_memory(volume.storage.device).size <= 2
}
