// These tests see inside a volume. Those of its public calls are in tests/.

import random
import ./internals/device { pages_with_memory }
import ./internals/transfer { page_size }

test "a queue that frees its oldest block at each step doesn't pile up memory" {
  size = each(512, 4096, 6000)
  var volume = Volume.new(1000, block_size: size)
  (queue, hole) = (volume.create(), volume.create())
  volume.resize(hole, size)
  for at in 0..1000 {
    volume.write(queue, at * size, "x".repeat(size))
    if at > 0 { volume.clone_range(hole, 0, queue, (at - 1) * size, size) }
  }

  expect volume.used_blocks() == 1 and pages_with_memory(volume.storage.device).size <= 2
}

// Returns the pages that take memory, though no file has a block that reaches into them.
fn Volume.wasted_pages(self, files: [FileId]) -> List<Int> {
  size = @block_size()
  var needed = Set<Int>()
  for extent in files.flat_map(file => @extents(file)) {
    start = extent.first_block * size
    end = start + extent.length.round_up(size)
    for page in start / page_size..end.ceil_div(page_size) { _ = needed.add(page) }
  }

  pages_with_memory(@storage.device).filter(page => not needed.has(page))
}

// Makes one of the calls that can free blocks. Its offset and length are up to a few pages.
fn Volume.change(edit self, edit files: [FileId], edit rng: random.Rng) {
  (size, at) = (@block_size(), rng.below(files.size))
  (file, other) = (files[at], files[rng.below(files.size)])
  (offset, length) = (rng.below(8 * page_size), rng.below(3 * page_size))
  match rng.below(8) {
    0 => {
      files[at] = @clone(other)
      @delete(file)
    }
    1 => @resize(file, offset)
    2..=3 => @write(file, offset, List.filled(length, u8(1)))
    4 => _ = @share_again([file, other])
    5 => @clear_range(file, offset, length)
    else => {
      from = rng.below(@size(other) + 1) / size * size
      whole_blocks = min(length, @size(other) - from) / size * size
      @clone_range(other, from, file, offset / size * size, whole_blocks)
    }
  }
}

test "only the pages that hold part of a block in use take memory" (seed: u64) {
  var rng = random.new(seed)
  size = [1, 7, 512, 1000, 4096, 6000, 8192][rng.below(7)]
  block_count = rng.between(4 * page_size, 30 * page_size) / size
  var volume = Volume.new(block_count, size, copy_blocks: rng.between(1, 8))
  var files = List.filled_by(3, _ => volume.create())
  for _ in 0..40 {
    volume.change(edit files, edit rng) catch :full {}
    expect volume.wasted_pages(files) == []
  }

  for file in files { volume.delete(file) }
  expect volume.wasted_pages([]) == []
}
