// The example in README.md.

import ../clones { Volume }

fn main() {
  var volume = Volume.new(block_count: 1000)
  original = volume.create()
  volume.write(original, 0, List.filled(1 << 20, u8('a')))

  draft = volume.clone(original)   // This takes no blocks.
  volume.write(draft, 0, "hello")  // This copies the first 128 KiB.

  Console.print(volume.read(original, 0, 5).utf8_lossy())  // aaaaa
  Console.print(volume.read(draft, 0, 5).utf8_lossy())     // hello
  for range in volume.shared_ranges(draft) {
    Console.print("{range.length} bytes at {range.offset}")  // 917504 bytes at 131072
  }

  usage = volume.measure([draft])
  Console.print("{usage.exclusive_blocks} of {usage.blocks} are its own")  // 32 of 256 are its own
  Console.print("{volume.preview_share_again([original, draft])}")  // 286
  Console.print("{volume.share_again([original, draft])}")  // 286, since only two blocks differ.

  volume.clear_range(draft, 0, length: 4096)  // This frees the block that had "hello".
  Console.print("{volume.used_blocks()}")     // 1
}
