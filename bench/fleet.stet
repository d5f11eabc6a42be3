// Times measuring and sharing again on 1,000 clones of a 1 GiB image, with one write to each. The
// image is first in one run, and then written in a random order.

import random
import ../clones { FileId, Volume }
import ../test/support/shuffling { shuffled_blocks }
import ./timing { timed }

const block = 4096
const blocks = 262_144
const clone_count = 1000

fn fleet(is_scattered: Bool) {
  var volume = Volume.new(1 << 20), rng = random.new(1)
  order = if is_scattered {
    shuffled_blocks(blocks, edit rng)
  } else {
    List.filled_by(blocks, at => at)
  }

  image = volume.create()
  for at in order { volume.write(image, at * block, rng.bytes(block)) }

  var machines = List<FileId>()
  Console.print(if is_scattered { "A scattered image" } else { "An image in one run" })
  timed(
    "clone and write",
    clone_count,
    "a clone",
    () => for at in 0..clone_count {
      machines.push(volume.clone(image))
      volume.write(machines[at], 32 * at * block, rng.bytes(block))
    },
  )

  timed("measure", clone_count, "a clone", () => _ = volume.measure(machines))
  timed("preview", clone_count, "a clone", () => _ = volume.preview_share_again([image] + machines))
  timed("share again", clone_count, "a clone", () => _ = volume.share_again([image] + machines))
}

fn main() {
  for is_scattered in [false, true] { fleet(is_scattered) }
}
