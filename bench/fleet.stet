// Times measuring and sharing again on 1,000 clones of a 1 GiB image, with one write to each. The
// image is first in one run, and then written in a random order.

import random
import ../clones { Refusal, Volume }

const block = 4096
const blocks = 262_144

fn timed(name: Str, work: fn() fails Refusal) {
  start = Clock.monotonic()
  work()
  Console.print("  {name.pad_end(16)}{Clock.monotonic() - start}")
}

fn fleet(is_scattered: Bool) {
  var volume = Volume.new(1 << 20), rng = random.new(1), order = List.filled_by(blocks, at => at)
  if is_scattered { rng.shuffle(edit order) }
  image = volume.create()
  for at in order { volume.write(image, at * block, rng.bytes(block)) }

  var machines = List<clones.FileId>()
  Console.print(if is_scattered { "A scattered image" } else { "An image in one run" })
  timed(
    "clone and write",
    () => for at in 0..1000 {
      machines.push(volume.clone(image))
      volume.write(machines[at], 32 * at * block, rng.bytes(block))
    },
  )

  timed("measure", () => _ = volume.measure(machines))
  timed("preview", () => _ = volume.preview_share_again([image] + machines))
  timed("share again", () => _ = volume.share_again([image] + machines))
}

fn main() {
  for is_scattered in [false, true] { fleet(is_scattered) }
}
