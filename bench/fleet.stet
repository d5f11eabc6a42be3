// Times measuring and sharing again on 1,000 clones of a 1 GiB image, with one write to each.

import random
import ../clones { FileId, Volume }
import ../test/support/shuffling { shuffled_blocks }
import ./timing { timed }

const block = 4096
const blocks = 262_144
const clone_count = 1000

table Image  | title: Str {
  in_order   | "An image in one run"
  half_zeros | "An image in one run, with every other block zeros"
  scattered  | "A scattered image"
}

fn fleet(kind: Image) {
  var volume = Volume.new(1 << 20), rng = random.new(1)
  order = if kind is :scattered {
    shuffled_blocks(blocks, edit rng)
  } else {
    List.filled_by(blocks, at => at)
  }

  image = volume.create()
  for at in order {
    is_zeros = kind is :half_zeros and at % 2 == 1
    volume.write(
      image,
      at * block,
      if is_zeros { List.filled(block, u8(0)) } else { rng.bytes(block) },
    )
  }

  var machines = List<FileId>()
  Console.print(kind.title)
  timed(
    "clone and write",
    clone_count,
    "a clone",
    () => for at in 0..clone_count {
      machines.push(volume.clone(image))
      volume.write(machines[at], 32 * at * block, rng.bytes(block))
    },
  )

  timed("measure", clone_count, "a clone", () => _ = volume.measure(machines))
  timed("preview", clone_count, "a clone", () => _ = volume.preview_share_again([image] + machines))
  timed("share again", clone_count, "a clone", () => _ = volume.share_again([image] + machines))
}

fn main() {
  for kind in Image.all { fleet(kind) }
}
