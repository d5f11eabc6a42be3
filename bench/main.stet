// Times the package on a file of 1 GiB, and on files of up to a million runs.

import random
import ../clones { FileId, Volume }
import ../test/support/shuffling { shuffled_blocks }
import ./timing { timed }

fn large_file() {
  (block_size, blocks) = (4096, 1 << 18)
  var volume = Volume.new(2 * blocks, block_size), rng = random.new(1)
  var megabyte = rng.bytes(1 << 20)
  block = rng.bytes(block_size)
  original = volume.create()

  timed("write 1 GiB", 1024, "a MiB", () => {
    for at in 0..1024 { volume.write(original, at << 20, megabyte) }
  })

  timed("clone it, and delete the clone", 100_000, "a pair", () => {
    for _ in 0..100_000 { volume.delete(volume.clone(original)) }
  })

  clone = volume.clone(original)
  for name in ["write random blocks of a clone", "write them again, in place"] {
    timed(name, blocks, "a write", () => {
      for _ in 0..blocks { volume.write(clone, rng.below(blocks) * block_size, block) }
    })
  }

  timed("read the clone", 1024, "a MiB", () => {
    for at in 0..1024 { _ = volume.read_into(clone, at << 20, edit megabyte) }
  })
}

// Makes a file whose blocks are those of `source` in a random order, so nearly each is an extent.
fn shuffled(edit volume: Volume, source: FileId, blocks: Int) -> FileId {
  var rng = random.new(2)
  block_size = volume.block_size()
  file = volume.create()
  for to, from in shuffled_blocks(blocks, edit rng) {
    volume.clone_range(source, from * block_size, file, to * block_size, block_size)
  }

  file
}

// The blocks are small, so that the time is spent on the runs and not on their bytes.
fn many_runs(runs: Int) {
  block_size = 16
  var volume = Volume.new(2 * runs, block_size, copy_blocks: 1), rng = random.new(3)
  original = volume.create()
  volume.write(original, 0, rng.bytes(runs * block_size))
  Console.print("\n{runs.with_commas()} runs")

  var scattered = original
  timed("clone single blocks in a random order", runs, "a block", () => {
    scattered = shuffled(edit volume, original, runs)
  })

  timed("write every other block of those", runs / 2, "a write", () => {
    for block in 0..runs by 2 { volume.write(scattered, block * block_size, "x") }
  })

  var clone = original
  timed("clone that file", runs, "a run", () => { clone = volume.clone(scattered) })
  timed("list the shared runs", runs, "a run", () => {
    if volume.shared_runs().is_empty() { panic("the clone shares its blocks") }
  })

  timed("delete the clone", runs, "a run", () => volume.delete(clone))
  timed("delete the file", runs, "a run", () => volume.delete(scattered))
}

fn main() {
  large_file()
  for runs in [10_000, 100_000, 1_000_000] { many_runs(runs) }
}
