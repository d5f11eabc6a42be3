// Checks that cloning takes time for each run, and none for each block, for the rest of the volume
// or for the runs that the file used to have. Each check times the same work at two sizes, so it
// doesn't depend on the machine's speed.

import random
import ../clones { FileId, Volume }
import ./support/checks { check }
import ./support/shuffling { shuffled_blocks }

// The wrong kind of cost would make the larger size at least 64 times slower than it should be. The
// right kind makes it about twice as slow at worst, since less of it fits in the cache.
const growth = 64
const allowed_slowdown = 5

// A file that's cloned again with no change between takes a shortcut, so both ways are timed.
type Call = clone | clone_after_change | clone_range

// A file to clone, and an empty one to clone it into.
data Case { volume: Volume, file: FileId, target: FileId }

fn one_run(blocks: Int) -> Case {
  var volume = Volume.new(blocks, block_size: 16)
  (file, target) = (volume.create(), volume.create())
  volume.write(file, 0, List.filled(blocks * 16, u8(7)))
  Case { volume, file, target }
}

// The file is every other piece of another, in a random order.
fn scattered(runs: Int, blocks_each: Int) -> Case {
  Case { volume: unscattered, file: original, target } = one_run(2 * runs * blocks_each)
  var volume = unscattered, rng = random.new(1)
  file = volume.create()
  length = blocks_each * volume.block_size()
  for at, piece in shuffled_blocks(runs, edit rng) {
    volume.clone_range(original, 2 * piece * length, file, at * length, length)
  }

  Case { volume, file, target }
}

// The file is one extent, which another has cut into many runs.
fn striped(runs: Int) -> Case {
  var case = one_run(runs)
  stripes = case.volume.create()
  size = case.volume.block_size()
  for at in 0..runs * size by 2 * size { case.volume.clone_range(case.file, at, stripes, at, size) }
  case
}

// The file is one block, from the middle of a scattered one.
fn among(runs: Int) -> Case {
  var case = scattered(runs, 1)
  small = case.volume.create()
  size = case.volume.block_size()
  case.volume.clone_range(case.file, runs / 2 * size, small, 0, size)
  Case { ..case, file: small }
}

// A file's runs may be extents of its own, or come from other files that share parts of one.
type Shape = many_extents | striped_extent

// The ways that a file of many runs can come to have just one.
type Cleanup = cut | changed_and_cut | overwritten | cloned_over | punched | cleared | mended

// The file has at most one run now, but had many when it was cloned twice.
fn with_past(runs: Int, shape: Shape, cleanup: Cleanup) -> Case {
  size = 16
  var volume = Volume.new(3 * runs, block_size: size)
  (rough, smooth, stripes) = (volume.create(), volume.create(), volume.create())
  bytes = List.filled(runs * size, u8(7))
  for original in [rough, smooth] { volume.write(original, 0, bytes) }

  // Every other block is the smooth file's up to here, and is shared with the stripes from here on.
  mixed = if shape is :many_extents { bytes.size } else { 128 * size }
  file = volume.clone(rough)
  for at in 0..mixed by 2 * size { volume.clone_range(smooth, at, file, at, size) }
  for at in mixed..bytes.size by 2 * size { volume.clone_range(rough, at, stripes, at, size) }
  for _ in 0..2 { volume.delete(volume.clone(file)) }

  match cleanup {
    :cut => volume.resize(file, size)
    :changed_and_cut => {
      for at in 0..mixed by 8 * size { volume.clone_range(rough, at, file, at, size) }
      volume.resize(file, size)
    }
    :overwritten => volume.write(file, 0, bytes)
    :cloned_over => volume.clone_range(smooth, 0, file, 0, bytes.size)
    :punched => {
      hole = volume.create()
      volume.resize(hole, bytes.size)
      volume.clone_range(hole, 0, file, 0, bytes.size)
    }
    :cleared => volume.clear_range(file, 0, bytes.size - size)
    :mended => {
      for at in size..mixed by 2 * size { volume.clone_range(smooth, at, file, at, size) }
      volume.clone_range(smooth, mixed, file, mixed, bytes.size - mixed)
    }
  }

  target = volume.create()
  Case { volume, file, target }
}

// Clones the whole file, and then gives up the clone's blocks.
fn Case.clone_once(edit self, call: Call) {
  match call {
    :clone => @volume.delete(@volume.clone(@file))
    :clone_after_change => {
      @volume.clone_range(@file, 0, @file, 0, @volume.block_size())
      @volume.delete(@volume.clone(@file))
    }
    :clone_range => {
      @volume.clone_range(@file, 0, @target, 0, @volume.size(@file))
      @volume.resize(@target, 0)
    }
  }
}

fn Case.time(edit self, call: Call, repeats: Int) -> Duration {
  start = Clock.monotonic()
  for _ in 0..repeats { @clone_once(call) }
  Clock.monotonic() - start
}

// The small case is repeated `work_ratio` times as often, so the two should take about as long.
// They take turns and the best times count, since a busy machine can only add to a time.
fn check_cost(rule: Str, take small: Case, take large: Case, repeats: Int, work_ratio: Int = 1) {
  for call in Call.all {
    var small_time = 1h, large_time = 1h
    for _ in 0..25 {
      small_time = min(small_time, small.time(call, repeats * work_ratio))
      large_time = min(large_time, large.time(call, repeats))
    }

    Console.print("{call.name} {rule}: {small_time} and {large_time}")
    check(large_time <= small_time * allowed_slowdown, "{call.name} {rule}")
  }
}

fn main() {
  check_cost("ignores a run's length", one_run(1 << 8), one_run(1 << 22), repeats: 2000)
  check_cost(
    "ignores the lengths of many runs",
    scattered(100, 256),
    scattered(100, 256 * growth),
    repeats: 20,
  )

  check_cost("ignores other files' runs", among(100), among(200_000), repeats: 2000)
  check_cost(
    "is linear in the file's extents",
    scattered(500, 1),
    scattered(500 * growth, 1),
    repeats: 1,
    work_ratio: growth,
  )

  check_cost(
    "is linear in the runs under one extent",
    striped(4000),
    striped(4000 * growth),
    repeats: 1,
    work_ratio: growth,
  )

  for shape in Shape.all {
    for cleanup in Cleanup.all {
      check_cost(
        "ignores a file's past ({shape.name}, {cleanup.name})",
        with_past(256, shape, cleanup),
        with_past(250_000, shape, cleanup),
        repeats: 500,
      )
    }
  }
}
