// The work whose peak memory test/memory.stet checks. slow/full_size.stet runs some of it larger.

import random
import ../../clones { FileId, Volume }
import ./checks { check }
import ./shuffling { shuffled_blocks }

const block = 4096

fn check_used(volume: Volume, blocks: Int) {
  check(volume.used_blocks() == blocks, "{blocks} blocks are used")
}

// An image is written in a random order, and cloned twice. The second clone then grows, and has
// snapshots. Or else both clones are deleted, and the image does.
pub fn growing_machine(blocks: Int, snapshots: Int, deletes_clones: Bool) {
  var volume = Volume.new(1 << 20), rng = random.new(1)
  (image, bytes) = (volume.create(), rng.bytes(block))
  for at in shuffled_blocks(blocks, edit rng) { volume.write(image, at * block, bytes) }

  clones = List.filled_by(2, _ => volume.clone(image))
  if deletes_clones {
    for clone in clones { volume.delete(clone) }
  }

  machine = if deletes_clones { image } else { clones[1] }
  kept = List.filled_by(snapshots, _ => {
    for _ in 0..20 { volume.write(machine, volume.size(machine), bytes) }
    volume.clone(machine)
  })

  check_used(volume, blocks + 20 * snapshots)
  for at, snapshot in kept {
    check(volume.size(snapshot) == (blocks + 20 * (at + 1)) * block, "a snapshot keeps its size")
  }
}

// A file with no two blocks side by side is cloned several times before each write.
pub fn bursts_of_clones(blocks: Int, clones_each_time: Int) {
  var volume = Volume.new(1 << 20), rng = random.new(1)
  (a, b, bytes) = (volume.create(), volume.create(), rng.bytes(block))
  for at in 0..blocks {
    volume.write(a, at * block, bytes)
    volume.write(b, at * block, "x")
  }

  volume.delete(b)
  for k in 0..500 {
    for _ in 0..clones_each_time { _ = volume.clone(a) }
    volume.write(a, 32 * k * block, "x")
  }

  check_used(volume, blocks + 32 * 500)
}

// Returns a file that has random bytes in its even blocks, and zeros in its odd ones.
fn half_zeros(edit volume: Volume, blocks: Int, edit rng: random.Rng) -> FileId {
  (image, zeros) = (volume.create(), List.filled(block, u8(0)))
  for at in 0..blocks by 2 {
    volume.write(image, at * block, rng.bytes(block))
    volume.write(image, (at + 1) * block, zeros)
  }

  image
}

// Clones the images in turn, and writes to block 2k of clone k.
fn machines_of(
  edit volume: Volume,
  images: [FileId],
  count: Int,
  edit rng: random.Rng,
) -> List<FileId> {
  List.filled_by(count, k => {
    machine = volume.clone(images[k % images.size])
    volume.write(machine, 2 * k * block, rng.bytes(block))
    machine
  })
}

// Sums up the start of each of a file's blocks. Those that differ at all differ there.
fn digest(volume: Volume, file: FileId) -> u64 {
  var sum: u64 = 0, start = List.filled(8, u8(0))
  for offset in 0..volume.size(file) by block {
    _ = volume.read_into(file, offset, edit start)
    sum = sum *% 1_000_003 +% (start.le64(0) else panic("it has eight bytes"))
  }

  sum
}

// An image and its clones are all shared again. Each clone had copied a unit, and keeps one block.
pub fn fleet(blocks: Int, clones: Int, freed: Int, used: Int) {
  var volume = Volume.new(1 << 20), rng = random.new(1)
  image = half_zeros(edit volume, blocks, edit rng)
  files = [image] + machines_of(edit volume, [image], clones, edit rng)
  check_used(volume, blocks + 32 * clones)

  before = files.map(file => digest(volume, file))
  check(volume.share_again(files) == freed, "sharing again frees {freed}")
  check_used(volume, used)
  check(files.map(file => digest(volume, file)) == before, "every file reads as before")
}

pub fn mixed_fleets() {
  var volume = Volume.new(1 << 20), rng = random.new(1)
  images = List.filled_by(2, _ => half_zeros(edit volume, 32_768, edit rng))
  machines = machines_of(edit volume, images, 1000, edit rng)
  check_used(volume, 97_536)

  check(volume.share_again(machines) == 31_000, "sharing again frees 31,000")
  check_used(volume, 66_536)
  for at, image in images {
    for extent in volume.extents(image) {
      check(
        extent.first_block == at * 32_768 + extent.offset / block,
        "an image stays where it was",
      )
    }

    check(volume.measure([image]).blocks == 32_768, "an image keeps all its blocks")
  }
}

fn fill(edit volume: Volume, edit rng: random.Rng) -> FileId {
  (file, bytes) = (volume.create(), rng.bytes(block))
  for at in 0..volume.free_blocks() { volume.write(file, at * block, bytes) }
  file
}

// Fills the volume with small files. Each reads back as written, and then zeros if it's extended.
fn fill_with_small(edit volume: Volume, size: Int, edit rng: random.Rng) -> List<FileId> {
  (noise, zeros) = (rng.bytes(volume.free_blocks() + size), List.filled(block - size, u8(0)))
  files = List.filled_by(volume.free_blocks(), at => {
    file = volume.create()
    volume.write(file, 0, noise[at..at + size])
    file
  })

  for at, file in files {
    volume.resize(file, block)
    bytes = volume.read(file, 0, block)
    check(bytes[..size] == noise[at..at + size] and bytes[size..] == zeros, "a file reads back")
  }

  files
}

pub fn small_files(blocks: Int, follow_large: Bool) {
  var volume = Volume.new(blocks), rng = random.new(1)
  if follow_large { volume.delete(fill(edit volume, edit rng)) }
  _ = fill_with_small(edit volume, 3000, edit rng)
}

pub fn changing_sizes() {
  var volume = Volume.new(65_536), rng = random.new(1)
  volume.clear_range(fill(edit volume, edit rng), 0, 65_536 * block)
  for file in fill_with_small(edit volume, 3500, edit rng) { volume.delete(file) }
  volume.delete(fill(edit volume, edit rng))
  _ = fill_with_small(edit volume, 1000, edit rng)
}

// What keeps track of each size's frames mustn't pile up either.
pub fn every_size() {
  var volume = Volume.new(65_536), rng = random.new(1)
  volume.delete(fill(edit volume, edit rng))
  for size in 16..1024 by 16 {
    for file in fill_with_small(edit volume, size, edit rng) { volume.delete(file) }
  }
}
