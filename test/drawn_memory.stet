// Draws histories of calls, and checks that none of them takes memory again for what's already paid
// for. The limits don't depend on what was drawn.

import random
import ../clones { FileId, Volume }
import ./support/checks { check_peaks }
import ./support/shuffling { shuffled_blocks }

// With such small blocks nearly all of the memory is for runs, and an image's take over 0.5 MB. So
// a history that paid for them again at one clone in twenty would be over its limit.
const tiny_block = 8
const image_blocks = 32_768

table Kind  | megabytes: Int {
  snapshots | 25
  bursts    | 25
  fleets    | 35
  sizes     | 175
}

const seeds = 6

// Its blocks are in a random order, and most have another file's between them.
fn scattered_image(edit volume: Volume, edit rng: random.Rng) -> FileId {
  (image, other) = (volume.create(), volume.create())
  for at in shuffled_blocks(image_blocks, edit rng) {
    volume.write(image, at * tiny_block, rng.bytes(tiny_block))
    if rng.chance(0.8) {
      volume.write(other, volume.size(other), rng.bytes(tiny_block))
    }
  }

  image
}

type Change = append | overwrite | clear | clone_range | cut

// Each history only has some kinds of change, since one kind may hide what another costs.
fn some_changes(edit rng: random.Rng) -> List<Change> {
  List.filled_by(2, _ => Change.all[rng.below(Change.all.size)])
}

// Changes up to 20 blocks that are near each other, one to a call.
fn change(edit volume: Volume, file: FileId, kinds: [Change], edit rng: random.Rng) {
  first = rng.below(image_blocks / 2)
  for block in first..first + rng.between(1, 20) {
    (offset, size) = (block * tiny_block, volume.size(file))
    match kinds[rng.below(kinds.size)] {
      :append => volume.write(file, size, rng.bytes(tiny_block))
      :overwrite => volume.write(file, offset, rng.bytes(tiny_block))
      :clear => volume.clear_range(file, offset, tiny_block)
      :clone_range =>
        volume.clone_range(file, rng.below(100) * tiny_block, file, offset, tiny_block)
      :cut => volume.resize(file, size - tiny_block)
    }
  }
}

fn pick(files: [FileId], edit rng: random.Rng) -> FileId { files[rng.below(files.size)] }

// After a past of clones and deletes, a few busy files are changed and cloned by turns. Sometimes a
// snapshot takes over from one of them.
fn snapshots(edit rng: random.Rng) {
  var volume = Volume.new(1 << 20, tiny_block, copy_blocks: 1)
  var files: List<FileId> = [scattered_image(edit volume, edit rng)]
  for _ in 0..rng.between(2, 8) {
    files.push(volume.clone(pick(files, edit rng)))
    if rng.chance(0.3) { volume.delete(files.swap_remove(rng.below(files.size))) }
  }

  kinds = some_changes(edit rng)
  var busy = List.filled_by(rng.between(1, 3), _ => pick(files, edit rng))
  for _ in 0..1000 {
    at = rng.below(busy.size)
    change(edit volume, busy[at], kinds, edit rng)
    files.push(volume.clone(busy[at]))
    if rng.chance(0.1) { busy[at] = files[files.size - 1] }
  }
}

// Any file may be changed, deleted or cloned several times in a row, so a burst's source may be
// busy, or an old snapshot, or come from a file that has only ever been cloned once at a time.
fn bursts(edit rng: random.Rng) {
  var volume = Volume.new(1 << 20, tiny_block, copy_blocks: 1)
  var files: List<FileId> = [scattered_image(edit volume, edit rng)]
  (kinds, first_burst) = (some_changes(edit rng), rng.below(200))
  for round in 0..400 {
    file = pick(files.last_items([1, 10, files.size][rng.below(3)]), edit rng)
    if round < first_burst or rng.chance(0.7) { change(edit volume, file, kinds, edit rng) }
    for _ in 0..if round < first_burst { 1 } else { rng.between(1, 6) } {
      files.push(volume.clone(file))
    }

    if rng.chance(0.2) { volume.delete(files.remove(rng.below(files.size))) }
  }
}

// Returns an image that sharing again would cut into many runs. It's new, in one run or in many, or
// else it's a much changed clone of another.
fn repetitive_image(edit volume: Volume, others: [FileId], edit rng: random.Rng) -> FileId {
  image = if not others.is_empty() and rng.chance(0.5) {
    volume.clone(pick(others, edit rng))
  } else if rng.chance(0.5) {
    scattered_image(edit volume, edit rng)
  } else {
    volume.create()
  }

  volume.write(image, volume.size(image), rng.bytes(image_blocks * tiny_block - volume.size(image)))
  (step, share) = (rng.between(2, 5), [0.2, 0.6, 1.0][rng.below(3)])
  for block in 0..image_blocks by step {
    if not rng.chance(share) { continue }

    repeated = volume.read(image, rng.below(image_blocks) * tiny_block, tiny_block)
    volume.write(
      image,
      block * tiny_block,
      if rng.chance(0.5) { repeated } else { [0; tiny_block] },
    )
  }

  image
}

// Clones of some images, and clones of those, are shared again in any order, with or without the
// images. That's done in one call, or a few files at a time.
fn fleets(files_to_a_call: Int, edit rng: random.Rng) {
  var volume = Volume.new(1 << 20, tiny_block, copy_blocks: 1), files = List<FileId>()
  images = rng.between(1, 3)
  for _ in 0..images { files.push(repetitive_image(edit volume, files, edit rng)) }

  kinds = some_changes(edit rng)
  for _ in 0..300 {
    clone = volume.clone(pick(if rng.chance(0.5) { files[..images] } else { files }, edit rng))
    if rng.chance(0.7) { change(edit volume, clone, kinds, edit rng) }
    files.push(clone)
  }

  if rng.chance(0.5) { files.remove_range(0, images) }
  rng.shuffle(edit files)
  for listed in files.chunks(files_to_a_call) { _ = volume.share_again(listed) }
}

// Again and again, some of the files are deleted or cleared, and files of another size take their
// place. They never have more than 128 MB in all, so the rest of the limit is for keeping track.
fn sizes(edit rng: random.Rng) {
  var volume = Volume.new(1 << 20), files = List<FileId>(), total = 0
  noise = rng.bytes(1 << 18)
  for _ in 0..10 {
    size = [rng.between(1000, 3500), rng.between(1000, 3500), 4096, noise.size][rng.below(4)]
    while total + size <= 128_000_000 {
      files.push(volume.create())
      volume.write(files[files.size - 1], 0, noise[..size])
      total += size
    }

    (clears, is_scattered) = (rng.chance(0.5), rng.chance(0.7))
    if is_scattered { rng.shuffle(edit files) }
    for file in files.split_off(files.size * rng.below(4) / 4) {
      total -= volume.size(file)
      if clears { volume.clear_range(file, 0, noise.size) } else { volume.delete(file) }
    }
  }
}

fn main() {
  cases = Kind.all.flat_map(kind => List.filled_by(seeds, seed => (kind, u64(seed))))
  check_peaks(cases.map(((kind, seed)) => ("{kind.name} {seed}", kind.megabytes)), at => {
    (kind, seed) = cases[at]
    var rng = random.new(seed)
    match kind {
      :snapshots => snapshots(edit rng)
      :bursts => bursts(edit rng)
      :fleets => fleets([1000, 10, 1][Int(seed % 3)], edit rng)
      :sizes => sizes(edit rng)
    }
  })
}
