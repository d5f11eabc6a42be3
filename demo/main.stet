// Clones a disk image for two virtual machines, and shows what stays shared as they write to it.

import ../clones { FileId, Volume }

const kib = 1024
const image_size = 4096 * kib

// Draws a mark for each 128 KiB of a file. It's = where that's shared, and # where it isn't.
fn picture(volume: Volume, file: FileId) -> Text {
  ranges = volume.shared_ranges(file)
  var marks = ""
  for offset in 0..volume.size(file) by 128 * kib {
    is_shared = ranges.any(range => range.offset <= offset < range.offset + range.length)
    marks.push(if is_shared { '=' } else { '#' })
  }

  marks
}

fn show(volume: Volume, title: Str, files: [(Str, FileId)]) {
  Console.print("{title}: {volume.used_blocks() * volume.block_size() / kib} KiB in use")
  for (name, file) in files { Console.print("  {name.pad_end(6)}{picture(volume, file)}") }
}

fn main() {
  var volume = Volume.new(block_count: 10_000)
  image = volume.create()
  volume.write(image, 0, List.filled(image_size, u8('i')))

  web = volume.clone(image)
  mail = volume.clone(image)
  files = [("image", image), ("web", web), ("mail", mail)]
  show(volume, "Two clones of an image", files)

  volume.write(web, 300 * kib, "one small write")
  volume.write(mail, 2048 * kib, List.filled(1024 * kib, u8('m')))
  show(volume, "Each one writes", files)

  volume.clone_range(image, 2048 * kib, mail, 2048 * kib, length: 512 * kib)
  show(volume, "Half of mail's change is rolled back", files)

  volume.delete(image)
  show(volume, "The image is deleted", files[1..])
  for run in volume.shared_runs() {
    Console.print("{run.block_count} blocks from {run.first_block} have {run.owners} owners")
  }
}
