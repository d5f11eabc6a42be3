// Clones a disk image for two virtual machines, and shows what stays shared as they write to it.
// Then it wins space back, once they've made the same change.

import ../clones { FileId, Volume }

const kib = 1024
const image_size = 4096 * kib

// Draws a mark for each 128 KiB of a file. It's = where that's shared, and # where it isn't.
fn picture(volume: Volume, file: FileId) -> Text {
  ranges = volume.shared_ranges(file)
  var marks = ""
  for offset in 0..volume.size(file) by 128 * kib {
    is_shared = ranges.any(range => range.offset <= offset < range.offset + range.length)
    marks.push(if is_shared { '=' } else { '#' })
  }

  marks
}

fn show(volume: Volume, title: Str, files: [(Str, FileId)]) {
  Console.print("{title}: {volume.used_blocks() * volume.block_size() / kib} KiB in use")
  for (name, file) in files { Console.print("  {name.pad_end(6)}{picture(volume, file)}") }
}

// Returns bytes whose blocks all differ from each other.
fn lines(word: Str, size: Int) -> List<u8> {
  var text = ""
  for line in 0..size / 16 { text.add("{word} {line}".pad_end(15) + "\n") }
  text.into_bytes()
}

fn main() {
  var volume = Volume.new(block_count: 10_000)
  image = volume.create()
  volume.write(image, 0, lines("image", image_size))

  web = volume.clone(image)
  mail = volume.clone(image)
  files = [("image", image), ("web", web), ("mail", mail)]
  show(volume, "Two clones of an image", files)

  volume.write(web, 300 * kib, "one small write")
  volume.write(mail, 2048 * kib, lines("mail", 1024 * kib))
  show(volume, "Each one writes", files)

  volume.clone_range(image, 2048 * kib, mail, 2048 * kib, length: 512 * kib)
  show(volume, "Half of mail's change is rolled back", files)

  volume.delete(image)
  show(volume, "The image is deleted", files[1..])
  for run in volume.shared_runs() {
    Console.print("{run.block_count} blocks from {run.first_block} have {run.owners} owners")
  }

  machines = [web, mail]
  for machine in machines {
    volume.write(machine, 1024 * kib, lines("update", 512 * kib))
  }

  show(volume, "Both install the same update", files[1..])

  usage = volume.measure([web])
  Console.print(
    "web has {usage.blocks} blocks, and deleting it would free {usage.exclusive_blocks}"
  )
  Console.print("Sharing again would free {volume.preview_share_again(machines)} blocks")
  freed = volume.share_again(machines)
  show(volume, "Sharing again frees {freed} blocks", files[1..])
}
