import random
import ./frames { in_use }

fn Device.contents(self, start: Int, end: Int) -> List<u8> {
  var bytes = List.filled(end - start, u8('?')), transfer = Transfer.new()
  @read(start, end, edit transfer, edit bytes, 0)
  @finish_read(edit transfer, edit bytes)
  bytes
}

// Checks that each frame's count of users is the number of pages that point to it.
fn Device.check_users(self) {
  var users = Map<Frame, Int>()
  for page in @pages {
    if page.length() > 0 { users.increment(page.frame()) }
  }

  expect in_use(@frames) == users
}

test "a copied page takes no memory until one of the two is written" {
  var device = Device.new()
  device.grow_to(2 * page_size)
  device.write(0, "a".repeat(page_size))
  device.copy_bytes(0, page_size, page_size)
  expect in_use(device.frames).size == 1

  device.write(1, "b")
  expect in_use(device.frames).size == 2
  expect device.contents(0, 3) == "aba".bytes
  expect device.contents(page_size, page_size + 3) == "aaa".bytes

  device.discard(0, 2 * page_size)
  expect in_use(device.frames).is_empty()
}

// Half of these are at the edge of a page, and some of the rest are next to one.
fn random_address(edit rng: random.Rng, pages: Int) -> Int {
  within = [0, 0, 0, 1, page_size - 1, rng.below(page_size)][rng.below(6)]
  rng.below(pages) * page_size + within
}

test "the device agrees with a list of bytes" (seed: u64) {
  size = 8 * page_size
  var rng = random.new(seed), device = Device.new(), plain = List.filled(size, u8(0))
  noise = rng.bytes(size)
  device.grow_to(size)
  for _ in 0..60 {
    start = random_address(edit rng, 5)
    length = random_address(edit rng, 3)
    end = start + length
    other = random_address(edit rng, 5)
    match rng.below(8) {
      0..=2 => {
        device.write(start, noise[other..other + length])
        plain[start..end].copy_from(noise[other..other + length])
      }
      3..=5 => if (other - start).abs() >= length {
        device.copy_bytes(other, start, length)
        plain.copy_items(other, start, length)
      }
      6 => {
        device.clear(start, end)
        plain[start..end].fill(0)
      }
      else => {
        device.discard(start, end)
        plain[start..end].copy_from(device.contents(start, end))
      }
    }

    expect device.contents(0, size) == plain
    expect device.contents(other, other + length) == plain[other..other + length]
    device.check_users()
  }
}

test "a read or a write can have more pages than one transfer" {
  size = 40 * page_size
  start = each(0, 100)
  var rng = random.new(1), device = Device.new()
  device.grow_to(start + size)
  for _ in 0..2 {
    bytes = rng.bytes(size)
    device.write(start, bytes)
    expect device.contents(start, start + size) == bytes
  }
}

test "any number of pages can share a frame" {
  pages = each(254, 255, 256, 257, 600)
  var device = Device.new()
  device.grow_to(pages * page_size)
  device.write(0, "a".repeat(page_size))
  for index in 1..pages { device.copy_bytes(0, index * page_size, page_size) }
  expect in_use(device.frames).values() == [pages]

  for start in 0..pages * page_size by page_size {
    expect device.contents(start, start + 2) == "aa".bytes
    device.write(start, "b".repeat(page_size))
    device.check_users()
  }
}
