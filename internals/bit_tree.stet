// An ordered set of numbers from 0 up, as a tree with 64 branches at each node.

// The first level has a bit for each number. Each level above has a bit for each word of the one
// below, which is set if any of that word's are. The last level is a single word.
pub type BitTree { levels: List<List<u64>> }

pub fn BitTree.new() -> BitTree { BitTree { levels: [[0]] } }

pub fn BitTree.add(edit self, number: Size) {
  if number / 64 >= @levels[0].size { @grow(number / 64 + 1) }

  var at = number
  for edit level in @levels {
    level[at / 64] |= bit(at)
    at /= 64
  }
}

fn BitTree.grow(edit self, words: Size) {
  var wanted = words, height = 0
  while wanted > 1 {
    if height + 1 == @levels.size { @levels.push([u64(@levels[height][0] != 0)]) }
    @levels[height].grow_to(wanted, 0)
    wanted = wanted.ceil_div(64)
    height += 1
  }
}

// The number has to be in the set.
pub fn BitTree.remove(edit self, number: Size) {
  var at = number
  for edit level in @levels {
    level[at / 64] &= ~bit(at)
    if level[at / 64] != 0 { return }
    at /= 64
  }
}

// Returns the smallest member that's greater than a number.
pub fn BitTree.after(self, number: Size) -> Size? {
  var at = number
  for height, level in @levels {
    later = (try level.get(at / 64)) & ~bits_through(at)
    if later != 0 {
      at = at / 64 * 64 + later.trailing_zeros()
      for below in reverse 0..height { at = at * 64 + @levels[below][at].trailing_zeros() }
      return at
    }

    at /= 64
  }

  none
}

// Returns the largest member that's no greater than a number.
pub fn BitTree.at_most(self, number: Size) -> Size? {
  var at = min(number, @levels[0].size * 64 - 1)
  for height, level in @levels {
    earlier = level[at / 64] & bits_through(at)
    if earlier != 0 {
      at = at / 64 * 64 + last_bit(earlier)
      for below in reverse 0..height { at = at * 64 + last_bit(@levels[below][at]) }
      return at
    }

    if at < 64 { break }
    at = at / 64 - 1
  }

  none
}

// Returns the bit that stands for a number in its word.
pub inline fn bit(number: Size) -> u64 { u64(1) << (number % 64) }

// Returns that bit, and all those below it.
pub inline fn bits_through(number: Size) -> u64 { u64.max_value() >> (63 - number % 64) }

pub inline fn last_bit(word: u64) -> Int { word.bit_width() - 1 }
