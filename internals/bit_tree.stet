// An ordered set of numbers from 0 up, as a tree with 64 branches at each node.

import ./bits { bit, bits_through, ends, last_bit }

// The first level has a bit for each number. Each level above has a bit for each word of the one
// below, which is set if any of that word's are. The last level is a single word.
pub type BitTree { levels: List<List<u64>> }
  claim @levels.size > 0 and @levels[@levels.size - 1].size == 1
  claim every level in @levels { level.size > 0 }
  claim every height in 1..@levels.size { @levels[height - 1].size <= 64 * @levels[height].size }
  claim every height in 1..@levels.size { sums_up(@levels[height], @levels[height - 1]) }

pub spec fn BitTree.has(self, number: Int) -> Bool { is_set(@levels[0], number) }

spec fn word_at(level: [u64], at: Int) -> u64 {
  if 0 <= at < level.size { level[at] } else { 0 }
}

spec fn is_set(level: [u64], at: Int) -> Bool {
  0 <= at < 64 * level.size and has_bit(level[at / 64], at % 64)
}

spec fn sums_up(upper: [u64], lower: [u64]) -> Bool {
  every at: Size { is_set(upper, at) == (word_at(lower, at) != 0) }
}

// The bit that stands for a number at some height.
spec fn ancestor(number: Int, height: Int) -> Int {
  claim if number >= 0 { 0 <= result <= number }

  if height <= 0 { number } else { ancestor(number, height - 1) / 64 }
}

proof fn ancestors_are_set(tree: BitTree, height: Int) {
  require 0 <= height < tree.levels.size
  decreases height
  claim every member: Size {
    if tree.has(member) { is_set(tree.levels[height], ancestor(member, height)) }
  }

  if height > 0 {
    ancestors_are_set(tree, height - 1)
    prove every member: Size {
      if tree.has(member) {
        word_at(tree.levels[height - 1], ancestor(member, height)) != 0
      }
    }
  }
}

pub fn BitTree.new() -> BitTree {
  claim every number: Size { not result.has(number) }

  BitTree { levels: [[0]] }
}

pub fn BitTree.add(edit self, number: Size) {
  claim every other: Size { @has(other) == (other == number or (old self).has(other)) }

  if number / 64 >= @levels[0].size { @grow(number / 64 + 1) }

  spec before = @levels
  var at = number
  for height in 0..@levels.size {
    invariant @levels.size == before.size and at == ancestor(number, height)
    invariant if height > 0 {
      every n: Size {
        is_set(@levels[0], n) == (n == number or is_set(before[0], n))
      }
    }

    invariant if 0 < height < before.size {
      every n: Size {
        (word_at(@levels[height - 1], n) != 0) == (n == at or is_set(before[height], n))
      }
    }

    set_bit(edit @levels[height], at)
    at /= 64
  }
}

inline fn set_bit(edit level: [u64], at: Size) {
  require at / 64 < level.size
  claim level.size == old level.size
  claim every n: Size { is_set(level, n) == (n == at or is_set(old level, n)) }
  claim every n: Size {
    (word_at(level, n) != 0) == (n == at / 64 or word_at(old level, n) != 0)
  }

  level[at / 64] |= bit(at)
}

fn BitTree.grow(edit self, words: Size) {
  require words > @levels[0].size
  claim @levels[0].size >= words
  claim every number: Size { @has(number) == (old self).has(number) }

  var wanted = words, height = 0
  while wanted > 1 {
    invariant every h in 1..@levels.size {
      @levels[h - 1].size <= 64 * max(@levels[h].size, if h == height { wanted } else { 0 })
    }

    invariant if height == 0 { wanted == words } else { @levels[0].size >= words }

    if height + 1 == @levels.size { add_level(edit @levels) }
    pad(edit @levels[height], wanted)
    wanted = wanted.ceil_div(64)
    height += 1
  }
}

inline fn add_level(edit levels: List<List<u64>>) {
  require levels.size > 0 and levels[levels.size - 1].size == 1
  claim levels.size == old levels.size + 1 and levels[..levels.size - 1] == old levels
  claim levels[levels.size - 1].size == 1
  claim sums_up(levels[levels.size - 1], levels[levels.size - 2])

  levels.push([u64(levels[levels.size - 1][0] != 0)])
}

inline fn pad(edit level: List<u64>, words: Size) {
  claim level.size == max(old level.size, words)
  claim every n: Size { is_set(level, n) == is_set(old level, n) }
  claim every n: Size { word_at(level, n) == word_at(old level, n) }

  level.grow_to(words, 0)
}

pub fn BitTree.remove(edit self, number: Size) {
  claim every other: Size { @has(other) == (other != number and (old self).has(other)) }

  if number / 64 >= @levels[0].size { return }

  spec before = @levels
  var at = number
  for height in 0..@levels.size {
    invariant @levels.size == before.size and at == ancestor(number, height)
    invariant every h in height..before.size { @levels[h] == before[h] }
    invariant if height > 0 {
      every n: Size {
        is_set(@levels[0], n) == (n != number and is_set(before[0], n))
      }
    }

    invariant if 0 < height < before.size {
      every n: Size {
        (word_at(@levels[height - 1], n) != 0) == (n != at and is_set(before[height], n))
      }
    }

    if clear_bit(edit @levels[height], at) { return }
    at /= 64
  }
}

// Returns true if the bit's word still has others.
inline fn clear_bit(edit level: [u64], at: Size) -> Bool {
  require at / 64 < level.size
  claim level.size == old level.size
  claim every n: Size { is_set(level, n) == (n != at and is_set(old level, n)) }
  claim every n: Size {
    (word_at(level, n) != 0) == ((result or n != at / 64) and word_at(old level, n) != 0)
  }

  level[at / 64] &= ~bit(at)
  level[at / 64] != 0
}

// Returns the smallest member that's greater than a number.
pub fn BitTree.after(self, number: Size) -> Size? {
  claim if result is some(found) { found > number and @has(found) }
  claim every member: Size {
    if member > number and @has(member) { result is some(found) and found <= member }
  }

  var at = number
  for height, level in @levels {
    invariant at == ancestor(number, height)
    invariant every member: Size {
      if member > number and @has(member) {
        height < @levels.size and ancestor(member, height) > at
      }
    }

    proof ancestors_are_set(self, height)
    if next_in_word(level, at) is some(next) {
      at = next
      for below in reverse 0..height {
        invariant is_set(@levels[below], at) and at > ancestor(number, below)
        invariant every member: Size {
          if member > number and @has(member) { ancestor(member, below) >= at }
        }

        proof ancestors_are_set(self, below)
        at = first_in_word(@levels[below], at)
      }

      return at
    }

    at /= 64
  }

  none
}

// Returns the largest member that's no greater than a number.
pub fn BitTree.at_most(self, number: Size) -> Size? {
  claim if result is some(found) { found <= number and @has(found) }
  claim every member: Size {
    if member <= number and @has(member) { result is some(found) and member <= found }
  }

  var at: Size = min(number, @levels[0].size * 64 - 1)
  spec start = at
  for height, level in @levels {
    invariant height < @levels.size and at < 64 * @levels[height].size
    invariant if height == 0 { at == start } else { at < ancestor(start, height) }
    invariant every member: Size {
      if member <= number and @has(member) { ancestor(member, height) <= at }
    }

    proof ancestors_are_set(self, height)
    if previous_in_word(level, at) is some(previous) {
      at = previous
      for below in reverse 0..height {
        invariant is_set(@levels[below], at)
        invariant if height == 0 { at <= start } else { at < ancestor(start, below) }
        invariant every member: Size {
          if member <= number and @has(member) { ancestor(member, below) <= at }
        }

        proof ancestors_are_set(self, below)
        at = last_in_word(@levels[below], at)
      }

      return at
    }

    if at < 64 { break }
    at = at / 64 - 1
  }

  none
}

inline fn next_in_word(level: [u64], at: Size) -> Size? {
  claim if result is some(next) { at < next and is_set(level, next) }
  claim every n: Size {
    if at < n and is_set(level, n) {
      if result is some(next) { next <= n } else { at / 64 < n / 64 }
    }
  }

  word = try level.get(at / 64)
  later = word & ~bits_through(at)

  if later == 0 { none } else { at / 64 * 64 + later.trailing_zeros() }
}

inline fn previous_in_word(level: [u64], at: Size) -> Size? {
  require at / 64 < level.size
  claim if result is some(previous) { previous <= at and is_set(level, previous) }
  claim every n: Size {
    if n <= at and is_set(level, n) {
      if result is some(previous) { n <= previous } else { n / 64 < at / 64 }
    }
  }

  earlier = level[at / 64] & bits_through(at)
  proof { ends(earlier) }

  if earlier == 0 { none } else { at / 64 * 64 + last_bit(earlier) }
}

inline fn first_in_word(level: [u64], index: Size) -> Size {
  proved require word_at(level, index) != 0
  claim result / 64 == index and is_set(level, result)
  claim every n: Size {
    if n / 64 == index and is_set(level, n) { result <= n }
  }

  index * 64 + level[index].trailing_zeros()
}

inline fn last_in_word(level: [u64], index: Size) -> Size {
  proved require word_at(level, index) != 0
  claim result / 64 == index and is_set(level, result)
  claim every n: Size {
    if n / 64 == index and is_set(level, n) { n <= result }
  }

  index * 64 + last_bit(level[index])
}
