// Treats a word as a set of the numbers below 64.

// Returns the bit that stands for a number in its word.
pub inline fn bit(number: Size) -> u64 { u64(1) << (number % 64) }

// Returns that bit, and all those below it.
pub inline fn bits_through(number: Size) -> u64 { u64.max_value() >> (63 - number % 64) }

pub inline fn last_bit(word: u64) -> Int { word.bit_width() - 1 }

// Says what the masks for a number do to each bit of a word.
pub proof fn masks(word: u64, number: Size) {
  spec at = number % 64

  claim (word & bit(number) != 0) == has_bit(word, at)
  claim every k in 0..64 {
    has_bit(word | bit(number), k) == (has_bit(word, k) or k == at)
  }

  claim every k in 0..64 {
    has_bit(word & ~bit(number), k) == (has_bit(word, k) and k != at)
  }

  claim every k in 0..64 {
    has_bit(word & bits_through(number), k) == (has_bit(word, k) and k <= at)
  }

  claim every k in 0..64 {
    has_bit(word & ~bits_through(number), k) == (has_bit(word, k) and k > at)
  }
}

// Says where the first and last bits of a word are.
pub proof fn ends(word: u64) {
  claim if word != 0 {
    has_bit(word, word.trailing_zeros()) and has_bit(word, last_bit(word))
  }

  claim every k in 0..64 {
    if has_bit(word, k) { word != 0 and word.trailing_zeros() <= k <= last_bit(word) }
  }
}

// The number of a word's bits that are set, up to and including bit `k`.
pub spec fn rank(word: u64, k: Int) -> Int {
  claim 0 <= result <= max(k + 1, 0)

  if k < 0 { 0 } else { rank(word, k - 1) + Int(has_bit(word, k)) }
}

// Ranks never fall, and can be found by counting bits.
pub proof fn ranks(word: u64) {
  claim every k in 0..64 { rank(word, k) == (word & bits_through(k)).count_ones() }
  claim every k in 0..64 { rank(word, k) == rank(word, k - 1) + Int(has_bit(word, k)) }
  claim every k in -1..64 {
    every j in -1..k { rank(word, j) + Int(has_bit(word, k)) <= rank(word, k) }
  }

  claim every k in -1..64 { rank(word, k) <= word.count_ones() }
  claim rank(word, 63) == word.count_ones() and (word.count_ones() == 0) == (word == 0)

  prove every k in 0..64 { rank(word, k) == (word & bits_through(k)).count_ones() } by {
    rank_by_counting(word, k)
  }
}

proof fn rank_by_counting(word: u64, k: Size) {
  require k < 64
  decreases k
  claim rank(word, k) == (word & bits_through(k)).count_ones()

  if k > 0 {
    rank_by_counting(word, k - 1)
    prove (word & bits_through(k)).count_ones()
      == (word & bits_through(k - 1)).count_ones() + Int(has_bit(word, k)) by bits
  }
}

// Setting one more bit raises the ranks from there on.
pub proof fn ranks_with(fewer: u64, more: u64, added: Int) {
  require 0 <= added < 64 and not has_bit(fewer, added)
  require every k in 0..64 { has_bit(more, k) == (has_bit(fewer, k) or k == added) }
  claim every k in -1..64 { rank(more, k) == rank(fewer, k) + Int(k >= added) }
}
