// Treats a word as a set of the numbers below 64.

// Returns the bit that stands for a number in its word.
pub inline fn bit(number: Size) -> u64 { u64(1) << (number % 64) }

// Returns that bit, and all those below it.
pub inline fn bits_through(number: Size) -> u64 { u64.max_value() >> (63 - number % 64) }

pub inline fn last_bit(word: u64) -> Int { word.bit_width() - 1 }

// Says what the masks for a number do to each bit of a word.
pub proof fn masks(word: u64, number: Size) {
  spec at = number % 64

  claim (word & bit(number) != 0) == has_bit(word, at)
  claim every k in 0..64 {
    has_bit(word | bit(number), k) == (has_bit(word, k) or k == at)
  }

  claim every k in 0..64 {
    has_bit(word & ~bit(number), k) == (has_bit(word, k) and k != at)
  }

  claim every k in 0..64 {
    has_bit(word & bits_through(number), k) == (has_bit(word, k) and k <= at)
  }

  claim every k in 0..64 {
    has_bit(word & ~bits_through(number), k) == (has_bit(word, k) and k > at)
  }
}

// Says where the first and last bits of a word are.
pub proof fn ends(word: u64) {
  claim if word != 0 {
    has_bit(word, word.trailing_zeros()) and has_bit(word, last_bit(word))
  }

  claim every k in 0..64 {
    if has_bit(word, k) { word != 0 and word.trailing_zeros() <= k <= last_bit(word) }
  }
}
