import random

// Returns the numbers of this many blocks, from 0 up, in a random order.
pub fn shuffled_blocks(blocks: Int, edit rng: random.Rng) -> List<Int> {
  var order = List.filled_by(blocks, at => at)
  rng.shuffle(edit order)
  order
}
