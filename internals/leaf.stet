// The counts of 64 blocks in a row, with each run of equal counts stored once.
//
// Each call that adds to the counts returns a negative number if any that it changed was 0 or less,
// either before or after.

import ./bits { bit, bits_through, ends, masks, rank, ranks, ranks_with }
import ./limits { block_limit }
import ./runs { plus, too_many_references }

pub const leaf_blocks = 64

// The index of the leaf with the highest block that a span can end at.
pub const last_leaf = block_limit / leaf_blocks

// A block's position in its leaf.
pub type Place = Int where 0 <= it < leaf_blocks

pub type Sign = Int where -1 <= it <= 1

pub inline fn signed(sign: Sign, amount: Int) -> Int {
  claim result == sign * amount

  sign.checked_mul(amount) else too_many_references()
}

// `starts` has a bit for each block that starts a run. The first count is that of the block before
// the leaf, and those of its own runs follow. If it has no runs, its counts may be out of date.
pub type Leaf { pub readonly starts: u64, counts: List<Int> }
  claim @is_filled() or (@starts == 0 and @counts.is_empty())

pub spec fn Leaf.is_filled(self) -> Bool { @counts.size == @starts.count_ones() + 1 }

// The count of a block. Place -1 is the block before the leaf.
pub spec fn Leaf.at(self, place: Int) -> Int { @counts.get(rank(@starts, place)) else 0 }

// Says if a run starts only where the count changes.
pub spec fn Leaf.is_merged(self) -> Bool {
  @is_filled() and every k in 0..64 { has_bit(@starts, k) == (@at(k) != @at(k - 1)) }
}

// Says if this is an earlier leaf with an amount added from one place up to another.
pub spec fn Leaf.has_added(self, was: Leaf, from: Int, to: Int, amount: Int, signs: Int) -> Bool {
  every k in -1..64 {
    if from <= k < to {
      @at(k) == was.at(k) + amount and (signs < 0 or (was.at(k) > 0 and @at(k) > 0))
    } else {
      @at(k) == was.at(k)
    }
  }
}

pub fn Leaf.new() -> Leaf {
  claim result.starts == 0

  Leaf { starts: 0, counts: [] }
}

// Gets a leaf with no runs ready to have some.
pub inline fn Leaf.fill(edit self, count: Int) {
  proved require @starts == 0
  claim @starts == 0 and @is_merged() and every k in -1..64 { @at(k) == count }

  proof { ranks(@starts) }

  @counts.grow_to(1, 0)
  @counts[0] = count
}

pub inline fn Leaf.prefetch(self) { @counts.prefetch(0) }

// Returns the index in `counts` of a block's run.
inline fn Leaf.slot_of(self, place: Place) -> Size {
  claim result == rank(@starts, place) and result <= @starts.count_ones()

  proof ranks(@starts)
  (@starts & bits_through(place)).count_ones()
}

pub inline fn Leaf.count_at(self, place: Place) -> Int {
  proved require @is_filled()
  claim result == @at(place)

  @counts[@slot_of(place)]
}

pub inline fn Leaf.last_count(self) -> Int {
  proved require @is_filled()
  claim result == @at(63)

  @counts[@starts.count_ones()]
}

pub inline fn Leaf.add_within(edit self, start: Place, end: Place, amount: Int) -> Int {
  proved require @is_merged() and start < end
  claim @is_merged() and @has_added(old self, start, end, amount, result)

  from = @split(start)
  to = @split(end)
  prove every k in -1..64 { (from <= rank(@starts, k) < to) == (start <= k < end) } by {
    ranks(@starts)
  }

  signs = @add(from, to, amount)
  prove @has_added(old self, start, end, amount, signs)
  @merge(end, to)
  @merge(start, from)
  signs
}

pub inline fn Leaf.add_from(edit self, start: Place, amount: Int) -> Int {
  proved require @is_merged()
  claim @is_merged() and @has_added(old self, start, 64, amount, result)

  from = @split(start)
  proof ranks(@starts)
  signs = @add(from, @starts.count_ones() + 1, amount)
  prove @has_added(old self, start, 64, amount, signs)
  @merge(start, from)
  signs
}

// This includes the block before the leaf.
pub inline fn Leaf.add_before(edit self, end: Place, amount: Int) -> Int {
  proved require @is_merged()
  claim @is_merged() and @has_added(old self, -1, end, amount, result)

  to = @split(end)
  proof ranks(@starts)
  signs = @add(0, to, amount)
  prove @has_added(old self, -1, end, amount, signs)
  @merge(end, to)
  signs
}

pub inline fn Leaf.add_to_all(edit self, amount: Int) -> Int {
  proved require @is_merged()
  claim @is_merged() and @has_added(old self, -1, 64, amount, result) and @starts == old @starts

  proof ranks(@starts)
  @add(0, @starts.count_ones() + 1, amount)
}

// Makes a block start a run, and returns that run's slot.
inline fn Leaf.split(edit self, place: Place) -> Size {
  proved require @is_filled()
  claim @is_filled() and result == rank(@starts, place)
  claim every k in 0..64 {
    has_bit(@starts, k) == (has_bit(old @starts, k) or k == place)
  }

  claim every k in -1..place { rank(@starts, k) == rank(old @starts, k) }
  claim every k in -1..64 { @at(k) == (old self).at(k) }

  proof {
    masks(@starts, place)
    ranks(@starts)
  }

  if @starts & bit(place) == 0 {
    slot = @slot_of(place)
    @counts.insert(slot, @counts[slot])
    @starts |= bit(place)
    proof {
      ranks_with(old @starts, @starts, place)
      ranks(@starts)
    }
  }

  @slot_of(place)
}

// Joins the run that starts at a block to the one before, if their counts are equal.
inline fn Leaf.merge(edit self, place: Place, slot: Size) {
  proved require @is_filled() and has_bit(@starts, place) and slot == rank(@starts, place)
  claim @is_filled()
  claim every k in 0..64 {
    has_bit(@starts, k) == if k == place { @at(k) != @at(k - 1) } else { has_bit(old @starts, k) }
  }

  claim every k in -1..place { rank(@starts, k) == rank(old @starts, k) }
  claim every k in -1..64 { @at(k) == (old self).at(k) }

  proof { ranks(@starts) }

  if @counts[slot] == @counts[slot - 1] {
    @counts.remove(slot)
    @starts &= ~bit(place)
    proof {
      ranks_with(@starts, old @starts, place)
      ranks(@starts)
    }
  }
}

// Adds to the runs in a range of slots.
inline fn Leaf.add(edit self, from: Size, to: Size, amount: Int) -> Int {
  proved require @is_filled() and from <= to <= @counts.size
  claim @is_filled() and @starts == old @starts
  claim every k in -1..64 {
    if from <= rank(@starts, k) < to {
      @at(k) == (old self).at(k) + amount and (result < 0 or ((old self).at(k) > 0 and @at(k) > 0))
    } else {
      @at(k) == (old self).at(k)
    }
  }

  var signs = 0
  for slot in from..to {
    count = plus(@counts[slot], amount)
    signs = either_negative(signs, negative_unless_used(min(@counts[slot], count)))
    @counts[slot] = count
  }

  signs
}

// Returns a negative number if a count is 0 or less.
inline fn negative_unless_used(count: Int) -> Int { max(count, 0) - 1 }

pub inline fn either_negative(a: Int, b: Int) -> Int {
  claim (result < 0) == (a < 0 or b < 0)

  a | b
}

// Adds or subtracts other counts, which are laid out like a leaf's.
pub inline fn Leaf.add_runs(edit self, starts: u64, amounts: [Int], sign: Sign) -> Int {
  proved require @is_merged() and amounts.size == starts.count_ones() + 1
  claim @is_merged()
  claim every k in -1..64 {
    amount = sign * (amounts.get(rank(starts, k)) else 0)
    @at(k) == (old self).at(k) + amount
      and (result < 0 or amount == 0 or min((old self).at(k), @at(k)) > 0)
  }

  @split_all(starts)
  (signs, equal) = @add_in_step(starts, amounts, sign)
  @merge_all(equal)
  signs
}

inline fn Leaf.split_all(edit self, starts: u64) {
  proved require @is_filled()
  claim @is_filled() and every k in -1..64 { @at(k) == (old self).at(k) }
  claim every k in 0..64 {
    if has_bit(starts, k) { has_bit(@starts, k) }
  }

  var rest = starts & ~@starts
  while rest != 0 {
    invariant every k in 0..64 {
      if has_bit(starts, k) { has_bit(@starts, k) or has_bit(rest, k) }
    }

    decreases rest

    _ = @split(pop_bit(edit rest))
  }
}

// Merges the runs that start at these places, which have the same counts as the runs before them.
inline fn Leaf.merge_all(edit self, equal: u64) {
  proved require @is_filled()
  proved require every k in 0..64 {
    if has_bit(equal, k) {
      has_bit(@starts, k)
    } else {
      has_bit(@starts, k) == (@at(k) != @at(k - 1))
    }
  }

  claim @is_merged() and every k in -1..64 { @at(k) == (old self).at(k) }

  var rest = equal
  while rest != 0 {
    invariant every k in 0..64 {
      if has_bit(rest, k) {
        has_bit(@starts, k)
      } else {
        has_bit(@starts, k) == (@at(k) != @at(k - 1))
      }
    }

    decreases rest

    place = pop_bit(edit rest)
    @merge(place, @slot_of(place))
  }
}

inline fn pop_bit(edit word: u64) -> Place {
  require word != 0
  claim word < old word and has_bit(old word, result)
  claim every k in 0..64 { has_bit(word, k) == (has_bit(old word, k) and k != result) }

  place = word.trailing_zeros()
  word &= word - 1
  place
}

// Adds counts whose runs all start where one of the leaf's does, with no branches. Returns the
// signs, and a bit for each run that's left with the same count as the one before.
inline fn Leaf.add_in_step(edit self, starts: u64, amounts: [Int], sign: Sign) -> (Int, u64) {
  proved require @is_filled() and amounts.size == starts.count_ones() + 1
  proved require every k in 0..64 {
    if has_bit(starts, k) { has_bit(@starts, k) }
  }

  claim @is_filled() and @starts == old @starts
  claim every k in -1..64 {
    amount = sign * (amounts.get(rank(starts, k)) else 0)
    @at(k) == (old self).at(k) + amount
      and (result.0 < 0 or amount == 0 or min((old self).at(k), @at(k)) > 0)
  }

  claim every k in 0..64 {
    has_bit(result.1, k) == (has_bit(@starts, k) and @at(k) == @at(k - 1))
  }

  proof {
    ranks(@starts)
    ranks(starts)
  }

  var signs = 0, at: Size = 0, before = 0, equal: u64 = 0, start: u64 = 0, rest = @starts

  // This is where the slot's run starts, or 64 after the last.
  spec var place = -1
  for slot in 0..@counts.size {
    invariant @counts.size == old @counts.size and -1 <= place <= 64
    invariant (slot == 0) == (place == -1) and (slot == @counts.size) == (place == 64)
    invariant if place < 64 { slot == rank(@starts, place) and at == rank(starts, place) }
    invariant if 0 <= place < 64 { has_bit(@starts, place) and before == @counts[slot - 1] }
    invariant every k in 0..64 { has_bit(start, k) == (k == place) }
    invariant every k in 0..64 { has_bit(rest, k) == (has_bit(@starts, k) and k > place) }
    invariant every i in slot..@counts.size { @counts[i] == (old @counts)[i] }
    invariant every k in -1..place {
      amount = sign * (amounts.get(rank(starts, k)) else 0)
      @at(k) == (old self).at(k) + amount
        and (signs < 0 or amount == 0 or min((old self).at(k), @at(k)) > 0)
    }

    invariant every k in 0..64 {
      has_bit(equal, k) == (k < place and has_bit(@starts, k) and @at(k) == @at(k - 1))
    }

    amount = signed(sign, amounts[at])
    count = plus(@counts[slot], amount)
    signs = either_negative(
      signs,
      negative_if(amount != 0, negative_unless_used(min(@counts[slot], count))),
    )
    @counts[slot] = count
    equal = union_if(count == before, equal, start)
    before = count

    spec next = rest.trailing_zeros()
    proof ends(rest)
    prove every k in place..next { rank(@starts, k) == slot and rank(starts, k) == at }
    start = pop_mask(edit rest)
    prove (starts & start != 0) == has_bit(starts, next) by { meets_one(starts, start, next) }
    at += Int(starts & start != 0)
    spec place = next
  }

  (signs, equal)
}

inline fn negative_if(condition: Bool, number: Int) -> Int {
  claim (result < 0) == (condition and number < 0)

  number & -Int(condition)
}

inline fn union_if(condition: Bool, word: u64, more: u64) -> u64 {
  claim every k in 0..64 {
    has_bit(result, k) == (has_bit(word, k) or (condition and has_bit(more, k)))
  }

  word | if condition { more } else { 0 }
}

// Takes the lowest bit out of a word, if it has any, and returns it where it was.
inline fn pop_mask(edit word: u64) -> u64 {
  spec first = (old word).trailing_zeros()

  claim every k in 0..64 { has_bit(result, k) == (k == first) }
  claim every k in 0..64 { has_bit(word, k) == (has_bit(old word, k) and k > first) }

  lowest = word & ~(word -% 1)
  word ^= lowest
  lowest
}

proof fn meets_one(word: u64, mask: u64, place: Int) {
  require every k in 0..64 { has_bit(mask, k) == (k == place) }
  claim (word & mask != 0) == has_bit(word, place)
}
