// Why the leaves show the tally. A change is proved one leaf at a time.

part of count_tree

// Unlike `is_valid`, this allows a leaf that has been occupied and has no runs yet.
pub spec fn CountTree.shows_tally(self) -> Bool {
  @at(-1) == 0 and every index: Size { @shows_leaf(index) }
}

spec fn CountTree.shows_leaf(self, index: Size) -> Bool {
  if @occupied.has(index) {
    @is_merged(index) and every k in -1..64 { @leaves[index].at(k) == @at(index * 64 + k) }
  } else {
    @starts_in(index) == 0 and every k in 0..64 { @at(index * 64 + k) == @at(index * 64 - 1) }
  }
}

spec fn CountTree.is_merged(self, index: Int) -> Bool {
  0 <= index < @leaves.size and @leaves[index].is_merged()
}

spec fn CountTree.is_start(self, block: Size) -> Bool {
  has_bit(@starts_in(block / 64), block % 64)
}

spec fn CountTree.has_occupied(self, was: CountTree, index: Size) -> Bool {
  @shows_tally() and identical(@tally, was.tally) and every other: Size {
    @occupied.has(other) == (other == index or was.occupied.has(other))
      and @starts_in(other) == was.starts_in(other)
  }
}

proof fn leaf_shows(tree: CountTree, index: Size, block: Int) {
  require tree.shows_tally() and index * 64 - 1 <= block < index * 64 + 64
  claim if tree.occupied.has(index) {
    tree.is_merged(index) and tree.leaves[index].at(block - index * 64) == tree.at(block)
  } else {
    tree.starts_in(index) == 0
  }

  claim if tree.starts_in(index) == 0 {
    tree.at(block) == tree.at(index * 64 - 1) and tree.at(block) == tree.at(index * 64 + 63)
  }

  prove tree.shows_leaf(index)

  if tree.occupied.has(index) and tree.starts_in(index) == 0 {
    prove every k in -1..64 { tree.leaves[index].at(k) == tree.leaves[index].at(-1) }
  }
}

proof fn starts_are_occupied(tree: CountTree) {
  require tree.shows_tally()
  claim every index: Size {
    if tree.occupied.has(index) { index < tree.leaves.size }
  }

  claim every block: Size {
    if tree.is_start(block) { tree.occupied.has(block / 64) }
  }
}

// The count doesn't change in leaves that aren't occupied.
proof fn flat_over(tree: CountTree, first: Size, block: Size) {
  require tree.shows_tally() and first <= block / 64
  require every index in first..block / 64 + 1 { not tree.occupied.has(index) }
  decreases block
  claim tree.at(block) == tree.at(first * 64 - 1)

  if first < block / 64 { flat_over(tree, first, block / 64 * 64 - 1) }
}

proof fn starts_at_change(tree: CountTree, block: Size) {
  require tree.shows_tally()
  claim tree.is_start(block) == (tree.at(block) != tree.at(block - 1))

  leaf_shows(tree, block / 64, block)
}

proof fn same_until_start(tree: CountTree, from: Size, to: Int) {
  require tree.shows_tally() and to <= block_limit + 1
  require every block in from + 1..to { not tree.is_start(block) }
  decreases max(to, 0)
  claim every block in from..to { tree.at(block) == tree.at(from) }

  if from + 1 < to {
    same_until_start(tree, from, to - 1)
    starts_at_change(tree, to - 1)
  }
}

spec fn is_raised(was: Leaf, now: Leaf, amount: Int, signs: Int) -> Bool {
  now.is_merged() and now.starts == was.starts and now.has_added(was, -1, 64, amount, signs)
}

spec fn is_untouched(was: CountTree, now: CountTree, index: Size) -> Bool {
  now.occupied.has(index) == was.occupied.has(index)
    and now.leaves.get(index) == was.leaves.get(index)
}

// Says if one leaf has had some runs added to it, or needed nothing because it has no runs of its
// own and none of those starts or ends in it.
spec fn is_updated(
  was: CountTree,
  now: CountTree,
  index: Size,
  runs: [Run],
  sign: Int,
  signs: Int,
) -> Bool {
  now.occupied.has(index) == (now.starts_in(index) != 0)
    and if was.occupied.has(index) {
      now.is_merged(index) and index < was.leaves.size and every k in -1..64 {
        amount = sign * total_at(runs, index * 64 + k)
        now.leaves[index].at(k) == was.leaves[index].at(k) + amount
          and (signs < 0
            or amount == 0
            or (was.leaves[index].at(k) > 0 and now.leaves[index].at(k) > 0))
      }
    } else {
      now.starts_in(index) == 0 and every k in 0..64 {
        total_at(runs, index * 64 + k) == total_at(runs, index * 64 - 1)
      }
    }
}

proof fn updating_each_leaf_adds(
  was: CountTree,
  now: CountTree,
  runs: [Run],
  sign: Int,
  signs: Int,
) {
  require was.shows_tally() and every index: Size { is_updated(was, now, index, runs, sign, signs) }
  require every block: Int {
    now.at(block) == was.at(block) + sign * total_at(runs, block)
  }

  claim now.is_valid() and now.has_added(was, runs, sign, signs < 0)

  prove total_at(runs, -1) == 0
  prove every index: Size { now.shows_leaf(index) } by {
    updated_leaf_shows(was, now, index, runs, sign, signs)
  }

  prove every block in 0..block_bound {
    signs < 0 or sign * total_at(runs, block) == 0 or (was.at(block) > 0 and now.at(block) > 0)
  } by {
    stays_positive(was, now, block, runs, sign, signs)
  }
}

proof fn updated_leaf_shows(
  was: CountTree,
  now: CountTree,
  index: Size,
  runs: [Run],
  sign: Int,
  signs: Int,
) {
  require was.shows_leaf(index) and is_updated(was, now, index, runs, sign, signs)
  require every block: Int {
    now.at(block) == was.at(block) + sign * total_at(runs, block)
  }

  claim now.shows_leaf(index)

  if was.occupied.has(index) {
    prove every k in -1..64 { now.leaves[index].at(k) == now.at(index * 64 + k) }
  }
}

// A block in a leaf with no runs has the same count as the block before that leaf.
proof fn stays_positive(
  was: CountTree,
  now: CountTree,
  block: Int,
  runs: [Run],
  sign: Int,
  signs: Int,
) {
  require was.shows_tally() and every index: Size { is_updated(was, now, index, runs, sign, signs) }
  require -1 <= block < block_bound
  decreases block + 1
  claim signs < 0
    or sign * total_at(runs, block) == 0
    or (was.at(block) > 0 and was.at(block) + sign * total_at(runs, block) > 0)

  if block < 0 {
    prove total_at(runs, -1) == 0
    return
  }

  index = block / 64
  if not was.occupied.has(index) { stays_positive(was, now, index * 64 - 1, runs, sign, signs) }
}
