import random

test "the tree agrees with a list of its members, as it gains levels" (seed: u64) {
  var rng = random.new(seed), tree = BitTree.new(), members = List<Int>()
  for step in 0..120 {
    reach = 2 << (step / 6)
    number = rng.below(reach)
    if rng.chance(0.4) and not members.is_empty() {
      tree.remove(members.swap_remove(rng.below(members.size)))
    } else {
      tree.add(number)
      members.push_unique(number)
    }

    for asked in [number, max(number - 1, 0), rng.below(4 * reach)] {
      expect tree.after(asked) == members.filter(member => member > asked).min()
      expect tree.at_most(asked) == members.filter(member => member <= asked).max()
    }
  }
}
