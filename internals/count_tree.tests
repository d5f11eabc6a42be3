import random

fn CountTree.runs(self, start: Int, end: Int) -> List<Run> {
  var runs = List<Run>()
  @each_run(start, end, run => runs.push(run))
  runs
}

// The plain version has a count for each block. These are its longest possible runs.
fn plain_runs(counts: [Int], start: Int, end: Int) -> List<Run> {
  var runs = List<Run>(), from = start
  for same in counts[start..end].chunks_by(count => count) {
    runs.push(Run { start: from, end: from + same.size, count: same[0] })
    from += same.size
  }

  runs
}

test "runs merge across leaves, however far apart they start" {
  var tree = CountTree.new()
  middle = each(1, 63, 64, 65, 4096, 300_000)
  _ = tree.add(Span { start: middle, end: 1_000_000 }, 1)
  _ = tree.add(Span { start: 0, end: middle }, 1)
  expect tree.runs(0, 1 << 48) == [
    Run { start: 0, end: 1_000_000, count: 1 },
    Run { start: 1_000_000, end: 1 << 48, count: 0 },
  ]

  expect tree.add(Span { start: 0, end: 1_000_000 }, -1)
  expect tree.occupied.at_most(1 << 48) is none
}

test "the tree agrees with a count for each block" (seed: u64) {
  size = 640
  var rng = random.new(seed), tree = CountTree.new(), counts = List.filled(size, 0)
  var held = List<Run>()
  step = [1, 1, 16, 64][rng.below(4)]
  for _ in 0..150 {
    var start = rng.below(size / step) * step
    var end = min(start + step * (1 + rng.below([2, 10, size / step][rng.below(3)])), size)
    var amount = 1 + rng.below(2)
    if rng.chance(0.4) and not held.is_empty() {
      undone = held.swap_remove(rng.below(held.size))
      (start, end, amount) = (undone.start, undone.end, -undone.count)
    } else {
      held.push(Run { start, end, count: amount })
    }

    meets_zero = counts[start..end].any(count => count == 0 or count + amount == 0)
    for edit count in counts[start..end] { count += amount }
    expect tree.add(Span { start, end }, amount) == meets_zero

    runs = plain_runs(counts, 0, size)
    expect tree.runs(0, size) == runs

    block = rng.below(size)
    limit = rng.between(block, size)
    expect tree.runs(block, limit) == plain_runs(counts, block, limit)
    expect tree.start_of(block) == runs.first_where(run => block < run.end)?.start
  }
}

test "a leaf can have a run for each of its blocks" {
  var tree = CountTree.new()
  for block in 0..192 {
    _ = tree.add(Span { start: block, end: block + 1 }, 1 + block % 2)
  }

  _ = tree.add(Span { start: 1, end: 191 }, 2)
  expect tree.runs(1, 191).map(run => run.count) == List.filled_by(190, at => 4 - at % 2)
}

fn random_runs(edit rng: random.Rng, size: Int) -> List<Run> {
  longest = [1, 3, 40, 300][rng.below(4)]
  var runs = List<Run>(), start = rng.below(longest)
  while start < size {
    end = min(start + 1 + rng.below(longest), size)
    runs.push(Run { start, end, count: 1 + rng.below(2) })
    start = end + rng.below(2) * rng.below(longest)
  }

  runs
}

test "adding a footprint is the same as adding to each of its blocks" (seed: u64) {
  size = 640
  var rng = random.new(seed), tree = CountTree.new(), counts = List.filled(size, 0)
  var held = List<List<Run>>()
  for _ in 0..20 {
    sign = if rng.chance(0.4) and not held.is_empty() { -1 } else { 1 }
    runs = if sign < 0 {
      held.swap_remove(rng.below(held.size))
    } else {
      random_runs(edit rng, size)
    }

    if sign > 0 { held.push(runs) }

    var meets_zero = false
    for run in runs {
      for edit count in counts[run.start..run.end] {
        if count == 0 or count + sign * run.count == 0 { meets_zero = true }
        count += sign * run.count
      }
    }

    expect tree.add_footprint(Footprint.of(runs), sign) == meets_zero
    expect tree.runs(0, size) == plain_runs(counts, 0, size)
  }
}
