import random

fn RunTree.runs(self, start: Int, end: Int) -> List<Segment> {
  var runs = List<Segment>(), window = Window.empty(), from = start
  while from < end {
    if window.is_empty() { window = @window_at(from, end) }
    run = window.pop(from, proof_only(self))
    runs.push(Segment { ..run, end: min(run.end, end) })
    from = run.end
  }

  runs
}

// Returns the whole run that a block is in.
fn RunTree.run_at(self, block: Int) -> Segment {
  var window = @window_at(block, block)
  window.pop(window.entries[0].start, proof_only(self))
}

// Checks that every node has a legal size and the right start, and returns the node's height.
fn checked_height(node: Node, fanout: Fanout) -> Int {
  expect node.size() <= fanout
  :branch(children) = node else return 1
  expect children.size >= 2
  expect children.all(
    child => child.start == child.node.start() and child.node.size() >= fanout / 4
  )

  heights = children.map(child => checked_height(child.node, fanout))
  expect heights.all(height => height == heights[0])
  heights[0] + 1
}

// The plain version has a value for each block. These are its longest possible runs.
fn plain_runs(values: [Int], start: Int, end: Int) -> List<Segment> {
  var runs = List<Segment>()
  for block in start..end {
    if block > start and values[block] == values[block - 1] {
      runs[runs.size - 1].end += 1
    } else {
      runs.push(Segment { start: block, end: block + 1, value: values[block] })
    }
  }

  runs
}

fn stripes(size: Int) -> List<Segment> {
  List.filled_by(size, block => Segment { start: block, end: block + 1, value: block % 2 })
}

test "a change splits a run, and undoing it merges the parts" {
  var tree = RunTree.new(10, 1)
  tree.update([Segment { start: 3, end: 5, value: 2 }])
  expect tree.runs(2, 10) == [
    Segment { start: 2, end: 3, value: 1 },
    Segment { start: 3, end: 5, value: 2 },
    Segment { start: 5, end: 10, value: 1 },
  ]

  tree.update([Segment { start: 3, end: 5, value: 1 }])
  expect tree.run_at(4) == Segment { start: 0, end: 10, value: 1 }
}

test "one batch can grow the tree by several levels, and another can remove them" {
  var tree = RunTree.new(5000, 0, fanout: 8)
  tree.update(stripes(5000))
  expect checked_height(tree.root, 8) == 5
  expect tree.runs(0, 5000) == stripes(5000)

  tree.update([Segment { start: 1, end: 4999, value: 0 }])
  expect checked_height(tree.root, 8) == 1
  expect tree.runs(0, 5000)
    == [Segment { start: 0, end: 4999, value: 0 }, Segment { start: 4999, end: 5000, value: 1 }]
}

test "runs merge across every boundary between nodes" {
  var striped = RunTree.new(200, 0, fanout: 8)
  striped.update(stripes(200))
  for block in 1..199 {
    var tree = copy striped
    tree.update([Segment { start: block, end: block + 1, value: 1 - block % 2 }])
    expect tree.run_at(block) == Segment { start: block - 1, end: block + 2, value: 1 - block % 2 }
  }
}

// A batch is a few long changes or many short ones, which may border on each other.
fn random_changes(edit rng: random.Rng, size: Int) -> List<Segment> {
  longest = [1, 3, 40, size][rng.below(4)]
  most = [1, 4, size][rng.below(3)]
  var changes = List<Segment>(), start = rng.below(size)
  while start < size and changes.size < most {
    end = min(start + 1 + rng.below(longest), size)
    changes.push(Segment { start, end, value: rng.below(3) })
    start = end + rng.below(longest)
  }

  changes
}

test "the tree agrees with a value for each block, and stays balanced" (seed: u64) {
  size = 600
  var rng = random.new(seed), tree = RunTree.new(size, 0, fanout: 8), values = List.filled(size, 0)
  for _ in 0..30 {
    changes = random_changes(edit rng, size)
    tree.update(changes)
    for change in changes { values[change.start..change.end].fill(change.value) }

    runs = plain_runs(values, 0, size)
    expect tree.runs(0, size) == runs
    _ = checked_height(tree.root, 8)

    start = rng.below(size)
    end = start + rng.below(size - start + 1)
    expect tree.runs(start, end) == plain_runs(values, start, end)
    expect tree.run_at(start) == runs.first_where(run => start < run.end)
  }
}

test "a change to a tree leaves its copies alone" (seed: u64) {
  var rng = random.new(seed), tree = RunTree.new(600, 0, fanout: 8)
  var copies = List<(RunTree, List<Segment>)>()
  for _ in 0..10 {
    copies.push((tree, tree.runs(0, 600)))
    tree.update(random_changes(edit rng, 600))
  }

  for (earlier, runs) in copies { expect earlier.runs(0, 600) == runs }
}

fn leaves_of(node: Node) -> List<List<Entry>> {
  match node {
    :leaf(entries) => [entries]
    :branch(children) => children.flat_map(child => leaves_of(child.node))
  }
}

// The runs' lengths repeat, since a pattern is what could keep two trees' cuts out of step.
test "two trees that are given nearly the same runs get nearly the same leaves" (seed: u64) {
  var rng = random.new(seed), runs = List<Segment>()
  lengths = List.filled_by(rng.between(1, 40), _ => [1, 1, 2, rng.between(1, 100)][rng.below(4)])
  for at in 0..2000 {
    start = runs.last()?.end else 0
    runs.push(Segment { start, end: start + lengths[at % lengths.size], value: at })
  }

  var whole = RunTree.new(1 << 20, -1, fanout: 8), other = copy whole
  whole.update(runs)
  _ = runs.remove(rng.below(runs.size))
  _ = runs.remove(rng.below(runs.size))
  other.update(runs[..runs.size - rng.below(8)])

  known = leaves_of(whole.root)
  expect leaves_of(other.root).count(leaf => not known.has(leaf)) <= 20
}

test "only the first of some copies that get the same many runs has new nodes for them" {
  var first = RunTree.new(5000, 2), known = KnownNodes.new()
  var second = copy first
  first.update(stripes(5000))
  first.share_new_nodes(none, edit known)
  for_first = known.entry_count
  expect for_first > 5000

  second.update(stripes(5000).filter(run => run.start != 2000))
  runs = second.runs(0, 5000)
  second.share_new_nodes(none, edit known)
  expect second.runs(0, 5000) == runs and known.entry_count - for_first < 100

  known.limit_to(used_blocks: 700)
  expect known.entry_count > 5000
  known.limit_to(used_blocks: 600)
  expect known.by_checksum.is_empty()
}

test "a small change only makes the nodes above it known" {
  var tree = RunTree.new(5000, 0), known = KnownNodes.new()
  tree.update(stripes(5000))
  was = copy tree
  tree.update([Segment { start: 2048, end: 2049, value: 2 }])
  tree.share_new_nodes(was, edit known)
  expect known.by_checksum.size == checked_height(tree.root, 32)
}
