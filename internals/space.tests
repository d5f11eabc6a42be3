import random
import ./free_runs { listed }

fn Space.runs(self) -> List<Run> {
  var runs = List<Run>()
  @each_run(0, @block_count, run => runs.push(run))
  runs
}

fn Space.release(edit self, start: Int, end: Int) { @adjust(Span { start, end }, -1) }

// Its free runs are 2..4, 6..11 and 14..17.
fn space_with_gaps() -> Space {
  var space = Space.new(20)
  _ = space.allocate(20, none)
  space.release(2, 4)
  space.release(6, 11)
  space.release(14, 17)
  space
}

fn first_allocation(wanted: Size, goal: Size?) -> (Int, Int) {
  var space = space_with_gaps()
  taken = space.allocate(wanted, goal)
  (taken.start, taken.end)
}

test "blocks come from the shortest free run that's long enough, or else the longest" {
  expect first_allocation(2, none) == (2, 4)
  expect first_allocation(3, none) == (14, 17)
  expect first_allocation(4, none) == (6, 10)
  expect first_allocation(9, none) == (6, 11)
}

test "a goal is met if it starts a free run that's long enough" {
  expect first_allocation(2, 6) == (6, 8)
  expect first_allocation(3, 2) == (14, 17)
  expect first_allocation(2, each(0, 7, 20)) == (2, 4)
}

test "freed blocks join the free runs around them" {
  var space = space_with_gaps()
  space.release(11, 14)
  space.release(4, 6)
  expect listed(space.free_runs) == [(15, 2)] and space.free_blocks() == 15
}

test "the counts and the free runs agree with a list of references" (seed: u64) {
  size = 300
  var rng = random.new(seed), space = Space.new(size), held = List<Span>()
  for _ in 0..60 {
    for _ in 0..rng.below(4) {
      if space.free_blocks() == 0 { break }
      taken = space.allocate(1 + rng.below(min(space.free_blocks(), 9)), rng.below(size + 1))
      expect held.all(other => other.end <= taken.start or taken.end <= other.start)
      held.push(taken)
    }

    var changes = List<(Span, Int)>()
    for _ in 0..rng.below(5) {
      if held.is_empty() { break }
      at = rng.below(held.size)
      if rng.chance(0.6) {
        changes.push((held.swap_remove(at), -1))
      } else {
        part = Span { ..held[at], start: held[at].start + rng.below(held[at].end - held[at].start) }
        changes.push((part, 1))
        held.push(part)
      }
    }

    for (span, amount) in changes { space.adjust(span, amount) }

    var counts = List.filled(size, 0)
    for span in held {
      for block in span.start..span.end { counts[block] += 1 }
    }

    runs = space.runs()
    expect runs.flat_map(run => List.filled(run.end - run.start, run.count)) == counts
    expect space.free_blocks() == counts.count(count => count == 0)
    free = runs.filter(run => run.count == 0).map(run => (run.end - run.start, Int(run.start)))
    expect listed(space.free_runs) == free.sorted()
  }
}

test "a footprint is only released in one pass if that leaves none of its blocks free" {
  var space = Space.new(10)
  _ = space.allocate(6, none)
  footprint = Footprint.of([Run { start: 0, end: 6, count: 1 }])
  before = space.runs()
  space.share(footprint)
  space.release(2, 4)
  dropped = [Run { start: 2, end: 4, count: 1 }]

  var without_original = copy space
  without_original.release(0, 6)
  left = without_original.runs()
  expect not without_original.release_if_shared(footprint, dropped)
  expect without_original.runs() == left

  expect space.release_if_shared(footprint, dropped) and space.runs() == before
}
