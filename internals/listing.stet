// Finds the parts of a file that are in shared blocks.

part of file

// Returns the ranges of the file's blocks before `end` that are shared, in order. No two meet.
pub fn File.shared_spans(self, space: Space, end: Size) -> List<Run> {
  claim every span in result { span.end <= end }

  stored = @map.stored_runs(end)
  known = shared_in_overlaps(stored, space)
  var spans = List<Run>()
  for at, blocks in stored {
    invariant are_within(spans, 0, if at == 0 { 0 } else { end_in_file(stored[at - 1]) })

    space.prefetch_after(stored, at)
    add_shared(edit spans, space, known, blocks, blocks.value)
  }

  spans
}

// Returns the shared blocks that several long extents point to. They're looked up just once, or
// else a file with many extents over the same many runs would take time for each pair of them.
fn shared_in_overlaps(stored: [Run], space: Space) -> List<Run> {
  overlaps = net_changes(stored.filter(is_long).map(run => Run { ..run, value: 1 }))
  var shared = List<Run>()
  for at, blocks in overlaps {
    invariant are_within(shared, 0, if at == 0 { 0 } else { overlaps[at - 1].end })

    if blocks.value > 1 { add_shared(edit shared, space, [], blocks, blocks.start) }
  }

  shared
}

// Adds the shared parts of some blocks to a list of spans, where the first block is numbered
// `first`. Those in `known` are already known to be shared.
inline fn add_shared(edit spans: List<Run>, space: Space, known: [Run], blocks: Run, first: Size) {
  proved require are_within(spans, 0, first) and first + blocks.end - blocks.start <= block_limit
  claim are_within(spans, 0, first + blocks.end - blocks.start)

  shift = first - blocks.start
  var from = blocks.start
  while from < blocks.end {
    invariant are_within(spans, 0, from + shift)
    decreases blocks.end - from

    (is_shared, to) = if run_around(known, from) is some(run) {
      (true, min(run.end, blocks.end))
    } else {
      run = space.run_from(from, blocks.end)
      (run.value > 1, run.end)
    }

    if is_shared {
      add_run(edit spans, Run { start: from + shift, end: to + shift, value: 1 })
    }

    from = to
  }
}

// Returns the run that a block is in, of some that are in order.
inline fn run_around(runs: [Run], block: Size) -> Run? {
  run = try runs.get(runs.partition_point(earlier => earlier.end <= block))
  if run.start <= block { run } else { none }
}
