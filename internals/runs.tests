test "overlapping runs are summed, and equal neighbors are joined" {
  runs = [
    Run { start: 4, end: 9, count: 1 },
    Run { start: 0, end: 4, count: 1 },
    Run { start: 6, end: 8, count: 2 },
  ]

  expect summed(runs) == [
    Run { start: 0, end: 6, count: 1 },
    Run { start: 6, end: 8, count: 3 },
    Run { start: 8, end: 9, count: 1 },
  ]
}

test "a block is counted once for each span that covers it" {
  spans = [Span { start: 6, end: 8 }, Span { start: 0, end: 2 }, Span { start: 4, end: 8 }]
  expect coverage(spans) == [
    Run { start: 0, end: 2, count: 1 },
    Run { start: 4, end: 6, count: 1 },
    Run { start: 6, end: 8, count: 2 },
  ]
}

test "steps that cancel out leave no run" {
  steps = [(0, 1), (4, 1), (4, -1), (6, 1), (8, -1), (8, -1), (9, -1), (9, 1)]
  expect runs_between(steps.map(((block, step)) => Edge { block, step }))
    == [Run { start: 0, end: 6, count: 1 }, Run { start: 6, end: 8, count: 2 }]
}
