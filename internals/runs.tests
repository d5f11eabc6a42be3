test "overlapping changes are summed, and those that cancel out are dropped" {
  changes = [
    Run { start: 4, end: 9, value: 1 },
    Run { start: 0, end: 4, value: 1 },
    Run { start: 6, end: 8, value: 1 },
    Run { start: 8, end: 9, value: -1 },
  ]

  expect net_changes(changes)
    == [Run { start: 0, end: 6, value: 1 }, Run { start: 6, end: 8, value: 2 }]
}
