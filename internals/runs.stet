// The blocks from `start` up to but not including `end`, which all have this value.
pub data Run { start: Int, end: Int, value: Int }

// Sums the changes into ones that are in order and don't overlap.
pub fn net_changes(changes: [Run]) -> List<Run> {
  var edges = List<(Int, Int)>()
  edges.reserve(2 * changes.size)
  for change in changes {
    edges.push((change.start, change.value))
    edges.push((change.end, -change.value))
  }

  edges.sort_by_int(((block, _)) => block)

  var net = List<Run>(), start = 0, value = 0
  for (block, step) in edges {
    if block > start and value != 0 {
      if edit net.last() is some(last) and last.end == start and last.value == value {
        last.end = block
      } else {
        net.push(Run { start, end: block, value })
      }
    }

    start = block
    value += step
  }

  net
}
