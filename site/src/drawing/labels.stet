// Moves labels apart until there's `spacing` between them, and none is below `bottom`. They keep
// their order from top to bottom.
pub fn spread(wanted: [F64], spacing: F64, bottom: F64) -> List<F64> {
  order = wanted.sorted_indexes((a, b) => a < b)
  var placed = wanted.list()
  for i in 1..order.size {
    placed[order[i]] = max(placed[order[i]], placed[order[i - 1]] + spacing)
  }

  var limit = bottom
  for label in reverse order {
    placed[label] = min(placed[label], limit)
    limit = placed[label] - spacing
  }

  placed
}

expect spread([99.0, 10.0, 10.0, 98.0], 14.0, 100.0) == [100.0, 10.0, 24.0, 86.0]
