fn fitted(weights: [F64], from: [F64], to: [F64]) -> Fitted {
  fit(Axis(weights), Axis(from), Axis(to), alignment.align(Axis(from), Axis(to)))
}

test "an edge moves onto an old or a new one that's within a billionth of a bin" {
  (edge, place) = each((1.0 + 0.95e-9, 1.0), (1.0 + 1.05e-9, 1.0 + 1.05e-9))
  expect fitted([0, edge, 2], [0, 1, 2], [0, 2]).axis.edges == [0, place, 2]
  expect fitted([2, edge, 0], [0, 2], [0, 1, 2]).axis.edges == [2, place, 0]
}

test "an edge follows a new one onto the old one that it counts as" {
  (old_edge, new_edge) = (1.0 + 0.9e-9, 1.0)
  expect fitted([0, 1.0 - 0.9e-9, 2], [0, old_edge, 2], [0, new_edge, 2]).axis.edges
    == [0, old_edge, 2]

  near = 1.0 - 1e-12
  expect fitted([0, near, 1, 2], [0, old_edge, 2], [0, new_edge, 2]).axis.edges
    == [0, near, old_edge, 2]
}

test "weights that have the edges of both grids keep every bin" {
  both: List<F64> = [0, 0.3, 3.0 * 0.1, 0.6]
  expect fitted(both, [0, 0.3, 0.6], [0, 3.0 * 0.1, 0.6])
    == Fitted { axis: Axis(both), bins: [0, 1, 2] }
}

test "an edge that counts as two leaves no weight between them" {
  (low, high) = (1.0 - 0.9e-9, 1.0 + 0.9e-9)
  (old_edge, new_edge) = each((low, high), (high, low))
  expect fitted([0, 1, 2], [0, old_edge, 2], [0, new_edge, 2])
    == Fitted { axis: Axis([0, low, high, 2]), bins: [0, none, 1] }
  expect fitted([2, 1, 0], [0, old_edge, 2], [0, new_edge, 2]).axis.edges == [2, high, low, 0]
}
