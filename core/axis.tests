test "edges may rise or fall" {
  expect Axis([0, 1, 5]).bin_count() == 2
  expect Axis([90, 0, -90]).edges == [90, 0, -90]
}

test "edges that don't make bins are refused" {
  expect Axis([]) fails :too_few_edges
  expect Axis([1]) fails :too_few_edges
  expect Axis([0, 1, each(F64.nan(), F64.infinity())]) fails :bad_edge(2)
  expect Axis([1, 1]) fails :edge_out_of_order(1)
  expect Axis([0, 2, 1]) fails :edge_out_of_order(2)
  expect Axis([2, 0, 1]) fails :edge_out_of_order(2)
  expect Axis([-1e308, 0, 1e308]) fails :too_large
}
