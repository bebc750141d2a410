test "edges may rise or fall" {
  expect Axis([0, 1, 5]).bin_count() == 2
  expect Axis([90, 0, -90]).edges == [90, 0, -90]
}

test "edges that don't make bins are refused" {
  expect Axis([]) fails :too_few_edges
  expect Axis([1]) fails :too_few_edges
  expect Axis([0, 1, each(F64.nan(), F64.infinity())]) fails :bad_edge(2)
  expect Axis([1, 1]) fails :edge_out_of_order(1)
  expect Axis([0, 2, 1]) fails :edge_out_of_order(2)
  expect Axis([2, 0, 1]) fails :edge_out_of_order(2)
  expect Axis([-1e308, 0, 1e308]) fails :too_large
}

test "edges that span a period, give or take rounding, are closed" {
  axis = Axis.wrapping([0, 180, each(360.0, 360.00000000001, 359.99999999999)], 360)
  expect axis.is_closed and axis.edges == [0, 180, 360]
  expect Axis.wrapping([180, 0, -180], 360).is_closed
  expect not Axis.wrapping([0, 359], 360).is_closed
}

test "edges that can't wrap are refused" {
  expect Axis.wrapping([0, 1], each(0.0, -1.0, F64.nan(), F64.infinity())) fails :bad_period
  expect Axis.wrapping([0, 361], 360) fails :longer_than_period
  expect Axis.wrapping([0, 1e-20, 1], 360) fails :too_narrow_to_wrap(0)
  expect Axis.wrapping([0, 360.00000000001, 360.00000000002], 360) fails :too_narrow_to_wrap(1)
  expect Axis.wrapping([0, 1e308], 1e308) fails :too_large
}
