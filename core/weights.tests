test "a weight is finite, and 0 or more" {
  ages = Axis([60, 70, 80, 100])
  expect Weights([ages], [500, 0, -0.0]).values == [500, 0, 0]

  bad = each(-1.0, -5e-324, F64.nan(), F64.infinity())
  expect Weights([ages], [500, bad, 200]) fails :bad_weight(1)
}

test "there's one weight for each bin" {
  ages = Axis([60, 70, 80, 100])
  expect Weights([ages], [500, 300]) fails :wrong_weight_count(3, 2)
  expect Weights([ages, ages], [500, 300, 200]) fails :wrong_weight_count(9, 3)
}

test "weights whose total overflows are refused" {
  expect Weights([Axis([0, 1, 2])], [1e308, 1e308]) fails :too_large
}
