fn sum_of(xs: [F64]) -> F64 {
  var sum = Sum()
  for x in xs { sum.add(x) }
  sum.value()
}

test "what rounding drops is put back" {
  expect sum_of(List.filled(10, 0.1)) == 1
  expect sum_of([1, 1e16, 1]) == 1e16 + 2.0
  expect sum_of([-1, -1e16, -1]) == -1e16 - 2.0
}

test "a sum that overflows isn't finite" {
  expect not sum_of([1e308, 1e308, each(0.0, -1e308)]).is_finite()
}
