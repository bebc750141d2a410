import ./axis { Axis }

test "an old bin with no value covers nothing" {
  mapping = Mapping([Axis([0, 1, 4, 6])], [Axis([0, 4, 5, 8])])
  expect measure(mapping, [true, true, true], 1.0) == [1, 1, 1.0 / 3.0]
  expect measure(mapping, [false, true, false], 1.0) == [0.75, 0, 0]
}

test "edges that differ by a rounding error still cover a bin" {
  mapping = Mapping([Axis([0, 0.3])], [Axis([0, 3.0 * 0.1])])
  expect mapping.coverage() == [1]
  expect measure(mapping, [true], 1.0) == [1]
}

test "so do ones that end too narrow a bin to count as the same" {
  mapping = Mapping([Axis([0, 0.299999999, 0.3])], [Axis([0, 3.0 * 0.1])])
  expect mapping.coverage()[0] < 1.0
  expect measure(mapping, [true, true], 1.0) == [1]
}

test "a shortfall is forgiven up to a billionth of the new bin" {
  (excess, is_forgiven) = each((0.95e-9, true), (1.05e-9, false))
  mapping = Mapping([Axis([0, 0.9, 1])], [Axis([0, 1.0 + excess])])
  expect (measure(mapping, [true, true], 1.0) == [1]) == is_forgiven
}

test "a bin that's half covered on paper meets a required half" {
  mapping = Mapping([Axis([0, 0.3])], [Axis([0.2, 0.4])])
  expect mapping.coverage()[0] < 0.5
  expect measure(mapping, [true], 0.5) == [0.5]
}

test "on an axis that wraps, a hole isn't taken for a rounding error" {
  circle = Axis.wrapping([0, 360], 360)
  fine = Mapping([Axis.wrapping([0, 1e-8, 360], 360)], [circle])
  expect measure(fine, [false, true], 1.0)[0] < 1.0

  short = Mapping([Axis.wrapping([1e-8, 2e-8, 180], 360)], [Axis.wrapping([360, 540], 360)])
  expect measure(short, [true, true], 1.0)[0] < 1.0
}

test is_enough {
  0.5, 0.5   => true
  0.499, 0.5 => false
  1e-30, 0.0 => true
  0.0, 0.0   => false
}
