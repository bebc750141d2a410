import ./axis { Axis }
import ./field { Kind }

// The levels of an old bin's parts.
fn levels(mapping: Mapping, values: [F64?], kind: Kind, bin: Int) -> List<F64> {
  Field { mapping, values, kind, slope: :limited }.parts(bin).map(part => part.level)
}

fn halved() -> Mapping { Mapping([Axis([0, 2, 4, 6])], [Axis([0, 1, 2, 3, 4, 5, 6])]) }

test "a bin on an even ramp follows it" {
  expect levels(halved(), [10, 14, 18], :averages, 1) == [13, 15]
  expect levels(halved(), [18, 14, 10], :averages, 1) == [15, 13]
}

test "a steep neighbor can't push the other edge past the value on that side" {
  expect levels(halved(), [0, 2, 1000], :averages, 1) == [1, 3]
}

test "a peak, a trough, an end and a bin beside a missing one are flat" {
  expect levels(halved(), [1, 5, 2], :averages, 1) == [5, 5]
  expect levels(halved(), [9, 5, 7], :averages, 1) == [5, 5]
  expect levels(halved(), [1, 5, 9], :averages, 0) == [1, 1]
  expect levels(halved(), [none, 5, 9], :averages, 1) == [5, 5]
}

test "values too far apart to subtract leave a bin flat" {
  expect levels(halved(), [-1.7e308, 0, 1.7e308], :averages, 1) == [0, 0]
}

test "amounts are compared by their density" {
  mapping = Mapping([Axis([0, 1, 3, 7])], [Axis([0, 2, 7])])
  expect levels(mapping, [1, 2, 4], :amounts, 1) == [2, 2]
}

test "a slope carries on across the place where an axis wraps" {
  mapping = Mapping([Axis.wrapping([0, 2, 4, 6], 6)], [Axis.wrapping([1, 7], 6)])
  expect levels(mapping, [14, 18, 10], :averages, 0) == [13, 15]
}

test "two slopes are damped so that no corner goes below its neighbors" {
  mapping = Mapping(halved().old_axes + halved().old_axes, halved().new_axes + halved().new_axes)
  expect levels(mapping, [0, 0, 0, 0, 2, 90, 0, 90, 90], :averages, 4) == [1, 2, 2, 3]
}
