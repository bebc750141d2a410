import ../tests/grids { hours }

fn bins_of(from: Axis, to: Axis) -> List<(Size?, Size?)> {
  segments_of(from, to).map(segment => (segment.old_bin, segment.target))
}

// For each segment, the weights' bins that it has a share of.
fn shares(from: Axis, to: Axis, weights: Axis) -> List<List<(Size, F64)>>? {
  portions = try portions_of(segments_of(from, to), fitting.fit(weights, from, to, to), from, to)
  portions.map(along => along.map(portion => (portion.bin, portion.share.value())))
}

test "segments go on beyond the old edges" {
  expect bins_of(Axis([8, 4, 0]), Axis([1, 6, 9]))
    == [(none, none), (none, 1), (0, 1), (0, 0), (1, 0), (1, none), (none, none)]
  expect bins_of(hours([2, 22]), hours([20, 28])) == [(0, 0), (0, none), (0, 0), (none, 0)]
}

test "a segment has a share of each of the weights' bins that it meets" {
  expect shares(Axis([60, 100]), Axis([60, 65, 100]), Axis([100, 80, 70, 60]))
    == [[], [(2, 0.5)], [(2, 0.5), (1, 1), (0, 1)], []]

  day = each(0.0, -48.0, 24e12)
  expect shares(hours([22, 30]), hours([0, 3]), hours([day + 18.0, day + 26.0, day + 34.0]))
    == [[(0, 0.25)], [(0, 0.25), (1, 0.125)], [(1, 0.375)], []]
}

test "the weights have to span both grids" {
  (from, to) = each<(List<F64>, List<F64>)>(([0, 9], [1, 8]), ([1, 8], [1, 9]), ([1, 2], [10, 11]))
  expect shares(Axis(from), Axis(to), Axis([0, 8])) is none
  expect shares(hours(from), hours(to), hours([0, 8])) is none
}

test "turning a fine grid of weights by half a circle leaves its bins whole" {
  from = Axis.wrapping(List.filled_by(3601, i => F64(i) * 0.1), 360)
  weights = Axis.wrapping(List.filled_by(3601, i => F64(i) * 0.1 - 180.0), 360)
  for bin, along in shares(from, from, weights) else panic("they go all the way around") {
    expect along == [((bin + 1800) % 3600, 1)]
  }
}
