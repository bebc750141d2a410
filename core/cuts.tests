import ../tests/grids { hours }

// For each old bin, where its pieces go and how much of it each one takes.
fn shares(from: Axis, to: Axis) -> List<List<(Size?, F64)>> {
  cut(from, to).pieces.map(pieces => pieces.map(piece => (piece.target, F64(piece.share_of_old))))
}

test "a bin is cut at each new edge that's inside it" {
  expect shares(Axis([0, 4, 8]), Axis([1, 2, 6]))
    == [[(none, 0.25), (0, 0.25), (1, 0.5)], [(1, 0.5), (none, 0.5)]]
}

test "bins that only touch share nothing" {
  expect shares(Axis([0, 1, 2, 3]), Axis([1, 2])) == [[(none, 1)], [(0, 1)], [(none, 1)]]
}

test "either axis may fall" {
  expect shares(Axis([4, 0]), Axis([0, 1, 4])) == [[(1, 0.75), (0, 0.25)]]
  expect shares(Axis([0, 4]), Axis([4, 1, 0])) == [[(1, 0.25), (0, 0.75)]]
  expect shares(Axis([4, 0]), Axis([4, 1, 0])) == [[(0, 0.75), (1, 0.25)]]
}

test "a new bin is covered as far as the old edges reach" {
  expect cut(Axis([0, 1, 3]), Axis([-3, 1, 2, 4, 5])).coverage == [0.25, 1, 0.5, 0]
}

test "bins aren't kept if they're cut, joined, widened, reversed or added to" {
  from = Axis([0, 1, 2])
  expect cut(from, from).keeps_every_bin()

  to = each<List<F64>>([0, 1.5, 2], [0, 2], [0, 1, 3], [2, 1, 0], [0, 1, 2, 3])
  expect not cut(from, Axis(to)).keeps_every_bin()
}

test "a new bin can cross the place where the old edges wrap" {
  day = each(0.0, 24.0, -2400.0)
  night_and_day = hours([day + 21.0, day + 30.0, day + 45.0])
  expect shares(hours([0, 12, 24]), night_and_day) == [[(0, 0.5), (1, 0.5)], [(1, 0.75), (0, 0.25)]]
  expect cut(hours([0, 12, 24]), night_and_day).coverage == [1, 1]
}

test "edges that don't go all the way around leave a gap" {
  expect shares(hours([0, 24]), hours([21, 30])) == [[(0, 0.25), (none, 0.625), (0, 0.125)]]
  expect cut(hours([2, 22]), hours([20, 28, 32])).coverage == [0.5, 1]
}

test "turning a fine grid by half a circle moves whole bins" {
  from = Axis.wrapping(List.filled_by(3601, i => F64(i) * 0.1), 360)
  to = Axis.wrapping(List.filled_by(3601, i => F64(i) * 0.1 - 180.0), 360)
  for bin, pieces in shares(from, to) { expect pieces == [((bin + 1800) % 3600, 1)] }
}

test "a far edge that falls right on an old one stays on it" {
  // Microseconds of the day, and microseconds since 1970.
  (day, midnight) = (86_400e6, 1728e12)
  from = Axis.wrapping([0, 999_999, 1_000_000, 2_000_000], day)
  to = Axis.wrapping([midnight, midnight + 1e6, midnight + 2e6], day)
  expect shares(from, to) == [[(0, 1)], [(0, 1)], [(1, 1)]]
}
