// For each old bin, where its pieces go and how much of it each one takes.
fn shares(from: Axis, to: Axis) -> List<List<(Size?, F64)>> {
  cut(from, to).pieces.map(pieces => pieces.map(piece => (piece.target, F64(piece.share_of_old))))
}

test "a bin is cut at each new edge that's inside it" {
  expect shares(Axis([0, 4, 8]), Axis([1, 2, 6]))
    == [[(none, 0.25), (0, 0.25), (1, 0.5)], [(1, 0.5), (none, 0.5)]]
}

test "bins that only touch share nothing" {
  expect shares(Axis([0, 1, 2, 3]), Axis([1, 2])) == [[(none, 1)], [(0, 1)], [(none, 1)]]
}

test "either axis may fall" {
  expect shares(Axis([4, 0]), Axis([0, 1, 4])) == [[(1, 0.75), (0, 0.25)]]
  expect shares(Axis([0, 4]), Axis([4, 1, 0])) == [[(1, 0.25), (0, 0.75)]]
  expect shares(Axis([4, 0]), Axis([4, 1, 0])) == [[(0, 0.75), (1, 0.25)]]
}

test "a new bin is covered as far as the old edges reach" {
  expect cut(Axis([0, 1, 3]), Axis([-3, 1, 2, 4, 5])).coverage == [0.25, 1, 0.5, 0]
}
