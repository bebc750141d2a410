// Why only the old edges on either side of a new one can be the same as it.
part of alignment

spec fn neither_wraps(from: Axis, to: Axis) -> Bool { from.period is none and to.period is none }

// A whole old bin lies between any other and the new edge.
proof fn others_differ(from: Axis, old_edge: Int, to: Axis, edge: Int, before: Int, after: Int) {
  require neither_wraps(from, to)
  require 0 <= old_edge < from.edges.size and 0 <= edge < to.edges.size
  require from.are_around(before, after, to.edges[edge])
    and old_edge != before
    and old_edge != after
  claim not count_as_one(from, old_edge, to, edge)

  place = to.edges[edge]
  if old_edge < before and from.precedes(from.edges[before], place) {
    is_beyond_bin(from.edges[old_edge], from.edges[old_edge + 1], place)
  } else {
    is_beyond_bin(from.edges[old_edge], from.edges[old_edge - 1], place)
  }
}

proof fn is_beyond_bin(start: F64, end: F64, place: F64) {
  require start.is_finite() and end.is_finite() and place.is_finite()
  require start < end <= place or place <= end < start
  claim (place - start).abs() * 1e9 >= (end - start).abs()

  prove (place - start).abs() >= (end - start).abs()
}
