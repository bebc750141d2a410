// Puts each new edge on the old edge that it counts as, so that no sliver lies between them.
import ./axis { Axis }
import ./geometry { count_as_one, is_place_of, match_in_order }
import ./problem { Problem }

part proofs/alignment

// An old edge and a new one are the same if they're nearer than a billionth of the narrowest bin
// that ends at either. The distance is scaled up, since a billionth of a tiny bin would underflow.
fn is_same_edge(from: Axis, old_edge: Int, to: Axis, new_edge: Int) -> Bool {
  require 0 <= old_edge < from.edges.size, 0 <= new_edge < to.edges.size
  claim if neither_wraps(from, to) { result == count_as_one(from, old_edge, to, new_edge) }
  claim if result { not from.edges[old_edge].is_nan() }

  place = to.edges[new_edge]
  distance = (place - from.edge_near(old_edge, place)).abs()
  distance * 1e9 < min(from.narrowest_at(old_edge), to.narrowest_at(new_edge))
}

// The new edges are the same as the old, one for one and in order.
fn has_same_edges(from: Axis, to: Axis) -> Bool {
  claim if from.edges == to.edges { result }
  claim if neither_wraps(from, to) {
    result == (from.edges == to.edges or match_in_order(from, to))
  }

  claim if result {
    every place in from.edges { not place.is_nan() }
  }

  if from.edges == to.edges { return true }
  if from.edges.size != to.edges.size or from.direction() != to.direction() { return false }
  for edge in 0..to.edges.size {
    if not is_same_edge(from, edge, to, edge) { return false }
  }

  true
}

// An axis that has the same edges becomes the old one. For any other axis that wraps, this doesn't
// say where the edges go.
pub spec fn is_alignment_of(aligned: Axis, from: Axis, to: Axis) -> Bool {
  aligned.period == to.period
    and aligned.edges.size == to.edges.size
    and if has_same_edges(from, to) {
      aligned.edges == from.edges
    } else {
      to.period is not none
        or every edge, place in aligned.edges { is_place_of(from, to, edge, place) }
    }
}

// Returns the new axis, with each edge that's the same as an old one moved onto it.
pub fn align(from: Axis, to: Axis) -> Axis fails Problem {
  proved require from.period == to.period
  claim if succeeds { is_alignment_of(result, from, to) }
  claim if has_same_edges(from, to) { succeeds }

  if has_same_edges(from, to) { return from }
  to.with_edges(List.filled_by(to.edges.size, edge => aligned_edge(from, to, edge)))
}

fn aligned_edge(from: Axis, to: Axis, edge: Int) -> F64 {
  require 0 <= edge < to.edges.size
  claim if neither_wraps(from, to) { is_place_of(from, to, edge, result) }

  old_edge = same_edge(from, to, edge) else return to.edges[edge]
  from.edge_near(old_edge, to.edges[edge])
}

// Returns the old edge that a new one is the same as. Only those on either side of it can be.
pub inline fn same_edge(from: Axis, to: Axis, edge: Int) -> Int? {
  require 0 <= edge < to.edges.size
  claim if neither_wraps(from, to) {
    if result is some(old_edge) {
      0 <= old_edge < from.edges.size and count_as_one(from, old_edge, to, edge)
    } else {
      every old_edge in 0..from.edges.size { not count_as_one(from, old_edge, to, edge) }
    }
  }

  place = to.edges[edge]
  (before, after) = from.edges_around(place)

  // Both can be, if they're the ends of a lone bin that nearly goes all the way around. Taking the
  // one on the new bin's side keeps the gap between them out of that bin.
  is_start = edge == if from.direction() == to.direction() { 0 } else { to.bin_count() }
  for old_edge in if is_start { [after, before] } else { [before, after] } {
    if is_same_edge(from, old_edge, to, edge) { return old_edge }
  }

  prove every old_edge in 0..from.edges.size {
    if neither_wraps(from, to) { not count_as_one(from, old_edge, to, edge) }
  } by {
    if neither_wraps(from, to) and old_edge != before and old_edge != after {
      others_differ(from, old_edge, to, edge, before, after)
    }
  }

  none
}
