// Puts each new edge on the old edge that it counts as, so that no sliver lies between them.
import ./axis { Axis }
import ./problem { Problem }

// An old edge and a new one are the same if they're nearer than a billionth of the narrowest bin
// that ends at either. The distance is scaled up, since a billionth of a tiny bin would underflow.
pub fn is_same_edge(from: Axis, old_edge: Int, to: Axis, new_edge: Int) -> Bool {
  place = to.edges[new_edge]
  distance = (place - from.edge_near(old_edge, place)).abs()
  distance * 1e9 < min(from.narrowest_at(old_edge), to.narrowest_at(new_edge))
}

// The new edges are the same as the old, one for one and in order.
pub fn has_same_edges(from: Axis, to: Axis) -> Bool {
  if from.edges == to.edges { return true }
  if from.edges.size != to.edges.size or from.direction() != to.direction() { return false }
  for edge in 0..to.edges.size {
    if not is_same_edge(from, edge, to, edge) { return false }
  }

  true
}

// Returns the new axis, with each edge that's the same as an old one moved onto it.
pub fn align(from: Axis, to: Axis) -> Axis fails Problem {
  if has_same_edges(from, to) { return from }
  to.with_edges(List.filled_by(to.edges.size, edge => aligned_edge(from, to, edge)))
}

// Only the old edges on either side of a new one can be the same as it.
fn aligned_edge(from: Axis, to: Axis, edge: Int) -> F64 {
  place = to.edges[edge]
  (before, after) = from.edges_around(place)

  // Both can be, if they're the ends of a lone bin that nearly goes all the way around. Taking the
  // one on the new bin's side keeps the gap between them out of that bin.
  is_start = edge == if from.direction() == to.direction() { 0 } else { to.bin_count() }
  for old_edge in if is_start { [after, before] } else { [before, after] } {
    if is_same_edge(from, old_edge, to, edge) { return from.edge_near(old_edge, place) }
  }

  place
}
