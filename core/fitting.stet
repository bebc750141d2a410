// Puts each edge of the weights on the old or new edge that it counts as.
import ./alignment { same_edge }
import ./axis { Axis }
import ./problem { Problem }

// For each bin of the axis, `bins` has the bin of the weights that lies there. An edge can count as
// an old one and as a new one that aren't the same. No weight may cross either, so it becomes two
// edges, with none between them.
pub data Fitted { axis: Axis, bins: List<Size?> }

// `to` has the new edges as they were passed, and `aligned` has them where they're taken to be.
pub fn fit(weights: Axis, from: Axis, to: Axis, aligned: Axis) -> Fitted fails Problem {
  old_places = List.filled_by(weights.edges.size, edge => {
    same_edge(from, weights, edge).map(same => from.edge_near(same, weights.edges[edge]))
  })

  on_old = weights.with_edges(
    List.filled_by(weights.edges.size, edge => old_places[edge] else weights.edges[edge])
  )

  var edges = List<F64>(), bins = List<Size?>()
  for edge, place in on_old.edges {
    var new_place =
      same_edge(to, weights, edge).map(same => aligned.edge_near(same, place)) else place

    // The new edge may itself have been moved, past the whole of a narrow bin of the weights.
    if not on_old.can_move(edge, new_place) { new_place = place }

    if old_places[edge] is none or new_place == place {
      edges.push(new_place)
    } else {
      edges.extend(
        if weights.precedes(place, new_place) { [place, new_place] } else { [new_place, place] }
      )
      bins.push(none)
    }

    if edge < weights.bin_count() { bins.push(edge) }
  }

  Fitted { axis: weights.with_edges(edges), bins }
}
