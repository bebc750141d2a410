// Finds the holes in the new bins' data. A hole is a gap that's more than a sliver, and so is never
// forgiven as a rounding error. In a new bin that has weight, only gaps that have weight count.
import ./mapping { Mapping }
import ./numbering { position }
import ./pools { Pools }
import ./slivers { is_sliver }

// Returns whether each new bin has a hole beyond the old edges.
pub fn beyond_edges(mapping: Mapping) -> List<Bool> {
  List.filled_by(mapping.new_bin_count, bin => straddles(mapping, bin))
}

fn straddles(mapping: Mapping, new_bin: Int) -> Bool {
  if mapping.weighting is some(weighting) and mapping.goes_by_weight(new_bin) {
    return weighting.new_totals[new_bin].straddles
  }

  for axis, cut in mapping.cuts {
    if cut.straddlers.any(bin => bin == position(mapping.aligned_axes, new_bin, axis)) {
      return true
    }
  }

  false
}

// Marks the new bins in which a missing old value leaves a hole.
pub fn mark_missing(edit has_hole: [Bool], mapping: Mapping, has_value: [Bool], pools: Pools) {
  for at in 0..pools.count {
    bin = pools.stand_in(at).bin
    if has_value[bin] { continue }

    for target in solid_targets(mapping, bin) {
      if not mapping.goes_by_weight(target) { has_hole[target] = true }
    }

    weighting = mapping.weighting else continue
    for target in weighting.targets(bin, block => block.is_solid) { has_hole[target] = true }
  }
}

// Returns the new bins that an old one overlaps by more than a sliver along every axis.
fn solid_targets(mapping: Mapping, old_bin: Int) -> List<Int> {
  var targets: List<Int> = [0]
  for axis, cut in mapping.cuts {
    along = mapping.pieces(old_bin, axis).filter_map(piece => {
      if is_sliver(piece.share_of_old, piece.share_of_new) { none } else { piece.target }
    })

    targets = targets.flat_map(outer => along.map(at => outer * cut.coverage.size + at))
  }

  targets
}
