// How much of each new bin the old values cover, and whether that's enough.
import ./cuts { Share }
import ./mapping { Mapping }

// Edges such as 0.3 and 3 * 0.1 differ in their last bit, which mustn't make a bin go missing.
const rounding_slack = 1e-9

// Returns the share of each new bin that lies in old bins that have a value.
pub fn measure(mapping: Mapping, has_value: [Bool], required: Share) -> List<Share> {
  require has_value.size == mapping.old_bin_count

  var coverage = mapping.coverage()
  if has_value.has(false) or coverage.any(may_underflow) {
    discount_gaps(edit coverage, mapping, has_value)
  }

  coverage.map(share => without_rounding_error(share, required))
}

// Each overlap of such a bin may be too small for a float, and then no value counts toward it.
fn may_underflow(share: Share) -> Bool { 0.0 < share < F64.smallest_normal() }

// Scaling the edges' coverage by a ratio leaves it exact in a bin that has no gaps, however many
// overlaps that bin has.
fn discount_gaps(edit coverage: [Share], mapping: Mapping, has_value: [Bool]) {
  var filled = List.filled(coverage.size, 0.0), gaps = List.filled(coverage.size, 0.0)
  for bin, is_filled in has_value {
    for overlap in mapping.overlaps(bin) {
      target = overlap.target else continue
      edit total = if is_filled { filled[target] } else { gaps[target] }
      total += overlap.share_of_new
    }
  }

  for bin, gap in gaps {
    coverage[bin] *= if filled[bin] > 0.0 { filled[bin] / (filled[bin] + gap) } else { 0.0 }
  }
}

// A share that's a rounding error short of everything, or of what's required, is raised to that.
fn without_rounding_error(share: Share, required: Share) -> Share {
  claim share <= result <= share + 2e-9

  if share >= 1.0 - rounding_slack { return 1.0 }
  if required * (1.0 - rounding_slack) <= share < required { required } else { share }
}

pub fn is_enough(coverage: Share, required: Share) -> Bool {
  coverage > 0.0 and coverage >= required
}
