// How much of each new bin the old values cover, and whether that's enough.
import ./cuts { Share, nearly_all }
import ./holes
import ./mapping { Mapping }
import ./pools { Pools, StandIn }
import ./slivers { nearly_reaches }

// For each new bin, the share that `measure` gives, and whether that's enough to keep it.
pub data Coverage { shares: List<Share>, is_kept: List<Bool> }

pub fn Coverage.new(mapping: Mapping, has_value: [Bool], required: Share) -> Coverage {
  shares = measure(mapping, has_value, required)
  Coverage { is_kept: shares.map(share => is_enough(share, required)), shares }
}

pub fn Coverage.without_missing<T: Plain>(self, bins: [T]) -> List<T?> {
  List.filled_by(bins.size, bin => if @is_kept[bin] { some(bins[bin]) } else { none })
}

// Returns the share of each new bin that lies in old bins that have a value.
fn measure(mapping: Mapping, has_value: [Bool], required: Share) -> List<Share> {
  require has_value.size == mapping.old_bin_count

  claim result.size == mapping.new_bin_count
  claim every bin, share in result { fits_edges(mapping, has_value, bin, share) }
  claim if mapping.has_same_edges() {
    every bin, share in result {
      share == if has_value[bin] { 1.0 } else { 0.0 }
    }
  }

  var coverage = mapping.coverage(), has_hole = holes.beyond_edges(mapping)
  if has_value.has(false) or coverage.any(may_underflow) {
    // Coverage goes by volumes, as an average does, and no slope affects it.
    pools = Pools(mapping, :averages, :flat, bin => has_value[bin])
    discount_gaps(edit coverage, mapping, has_value, pools)
    holes.mark_missing(edit has_hole, mapping, has_value, pools)
  }

  List.filled_by(
    coverage.size,
    bin => without_rounding_error(coverage[bin], required, has_hole[bin]),
  )
}

// What the edges and the missing values say about a new bin's coverage. That leaves out how far it
// falls where only some of the values are missing, and how weights change it.
pub spec fn fits_edges(mapping: Mapping, has_value: [Bool], bin: Int, coverage: F64) -> Bool {
  within = mapping.share_within(bin)
  has_gaps = has_value.has(false)
  if has_gaps and reaches_no_value(mapping, has_value, bin) and coverage != 0.0 { return false }
  if mapping.wraps() or mapping.has_weights { return true }

  coverage <= within + 2e-9
    and (within > 0.0 or coverage == 0.0)
    and (has_gaps or within < F64.smallest_normal() or coverage >= within)
}

spec fn reaches_no_value(mapping: Mapping, has_value: [Bool], bin: Int) -> Bool {
  every old_bin, is_filled in has_value { not (is_filled and mapping.reaches(old_bin, bin)) }
}

// Each overlap of such a bin may be too small for a float, and then no value counts toward it.
fn may_underflow(share: Share) -> Bool { 0.0 < share < F64.smallest_normal() }

// Scaling the edges' coverage by a ratio leaves it exact in a bin that has no gaps, however many
// overlaps that bin has.
fn discount_gaps(edit coverage: [Share], mapping: Mapping, has_value: [Bool], pools: Pools) {
  proved require has_value.size == mapping.old_bin_count and coverage.size == mapping.new_bin_count
  proved require if mapping.has_same_edges() { not pools.joins_bins and pools.are_of(mapping) }
  claim every bin, share in coverage {
    is_discounted(mapping, has_value, bin, (old coverage)[bin], share)
  }

  claim if mapping.has_same_edges() {
    every bin, share in coverage {
      share == if has_value[bin] { (old coverage)[bin] } else { 0.0 }
    }
  }

  var filled = List.filled(coverage.size, 0.0), gaps = List.filled(coverage.size, 0.0)
  var has_gap = List.filled(coverage.size, false)  // A gap's share may be too small for a float.
  for next in 0..pools.count {
    invariant if mapping.has_same_edges() { are_counted(filled, gaps, has_gap, has_value, next) }
    invariant every at, total in filled {
      if reaches_no_value(mapping, has_value, at) { total == 0.0 }
    }

    StandIn { bin, multiple } = pools.stand_in(next)
    is_filled = has_value[bin]
    for done, overlap in mapping.overlaps(bin) {
      invariant if mapping.has_same_edges() {
        are_counted(filled, gaps, has_gap, has_value, bin + done)
      }

      invariant every at, total in filled {
        if reaches_no_value(mapping, has_value, at) { total == 0.0 }
      }

      target = overlap.target else continue
      edit total = if is_filled { filled[target] } else { gaps[target] }
      total += multiple * overlap.share_of_new
      if not is_filled and not mapping.goes_by_weight(target) { has_gap[target] = true }
    }

    // Where a new bin goes by weight, a weightless part is no gap.
    if not is_filled and mapping.weighting is some(weighting) {
      for target in weighting.targets(bin, block => not block.weight.is_zero()) {
        has_gap[target] = true
      }
    }
  }

  has_gaps = has_value.has(false)
  spec before = coverage
  for bin, gap in gaps {
    invariant every at in bin..coverage.size { identical(coverage[at], before[at]) }
    invariant every at in 0..bin {
      is_discounted(mapping, has_value, at, before[at], coverage[at])
    }

    invariant if mapping.has_same_edges() {
      every at in 0..bin {
        coverage[at] == if has_value[at] { before[at] } else { 0.0 }
      }
    }

    if has_gaps or may_underflow(coverage[bin]) {
      ratio: Share = if filled[bin] > 0.0 { filled[bin] / (filled[bin] + gap) } else { 0.0 }
      coverage[bin] *= if has_gap[bin] { min(ratio, nearly_all) } else { ratio }
    }
  }
}

// A share that's a rounding error short of everything, or of what's required, is raised to that.
fn without_rounding_error(share: Share, required: Share, has_hole: Bool) -> Share {
  claim share <= result <= share + 1.5e-9
  claim (result == 0.0) == (share == 0.0)
  claim if has_hole and share < 1.0 { result < 1.0 }

  if share == 0.0 { return share }
  if nearly_reaches(share, 1.0) {
    return if has_hole { share } else { 1.0 }
  }

  if share < required and nearly_reaches(share, required) { required } else { share }
}

fn is_enough(coverage: Share, required: Share) -> Bool { coverage > 0.0 and coverage >= required }

// With the same edges, each bin before `end` is either all filled or not filled at all.
spec fn are_counted(
  filled: [F64],
  gaps: [F64],
  has_gap: [Bool],
  has_value: [Bool],
  end: Int,
) -> Bool {
  filled.size == has_value.size
    and gaps.size == has_value.size
    and has_gap.size == has_value.size
    and every bin, is_filled in has_value {
      filled[bin] == (if is_filled and bin < end { 1.0 } else { 0.0 })
        and (gaps[bin] == 0.0 and not has_gap[bin] or not is_filled)
    }
}

spec fn is_discounted(
  mapping: Mapping,
  has_value: [Bool],
  bin: Int,
  before: F64,
  after: F64,
) -> Bool {
  after <= before
    and if has_value.has(false) {
      after == 0.0 or not reaches_no_value(mapping, has_value, bin)
    } else {
      after == before or before < F64.smallest_normal()
    }
}
