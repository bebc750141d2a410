// Carries the old values' errors into the new bins. With a slope, it does so to first order.
import ./field { Field }
import ./pools { Pools, StandIn }
import ./problem { Problem }
import ./uncertainty { Term, Uncertainty }

// `is_kept` says which new bins aren't missing.
pub fn carry(field: Field, errors: Uncertainty, is_kept: [Bool]) -> Uncertainty fails Problem {
  check_errors(field, errors)

  pools = Pools(field.mapping, field.kind, field.slope, bin => field.values[bin] is not none)

  // Each piece of a bin gets all of its sources, and a bin that was joined from many has many.
  if pools.joins_bins {
    spread(field, pools, pooled(field, pools, errors).condensed(), is_kept)
  } else if field.mapping.splits_any() and errors.is_bulky() {
    spread(field, pools, errors.condensed(), is_kept)
  } else {
    spread(field, pools, errors, is_kept)
  }
}

// Returns the error of each pool's mean. That of its sum could overflow.
fn pooled(field: Field, pools: Pools, errors: Uncertainty) -> Uncertainty fails Problem {
  var sums = List.filled(pools.count, some(List<Term>()))
  for bin, value in field.values {
    if value is not none and edit sums[pools.pool_of(bin)] is some(sum) {
      errors.add_terms(edit sum, bin, pools.share_of(bin))
    }
  }

  errors.with_bins(sums)
}

// There's one error for each pool.
fn spread(field: Field, pools: Pools, errors: Uncertainty, is_kept: [Bool]) -> Uncertainty
    fails Problem {
  covered = if field.kind == :averages { some(covered_shares(field, pools)) } else { none }
  var sums = is_kept.map(keeps => if keeps { some(List<Term>()) } else { none })
  for at in 0..pools.count {
    StandIn { bin, multiple } = pools.stand_in(at)
    for (overlap, gradient) in field.gradients(bin) {
      target = overlap.target else continue
      edit sum = sums[target] else continue

      // The shares are divided first, since a small error times a tiny share would underflow to 0.
      share = if covered is some(shares) {
        overlap.share_of_new / shares[target]
      } else {
        overlap.share_of_old
      }

      for partial in gradient {
        errors.add_terms(edit sum, pools.pool_of(partial.bin), multiple * share * partial.by)
      }
    }
  }

  errors.with_bins(sums)
}

// Adds up each new bin's overlaps with the old bins that have a value.
fn covered_shares(field: Field, pools: Pools) -> List<F64> {
  var covered = List.filled(field.mapping.new_bin_count, 0.0)
  for at in 0..pools.count {
    StandIn { bin, multiple } = pools.stand_in(at)
    if field.values[bin] is none { continue }
    for overlap in field.mapping.overlaps(bin) {
      if overlap.target is some(target) { covered[target] += multiple * overlap.share_of_new }
    }
  }

  covered
}

fn check_errors(field: Field, errors: Uncertainty) fails Problem {
  if errors.bin_count() != field.values.size {
    fail :wrong_error_count(field.values.size, errors.bin_count())
  }

  for bin, value in field.values {
    if value is not none and errors.error(bin) is none { fail :bad_error(bin) }
  }
}
