// Adds up what each new bin gets from the old bins that overlap it.
import ./coverage { Coverage }
import ./cuts { Share }
import ./field { Field, Part, is_nonnegative }
import ./mapping { Mapping, new_weight, old_weight }
import ./sum { Sum }

// `bins` has what landed in each new bin, whether or not that bin is covered well enough.
// `withheld` is the total of those that aren't.
pub data Landed<T> { bins: List<T>, outside: T, withheld: T }

pub fn amounts(field: Field, coverage: Coverage) -> Landed<F64> {
  claim result.bins.size == field.mapping.new_bin_count
  claim if is_nonnegative(field.values) { has_no_negative(result) }
  claim if field.stays_put() { has_old_values(result, field.values) }
  claim if withholds_nothing(result.bins, coverage) { result.withheld == 0.0 }

  var bins = List.filled(field.mapping.new_bin_count, Sum()), outside = Sum()
  for bin in 0..field.values.size {
    for done, part in field.parts(bin) {
      invariant if is_nonnegative(field.values) {
        not outside.is_negative() and every sum in bins { not sum.is_negative() }
      }

      invariant if field.stays_put() {
        outside.is_exactly(0.0) and are_filled(bins, field.values, bin + done)
      }

      amount = part.amount()
      prove if field.stays_put() {
        done == 0 and part.overlap.target == bin and bins[bin].is_exactly(0.0)
      }

      prove if field.stays_put() {
        amount == (field.values[bin] else 0.0) and amount.is_finite()
      }

      if part.overlap.target is some(target) {
        bins[target].add(amount)
      } else {
        outside.add(amount)
      }
    }
  }

  totals = bins.map(sum => sum.value())
  Landed { withheld: withheld_amount(totals, coverage), bins: totals, outside: outside.value() }
}

fn withheld_amount(bins: [F64], coverage: Coverage) -> F64 {
  claim if are_not_negative(bins) { not (result < 0.0) }
  claim if withholds_nothing(bins, coverage) { result == 0.0 }

  var withheld = Sum()
  for bin, amount in bins {
    invariant if are_not_negative(bins) { not withheld.is_negative() }
    invariant if withholds_nothing(bins, coverage) { withheld.is_exactly(0.0) }

    if not coverage.is_kept[bin] { withheld.add(amount) }
  }

  withheld.value()
}

// Each new bin gets the mean over its covered part. What's outside is an average times a weight.
pub fn averages(field: Field, coverage: Coverage) -> Landed<F64> {
  claim result.bins.size == field.mapping.new_bin_count
  claim if is_nonnegative(field.values) { has_no_negative(result) }
  claim if field.stays_put() { has_old_values(result, field.values) }
  claim if withholds_nothing(result.bins, coverage) { result.withheld == 0.0 }

  var bins = List.filled(field.mapping.new_bin_count, 0.0), outside = 0.0
  var covered = List.filled(field.mapping.new_bin_count, 0.0)
  for bin in 0..field.values.size {
    for done, Part { overlap, level } in field.parts(bin) {
      invariant if field.stays_put() {
        outside == 0.0 and are_blended(bins, covered, field.values, bin + done)
      }

      invariant if is_nonnegative(field.values) { not (outside < 0.0) and are_not_negative(bins) }

      target = overlap.target else {
        outside += level * old_weight(field.mapping, bin, overlap.share_of_old)
        continue
      }

      if overlap.share_of_new > 0.0 {
        covered[target] += overlap.share_of_new
        bins[target] = blend(bins[target], level, overlap.share_of_new / covered[target])
      }
    }
  }

  Landed { withheld: withheld_average(field.mapping, bins, coverage), bins, outside }
}

// Like what's outside, this is an average times a weight.
fn withheld_average(mapping: Mapping, bins: [F64], coverage: Coverage) -> F64 {
  claim if are_not_negative(bins) { not (result < 0.0) }
  claim if withholds_nothing(bins, coverage) { result == 0.0 }

  var withheld = 0.0
  for bin, average in bins {
    invariant if are_not_negative(bins) { not (withheld < 0.0) }

    share = coverage.shares[bin]
    if not coverage.is_kept[bin] and share > 0.0 {
      withheld += average * new_weight(mapping, bin, share)
    }
  }

  withheld
}

// Moves a running mean toward a value, by that value's share. The clamp only undoes rounding, so
// that a mean of values that are all 100 is 100, and not 100.00000000000001.
fn blend(mean: F64, value: F64, share: Share) -> F64 {
  claim if mean == 0.0 and share == 1.0 and value.is_finite() { result == value }

  ((1.0 - share) * mean + share * value).clamp(min(mean, value), max(mean, value))
}

// A sum that overflows can become NaN here. The caller refuses that.
spec fn has_no_negative(landed: Landed<F64>) -> Bool {
  not (landed.outside < 0.0) and not (landed.withheld < 0.0) and are_not_negative(landed.bins)
}

spec fn are_not_negative(bins: [F64]) -> Bool {
  every value in bins { not (value < 0.0) }
}

// Each bin is kept, or else nothing covers it and nothing landed in it.
spec fn withholds_nothing(bins: [F64], coverage: Coverage) -> Bool {
  every bin, value in bins {
    coverage.is_kept.get(bin) == true or value == 0.0 and coverage.shares.get(bin) == 0.0
  }
}

// Each bin has its old value, or 0 if that's missing, and nothing is outside.
spec fn has_old_values(landed: Landed<F64>, values: [F64?]) -> Bool {
  landed.outside == 0.0
    and landed.bins.size == values.size
    and every bin, value in values { landed.bins[bin] == (value else 0.0) }
}

// The bins before `end` have their old values, and the rest have nothing yet.
spec fn are_filled(sums: [Sum], values: [F64?], end: Int) -> Bool {
  sums.size == values.size and every bin, sum in sums {
    sum.is_exactly(if bin < end { values[bin] else 0.0 } else { 0.0 })
  }
}

spec fn are_blended(means: [F64], covered: [F64], values: [F64?], end: Int) -> Bool {
  means.size == values.size and covered.size == values.size and every bin, mean in means {
    if bin < end { mean == (values[bin] else 0.0) } else { mean == 0.0 and covered[bin] == 0.0 }
  }
}
