// Adds up what each new bin gets from the old bins that overlap it.
import ./axis
import ./cuts { Share }
import ./field { Field, Part, is_nonnegative }
import ./sum { Sum }

// What landed in each new bin, whether or not that bin is covered well enough.
pub data Landed<T> { bins: List<T>, outside: T }

pub fn amounts(field: Field) -> Landed<F64> {
  claim result.bins.size == field.mapping.new_bin_count
  claim if is_nonnegative(field.values) { has_no_negative(result) }

  var bins = List.filled(field.mapping.new_bin_count, Sum()), outside = Sum()
  for bin in 0..field.values.size {
    invariant if is_nonnegative(field.values) {
      not outside.is_negative() and every sum in bins { not sum.is_negative() }
    }

    for part in field.parts(bin) {
      amount = part.amount()
      if part.overlap.target is some(target) {
        bins[target].add(amount)
      } else {
        outside.add(amount)
      }
    }
  }

  Landed { bins: bins.map(sum => sum.value()), outside: outside.value() }
}

// Each new bin gets the mean over its covered part. What's outside is an average times a volume.
pub fn averages(field: Field) -> Landed<F64> {
  claim result.bins.size == field.mapping.new_bin_count
  claim if is_nonnegative(field.values) { has_no_negative(result) }

  var bins = List.filled(field.mapping.new_bin_count, 0.0), outside = 0.0
  var covered = List.filled(field.mapping.new_bin_count, 0.0)
  for bin in 0..field.values.size {
    invariant if is_nonnegative(field.values) { has_no_negative(Landed { bins, outside }) }

    for Part { overlap, level } in field.parts(bin) {
      invariant if is_nonnegative(field.values) { has_no_negative(Landed { bins, outside }) }

      target = overlap.target else {
        outside += level * overlap.share_of_old * axis.volume(field.mapping.old_axes, bin)
        continue
      }

      if overlap.share_of_new > 0.0 {
        covered[target] += overlap.share_of_new
        bins[target] = blend(bins[target], level, overlap.share_of_new / covered[target])
      }
    }
  }

  Landed { bins, outside }
}

// Moves a running mean toward a value. The clamp only undoes rounding, so that a mean of values
// that are all 100 is 100, and not 100.00000000000001.
fn blend(mean: F64, value: F64, weight: Share) -> F64 {
  ((1.0 - weight) * mean + weight * value).clamp(min(mean, value), max(mean, value))
}

// A sum that overflows can become NaN here. The caller refuses that.
spec fn has_no_negative(landed: Landed<F64>) -> Bool {
  not (landed.outside < 0.0) and every value in landed.bins { not (value < 0.0) }
}
