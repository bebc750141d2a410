// Adds up what each new bin gets from the old bins that overlap it.
import ./axis
import ./cuts { Share }
import ./mapping { Mapping }

// What landed in each new bin, whether or not that bin is covered well enough.
pub data Landed<T> { bins: List<T>, outside: T }

pub fn amounts(mapping: Mapping, values: [F64?]) -> Landed<F64> {
  var bins = List.filled(mapping.new_bin_count, 0.0), outside = 0.0
  for bin, value in values {
    amount = value else continue
    for overlap in mapping.overlaps(bin) {
      part = amount * overlap.share_of_old
      if overlap.target is some(target) { bins[target] += part } else { outside += part }
    }
  }

  Landed { bins, outside }
}

// Each new bin gets the mean over its covered part. What's outside is an average times a volume.
pub fn averages(mapping: Mapping, values: [F64?]) -> Landed<F64> {
  var bins = List.filled(mapping.new_bin_count, 0.0), outside = 0.0
  var covered = List.filled(mapping.new_bin_count, 0.0)
  for bin, value in values {
    average = value else continue
    for overlap in mapping.overlaps(bin) {
      target = overlap.target else {
        outside += average * overlap.share_of_old * axis.volume(mapping.old_axes, bin)
        continue
      }

      if overlap.share_of_new > 0.0 {
        covered[target] += overlap.share_of_new
        bins[target] = blend(bins[target], average, overlap.share_of_new / covered[target])
      }
    }
  }

  Landed { bins, outside }
}

// Moves a running mean toward a value. The clamp only undoes rounding, so that a mean of values
// that are all 100 is 100, and not 100.00000000000001.
fn blend(mean: F64, value: F64, weight: Share) -> F64 {
  ((1.0 - weight) * mean + weight * value).clamp(min(mean, value), max(mean, value))
}
