// Adds up what each new bin gets from the old bins that overlap it.
import ./mapping { Mapping }

// What landed in each new bin, whether or not that bin is covered well enough.
pub data Landed<T> { bins: List<T>, outside: T }

pub fn amounts(mapping: Mapping, values: [F64?]) -> Landed<F64> {
  var bins = List.filled(mapping.new_bin_count, 0.0), outside = 0.0
  for bin, value in values {
    amount = value else continue
    for overlap in mapping.overlaps(bin) {
      part = amount * overlap.share_of_old
      if overlap.target is some(target) { bins[target] += part } else { outside += part }
    }
  }

  Landed { bins, outside }
}
