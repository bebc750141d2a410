// Adds the scatter of split counts to their errors.
//
// Each of an old bin's N events lands in one place, so the new counts are multinomial. A share p
// has a variance of N * p * (1 - p), and two shares have a covariance of -N * p * q. That's the
// same as dividing the events between two halves of the places, then within each half, and so on.
// Each division is one independent source, which gives to one half what it takes from the other. So
// the pieces rejoin with no scatter, and each of n pieces needs about log n terms.
import ./field { Field }
import ./mapping { Mapping }
import ./pools
import ./sources { Effect }
import ./sum { Sum }
import ./uncertainty { Uncertainty }

// The fair count that an old bin sends to one new bin, which is above 0. With no target, it's all
// that's outside or withheld.
data Portion { target: Size?, count: F64 }

// The field has the same counts as floats, and the errors are those of the new bins.
pub fn added(take errors: Uncertainty, field: Field, counts: [Int]) -> Uncertainty {
  claim result.is_at_least(old errors)

  // Counts that have the same shares scatter as their total would.
  if pools.totals(field, counts) is some(totals) {
    divide_pools(edit errors, Field { ..field, values: totals.values })
  } else {
    for bin in 0..field.values.size {
      divide(edit errors, portions_of(field, bin, errors), field.mapping)
    }
  }

  errors
}

// Divides each pool among the bins of the joined grid, and then divides all that each of those got.
// A region can draw on nine pools, and each of its days would otherwise need the terms of all nine.
fn divide_pools(edit errors: Uncertainty, field: Field) {
  claim errors.is_at_least(old errors)

  var joined = Map<Int?, List<Portion>>()
  for bin in 0..field.values.size {
    groups = portions_of(field, bin, errors)
      .group_by(portion => portion.target.map(target => field.mapping.joined_bin(bin, target)))

    divide_among(edit errors, groups.values())
    for place, group in groups {
      edit gathered = joined.get_or_insert(place, [])
      gathered = merged(gathered + group)
    }
  }

  for _, portions in joined { divide(edit errors, portions, field.mapping) }
}

fn divide_among(edit errors: Uncertainty, groups: [List<Portion>]) {
  claim terminates
  claim errors.is_at_least(old errors)

  if groups.size < 2 { return }

  (first, second) = (groups[..groups.size / 2], groups[groups.size / 2..])
  add_division(edit errors, groups.flat_map(group => group), first.sum(group => group.size))

  // allow(deep-input): Each level halves the groups.
  divide_among(edit errors, first)
  divide_among(edit errors, second)
}

fn portions_of(field: Field, bin: Int, errors: Uncertainty) -> List<Portion> {
  var portions = field.parts(bin).map(part => {
    is_kept = part.overlap.target is some(target) and errors.error(target) is not none
    Portion { target: if is_kept { part.overlap.target } else { none }, count: part.amount() }
  })

  portions.retain(portion => portion.count > 0.0)
  merged(portions)
}

// Returns one portion for each target, in order.
fn merged(take portions: List<Portion>) -> List<Portion> {
  portions.sort_by_int(portion => portion.target else Int.max_value())
  portions
    .chunks_by(portion => portion.target)
    .map(run => Portion { target: run[0].target, count: total(run) })
}

// allow(may-not-terminate): neither half is empty, and each cut halves their span along an axis.
fn divide(edit errors: Uncertainty, portions: [Portion], mapping: Mapping) {
  claim errors.is_at_least(old errors)

  if portions.size < 2 { return }

  middle = middle_of(portions, mapping)
  add_division(edit errors, portions, middle)
  divide(edit errors, portions[..middle], mapping)
  divide(edit errors, portions[middle..], mapping)
}

// Adds the source that moves events between the portions before `middle` and the rest.
fn add_division(edit errors: Uncertainty, portions: [Portion], middle: Int) {
  claim errors.is_at_least(old errors)

  (first, second) = (total(portions[..middle]), total(portions[middle..]))

  // This is the root of N * p * (1 - p), in a form that keeps its digits if p is nearly 0 or 1.
  deviation = (min(first, second) * (max(first, second) / (first + second))).sqrt()

  var effects = List<Effect>()
  for at, Portion { target, count } in portions {
    share = if at < middle { count / first } else { -count / second }
    if target is some(bin) { effects.push(Effect { bin, weight: share * deviation }) }
  }

  errors.add_source(effects)
}

// Halves the portions across the first axis along which they differ. Any other cut would give the
// same errors, but this one cuts every row alike, so that a later sum over rows has few sources.
fn middle_of(portions: [Portion], mapping: Mapping) -> Int {
  first = portions[0].target else panic("only the last portion may have no target")
  last = portions[portions.size - 1].target else return portions.size - 1

  var stride = Int(mapping.new_bin_count)
  for axis in mapping.new_axes {
    stride /= axis.bin_count()
    if first / stride < last / stride {
      cut = (first / stride + last / stride + 1) / 2 * stride
      return portions.partition_point(portion => portion.target is some(bin) and bin < cut)
    }
  }

  panic("no two portions have the same target")
}

// A plain sum of many portions would be too far off for their scatter to cancel.
fn total(portions: [Portion]) -> F64 {
  var sum = Sum()
  for portion in portions { sum.add(portion.count) }
  sum.value()
}
