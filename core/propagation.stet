// Carries the old values' errors into the new bins. With a slope, it does so to first order.
import ./field { Field }
import ./problem { Problem }
import ./uncertainty { Term, Uncertainty }

// `is_kept` says which new bins aren't missing.
pub fn carry(field: Field, errors: Uncertainty, is_kept: [Bool]) -> Uncertainty fails Problem {
  check_errors(field, errors)

  var sums = List.filled(is_kept.size, List<Term>()), covered = List.filled(is_kept.size, 0.0)
  for bin in 0..field.values.size {
    for (overlap, gradient) in field.gradients(bin) {
      target = overlap.target else continue
      if not is_kept[target] { continue }

      covered[target] += overlap.share_of_new
      share = if field.kind == :amounts { overlap.share_of_old } else { overlap.share_of_new }
      for partial in gradient {
        errors.add_terms(edit sums[target], partial.bin, share * partial.by)
      }
    }
  }

  var bins = List<List<Term>?>()
  for bin, terms in take sums {
    divisor = if field.kind == :amounts { 1.0 } else { covered[bin] }
    divided = terms.map(term => Term { ..term, weight: term.weight / divisor })
    bins.push(if is_kept[bin] { some(divided) } else { none })
  }

  errors.with_bins(bins)
}

fn check_errors(field: Field, errors: Uncertainty) fails Problem {
  if errors.bin_count() != field.values.size {
    fail :wrong_error_count(field.values.size, errors.bin_count())
  }

  for bin, value in field.values {
    if value is not none and errors.error(bin) is none { fail :bad_error(bin) }
  }
}
