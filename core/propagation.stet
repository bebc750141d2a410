// Carries the old values' errors into the new bins. With a slope, it does so to first order.
import ./field { Field }
import ./pools { StandIns, multiple_of }
import ./problem { Problem }
import ./uncertainty { Term, Uncertainty }

// `is_kept` says which new bins aren't missing.
pub fn carry(field: Field, errors: Uncertainty, is_kept: [Bool]) -> Uncertainty fails Problem {
  check_errors(field, errors)

  // Each piece of a bin gets all of its sources, and a bin that was joined from many has many.
  if stand_ins_of(field) is some(stand_ins) {
    spread(field, pooled(field, errors, stand_ins).condensed(), is_kept, stand_ins)
  } else if field.mapping.splits_any() and errors.is_bulky() {
    spread(field, errors.condensed(), is_kept)
  } else {
    spread(field, errors, is_kept)
  }
}

fn stand_ins_of(field: Field) -> StandIns? {
  if field.slope != :flat { return none }

  has_value = field.values.map(value => value is not none)
  match field.kind {
    :amounts => pools.by_number(field.mapping, has_value)
    :averages => pools.by_volume(field.mapping, has_value)
  }
}

// Returns the error of each group's mean. That of its sum could overflow.
fn pooled(field: Field, errors: Uncertainty, stand_ins: StandIns) -> Uncertainty fails Problem {
  var sums = List.filled(stand_ins.group_count, some(List<Term>()))
  for bin, member in stand_ins.members {
    if field.values[bin] is not none and edit sums[member.group] is some(sum) {
      errors.add_terms(edit sum, bin, member.share)
    }
  }

  errors.with_bins(sums)
}

// If there are stand-ins, the errors are those of their groups.
fn spread(
  field: Field,
  errors: Uncertainty,
  is_kept: [Bool],
  stand_ins: StandIns? = none,
) -> Uncertainty fails Problem {
  covered = if field.kind == :averages { some(covered_shares(field, stand_ins)) } else { none }
  var sums = is_kept.map(keeps => if keeps { some(List<Term>()) } else { none })
  for bin in 0..field.values.size {
    multiple = multiple_of(bin, stand_ins)
    if multiple == 0.0 { continue }
    for (overlap, gradient) in field.gradients(bin) {
      target = overlap.target else continue
      edit sum = sums[target] else continue

      // The shares are divided first, since a small error times a tiny share would underflow to 0.
      weight = if covered is some(shares) {
        overlap.share_of_new / shares[target]
      } else {
        overlap.share_of_old
      }

      for partial in gradient {
        from = stand_ins?.members[partial.bin].group else partial.bin
        errors.add_terms(edit sum, from, multiple * weight * partial.by)
      }
    }
  }

  errors.with_bins(sums)
}

// Adds up each new bin's overlaps with the old bins that have a value.
fn covered_shares(field: Field, stand_ins: StandIns?) -> List<F64> {
  var covered = List.filled(field.mapping.new_bin_count, 0.0)
  for bin, value in field.values {
    multiple = multiple_of(bin, stand_ins)
    if value is none or multiple == 0.0 { continue }
    for overlap in field.mapping.overlaps(bin) {
      if overlap.target is some(target) { covered[target] += multiple * overlap.share_of_new }
    }
  }

  covered
}

fn check_errors(field: Field, errors: Uncertainty) fails Problem {
  if errors.bin_count() != field.values.size {
    fail :wrong_error_count(field.values.size, errors.bin_count())
  }

  for bin, value in field.values {
    if value is not none and errors.error(bin) is none { fail :bad_error(bin) }
  }
}
