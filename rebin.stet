// Moves counts, amounts and averages from one set of bin edges to another.

pub module

import ./core/axis
import ./core/coverage as coverages { Coverage }
import ./core/cuts
import ./core/dealing
import ./core/field as fields { Field, is_nonnegative }
import ./core/mapping as mappings
import ./core/problem
import ./core/propagation
import ./core/scatter as scatters
import ./core/supplies
import ./core/transfer { Landed }
import ./core/uncertainty as uncertainties
import ./core/weights

pub type Axis = axis.Axis
pub type Correlation = uncertainties.Correlation
pub type Kind = fields.Kind
pub type Mapping = mappings.Mapping
pub type Overlap = mappings.Overlap
pub type Problem = problem.Problem
pub type Share = cuts.Share
pub type Slope = fields.Slope
pub type Uncertainty = uncertainties.Uncertainty
pub type Weights = weights.Weights

pub data Options {
  // A new bin that's covered less than this, or not at all, is missing.
  required_coverage: Share = 1.0,

  // How each old value is taken to be spread through its bin. With weights, it has to be flat.
  slope: Slope = :flat,
}

pub data Rebinned<T> {
  values: List<T?>,           // A missing bin is none.
  coverage: List<Share>,      // How much of each new bin lies in old bins that have a value.
  outside: T,                 // What lay outside the new edges.
  withheld: T,                // What landed in the missing bins.
  uncertainty: Uncertainty?,  // The errors, if old ones were given or the scatter was asked for.
}

// Rebins values that add up when bins are joined, such as masses. There's one for each old bin,
// and none marks one that's missing. A partly covered bin holds just what landed in it.
pub fn amounts(
  mapping: Mapping,
  values: [F64?],
  options: Options = Options {},
  uncertainty: Uncertainty? = none,
) -> Rebinned<F64> fails Problem {
  claim if succeeds {
    marks_missing(result, options) and has_true_coverage(result, mapping, values)
  }

  claim if succeeds and has_every_bin(result.values) { result.withheld == 0.0 }
  claim if succeeds and is_nonnegative(values) { has_no_negative(result) }
  claim if mapping.has_same_edges() and succeeds {
    result.values == values and result.outside == 0.0 and result.withheld == 0.0
  }

  claim if mapping.has_same_edges() and are_valid(mapping, values) and uncertainty is none {
    succeeds or slopes_with_weights(mapping, options)
  }

  claim if slopes_with_weights(mapping, options) { fails }

  field = checked_field(mapping, values, :amounts, options)
  rebinned = rebin_by(field, options, uncertainty, coverage => transfer.amounts(field, coverage))
  check_finite(rebinned)
}

// Rebins values that are means over their bins, such as temperatures. A new bin gets the mean over
// its covered part, by weight. `outside` and `withheld` are averages times weights. If the mapping
// has no weights, volumes stand in for them.
pub fn averages(
  mapping: Mapping,
  values: [F64?],
  options: Options = Options {},
  uncertainty: Uncertainty? = none,
) -> Rebinned<F64> fails Problem {
  claim if succeeds {
    marks_missing(result, options) and has_true_coverage(result, mapping, values)
  }

  claim if succeeds and has_every_bin(result.values) { result.withheld == 0.0 }
  claim if succeeds and is_nonnegative(values) { has_no_negative(result) }
  claim if mapping.has_same_edges() and succeeds {
    result.values == values and result.outside == 0.0 and result.withheld == 0.0
  }

  claim if mapping.has_same_edges() and are_valid(mapping, values) and uncertainty is none {
    succeeds or slopes_with_weights(mapping, options)
  }

  claim if slopes_with_weights(mapping, options) { fails }

  field = checked_field(mapping, values, :averages, options)
  rebinned = rebin_by(field, options, uncertainty, coverage => transfer.averages(field, coverage))
  check_finite(rebinned)
}

// Rebins whole-number counts, which stay whole. The values, `outside` and `withheld` add up exactly
// to the old counts, and each is less than 1 from what `amounts` gives. If just one axis's edges
// change, so is the total of the values at each position along it.
//
// With `scatter`, the errors also allow for how unevenly the events of a split bin would fall. If
// no uncertainty is passed, the old counts are then taken to be exact.
pub fn counts(
  mapping: Mapping,
  values: [Int?],
  options: Options = Options {},
  uncertainty: Uncertainty? = none,
  scatter: Bool = false,
) -> Rebinned<Int> fails Problem {
  claim if succeeds {
    total_of(result.values) + result.outside + result.withheld == total_of(values)
  }

  claim if succeeds {
    result.outside >= 0
      and result.withheld >= 0
      and every value in result.values { (value else 0) >= 0 }
  }

  // No new bin gets more than there was in the old bins that overlap it, and no more is outside
  // than there was in those that stick out. Along an axis that wraps, that's only tested.
  claim if succeeds {
    result.outside <= supply(mapping, values, none)
      and every bin, value in result.values { (value else 0) <= supply(mapping, values, bin) }
  }

  claim if succeeds {
    marks_missing(result, options) and has_true_coverage(result, mapping, values)
  }

  claim if succeeds and has_every_bin(result.values) { result.withheld == 0 }
  claim if mapping.has_same_edges() and succeeds {
    result.values == values and result.outside == 0 and result.withheld == 0
  }

  // Nothing else is refused.
  claim if uncertainty is none {
    fails
      == (values.size != mapping.old_bin_count
        or values.any(value => (value else 0) < 0)
        or total_of(values) > Int.max_value()
        or slopes_with_weights(mapping, options))
  }

  claim if slopes_with_weights(mapping, options) { fails }

  (floats, present) = (floats_of(values), values.map(value => value else 0))
  field = checked_field(mapping, floats, :amounts, options)
  check_counts(present)
  var rebinned =
    rebin_by(field, options, uncertainty, coverage => dealing.deal(field, present, coverage))

  // The scatter is added to the finished result, so that asking for it can only change the errors.
  // `scatter_only_adds_error` proves that.
  if scatter {
    carried = rebinned.uncertainty.take()
      else uncertainties.exact(rebinned.values.map(value => value is not none))
    rebinned.uncertainty = scatters.added(carried, field, present)
  }

  rebinned
}

// Returns the correlations that the edges alone bring about, for a caller who has no errors to
// pass. It takes the old bins to be flat, independent and equally uncertain.
pub fn correlations(mapping: Mapping, kind: Kind) -> List<Correlation> fails Problem {
  ones = List<F64?>.filled(mapping.old_bin_count, 1.0)
  field = Field { mapping, values: ones, kind, slope: :flat }
  is_covered = mapping.coverage().map(share => share > 0.0)
  propagation.carry(field, Uncertainty.independent(ones), is_covered).correlations()
}

// The steps that all three kinds of value take. `land` moves the values to the new bins.
fn rebin_by<T: Plain>(
  field: Field,
  options: Options,
  uncertainty: Uncertainty?,
  land: fn(Coverage) -> Landed<T>,
) -> Rebinned<T> fails Problem {
  has_value = field.values.map(value => value is not none)
  coverage = Coverage(field.mapping, has_value, options.required_coverage)
  landed = land(coverage)
  Rebinned {
    values: coverage.without_missing(landed.bins),
    outside: landed.outside,
    withheld: landed.withheld,
    uncertainty: uncertainty.map(errors => propagation.carry(field, errors, coverage.is_kept)),
    coverage: take coverage.shares,
  }
}

// Any new bin might get all of the counts, so their total has to fit in an Int.
fn check_counts(values: [Int]) fails Problem {
  claim fails == (values.any(count => count < 0) or values.sum() > Int.max_value())

  var total = 0
  for bin, count in values {
    if count < 0 { fail :negative_count(bin) }
    total = total.checked_add(count) else fail :too_large
  }
}

fn checked_field(mapping: Mapping, values: [F64?], kind: Kind, options: Options) -> Field
    fails Problem {
  if values.size != mapping.old_bin_count {
    fail :wrong_value_count(mapping.old_bin_count, values.size)
  }

  if values.find_where(is_not_finite) is some(bin) { fail :bad_value(bin) }

  // The weights already say how a value is spread through its bin.
  if mapping.has_weights and options.slope != :flat { fail :slope_with_weights }
  Field { mapping, values, kind, slope: options.slope }
}

// Finite values can still add up to more than a float holds.
fn check_finite(take rebinned: Rebinned<F64>) -> Rebinned<F64> fails Problem {
  if rebinned.values.any(is_not_finite) { fail :too_large }
  if not rebinned.outside.is_finite() or not rebinned.withheld.is_finite() { fail :too_large }
  rebinned
}

fn floats_of(counts: [Int?]) -> List<F64?> { counts.map(value => value.map(count => F64(count))) }

fn is_not_finite(value: F64?) -> Bool { value is some(number) and not number.is_finite() }

// Asking for the scatter changes nothing but the errors, and makes none of those smaller.
pub proof fn scatter_only_adds_error(
  mapping: Mapping,
  values: [Int?],
  options: Options,
  uncertainty: Uncertainty?,
) {
  claim if counts(mapping, values, options, uncertainty, scatter: false) returns plain {
    if counts(mapping, values, options, uncertainty, scatter: true) returns scattered {
      only_adds_error(scattered, plain)
    }
  }
}

spec fn only_adds_error(scattered: Rebinned<Int>, plain: Rebinned<Int>) -> Bool {
  scattered.values == plain.values
    and identical(scattered.coverage, plain.coverage)
    and scattered.outside == plain.outside
    and scattered.withheld == plain.withheld
    and scattered.uncertainty is some(errors)
    and if plain.uncertainty is some(carried) { errors.is_at_least(carried) }
}

// The claims above are written in these terms.

spec fn total_of(values: [Int?]) -> Int { values.sum(value => value else 0) }

spec fn supply(mapping: Mapping, values: [Int?], target: Int?) -> Int {
  supplies.supply(mapping, values.map(value => value else 0), target)
}

spec fn are_valid(mapping: Mapping, values: [F64?]) -> Bool {
  values.size == mapping.old_bin_count and every value in values { (value else 0.0).is_finite() }
}

spec fn slopes_with_weights(mapping: Mapping, options: Options) -> Bool {
  mapping.has_weights and options.slope == :limited
}

spec fn has_every_bin<T: Plain>(values: [T?]) -> Bool {
  every value in values { value is not none }
}

spec fn has_no_negative(rebinned: Rebinned<F64>) -> Bool {
  is_nonnegative(rebinned.values) and rebinned.outside >= 0.0 and rebinned.withheld >= 0.0
}

spec fn marks_missing<T: Plain>(rebinned: Rebinned<T>, options: Options) -> Bool {
  rebinned.values.size == rebinned.coverage.size and every bin, share in rebinned.coverage {
    (rebinned.values[bin] is none) == (share == 0.0 or share < options.required_coverage)
  }
}

spec fn has_true_coverage<T: Plain>(rebinned: Rebinned<T>, mapping: Mapping, values: [T?]) -> Bool {
  rebinned.coverage.size == mapping.new_bin_count and every bin, share in rebinned.coverage {
    coverages.fits_edges(mapping, values.map(value => value is not none), bin, share)
  }
}
