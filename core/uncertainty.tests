import random
import ./field { Field, Kind, Slope }
import ./mapping { Mapping }
import ./propagation
import ./scatter
import ../tests/grids { unit_cube }

test "independent errors come back as they were given, with no correlations" {
  errors: List<F64?> = [3, none, 0, 1e-200, 1e200]
  uncertainty = Uncertainty.independent(errors)
  expect uncertainty.errors() == errors and uncertainty.correlations().is_empty()
  expect uncertainty.covariance(0, 0) == 9 and uncertainty.covariance(0, 2) == 0
  expect uncertainty.correlation(0, 3) == 0 and uncertainty.correlation(4, 4) == 1
}

test "a missing bin has no error, and one with an error of 0 has no correlation" {
  uncertainty = Uncertainty.independent([3, none, 0])
  expect uncertainty.error(1) is none and uncertainty.covariance(0, 1) is none
  expect uncertainty.error_of_sum([0, 1]) is none
  expect uncertainty.correlation(0, 1) is none and uncertainty.correlation(0, 2) is none
}

test "a count's error is its square root" {
  uncertainty = Uncertainty.poisson([9, 16, none])
  expect uncertainty.errors() == [3, 4, none] and uncertainty.error_of_sum([0, 1]) == 5
}

test "an error that's negative or isn't a number is refused" {
  expect Uncertainty.independent([1, each(-1.0, F64.nan(), F64.infinity())]) fails :bad_error(1)
  expect Uncertainty.poisson([1, -1]) fails :negative_count(1)
}

test "bins that share a source are correlated" {
  both = Mix([Term { source: 1, deviation: 4 }, Term { source: 0, deviation: 3 }])
  opposed = Mix([Term { source: 1, deviation: -1 }, Term { source: 1, deviation: -3 }])
  uncertainty = Uncertainty { bins: [both, none, opposed], source_count: 2 }
  expect uncertainty.correlations() == [Correlation { a: 0, b: 2, coefficient: -0.8 }]
  expect uncertainty.covariance(2, 0) == -16 and uncertainty.error_of_sum([0, 2]) == 3
}

test "an added source is shared by the bins that it moves, and independent of the others" {
  var uncertainty = Uncertainty.independent([3, none, 0, 7])
  uncertainty.add_source([
    Effect { bin: 0, deviation: 4 },
    Effect { bin: 2, deviation: -2 },
    Effect { bin: 3, deviation: 0 },
  ])
  expect uncertainty.errors() == [5, none, 2, 7]
  expect uncertainty.correlations() == [Correlation { a: 0, b: 2, coefficient: -0.8 }]
}

// Carries errors through a series of grids, each given as its number of bins along each axis.
fn carried_through(grids: [List<Int>], kind: Kind = :amounts, slope: Slope = :flat) -> Uncertainty {
  var errors: Uncertainty? = none
  for at in 1..grids.size {
    mapping = Mapping(unit_cube(grids[at - 1]), unit_cube(grids[at]))
    values: List<F64?> = List.filled_by(mapping.old_bin_count, bin => F64(bin + 1))
    before = errors else Uncertainty.independent(values)
    is_kept = List.filled(mapping.new_bin_count, true)
    errors = propagation.carry(Field { mapping, values, kind, slope }, before, is_kept)
  }

  errors else panic("there are two grids or more")
}

fn Uncertainty.most_terms(self) -> Int { @bins.map(mix => mix?.terms.size else 0).max() else 0 }

test "joining many bins and splitting them again doesn't copy every source into every bin" {
  expect carried_through([[1000], [1], [1000]]).most_terms() == 1
}

test "the size of carried errors follows the coarsest grid, however fine the others are" (
  seed: u32,
) {
  var rng = random.new(seed)
  (coarse, other) = (1 + rng.below(3), 1 + rng.below(2))
  var grids: List<List<Int>> = [
    [300 + rng.below(100), 1 + rng.below(2)],
    [coarse, other],
    [20 + rng.below(20), 1 + rng.below(3)],
  ]
  if rng.chance(0.5) {
    for edit grid in grids { grid.reverse() }
  }

  // There are this many sets of coarse bins for a source to be shared by.
  sets = (1 << (coarse * other)) - 1
  expect carried_through(grids, each(Kind.all), each(Slope.all)).most_terms() <= sets
}

test "scatter has few terms in each bin, even after a sum over rows is split again" {
  grids = [[1, 1], [60, 60], [1, 60], [60, 60]].map(bins => unit_cube(bins))
  var errors = Uncertainty.poisson([1])
  for at in 1..grids.size {
    mapping = Mapping(grids[at - 1], grids[at])
    values = List<F64?>.filled(mapping.old_bin_count, 1000.0)
    field = Field { mapping, values, kind: :amounts, slope: :flat }
    is_kept = List.filled(mapping.new_bin_count, true)
    errors = scatter.added(propagation.carry(field, errors, is_kept), field, values.map(_ => 1000))

    // One for the old count, and 6 for halving each axis of 60. A sum keeps those of all its rows,
    // and rounding leaves a few extra when they're condensed.
    expect errors.most_terms() <= [1 + 6 + 6, 1 + 60 * 6, 20][at - 1]
  }
}
