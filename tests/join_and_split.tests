// One call that joins some axes and splits another gives what each old bin's own overlaps say.
import math
import random { Rng }
import rebin { Axis, Kind, Mapping, Options, Uncertainty }
import ./calls { any_coverage, errors_of, rebin_as, shown, shown_errors }
import ./cases { is_close, joined_and_split, mapping_of, random_values }
import ./grids { even_axis, evened, unit_bins }

// Returns how much each old value counts toward a new one.
fn shares_in(kind: Kind, mapping: Mapping, values: [F64?], target: Int) -> List<F64> {
  shares = List.filled_by(values.size, bin => {
    if values[bin] is none { return 0.0 }
    mapping.overlaps(bin)
      .filter(part => part.target == target)
      .sum(part => F64(if kind == :amounts { part.share_of_old } else { part.share_of_new }))
  })

  whole = if kind == :amounts { 1.0 } else { shares.sum() }
  shares.map(share => share / whole)
}

test "covariances go by each old bin's overlaps" (seed: u32) {
  var rng = random.new(seed)
  (kind, mapping) = (each(Kind.all), mapping_of(joined_and_split(edit rng), 0.1))
  values = random_values(edit rng, mapping.old_bin_count, 0.0)
  rebinned = rebin_as(kind, mapping, values, any_coverage, Uncertainty.independent(values))
  kept = List.filled_by(mapping.new_bin_count, bin => bin).filter(bin => rebinned.coverage[bin] > 0)
  bins = rng.sample(kept, min(kept.size, 3))
  moves = bins.map(target => {
    shares = shares_in(kind, mapping, values, target)
    List.filled_by(values.size, bin => shares[bin] * (values[bin] else 0.0))
  })

  for i, a in bins {
    for j, b in bins {
      expect rebinned.uncertainty?.covariance(a, b) is some(covariance)
        and is_close(covariance, math.dot(moves[i], moves[j]))
    }
  }
}

test "errors that are already correlated come out as they would from a call for each axis" (
  seed: u32,
) {
  var rng = random.new(seed)
  (kind, mapping) = (each(Kind.all), mapping_of(joined_and_split(edit rng)))

  // An earlier call halves the old grid along each axis, so that many bins share each source.
  halves = mapping.old_axes.map(axis => evened(axis, 2))
  values: List<F64?> = List.filled_by(1 << halves.size, _ => rng.float())
  errors = Uncertainty.independent(values)
  start = rebin_as(kind, Mapping(halves, mapping.old_axes), values, any_coverage, errors)

  var stepped = start, axes = copy mapping.old_axes
  for at, axis in mapping.new_axes {
    before = axes
    axes[at] = axis
    stepped =
      rebin_as(kind, Mapping(before, axes), stepped.values, any_coverage, errors_of(stepped))
  }

  found = errors_of(rebin_as(kind, mapping, start.values, any_coverage, errors_of(start)))
  expected = errors_of(stepped)
  for a in 0..mapping.new_bin_count {
    for b in [a, rng.below(mapping.new_bin_count)] {
      expect (found.covariance(a, b) is none) == (expected.covariance(a, b) is none)
      expect is_close(found.covariance(a, b) else 0.0, expected.covariance(a, b) else 0.0)
    }
  }
}

// Joins the bins between these edges, and splits another axis ten ways.
fn to_tenths(edges: [F64]) -> Mapping {
  Mapping([Axis(edges), Axis([0, 10])], [Axis([edges[0], edges[edges.size - 1]]), unit_bins(10)])
}

test "errors aren't refused just because their total would overflow before it's split" {
  mapping = to_tenths(unit_bins(16).edges)
  errors = Uncertainty.independent(List<F64?>.filled(16, 1e308))
  split = rebin_as(:amounts, mapping, List<F64?>.filled(16, 1.0), any_coverage, errors)
  expect errors_of(split).errors().all(error => error is some(x) and is_close(x, 4e307))
}

test "tiny bins beside a vast one that's missing keep their average and its error" {
  mapping = to_tenths([0, 1, 2, 3, 4, 1e308])
  errors = Uncertainty.independent(List<F64?>.filled(5, 1e-30))
  split = rebin_as(:averages, mapping, [5, 5, 5, 5, none], any_coverage, errors)
  expect split.values.all(value => value == 5)
  expect split.coverage.all(share => is_close(share * 1e308, 4))
  expect errors_of(split).errors().all(error => error is some(x) and is_close(x * 1e30, 0.5))
}

test "a bin is missing if each overlap is too small for a float, however many there are" {
  mapping = to_tenths(List.filled_by(101, at => F64(at) * 1e-16) + [1e308])
  values = List<F64?>.filled(100, 5.0) + [none]
  split = rebin_as(:averages, mapping, values, any_coverage, Uncertainty.independent(values))
  expect split.values.all(value => value is none)
}

test "one tiny bin that's missing is a hole in every bin that it reaches" {
  var values = List<F64?>.filled(5, 1.0)
  values[each(0..4)] = none
  expect rebin.amounts(to_tenths([0, 1, 2, 3, 4, 1e300]), values).values.all(value => value is none)
}

test "maps that have the same total don't all round the same way" {
  mapping = to_tenths(unit_bins(200).edges)
  var tenths = List.filled(10, 0)
  for cell in 0..200 {
    counts: List<Int?> = List.filled_by(200, bin => Int(bin == cell))
    for bin, count in rebin.counts(mapping, counts).values { tenths[bin] += count else 0 }
  }

  expect tenths.all(total => 3 <= total <= 45)
}

test "with a slope, each bin that's joined keeps its own slope in the errors too" {
  mapping = Mapping([unit_bins(7), Axis([0, 7, 14, 21])], [Axis([0, 7]), even_axis(7, 14, 7)])
  values: List<F64?> = [91, 140, 189] + List<F64?>.filled(18, 140.0)
  errors = Uncertainty.independent(List<F64?>.filled(21, 7.0))
  options = Options { slope: :limited }
  split = rebin.amounts(mapping, values, options, errors)
  expect shown(split.values) == "137.000 138.000 139.000 140.000 141.000 142.000 143.000"
  expect shown_errors(split) == "2.663 2.653 2.648 2.646 2.648 2.653 2.663"
  expect is_close(split.outside, 1960)
}

// Joins six narrow districts and a wide one, and splits their week into days.
fn week_to_days() -> Mapping {
  Mapping([Axis([0, 1, 2, 3, 4, 5, 6, 10]), Axis([0, 7])], [Axis([0, 10]), unit_bins(7)])
}

test "averages that are joined go by their volumes, and a missing one lowers the coverage" {
  values: List<F64?> = [10, 10, 10, 10, 10, none, 20]
  errors = Uncertainty.independent(List<F64?>.filled(7, 1.0))
  kept = rebin.averages(week_to_days(), values, Options { required_coverage: 0.9 }, errors)
  expect kept.values.size == 7 and kept.values.all(value => shown([value]) == "14.444")
  expect errors_of(kept).errors().all(error => shown([error]) == "0.509")
  expect kept.coverage.all(share => is_close(share, 0.9))

  strict = rebin.averages(week_to_days(), values, uncertainty: errors)
  expect strict.values == List<F64?>.filled(7, none) and is_close(strict.withheld, 910)
}

test "counts that are joined are rounded and scattered as their total would be" {
  options = Options { required_coverage: 0.9 }
  split = rebin.counts(week_to_days(), [1, 2, 3, 4, 5, none, 9], options, scatter: true)
  errors = errors_of(split)
  expect split.values == [4, 3, 4, 3, 3, 3, 4]
  expect errors.errors().all(error => shown([error]) == "1.714")
  expect errors.error_of_sum([0, 1, 2, 3, 4, 5, 6]) == 0
}
