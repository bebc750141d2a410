// Worked examples of rebinning by weights.
import rebin { Axis, Mapping, Options, Uncertainty, Weights }
import ./calls { any_coverage, errors_of }
import ./cases { is_close }
import ./grids { hours, line, unit_bins }

const ages: List<F64> = [60, 70, 80, 100]

fn weights_on(edges: [F64], values: [F64]) -> Weights { Weights([Axis(edges)], values) }

fn people() -> Weights { weights_on(ages, [500, 300, 200]) }

fn are_close(values: [F64?], expected: [F64]) -> Bool {
  for bin, value in values {
    if not (value is some(number) and is_close(number, expected[bin])) { return false }
  }

  values.size == expected.size
}

test "a count is divided by the weight in each part, including what's outside" {
  mapping = line([60, 100], [60, 65, 80, 100], people())
  expect rebin.counts(mapping, [1000]).values == [250, 550, 200]
  expect mapping.overlaps(0).map(overlap => F64(overlap.share_of_old)) == [0.25, 0.55, 0.2]

  middle = rebin.counts(line([60, 100], [65, 80], people()), [1000])
  expect middle.values == [550] and middle.outside == 450
}

test "errors are divided by the same shares, and rejoin" {
  bands: List<F64> = [60, 65, 80, 100]
  apart = line([60, 100], bands, people())
  split = rebin.amounts(apart, [1000], uncertainty: Uncertainty.independent([100]))
  errors = errors_of(split)
  expect are_close(errors.errors(), [25, 55, 20])
  expect errors.correlations().map(pair => pair.coefficient) == [1, 1, 1]

  joined = rebin.amounts(line(bands, [60, 100], people()), split.values, uncertainty: errors)
  expect are_close(joined.values, [1000])
  expect joined.uncertainty is some(carried) and are_close(carried.errors(), [100])
}

test "averages are joined by weight, and what's outside is an average times a weight" {
  errors = Uncertainty.independent([0.4, 1, 3])
  joined = rebin.averages(line(ages, [60, 100], people()), [1, 3, 13], uncertainty: errors)
  expect are_close(joined.values, [4])
  expect joined.uncertainty is some(carried) and are_close(carried.errors(), [0.7])
  expect rebin.averages(line(ages, [60, 100]), [1, 3, 13]).values == [7.5]

  younger = rebin.averages(line(ages, [60, 80], people()), [1, 3, 13])
  expect are_close(younger.values, [1.75]) and is_close(younger.outside, 2600)
}

test "coverage is a share of the weight" {
  mapping = line(ages, [60, 100], people())
  kept = rebin.averages(mapping, [1, 3, none], Options { required_coverage: 0.8 })
  expect are_close(kept.values, [1.75]) and is_close(kept.coverage[0], 0.8)

  missing = rebin.averages(mapping, [1, 3, none])
  expect missing.values == [none] and is_close(missing.withheld, 1400)

  masked = rebin.averages(line(ages, [60, 100], weights_on(ages, [500, 300, 0])), [1, 3, none])
  expect masked.coverage == [1] and are_close(masked.values, [1.75])
  expect line([60, 80], [60, 100], people()).coverage() == [0.8]
}

test "a bin with no weight at all goes by widths" {
  (coarse, fine): (List<F64>, List<F64>) = ([0, 2, 4], [0, 1, 2, 3, 4])
  weights = weights_on(fine, [0, 6, 0, 0])
  expect rebin.counts(line(coarse, fine, weights), [7, 10]).values == [0, 7, 5, 5]

  split = rebin.averages(line(coarse, fine, weights), [7, 10])
  expect split.values == [7, 7, 10, 10] and split.coverage == [1, 1, 1, 1]
  expect rebin.averages(line(fine, coarse, weights), [1, 2, 3, 5]).values == [2, 4]

  same = line(fine, fine, weights)
  expect rebin.counts(same, [1, 2, none, 5]).values == [1, 2, none, 5]
  expect rebin.amounts(same, [1, 2, none, 5]).values == [1, 2, none, 5]
  expect rebin.averages(same, [1, 2, none, 5]).values == [1, 2, none, 5]
}

test "a weightless part shares no error of an amount" {
  mapping = line([0, 3], [0, 1, 2, 3], weights_on([0, 1, 2, 3], [4, 0, 1]))
  expect rebin.correlations(mapping, :amounts).map(pair => (pair.a, pair.b)) == [(0, 2)]
  expect rebin.correlations(mapping, :averages).size == 3
}

test "each district has its own weights, and the bands keep their bound" {
  districts = unit_bins(1000)
  to = [districts, Axis([0, 5, 10])]
  weights = Weights(to, List.filled_by(2000, bin => if bin % 4 == 1 { 3.0 } else { 1.0 }))
  mapping = Mapping([districts, Axis([0, 10])], to, weights)
  counts = rebin.counts(mapping, List<Int?>.filled(1000, 1)).values.filter_map(count => count)
  expect counts.chunks(2).all(district => district.sum() == 1)
  expect [0, 1].map(band => counts.chunks(2).map(district => district[band]).sum()) == [375, 625]
}

test "weights may wrap and fall" {
  weights = Weights([hours([24, 22, 6, 0])], [20, 160, 10])
  night = rebin.counts(line([22, 30], [0, 6, 22, 24], weights, period: 24), [60])
  expect night.values == [20, none, 40] and night.outside == 0 and night.withheld == 0
}

test "no weight crosses an edge by a rounding error" {
  weights = weights_on([0, 3.0 * 0.1, 0.6], [5, 0])
  expect rebin.counts(line([0, 0.3, 0.6], [0, 0.3, 0.45, 0.6], weights), [10, 8]).values
    == [10, 4, 4]
}

test "a shortfall that's a rounding error is forgiven, even beside a weightless hole" {
  weights = weights_on([-1, 0.1, 1], [0, 5])
  mapping = line([0, 0.1, 0.299999999, 0.3], [-1, 3.0 * 0.1], weights)
  expect mapping.coverage()[0] < 1.0
  expect rebin.averages(mapping, [none, 2, 2]).coverage == [1]
}

test "so is one where a mask reaches a rounding error too far" {
  sea = weights_on([0, 3.0 * 0.1, 0.6], [5, 0])
  expect rebin.averages(line([0, 0.299999999, 0.3, 0.6], [0, 0.6], sea), [2, 2, none]).values == [2]
  expect rebin.averages(line([0, 0.299999999, 0.3], [0, 0.6], sea), [2, 2]).values == [2]
}

test "a hole isn't forgiven, however little weight it has" {
  weights = weights_on([0, 1, 2], [1e10, each(1e-3, 1e-30, 5e-324)])
  expect rebin.averages(line([0, 1, 2], [0, 2], weights), [5, none]).values == [none]
  expect rebin.averages(line([0, 1], [0, 2], weights), [5]).values == [none]
}

test "a sliver that holds much of the weight isn't forgiven" {
  weights = weights_on([0, 0.3, 3.0 * 0.1], [1, 1])
  expect rebin.averages(line([0, 0.299999999, 0.3], [0, 3.0 * 0.1], weights), [2, 2]).coverage
    == [0.5]
}

test "the least weight that there is still draws all of a count" {
  mapping = line([0, 8], [0, 1, 4, 8], weights_on([0, 4, 8], [5e-324, 0]))
  expect rebin.counts(mapping, [100]).values == [25, 75, 0]
}

test "weights that don't fit the mapping are refused" {
  (from, to): (List<F64>, List<F64>) = ([60, 100], each<List<F64>>([60, 80, 100], [60, 100]))
  expect weights_on(ages, [500, -1, 200]) fails :bad_weight(1)
  expect weights_on(ages, [500, 300]) fails :wrong_weight_count(3, 2)
  expect line(from, to, weights_on([60, 70, 80], [500, 300])) fails :weights_fall_short(0)
  expect line(from, [60, 110], people()) fails :weights_fall_short(0)

  wrapped = Weights([Axis.wrapping(ages, 100)], [500, 300, 200])
  expect line(from, to, wrapped) fails :weight_periods_differ(0)
  expect line([0, 6], [0, 3], wrapped, period: 24) fails :weight_periods_differ(0)
  expect line(from, to, Weights([Axis(from), Axis(from)], [1])) fails :weight_axis_counts_differ(
    1,
    2,
  )

  (mapping, sloped) = (line(from, to, people()), Options { slope: :limited })
  expect rebin.counts(mapping, [1], sloped) fails :slope_with_weights
  expect rebin.amounts(mapping, [1], sloped) fails :slope_with_weights
  expect rebin.averages(mapping, [1], sloped) fails :slope_with_weights
}

// Joins a bin that has no weight to one that has some.
fn weightless_and_weighty() -> Mapping { line([0, 1, 2], [0, 2], weights_on([0, 1, 2], [0, 5])) }

test "a weightless bin's count is kept, but adds nothing to an average or to coverage" {
  mapping = weightless_and_weighty()
  expect rebin.counts(mapping, [7, 3], any_coverage).values == [10]
  expect rebin.averages(mapping, [7, 3], any_coverage).values == [3]

  counts = rebin.counts(mapping, [7, none], any_coverage)
  expect counts.values == [none] and counts.coverage == [0] and counts.withheld == 7
  averages = rebin.averages(mapping, [7, none], any_coverage)
  expect averages.values == [none] and averages.coverage == [0] and averages.withheld == 0
}

test "a call that's wrong in several ways is refused for the same one each time" {
  (mapping, one_error) = (weightless_and_weighty(), Uncertainty.independent([1]))
  (sloped, flat) = (Options { slope: :limited }, Options { slope: :flat })
  expect rebin.counts(mapping, [-1], sloped, one_error) fails :wrong_value_count(2, 1)
  expect rebin.counts(mapping, [-1, 2], sloped, one_error) fails :slope_with_weights
  expect rebin.counts(mapping, [-1, 2], flat, one_error) fails :negative_count(0)
  expect rebin.counts(mapping, [1, 2], flat, one_error) fails :wrong_error_count(2, 1)
}
