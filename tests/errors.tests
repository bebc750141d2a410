// Checks carried errors against how the new values really respond to the old ones.
import math
import random
import rebin { Kind, Mapping, Options, Slope, Uncertainty }
import ./calls { any_coverage, each_slope, errors_of, rebin_as, shown, shown_errors }
import ./cases { is_close, random_kind, random_values, rough_mapping }
import ./grids { axis_of, evened, line }

// A limited slope has a kink wherever two values tie, so these never do. They're all of about the
// same size, so that a small nudge to one isn't lost in the rounding of a sum.
fn distinct_values(edit rng: random.Rng, mapping: Mapping) -> List<F64?> {
  values = random_values(edit rng, mapping.old_bin_count, 0.0)
  List.filled_by(values.size, bin => values[bin].map(_ => F64(bin) * 0.1 + rng.float()))
}

fn random_errors(edit rng: random.Rng, count: Size) -> List<F64?> {
  List.filled_by(count, _ => rng.float())
}

test "covariances agree with nudging each old value in turn" (seed: u32) {
  var rng = random.new(seed)
  mapping = rough_mapping(edit rng)
  values = distinct_values(edit rng, mapping)
  errors = random_errors(edit rng, values.size)
  kind = random_kind(edit rng)
  options = each_slope(0.3)
  rebinned = rebin_as(kind, mapping, values, options, Uncertainty.independent(errors))
  carried = errors_of(rebinned)

  // For each new bin, how far each old bin's error moves it.
  step = 1e-7
  var responses = List.filled(mapping.new_bin_count, List<F64>())
  for bin, value in values {
    if value is none { continue }
    var nudged = copy values
    nudged[bin] = value.map(x => x + step)
    for target, moved in rebin_as(kind, mapping, nudged, options).values {
      change = (moved else continue) - (rebinned.values[target] else continue)
      responses[target].push(change / step * (errors[bin] else panic("every bin has an error")))
    }
  }

  for a, value in rebinned.values {
    expect (carried.error(a) is none) == (value is none)
    for b in [a, (a + 1) % responses.size, rng.below(responses.size)] {
      covariance = carried.covariance(a, b) else continue
      expected = math.dot(responses[a], responses[b])
      expect covariance.is_near(expected, 1e-4 * max(1.0, expected.abs()))
    }
  }
}

test "the total's error survives two rebinnings in a row" (seed: u32) {
  var rng = random.new(seed)
  axes = rough_mapping(edit rng).old_axes
  first = Mapping(axes, axes.map(axis => regridded(axis, edit rng)))
  second = Mapping(first.new_axes, axes.map(axis => regridded(axis, edit rng)))
  values: List<F64?> = List.filled_by(first.old_bin_count, _ => rng.float())
  errors = Uncertainty.independent(random_errors(edit rng, values.size))
  options = Options { slope: each(Slope.all) }

  middle = rebin.amounts(first, values, options, errors)
  last = rebin.amounts(second, middle.values, options, middle.uncertainty)
  expect last.uncertainty is some(carried)
    and is_close(error_of_total(carried), error_of_total(errors))
}

fn error_of_total(errors: Uncertainty) -> F64 {
  errors.error_of_sum(List.filled_by(errors.bin_count(), bin => bin))
    else panic("no bin is missing")
}

// Returns other edges between the same two ends.
fn regridded(axis: rebin.Axis, edit rng: random.Rng) -> rebin.Axis {
  (start, end) = (axis.edges[0], axis.edges[axis.bin_count()])
  inner = List.filled_by(rng.below(5), _ => rng.float()).sorted_by(x => x)
  edges = [start] + inner.map(x => start + x * (end - start)) + [end]
  axis_of(edges, axis.period)
}

test "identical edges return identical errors" (seed: u32) {
  var rng = random.new(seed)
  axes = rough_mapping(edit rng).old_axes
  mapping = Mapping(axes, axes)
  values: List<F64?> = List.filled_by(mapping.old_bin_count, _ => rng.float())
  errors = random_errors(edit rng, values.size)
  options = Options { slope: each(Slope.all) }
  rebinned = rebin_as(each(Kind.all), mapping, values, options, Uncertainty.independent(errors))
  expect rebinned.uncertainty is some(carried)
    and carried.errors() == errors
    and carried.correlations().is_empty()
}

test "errors from a fine grid keep their covariances through a second rebinning" (seed: u32) {
  var rng = random.new(seed)
  grids = rough_mapping(edit rng)
  axes = grids.old_axes.first_items(2)
  first = Mapping(axes.map(axis => evened(axis, if axes.size == 1 { 100 } else { 12 })), axes)
  second = Mapping(axes, grids.new_axes.first_items(2))
  values = distinct_values(edit rng, first)
  errors = Uncertainty.independent(random_errors(edit rng, values.size))
  kind = random_kind(edit rng)
  middle = rebin_as(kind, first, values, each_slope(0.0), errors)
  before = errors_of(middle)
  after = errors_of(rebin_as(kind, second, middle.values, any_coverage, before))

  // The second call is linear, so a 1 in each bin in turn shows its share in any two new ones.
  (a, b) = (rng.below(second.new_bin_count), rng.below(second.new_bin_count))
  shares = List.filled_by(second.old_bin_count, bin => {
    unit =
      List.filled_by(second.old_bin_count, at => middle.values[at].map(_ => F64(Int(at == bin))))
    moved = rebin_as(kind, second, unit, any_coverage).values
    (moved[a] else 0.0, moved[b] else 0.0)
  })

  var expected = 0.0
  for i, (in_a, _) in shares {
    for j, (_, in_b) in shares { expected += in_a * in_b * (before.covariance(i, j) else 0.0) }
  }

  scale = (after.error(a) else 0.0) * (after.error(b) else 0.0)
  expect (after.covariance(a, b) else 0.0).is_near(expected, 1e-10 * scale)

  same = rebin_as(kind, Mapping(axes, axes), middle.values, any_coverage, before)
  expect same.uncertainty?.errors() == before.errors()
}

test "a slope's errors are only first order, even where a neighbor is within them" {
  mapping = line([0, 1, 2, 3], [1, 1.9, 2])
  errors = Uncertainty.independent([0.1, 5, 0.1])
  split = rebin.averages(mapping, [0, 10, 11], Options { slope: :limited }, errors)
  expect shown(split.values) == "9.900 10.900" and shown_errors(split) == "5.500 0.508"
}
