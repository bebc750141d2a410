// The unit that the edges are written in makes no difference, even where a slope's choices tie.
import random { Rng }
import rebin { Axis, Correlation, Kind, Mapping, Options, Uncertainty }
import ./calls { errors_of, rebin_as, shown_errors }
import ./cases { Dimension, is_close, mapping_of, total }
import ./grids { as_floats }

const limited = Options { slope: :limited }

// Halves the middle one of three channels, in eV and in keV.
fn each_halving() -> Mapping {
  if each(true, false) {
    Mapping([Axis([0, 100, 200, 300])], [Axis([0, 100, 150, 200, 300])])
  } else {
    Mapping([Axis([0, 0.1, 0.2, 0.3])], [Axis([0, 0.1, 0.15, 0.2, 0.3])])
  }
}

test "a channel that's level with its neighbor has the errors of a flat one" {
  counts: List<Int?> = [50, 100, 100]
  (mapping, errors) = (each_halving(), Uncertainty.poisson(counts))
  split = rebin.counts(mapping, counts, limited, errors)
  expect split.values == [50, 50, 50, 100] and shown_errors(split) == "7.071 5.000 5.000 10.000"
  expect errors_of(split).correlations().map(pair => (pair.a, pair.b)) == [(1, 2)]

  scattered = rebin.counts(mapping, counts, limited, errors, scatter: true)
  expect shown_errors(scattered) == "7.071 7.071 7.071 10.000"
}

test "a slope that's just at its limit has the errors of one that's within it" {
  counts: List<Int?> = [100, 200, 500]
  split = rebin.counts(each_halving(), counts, limited, Uncertainty.poisson(counts))
  expect split.values == [100, 75, 125, 500] and shown_errors(split) == "10.000 7.235 7.235 22.361"
}

test "an axis along which a cell is level has no say in its other slopes" {
  (from, to) = each(
    (Axis([0, 100, 200, 300]), Axis([100, 150, 200])),
    (Axis([0, 0.1, 0.2, 0.3]), Axis([0.1, 0.15, 0.2])),
  )
  mapping = Mapping(List.filled(3, from), List.filled(3, to))
  var counts = List<Int?>.filled(27, 800)
  for (bin, count) in [(1, 0), (4, 400), (10, 400), (12, 700), (16, 2000), (22, 2000)] {
    counts[bin] = count
  }

  expected = [50, 50, 100, 100, 100, 100, 150, 150]
  expect rebin.counts(mapping, counts, limited).values == expected.map(count => some(count))
  amounts = rebin.amounts(mapping, as_floats(counts), limited)
  for bin, count in expected {
    expect amounts.values[bin] is some(amount) and is_close(amount, F64(count))
  }
}

test "a difference of one part in a million makes a slope" {
  mapping = each_halving()
  means = rebin.averages(mapping, [1_000_000, 1_000_001, 1_000_002], limited).values
  expect means[1] is some(low) and low.is_near(1_000_000.75, 1e-8)
  expect means[2] is some(high) and high.is_near(1_000_001.25, 1e-8)

  counts = rebin.counts(mapping, [1_000_000, 1_000_008, 1_000_016], limited).values
  expect counts == [1_000_000, 500_003, 500_005, 1_000_016]
}

test "neighbors tie if they differ by up to 1.5 parts in a hundred million" {
  (step, is_flat) = each((14.0, true), (16.0, false))
  values: List<F64?> = [1e9 - 100.0, 1e9, 1e9 + step]
  errors = Uncertainty.independent(values)
  halves = rebin_as(each(Kind.all), each_halving(), values, limited, errors).values
  expect halves is [_, some(low), some(high), _] and low.is_near(high, 1e-5) == is_flat
}

test "the middle third of an exact bin is exact, though its slope isn't" {
  thirds = Dimension { from: [0, 3, 6, 9], to: [0, 3, 4, 5, 6, 9], period: none }
  mapping = mapping_of([thirds], each(1.0, 0.1, 0.7, 1e-3))
  given = Uncertainty.independent([1, 0, 1])
  errors = errors_of(rebin_as(each(Kind.all), mapping, [1, 2, 3], limited, given))
  expect errors.error(2) == 0 and errors.correlations().all(pair => pair.a != 2 and pair.b != 2)
}

// Returns a few old bins of one to three widths, each of which is halved, cut in three or left
// whole. They lie up to a million widths from 0.
fn round_dimension(edit rng: Rng, bins: Size) -> Dimension {
  (start, widths) = (rng.below(6 * 10.pow(rng.below(7))), 1 + rng.below(3))
  var from: List<Int> = [start], to: List<Int> = [start]
  for bin in 0..bins {
    (width, pieces) = (6 * (1 + rng.below(widths)), 1 + (2 + rng.below(7)) / 3)
    for piece in 1..=pieces { to.push(from[bin] + width * piece / pieces) }
    from.push(from[bin] + width)
  }

  period = if rng.chance(0.3) { some(from[bins] - start) } else { none }
  if rng.chance(0.3) { from.reverse() }
  Dimension { from, to, period }
}

// Returns values whose densities are small whole numbers on a rough ramp. So most bins slope, and
// all that a slope compares is often equal.
fn round_values(edit rng: Rng, dimensions: [Dimension], kind: Kind) -> List<F64?> {
  var cells: List<(Int, Int)> = [(rng.below(8) - 4, 1)]
  for Dimension { from, .. } in dimensions {
    step = rng.below(7) - 3
    cells = cells.flat_map(((level, volume)) => List.filled_by(from.size - 1, at => {
      (level + step * at, volume * (from[at + 1] - from[at]).abs() / 6)
    }))
  }

  cells.map(((level, volume)) => {
    if rng.chance(0.02) { return none }
    some(F64((level + rng.below(4)) * if kind == :amounts { volume } else { 1 }))
  })
}

// A million widths from 0, a width is only good to about nine digits.
fn agree(a: F64?, b: F64?) -> Bool {
  x = a else return b is none
  b is some(y) and x.is_near(y, 1e-7 * max(1.0, y.abs()))
}

test "no value, coverage, error or correlation depends on the unit" (seed: u32) {
  var rng = random.new(seed)
  (axes, bins) = each((1, 20), (2, 5), (3, 3))
  dimensions = List.filled_by(axes, _ => round_dimension(edit rng, bins))
  kind = each(Kind.all)
  values = round_values(edit rng, dimensions, kind)
  errors = Uncertainty.independent(values.map(_ => some(F64(rng.below(4)) * (1.0 + rng.float()))))

  whole = rebin_as(kind, mapping_of(dimensions), values, limited, errors)
  unit = (40.0 * rng.float() - 20.0).exp()
  scaled = rebin_as(kind, mapping_of(dimensions, unit), values, limited, errors)
  expect scaled.coverage == whole.coverage
  for bin, value in whole.values { expect agree(scaled.values[bin], value) }

  (expected, found) = (errors_of(whole), errors_of(scaled))
  for bin, error in expected.errors() { expect agree(found.error(bin), error) }

  // An error that's only a trace of rounding has no true correlation.
  is_exact = expected.errors().map(error => agree(error, 0.0))
  for Correlation { a, b, .. } in expected.correlations() + found.correlations() {
    expect agree(found.covariance(a, b), expected.covariance(a, b))
    expect is_exact[a] or is_exact[b] or agree(found.correlation(a, b), expected.correlation(a, b))
  }
}

test "amounts that all but tie keep their total to its last digits" (seed: u32) {
  var rng = random.new(seed)
  dimensions = List.filled_by(each(1..4), _ => round_dimension(edit rng, 3))
  step = 10.0.pow(-6.0 - 4.0 * rng.float())
  values =
    round_values(edit rng, dimensions, :averages).map(value => value.map(x => 1.0 + step * x))

  // A slope that's too steep shows first in thin pieces at the ends of its bin.
  (from, to) = (Axis([0, 1, 2, 3]), Axis([0, 1, 1.1, 1.9, 2, 3]))
  mapping = Mapping(dimensions.map(_ => from), dimensions.map(_ => to))
  expect total(rebin.amounts(mapping, values, limited).values).is_near(total(values), 1e-13)
}
