// One whole period goes all the way around, however far from 0 it starts.
import random { Rng }
import rebin { Axis, Mapping, Rebinned, Weights }
import ./grids { line }

const julian_date = 2460000.5

// Folds the two halves of a period onto phases. The last old edge is moved by `excess`.
fn folded(period: F64, counts: [Int?], excess: F64 = 0.0) -> Rebinned<Int> {
  dates = [julian_date, julian_date + period / 2.0, julian_date + period + excess]
  phases = [0.0, period / 2.0, period]
  rebin.counts(Mapping([Axis.wrapping(dates, period)], [Axis.wrapping(phases, period)]), counts)
}

fn complete(values: [Int?]) -> Rebinned<Int> {
  Rebinned { values, coverage: [1, 1], outside: 0, withheld: 0, uncertainty: none }
}

test "a period whose end rounds down leaves no gap" {
  expect folded(0.07, [700, 1400]) == complete([1100, 1000])
}

test "a period whose end rounds up isn't refused" {
  expect folded(0.055, [1100, 2200]) == complete([1500, 1800])
}

test "a real excess is refused, and a real gap is a gap" {
  expect folded(0.07, [700, 1400], excess: 0.000001) fails :longer_than_period
  short = folded(0.07, [700, 1400], excess: -0.000001)
  expect short.values == [none, 1000] and short.withheld == 1100
}

// Returns one period's edges as a caller might work them out, up to 10^12 periods from 0.
fn one_turn(edit rng: Rng, period: F64) -> List<F64> {
  start = (rng.float() - 0.5) * 10.0.powi(rng.below(13)) * period
  (bins, phase) = (1 + rng.below(4), F64(rng.below(5) - 2) / 2.0)
  edges = List.filled_by(bins + 1, at => start + (phase + F64(at) / F64(bins)) * period)
  if rng.chance(0.5) { edges.reversed() } else { edges }
}

test "any one period takes everything and covers everything, in any of the grids" (seed: u32) {
  var rng = random.new(seed)
  period = (40.0 * rng.float() - 20.0).exp()
  axes = List.filled_by(3, _ => Axis.wrapping(one_turn(edit rng, period), period))
  expect axes.all(axis => axis.is_closed)

  weights = Weights([axes[2]], List.filled(axes[2].bin_count(), 1.0))
  mapping = Mapping([axes[0]], [axes[1]], each(none, some(weights)))
  rebinned = rebin.counts(mapping, List<Int?>.filled(mapping.old_bin_count, 1 << 50))
  expect rebinned.coverage.all(share => share == 1)
  expect rebinned.outside == 0 and rebinned.withheld == 0
}

test "an end that's moved by more than rounding could is an excess or a gap" (seed: u32) {
  var rng = random.new(seed)
  period = (40.0 * rng.float() - 20.0).exp()
  edges = one_turn(edit rng, period)
  (first, last) = (edges[0], edges[edges.size - 1])
  step = (2e-9 * period + 4.0 * F64.epsilon() * last.abs()).copysign(last - first)
  expect Axis.wrapping([first, last + step], period) fails :longer_than_period
  expect not Axis.wrapping([first, last - step], period).is_closed
}

test "edges that run past the period make a night, and ones that fall make a day" {
  (end, inside, outside) = each((30.0, 10, 1208), (6.0, 1208, 10))
  mapping = line([0, 6, 12, 18, 24], [22, end], period: 24)
  rebinned = rebin.counts(mapping, [6, 600, 600, 12])
  expect rebinned.values == [inside] and rebinned.outside == outside
}
