// One whole period goes all the way around, however far from 0 it starts.
import rebin { Axis, Mapping, Rebinned }

const julian_date = 2460000.5

// Folds the two halves of a period onto phases. The last old edge is moved by `excess`.
fn folded(period: F64, counts: [Int?], excess: F64 = 0.0) -> Rebinned<Int> {
  dates = [julian_date, julian_date + period / 2.0, julian_date + period + excess]
  phases = [0.0, period / 2.0, period]
  rebin.counts(Mapping([Axis.wrapping(dates, period)], [Axis.wrapping(phases, period)]), counts)
}

fn complete(values: [Int?]) -> Rebinned<Int> {
  Rebinned { values, coverage: [1, 1], outside: 0, withheld: 0, uncertainty: none }
}

test "a period whose end rounds down leaves no gap" {
  expect folded(0.07, [700, 1400]) == complete([1100, 1000])
}

test "a period whose end rounds up isn't refused" {
  expect folded(0.055, [1100, 2200]) == complete([1500, 1800])
}

test "a real excess is refused, and a real gap is a gap" {
  expect folded(0.07, [700, 1400], excess: 0.000001) fails :longer_than_period
  short = folded(0.07, [700, 1400], excess: -0.000001)
  expect short.values == [none, 1000] and short.withheld == 1100
}
