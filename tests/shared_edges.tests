// Edges count as the same if they're nearer than a billionth of the narrowest bin that ends there.
import rebin { Axis, Kind, Mapping, Options, Slope, Uncertainty }

const any_coverage = Options { required_coverage: 0.0 }

fn axis_of(edges: [F64], period: F64?) -> Axis {
  if period is some(length) { Axis.wrapping(edges, length) } else { Axis(edges) }
}

fn line(from: [F64], to: [F64], period: F64? = none) -> Mapping {
  Mapping([axis_of(from, period)], [axis_of(to, period)])
}

fn tenths() -> Mapping { line([0, 3.0 * 0.1, 0.6], [0, 0.3, 0.6]) }

test "a bin that's only covered by a rounding error is missing" {
  rising = rebin.averages(tenths(), [5, none], any_coverage)
  expect rising.values == [5, none] and rising.coverage == [1, 0]

  falling = rebin.averages(line([0.6, 3.0 * 0.1, 0], [0.6, 0.3, 0]), [none, 5], any_coverage)
  expect falling.values == [none, 5]

  beyond = rebin.counts(line([0, 3.0 * 0.1], [0, 0.3, 0.6]), [5], any_coverage)
  expect beyond.values == [5, none] and beyond.outside == 0 and beyond.withheld == 0
}

test "a rounding error in an edge brings no error and no correlation" {
  rebinned = rebin.counts(tenths(), [100, 0], uncertainty: Uncertainty.poisson([100, 0]))
  expect rebinned.values == [100, 0] and rebinned.uncertainty?.errors() == [10, 0]
  expect rebinned.uncertainty?.correlations() == []
  expect rebin.correlations(tenths(), each(Kind.all)).is_empty()
}

test "a huge amount doesn't leak into a small neighbor" {
  expect rebin.amounts(tenths(), [1e20, 1], Options { slope: each(Slope.all) }).values == [1e20, 1]
}

test "a masked map keeps its mask, however its edges were worked out" {
  from = Axis(List.filled_by(101, i => F64(i) * 0.1))
  to = Axis(List.filled_by(101, i => F64(i) / 10.0))
  cells = List.filled_by(10_000, cell => if (cell / 100 + cell % 100) % 2 == 1 {
    none
  } else {
    some(15.0)
  })

  expect rebin.averages(Mapping([from, from], [to, to]), cells, any_coverage).values == cells
}

test "edges a ten-billionth of a bin apart are the same, and a hundred-millionth apart are not" {
  (excess, second) = each<(F64, F64?)>((1e-10, none), (1e-8, 5.0))
  mapping = line([0, 1.0 + excess, 2], [0, 1, 2], each<F64?>(none, 2.0))
  expect rebin.averages(mapping, [5, none], any_coverage).values == [5, second]
}

test "a real overlap counts, however small a share of its new bin it is" {
  expect rebin.counts(line([0, 90], [0, 85, 1e12]), [900], any_coverage).values == [850, 50]
  expect rebin.counts(line([0, 1, 1.0 + 1e-12], [0, 1, 2]), [5, 7], any_coverage).values == [5, 7]
}

test "an axis whose edges only differ by rounding doesn't loosen the bound on another's bands" {
  (period, shift) = each<(F64?, F64)>((none, 0.0), (100.0, 0.0), (360.0, -360.0), (100.0, 1e10))
  from = axis_of(List.filled_by(1001, i => F64(i) * 0.1 + shift), period)
  to = axis_of(List.filled_by(1001, i => F64(i) / 10.0), period)
  mapping = Mapping([from, Axis([0, 5])], [to, Axis([0, 1, 2, 3, 4, 5])])
  deaths = rebin.counts(mapping, List<Int?>.filled(1000, 1)).values
  for age in 0..5 {
    expect deaths.chunks(5).map(ages => ages[age] else 0).sum() == 200
  }
}
