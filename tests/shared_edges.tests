// Edges count as the same if they're nearer than a billionth of the narrowest bin that ends there.
import random { Rng }
import rebin { Axis, Kind, Mapping, Options, Rebinned, Slope, Uncertainty }
import ./calls { any_coverage, each_slope, errors_of }
import ./cases { random_counts, random_values }
import ./grids { axis_of, line }

fn tenths() -> Mapping { line([0, 3.0 * 0.1, 0.6], [0, 0.3, 0.6]) }

test "a bin that's only covered by a rounding error is missing" {
  rising = rebin.averages(tenths(), [5, none], any_coverage)
  expect rising.values == [5, none] and rising.coverage == [1, 0]

  falling = rebin.averages(line([0.6, 3.0 * 0.1, 0], [0.6, 0.3, 0]), [none, 5], any_coverage)
  expect falling.values == [none, 5]

  beyond = rebin.counts(line([0, 3.0 * 0.1], [0, 0.3, 0.6]), [5], any_coverage)
  expect beyond.values == [5, none] and beyond.outside == 0 and beyond.withheld == 0
}

test "a rounding error in an edge brings no error and no correlation" {
  rebinned = rebin.counts(tenths(), [100, 0], uncertainty: Uncertainty.poisson([100, 0]))
  expect rebinned.values == [100, 0] and rebinned.uncertainty?.errors() == [10, 0]
  expect rebinned.uncertainty?.correlations() == []
  expect rebin.correlations(tenths(), each(Kind.all)).is_empty()
}

test "a rounding error in an edge brings no scatter" {
  expect rebin.counts(tenths(), [1 << 60, 7], scatter: true).uncertainty?.errors() == [0, 0]
}

test "a huge amount doesn't leak into a small neighbor" {
  expect rebin.amounts(tenths(), [1e20, 1], Options { slope: each(Slope.all) }).values == [1e20, 1]
}

test "a masked map keeps its mask, however its edges were worked out" {
  from = Axis(List.filled_by(101, i => F64(i) * 0.1))
  to = Axis(List.filled_by(101, i => F64(i) / 10.0))
  cells = List.filled_by(10_000, cell => if (cell / 100 + cell % 100) % 2 == 1 {
    none
  } else {
    some(15.0)
  })

  expect rebin.averages(Mapping([from, from], [to, to]), cells, any_coverage).values == cells
}

test "edges a ten-billionth of a bin apart are the same, and a hundred-millionth apart are not" {
  (excess, second) = each<(F64, F64?)>((1e-10, none), (1e-8, 5.0))
  mapping = line([0, 1.0 + excess, 2], [0, 1, 2], period: each<F64?>(none, 2.0))
  expect rebin.averages(mapping, [5, none], any_coverage).values == [5, second]
}

test "a real overlap counts, however small a share of its new bin it is" {
  expect rebin.counts(line([0, 90], [0, 85, 1e12]), [900], any_coverage).values == [850, 50]
  expect rebin.counts(line([0, 1, 1.0 + 1e-12], [0, 1, 2]), [5, 7], any_coverage).values == [5, 7]
}

test "an axis whose edges only differ by rounding doesn't loosen the bound on another's bands" {
  (period, shift) = each<(F64?, F64)>((none, 0.0), (100.0, 0.0), (360.0, -360.0), (100.0, 1e10))
  from = axis_of(List.filled_by(1001, i => F64(i) * 0.1 + shift), period)
  to = axis_of(List.filled_by(1001, i => F64(i) / 10.0), period)
  mapping = Mapping([from, Axis([0, 5])], [to, Axis([0, 1, 2, 3, 4, 5])])
  deaths = rebin.counts(mapping, List<Int?>.filled(1000, 1)).values
  for age in 0..5 {
    expect deaths.chunks(5).map(ages => ages[age] else 0).sum() == 200
  }
}

test "an average is withheld in full from a bin whose edge counts as an old one" {
  mapping = line([0, 1.0 + 5e-10], [-1, 1], period: each<F64?>(none, 24.0))
  expect rebin.averages(mapping, [1]).withheld.is_near(1.0 + 5e-10, 1e-15)
}

test "an edge can be the same as both ends of a bin that nearly goes all the way around" {
  (start, length) = (each(-2e-8, 2e-8, 720.0), each(300.0, -300.0))
  edges: List<F64> = each([start, start + length], [start + length, start])
  expect line([2.5e-7, 360.0 - 2.5e-7], edges, period: 360.0).coverage() == [1]
}

test "a circle that's reversed has the same edges, but not in order" {
  expect rebin.counts(line([0, 180, 360], [360, 180, 0], period: 360.0), [1, 2]).values == [2, 1]
}

test "edges that are exactly a billionth of a bin apart aren't the same" {
  expect line([0, 1_000_000_001, 3e9], [0, 1e9, 3e9]).overlaps(0).size == 2
}

test "new edges are refused if counting them as old ones makes their span overflow" {
  half = F64.max_value() / 2.0
  expect line([0, half * (1.0 + 1e-10)], [-half, half]) fails :too_large
}

// Rising edges for two axes. If they wrap, both start within the same turn.
data Layout { from: List<F64>, to: List<F64>, period: F64? }

// The axes share many of their edges, and a bin may be a thousand times as wide as the next.
fn random_layout(edit rng: Rng) -> Layout {
  var places: List<F64> = [0.0]
  for at in 0..1 + rng.below(7) { places.push(places[at] + 10.0.pow(3.0 * rng.float() - 2.0)) }

  scale = 1.0.ldexp(rng.below(1800) - 900)
  places = places.map(place => place * scale)
  Layout {
    from: some_of(edit rng, places),
    to: some_of(edit rng, places),
    period: if rng.chance(0.5) { some(places[places.size - 1]) } else { none },
  }
}

fn some_of(edit rng: Rng, places: [F64]) -> List<F64> {
  rng.sample(places, max(2, places.size - rng.below(3))).sorted_by(place => place)
}

// The end of a turn is the same place as its start.
fn Layout.place_of(self, edge: F64) -> F64 {
  if @period == edge { 0.0 } else { edge }
}

// Looks at every bin, old and new, for the narrowest that ends at an edge.
fn Layout.narrowest_at(self, edge: F64) -> F64 {
  var narrowest = F64.infinity()
  for edges in [@from, @to] {
    for bin in 0..edges.size - 1 {
      if edges[bin..bin + 2].any(end => @place_of(end) == @place_of(edge)) {
        narrowest = min(narrowest, edges[bin + 1] - edges[bin])
      }
    }
  }

  narrowest
}

// Moves each new edge by a share of the narrowest bin there, and by whole turns if it wraps.
fn Layout.moved(self, shares: [F64], turns: Int) -> List<F64> {
  @to.map(edge => {
    at = @to.find_where(other => @place_of(other) == @place_of(edge)) else panic("it's there")
    edge + shares[at] * @narrowest_at(edge) + F64(turns) * (@period else 0.0)
  })
}

fn random_sign(edit rng: Rng) -> F64 {
  if rng.chance(0.5) { 1.0 } else { -1.0 }
}

fn Layout.axis(self, edges: [F64], falls: Bool) -> Axis {
  axis_of(if falls { edges.reversed() } else { edges }, @period)
}

// For each new bin, whether it got any value, coverage and error. Then, whether any went outside.
fn traces_of(rebinned: Rebinned<F64>) -> List<Bool> {
  errors = errors_of(rebinned)
  (rebinned.values + errors.errors()).map(number => number is not none)
    + rebinned.coverage.map(share => share > 0.0)
    + [rebinned.outside > 0.0]
}

test "an edge that's just near enough acts as a shared one, and one just too far as a distant one" (
  seed: u32,
) {
  var rng = random.new(seed)
  layout = random_layout(edit rng)
  (from, falls) = (layout.axis(layout.from, each(false, true)), each(false, true))
  shares =
    layout.to.map(_ => random_sign(edit rng) * if rng.chance(0.6) { 0.95e-9 } else { 1.05e-9 })
  plain_shares = shares.map(share => if share.abs() < 1e-9 { 0.0 } else { 1e-5 * share.sign() })
  close = Mapping([from], [layout.axis(layout.moved(shares, rng.below(5) - 2), falls)])
  plain = Mapping([from], [layout.axis(layout.moved(plain_shares, 0), falls)])

  for bin in 0..from.bin_count() {
    expect close.overlaps(bin).map(part => part.target)
      == plain.overlaps(bin).map(part => part.target)

    lone = List.filled_by(from.bin_count(), at => if at == bin { some(1.0) } else { none })
    errors = Uncertainty.independent(lone)
    expect traces_of(rebin.amounts(close, lone, any_coverage, errors))
      == traces_of(rebin.amounts(plain, lone, any_coverage, errors))
    expect traces_of(rebin.averages(close, lone, any_coverage, errors))
      == traces_of(rebin.averages(plain, lone, any_coverage, errors))
  }

  for kind in Kind.all {
    expect rebin.correlations(close, kind).map(pair => (pair.a, pair.b))
      == rebin.correlations(plain, kind).map(pair => (pair.a, pair.b))
  }
}

test "edges that all count as the old ones give the same values and errors back" (seed: u32) {
  var rng = random.new(seed), from = List<Axis>(), to = List<Axis>()
  for _ in 0..1 + rng.below(3) {
    var layout = random_layout(edit rng)
    layout.to = layout.from
    (shares, falls) = (layout.to.map(_ => 0.95e-9 * random_sign(edit rng)), rng.chance(0.3))
    from.push(layout.axis(layout.from, falls))
    to.push(layout.axis(layout.moved(shares, rng.below(5) - 2), falls))
  }

  mapping = Mapping(from, to)
  expect mapping.new_axes.map(axis => axis.edges) == to.map(axis => axis.edges)

  options = each_slope(each(0.0, 1.0))
  values = random_values(edit rng, mapping.old_bin_count, -30.0)
  errors = Uncertainty.independent(values.map(value => value.map(_ => rng.float())))
  for rebinned in [
    rebin.amounts(mapping, values, options, errors),
    rebin.averages(mapping, values, options, errors),
  ] {
    expect rebinned.values == values and rebinned.uncertainty == errors
    expect rebinned.outside == 0 and rebinned.withheld == 0
  }

  counts = random_counts(edit rng, mapping.old_bin_count, 1 << 50)
  whole = rebin.counts(mapping, counts, options, Uncertainty.poisson(counts))
  expect whole.values == counts and whole.uncertainty == Uncertainty.poisson(counts)
  expect whole.outside == 0 and whole.withheld == 0
}
