// The unit that the edges are written in makes no difference, even where a slope's choices tie.
import rebin { Axis, Mapping, Options, Rebinned, Uncertainty }
import ./cases { is_close }

const limited = Options { slope: :limited }

// Halves the middle one of three channels, in eV and in keV.
fn each_halving() -> Mapping {
  if each(true, false) {
    Mapping([Axis([0, 100, 200, 300])], [Axis([0, 100, 150, 200, 300])])
  } else {
    Mapping([Axis([0, 0.1, 0.2, 0.3])], [Axis([0, 0.1, 0.15, 0.2, 0.3])])
  }
}

fn errors_of<T>(rebinned: Rebinned<T>) -> Uncertainty {
  rebinned.uncertainty else panic("errors were passed")
}

// Returns the errors to three decimals.
fn shown(rebinned: Rebinned<Int>) -> Text {
  errors_of(rebinned).errors().map(error => error.map(x => x.to_fixed(3)) else "missing").join(" ")
}

test "a channel that's level with its neighbor has the errors of a flat one" {
  counts: List<Int?> = [50, 100, 100]
  (mapping, errors) = (each_halving(), Uncertainty.poisson(counts))
  split = rebin.counts(mapping, counts, limited, errors)
  expect split.values == [50, 50, 50, 100] and shown(split) == "7.071 5.000 5.000 10.000"
  expect errors_of(split).correlations().map(pair => (pair.a, pair.b)) == [(1, 2)]

  scattered = rebin.counts(mapping, counts, limited, errors, scatter: true)
  expect shown(scattered) == "7.071 7.071 7.071 10.000"
}

test "a slope that's just at its limit has the errors of one that's within it" {
  counts: List<Int?> = [100, 200, 500]
  split = rebin.counts(each_halving(), counts, limited, Uncertainty.poisson(counts))
  expect split.values == [100, 75, 125, 500] and shown(split) == "10.000 7.235 7.235 22.361"
}

test "an axis along which a cell is level has no say in its other slopes" {
  (from, to) = each(
    (Axis([0, 100, 200, 300]), Axis([100, 150, 200])),
    (Axis([0, 0.1, 0.2, 0.3]), Axis([0.1, 0.15, 0.2])),
  )
  mapping = Mapping(List.filled(3, from), List.filled(3, to))
  var counts = List<Int?>.filled(27, 800)
  for (bin, count) in [(1, 0), (4, 400), (10, 400), (12, 700), (16, 2000), (22, 2000)] {
    counts[bin] = count
  }

  expected = [50, 50, 100, 100, 100, 100, 150, 150]
  expect rebin.counts(mapping, counts, limited).values == expected.map(count => some(count))
  amounts = rebin.amounts(mapping, counts.map(count => count.map(n => F64(n))), limited)
  for bin, count in expected {
    expect amounts.values[bin] is some(amount) and is_close(amount, F64(count))
  }
}

test "a difference of one part in a million makes a slope" {
  mapping = each_halving()
  means = rebin.averages(mapping, [1_000_000, 1_000_001, 1_000_002], limited).values
  expect means[1] is some(low) and low.is_near(1_000_000.75, 1e-8)
  expect means[2] is some(high) and high.is_near(1_000_001.25, 1e-8)

  counts = rebin.counts(mapping, [1_000_000, 1_000_008, 1_000_016], limited).values
  expect counts == [1_000_000, 500_003, 500_005, 1_000_016]
}
