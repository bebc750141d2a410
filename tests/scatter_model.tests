// The scatter of split counts on random grids, against its formula and the rules in NOTES.md.
import random { Rng }
import rebin { Mapping, Options, Rebinned, Slope, Uncertainty }
import ./calls { errors_of }
import ./cases {
  is_close, joined_and_split, mapping_of, random_counts, random_dimensions, rough_mapping,
  split_bins, weights_for, with_weights,
}
import ./grids { as_floats }

data Call { mapping: Mapping, counts: List<Int?>, options: Options, errors: Uncertainty? }

fn Call.run(self, scatter: Bool) -> Rebinned<Int> {
  rebin.counts(@mapping, @counts, @options, @errors, scatter)
}

fn Call.scattered(self) -> Uncertainty { errors_of(@run(scatter: true)) }

fn Call.fair(self) -> List<F64?> { rebin.amounts(@mapping, as_floats(@counts), @options).values }

fn random_mapping(edit rng: Rng) -> Mapping {
  if each(false, true) { return mapping_of(joined_and_split(edit rng), 0.1) }

  grids = if rng.chance(0.5) {
    rough_mapping(edit rng)
  } else {
    mapping_of(random_dimensions(edit rng), 0.1)
  }

  if rng.chance(0.3) { with_weights(edit rng, grids, spread: 20) } else { grids }
}

fn random_call(edit rng: Rng, take mapping: Mapping, slope: Slope) -> Call {
  counts = random_counts(edit rng, mapping.old_bin_count, if rng.chance(0.3) { 4 } else { 1000 })
  errors = Uncertainty.independent(counts.map(count => count.map(_ => 30.0 * rng.float())))
  options = Options {
    required_coverage: F64(rng.below(3)) / 2.0,
    slope: if mapping.has_weights { :flat } else { slope },
  }

  Call { mapping, counts, options, errors: if rng.chance(0.5) { some(errors) } else { none } }
}

fn share_of(mapping: Mapping, old_bin: Int, new_bin: Int) -> F64 {
  mapping.overlaps(old_bin)
    .filter(part => part.target == new_bin)
    .sum(part => F64(part.share_of_old))
}

test "each variance gains N p (1 - p), and each covariance loses N p q" (seed: u32) {
  var rng = random.new(seed)
  call = random_call(edit rng, random_mapping(edit rng), :flat)
  (plain, scattered) = (call.run(scatter: false), call.scattered())
  for _ in 0..5 {
    a = rng.below(plain.values.size)
    for b in [a, (a + 1) % plain.values.size, rng.below(plain.values.size)] {
      if plain.values[a] is none or plain.values[b] is none { continue }

      var expected = plain.uncertainty?.covariance(a, b) else 0.0
      for bin, count in call.counts {
        (p, q) = (share_of(call.mapping, bin, a), share_of(call.mapping, bin, b))
        expected += F64(count else 0) * p * if a == b { 1.0 - p } else { -q }
      }

      expect scattered.covariance(a, b) is some(covariance) and is_close(covariance, expected)
    }
  }
}

test "with a slope, a piece's variance gains N p (1 - p) for its share of the fair count" (
  seed: u32,
) {
  var rng = random.new(seed)
  axes = rough_mapping(edit rng).old_axes
  finer = axes.map(axis => split_bins(axis, edit rng))
  call = random_call(edit rng, Mapping(axes, finer), :limited)
  (plain, scattered, fair) = (call.run(scatter: false), call.scattered(), call.fair())
  for bin, value in call.counts {
    count = F64(value else continue)
    for overlap in call.mapping.overlaps(bin) {
      piece = overlap.target else panic("the grids have the same ends")
      p = if count == 0 { 0.0 } else { (fair[piece] else panic("its old bin has a value")) / count }
      carried = plain.uncertainty?.covariance(piece, piece) else 0.0
      expect scattered.covariance(piece, piece) is some(variance)
        and is_close(variance, carried + count * p * (1.0 - p))
    }
  }
}

test "flat Poisson counts stay Poisson and independent, however they're rebinned" (seed: u32) {
  var rng = random.new(seed)
  var call = random_call(edit rng, random_mapping(edit rng), :flat)
  call.errors = Uncertainty.poisson(call.counts)
  scattered = call.scattered()
  for bin, fair in call.fair() {
    count = fair else continue
    expect scattered.error(bin) is some(error) and error.is_near(count.sqrt(), 1e-12 * error)
  }

  expect scattered.correlations().is_empty()
}

test "the scatter changes nothing but the errors, and makes none smaller" (seed: u32) {
  var rng = random.new(seed)
  call = random_call(edit rng, random_mapping(edit rng), each(Slope.all))
  plain = call.run(scatter: false)
  expect Rebinned { ..call.run(scatter: true), uncertainty: plain.uncertainty } == plain
  for bin, error in call.scattered().errors() {
    expect (error is none) == (plain.values[bin] is none)
    expect (error else 0.0) >= (plain.uncertainty?.error(bin) else 0.0)
  }
}

test "unchanged edges bring no scatter" (seed: u32) {
  var rng = random.new(seed)
  axes = rough_mapping(edit rng).old_axes
  call = random_call(edit rng, Mapping(axes, axes), each(Slope.all))
  expected = call.errors?.errors() else call.counts.map(count => count.map(_ => 0.0))
  expect call.scattered().errors() == expected and call.scattered().correlations().is_empty()
}

test "counts that are split twice with their scatter rejoin with their old errors" (seed: u32) {
  var rng = random.new(seed)
  axes = rough_mapping(edit rng).old_axes.first_items(2)
  finer = axes.map(axis => split_bins(axis, edit rng))
  finest = finer.map(axis => split_bins(axis, edit rng))
  weights = if rng.chance(0.3) { some(weights_for(edit rng, axes, finest, 20)) } else { none }
  first = random_call(edit rng, Mapping(axes, finer, weights), each(Slope.all))

  var last = first.run(scatter: true)
  for mapping in [Mapping(finer, finest, weights), Mapping(finest, axes, weights)] {
    last = rebin.counts(mapping, last.values, first.options, last.uncertainty, scatter: true)
  }

  expect last.values == first.counts
  for bin, count in first.counts {
    if count is none { continue }
    expect last.uncertainty?.error(bin) is some(error)
      and is_close(error, first.errors?.error(bin) else 0.0)
  }
}
