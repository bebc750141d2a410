// Edges and values from all over a float's range, where widths and products overflow or underflow.
import random { Rng }
import rebin { Axis, Mapping, Options, Rebinned, Uncertainty, Weights }
import ./calls { any_coverage, each_slope, errors_of }
import ./cases { with_weights }
import ./grids { as_floats }

fn wild_number(edit rng: Rng) -> F64 {
  exponent =
    rng.choice([-1060, -1000, -500, -30, 0, 1, 2, 30, 500, 1000, 1021]) else panic("there are some")
  (1.0 + rng.float()).ldexp(exponent) * if rng.chance(0.3) { -1.0 } else { 1.0 }
}

fn wild_axis(edit rng: Rng) -> Axis {
  var edges = List.filled_by(2 + rng.below(5), _ => wild_number(edit rng)).sorted_by(edge => edge)
  edges.dedup()
  Axis(edges + [5e307])
}

fn wild_mapping(edit rng: Rng) -> Mapping {
  from = List.filled_by(1 + rng.below(3), _ => wild_axis(edit rng))
  Mapping(from, from.map(_ => wild_axis(edit rng)))
}

test "counts are conserved on any edges" (seed: u32) {
  var rng = random.new(seed)
  mapping = wild_mapping(edit rng)
  counts: List<Int?> = List.filled_by(mapping.old_bin_count, _ => rng.below(1 << rng.below(50)))
  rebinned = rebin.counts(mapping, counts, each_slope(0.0))
  total = rebinned.values.sum(count => count else 0) + rebinned.outside + rebinned.withheld
  expect total == counts.sum(count => count else 0)
}

test "amounts are conserved on any edges" (seed: u32) {
  var rng = random.new(seed)
  mapping = wild_mapping(edit rng)
  values: List<F64?> =
    List.filled_by(mapping.old_bin_count, _ => wild_number(edit rng).abs().sqrt())
  rebinned = rebin.amounts(mapping, values, each_slope(0.0))
  total = rebinned.values.sum(value => value else 0.0) + rebinned.outside + rebinned.withheld
  expect (total / values.sum(value => value else 0.0)).is_near(1.0, 1e-12)
}

test "averages with errors stay in range on any edges, or are refused as too large" (seed: u32) {
  var rng = random.new(seed)
  mapping = wild_mapping(edit rng)
  values: List<F64?> = List.filled_by(mapping.old_bin_count, _ => 1.0 + rng.float())
  errors = Uncertainty.independent(values)
  rebinned = rebin.averages(mapping, values, each_slope(0.0), errors) catch :too_large { return }
  expect rebinned.values.all(value => 1.0 <= (value else 1.0) <= 2.0)
}

test "a bin whose overlaps are too small for a float is missing, and isn't given a 0" {
  unit = Axis([0, 1])
  mapping = Mapping([Axis([0, 1e-162, 2e-162]), Axis([0, 2e-162])], [unit, unit])
  value = each(some(5.0), none)
  expect rebin.averages(mapping, [value, value], each_slope(0.0)).values == [none]
}

test "a bin that ends at the largest float still gets what overlaps it" {
  mapping = Mapping([Axis([85, 86])], [Axis([85, F64.max_value()])])
  expect rebin.averages(mapping, [5], each_slope(0.0)).values == [5]
}

// Returns edges that lie up to 10^12 periods from 0, where moving them by whole periods rounds.
fn far_axis(edit rng: Rng, period: F64, is_closed: Bool) -> Axis {
  start = (rng.float() - 0.5) * 10.0.powi(rng.below(13))
  var turns = List.filled_by(3, at => (F64(at) + 0.2 + 0.6 * rng.float()) / 3.0)
  if is_closed { turns = [0.0] + turns + [1.0] }
  if rng.chance(0.3) { turns.reverse() }

  // A whole number of periods apart, the first and last edges span exactly one.
  origin = if is_closed { start.round() } else { start }
  Axis.wrapping(turns.map(turn => (origin + turn) * period), period)
}

fn far_mapping(edit rng: Rng) -> Mapping {
  period = 360.0.ldexp(rng.below(1800) - 900)
  (from_closed, to_closed) = (rng.chance(0.5), rng.chance(0.5))
  Mapping([far_axis(edit rng, period, from_closed)], [far_axis(edit rng, period, to_closed)])
}

test "a full circle takes everything and covers everything, however far its edges are from 0" (
  seed: u32,
) {
  var rng = random.new(seed)
  mapping = far_mapping(edit rng)
  counts: List<Int?> = List.filled_by(mapping.old_bin_count, _ => rng.below(1 << 30))
  rebinned = rebin.counts(mapping, counts, each_slope(0.0))
  if mapping.new_axes[0].is_closed { expect rebinned.outside == 0 }
  if mapping.old_axes[0].is_closed { expect rebinned.coverage.all(share => share == 1) }
}

// The proof that counts add up holds whatever the floats give, so it wouldn't notice a bad share.
test "counts are near their fair shares on any edges" (seed: u32) {
  var rng = random.new(seed)
  mapping = if each(true, false) { wild_mapping(edit rng) } else { far_mapping(edit rng) }
  counts: List<Int?> = List.filled_by(mapping.old_bin_count, _ => rng.below(1 << rng.below(32)))
  options = each_slope(0.0)
  rounded = rebin.counts(mapping, counts, options)
  fair = rebin.amounts(mapping, as_floats(counts), options)
  expect (F64(rounded.outside) - fair.outside).abs() < 1.0
  expect (F64(rounded.withheld) - fair.withheld).abs() < 1.0
  for bin, count in rounded.values {
    expect (F64(count else 0) - (fair.values[bin] else 0.0)).abs() < 1.0
  }
}

test "joining old bins gives the same counts, however many turns away the new edges are" (
  seed: u32,
) {
  var rng = random.new(seed)

  // Every edge is a whole number below 2^53, so nothing here is rounded.
  (period, direction) = (4096.0, each(1.0, -1.0))
  clusters = List.filled_by(4, at => List.filled_by(5, i => direction * F64(1000 * at + i)))
  from = Axis.wrapping(clusters.flat_map(edges => edges), period)
  var kept = clusters.map(edges => edges[rng.below(edges.size)])
  if rng.chance(0.3) { kept.reverse() }
  shift = period.ldexp(rng.below(41)) * each(1.0, -1.0)

  near = Mapping([from], [Axis.wrapping(kept, period)])
  far = Mapping([from], [Axis.wrapping(kept.map(edge => edge + shift), period)])
  counts: List<Int?> = List.filled_by(from.bin_count(), _ => rng.below(1000))
  expect rebin.counts(far, counts).values == rebin.counts(near, counts).values
}

test "a small average keeps its error and its total in a bin that ends at the largest float" {
  mapping = Mapping([Axis([85, 86])], [Axis([85, F64.max_value()])])
  kept = rebin.averages(mapping, [5e-18], each_slope(0.0), Uncertainty.independent([1e-19]))
  expect kept.uncertainty?.errors() == [1e-19]
  expect rebin.averages(mapping, [5e-18]).withheld.is_near(5e-18, 1e-30)
}

fn numbers_of(rebinned: Rebinned<F64>) -> List<F64> {
  errors = errors_of(rebinned)
  (rebinned.values + errors.errors()).filter_map(x => x) + [rebinned.outside, rebinned.withheld]
}

test "the unit of averages doesn't matter, on any edges" (seed: u32) {
  var rng = random.new(seed)
  mapping = Mapping([wild_axis(edit rng)], [wild_axis(edit rng)])
  values: List<F64?> = List.filled_by(mapping.old_bin_count, _ => if rng.chance(0.4) {
    none
  } else {
    some(rng.float())
  })

  options = each_slope(each(0.0, 1.0))
  unit = 1.0.ldexp(-rng.below(900))
  scaled = values.map(value => value.map(x => x * unit))

  plain = numbers_of(rebin.averages(mapping, values, options, Uncertainty.independent(values)))
  small = numbers_of(rebin.averages(mapping, scaled, options, Uncertainty.independent(scaled)))
  for at, number in plain {
    expect small[at].is_near(number * unit, 1e-9 * number * unit + F64.smallest_normal())
  }
}

test "a tiny share of a vast bin is withheld in full, whatever its other widths are" {
  width = each(10.0, 1e-20)
  other = Axis([0, width])
  mapping = Mapping([Axis([85, 86]), other], [Axis([85, F64.max_value()]), other])
  expect rebin.averages(mapping, [5]).withheld.is_near(5.0 * width, 1e-9 * width)
}

test "counts are near their fair shares with any weights, on any edges" (seed: u32) {
  var rng = random.new(seed)
  mapping = with_weights(edit rng, wild_mapping(edit rng), spread: each(0, 1000))
  counts: List<Int?> = List.filled_by(mapping.old_bin_count, _ => rng.below(1 << rng.below(32)))
  rounded = rebin.counts(mapping, counts, any_coverage, Uncertainty.poisson(counts))
  fair = rebin.amounts(mapping, as_floats(counts), any_coverage)
  expect (F64(rounded.outside) - fair.outside).abs() < 1.0
  expect (F64(rounded.withheld) - fair.withheld).abs() < 1.0
  for bin, count in rounded.values {
    expect (F64(count else 0) - (fair.values[bin] else 0.0)).abs() < 1.0
  }
}

test "averages with errors stay in range with any weights, on any edges" (seed: u32) {
  var rng = random.new(seed)
  mapping = with_weights(edit rng, wild_mapping(edit rng), spread: each(0, 1000))
  values = List.filled_by(mapping.old_bin_count, _ => if rng.chance(0.2) {
    none
  } else {
    some(1.0 + rng.float())
  })

  rebinned = rebin.averages(mapping, values, any_coverage, Uncertainty.independent(values))
  expect rebinned.values.all(value => 1.0 <= (value else 1.0) <= 2.0)
}

test "even weights act as widths do, however many turns apart the three grids are" (seed: u32) {
  var rng = random.new(seed)
  plain = far_mapping(edit rng)
  period = plain.old_axes[0].period else panic("it wraps")
  axis = far_axis(edit rng, period, is_closed: true)
  widths = List.filled_by(axis.bin_count(), bin => (axis.edges[bin + 1] - axis.edges[bin]).abs())
  weighted = Mapping(plain.old_axes, plain.new_axes, Weights([axis], widths))

  // An edge is only as exact as the farthest of them, and no bin is under a fifteenth of a turn.
  turns = (plain.old_axes + plain.new_axes + [axis]).sum(each => each.edges[0].abs() / period + 1.0)
  tolerance = 15.0 * 8.0 * turns * F64.epsilon()
  for bin in 0..plain.old_bin_count {
    expected = plain.overlaps(bin)
    for at, overlap in weighted.overlaps(bin) {
      expect overlap.share_of_old.is_near(expected[at].share_of_old, tolerance)
      expect overlap.share_of_new.is_near(expected[at].share_of_new, tolerance)
    }
  }
}

test "flat Poisson counts with their scatter have the root of their fair count, on any edges" (
  seed: u32,
) {
  var rng = random.new(seed)
  grids = if rng.chance(0.7) { wild_mapping(edit rng) } else { far_mapping(edit rng) }
  mapping = if rng.chance(0.5) { with_weights(edit rng, grids, spread: 1000) } else { grids }
  counts: List<Int?> = List.filled_by(mapping.old_bin_count, _ => rng.below(1 << rng.below(55)))
  split = rebin.counts(mapping, counts, any_coverage, Uncertainty.poisson(counts), scatter: true)
  fair = rebin.amounts(mapping, as_floats(counts), any_coverage)
  for bin, value in fair.values {
    count = value else continue
    expect split.uncertainty?.error(bin) is some(error)
      and (error * error).is_near(count, 1e-12 * count + F64.smallest_normal())
  }
}

test "with a slope, an exact count's scatter is no more than a Poisson one's, on any edges" (
  seed: u32,
) {
  var rng = random.new(seed)
  mapping = wild_mapping(edit rng)
  counts: List<Int?> = List.filled_by(mapping.old_bin_count, _ => rng.below(1 << rng.below(55)))
  options = Options { required_coverage: 0.0, slope: :limited }
  split = rebin.counts(mapping, counts, options, scatter: true)
  fair = rebin.amounts(mapping, as_floats(counts), options)
  for bin, value in fair.values {
    count = value else continue
    expect split.uncertainty?.error(bin) is some(error)
      and error * error <= (1.0 + 1e-12) * count + F64.smallest_normal()
  }
}
