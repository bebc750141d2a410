// The rules in NOTES.md, on uneven grids.
import random
import rebin { Axis, Mapping, Options, Slope, Uncertainty }
import ./calls { each_option, errors_of, rebin_as }
import ./cases {
  is_close, random_counts, random_kind, random_values, rough_mapping, split_bins, total,
  weights_for, with_weights,
}
import ./grids { as_floats }

fn volumes(axes: [Axis]) -> List<F64> {
  var products: List<F64> = [1.0]
  for axis in axes {
    widths = List.filled_by(axis.bin_count(), i => (axis.edges[i + 1] - axis.edges[i]).abs())
    products = products.flat_map(outer => widths.map(width => outer * width))
  }

  products
}

test "amounts keep their total" (seed: u32) {
  var rng = random.new(seed)
  mapping = rough_mapping(edit rng)
  values = random_values(edit rng, mapping.old_bin_count, -30.0)
  rebinned = rebin.amounts(mapping, values, each_option())
  expect is_close(total(rebinned.values) + rebinned.outside + rebinned.withheld, total(values))
}

test "averages keep their total over the volume, and stay within the old range" (seed: u32) {
  var rng = random.new(seed)
  mapping = rough_mapping(edit rng)
  values = random_values(edit rng, mapping.old_bin_count, -30.0)
  rebinned = rebin.averages(mapping, values, each_option())
  (old_volumes, new_volumes) = (volumes(mapping.old_axes), volumes(mapping.new_axes))

  var change = rebinned.outside + rebinned.withheld
  for bin, value in values { change -= (value else 0.0) * old_volumes[bin] }
  for bin, value in rebinned.values {
    mean = value else continue
    change += mean * rebinned.coverage[bin] * new_volumes[bin]
    expect values.any(other => other is some(low) and low <= mean)
    expect values.any(other => other is some(high) and high >= mean)
  }

  expect is_close(change / old_volumes.sum(), 0.0)
}

test "identical edges return identical values" (seed: u32) {
  var rng = random.new(seed)
  axes = rough_mapping(edit rng).old_axes
  mapping = Mapping(axes, axes)
  scale = each(1.0, 1e306, 1e-320)
  values =
    random_values(edit rng, mapping.old_bin_count, -30.0).map(value => value.map(x => x * scale))
  options = each_option()
  for rebinned in [
    rebin.amounts(mapping, values, options),
    rebin.averages(mapping, values, options),
  ] {
    expect rebinned.values == values and rebinned.outside == 0 and rebinned.withheld == 0
  }
}

test "nonnegative values stay nonnegative" (seed: u32) {
  var rng = random.new(seed)
  mapping = rough_mapping(edit rng)
  values = random_values(edit rng, mapping.old_bin_count, 0.0)
  options = each_option()
  for rebinned in [
    rebin.amounts(mapping, values, options),
    rebin.averages(mapping, values, options),
  ] {
    expect rebinned.values.all(value => (value else 0.0) >= 0.0)
    expect rebinned.outside >= 0.0 and rebinned.withheld >= 0.0
  }
}

fn count_total(counts: [Int?]) -> Int { counts.sum(count => count else 0) }

test "counts keep their total exactly, and stay nonnegative" (seed: u32) {
  var rng = random.new(seed)
  mapping = rough_mapping(edit rng)
  limit = each(3, Int.max_value() / mapping.old_bin_count)
  counts = random_counts(edit rng, mapping.old_bin_count, limit)
  rebinned = rebin.counts(mapping, counts, each_option())
  expect count_total(rebinned.values) + rebinned.outside + rebinned.withheld == count_total(counts)
  expect rebinned.values.all(count => (count else 0) >= 0)
  expect rebinned.outside >= 0 and rebinned.withheld >= 0
}

test "each new count is within 1 of its fair share" (seed: u32) {
  var rng = random.new(seed)
  mapping = rough_mapping(edit rng)
  counts = random_counts(edit rng, mapping.old_bin_count, each(2, 1000))
  options = each_option()
  rounded = rebin.counts(mapping, counts, options)
  fair = rebin.amounts(mapping, as_floats(counts), options)
  expect rounded.coverage == fair.coverage
  expect (F64(rounded.outside) - fair.outside).abs() < 1.0
  for bin, amount in fair.values {
    if amount is some(share) {
      expect rounded.values[bin] is some(count) and (F64(count) - share).abs() < 1.0
    } else {
      expect rounded.values[bin] is none
    }
  }
}

test "identical edges return identical counts, and so does splitting and rejoining" (seed: u32) {
  var rng = random.new(seed)
  axes = rough_mapping(edit rng).old_axes
  same = Mapping(axes, axes)
  counts =
    random_counts(edit rng, same.old_bin_count, each(3, Int.max_value() / same.old_bin_count))
  options = each_option()
  expect rebin.counts(same, counts, options).values == counts

  finer = axes.map(axis => split_bins(axis, edit rng))
  split = rebin.counts(Mapping(axes, finer), counts, options)
  expect rebin.counts(Mapping(finer, axes), split.values, options).values == counts
}

test "splitting bins and rejoining them gives each its old error back" (seed: u32) {
  var rng = random.new(seed)
  axes = rough_mapping(edit rng).old_axes
  finer = axes.map(axis => split_bins(axis, edit rng))
  (apart, together) = (Mapping(axes, finer), Mapping(finer, axes))
  values = random_values(edit rng, apart.old_bin_count, -30.0)
  errors = values.map(value => value.map(_ => rng.float()))
  options = Options { slope: each(Slope.all) }

  kind = random_kind(edit rng)
  split = rebin_as(kind, apart, values, options, Uncertainty.independent(errors))
  rejoined = rebin_as(kind, together, split.values, options, split.uncertainty)

  carried = errors_of(rejoined)
  for bin, error in carried.errors() {
    expect (error is none) == (values[bin] is none)
    expect is_close(error else 0.0, errors[bin] else 0.0)
  }
}

test "with weights, totals and signs are kept, and averages stay within the old range" (seed: u32) {
  var rng = random.new(seed)
  mapping = with_weights(edit rng, rough_mapping(edit rng), spread: each(0, 1000))
  values = random_values(edit rng, mapping.old_bin_count, 0.0)
  options = Options { required_coverage: rng.float() }
  amounts = rebin.amounts(mapping, values, options)
  expect is_close(total(amounts.values) + amounts.outside + amounts.withheld, total(values))
  expect amounts.values.all(value => (value else 0.0) >= 0.0)

  for mean in rebin.averages(mapping, values, options).values.filter_map(value => value) {
    expect values.any(other => other is some(low) and low <= mean)
    expect values.any(other => other is some(high) and high >= mean)
  }
}

test "with weights, the same edges give values and errors back, and so does rejoining" (seed: u32) {
  var rng = random.new(seed)
  axes = rough_mapping(edit rng).old_axes
  finer = axes.map(axis => split_bins(axis, edit rng))
  weights = weights_for(edit rng, axes, finer, spread: 20)
  (apart, together) = (Mapping(axes, finer, weights), Mapping(finer, axes, weights))
  same = Mapping(axes, axes, weights)
  values = random_values(edit rng, apart.old_bin_count, -30.0)
  errors = Uncertainty.independent(values.map(value => value.map(_ => rng.float())))

  kind = random_kind(edit rng)
  kept = rebin_as(kind, same, values, errors: errors)
  split = rebin_as(kind, apart, values, errors: errors)
  rejoined = rebin_as(kind, together, split.values, errors: split.uncertainty)

  expect kept.values == values and kept.uncertainty == errors
  for bin, value in rejoined.values {
    expect (value is none) == (values[bin] is none)
      and is_close(value else 0.0, values[bin] else 0.0)
    expect is_close(rejoined.uncertainty?.error(bin) else 0.0, errors.error(bin) else 0.0)
  }
}
