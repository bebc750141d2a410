// Edges and values from all over a float's range, where widths and products overflow or underflow.
import random { Rng }
import rebin { Axis, Mapping, Options, Slope, Uncertainty }

fn wild_number(edit rng: Rng) -> F64 {
  exponent =
    rng.choice([-1060, -1000, -500, -30, 0, 1, 2, 30, 500, 1000, 1021]) else panic("there are some")
  (1.0 + rng.float()).ldexp(exponent) * if rng.chance(0.3) { -1.0 } else { 1.0 }
}

fn wild_axis(edit rng: Rng) -> Axis {
  var edges = List.filled_by(2 + rng.below(5), _ => wild_number(edit rng)).sorted_by(edge => edge)
  edges.dedup()
  Axis(edges + [5e307])
}

fn wild_mapping(edit rng: Rng) -> Mapping {
  from = List.filled_by(1 + rng.below(3), _ => wild_axis(edit rng))
  Mapping(from, from.map(_ => wild_axis(edit rng)))
}

fn each_option() -> Options { Options { required_coverage: 0.0, slope: each(Slope.all) } }

test "counts are conserved on any edges" (seed: u32) {
  var rng = random.new(seed)
  mapping = wild_mapping(edit rng)
  counts: List<Int?> = List.filled_by(mapping.old_bin_count, _ => rng.below(1 << rng.below(50)))
  rebinned = rebin.counts(mapping, counts, each_option())
  total = rebinned.values.sum(count => count else 0) + rebinned.outside + rebinned.withheld
  expect total == counts.sum(count => count else 0)
}

test "amounts are conserved on any edges" (seed: u32) {
  var rng = random.new(seed)
  mapping = wild_mapping(edit rng)
  values: List<F64?> =
    List.filled_by(mapping.old_bin_count, _ => wild_number(edit rng).abs().sqrt())
  rebinned = rebin.amounts(mapping, values, each_option())
  total = rebinned.values.sum(value => value else 0.0) + rebinned.outside + rebinned.withheld
  expect (total / values.sum(value => value else 0.0)).is_near(1.0, 1e-12)
}

test "averages with errors stay in range on any edges, or are refused as too large" (seed: u32) {
  var rng = random.new(seed)
  mapping = wild_mapping(edit rng)
  values: List<F64?> = List.filled_by(mapping.old_bin_count, _ => 1.0 + rng.float())
  errors = Uncertainty.independent(values)
  rebinned = rebin.averages(mapping, values, each_option(), errors) catch :too_large { return }
  expect rebinned.values.all(value => 1.0 <= (value else 1.0) <= 2.0)
}

test "a bin whose overlaps are too small for a float is missing, and isn't given a 0" {
  unit = Axis([0, 1])
  mapping = Mapping([Axis([0, 1e-162, 2e-162]), Axis([0, 2e-162])], [unit, unit])
  value = each(some(5.0), none)
  expect rebin.averages(mapping, [value, value], each_option()).values == [none]
}

test "a bin that ends at the largest float still gets what overlaps it" {
  mapping = Mapping([Axis([85, 86])], [Axis([85, F64.max_value()])])
  expect rebin.averages(mapping, [5], each_option()).values == [5]
}
