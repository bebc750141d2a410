// Whether a bin is fully covered depends on the order of the edges, and not on how wide it is.
import random { Rng }
import rebin { Axis, Mapping }
import ./cases { mapping_of, random_dimensions, random_values }

// Adds an open band, such as "85 and over", to each axis that doesn't wrap.
fn with_open_bands(axes: [Axis], end: F64) -> List<Axis> {
  axes.map(axis => {
    if axis.period is not none { return axis }
    far = end.abs()
    edges = if axis.edges[0] < axis.edges[1] { axis.edges + [far] } else { [far] + axis.edges }
    Axis(edges.map(edge => edge * end.sign()))
  })
}

// Moves each edge that doesn't wrap by a rounding error.
fn blurred(edit rng: Rng, axes: [Axis]) -> List<Axis> {
  axes.map(axis => {
    if axis.period is not none { return axis }
    Axis(axis.edges.map(edge => edge + 1e-13 * (rng.float() - 0.5) * max(edge.abs(), 1.0)))
  })
}

fn are_missing(from: [Axis], to: [Axis], values: [F64?]) -> List<Bool> {
  rebin.amounts(Mapping(from, to), values).values.map(value => value is none)
}

test "neither a far end nor rounded edges change which bins are missing" (seed: u32) {
  var rng = random.new(seed)
  grids = mapping_of(random_dimensions(edit rng))
  near = Mapping(with_open_bands(grids.old_axes, 13), with_open_bands(grids.new_axes, 13))
  values = random_values(edit rng, near.old_bin_count, 0.0)
  expected = are_missing(near.old_axes, near.new_axes, values)

  end = each(13.0, 1e12, -1e18, 1e300)
  (from, to) = (with_open_bands(grids.old_axes, end), with_open_bands(grids.new_axes, end))
  expect are_missing(from, to, values) == expected
  expect are_missing(blurred(edit rng, from), to, values) == expected
}

test "a year with no data is a hole in an open band" {
  inside = rebin.counts(Mapping([Axis([0, 85, 1e12])], [Axis([84, 1e12])]), [none, 20])
  expect inside.values == [none] and inside.withheld == 20

  beside = rebin.counts(Mapping([Axis([1, 85, 1e12])], [Axis([0, 1e12])]), [800, 20])
  expect beside.values == [none] and beside.withheld == 820
}

test "a gap is a hole once it's wider than a thousandth of the old bin that it's in or beside" {
  (gap, is_hole) = each((0.0999, false), (0.1001, true))
  (sign, is_reversed) = (each(1.0, -1.0), each(false, true))
  (start, first) = each<(F64, F64?)>((100.0 - gap, none), (-gap, 800.0))

  var edges: List<F64> = [0.0, 100.0 * sign, 1e12 * sign], values: List<F64?> = [first, 20]
  if is_reversed {
    edges.reverse()
    values.reverse()
  }

  expect are_missing([Axis(edges)], [Axis([start * sign, 1e12 * sign])], values) == [is_hole]
}
