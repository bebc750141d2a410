// Random grids and values for the tests in this folder.
import random { Rng }
import rebin { Axis, Kind, Mapping, Weights }
import ./grids { axis_of }

// One dimension of a pair of grids. Its edges are whole numbers, so that the model can count.
pub data Dimension { from: List<Int>, to: List<Int>, period: Int? }

pub fn random_dimensions(edit rng: Rng) -> List<Dimension> {
  List.filled_by(1 + rng.below(3), _ => {
    period = if rng.chance(0.4) { some(12) } else { none }
    Dimension { from: whole_edges(edit rng, period), to: whole_edges(edit rng, period), period }
  })
}

// Returns one dimension that's split many ways, among one or two whose bins are joined.
pub fn joined_and_split(edit rng: Rng) -> List<Dimension> {
  var dimensions = List.filled_by(2 + rng.below(2), at => {
    period = if rng.chance(0.4) { some(12) } else { none }
    fine = some_edges(edit rng, period, 9 + rng.below(3))
    coarse = some_edges(edit rng, period, 2)
    if at == 0 {
      Dimension { from: coarse, to: fine, period }
    } else {
      Dimension { from: fine, to: coarse, period }
    }
  })

  rng.shuffle(edit dimensions)
  dimensions
}

fn whole_edges(edit rng: Rng, period: Int?) -> List<Int> {
  some_edges(edit rng, period, 2 + rng.below(4))
}

// Returns `count` edges that lie inside a length of 12, and half the time its two ends as well.
fn some_edges(edit rng: Rng, period: Int?, count: Size) -> List<Int> {
  var edges = rng.sample(List.filled_by(11, i => i + 1), count)
  if rng.chance(0.5) { edges += [0, 12] }
  edges.sort()
  if rng.chance(0.3) { edges.reverse() }
  shift = if period is none { 0 } else { rng.below(80) - 40 }
  edges.map(edge => edge + shift)
}

// Multiplies every edge by `unit`. A unit such as 0.1 brings in rounding errors.
pub fn mapping_of(dimensions: [Dimension], unit: F64 = 1.0) -> Mapping {
  Mapping(
    dimensions.map(dimension => scaled_axis(dimension.from, dimension.period, unit)),
    dimensions.map(dimension => scaled_axis(dimension.to, dimension.period, unit)),
  )
}

fn scaled_axis(edges: [Int], period: Int?, unit: F64) -> Axis {
  axis_of(edges.map(edge => F64(edge) * unit), period.map(length => F64(length) * unit))
}

// Returns grids with uneven edges of any scale, which seldom line up.
pub fn rough_mapping(edit rng: Rng) -> Mapping {
  var from = List<Axis>(), to = List<Axis>()
  for _ in 0..1 + rng.below(3) {
    scale = (rng.float() * 40.0 - 20.0).exp()
    wraps = rng.chance(0.4)
    from.push(rough_axis(edit rng, scale, wraps))
    to.push(rough_axis(edit rng, scale, wraps))
  }

  Mapping(from, to)
}

fn rough_axis(edit rng: Rng, scale: F64, wraps: Bool) -> Axis {
  var edges = List.filled_by(2 + rng.below(5), _ => rng.float().powi(2))
  if rng.chance(0.5) { edges += [0.0, 1.0] }
  edges.sort_by(edge => edge)
  if rng.chance(0.3) { edges.reverse() }
  shift = if wraps { rng.float() * 6.0 - 3.0 } else { 0.0 }
  axis_of(edges.map(edge => (edge + shift) * scale), if wraps { some(scale) } else { none })
}

// Adds an edge inside each bin.
pub fn split_bins(axis: Axis, edit rng: Rng) -> Axis {
  var edges: List<F64> = [axis.edges[0]]
  for bin in 0..axis.bin_count() {
    (a, b) = (axis.edges[bin], axis.edges[bin + 1])
    edges += [a + (b - a) * (0.1 + 0.8 * rng.float()), b]
  }

  axis_of(edges, axis.period)
}

// Returns values from `low` to `low + 100`, many of them at `low`. Some lists have missing ones.
pub fn random_values(edit rng: Rng, count: Size, low: F64) -> List<F64?> {
  gaps = if rng.chance(0.5) { 0.15 } else { 0.0 }
  List.filled_by(count, _ => {
    if rng.chance(gaps) { return none }
    some(if rng.chance(0.25) { low } else { low + 100.0 * rng.float() })
  })
}

pub fn random_kind(edit rng: Rng) -> Kind {
  if rng.chance(0.5) { :amounts } else { :averages }
}

pub fn total(values: [F64?]) -> F64 { values.filter_map(value => value).sum() }

pub fn is_close(a: F64, b: F64) -> Bool { a.is_near(b, 1e-9 * max(1.0, b.abs())) }

// Returns counts below `limit`, many of them 0. Some lists have missing ones.
pub fn random_counts(edit rng: Rng, count: Size, limit: Int) -> List<Int?> {
  random_values(edit rng, count, 0.0)
    .map(value => value.map(x => if x == 0.0 { 0 } else { rng.below(limit) }))
}

// Returns small whole weights. In some lists none is 0, and in some nearly all are.
pub fn random_weights(edit rng: Rng, count: Size) -> List<F64> {
  empty = rng.choice([0.0, 0.5, 0.9]) else panic("there are some")
  List.filled_by(count, _ => if rng.chance(empty) { 0.0 } else { F64(1 + rng.below(4)) })
}

pub fn with_weights(edit rng: Rng, mapping: Mapping, spread: Int = 0) -> Mapping {
  (from, to) = (mapping.old_axes, mapping.new_axes)
  Mapping(from, to, weights_for(edit rng, from, to, spread))
}

// Returns weights on an uneven grid of their own. Each is multiplied by a power of 2, up to
// `spread` either way.
pub fn weights_for(edit rng: Rng, from: [Axis], to: [Axis], spread: Int) -> Weights {
  axes = List.filled_by(from.size, axis => spanning_axis(edit rng, from[axis], to[axis]))
  weights = random_weights(edit rng, Mapping(axes, axes).old_bin_count)
    .map(weight => weight.ldexp(rng.below(2 * spread + 1) - spread))
  Weights(axes, weights)
}

fn spanning_axis(edit rng: Rng, from: Axis, to: Axis) -> Axis {
  places = if from.period is some(period) {
    start = if rng.chance(0.5) { from.edges[0] } else { to.edges[0] }
    List.filled_by(8, at => start + period * (F64(at) / 7.0))
  } else {
    var both = (from.edges + to.edges).sorted_by(edge => edge)
    both.dedup()
    List.filled_by(
      2 * both.size - 1,
      at => both[at / 2] + (both[(at + 1) / 2] - both[at / 2]) / 3.0,
    )
  }

  last = places.size - 1
  inner = rng.sample(places[1..last], min(rng.below(6), last - 1)).sorted_by(edge => edge)
  var edges = [places[0]] + inner + [places[last]]
  if rng.chance(0.3) { edges.reverse() }
  axis_of(edges, from.period)
}
