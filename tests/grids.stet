// Axes, mappings and values that the tests share with the scripts in test/. A script can't import a
// .tests file, so this is a plain module, which the package itself doesn't use.
import rebin { Axis, Mapping, Weights }

// The axis wraps if it has a period.
pub fn axis_of(edges: [F64], period: F64?) -> Axis {
  if period is some(length) { Axis.wrapping(edges, length) } else { Axis(edges) }
}

pub fn hours(edges: [F64]) -> Axis { Axis.wrapping(edges, 24) }

// Returns equal bins from `start` to `end`.
pub fn even_axis(start: F64, end: F64, bins: Size, period: F64? = none) -> Axis {
  axis_of(List.filled_by(bins, at => start + (end - start) * F64(at) / F64(bins)) + [end], period)
}

// Returns equal bins between the same two ends.
pub fn evened(axis: Axis, bins: Size) -> Axis {
  even_axis(axis.edges[0], axis.edges[axis.bin_count()], bins, axis.period)
}

// Returns the bins between 0, 1, 2 and so on.
pub fn unit_bins(bins: Size) -> Axis { even_axis(0, F64(bins), bins) }

// Returns a grid that runs from 0 to 1 along each axis, in that many equal bins.
pub fn unit_cube(bins: [Int]) -> List<Axis> { bins.map(count => even_axis(0, 1, count)) }

// Makes a mapping in one dimension.
pub fn line(from: [F64], to: [F64], weights: Weights? = none, period: F64? = none) -> Mapping {
  Mapping([axis_of(from, period)], [axis_of(to, period)], weights)
}

pub fn as_floats(counts: [Int?]) -> List<F64?> { counts.map(count => count.map(n => F64(n))) }
