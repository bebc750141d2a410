// What the edges alone say about two grids. Claims are written in these terms, and no code uses
// them.
import ./axis { Axis }

// Returns the lower of two of an axis's edges.
pub spec fn low(axis: Axis, first: Int, last: Int) -> F64 {
  require 0 <= first <= last < axis.edges.size

  min(axis.edges[first], axis.edges[last])
}

pub spec fn high(axis: Axis, first: Int, last: Int) -> F64 {
  require 0 <= first <= last < axis.edges.size

  max(axis.edges[first], axis.edges[last])
}

// An old edge and a new one are nearer than a billionth of each bin that ends at either. Neither
// axis wraps.
pub spec fn count_as_one(from: Axis, old_edge: Int, to: Axis, new_edge: Int) -> Bool {
  require 0 <= old_edge < from.edges.size, 0 <= new_edge < to.edges.size

  length = (to.edges[new_edge] - from.edges[old_edge]).abs() * 1e9
  has_wider_bins(from, old_edge, length) and has_wider_bins(to, new_edge, length)
}

spec fn has_wider_bins(axis: Axis, edge: Int, length: F64) -> Bool {
  require 0 <= edge < axis.edges.size

  (edge == 0 or length < (axis.edges[edge - 1] - axis.edges[edge]).abs())
    and (edge == axis.bin_count() or length < (axis.edges[edge + 1] - axis.edges[edge]).abs())
}

pub spec fn match_in_order(from: Axis, to: Axis) -> Bool {
  from.edges.size == to.edges.size
    and from.direction() == to.direction()
    and every edge in 0..to.edges.size { count_as_one(from, edge, to, edge) }
}

// A new edge is on an old one that it's the same as, or if there's none, where it was given.
pub spec fn is_place_of(from: Axis, to: Axis, edge: Int, place: F64) -> Bool {
  require 0 <= edge < to.edges.size

  (any old_edge, old_place in from.edges {
    count_as_one(from, old_edge, to, edge) and place == old_place
  })
    or place == to.edges[edge]
      and every old_edge in 0..from.edges.size { not count_as_one(from, old_edge, to, edge) }
}

// Part of an old bin lies in the target, which is a new bin, or none for what's outside the new
// edges. Touching isn't enough. On an axis that wraps, this allows any target.
pub spec fn reaches_along(from: Axis, bin: Int, to: Axis, target: Int?) -> Bool {
  if not (0 <= bin < from.bin_count()) { return false }

  (start, end) = (low(from, bin, bin + 1), high(from, bin, bin + 1))
  wraps = to.period is not none
  if target is some(at) {
    0 <= at < to.bin_count()
      and (wraps or start < high(to, at, at + 1) and low(to, at, at + 1) < end)
  } else {
    wraps or start < low(to, 0, to.bin_count()) or high(to, 0, to.bin_count()) < end
  }
}

// All of an old bin lies in the target. On an axis that wraps, this too allows any target.
pub spec fn lies_within(from: Axis, bin: Int, to: Axis, target: Int?) -> Bool {
  if not (0 <= bin < from.bin_count()) { return false }
  if to.period is not none { return true }

  (start, end) = (low(from, bin, bin + 1), high(from, bin, bin + 1))
  if target is some(at) {
    0 <= at < to.bin_count() and low(to, at, at + 1) <= start and end <= high(to, at, at + 1)
  } else {
    end <= low(to, 0, to.bin_count()) or high(to, 0, to.bin_count()) <= start
  }
}

// Returns how many bins the axes from `first` on make.
pub spec fn bins_from(axes: [Axis], first: Int) -> Int {
  decreases axes.size - first
  claim result >= 1

  if 0 <= first < axes.size { axes[first].bin_count() * bins_from(axes, first + 1) } else { 1 }
}

// An old bin reaches a new one if it does along every axis, and the outside if it does along any.
// The grids are those of the first `count` axes, and their bins are numbered row by row.
pub spec fn reaches(from: [Axis], bin: Int, to: [Axis], target: Int?, count: Int) -> Bool {
  if not (0 < count <= min(from.size, to.size)) { return target == 0 }

  (old_axis, new_axis) = (from[count - 1], to[count - 1])
  (outer, here) = (bin / old_axis.bin_count(), bin % old_axis.bin_count())
  if target is some(at) {
    reaches_along(old_axis, here, new_axis, at % new_axis.bin_count())
      and reaches(from, outer, to, at / new_axis.bin_count(), count - 1)
  } else {
    reaches_along(old_axis, here, new_axis, none) or reaches(from, outer, to, none, count - 1)
  }
}

// Returns the share of a new bin's width that lies between an old axis's ends. Neither axis wraps.
pub spec fn share_along(from: Axis, to: Axis, bin: Int) -> F64 {
  require 0 <= bin < to.bin_count()

  share_of(
    low(to, bin, bin + 1),
    high(to, bin, bin + 1),
    low(from, 0, from.bin_count()),
    high(from, 0, from.bin_count()),
  )
}

// Returns the share of the line from `start` to `end` that lies between `first` and `last`.
// That's 1 only if all of it does.
pub spec fn share_of(start: F64, end: F64, first: F64, last: F64) -> F64 {
  if first <= start and end <= last { return 1.0 }
  if end <= first or last <= start { return 0.0 }
  min((min(end, last) - max(start, first)) / (end - start), 0.9999999999999999)
}

// The same for a new bin of a whole grid: the product of its shares along the axes from `first` on.
pub spec fn share_within(from: [Axis], to: [Axis], bin: Int, first: Int) -> F64 {
  decreases to.size - first

  if not (0 <= first < min(from.size, to.size) and bin >= 0) { return 1.0 }
  here = bin / bins_from(to, first + 1) % to[first].bin_count()
  share_within(from, to, bin, first + 1) * share_along(from[first], to[first], here)
}
