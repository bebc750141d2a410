// How boundaries and stretches stand to the edges that they were made from.
part of cuts

spec fn is_below(target: Size?, bins: Int) -> Bool {
  target is none or target is some(bin) and bin < bins
}

// No two of these are at the same place, and no bin starts at the last.
spec fn are_apart(boundaries: [Boundary]) -> Bool {
  boundaries.size > 0
    and boundaries[boundaries.size - 1].next is none
    and (every boundary in boundaries { boundary.at.is_finite() })
    and every rank in 1..boundaries.size { boundaries[rank - 1].at < boundaries[rank].at }
}

spec fn are_boundaries_of(boundaries: [Boundary], axis: Axis, mirror: F64) -> Bool {
  last = axis.bin_count()
  rises = axis.direction() == mirror
  boundaries.size == last + 1 and every rank, boundary in boundaries {
    boundary.at == axis.edges[if rises { rank } else { last - rank }] * mirror
      and if rank == last {
        boundary.next is none
      } else {
        boundary.next is some(bin) and bin == if rises { rank } else { last - rank - 1 }
      }
  }
}

// A stretch with this start and target follows the first `count` boundaries.
spec fn starts_after(start: F64, target: Size?, boundaries: [Boundary], count: Int) -> Bool {
  if not (0 < count <= boundaries.size) { return start == -F64.infinity() and target is none }
  start == boundaries[count - 1].at and target == boundaries[count - 1].next
}

spec fn is_between(stretch: Stretch, boundaries: [Boundary], count: Int) -> Bool {
  starts_after(stretch.start, stretch.target, boundaries, count)
    and stretch.end
      == if 0 <= count < boundaries.size { boundaries[count].at } else { F64.infinity() }
}

spec fn are_rising(stretches: [Stretch]) -> Bool {
  every at in 1..stretches.size { stretches[at - 1].end < stretches[at].end }
}

// They leave no gap, from one end of the line to the other.
spec fn fill_line(stretches: [Stretch]) -> Bool {
  stretches.size > 0
    and stretches[0].start == -F64.infinity()
    and stretches[stretches.size - 1].end == F64.infinity()
    and every at in 1..stretches.size { stretches[at - 1].end == stretches[at].start }
}

spec fn starts_by(stretches: [Stretch], at: Int, place: F64) -> Bool {
  0 <= at < stretches.size and stretches[at].start <= place
}

// The stretch is its target, mirrored, or else it's all on one side of the axis's edges.
spec fn is_stretch_of(stretch: Stretch, axis: Axis, mirror: F64) -> Bool {
  if not is_below(stretch.target, axis.bin_count()) { return false }
  if axis.period is not none { return true }

  if stretch.target is some(bin) {
    (a, b) = (axis.edges[bin] * mirror, axis.edges[bin + 1] * mirror)
    stretch.start == min(a, b) and stretch.end == max(a, b)
  } else {
    (a, b) = (axis.edges[0] * mirror, axis.edges[axis.bin_count()] * mirror)
    stretch.end == min(a, b) or stretch.start == max(a, b)
  }
}

// The piece was cut from this stretch, which meets the bin if the stretches are as `cut` needs.
spec fn holds(stretch: Stretch, piece: Piece, start: F64, end: F64, stretches: [Stretch]) -> Bool {
  piece.target == stretch.target
    and not (stretch.start >= end)
    and if are_rising(stretches) and stretches.size > 0 and not (stretches[0].end <= start) {
      not (stretch.end <= start)
    }
}

proof fn stretch_is_reached(from: Axis, bin: Int, to: Axis, stretch: Stretch) {
  require 0 <= bin < from.bin_count() and from.period == to.period
  require is_stretch_of(stretch, to, from.direction())
  require to.period is not none or not (stretch.start >= from.edges[bin + 1] * from.direction())
  require to.period is not none or not (stretch.end <= from.edges[bin] * from.direction())
  claim reaches_along(from, bin, to, stretch.target)

  if to.period is not none { return }
  (first, last) = if stretch.target is some(at) {
    (Int(at), at + 1)
  } else {
    (0, Int(to.bin_count()))
  }

  (a, b, c, d) = (from.edges[bin], from.edges[bin + 1], to.edges[first], to.edges[last])
  mirror_keeps_order(a, b, c, d, from.direction())
}

proof fn stretch_holds_bin(from: Axis, bin: Int, to: Axis, stretch: Stretch) {
  require 0 <= bin < from.bin_count() and from.period == to.period
  require is_stretch_of(stretch, to, from.direction())
  require to.period is not none or stretch.start <= from.edges[bin] * from.direction()
  require to.period is not none or stretch.end >= from.edges[bin + 1] * from.direction()
  claim lies_within(from, bin, to, stretch.target)

  if to.period is not none { return }
  mirror_is_exact(from.edges[bin], from.direction())
  mirror_is_exact(from.edges[bin + 1], from.direction())
  mirror_is_exact(to.edges[stretch.target else 0], from.direction())
  mirror_is_exact(to.edges[(stretch.target else (to.bin_count() - 1)) + 1], from.direction())
}

// An old bin runs from a to b, and some new ones lie between c and d.
proof fn mirror_keeps_order(a: F64, b: F64, c: F64, d: F64, mirror: F64) {
  require a.is_finite() and b.is_finite() and c.is_finite() and d.is_finite()
  require mirror == 1.0 and a < b or mirror == -1.0 and a > b

  spec start = min(c * mirror, d * mirror)
  spec end = max(c * mirror, d * mirror)
  claim start == start and end == end
  claim if start < b * mirror and a * mirror < end {
    min(a, b) < max(c, d) and min(c, d) < max(a, b)
  }

  claim if not (start <= a * mirror) or not (end >= b * mirror) {
    min(a, b) < min(c, d) or max(c, d) < max(a, b)
  }

  claim (a * mirror).is_finite() and (b * mirror).is_finite()

  prove if mirror == 1.0 {
    a * mirror == a and b * mirror == b and c * mirror == c and d * mirror == d
  }

  prove if mirror == -1.0 {
    a * mirror == -a and b * mirror == -b and c * mirror == -c and d * mirror == -d
  }
}

// Where a new bin's stretch is, on an axis that doesn't wrap. The first stretch is outside.
spec fn rank_of(bin: Int, axis: Axis, mirror: F64) -> Int {
  if axis.direction() == mirror { bin + 1 } else { axis.bin_count() - bin }
}

// No new bin has two stretches, and each has a finite start before a finite end.
spec fn has_each_once(stretches: [Stretch]) -> Bool {
  every at, stretch in stretches {
    if stretch.target is not none {
      stretch.start.is_finite()
        and stretch.end.is_finite()
        and stretch.start < stretch.end
        and every before in 0..at { stretches[before].target != stretch.target }
    }
  }
}

spec fn is_measured(stretch: Stretch, coverage: [Share], edges: [F64]) -> Bool {
  if stretch.target is some(bin) and bin < coverage.size and edges.size > 0 {
    coverage[bin] == share_of(stretch.start, stretch.end, edges[0], edges[edges.size - 1])
  } else {
    true
  }
}

proof fn covers_itself(from: Axis, to: Axis) {
  require to.period is none and from.edges == to.edges
  claim every bin in 0..to.bin_count() { share_along(from, to, bin) == 1.0 }
}

// A share is NaN only if a bin's width overflows, and `Axis.new` refuses such edges.
proof fn inside_is_share(start: F64, end: F64, first: F64, last: F64) {
  require start.is_finite() and end.is_finite() and first.is_finite() and last.is_finite()
  require start < end and first < last

  spec inside = min(end, last) - max(start, first)
  spec share = if first <= start and end <= last {
    1.0
  } else {
    min(0.0 + inside / (end - start), nearly_all)
  }

  claim if inside > 0.0 {
    share != share or share == share_of(start, end, first, last)
  } else {
    share_of(start, end, first, last) == 0.0
  }
}

proof fn share_is_mirrored(from: Axis, to: Axis, bin: Int, stretch: Stretch) {
  require from.period is none and to.period is none and 0 <= bin < to.bin_count()
  require stretch.target == bin and is_stretch_of(stretch, to, from.direction())

  spec first = from.edges[0] * from.direction()
  spec last = from.edges[from.bin_count()] * from.direction()
  spec share = share_of(stretch.start, stretch.end, first, last)
  claim first.is_finite() and last.is_finite() and first < last
  claim share != share or share == share_along(from, to, bin)

  mirror_keeps_share(
    from.edges[0],
    from.edges[from.bin_count()],
    to.edges[bin],
    to.edges[bin + 1],
    from.direction(),
    stretch.start,
    stretch.end,
  )
}

// The old edges run from a to b, and a new bin lies between c and d.
proof fn mirror_keeps_share(a: F64, b: F64, c: F64, d: F64, mirror: F64, start: F64, end: F64) {
  require a.is_finite() and b.is_finite() and c.is_finite() and d.is_finite()
  require mirror == 1.0 and a < b or mirror == -1.0 and a > b
  require start == min(c * mirror, d * mirror) and end == max(c * mirror, d * mirror) and c != d

  spec share = share_of(start, end, a * mirror, b * mirror)
  claim (a * mirror).is_finite() and (b * mirror).is_finite() and a * mirror < b * mirror
  claim share != share or share == share_of(min(c, d), max(c, d), min(a, b), max(a, b))

  (low, high) = (min(c, d), max(c, d))
  mirror_is_exact(a, mirror)
  mirror_is_exact(b, mirror)
  mirror_is_exact(c, mirror)
  mirror_is_exact(d, mirror)
  keeps_share(low, high, min(a, b), max(a, b), start, end, a * mirror, b * mirror, mirror != 1.0)
}

proof fn mirror_is_exact(x: F64, mirror: F64) {
  require x.is_finite()
  claim if mirror == 1.0 { x * mirror == x }
  claim if mirror == -1.0 { x * mirror == -x }
}

// The line from `start` to `end` is the one from `low` to `high`, or its mirror image.
spec fn is_image(low: F64, high: F64, start: F64, end: F64, is_mirrored: Bool) -> Bool {
  low.is_finite()
    and high.is_finite()
    and if is_mirrored { start == -high and end == -low } else { start == low and end == high }
}

proof fn keeps_share(
  low: F64,
  high: F64,
  a: F64,
  b: F64,
  start: F64,
  end: F64,
  first: F64,
  last: F64,
  is_mirrored: Bool,
) {
  require low < high
    and is_image(low, high, start, end, is_mirrored)
    and is_image(a, b, first, last, is_mirrored)

  spec share = share_of(start, end, first, last)
  claim share != share or share == share_of(low, high, a, b)

  keeps_length(max(low, a), min(high, b), max(start, first), min(end, last), is_mirrored)
  keeps_ratio(
    min(high, b) - max(low, a),
    high - low,
    min(end, last) - max(start, first),
    end - start,
  )
}

proof fn keeps_ratio(a: F64, b: F64, x: F64, y: F64) {
  require a == x and b == y and b > 0.0
  claim min(x / y, nearly_all) != min(x / y, nearly_all)
    or min(x / y, nearly_all) == min(a / b, nearly_all)
}

proof fn keeps_length(low: F64, high: F64, start: F64, end: F64, is_mirrored: Bool) {
  require is_image(low, high, start, end, is_mirrored)
  claim end - start == high - low

  if is_mirrored { mirror_keeps_length(low, high, start, end) }
}

proof fn mirror_keeps_length(low: F64, high: F64, start: F64, end: F64) {
  require low.is_finite() and high.is_finite() and start == -high and end == -low
  claim end - start == high - low

  prove end - start == end + -start
  prove end + -start == high + -low
  prove high + -low == high - low
}
