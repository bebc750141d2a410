// How boundaries and stretches stand to the edges that they were made from.
part of cuts

spec fn is_below(target: Size?, bins: Int) -> Bool {
  target is none or target is some(bin) and bin < bins
}

// No two of these are at the same place, and no bin starts at the last.
spec fn are_apart(boundaries: [Boundary]) -> Bool {
  boundaries.size > 0
    and boundaries[boundaries.size - 1].next is none
    and (every boundary in boundaries { boundary.at.is_finite() })
    and every rank in 1..boundaries.size { boundaries[rank - 1].at < boundaries[rank].at }
}

spec fn are_boundaries_of(boundaries: [Boundary], axis: Axis, mirror: F64) -> Bool {
  last = axis.bin_count()
  rises = axis.direction() == mirror
  boundaries.size == last + 1 and every rank, boundary in boundaries {
    boundary.at == axis.edges[if rises { rank } else { last - rank }] * mirror
      and if rank == last {
        boundary.next is none
      } else {
        boundary.next is some(bin) and bin == if rises { rank } else { last - rank - 1 }
      }
  }
}

// A stretch with this start and target follows the first `count` boundaries.
spec fn starts_after(start: F64, target: Size?, boundaries: [Boundary], count: Int) -> Bool {
  if not (0 < count <= boundaries.size) { return start == -F64.infinity() and target is none }
  start == boundaries[count - 1].at and target == boundaries[count - 1].next
}

spec fn is_between(stretch: Stretch, boundaries: [Boundary], count: Int) -> Bool {
  starts_after(stretch.start, stretch.target, boundaries, count)
    and stretch.end
      == if 0 <= count < boundaries.size { boundaries[count].at } else { F64.infinity() }
}

spec fn are_rising(stretches: [Stretch]) -> Bool {
  every at in 1..stretches.size { stretches[at - 1].end < stretches[at].end }
}

// The stretch is its target, mirrored, or else it's all on one side of the axis's edges.
spec fn is_stretch_of(stretch: Stretch, axis: Axis, mirror: F64) -> Bool {
  if not is_below(stretch.target, axis.bin_count()) { return false }
  if axis.period is not none { return true }

  if stretch.target is some(bin) {
    (a, b) = (axis.edges[bin] * mirror, axis.edges[bin + 1] * mirror)
    stretch.start == min(a, b) and stretch.end == max(a, b)
  } else {
    (a, b) = (axis.edges[0] * mirror, axis.edges[axis.bin_count()] * mirror)
    stretch.end == min(a, b) or stretch.start == max(a, b)
  }
}

// The piece was cut from this stretch, which meets the bin if the stretches are as `cut` needs.
spec fn holds(stretch: Stretch, piece: Piece, start: F64, end: F64, stretches: [Stretch]) -> Bool {
  piece.target == stretch.target
    and not (stretch.start >= end)
    and if are_rising(stretches) and stretches.size > 0 and not (stretches[0].end <= start) {
      not (stretch.end <= start)
    }
}

proof fn stretch_is_reached(from: Axis, bin: Int, to: Axis, stretch: Stretch) {
  require 0 <= bin < from.bin_count() and from.period == to.period
  require is_stretch_of(stretch, to, from.direction())
  require to.period is not none or not (stretch.start >= from.edges[bin + 1] * from.direction())
  require to.period is not none or not (stretch.end <= from.edges[bin] * from.direction())
  claim reaches_along(from, bin, to, stretch.target)

  if to.period is not none { return }
  (first, last) = if stretch.target is some(at) {
    (Int(at), at + 1)
  } else {
    (0, Int(to.bin_count()))
  }

  (a, b, c, d) = (from.edges[bin], from.edges[bin + 1], to.edges[first], to.edges[last])
  mirror_keeps_order(a, b, c, d, from.direction())
}

// An old bin runs from a to b, and some new ones lie between c and d.
proof fn mirror_keeps_order(a: F64, b: F64, c: F64, d: F64, mirror: F64) {
  require a.is_finite() and b.is_finite() and c.is_finite() and d.is_finite()
  require mirror == 1.0 and a < b or mirror == -1.0 and a > b

  spec start = min(c * mirror, d * mirror)
  spec end = max(c * mirror, d * mirror)
  claim start == start and end == end
  claim if start < b * mirror and a * mirror < end {
    min(a, b) < max(c, d) and min(c, d) < max(a, b)
  }

  claim if not (start <= a * mirror) or not (end >= b * mirror) {
    min(a, b) < min(c, d) or max(c, d) < max(a, b)
  }

  claim (a * mirror).is_finite() and (b * mirror).is_finite()

  prove if mirror == 1.0 {
    a * mirror == a and b * mirror == b and c * mirror == c and d * mirror == d
  }

  prove if mirror == -1.0 {
    a * mirror == -a and b * mirror == -b and c * mirror == -c and d * mirror == -d
  }
}
