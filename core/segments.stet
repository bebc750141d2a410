// Cuts an axis at both its old and its new edges, and finds the weights' bins in each segment.
import ./axis { Axis }
import ./cuts { Stretch, snapped, stretches_of }
import ./fitting { Fitted }
import ./mass { Mass }
import ./slivers

// A length of the axis that's in one old bin or none, and in one new bin or none. Its ends are
// mirrored if the old edges fall. An old bin's segments are the pieces that `cuts` gives it.
pub data Segment { start: F64, end: F64, old_bin: Size?, target: Size?, widest_sliver: F64 }

// The share of one of the weights' bins that lies in a segment. It's a sliver if the segment is
// one, or if it's as narrow as one and only the tip of its bin.
pub data Portion { bin: Size, share: Mass, is_sliver: Bool }

// Divides the whole line into rising segments, or if it wraps, the turn that starts at the first
// old edge.
pub fn segments_of(from: Axis, to: Axis) -> List<Segment> {
  last = from.bin_count() - 1
  var edges = from.edges.map(edge => edge * from.direction())
  var old_bins = List.filled_by(last + 1, bin => some(Size(bin)))
  if from.period is some(period) {
    if not from.is_closed {
      edges.push(edges[0] + period)
      old_bins.push(none)
    }
  } else {
    edges = [-F64.infinity()] + edges + [F64.infinity()]
    old_bins = [none] + old_bins + [none]
  }

  stretches = stretches_of(to, from, edges, from.shift_error() + to.shift_error())
  var segments = List<Segment>()
  for at, old_bin in old_bins {
    old_width = from.width(old_bin else if at == 0 { 0 } else { last })  // It's in or beside this.
    for stretch in meeting(stretches, edges[at], edges[at + 1]) {
      (start, end) = (max(stretch.start, edges[at]), min(stretch.end, edges[at + 1]))
      widest_sliver = slivers.widest(old_width, stretch.end - stretch.start)
      segments.push(Segment { start, end, old_bin, target: stretch.target, widest_sliver })
    }
  }

  segments
}

// Returns each segment's portions, or none if the weights don't span every old and new bin.
pub fn portions_of(
  segments: [Segment],
  weights: Fitted,
  from: Axis,
  to: Axis,
) -> List<List<Portion>>? {
  var ends = [segments[0].start] + segments.map(segment => segment.end)

  // The segments are moved to the weights' turn, since rounding could close up a bin of the weights
  // that went the other way, and lose its weight.
  if from.period is some(period) {
    turns = ((weights.axis.edges[0] * from.direction() - ends[0]) / period).round()
    ends = ends.map(end => turns.mul_add(period, end))
  }

  stretches = stretches_of(weights.axis, from, ends, error: 0.0)
  if from.period is not none {
    ends =
      rejoined(ends, stretches, from.shift_error() + to.shift_error() + weights.axis.shift_error())
  }

  var portions = List.filled(segments.size, List<Portion>())
  for at, segment in segments {
    if segment.old_bin is none and segment.target is none { continue }
    for stretch in meeting(stretches, ends[at], ends[at + 1]) {
      bin = weights.bins[try stretch.target] else continue
      width = min(stretch.end, ends[at + 1]) - max(stretch.start, ends[at])
      share = Mass(width).over(Mass(stretch.end - stretch.start))
      is_sliver = segment.end - segment.start <= segment.widest_sliver
        or width <= segment.widest_sliver and slivers.is_tip(share.value())
      portions[at].push(Portion { bin, share, is_sliver })
    }
  }

  portions
}

// Undoes the rounding of a move by whole turns. Each stretch's start takes the nearest of the ends,
// if that's within `error`.
fn rejoined(ends: [F64], stretches: [Stretch], error: F64) -> List<F64> {
  starts = stretches.map(stretch => stretch.start)
  ends.map(end => {
    start = snapped(end, starts, error)
    if snapped(start, ends, error) == end { start } else { end }
  })
}

// Returns the stretches that have some length between `start` and `end`.
fn meeting(stretches: [Stretch], start: F64, end: F64) -> [Stretch] {
  first = stretches.partition_point(stretch => stretch.end <= start)
  stretches[
    first..if start < end {
      stretches.partition_point(stretch => stretch.start < end)
    } else {
      first
    }
  ]
}
