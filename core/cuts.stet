// Cuts the bins of an old axis into pieces, at the edges of a new axis.
import ./axis { Axis }
import ./geometry { lies_within, reaches_along, share_along, share_of }
import ./slivers

part proofs/cuts

pub type Share = F64 where 0.0 <= it <= 1.0

// The largest share below 1. A bin with a gap has no more, even if floats would round the gap away.
pub const nearly_all = 0.9999999999999999

// The part of an old bin that lies in one new bin, or outside them all.
pub data Piece {
  target: Size?,
  share_of_old: Share,
  share_of_new: Share,  // This is 0 for a piece that's outside.
  offset: F64,          // From the old bin's center to this piece's, in widths of the old bin.
}

pub data CutAxis {
  pieces: List<List<Piece>>,  // For each old bin, in order along the old axis.
  coverage: List<Share>,      // For each new bin, how much of it lies within the old edges.
  straddlers: List<Size>,     // The new bins that cross an old end by more than a sliver.
}

// Each old bin is all of the new bin that has its number, and there are no others.
pub fn CutAxis.keeps_every_bin(self) -> Bool {
  for bin, pieces in @pieces {
    if not (pieces is [only] and only.target == bin and @coverage[bin] == 1.0) { return false }
  }

  @coverage.size == @pieces.size
}

// A stretch of the line that's in one new bin, or in none.
pub data Stretch { start: F64, end: F64, target: Size? }

// A new edge, and the bin that starts there.
data Boundary { at: F64, next: Size? }

// Each piece lies where it says it does, and if the edges are the same, no bin is cut.
pub spec fn is_cut_of(cut: CutAxis, from: Axis, to: Axis) -> Bool {
  from.period == to.period
    and cut.pieces.size == from.bin_count()
    and cut.coverage.size == to.bin_count()
    and (from.edges != to.edges or is_uncut(cut))
    and every bin, pieces in cut.pieces {
      every piece in pieces { reaches_along(from, bin, to, piece.target) }
    }
}

// An old bin that has just one piece lies wholly in that piece's target.
pub spec fn keeps_whole(pieces: [List<Piece>], from: Axis, to: Axis) -> Bool {
  every bin, of_bin in pieces {
    if of_bin is [only] { lies_within(from, bin, to, only.target) }
  }
}

// Each new bin's coverage is what the edges say.
pub spec fn measures(cut: CutAxis, from: Axis, to: Axis) -> Bool {
  cut.coverage.size == to.bin_count()
    and every bin, share in cut.coverage { share == share_along(from, to, bin) }
}

spec fn is_uncut(cut: CutAxis) -> Bool {
  (every share in cut.coverage { share == 1.0 }) and every bin, pieces in cut.pieces {
    pieces is [piece]
      and piece.target == bin
      and piece.share_of_old == 1.0
      and piece.share_of_new == 1.0
  }
}

pub fn cut(from: Axis, to: Axis) -> CutAxis {
  proved require from.period == to.period
  claim is_cut_of(result, from, to) and keeps_whole(result.pieces, from, to)
  claim if to.period is none { measures(result, from, to) }

  if from.edges == to.edges {
    proof if to.period is none { covers_itself(from, to) }
    return uncut(from.bin_count())
  }

  // If the old edges fall, both axes are mirrored, so that everything below sees them rise.
  edges = from.edges.map(edge => edge * from.direction())
  stretches = stretches_of(to, from, edges, from.shift_error() + to.shift_error())

  prove every bin in 0..from.bin_count() {
    if to.period is none { edges[bin] < edges[bin + 1] }
  } by {
    if to.period is none {
      mirror_is_exact(from.edges[bin], from.direction())
      mirror_is_exact(from.edges[bin + 1], from.direction())
    }
  }

  var pieces = List<List<Piece>>(), first = 0
  for bin in 0..from.bin_count() {
    invariant pieces.size == bin and keeps_whole(pieces, from, to)
    invariant if to.period is none { starts_by(stretches, first, edges[bin]) }

    (start, end) = (edges[bin], edges[bin + 1])
    while stretches[first].end <= start {
      invariant if to.period is none { starts_by(stretches, first, start) }

      first += 1
    }

    next = cut_bin(start, end, stretches[first..])
    prove every piece in next { reaches_along(from, bin, to, piece.target) } by {
      if stretches[first..].find_where(
        stretch => holds(stretch, piece, start, end, stretches[first..])
      ) is some(at) {
        stretch_is_reached(from, bin, to, stretches[first + at])
      }
    }

    proof if next.size == 1 { stretch_holds_bin(from, bin, to, stretches[first]) }
    pieces.push(next)
  }

  coverage = coverage_by(edges, from.is_closed, stretches, to.bin_count())
  prove every bin in 0..to.bin_count() {
    if to.period is none { coverage[bin] == share_along(from, to, bin) }
  } by {
    if to.period is none {
      share_is_mirrored(from, to, bin, stretches[rank_of(bin, to, from.direction())])
    }
  }

  CutAxis { pieces, coverage, straddlers: straddlers_of(edges, from.is_closed, stretches) }
}

// Gives each bin whole to the new bin that has its number.
fn uncut(bins: Size) -> CutAxis {
  CutAxis {
    pieces: List.filled_by(bins, bin => [
      Piece { target: bin, share_of_old: 1.0, share_of_new: 1.0, offset: 0.0 },
    ]),
    coverage: List.filled(bins, 1.0),
    straddlers: [],
  }
}

// Returns the stretches that a new axis makes, mirrored as the old one's `edges` have been. If it
// wraps, one that ends within `error` of an edge ends there.
pub fn stretches_of(to: Axis, from: Axis, edges: [F64], error: F64) -> List<Stretch> {
  claim every stretch in result { is_stretch_of(stretch, to, from.direction()) }
  claim if to.period is none {
    are_rising(result) and has_each_once(result) and fill_line(result)
  }

  claim if to.period is none {
    every bin in 0..to.bin_count() {
      result.get(rank_of(bin, to, from.direction()))?.target == bin
    }
  }

  var boundaries = boundaries_of(to, from.direction())
  if to.period is some(period) {
    // A closed axis's last edge is the first of its next turn.
    if to.is_closed { boundaries.truncate(to.bin_count()) }
    boundaries = unrolled(boundaries, period, edges, error)
  }

  stretches_between(boundaries)
}

// On an axis that wraps, a new bin can meet both ends of the old edges, in two stretches.
fn coverage_by(edges: [F64], is_closed: Bool, stretches: [Stretch], new_bins: Size) -> List<Share> {
  claim result.size == new_bins
  spec is_plain = not is_closed
    and has_each_once(stretches)
    and edges.size > 0
    and edges[0].is_finite()
    and edges[edges.size - 1].is_finite()
    and edges[0] < edges[edges.size - 1]
  claim if is_plain {
    every stretch in stretches { is_measured(stretch, result, edges) }
  }

  var coverage = List<Share>.filled(new_bins, 0.0)
  for done, stretch in stretches {
    invariant if is_plain {
      every at in 0..done { is_measured(stretches[at], coverage, edges) }
    }

    invariant if is_plain {
      every at in done..stretches.size {
        if stretches[at].target is some(bin) and bin < new_bins { coverage[bin] == 0.0 }
      }
    }

    target = stretch.target else continue
    proof if is_plain {
      inside_is_share(stretch.start, stretch.end, edges[0], edges[edges.size - 1])
    }

    inside = min(stretch.end, edges[edges.size - 1]) - max(stretch.start, edges[0])
    if inside > 0.0 {
      share = coverage[target] + inside / (stretch.end - stretch.start)
      is_within = edges[0] <= stretch.start and stretch.end <= edges[edges.size - 1]
      coverage[target] = if is_closed or is_within { 1.0 } else { min(share, nearly_all) }
    }
  }

  coverage
}

fn straddlers_of(edges: [F64], is_closed: Bool, stretches: [Stretch]) -> List<Size> {
  if is_closed { return [] }

  last = edges.size - 1
  low_sliver = slivers.widest_beside(edges[1] - edges[0])
  high_sliver = slivers.widest_beside(edges[last] - edges[last - 1])
  stretches.filter_map(stretch => {
    crosses_low = edges[0] - stretch.start > low_sliver and stretch.end > edges[0]
    crosses_high = stretch.end - edges[last] > high_sliver and stretch.start < edges[last]
    if crosses_low or crosses_high { stretch.target } else { none }
  })
}

// The first of the stretches is the one in which the bin starts.
fn cut_bin(start: F64, end: F64, stretches: [Stretch]) -> List<Piece> {
  claim every piece in result {
    any stretch in stretches { holds(stretch, piece, start, end, stretches) }
  }

  claim if result is [only] {
    only.target == stretches[0].target and (stretches.size == 1 or stretches[1].start >= end)
  }

  var pieces = List<Piece>()
  for stretch in stretches {
    if stretch.start >= end { break }
    low = max(stretch.start, start)
    width = min(stretch.end, end) - low
    share_of_new = if stretch.target is none { 0.0 } else { width / (stretch.end - stretch.start) }
    share_of_old = width / (end - start)
    offset = (low - start) / (end - start) + share_of_old / 2.0 - 0.5
    pieces.push(Piece { target: stretch.target, share_of_old, share_of_new, offset })
  }

  pieces
}

// Divides the whole line into rising stretches.
fn stretches_between(boundaries: [Boundary]) -> List<Stretch> {
  claim every bins: Int {
    if boundaries.all(boundary => is_below(boundary.next, bins)) {
      every stretch in result { is_below(stretch.target, bins) }
    }
  }

  claim if are_apart(boundaries) {
    result.size == boundaries.size + 1
      and every at, stretch in result { is_between(stretch, boundaries, at) }
  }

  var stretches = List<Stretch>(), start = -F64.infinity(), target: Size? = none
  for done, boundary in boundaries {
    invariant every bins: Int {
      if boundaries.all(each => is_below(each.next, bins)) {
        is_below(target, bins) and every stretch in stretches { is_below(stretch.target, bins) }
      }
    }

    invariant if are_apart(boundaries) {
      stretches.size == done
        and starts_after(start, target, boundaries, done)
        and every at, stretch in stretches { is_between(stretch, boundaries, at) }
    }

    if boundary.at > start { stretches.push(Stretch { start, end: boundary.at, target }) }
    (start, target) = (max(start, boundary.at), boundary.next)
  }

  stretches + [Stretch { start, end: F64.infinity(), target: none }]
}

// Returns an axis's edges in rising order. `mirror` is 1 or -1, and multiplies each edge.
fn boundaries_of(axis: Axis, mirror: F64) -> List<Boundary> {
  proved require mirror == 1.0 or mirror == -1.0
  claim every boundary in result { is_below(boundary.next, axis.bin_count()) }
  claim if axis.period is none {
    are_boundaries_of(result, axis, mirror) and are_apart(result)
  }

  last = axis.bin_count()
  List.filled_by(last + 1, rank => {
    rises = axis.direction() == mirror
    (at, bin) = if rises { (rank, rank) } else { (last - rank, last - rank - 1) }
    Boundary { at: axis.edges[at] * mirror, next: if rank < last { some(Size(bin)) } else { none } }
  })
}

// Repeats one turn of boundaries, a period apart, until they reach past both ends of the old edges.
// One that lands within `error` of an old edge is put on it, so that turning a grid of 0.1 degrees
// by 180 degrees leaves no slivers.
fn unrolled(turn: [Boundary], period: F64, old_edges: [F64], error: F64) -> List<Boundary> {
  claim every bins: Int {
    if turn.all(boundary => is_below(boundary.next, bins)) {
      every boundary in result { is_below(boundary.next, bins) }
    }
  }

  first_turn = ((old_edges[0] - turn[0].at) / period).floor()
  var boundaries = List<Boundary>()
  for later in -1..=2 {
    for boundary in turn {
      at = (first_turn + F64(later)).mul_add(period, boundary.at)
      boundaries.push(Boundary { ..boundary, at: snapped(at, old_edges, error) })
    }
  }

  boundaries
}

// Returns the nearest edge, if that's within `error`.
pub fn snapped(at: F64, edges: [F64], error: F64) -> F64 {
  next = edges.partition_point(edge => edge < at).clamp(1, edges.size - 1)
  (below, above) = (edges[next - 1], edges[next])
  nearest = if at - below < above - at { below } else { above }
  if (nearest - at).abs() <= error { nearest } else { at }
}
