// Cuts the bins of an old axis into pieces, at the edges of a new axis.
import ./axis { Axis }

pub type Share = F64 where 0.0 <= it <= 1.0

// The part of an old bin that lies in one new bin, or outside them all.
pub data Piece {
  target: Size?,
  share_of_old: Share,
  share_of_new: Share,  // This is 0 for a piece that's outside.
}

pub data CutAxis {
  pieces: List<List<Piece>>,  // For each old bin, in order along the old axis.
  coverage: List<Share>,      // For each new bin, how much of it lies within the old edges.
}

// A stretch of the line that's in one new bin, or in none.
data Stretch { start: F64, end: F64, target: Size? }

pub fn cut(from: Axis, to: Axis) -> CutAxis {
  // If the old edges fall, both axes are mirrored, so that everything below sees them rise.
  edges = from.edges.map(edge => edge * from.direction())
  stretches = stretches_of(to, from.direction())

  var pieces = List<List<Piece>>(), first = 0
  for bin in 0..from.bin_count() {
    (start, end) = (edges[bin], edges[bin + 1])
    while stretches[first].end <= start { first += 1 }
    pieces.push(cut_bin(start, end, stretches[first..]))
  }

  var coverage = List<Share>.filled(to.bin_count(), 0.0)
  for stretch in stretches {
    target = stretch.target else continue
    inside = min(stretch.end, edges[from.bin_count()]) - max(stretch.start, edges[0])
    if inside > 0.0 { coverage[target] = inside / (stretch.end - stretch.start) }
  }

  CutAxis { pieces, coverage }
}

// The first of the stretches is the one in which the bin starts.
fn cut_bin(start: F64, end: F64, stretches: [Stretch]) -> List<Piece> {
  var pieces = List<Piece>()
  for stretch in stretches {
    if stretch.start >= end { break }
    width = min(stretch.end, end) - max(stretch.start, start)
    share_of_new = if stretch.target is none { 0.0 } else { width / (stretch.end - stretch.start) }
    pieces.push(Piece { target: stretch.target, share_of_old: width / (end - start), share_of_new })
  }

  pieces
}

// Divides the whole line into rising stretches. `mirror` is 1 or -1, and multiplies each edge.
fn stretches_of(axis: Axis, mirror: F64) -> List<Stretch> {
  var stretches = List<Stretch>(), start = -F64.infinity(), target: Size? = none
  for (edge, next_target) in rising_edges(axis, mirror) {
    stretches.push(Stretch { start, end: edge, target })
    (start, target) = (edge, next_target)
  }

  stretches + [Stretch { start, end: F64.infinity(), target: none }]
}

// Returns the mirrored edges in rising order, each with the bin that starts there.
fn rising_edges(axis: Axis, mirror: F64) -> List<(F64, Size?)> {
  last = axis.bin_count()
  List.filled_by(last + 1, rank => {
    (at, bin) = if axis.direction() == mirror {
      (rank, rank)
    } else {
      (last - rank, last - rank - 1)
    }

    (axis.edges[at] * mirror, if rank < last { some(Size(bin)) } else { none })
  })
}
