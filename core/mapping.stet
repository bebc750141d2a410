// How the bins of one grid overlap those of another.
import ./axis { Axis }
import ./cuts { CutAxis, Share }
import ./problem { Problem }

// A grid has one axis for each dimension. Its bins are numbered in row-major order, so the last
// axis changes fastest. A mapping keeps each axis's pieces apart, and multiplies them out on
// demand, so its size follows the number of edges and not the number of bins.
pub type Mapping {
  pub readonly old_axes: List<Axis>,
  pub readonly new_axes: List<Axis>,
  pub readonly old_bin_count: Size,
  pub readonly new_bin_count: Size,
  cuts: List<CutAxis>,
}

// A part of an old bin that lies in one new bin. If it's outside the new edges, it has no target,
// and its share_of_new is 0.
pub data Overlap { target: Size?, share_of_old: Share, share_of_new: Share }

pub fn Mapping.new(from: [Axis], to: [Axis]) -> Mapping fails Problem {
  if from.size != to.size { fail :axis_counts_differ(from.size, to.size) }
  for axis in 0..from.size {
    if from[axis].period != to[axis].period { fail :periods_differ(axis) }
  }

  Mapping {
    old_axes: from,
    new_axes: to,
    old_bin_count: bin_count(from),
    new_bin_count: bin_count(to),
    cuts: List.filled_by(from.size, axis => cuts.cut(from[axis], to[axis])),
  }
}

fn bin_count(axes: [Axis]) -> Size fails Problem {
  var count: Size = 1
  for axis in axes {
    product = count.checked_mul(axis.bin_count()) else fail :too_large
    count = Size.of(product) else fail :too_large
  }

  count
}

// Returns the parts of an old bin. A new bin or the outside may be the target of several.
pub fn Mapping.overlaps(self, old_bin: Int) -> List<Overlap> {
  require 0 <= old_bin < @old_bin_count

  var overlaps: List<Overlap> = [Overlap { target: 0, share_of_old: 1.0, share_of_new: 1.0 }]
  for axis, cut in @cuts {
    var finer = List<Overlap>()
    pieces = cut.pieces[@position(old_bin, axis)]
    for overlap in overlaps {
      for piece in pieces { finer.push(overlap.within(piece, cut.coverage.size)) }
    }

    overlaps = finer
  }

  overlaps
}

// Narrows an overlap to one piece of the next axis, which has `new_bins` new bins.
fn Overlap.within(self, piece: cuts.Piece, new_bins: Size) -> Overlap {
  Overlap {
    target: if @target is some(outer) {
      piece.target.map(at => Size(outer * new_bins + at))
    } else {
      none
    },
    share_of_old: @share_of_old * piece.share_of_old,
    share_of_new: @share_of_new * piece.share_of_new,
  }
}

// Returns the share of each new bin that lies within the old edges.
pub fn Mapping.coverage(self) -> List<Share> {
  var coverage: List<Share> = [1.0]
  for cut in @cuts {
    coverage = coverage.flat_map(outer => cut.coverage.map(inner => Share(outer * inner)))
  }

  coverage
}

// Returns how far along one axis an old bin is.
internal fn Mapping.position(self, old_bin: Int, axis: Int) -> Int {
  old_bin / @stride(axis) % @old_axes[axis].bin_count()
}

// Returns how much an old bin's number grows with one step along an axis.
internal fn Mapping.stride(self, axis: Int) -> Int {
  var stride = 1
  for later in @old_axes[axis + 1..] { stride *= later.bin_count() }
  stride
}
