// How the bins of one grid overlap those of another.
import ./alignment { is_alignment_of }
import ./axis { Axis, volume }
import ./cuts { CutAxis, Share, is_cut_of, keeps_whole, measures }
import ./geometry { bins_from, reaches, reaches_along, share_along, share_within }
import ./mass { Mass }
import ./numbering { bin_count, position }
import ./problem { Problem }
import ./weighting { Weighting }
import ./weights { Weights }

part proofs/mapping

// A grid's bins are numbered row by row, so its last axis changes fastest. A mapping keeps each
// axis's pieces apart, and multiplies them out on demand, so without weights its size follows the
// number of edges and not the number of bins.
pub type Mapping {
  pub readonly old_axes: List<Axis>,
  pub readonly new_axes: List<Axis>,
  pub readonly old_bin_count: Size,
  pub readonly new_bin_count: Size,
  pub readonly has_weights: Bool,

  // The new axes, with each edge that counts as an old one moved onto it. Everything goes by these.
  internal readonly aligned_axes: List<Axis>,
  internal readonly cuts: List<CutAxis>,

  // This is none if there are no weights, or if no edge changes, since they then make no
  // difference.
  internal readonly weighting: Weighting?,
}
  claim @aligned_axes.size == @old_axes.size
    and @aligned_axes.size == @new_axes.size
    and every axis, aligned in @aligned_axes {
      is_alignment_of(aligned, @old_axes[axis], @new_axes[axis])
    }
  claim @cuts.size == @old_axes.size
    and @cuts.size == @aligned_axes.size
    and every axis, cut in @cuts { is_cut_of(cut, @old_axes[axis], @aligned_axes[axis]) }
  claim every axis, cut in @cuts {
    if @aligned_axes[axis].period is none { measures(cut, @old_axes[axis], @aligned_axes[axis]) }
  }
  claim every axis, cut in @cuts {
    keeps_whole(cut.pieces, @old_axes[axis], @aligned_axes[axis])
  }
  claim @old_bin_count == bins_from(@old_axes, 0) and @new_bin_count == bins_from(@aligned_axes, 0)
  claim if @has_same_edges() { @old_bin_count == @new_bin_count }
  claim (@weighting is not none) == (@has_weights and not @has_same_edges())

// By the first claim above, this holds if the new edges all count as the old ones.
pub spec fn Mapping.has_same_edges(self) -> Bool {
  every axis in 0..@old_axes.size { @old_axes[axis].edges == @aligned_axes[axis].edges }
}

pub spec fn Mapping.wraps(self) -> Bool { @aligned_axes.any(axis => axis.period is not none) }

// By the aligned edges alone, this much of a new bin lies within the old grid, if no axis wraps.
pub spec fn Mapping.share_within(self, new_bin: Int) -> F64 {
  share_within(@old_axes, @aligned_axes, new_bin, 0)
}

// By the aligned edges alone, part of an old bin lies in the target: a new bin, or none for the
// outside.
pub spec fn Mapping.reaches(self, old_bin: Int, target: Int?) -> Bool {
  (target is none or target is some(bin) and 0 <= bin < @new_bin_count)
    and reaches(@old_axes, old_bin, @aligned_axes, target, @old_axes.size)
}

// A part of an old bin that lies in one new bin. If it's outside the new edges, it has no target,
// and its share_of_new is 0. Each share is of that bin's weight, or if it has none, of its volume.
pub data Overlap { target: Size?, share_of_old: Share, share_of_new: Share }

// It's all of an old bin, and all of the new one that has the same number.
pub spec fn Overlap.is_all_of(self, bin: Int) -> Bool {
  @target == bin and @share_of_old == 1.0 and @share_of_new == 1.0
}

pub fn Mapping.new(from: [Axis], to: [Axis], weights: Weights? = none) -> Mapping fails Problem {
  claim if succeeds { result.has_weights == (weights is not none) }
  claim if succeeds and weights is some(given) { given.wraps_like(from) }

  if from.size != to.size { fail :axis_counts_differ(from.size, to.size) }
  for axis in 0..from.size {
    if from[axis].period != to[axis].period { fail :periods_differ(axis) }
  }

  aligned = List.filled_by(from.size, axis => alignment.align(from[axis], to[axis]))
  weighting = weights.map(given => Weighting(given, from, to, aligned))
  is_same = List.filled_by(from.size, axis => from[axis].edges == aligned[axis].edges)
  proof same_bins(from, aligned, 0)
  Mapping {
    old_axes: from,
    new_axes: to,
    old_bin_count: bin_count(from),
    new_bin_count: bin_count(aligned),
    has_weights: weights is not none,
    aligned_axes: aligned,
    cuts: List.filled_by(from.size, axis => cuts.cut(from[axis], aligned[axis])),
    weighting: if is_same.has(false) { weighting } else { none },
  }
}

// Returns the parts of an old bin. A new bin or the outside may be the target of several.
pub inline fn Mapping.overlaps(self, old_bin: Int) -> List<Overlap> {
  require 0 <= old_bin < @old_bin_count

  claim every overlap in result { @reaches(old_bin, overlap.target) }
  claim if @has_same_edges() { result is [only] and only.is_all_of(old_bin) }

  weighting = @weighting else return @overlaps_by_widths(old_bin)
  @overlaps_by_weight(old_bin, weighting)
}

fn Mapping.overlaps_by_weight(self, old_bin: Int, weighting: Weighting) -> List<Overlap> {
  proved require 0 <= old_bin < @old_bin_count
  claim every overlap in result { @reaches(old_bin, overlap.target) }

  // The two lists line up. Along each axis, an old bin's segments are its pieces, since both are
  // cut at the same aligned edges, and both are multiplied out row by row.
  var overlaps = @overlaps_by_widths(old_bin)
  for at, block in weighting.blocks(old_bin) {
    new_total = overlaps[at].target.map(target => weighting.new_totals[target].weight) else Mass(0)
    overlaps[at] = overlaps[at].weighed(block.weight, weighting.old_totals[old_bin], new_total)
  }

  overlaps
}

// Turns an overlap's shares by widths into shares of its old and new bins' weights.
fn Overlap.weighed(self, weight: Mass, old_total: Mass, new_total: Mass) -> Overlap {
  claim result.target == @target

  // A weightless part has no share of a bin that has weight, and a bin with none goes by widths.
  claim if weight.is_zero() and not old_total.is_zero() { result.share_of_old == 0.0 }
  claim if weight.is_zero() and not new_total.is_zero() { result.share_of_new == 0.0 }
  claim if old_total.is_zero() { result.share_of_old == @share_of_old }
  claim if new_total.is_zero() { result.share_of_new == @share_of_new }

  Overlap {
    target: @target,
    share_of_old: weight.share_of(old_total) else @share_of_old,
    share_of_new: weight.share_of(new_total) else @share_of_new,
  }
}

// There's an overlap for each choice of one piece along every axis. They come row by row, as bins
// do, and slopes and weights rely on that order.
fn Mapping.overlaps_by_widths(self, old_bin: Int) -> List<Overlap> {
  proved require 0 <= old_bin < @old_bin_count
  claim every overlap in result { @reaches(old_bin, overlap.target) }
  claim if @has_same_edges() { result is [only] and only.is_all_of(old_bin) }

  var overlaps: List<Overlap> = [Overlap { target: 0, share_of_old: 1.0, share_of_new: 1.0 }]
  for axis, cut in @cuts {
    invariant every overlap in overlaps { @leads_to(old_bin, overlap.target, axis) }
    invariant if @has_same_edges() {
      overlaps is [only] and only.is_all_of(old_bin / bins_from(@old_axes, axis))
    }

    proof divides_twice(old_bin, bins_from(@old_axes, axis + 1), @old_axes[axis].bin_count())
    var finer = List<Overlap>()
    pieces = @pieces(old_bin, axis)
    spec outer = old_bin / bins_from(@old_axes, axis + 1)
    prove if @has_same_edges() {
      pieces is [only]
        and only.target == outer % cut.coverage.size
        and only.share_of_old == 1.0
        and only.share_of_new == 1.0
    }

    prove if @has_same_edges() { overlaps[0].is_all_of(outer / cut.coverage.size) }
    for row, overlap in overlaps {
      invariant every each in finer { @leads_to(old_bin, each.target, axis + 1) }
      invariant if @has_same_edges() {
        finer.size == row and every each in finer { each.is_all_of(outer) }
      }

      for at, piece in pieces {
        invariant every each in finer { @leads_to(old_bin, each.target, axis + 1) }
        invariant if @has_same_edges() {
          finer.size == at and every each in finer { each.is_all_of(outer) }
        }

        next = overlap.within(piece, cut.coverage.size)
        proof leads_further(self, old_bin, axis, overlap.target, piece.target, next.target)
        prove if @has_same_edges() { next.is_all_of(outer) }  // This keeps the search short.
        finer.push(next)
      }
    }

    overlaps = finer
  }

  overlaps
}

// Narrows an overlap to one piece of the next axis, which has `new_bins` new bins.
fn Overlap.within(self, piece: cuts.Piece, new_bins: Size) -> Overlap {
  Overlap {
    target: if @target is some(outer) {
      piece.target.map(at => Size(outer * new_bins + at))
    } else {
      none
    },
    share_of_old: @share_of_old * piece.share_of_old,
    share_of_new: @share_of_new * piece.share_of_new,
  }
}

// Returns the share of each new bin that lies within the old edges, by weight if it has any.
pub fn Mapping.coverage(self) -> List<Share> {
  claim result.size == @new_bin_count
  claim if not @wraps() and not @has_weights {
    every bin, share in result { share == @share_within(bin) }
  }

  claim if @has_same_edges() {
    every share in result { share == 1.0 }
  }

  if @weighting is some(weighting) {
    return List.filled_by(
      @new_bin_count,
      bin => weighting.new_totals[bin].within else @coverage_of(bin),
    )
  }

  List.filled_by(@new_bin_count, bin => @coverage_of(bin))
}

fn Mapping.coverage_of(self, new_bin: Size) -> Share {
  claim if not @wraps() { result == @share_within(new_bin) }
  claim if @has_same_edges() { result == 1.0 }

  var share: Share = 1.0, rest = Int(new_bin)
  for axis, cut in reverse @cuts {
    invariant rest == new_bin / bins_from(@aligned_axes, axis)
    invariant if not @wraps() {
      share == share_within(@old_axes, @aligned_axes, new_bin, axis)
    }

    invariant if @has_same_edges() { share == 1.0 }

    proof if not @wraps() {
      keeps_product(
        share,
        cut.coverage[rest % cut.coverage.size],
        share_within(@old_axes, @aligned_axes, new_bin, axis + 1),
        share_along(@old_axes[axis], @aligned_axes[axis], rest % cut.coverage.size),
      )
    }

    proof divides_twice(new_bin, bins_from(@aligned_axes, axis + 1), cut.coverage.size)
    share *= cut.coverage[rest % cut.coverage.size]
    rest /= cut.coverage.size
  }

  share
}

// Returns the weight in a share of an old bin, or with no weights, its volume.
pub fn old_weight(mapping: Mapping, old_bin: Int, share: Share) -> F64 {
  claim not (result < 0.0)

  weighting = mapping.weighting else return volume(mapping.old_axes, old_bin, share)
  weighting.old_totals[old_bin].times(Mass(share)).value()
}

// The same for a new bin. As a method, it would be part of the package's API.
pub fn new_weight(mapping: Mapping, new_bin: Int, share: Share) -> F64 {
  claim not (result < 0.0)

  weighting = mapping.weighting else return volume(mapping.aligned_axes, new_bin, share)
  weighting.new_totals[new_bin].weight.times(Mass(share)).value()
}

// A new bin's coverage and average go by weight if it has any, and otherwise by widths.
internal fn Mapping.goes_by_weight(self, new_bin: Int) -> Bool {
  @weighting is some(weighting) and not weighting.new_totals[new_bin].weight.is_zero()
}

// If just one axis's edges change, returns how far along that axis each new bin is.
internal fn Mapping.bands(self) -> List<Int>? {
  axes = List.filled_by(@aligned_axes.size, axis => axis)
  [changed] = axes.filter(axis => @changes(axis)) else return none
  List.filled_by(@new_bin_count, bin => position(@aligned_axes, bin, changed))
}

// This goes by the pieces, since edges that are many turns apart may only meet once they're cut.
fn Mapping.changes(self, axis: Int) -> Bool {
  @old_axes[axis].direction() != @aligned_axes[axis].direction()
    or not @cuts[axis].keeps_every_bin()
}

internal fn Mapping.splits_any(self) -> Bool {
  @cuts.any(cut => cut.pieces.any(pieces => pieces.size > 1))
}

// Returns what an old bin is cut into along one axis.
internal fn Mapping.pieces(self, old_bin: Int, axis: Int) -> [cuts.Piece] {
  @cuts[axis].pieces[position(@old_axes, old_bin, axis)]
}
