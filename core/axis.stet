// One dimension of a grid.
import ./problem { Problem }

// Edges that span a period to within this share of it go all the way around.
const closing_slack = 1e-9

// Bin i lies between edges i and i + 1. The edges either all rise or all fall.
pub type Axis {
  pub readonly edges: List<F64>,
  pub readonly period: F64? = none,
  pub readonly is_closed: Bool = false,  // It wraps, and its last bin ends where its first begins.
} where edges.size >= 2
  claim if @period is none { are_in_order(@edges) and not @is_closed }

spec fn are_in_order(edges: [F64]) -> Bool {
  (every edge in edges { edge.is_finite() }) and every at in 1..edges.size {
    if edges[0] < edges[1] { edges[at - 1] < edges[at] } else { edges[at - 1] > edges[at] }
  }
}

// Makes an axis from finite edges. They may fall, as latitudes often do.
pub fn Axis.new(edges: [F64]) -> Axis fails Problem {
  if edges.size < 2 { fail :too_few_edges }
  if edges.find_where(edge => not edge.is_finite()) is some(at) { fail :bad_edge(at) }

  for at in 1..edges.size {
    is_in_order = if edges[0] < edges[1] {
      edges[at - 1] < edges[at]
    } else {
      edges[at - 1] > edges[at]
    }

    if not is_in_order { fail :edge_out_of_order(at) }
  }

  axis = Axis { edges }
  if not axis.span().is_finite() { fail :too_large }
  axis
}

// Makes an axis on which x and x + period are the same place, such as a longitude or a time of day.
// The edges may span any one period or less, so 22:00 to 06:00 is [22, 30].
pub fn Axis.wrapping(edges: [F64], period: F64) -> Axis fails Problem {
  var axis = Axis(edges)
  if not (period.is_finite() and period > 0.0) { fail :bad_period }
  axis.period = period

  excess = (axis.span() - period) / period
  slack = max(closing_slack, axis.span_error() / period)
  if excess > slack { fail :longer_than_period }
  if excess >= -slack {
    axis.is_closed = true
    axis.edges[axis.bin_count()] = edges[0] + axis.direction() * period
  }

  error = axis.shift_error()
  if not error.is_finite() { fail :too_large }
  for bin in 0..axis.bin_count() {
    width = axis.direction() * (axis.edges[bin + 1] - axis.edges[bin])
    if width <= 4.0 * error { fail :too_narrow_to_wrap(bin) }
  }

  axis
}

pub fn Axis.bin_count(self) -> Size { @edges.size - 1 }

// Returns 1 if the edges rise, and -1 if they fall.
internal fn Axis.direction(self) -> F64 {
  if @edges[0] < @edges[1] { 1.0 } else { -1.0 }
}

// Returns how far rounding may move an edge that's shifted by whole periods. It's infinite if such
// a shift could overflow.
internal fn Axis.shift_error(self) -> F64 {
  period = @period else return 0.0
  4.0 * (@edges[0].abs() + period) * F64.epsilon()
}

fn Axis.span(self) -> F64 { (@edges[@bin_count()] - @edges[0]).abs() }

// Returns how far off the span may be, if each end was rounded twice: in a sum, and to a new unit.
fn Axis.span_error(self) -> F64 {
  2.0 * F64.epsilon() * max(@edges[0].abs(), @edges[@bin_count()].abs())
}

internal fn Axis.width(self, bin: Int) -> F64 { @distance(bin, bin + 1) }

fn Axis.distance(self, edge: Int, other: Int) -> F64 { (@edges[other] - @edges[edge]).abs() }

// Returns the width of the narrower of the bins that end at an edge.
internal fn Axis.narrowest_at(self, edge: Int) -> F64 {
  last = @bin_count()
  if 0 < edge < last {
    return min(@distance(edge, edge - 1), @distance(edge, edge + 1))
  }

  if @is_closed { return min(@width(0), @width(last - 1)) }
  @distance(edge, if edge == 0 { 1 } else { last - 1 })
}

// Returns where an edge is. If the axis wraps, that's in the turn that brings it nearest to
// `place`.
internal fn Axis.edge_near(self, edge: Int, place: F64) -> F64 {
  period = @period else return @edges[edge]
  ((place - @edges[edge]) / period).round().mul_add(period, @edges[edge])
}

// Returns the numbers of the edges before and after a place. For a place that's in no bin, they're
// the last and the first.
internal fn Axis.edges_around(self, place: F64) -> (Int, Int) {
  claim if @period is none { @are_around(result.0, result.1, place) }

  here = @in_own_turn(place)
  after = @edges.partition_point(edge => @precedes(edge, here))
  if 0 < after < @edges.size { (after - 1, after) } else { (@bin_count(), 0) }
}

internal spec fn Axis.are_around(self, before: Int, after: Int, place: F64) -> Bool {
  if not (0 <= before < @edges.size and 0 <= after < @edges.size) { return false }

  (is_past, is_short) = (@precedes(@edges[before], place), not @precedes(@edges[after], place))
  if after == 0 {
    before == @bin_count() and (is_past or is_short)
  } else {
    before == after - 1 and is_past and is_short
  }
}

internal fn Axis.precedes(self, a: F64, b: F64) -> Bool {
  if @edges[0] < @edges[1] { a < b } else { a > b }
}

// Moves a place by whole periods, into the turn that starts at the first edge.
fn Axis.in_own_turn(self, place: F64) -> F64 {
  turn = (@period else return place) * @direction()
  ((@edges[0] - place) / turn).ceil().mul_add(turn, place)
}

// An edge could move to a place, and leave something of the bin that it moves into.
internal fn Axis.can_move(self, edge: Int, place: F64) -> Bool {
  ahead = if @precedes(@edges[edge], place) { edge } else { edge - 1 }
  bin = if @is_closed { ahead.floor_mod(@bin_count()) } else { ahead }
  not (0 <= bin < @bin_count()) or (place - @edges[edge]).abs() + @shift_error() < @width(bin)
}

// Returns the axis with other edges, whose ends are within a tiny share of a bin of its own.
internal fn Axis.with_edges(self, edges: [F64]) -> Axis fails Problem {
  if @period is none { Axis(edges) } else { Axis { edges, period: @period, is_closed: @is_closed } }
}

// Returns the volume of a share of a bin, in the grid that the axes make. The exponent is kept
// apart, so that a tiny share of a vast bin can't overflow or underflow along the way.
pub fn volume(axes: [Axis], bin: Int, share: F64) -> F64 {
  claim not (result < 0.0)

  var product = share, exponent = 0, rest = bin
  for axis in reverse axes {
    (mantissa, shift) = product.frexp()
    product = mantissa * axis.width(rest % axis.bin_count())
    exponent += shift
    rest /= axis.bin_count()
  }

  product.ldexp(exponent).abs()
}
