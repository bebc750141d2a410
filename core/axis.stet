// One dimension of a grid.
import ./problem { Problem }

// Bin i lies between edges i and i + 1. The edges either all rise or all fall.
pub type Axis { pub readonly edges: List<F64> } where edges.size >= 2

// Makes an axis from finite edges. They may fall, as latitudes often do.
pub fn Axis.new(edges: [F64]) -> Axis fails Problem {
  if edges.size < 2 { fail :too_few_edges }
  if edges.find_where(edge => not edge.is_finite()) is some(at) { fail :bad_edge(at) }

  axis = Axis { edges }
  for at in 1..edges.size {
    if axis.direction() * (edges[at] - edges[at - 1]) <= 0.0 { fail :edge_out_of_order(at) }
  }

  if not axis.span().is_finite() { fail :too_large }
  axis
}

pub fn Axis.bin_count(self) -> Size { @edges.size - 1 }

// Returns 1 if the edges rise, and -1 if they fall.
internal fn Axis.direction(self) -> F64 {
  if @edges[0] < @edges[1] { 1.0 } else { -1.0 }
}

fn Axis.span(self) -> F64 { (@edges[@bin_count()] - @edges[0]).abs() }

internal fn Axis.width(self, bin: Int) -> F64 { (@edges[bin + 1] - @edges[bin]).abs() }

// Returns the product of a bin's widths, in the grid that the axes make.
pub fn volume(axes: [Axis], bin: Int) -> F64 {
  var product = 1.0, rest = bin
  for axis in reverse axes {
    product *= axis.width(rest % axis.bin_count())
    rest /= axis.bin_count()
  }

  product
}
