// A grid has one axis for each dimension. Its bins are numbered row by row, so the last axis
// changes fastest.
import ./axis { Axis }
import ./geometry { bins_from }
import ./problem { Problem }

pub fn bin_count(axes: [Axis]) -> Size fails Problem {
  claim if succeeds { result == bins_from(axes, 0) }

  var count: Size = 1
  for at, axis in axes {
    invariant count * bins_from(axes, at) == bins_from(axes, 0)

    product = count.checked_mul(axis.bin_count()) else fail :too_large
    count = Size.of(product) else fail :too_large
  }

  count
}

// Returns how far along one of a grid's axes a bin is.
pub fn position(axes: [Axis], bin: Int, axis: Int) -> Int {
  claim result == bin / bins_from(axes, axis + 1) % axes[axis].bin_count()

  bin / stride(axes, axis) % axes[axis].bin_count()
}

// Returns how much a bin's number grows with one step along an axis.
pub fn stride(axes: [Axis], axis: Int) -> Int {
  claim result == bins_from(axes, axis + 1)

  var product = 1
  for at, later in axes[axis + 1..] {
    invariant product * bins_from(axes, axis + 1 + at) == bins_from(axes, axis + 1)

    product *= later.bin_count()
  }

  product
}
