// Why multiplying out the axes' pieces gives overlaps that lie where they say they do.
part of mapping

// The target is one that an old bin reaches, in the grids of the first `count` axes.
spec fn Mapping.leads_to(self, old_bin: Int, target: Size?, count: Int) -> Bool {
  (target is none
      or target is some(bin) and (bin + 1) * bins_from(@aligned_axes, count) <= @new_bin_count)
    and reaches(@old_axes, old_bin / bins_from(@old_axes, count), @aligned_axes, target, count)
}

proof fn leads_further(
  mapping: Mapping,
  old_bin: Int,
  axis: Int,
  outer: Size?,
  inner: Size?,
  target: Size?,
) {
  require 0 <= axis < mapping.cuts.size and old_bin >= 0 and mapping.leads_to(old_bin, outer, axis)

  spec from = mapping.old_axes[axis]
  spec to = mapping.aligned_axes[axis]
  spec stride = bins_from(mapping.old_axes, axis + 1)

  require reaches_along(from, old_bin / stride % from.bin_count(), to, inner)
  require if outer is some(a) and inner is some(b) {
    target is some(bin) and bin == a * to.bin_count() + b
  } else {
    target is none
  }

  claim mapping.leads_to(old_bin, target, axis + 1)

  divides_twice(old_bin, stride, from.bin_count())
  if outer is some(a) and inner is some(b) {
    numbers_by_rows(a, b, to.bin_count(), bins_from(mapping.aligned_axes, axis + 1))
  }
}

proof fn divides_twice(n: Int, first: Int, second: Int) {
  require n >= 0 and first > 0 and second > 0
  claim n / (second * first) == n / first / second
}

proof fn numbers_by_rows(row: Int, column: Int, width: Int, stride: Int) {
  require row >= 0 and 0 <= column < width and stride > 0
  claim (row * width + column) / width == row and (row * width + column) % width == column
  claim (row * width + column + 1) * stride <= (row + 1) * (width * stride)
}

proof fn same_bins(from: [Axis], to: [Axis], first: Int) {
  require from.size == to.size and 0 <= first <= from.size
  decreases from.size - first
  claim if every axis in 0..from.size { from[axis].edges == to[axis].edges } {
    bins_from(from, first) == bins_from(to, first)
  }

  if first < from.size { same_bins(from, to, first + 1) }
}

// Floats that are equal may still differ in the sign of a zero.
proof fn keeps_product(a: F64, b: F64, x: F64, y: F64) {
  require a == x and b == y and 0.0 <= a <= 1.0 and 0.0 <= b <= 1.0
  claim a * b == x * y
}
