// Why the bins of a pool all reach the same targets.
part of pools

pub spec fn Pools.are_of(self, mapping: Mapping) -> Bool {
  if not @joins_bins { return @count == mapping.old_bin_count }

  @numbers.size == mapping.old_bin_count
    and every bin, pool in @numbers { stands_in(mapping, @stand_ins.get(pool)?.bin, bin) }
}

// There's a stand-in, and it reaches the same targets as the old bin.
spec fn stands_in(mapping: Mapping, stand_in: Size?, bin: Int) -> Bool {
  stand_in is some(other) and every target: Int? {
    mapping.reaches(other, target) == mapping.reaches(bin, target)
  }
}

// Two old bins reach the same targets, in the grids of the first `count` axes.
spec fn reach_alike(mapping: Mapping, first: Int, bin: Int, count: Int) -> Bool {
  first >= 0 and every target: Int? {
    reaches(mapping.old_axes, first, mapping.aligned_axes, target, count)
      == reaches(mapping.old_axes, bin, mapping.aligned_axes, target, count)
  }
}

proof fn alike_further(mapping: Mapping, axis: Int, bin: Int, outer: Int, inner: Int) {
  require 0 <= axis < mapping.cuts.size and bin >= 0

  spec from = mapping.old_axes[axis]
  spec to = mapping.aligned_axes[axis]
  spec bins = from.bin_count()

  require reach_alike(mapping, outer, bin / bins, axis) and 0 <= inner < bins
  require inner == bin % bins or share_target(mapping.cuts[axis], inner, bin % bins)

  claim reach_alike(mapping, outer * bins + inner, bin, axis + 1)

  if inner != bin % bins and to.period is none {
    target = mapping.cuts[axis].pieces[inner][0].target
    reaches_only(from, inner, to, target)
    reaches_only(from, bin % bins, to, target)
  }
}

proof fn reaches_only(from: Axis, bin: Int, to: Axis, target: Int?) {
  require from.period is none and to.period is none and lies_within(from, bin, to, target)
  claim every other: Int? { reaches_along(from, bin, to, other) == (other == target) }
}
