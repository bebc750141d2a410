import random
import ../tests/cases { mapping_of, random_dimensions, rough_mapping, with_weights }

test "overlaps in two dimensions multiply, and bins are numbered row by row" {
  mapping = Mapping([Axis([0, 4]), Axis([0, 2, 4])], [Axis([0, 1, 5]), Axis([0, 1, 2, 3])])
  expect mapping.old_bin_count == 2 and mapping.new_bin_count == 6
  expect mapping.overlaps(1) == [
    Overlap { target: 2, share_of_old: 0.125, share_of_new: 1 },
    Overlap { target: none, share_of_old: 0.125, share_of_new: 0 },
    Overlap { target: 5, share_of_old: 0.375, share_of_new: 0.75 },
    Overlap { target: none, share_of_old: 0.375, share_of_new: 0 },
  ]
}

test "coverage in two dimensions multiplies" {
  mapping = Mapping([Axis([0, 4]), Axis([0, 2])], [Axis([0, 1, 5]), Axis([0, 1, 3, 4])])
  expect mapping.coverage() == [1, 0.5, 0, 0.75, 0.375, 0]
}

test "both grids need the same number of axes" {
  axis = Axis([0, 1])
  expect Mapping([axis], [axis, axis]) fails :axis_counts_differ(1, 2)
}

test "a grid whose bins can't be numbered is refused" {
  axes = List.filled(70, Axis([0, 1, 2]))
  expect Mapping(axes, axes) fails :too_large
}

test "an axis wraps in the same way in both grids" {
  plain = Axis([0, 1])
  other = each(plain, Axis.wrapping([0, 1], 24))
  expect Mapping([plain, Axis.wrapping([0, 1], 360)], [plain, other]) fails :periods_differ(1)
}

test "an old bin's blocks of weight line up with its overlaps" (seed: u32) {
  var rng = random.new(seed)
  grids = if each(true, false) {
    rough_mapping(edit rng)
  } else {
    mapping_of(random_dimensions(edit rng), 0.1)
  }

  mapping = with_weights(edit rng, grids)
  weighting = mapping.weighting else return
  for bin in 0..mapping.old_bin_count {
    overlaps = mapping.overlaps_by_widths(bin)
    expect weighting.blocks(bin).size == overlaps.size
    expect weighting.targets(bin, _ => true) == overlaps.filter_map(overlap => overlap.target)
  }
}
