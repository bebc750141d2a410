import ./tests/calls { any_coverage }
import ./tests/grids { line, unit_bins }

test "amounts are split by width and added up" {
  rebinned = amounts(line([0, 4, 8], [0, 1, 6, 8]), [8, 20])
  expect rebinned.values == [2, 16, 10] and rebinned.coverage == [1, 1, 1]
  expect rebinned.outside == 0 and rebinned.withheld == 0
}

test "what's outside the new edges or in a missing bin is reported apart" {
  rebinned = amounts(line([0, 4, 8], [1, 6, 10, 11]), [8, 20])
  expect rebinned.values == [16, none, none] and rebinned.coverage == [1, 0.5, 0]
  expect rebinned.outside == 2 and rebinned.withheld == 10
}

test "a bin that's covered as much as is required keeps what landed in it" {
  mapping = line([0, 4, 8], [1, 6, 10, 11])
  expect amounts(mapping, [8, 20], Options { required_coverage: 0.5 }).values == [16, 10, none]
  expect amounts(mapping, [8, 20], any_coverage).values == [16, 10, none]
}

test "a missing old value lowers the coverage" {
  rebinned = amounts(line([0, 4, 8], [0, 1, 5, 8]), [8, none])
  expect rebinned.values == [2, none, none] and rebinned.coverage == [1, 0.75, 0]
  expect rebinned.withheld == 6
}

test "amounts move in two dimensions" {
  halves = Axis([0, 2, 4])
  mapping = Mapping([halves, halves], [Axis([0, 3, 4]), Axis([4, 1])])
  rebinned = amounts(mapping, [4, 8, 12, 16])
  expect rebinned.values == [21, 11] and rebinned.outside == 8
}

test "values that don't fit the mapping, or aren't numbers, are refused" {
  mapping = line([0, 1, 2], [0, 2])
  expect amounts(mapping, [1]) fails :wrong_value_count(2, 1)
  expect amounts(mapping, [1, each(F64.nan(), F64.infinity())]) fails :bad_value(1)
}

test "a sum that overflows is refused, wherever it lands" {
  mapping = line([0, 1, 2], each([0.0, 2.0], [0.0, 3.0], [5.0, 6.0]))
  expect amounts(mapping, [1e308, 1e308]) fails :too_large
}

test "averages are weighted by width, and not divided when a bin is split" {
  expect averages(line([0, 4, 8], [0, 1, 3, 7, 8]), [8, 20]).values == [8, 8, 17, 20]
}

test "a partly covered bin gets the average of its covered part" {
  rebinned = averages(line([0, 1, 4, 6], [0, 8]), [8, 20, none], any_coverage)
  expect rebinned.values == [17] and rebinned.coverage == [0.5]
}

test "averages that are left out are reported times their volume" {
  mapping = Mapping([Axis([0, 4, 8]), Axis([0, 3])], [Axis([1, 6, 10]), Axis([0, 3])])
  rebinned = averages(mapping, [8, 20])
  expect rebinned.values[1] is none
  expect rebinned.outside == 8.0 * 1.0 * 3.0 and rebinned.withheld == 20.0 * 2.0 * 3.0
}

test "a constant average stays exactly as it is" {
  level = each(100.0, 0.1, -1e308)
  mapping = line([0, 0.1, 0.3, 0.7, 1.1, 1.3], [0, 0.9, 1.3])
  expect averages(mapping, List.filled(5, some(level))).values == [level, level]
}

test "counts stay whole, and what's left out is reported apart" {
  rebinned = counts(line([0, 3, 6], [1, 5, 7]), [10, 30])

  // The fair shares are 26.67 and 3.33, and either could have got the odd count.
  expect rebinned.values == [26, none] and rebinned.outside == 4 and rebinned.withheld == 10
}

test "counts that divide evenly aren't rounded" {
  third = each(1, 3, 1_000_000_007)
  expect counts(line([0, 0.3], [0, 0.1, 0.2, 0.3]), [3 * third]).values == [third, third, third]
}

test "a few counts in a wide bin are spread along it" {
  rebinned = counts(line([0, 100], unit_bins(100).edges), [5])
  expect rebinned.values.chunks(20).all(fifth => fifth.sum(count => count else 0) == 1)
}

test "counts too large for a float are still exact" {
  most = Int.max_value()
  expect counts(line([0, 1, 2], [0, 1, 2]), [most - 1, 1]).values == [most - 1, 1]
  expect counts(line([0, 1, 2], [0, 2]), [most - 1, 1]).values == [most]
  expect counts(line([0, 3], [0, 1, 2, 3]), [most]).values.sum(count => count else 0) == most
}

test "counts that are negative, too many or don't fit the mapping are refused" {
  mapping = line([0, 1, 2], [0, 2])
  expect counts(mapping, [1, -1]) fails :negative_count(1)
  expect counts(mapping, [Int.max_value(), 1]) fails :too_large
  expect counts(mapping, [1, 2, 3]) fails :wrong_value_count(2, 3)
}

test "the halves of a bin are fully correlated, and rejoin with the old error" {
  errors = Uncertainty.poisson([16, 9])
  split = counts(line([0, 2, 4], [0, 1, 2, 4]), [16, 9], uncertainty: errors)
  expect split.uncertainty?.errors() == [2, 2, 3]
  expect split.uncertainty?.correlations() == [Correlation { a: 0, b: 1, coefficient: 1 }]

  joined = counts(line([0, 1, 2, 4], [0, 2, 4]), split.values, uncertainty: split.uncertainty)
  expect joined.uncertainty?.errors() == [4, 3]
}

test "an average's error is that of its covered part, and a missing bin has none" {
  errors = Uncertainty.independent([6, 8])
  rebinned = averages(line([0, 1, 2], [0, 4, 5]), [1, 2], any_coverage, errors)
  expect rebinned.uncertainty?.errors() == [5, none]
}

test "every value needs an error, and their sum has to fit" {
  mapping = line([0, 1, 2], [0, 2])
  expect amounts(mapping, [1, 2], uncertainty: Uncertainty.independent([
    1,
  ])) fails :wrong_error_count(2, 1)
  expect amounts(mapping, [1, 2], uncertainty: Uncertainty.independent([1, none])) fails :bad_error(
    1
  )
  huge = Uncertainty.independent([1.5e308, 1.5e308])
  expect amounts(mapping, [1, 2], uncertainty: huge) fails :too_large
}

test "only new bins that share an old one are correlated" {
  // The first new bin has all of a narrow old bin, and half of one that's twice as wide.
  mapping = line([0, 1, 3, 4], [0, 2, 3, 4, 5])
  (kind, expected) = each((Kind.amounts, 0.2.sqrt()), (Kind.averages, 0.5.sqrt()))
  expect correlations(mapping, kind) is [pair]
    and pair.a == 0
    and pair.b == 1
    and pair.coefficient.is_near(expected, 1e-15)
  expect correlations(line([0, 1, 3, 4], [0, 3, 4]), kind).is_empty()
}

test "a problem says what's wrong, and where" {
  expect "{Problem.wrong_value_count(4, 3)}" == "there are 4 old bins, but 3 values"
  expect "{Problem.bad_edge(2)}" == "edge 2 isn't a finite number"
}

test "an open band is missing if some of its ages have no data, however far off its end is" {
  end = each(120.0, 1e12, 1e99)
  expect counts(line([0, 65, 85, end], [0, 65, end]), [800, none, 20]).values == [800, none]
  expect counts(line([70, 85, end], [65, end]), [100, 20]).values == [none]
}

test "a wide energy channel is missing if its first decades have no data" {
  mapping = line([1, 10, 100, 1e3, 1e6, 1e13], [1, 1e13])
  expect counts(mapping, [none, none, none, 50, 6]).values == [none]
}
