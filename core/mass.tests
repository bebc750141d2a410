fn total_of(numbers: [F64]) -> F64 { total(numbers, number => Mass(number)).value() }

test "masses that are too small for a float keep their proportions" {
  tiny = Mass(5e-324).times(Mass(1e-300))
  whole = total([1.0, 0.0, 3.0], times => tiny.times(Mass(times)))
  expect tiny.value() == 0 and not tiny.is_zero()
  expect tiny.share_of(whole) == 0.25
}

test "nothing has a share of 0, and there's no share of nothing" {
  nothing = Mass(each(0.0, -0.0))
  expect nothing.share_of(Mass(3)) == 0.0 and nothing.share_of(nothing) is none
}

test "a total loses nothing to rounding, in any order of sizes" {
  expect total_of([]) == 0 and total_of(List.filled(1000, 0.1)) == 100
  expect total_of([1, 1e16, 1]) == 1e16 + 2.0
  expect total_of([5e-324, 1e308, 5e-324]) == 1e308
}
