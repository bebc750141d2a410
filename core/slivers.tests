test "a sliver is small beside both of its bins, whether it's given as shares or as a width" {
  (old_width, new_width, expected) =
    each((1024.0, 2e9, true), (999.0, 2e9, false), (1024.0, 0.99e9, false))
  expect is_sliver(1.0 / old_width, 1.0 / new_width) == expected
  expect (1.0 <= widest(old_width, new_width)) == expected
  expect (1.0 <= widest_beside(old_width) and nearly_reaches(1.0 - 1.0 / new_width, 1)) == expected
}
