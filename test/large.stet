// Rebins grids of about a million bins, checks their totals, and prints how long each call took.
import random
import rebin { Axis, Mapping, Options, Uncertainty, Weights }
import ../tests/grids { as_floats, even_axis, unit_cube }

data Unbalanced { grid: Text }

// If just the last axis changes, `bands` is its number of new bins. No count is below `least`.
fn run(grid: Str, mapping: Mapping, bands: Size? = none, least: Int = 0) {
  var rng = random.new(1)
  counts: List<Int?> =
    List.filled_by(mapping.old_bin_count, bin => least + bin % 1000 + rng.below(3))
  values = as_floats(counts)
  total = counts.sum(count => count else 0)
  options = Options { slope: :limited }

  start = Clock.monotonic()
  fair = rebin.amounts(mapping, values, options)
  after_amounts = Clock.monotonic()
  whole = rebin.counts(mapping, counts, options)
  after_counts = Clock.monotonic()
  means = rebin.averages(mapping, values, options, Uncertainty.poisson(counts))
  Console.print(
    "{grid}: amounts {after_amounts - start}, counts {after_counts - after_amounts}, averages with errors {Clock.monotonic() - after_counts}"
  )

  fair_total = fair.values.sum(value => value else 0.0) + fair.outside + fair.withheld
  if whole.values.sum(count => count else 0) + whole.outside + whole.withheld != total
      or not fair_total.is_near(F64(total), F64(total) * 1e-10)
      or means.coverage != whole.coverage {
    fail Unbalanced { grid }
  }

  var excesses = List.filled(bands else 0, 0.0)
  for bin, count in whole.values {
    excess = F64(count else 0) - (fair.values[bin] else 0.0)
    if excess.abs() > 1.001 { fail Unbalanced { grid } }
    if bands is some(band_count) { excesses[bin % band_count] += excess }
  }

  excesses += [F64(whole.outside) - fair.outside, F64(whole.withheld) - fair.withheld]
  if excesses.any(excess => excess.abs() >= 1.0) { fail Unbalanced { grid } }
}

// Takes errors to a coarse grid and back, where each fine bin depends on thousands of others.
fn run_round_trip(fine: [Axis], coarse: [Axis]) {
  (there, back) = (Mapping(fine, coarse), Mapping(coarse, fine))
  ones = List<F64?>.filled(there.old_bin_count, 1.0)

  start = Clock.monotonic()
  joined = rebin.amounts(there, ones, uncertainty: Uncertainty.independent(ones))
  split = rebin.amounts(back, joined.values, uncertainty: joined.uncertainty)
  Console.print("round trip: amounts with errors {Clock.monotonic() - start}")

  errors = split.uncertainty else panic("errors were passed")
  error = errors.error_of_sum(List.filled_by(ones.size, bin => bin)) else panic("no bin is missing")
  if not error.is_near(F64(ones.size).sqrt(), 1e-6) { fail Unbalanced { grid: "round trip" } }
}

// Takes a map of 100 by 100 cells to 70 by 70, by weights that are 0 in a third of their bins.
fn run_weighted(rows: Size, columns: Size) {
  var rng = random.new(1)
  weights = List.filled_by(rows * columns, _ => F64(rng.below(3)))
  (grid, cells) = ("{rows} by {columns} weights", 100 * 100)

  start = Clock.monotonic()
  mapping = Mapping(
    unit_cube([100, 100]),
    unit_cube([70, 70]),
    Weights(unit_cube([rows, columns]), weights),
  )
  counts = List<Int?>.filled(cells, 1000)
  whole = rebin.counts(mapping, counts)

  // Every new cell has a missing value, so what's withheld is the weight of the even rows.
  stripes = List.filled_by(cells, cell => if cell / 100 % 2 == 0 { some(1.0) } else { none })
  means = rebin.averages(mapping, stripes, uncertainty: Uncertainty.poisson(counts))
  Console.print("{grid}: mapping, counts and averages with errors {Clock.monotonic() - start}")

  striped = weights.chunks(weights.size / 50).map(pair => pair[..pair.size / 2].sum()).sum()
  if whole.values.sum(count => count else 0) != 1000 * cells
      or not means.withheld.is_near(striped, 1e-9 * striped) {
    fail Unbalanced { grid }
  }
}

// Rebins Poisson counts through a series of grids, with their scatter. Only the last call may have
// to round, since a rounded count no longer has the error of a Poisson one.
fn run_scatter(name: Str, grids: [List<Axis>]) {
  var counts = List<Int?>.filled(Mapping(grids[0], grids[1]).old_bin_count, 7_000_000)
  var errors: Uncertainty? = Uncertainty.poisson(counts)
  for at in 1..grids.size {
    mapping = Mapping(grids[at - 1], grids[at])
    fair = rebin.amounts(mapping, as_floats(counts))

    start = Clock.monotonic()
    whole = rebin.counts(mapping, counts, uncertainty: errors, scatter: true)
    Console.print("{name}, call {at}: counts with scatter {Clock.monotonic() - start}")

    (counts, errors) = (whole.values, whole.uncertainty)
    for bin, value in fair.values {
      expected = (value else panic("no bin is missing")).sqrt()
      if not (errors?.error(bin) is some(error) and error.is_near(expected, 1e-9 * expected)) {
        fail Unbalanced { grid: name }
      }
    }

    // Poisson counts are independent, so a total's error is its square root.
    half = List.filled_by(counts.size / 2, bin => bin)
    expected = half.sum(bin => fair.values[bin] else panic("no bin is missing")).sqrt()
    if not (errors?.error_of_sum(half) is some(error)
        and error.is_near(expected, 1e-9 * expected)) {
      fail Unbalanced { grid: name }
    }
  }
}

fn main() {
  run("line", Mapping([even_axis(0, 1, 1_000_000)], [even_axis(0.01, 1.01, 999_983)]))
  run(
    "globe",
    Mapping(
      [even_axis(90, -90, 720), even_axis(0, 360, 1440, period: 360)],
      [even_axis(-90, 90, 601), even_axis(-180, 180, 1201, period: 360)],
    ),
  )
  run("cube", Mapping(unit_cube([100, 100, 100]), unit_cube([37, 37, 37])))
  districts = even_axis(0, 1, 10_000)
  run(
    "ages",
    Mapping([districts, even_axis(0, 1, 100)], [districts, even_axis(0, 1, 97)]),
    bands: 97,
  )
  (one, many) = (Axis([0, 1]), even_axis(0, 1, 1_000_000))
  run("split", Mapping([one], [many]))
  run("join", Mapping([many], [one]))

  // These have nearly as many counts as the bounds are promised for.
  (wide, inset) = (Axis([0, 7]), Axis([1, 4, 8]))
  run("large split", Mapping([one, wide], [many, inset]), least: 999_999_123_457)
  run("large join", Mapping([many, wide], [one, inset]), least: 999_000)

  run_round_trip(unit_cube([1000, 1000]), unit_cube([7, 7]))

  run_weighted(1000, 1000)
  run_weighted(1_000_000, 1)

  run_scatter("10,000 ways", [[one], [even_axis(0, 1, 10_000)]])
  run_scatter("map", [unit_cube([1000, 1000]), unit_cube([999, 999])])
  fine = unit_cube([1000, 1000])
  run_scatter("columns", [unit_cube([1, 1]), fine, unit_cube([1, 1000]), fine])
}
