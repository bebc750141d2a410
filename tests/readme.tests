// The examples in README.md.
import rebin { Axis, Mapping, Uncertainty, Weights }
import system { FakeStdout }

fn first_program() {
  mapping = Mapping([Axis([0, 20, 60, 80])], [Axis([10, 40, 70, 90])])
  people: List<Int?> = [400, 900, 100]
  rebinned = rebin.counts(mapping, people, uncertainty: Uncertainty.poisson(people))
  errors = rebinned.uncertainty else panic("errors were passed in")

  for band, value in rebinned.values {
    if value is some(count) and errors.error(band) is some(error) {
      Console.print("Band {band}: {count} ± {error.to_fixed(2)}")
    } else {
      Console.print("Band {band}: missing, with a coverage of {rebinned.coverage[band]}")
    }
  }

  Console.print("Outside: {rebinned.outside}, withheld: {rebinned.withheld}")
  if errors.correlation(0, 1) is some(r) { Console.print("Correlation: {r.to_fixed(2)}") }
}

test "the first program prints what's shown" {
  var stdout = FakeStdout.new()
  with Console = edit stdout { first_program() }
  expect stdout.out.utf8_lossy().lines() == [
    "Band 0: 650 ± 18.03",
    "Band 1: 500 ± 15.81",
    "Band 2: missing, with a coverage of 0.5",
    "Outside: 200, withheld: 50",
    "Correlation: 0.79",
  ]
}

test "a population says where the people are" {
  ages = [Axis([60, 70, 80, 100])]
  people = Weights(ages, [500, 300, 200])

  split = Mapping([Axis([60, 100])], [Axis([60, 65, 80, 100])], people)
  expect rebin.counts(split, [1000]).values == [250, 550, 200]  // By widths, [125, 375, 500].

  joined = Mapping(ages, [Axis([60, 100])], people)
  death_rates = rebin.averages(joined, [1, 3, 13])
  expect death_rates.values is [some(rate)] and rate.is_near(4, 1e-12)  // By widths, 7.5.
}

test "quarters of a count are as uncertain as if they'd been counted" {
  quarters = Mapping([Axis([0, 4])], [Axis([0, 1, 2, 3, 4])])
  errors = Uncertainty.poisson([100])
  split = rebin.counts(quarters, [100], uncertainty: errors, scatter: true)

  expect split.values == [25, 25, 25, 25]
  expect split.uncertainty?.error(0) is some(error) and error.is_near(5, 1e-12)  // Without, 2.5.
}
