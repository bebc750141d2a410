// The examples of weights and of the scatter in README.md.
import rebin { Axis, Mapping, Uncertainty, Weights }

test "a population says where the people are" {
  ages = [Axis([60, 70, 80, 100])]
  people = Weights(ages, [500, 300, 200])

  split = Mapping([Axis([60, 100])], [Axis([60, 65, 80, 100])], people)
  expect rebin.counts(split, [1000]).values == [250, 550, 200]  // By widths, [125, 375, 500].

  joined = Mapping(ages, [Axis([60, 100])], people)
  death_rates = rebin.averages(joined, [1, 3, 13])
  expect death_rates.values is [some(rate)] and rate.is_near(4, 1e-12)  // By widths, 7.5.
}

test "quarters of a count are as uncertain as if they'd been counted" {
  quarters = Mapping([Axis([0, 4])], [Axis([0, 1, 2, 3, 4])])
  errors = Uncertainty.poisson([100])
  split = rebin.counts(quarters, [100], uncertainty: errors, scatter: true)

  expect split.values == [25, 25, 25, 25]
  expect split.uncertainty?.error(0) is some(error) and error.is_near(5, 1e-12)  // Without, 2.5.
}
