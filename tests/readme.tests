// The example of weights in README.md.
import rebin { Axis, Mapping, Weights }

test "a population says where the people are" {
  ages = [Axis([60, 70, 80, 100])]
  people = Weights(ages, [500, 300, 200])

  split = Mapping([Axis([60, 100])], [Axis([60, 65, 80, 100])], people)
  expect rebin.counts(split, [1000]).values == [250, 550, 200]  // By widths, [125, 375, 500].

  joined = Mapping(ages, [Axis([60, 100])], people)
  death_rates = rebin.averages(joined, [1, 3, 13])
  expect death_rates.values is [some(rate)] and rate.is_near(4, 1e-12)  // By widths, 7.5.
}
