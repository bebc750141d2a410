// The scatter of split counts, on small examples.
import rebin { Axis, Mapping, Options, Uncertainty, Weights }
import ./calls { errors_of, shown_errors }
import ./grids { even_axis, line, unit_bins }

fn quarters() -> Mapping { line([0, 4], [0, 1, 2, 3, 4]) }

test "quarters of a Poisson count get the errors that counting them would give" {
  errors = Uncertainty.poisson([100])
  split = rebin.counts(quarters(), [100], uncertainty: errors, scatter: true)
  expect split.values == [25, 25, 25, 25] and shown_errors(split) == "5.000 5.000 5.000 5.000"
  expect shown_errors(rebin.counts(quarters(), [100], uncertainty: errors))
    == "2.500 2.500 2.500 2.500"
}

test "with no errors passed, the scatter is all of the error" {
  expect shown_errors(rebin.counts(quarters(), [100], scatter: true)) == "4.330 4.330 4.330 4.330"
  expect rebin.counts(quarters(), [100]).uncertainty is none
}

test "the scatter adds to any error that's passed, and a count of 0 has none" {
  wide = rebin.counts(quarters(), [100], uncertainty: Uncertainty.independent([20]), scatter: true)
  expect shown_errors(wide) == "6.614 6.614 6.614 6.614"

  empty = rebin.counts(quarters(), [0], uncertainty: Uncertainty.independent([2]), scatter: true)
  expect shown_errors(empty) == "0.500 0.500 0.500 0.500"
}

test "a share is of the whole old bin, including what's outside or withheld" {
  people: List<Int?> = [400, 900, 100]
  mapping = line([0, 20, 60, 80], [10, 40, 70, 90])
  split = rebin.counts(mapping, people, uncertainty: Uncertainty.poisson(people), scatter: true)
  expect split.values == [650, 500, none] and shown_errors(split) == "25.495 22.361 missing"
  expect split.outside == 200 and split.withheld == 50
}

test "the scatter goes by the weights" {
  weights = Weights([Axis([60, 70, 80, 100])], [500, 300, 200])
  mapping = Mapping([Axis([60, 100])], [Axis([60, 65, 80, 100])], weights)
  split = rebin.counts(mapping, [1000], uncertainty: Uncertainty.independent([100]), scatter: true)
  expect split.values == [250, 550, 200] and shown_errors(split) == "28.504 57.206 23.664"
}

test "the scatter goes by volumes in two dimensions" {
  mapping = Mapping([Axis([0, 2]), Axis([0, 4])], [Axis([0, 1, 2]), Axis([0, 1, 4])])
  split = rebin.counts(mapping, [160], scatter: true)
  expect split.values == [20, 60, 20, 60] and shown_errors(split) == "4.183 6.124 4.183 6.124"
}

test "the scatter goes by the slope" {
  mapping = line([0, 2, 4, 6], [0, 2, 3, 4, 6])
  split = rebin.counts(mapping, [80, 160, 240], Options { slope: :limited }, scatter: true)
  expect split.values == [80, 70, 90, 240] and shown_errors(split) == "0.000 6.275 6.275 0.000"
}

test "the scatter goes by the shares before they're rounded" {
  errors = Uncertainty.poisson([3])
  split = rebin.counts(line([0, 2], [0, 1, 2]), [3], uncertainty: errors, scatter: true)
  expect shown_errors(split) == "1.225 1.225"
}

test "what one half of an exact count gains, the other loses" {
  errors = errors_of(rebin.counts(line([0, 2], [0, 1, 2]), [100], scatter: true))
  expect errors.errors() == [5, 5] and errors.correlation(0, 1) == -1
  expect errors.error_of_sum([0, 1]) == 0
}

test "a new bin that meets both ends of an old one has one share of it" {
  halves = line([0, 24], [6, 18, 30], period: 24)
  expect shown_errors(rebin.counts(halves, [100], scatter: true)) == "5.000 5.000"

  turned = line([0, 24], [7, 31], period: 24)
  expect errors_of(rebin.counts(turned, [100], scatter: true)).errors() == [0]
}

test "a share that's nearly all of a count scatters as much as the rest does" {
  split = rebin.counts(line([0, 1], [0, 1e-30, 1]), [1_000_000], scatter: true)
  expect errors_of(split).errors().all(error => error is some(x) and x.is_near(1e-12, 1e-24))
}

test "an exact count is exact again when its pieces are put together" {
  pieces = even_axis(0, 1, each(3, 7, 10_000)).edges
  split = rebin.counts(line([0, 1], pieces), [123_456_789], scatter: true)
  expect errors_of(split).error_of_sum(List.filled_by(split.values.size, bin => bin)) == 0

  joined = rebin.counts(line(pieces, [0, 1]), split.values, uncertainty: split.uncertainty)
  expect joined.values == [123_456_789] and errors_of(joined).errors() == [0]
}

test "a total that overflows isn't taken for scatter that cancels" {
  huge = Uncertainty.independent([1.5e308, 1.5e308])
  split = rebin.counts(line([0, 2, 4], [0, 1, 2, 4]), [8, 8], uncertainty: huge, scatter: true)
  whole = line([0, 1, 2, 4], [0, 4])
  expect rebin.counts(whole, split.values, uncertainty: split.uncertainty) fails :too_large
}

test "a second split's scatter goes by the rounded counts" {
  (tens, ones) = (even_axis(0, 100, 10).edges, unit_bins(100).edges)
  errors = Uncertainty.poisson([3])
  first = rebin.counts(line([0, 100], tens), [3], uncertainty: errors, scatter: true)
  second =
    rebin.counts(line(tens, ones), first.values, uncertainty: first.uncertainty, scatter: true)
  expect shown_errors(second).count("0.305") == 30 and shown_errors(second).count("0.055") == 70

  straight = rebin.counts(line([0, 100], ones), [3], uncertainty: errors, scatter: true)
  expect shown_errors(straight).count("0.173") == 100
}
