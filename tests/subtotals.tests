// What rounded counts add up to, over a band or some other set of new bins.
import rebin { Axis, Mapping, Rebinned }

// Returns an axis of equal bins that starts at 0.
fn even_axis(bins: Size, width: Int = 1) -> Axis {
  Axis(List.filled_by(bins + 1, at => F64(at * width)))
}

fn districts() -> Axis { even_axis(1000) }

// Rebins a grid that has the same count in every bin.
fn rebin_filled(from: [Axis], to: [Axis], count: Int) -> Rebinned<Int> {
  mapping = Mapping(from, to)
  rebin.counts(mapping, List<Int?>.filled(mapping.old_bin_count, count))
}

fn as_floats(counts: [Int?]) -> List<F64?> { counts.map(count => count.map(n => F64(n))) }

// Adds up each band of an axis, on which one step raises a bin's number by `stride`.
fn band_totals(values: [F64?], bands: Size, stride: Int = 1) -> List<F64> {
  var totals = List.filled(bands, 0.0)
  for bin, value in values { totals[bin / stride % bands] += value else 0.0 }
  totals
}

test "one death in each district is spread evenly over the ages" {
  rebinned = rebin_filled([districts(), Axis([0, 5])], [districts(), even_axis(5)], 1)
  expect band_totals(as_floats(rebinned.values), 5) == [200, 200, 200, 200, 200]
  expect band_totals(as_floats(rebinned.values), 1000, stride: 5).all(total => total == 1)
}

test "odd counts are halved evenly, whichever axis comes first" {
  var from = [districts(), Axis([0, 10])], to = [districts(), Axis([0, 5, 10])]
  is_age_first = each(false, true)
  if is_age_first {
    from.reverse()
    to.reverse()
  }

  values = rebin_filled(from, to, 101).values
  expect values.all(count => count == 50 or count == 51)
  expect band_totals(as_floats(values), 2, if is_age_first { 1000 } else { 1 }) == [50_500, 50_500]
}

test "a band, the outside and the withheld each get their share of the districts" {
  rebinned = rebin_filled([districts(), Axis([0, 10])], [districts(), Axis([1, 4, 12])], 1)
  expect band_totals(as_floats(rebinned.values), 2)[0] == 300
  expect rebinned.values.chunks(2).all(ages => ages[1] is none)
  expect rebinned.outside == 100 and rebinned.withheld == 600
}

test "neither sex piles up in one age band" {
  sexes = even_axis(2)
  rebinned =
    rebin_filled([districts(), sexes, Axis([0, 10])], [districts(), sexes, Axis([0, 5, 10])], 1)
  expect band_totals(as_floats(rebinned.values), 2) == [1000, 1000]
  expect band_totals(as_floats(rebinned.values), 2 * 2).all(total => 420 <= total <= 580)
}

test "a map that's split both ways has no stripes" {
  (coarse, fine) = (even_axis(100, width: 2), even_axis(200))
  values = as_floats(rebin_filled([coarse, coarse], [fine, fine], 1).values)
  expect band_totals(values, 200, stride: each(1, 200)).all(total => 25 <= total <= 75)
}

test "hours that wrap get their share of the districts" {
  (day, shifts) = (Axis.wrapping([0, 24], 24), Axis.wrapping([22, 28, 46], 24))
  rebinned = rebin_filled([districts(), day], [districts(), shifts], 1)
  expect band_totals(as_floats(rebinned.values), 2) == [250, 750]
}
