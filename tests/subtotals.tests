// What rounded counts add up to, over a band or some other set of new bins.
import random { Rng }
import rebin { Axis, Mapping, Options, Rebinned }
import ./calls { each_option }
import ./cases { mapping_of, random_counts, random_dimensions, rough_mapping, with_weights }
import ./grids { as_floats, even_axis, hours, unit_bins }

fn districts() -> Axis { unit_bins(1000) }

// Rebins a grid that has the same count in every bin.
fn rebin_filled(from: [Axis], to: [Axis], count: Int) -> Rebinned<Int> {
  mapping = Mapping(from, to)
  rebin.counts(mapping, List<Int?>.filled(mapping.old_bin_count, count))
}

// Adds up each band of an axis, on which one step raises a bin's number by `stride`.
fn band_totals(values: [F64?], bands: Size, stride: Int = 1) -> List<F64> {
  var totals = List.filled(bands, 0.0)
  for bin, value in values { totals[bin / stride % bands] += value else 0.0 }
  totals
}

test "one death in each district is spread evenly over the ages" {
  rebinned = rebin_filled([districts(), Axis([0, 5])], [districts(), unit_bins(5)], 1)
  expect band_totals(as_floats(rebinned.values), 5) == [200, 200, 200, 200, 200]
  expect band_totals(as_floats(rebinned.values), 1000, stride: 5).all(total => total == 1)
}

test "odd counts are halved evenly, whichever axis comes first" {
  var from = [districts(), Axis([0, 10])], to = [districts(), Axis([0, 5, 10])]
  is_age_first = each(false, true)
  if is_age_first {
    from.reverse()
    to.reverse()
  }

  values = rebin_filled(from, to, 101).values
  expect values.all(count => count == 50 or count == 51)
  expect band_totals(as_floats(values), 2, if is_age_first { 1000 } else { 1 }) == [50_500, 50_500]
}

test "a band, the outside and the withheld each get their share of the districts" {
  rebinned = rebin_filled([districts(), Axis([0, 10])], [districts(), Axis([1, 4, 12])], 1)
  expect band_totals(as_floats(rebinned.values), 2)[0] == 300
  expect rebinned.values.chunks(2).all(ages => ages[1] is none)
  expect rebinned.outside == 100 and rebinned.withheld == 600
}

test "neither sex piles up in one age band" {
  sexes = unit_bins(2)
  rebinned =
    rebin_filled([districts(), sexes, Axis([0, 10])], [districts(), sexes, Axis([0, 5, 10])], 1)
  expect band_totals(as_floats(rebinned.values), 2) == [1000, 1000]
  expect band_totals(as_floats(rebinned.values), 2 * 2).all(total => 420 <= total <= 580)
}

test "a map that's split both ways has no stripes" {
  (coarse, fine) = (even_axis(0, 200, 100), unit_bins(200))
  values = as_floats(rebin_filled([coarse, coarse], [fine, fine], 1).values)
  expect band_totals(values, 200, stride: each(1, 200)).all(total => 25 <= total <= 75)
}

test "hours that wrap get their share of the districts" {
  (day, shifts) = (hours([0, 24]), hours([22, 28, 46]))
  rebinned = rebin_filled([districts(), day], [districts(), shifts], 1)
  expect band_totals(as_floats(rebinned.values), 2) == [250, 750]
}

test "float errors in a huge band don't disturb counts that divide evenly" {
  third = 333_333_333_333_333
  rebinned = rebin_filled([districts(), Axis([0, 3])], [districts(), unit_bins(3)], 3 * third)
  expect rebinned.values.all(count => count == third)
}

// Returns uneven grids, or ones with round edges, whose fair totals are often whole.
fn any_mapping(edit rng: Rng) -> Mapping {
  if rng.chance(0.5) { rough_mapping(edit rng) } else { mapping_of(random_dimensions(edit rng)) }
}

// Puts an axis that doesn't change somewhere among the others.
fn with_districts(
  edit rng: Rng,
  take from: List<Axis>,
  take to: List<Axis>,
  count: Size,
) -> Mapping {
  at = rng.below(from.size + 1)
  from.insert(at, unit_bins(count))
  to.insert(at, unit_bins(count))
  Mapping(from, to)
}

// Returns counts below `limit` that repeat, so that many old bins pose the same choice.
fn repeating_counts(edit rng: Rng, mapping: Mapping, period: Size, limit: Int = 5) -> List<Int?> {
  pattern = random_counts(edit rng, period, limit)
  List.filled_by(mapping.old_bin_count, bin => pattern[bin % period])
}

// Counts are either small, or add up to nearly as much as the bounds are promised for.
fn each_limit(mapping: Mapping) -> Int { each(5, 1_000_000_000_000 / mapping.old_bin_count) }

// How far the counts are above what the same values give as amounts.
data Excess { bins: List<F64?>, outside: F64, withheld: F64 }

fn excess_of(mapping: Mapping, counts: [Int?], options: Options = Options {}) -> Excess {
  rounded = rebin.counts(mapping, counts, options)
  fair = rebin.amounts(mapping, as_floats(counts), options)
  Excess {
    bins: List.filled_by(
      mapping.new_bin_count,
      bin => some(F64(try rounded.values[bin]) - (try fair.values[bin])),
    ),
    outside: F64(rounded.outside) - fair.outside,
    withheld: F64(rounded.withheld) - fair.withheld,
  }
}

// The margin refuses 199 where the fair total is 200, but adds up in floats to 199.99999999999.
fn is_less_than_one(excess: F64) -> Bool { excess.abs() < 1.0 - 1e-9 }

test "when one axis changes, each band is less than 1 from its fair total" (seed: u32) {
  var rng = random.new(seed)
  grids = any_mapping(edit rng)
  changed = rng.below(grids.old_axes.size)
  var to = grids.old_axes
  to[changed] = grids.new_axes[changed]
  mapping = with_districts(edit rng, grids.old_axes, to, 1 + rng.below(12))
  counts = repeating_counts(edit rng, mapping, 1 + rng.below(30), each_limit(mapping))
  excess = excess_of(mapping, counts, each_option())
  expect excess.bins.all(bin => is_less_than_one(bin else 0.0))

  var stride = 1
  for at, axis in reverse mapping.new_axes {
    if axis.edges != mapping.old_axes[at].edges {
      expect band_totals(excess.bins, axis.bin_count(), stride).all(is_less_than_one)
    }

    stride *= axis.bin_count()
  }
}

test "outside and withheld are less than 1 from fair, however many axes change" (seed: u32) {
  var rng = random.new(seed)
  grids = any_mapping(edit rng)
  mapping = with_districts(edit rng, grids.old_axes, grids.new_axes, 1 + rng.below(4))
  counts = repeating_counts(edit rng, mapping, 1 + rng.below(30), each_limit(mapping))
  excess = excess_of(mapping, counts, each_option())
  expect is_less_than_one(excess.outside) and is_less_than_one(excess.withheld)
}

test "counts keep their bounds with any weights" (seed: u32) {
  var rng = random.new(seed)
  grids = any_mapping(edit rng)
  (last, changes_one) = (grids.old_axes.size - 1, rng.chance(0.6))
  to = if changes_one { grids.old_axes[..last] + [grids.new_axes[last]] } else { grids.new_axes }
  rows = unit_bins(1 + rng.below(6))
  mapping = with_weights(edit rng, Mapping([rows] + grids.old_axes, [rows] + to))
  counts = repeating_counts(edit rng, mapping, 1 + rng.below(30), each_limit(mapping))
  excess = excess_of(mapping, counts, Options { required_coverage: F64(rng.below(3)) / 2.0 })

  expect excess.bins.all(bin => is_less_than_one(bin else 0.0))
  expect is_less_than_one(excess.outside) and is_less_than_one(excess.withheld)
  if changes_one {
    expect band_totals(excess.bins, to[last].bin_count()).all(is_less_than_one)
  }
}

// If a coin rounded each of n bins, their total's standard deviation would be at most sqrt(n) / 2.
// This allows six of those.
fn is_within_chance(excess: F64, bins: F64) -> Bool { excess.abs() <= 3.0 * bins.sqrt() }

// Tries every second run of `stride` bins, every third, and so on.
fn strays_by_chance(excess: [F64?], stride: Int) -> Bool {
  ones = List<F64?>.filled(excess.size, 1.0)
  for sets in 2..=12 {
    sizes = band_totals(ones, sets, stride)
    for set, total in band_totals(excess, sets, stride) {
      if not is_within_chance(total, sizes[set]) { return false }
    }
  }

  true
}

test "on a regular grid, no regular choice of bins strays further than chance" (seed: u32) {
  var rng = random.new(seed), from = List<Axis>(), to = List<Axis>()
  for _ in 0..1 + rng.below(2) {
    (old_bins, new_bins) = (1 + rng.below(3), 1 + rng.below(4))
    from.push(even_axis(0, F64(old_bins * new_bins), old_bins))
    to.push(even_axis(0, F64(old_bins * new_bins), new_bins))
  }

  mapping = with_districts(edit rng, from, to, 400)
  counts = repeating_counts(edit rng, mapping, 1 + rng.below(6))
  excess = excess_of(mapping, counts).bins
  expect strays_by_chance(excess, stride: 1) and strays_by_chance(excess, stride: 400)
}

// Rebins two sexes along an axis of `bins` old bins, onto one that starts at `shift`.
fn two_sexes(bins: Size, old_width: Int, new_width: Int, shift: F64, pattern: [Int]) -> List<F64?> {
  (new_bins, sexes) = (bins * old_width / new_width, unit_bins(2))
  from = even_axis(0, F64(bins * old_width), bins)
  to = even_axis(shift, shift + F64(new_bins * new_width), new_bins)
  mapping = Mapping([from, sexes], [to, sexes])
  counts: List<Int?> = List.filled_by(mapping.old_bin_count, bin => pattern[bin % pattern.size])
  excess_of(mapping, counts).bins
}

test "two sexes along a long axis don't fall into stripes" {
  bins = each(600..610)
  expect strays_by_chance(two_sexes(bins, 4, 4, 1.0, [1, 0, 0, 3]), stride: 1)
  expect strays_by_chance(two_sexes(bins, 4, 6, 1.0, [1]), stride: 1)
}

// Every band's fair total is 2, so one choice at the axis's start binds every band after it.
// Alternate bands of one sex may then lean, as README.md says.
test "where whole bands are tied together, a range of one sex's ages is still near its share" {
  excess = two_sexes(each(600..610), 6, 3, 2.0, [1, 3])
  sex = each(0, 1)
  var running = 0.0
  for band in excess.chunks(2) {
    expect is_less_than_one(band.sum(bin => bin else 0.0))
    running += band[sex] else 0.0
    expect running.abs() < 2.0
  }
}

test "the same call gives the same answer" (seed: u32) {
  var rng = random.new(seed)
  mapping = any_mapping(edit rng)
  counts = random_counts(edit rng, mapping.old_bin_count, 5)
  again = Mapping(mapping.old_axes, mapping.new_axes)
  expect excess_of(mapping, counts) == excess_of(again, counts)
}

test "calls with different counts don't all round the same way" {
  mapping = Mapping([Axis([0, 10])], [Axis([0, each(5.0, 6.0), 10])])
  excesses = List.filled_by(1000, call => excess_of(mapping, [10 * call + 1]).bins)
  expect is_within_chance(excesses.sum(bins => bins[0] else 0.0), 1000)
}
