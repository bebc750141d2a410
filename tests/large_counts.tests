// The bounds on rounded counts, up to the size for which they're promised. Fair totals are worked
// out here in whole numbers, so a count that's exactly 1 away can't pass as a float's error.
import random { Rng }
import rebin { Axis, Mapping, Options, Rebinned, Weights }
import ./cases { Dimension, joined_and_split, mapping_of, random_dimensions }
import ./cubes { Cube, cubes_of }
import ./grids { unit_bins }

// A total is bounded if the old counts behind it add up to no more than this.
const promised = 1_000_000_000_000

// Every width from 1 to 12 divides 27,720, and at most three of a bin's widths are above 1.
const denominator = 27_720 * 27_720 * 27_720

// The part of an old bin that's in one new bin, or outside. It holds `fair` / denominator counts.
data Flow { from: Int, to: Int?, fair: i128 }

fn flows_of(dimensions: [Dimension], counts: [Int?]) -> List<Flow> {
  var sizes = Map<Cube, Int>(), volumes = List.filled(counts.size, 0)
  for cube in cubes_of(dimensions) {
    sizes.increment(cube)
    volumes[cube.from] += 1
  }

  sizes.map((cube, size) => {
    fair = i128(counts[cube.from] else 0) * size * (denominator / volumes[cube.from])
    Flow { from: cube.from, to: cube.to, fair }
  })
}

type Total = bin(Int) | band(Int) | outside | withheld

// Returns the bounded totals that a new bin is part of. `bands` has each bin's, if there are any.
fn totals_of(target: Int?, rebinned: Rebinned<Int>, bands: [Int]) -> List<Total> {
  bin = target else return [:outside]
  if rebinned.values[bin] is none { return [:withheld] }
  if bands.is_empty() { [:bin(bin)] } else { [:bin(bin), :band(bands[bin])] }
}

// If just one axis changes, returns how far along it each new bin is.
fn bands_of(dimensions: [Dimension]) -> List<Int> {
  if dimensions.count(dimension => dimension.from != dimension.to) != 1 { return [] }

  var bands: List<Int> = [0]
  for Dimension { from, to, .. } in dimensions {
    bands =
      bands.flat_map(band => List.filled_by(to.size - 1, at => if from == to { band } else { at }))
  }

  bands
}

// Lists the totals that are 1 or more from fair, and have no more than is promised behind them.
fn broken_totals(dimensions: [Dimension], counts: [Int?], required: F64) -> List<Total> {
  rebinned = rebin.counts(mapping_of(dimensions), counts, Options { required_coverage: required })
  bands = bands_of(dimensions)

  var given =
    Map<Total, Int>.of_pairs([(:outside, rebinned.outside), (:withheld, rebinned.withheld)])
  for bin, count in rebinned.values {
    for total in totals_of(bin, rebinned, bands) { given.get_or_insert(total, 0) += count else 0 }
  }

  var fair = Map<Total, i128>(), old_bins = Map<Total, Set<Int>>()
  for flow in flows_of(dimensions, counts) {
    for total in totals_of(flow.to, rebinned, bands) {
      fair.get_or_insert(total, 0) += flow.fair
      _ = old_bins.get_or_insert(total, Set()).add(flow.from)
    }
  }

  given.keys().filter(total => {
    behind = old_bins.get_or_insert(total, Set()).keys().sum(bin => counts[bin] else 0)
    excess = i128(given[total]) * denominator - (fair.get(total) else 0)
    behind <= promised and excess.abs() >= denominator
  })
}

fn districts(count: Size) -> Dimension {
  edges = List.filled_by(count + 1, at => at)
  Dimension { from: edges, to: edges, period: none }
}

// Returns counts that repeat, as many districts' do. Some are small, and the rest are below
// `limit`.
fn mixed_counts(edit rng: Rng, count: Size, limit: Int) -> List<Int?> {
  (gaps, small) = (if rng.chance(0.3) { 0.1 } else { 0.0 }, rng.float().powi(2))
  pattern = List.filled_by(1 + rng.below(30), _ => {
    if rng.chance(gaps) { return none }
    some(rng.below(if rng.chance(small) { 9 } else { limit }))
  })

  List.filled_by(count, bin => pattern[bin % pattern.size])
}

test "bins, bands, outside and withheld are less than 1 from fair, at any size" (seed: u32) {
  var rng = random.new(seed), dimensions = random_dimensions(edit rng)
  if rng.chance(0.6) {
    for edit dimension in dimensions[1..] { dimension.to = dimension.from }
  }

  dimensions.push(districts(1 + rng.below(6)))
  rng.shuffle(edit dimensions)
  bins = mapping_of(dimensions).old_bin_count

  // Every total is covered by the promise, or each count is, or only the totals of small ones are.
  limit = each(1_000_000, promised / bins, promised, Int.max_value() / bins)
  required = rng.choice([0.0, 0.6, 1.0]) else panic("there are some")
  expect broken_totals(dimensions, mixed_counts(edit rng, bins, limit), required).is_empty()
}

test "the bounds hold where some axes are joined and another is split" (seed: u32) {
  var rng = random.new(seed)
  dimensions = joined_and_split(edit rng)
  bins = mapping_of(dimensions).old_bin_count
  counts = mixed_counts(edit rng, bins, each(9, promised / bins, Int.max_value() / bins))
  expect broken_totals(dimensions, counts, required: F64(rng.below(3)) / 2.0).is_empty()
}

test "a band of small counts keeps its bound beside huge ones" {
  ages = Dimension {
    from: List.filled_by(8, at => 3 * at),
    to: List.filled_by(7, at => 1 + 4 * at),
    period: none,
  }

  pattern = [8_347_070_537_490_176, 2, 6_643_997_421_634_811, 4, 2, 2_770_093_754_417_329, 5]
  counts: List<Int?> = List.filled_by(6 * 7, bin => pattern[bin % 7])
  expect broken_totals([districts(6), ages], counts, required: 0.0).is_empty()
}

test "a large count that's cut into many parts leaves its exact share outside" {
  (rows, width) = (100_000, each(7, 10))
  from = [Axis([0, F64(rows)]), Axis([0, F64(width)])]
  mapping = Mapping(from, [unit_bins(rows), Axis([1, F64(width)])])
  share = 999_999_123_457 / width
  expect rebin.counts(mapping, [share * width]).outside == share
}

test "many amounts add up to well within 1 of their total, wherever they land" {
  (rows, amount) = (100_000, 10_000_001.0)
  to = [Axis([0, F64(rows)]), Axis([3, 7, 11])]
  mapping = Mapping([unit_bins(rows), Axis([0, 10])], to)
  fair = rebin.amounts(mapping, List<F64?>.filled(rows, amount))
  tenth = amount * F64(rows / 10)
  expect fair.values is [some(kept), none] and kept.is_near(4.0 * tenth, 0.001)
  expect fair.outside.is_near(3.0 * tenth, 0.001) and fair.withheld.is_near(3.0 * tenth, 0.001)

  apart = Mapping(mapping.old_axes, [unit_bins(rows), to[1]])
  expect rebin.amounts(apart, List<F64?>.filled(rows, amount)).withheld.is_near(3.0 * tenth, 0.001)
}

test "a large count is divided exactly by many small weights" {
  (bins, tenth) = (100_000, 99_999_912_345)
  weights = Weights([unit_bins(bins)], List.filled(bins, 0.1))
  mapping = Mapping([Axis([0, 1e5])], [Axis([1e4, 4e4, 1e5])], weights)
  rebinned = rebin.counts(mapping, [10 * tenth])
  expect rebinned.values == [3 * tenth, 6 * tenth] and rebinned.outside == tenth
}
