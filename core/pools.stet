// Adds up old bins that all divide in the same way, so that they're only divided once.
//
// If a map is joined while its year is split, every cell has a part in every day. But the cells
// that lie wholly in one region go to the same new bins, in the same shares. Such old bins make a
// pool, and only one of them is divided. It stands in for them all.
import ./axis { Axis }
import ./cuts { CutAxis }
import ./field { Field, Kind, Slope }
import ./geometry { bins_from, lies_within, reaches, reaches_along }
import ./mapping { Mapping }
import ./supplies { supply, supply_falls }

part proofs/pools

// Pools are numbered in the order of their first bins. If no bins are pooled, each is a pool by
// itself, and the lists are empty.
pub type Pools {
  pub readonly count: Size,
  pub readonly joins_bins: Bool = false,
  numbers: List<Size> = [],       // For each old bin, its pool.
  stand_ins: List<StandIn> = [],  // For each pool.
  order: List<Size> = [],         // The pools, in the order of their stand-ins.
  sizes: Sizes = none,
}

// A pool's largest bin, or the first of its largest. That one's overlaps are only too small for a
// float if all of them are. The whole pool is `multiple` times its size.
pub data StandIn { bin: Size, multiple: F64 }

// In a mean, each old bin counts by its volume. In a sum of amounts, each has a size of 1, and this
// is none.
type Sizes = List<F64>?

// Pools the old bins, where that's possible and worth it. No pool mixes missing bins with others.
pub fn Pools.new(mapping: Mapping, kind: Kind, slope: Slope, has_value: fn(Int) -> Bool) -> Pools {
  claim if mapping.has_same_edges() { not result.joins_bins }
  claim result.are_of(mapping)

  // With a slope or weights, each bin divides in its own way.
  if slope != :flat or mapping.has_weights or not gains_by_pooling(mapping) {
    return Pools { count: mapping.old_bin_count }
  }

  sizes = if kind == :averages { some(volumes_in_pools(mapping)) } else { none }
  gathered(mapping, sizes, has_value)
}

// Makes a pool of each set of bins that divide alike, and all have a value or all lack one.
fn gathered(mapping: Mapping, take sizes: Sizes, has_value: fn(Int) -> Bool) -> Pools {
  claim result.are_of(mapping)

  firsts = firsts_of(mapping)
  var numbers = List<Size>(), largest = List<Size>(), known = Map<(Int, Bool), Size>()
  numbers.reserve(firsts.size)
  for bin, first in firsts {
    invariant numbers.size == bin
    invariant every at, pool in numbers { stands_in(mapping, largest.get(pool), at) }
    invariant every key, pool in known { stands_in(mapping, largest.get(pool), key.0) }

    // Most bins are like their first, and needn't be looked up.
    pool = if first < bin and has_value(bin) == has_value(first) {
      numbers[first]
    } else {
      known.get_or_insert((first, has_value(bin)), largest.size)
    }

    if pool == largest.size { largest.push(bin) }
    if size_ratio(sizes, bin, largest[pool]) > 1.0 { largest[pool] = bin }
    numbers.push(pool)
  }

  var stand_ins = largest.map(bin => StandIn { bin, multiple: 0.0 })
  for bin, pool in numbers {
    stand_ins[pool].multiple += size_ratio(sizes, bin, largest[pool])
  }

  var order = List<Size>.filled_by(largest.size, pool => pool)
  order.sort_by_int(pool => largest[pool])
  Pools { count: largest.size, joins_bins: true, numbers, stand_ins, order, sizes }
}

fn size_ratio(sizes: Sizes, bin: Int, other: Int) -> F64 {
  volumes = sizes else return 1.0

  // Both may be 0.
  if volumes[bin] == volumes[other] { 1.0 } else { volumes[bin] / volumes[other] }
}

// Returns one of the `count` stand-ins, which come in the order of their bins.
pub fn Pools.stand_in(self, at: Size) -> StandIn {
  if @joins_bins { @stand_ins[@order[at]] } else { StandIn { bin: at, multiple: 1.0 } }
}

pub fn Pools.pool_of(self, bin: Int) -> Int {
  if @joins_bins { @numbers[bin] } else { bin }
}

// Returns how much of its pool an old bin makes up.
pub fn Pools.share_of(self, bin: Int) -> F64 {
  if not @joins_bins { return 1.0 }

  stand_in = @stand_ins[@numbers[bin]]
  size_ratio(@sizes, bin, stand_in.bin) / stand_in.multiple
}

// For each old bin, the count that's in it once each pool's total is in its stand-in. `values` has
// the same as floats, in which an empty bin is missing, so that it has no parts to work out.
pub data Totals { counts: List<Int>, values: List<F64?> }

// Returns none if no bins are pooled. No count is negative, and their total fits in an Int.
pub fn totals(field: Field, counts: [Int]) -> Totals? {
  claim if field.mapping.has_same_edges() { result is none }
  claim if result is some(pooled) {
    pooled.counts.sum() == counts.sum() and every target: Int? {
      supply(field.mapping, pooled.counts, target) == supply(field.mapping, counts, target)
    }
  }

  // A missing count is 0 here, which needs no pool apart.
  pools = Pools(field.mapping, :amounts, field.slope, _ => true)
  if not pools.joins_bins { return none }

  var pooled = copy counts
  for bin, pool in pools.numbers {
    spec before = pooled
    count = replace(edit pooled[bin], 0)
    spec between = pooled
    stand_in = pools.stand_ins[pool].bin
    pooled[stand_in] += count
    prove every target: Int? {
      supply(field.mapping, pooled, target) == supply(field.mapping, before, target)
    } by {
      supply_falls(field.mapping, before, bin, count, target)
      supply_falls(field.mapping, between, stand_in, -count, target)
    }
  }

  values = pooled.map(total => if total > 0 { some(F64(total)) } else { none })
  Totals { counts: pooled, values }
}

// Old bins divide alike if they're in the same run along every axis. For each, returns the first
// of those.
fn firsts_of(mapping: Mapping) -> List<Int> {
  claim result.size == mapping.old_bin_count
  claim every bin, first in result {
    every target: Int? {
      mapping.reaches(first, target) == mapping.reaches(bin, target)
    }
  }

  var firsts: List<Int> = [0]
  for axis, cut in mapping.cuts {
    invariant firsts.size * bins_from(mapping.old_axes, axis) == mapping.old_bin_count
    invariant every bin, first in firsts { reach_alike(mapping, first, bin, axis) }

    (runs, bins) = (runs_of(cut), cut.pieces.size)
    var finer = List<Int>()
    finer.reserve(firsts.size * bins)
    for row, outer in firsts {
      invariant finer.size == row * bins

      for at, inner in runs {
        invariant finer.size == row * bins + at
        invariant every bin, first in finer { reach_alike(mapping, first, bin, axis + 1) }

        proof alike_further(mapping, axis, row * bins + at, outer, inner)
        finer.push(outer * bins + inner)
      }
    }

    firsts = finer
  }

  firsts
}

// Returns each old bin's volume, in a unit that's the same throughout its pool.
fn volumes_in_pools(mapping: Mapping) -> List<F64> {
  var volumes: List<F64> = [1.0]
  for cut in mapping.cuts {
    widths = cut.pieces.map(pieces => if pieces is [only] { F64(only.share_of_new) } else { 1.0 })
    volumes = volumes.flat_map(outer => widths.map(width => outer * width))
  }

  volumes
}

// Pooling takes a step for each old bin, and one for each overlap of a pool. It has to halve the
// work, which only happens if one axis is joined while others are cut.
fn gains_by_pooling(mapping: Mapping) -> Bool {
  claim if mapping.has_same_edges() { not result }

  var of_bins = 1.0, of_pools = 1.0  // There may be more overlaps than an Int holds.
  for cut in mapping.cuts {
    invariant if mapping.has_same_edges() { identical(of_bins, of_pools) and not (of_pools < 0.0) }

    var all = 0, pooled = 0
    for bin, pieces in cut.pieces {
      invariant all >= 0 and if mapping.has_same_edges() { pooled == all }

      all += pieces.size
      if not continues_run(cut, bin) { pooled += pieces.size }
    }

    of_bins *= F64(all)
    of_pools *= F64(pooled)
  }

  of_bins > 2.0 * (F64(mapping.old_bin_count) + of_pools)
}

// Neighboring old bins make a run if they all lie wholly in one new bin, or wholly outside. Returns
// the first bin of each one's run.
fn runs_of(cut: CutAxis) -> List<Int> {
  claim result.size == cut.pieces.size
  claim every bin, first in result {
    first == bin or 0 <= first < bin and share_target(cut, first, bin)
  }

  var firsts = List<Int>()
  for bin in 0..cut.pieces.size {
    firsts.push(if continues_run(cut, bin) { firsts[bin - 1] } else { bin })
  }

  firsts
}

fn continues_run(cut: CutAxis, bin: Int) -> Bool { bin > 0 and share_target(cut, bin - 1, bin) }

fn share_target(cut: CutAxis, bin: Int, other: Int) -> Bool {
  cut.pieces[bin] is [a] and cut.pieces[other] is [b] and a.target == b.target
}
