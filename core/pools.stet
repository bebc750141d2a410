// Adds up old bins that all divide in the same way, so that they're only divided once.
//
// If a map is joined while its year is split, every cell has a part in every day. But the cells
// that lie wholly in one region go to the same new bins, in the same shares. Such old bins make a
// pool.
import ./axis { Axis }
import ./cuts { CutAxis }
import ./field { Field }
import ./geometry { bins_from, lies_within, reaches, reaches_along }
import ./mapping { Mapping }
import ./supplies { supply, supply_falls }

part proofs/pools

// Returns the counts with each pool's total in its first bin, and 0 in its others, or none if
// there are no pools. No count is negative, and their total fits in an Int.
pub fn totals(field: Field, counts: [Int]) -> List<Int>? {
  claim if field.mapping.has_same_edges() { result is none }
  claim if result is some(pooled) {
    pooled.sum() == counts.sum() and every target: Int? {
      supply(field.mapping, pooled, target) == supply(field.mapping, counts, target)
    }
  }

  // With a slope, each bin divides in its own way.
  if field.slope != :flat { return none }

  firsts = try firsts_of(field.mapping)
  var pooled = copy counts
  for bin, first in firsts {
    spec before = pooled
    count = replace(edit pooled[bin], 0)
    spec between = pooled
    pooled[first] += count
    prove every target: Int? {
      supply(field.mapping, pooled, target) == supply(field.mapping, before, target)
    } by {
      supply_falls(field.mapping, before, bin, count, target)
      supply_falls(field.mapping, between, first, -count, target)
    }
  }

  pooled
}

// A pool's bins that have a value make one group, and its missing ones another. Each group's
// largest bin stands in for it, since that one's overlaps are only too small for a float if all of
// them are.
pub data StandIns {
  group_count: Size,
  members: List<Member>,  // For each old bin.
  multiples: List<F64>,   // How many of its own size each old bin stands for, which may be 0.
}

// An old bin's group, and how much of that group it makes up.
pub data Member { group: Size, share: F64 }

// If there are no stand-ins, each bin stands for itself.
pub fn multiple_of(bin: Int, stand_ins: StandIns?) -> F64 { stand_ins?.multiples[bin] else 1.0 }

// Sizes are volumes here, as they are in coverage and averages.
pub fn by_volume(mapping: Mapping, has_value: [Bool]) -> StandIns? {
  claim if mapping.has_same_edges() { result is none }

  choose(try firsts_of(mapping), has_value, volumes_in_pools(mapping))
}

// Every bin has the same size here, as it does in a sum of amounts.
pub fn by_number(mapping: Mapping, has_value: [Bool]) -> StandIns? {
  choose(try firsts_of(mapping), has_value, List.filled(has_value.size, 1.0))
}

fn choose(firsts: [Int], has_value: [Bool], sizes: [F64]) -> StandIns {
  var numbers = Map<(Int, Bool), Size>(), groups = List<Size>(), largest = List<Size>()
  for bin, size in sizes {
    group = numbers.get_or_insert((firsts[bin], has_value[bin]), largest.size)
    largest.grow_to(group + 1, bin)
    if size > sizes[largest[group]] { largest[group] = bin }
    groups.push(group)
  }

  var members = List<Member>(), multiples = List.filled(sizes.size, 0.0)
  for bin, group in groups {
    (size, most) = (sizes[bin], sizes[largest[group]])
    ratio = if size == most { 1.0 } else { size / most }  // Both may be 0.
    members.push(Member { group, share: ratio })
    multiples[largest[group]] += ratio
  }

  for edit member in members { member.share /= multiples[largest[member.group]] }
  StandIns { group_count: largest.size, members, multiples }
}

// Old bins are in one pool if they're in the same run along every axis. Returns the first bin of
// each one's pool, or none if there's no gain in pooling. With weights, no two bins divide alike.
fn firsts_of(mapping: Mapping) -> List<Int>? {
  claim if mapping.has_same_edges() { result is none }
  claim if result is some(firsts) {
    firsts.size == mapping.old_bin_count and every bin, first in firsts {
      every target: Int? {
        mapping.reaches(first, target) == mapping.reaches(bin, target)
      }
    }
  }

  if mapping.has_weights or not gains_by_pooling(mapping) { return none }

  var firsts: List<Int> = [0]
  for axis, cut in mapping.cuts {
    invariant firsts.size * bins_from(mapping.old_axes, axis) == mapping.old_bin_count
    invariant every bin, first in firsts { reach_alike(mapping, first, bin, axis) }

    (runs, bins) = (runs_of(cut), cut.pieces.size)
    finer = List.filled_by(firsts.size * bins, bin => firsts[bin / bins] * bins + runs[bin % bins])
    prove every bin in 0..finer.size { reach_alike(mapping, finer[bin], bin, axis + 1) } by {
      alike_further(mapping, axis, bin, firsts[bin / bins], runs[bin % bins])
    }

    firsts = finer
  }

  firsts
}

// Returns each old bin's volume, in a unit that's the same throughout its pool.
fn volumes_in_pools(mapping: Mapping) -> List<F64> {
  var volumes: List<F64> = [1.0]
  for cut in mapping.cuts {
    widths = cut.pieces.map(pieces => if pieces is [only] { F64(only.share_of_new) } else { 1.0 })
    volumes = volumes.flat_map(outer => widths.map(width => outer * width))
  }

  volumes
}

// Pooling takes a step for each old bin, and one for each overlap of a pool. It has to halve the
// work, which only happens if one axis is joined while others are cut.
fn gains_by_pooling(mapping: Mapping) -> Bool {
  claim if mapping.has_same_edges() { not result }

  var of_bins = 1.0, of_pools = 1.0  // There may be more overlaps than an Int holds.
  for cut in mapping.cuts {
    invariant if mapping.has_same_edges() { identical(of_bins, of_pools) and not (of_pools < 0.0) }

    var all = 0, pooled = 0
    for bin, pieces in cut.pieces {
      invariant all >= 0 and if mapping.has_same_edges() { pooled == all }

      all += pieces.size
      if not continues_run(cut, bin) { pooled += pieces.size }
    }

    of_bins *= F64(all)
    of_pools *= F64(pooled)
  }

  of_bins > 2.0 * (F64(mapping.old_bin_count) + of_pools)
}

// Neighboring old bins make a run if they all lie wholly in one new bin, or wholly outside. Returns
// the first bin of each one's run.
fn runs_of(cut: CutAxis) -> List<Int> {
  claim result.size == cut.pieces.size
  claim every bin, first in result {
    first == bin or 0 <= first < bin and share_target(cut, first, bin)
  }

  var firsts = List<Int>()
  for bin in 0..cut.pieces.size {
    firsts.push(if continues_run(cut, bin) { firsts[bin - 1] } else { bin })
  }

  firsts
}

fn continues_run(cut: CutAxis, bin: Int) -> Bool { bin > 0 and share_target(cut, bin - 1, bin) }

fn share_target(cut: CutAxis, bin: Int, other: Int) -> Bool {
  cut.pieces[bin] is [a] and cut.pieces[other] is [b] and a.target == b.target
}
