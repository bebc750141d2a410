// Adds up old bins that all divide in the same way, so that they're only divided once.
//
// If a map is joined while its year is split, every cell has a part in every day. But the cells
// that lie wholly in one region go to the same new bins, in the same shares. Such old bins make a
// pool.
import ./dealing { supply, supply_falls }
import ./field { Field }
import ./mapping { Mapping }

// Returns the counts with each pool's total in its first bin, and 0 in its others, or none if
// there are no pools. No count is negative, and their total fits in an Int.
pub fn totals(field: Field, counts: [Int]) -> List<Int>? {
  claim if field.mapping.has_same_edges() { result is none }
  claim if result is some(pooled) {
    pooled.sum() == counts.sum() and every target: Int? {
      supply(field.mapping, pooled, target) == supply(field.mapping, counts, target)
    }
  }

  // With a slope, each bin divides in its own way.
  if field.slope != :flat { return none }

  firsts = try field.mapping.pools()
  var pooled = copy counts
  for bin, first in firsts {
    spec before = pooled
    count = replace(edit pooled[bin], 0)
    spec between = pooled
    pooled[first] += count
    prove every target: Int? {
      supply(field.mapping, pooled, target) == supply(field.mapping, before, target)
    } by {
      supply_falls(field.mapping, before, bin, count, target)
      supply_falls(field.mapping, between, first, -count, target)
    }
  }

  pooled
}

// A pool's bins that have a value make one group, and its missing ones another. Each group's
// largest bin stands in for it, since that one's overlaps are only too small for a float if all of
// them are.
pub data StandIns {
  group_count: Size,
  members: List<Member>,  // For each old bin.
  multiples: List<F64>,   // How many of its own size each old bin stands for, which may be 0.
}

// An old bin's group, and how much of that group it makes up.
pub data Member { group: Size, share: F64 }

// If there are no stand-ins, each bin stands for itself.
pub fn multiple_of(bin: Int, stand_ins: StandIns?) -> F64 { stand_ins?.multiples[bin] else 1.0 }

// Sizes are volumes here, as they are in coverage and averages.
pub fn by_volume(mapping: Mapping, has_value: [Bool]) -> StandIns? {
  claim if mapping.has_same_edges() { result is none }

  choose(try mapping.pools(), has_value, mapping.volumes_in_pools())
}

// Every bin has the same size here, as it does in a sum of amounts.
pub fn by_number(mapping: Mapping, has_value: [Bool]) -> StandIns? {
  choose(try mapping.pools(), has_value, List.filled(has_value.size, 1.0))
}

fn choose(firsts: [Int], has_value: [Bool], sizes: [F64]) -> StandIns {
  var numbers = Map<(Int, Bool), Size>(), groups = List<Size>(), largest = List<Size>()
  for bin, size in sizes {
    group = numbers.get_or_insert((firsts[bin], has_value[bin]), largest.size)
    largest.grow_to(group + 1, bin)
    if size > sizes[largest[group]] { largest[group] = bin }
    groups.push(group)
  }

  var members = List<Member>(), multiples = List.filled(sizes.size, 0.0)
  for bin, group in groups {
    (size, most) = (sizes[bin], sizes[largest[group]])
    ratio = if size == most { 1.0 } else { size / most }  // Both may be 0.
    members.push(Member { group, share: ratio })
    multiples[largest[group]] += ratio
  }

  for edit member in members { member.share /= multiples[largest[member.group]] }
  StandIns { group_count: largest.size, members, multiples }
}
