// Adds up old bins that all divide in the same way, so that they're only divided once.
//
// If a map is joined while its year is split, every cell has a part in every day. But the cells
// that lie wholly in one region go to the same new bins, in the same shares. Such old bins make a
// pool.
import ./field { Field }
import ./mapping { Mapping }

// Returns the counts with each pool's total in its first bin, and 0 in its others, or none if
// there are no pools. No count is negative, and their total fits in an Int.
pub fn totals(field: Field, counts: [Int]) -> List<Int>? {
  // With a slope, each bin divides in its own way.
  if field.slope != :flat { return none }

  firsts = try field.mapping.pools()
  var pooled = List.filled(counts.size, 0)
  for bin, count in counts { pooled[firsts[bin]] += count }
  pooled
}

// One bin stands in for all of a pool's bins that have a value, and another for its missing ones.
pub data StandIns {
  members: List<Member>,  // For each old bin.
  multiples: List<F64>,   // How many of its own size each old bin stands for, which may be 0.
}

// An old bin's stand-in, and how much it makes up of all that that stands for.
pub data Member { stand_in: Size, share: F64 }

// If there are no stand-ins, each bin stands for itself.
pub fn multiple_of(bin: Int, stand_ins: StandIns?) -> F64 { stand_ins?.multiples[bin] else 1.0 }

// Sizes are volumes here, as they are in coverage and averages.
pub fn by_volume(mapping: Mapping, has_value: [Bool]) -> StandIns? {
  choose(try mapping.pools(), has_value, mapping.volumes_in_pools())
}

// Every bin has the same size here, as it does in a sum of amounts.
pub fn by_number(mapping: Mapping, has_value: [Bool]) -> StandIns? {
  choose(try mapping.pools(), has_value, List.filled(has_value.size, 1.0))
}

// The largest bin stands in, so that its overlaps are only too small for a float if all of them
// are.
fn choose(firsts: [Int], has_value: [Bool], sizes: [F64]) -> StandIns {
  var largest = List<[Size?; 2]>.filled(firsts.size, [none, none])
  for bin, size in sizes {
    edit best = largest[firsts[bin]][Int(has_value[bin])]
    if not (best is some(other) and sizes[other] >= size) { best = bin }
  }

  var members = List<Member>(), multiples = List.filled(sizes.size, 0.0)
  for bin, size in sizes {
    stand_in = largest[firsts[bin]][Int(has_value[bin])] else panic("this bin is one of them")
    ratio = if size == sizes[stand_in] { 1.0 } else { size / sizes[stand_in] }  // Both may be 0.
    members.push(Member { stand_in, share: ratio })
    multiples[stand_in] += ratio
  }

  for edit member in members { member.share /= multiples[member.stand_in] }
  StandIns { members, multiples }
}
