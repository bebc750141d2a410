// Adds up old bins that all divide in the same way, so that they're only divided once.
//
// If a map is joined while its year is split, every cell has a part in every day. But the cells
// that lie wholly in one region go to the same new bins, in the same shares. Such old bins make a
// pool.
import ./field { Field }

// Returns the counts with each pool's total in its first bin, and 0 in its others, or none if
// there are no pools. No count is negative, and their total fits in an Int.
pub fn totals(field: Field, counts: [Int]) -> List<Int>? {
  // With a slope, each bin divides in its own way.
  if field.slope != :flat { return none }

  firsts = try field.mapping.pools()
  var pooled = List.filled(counts.size, 0)
  for bin, count in counts { pooled[firsts[bin]] += count }
  pooled
}
