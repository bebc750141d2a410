// The most that a new bin could get. Claims are written in these terms, and no code uses them.
import ./mapping { Mapping }

// Adds up the counts of the old bins that reach a new bin, or the outside.
pub spec fn supply(mapping: Mapping, counts: [Int], target: Int?) -> Int {
  range_list(0, counts.size)
    .sum(bin => if mapping.reaches(bin, target) { counts.get(bin) else 0 } else { 0 })
}

pub proof fn supply_falls(mapping: Mapping, counts: [Int], from: Int, count: Int, target: Int?) {
  require 0 <= from < counts.size

  spec after = counts.with_item_at(from, counts[from] - count)
  claim supply(mapping, after, target)
    == supply(mapping, counts, target) - if mapping.reaches(from, target) { count } else { 0 }

  sum_differs_at(
    range_list(0, counts.size),
    from,
    bin => if mapping.reaches(bin, target) { counts.get(bin) else 0 } else { 0 },
    bin => if mapping.reaches(bin, target) { after.get(bin) else 0 } else { 0 },
  )
}
