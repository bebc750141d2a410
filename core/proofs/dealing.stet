// Why no new bin gets more than the old bins that reach it had.
part of dealing

pub proof fn supply_falls(mapping: Mapping, counts: [Int], from: Int, count: Int, target: Int?) {
  require 0 <= from < counts.size

  spec after = counts.with_item_at(from, counts[from] - count)
  claim supply(mapping, after, target)
    == supply(mapping, counts, target) - if mapping.reaches(from, target) { count } else { 0 }

  sum_differs_at(
    range_list(0, counts.size),
    from,
    bin => if mapping.reaches(bin, target) { counts.get(bin) else 0 } else { 0 },
    bin => if mapping.reaches(bin, target) { after.get(bin) else 0 } else { 0 },
  )
}
