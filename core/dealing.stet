// Deals out whole-number counts to the new bins.
import splitmix
import ./coverage { Coverage }
import ./field { Field, Part }
import ./mapping { Mapping }
import ./pools
import ./rounding { Column, Entry, has_whole_rows, one, row_sum, ups_in_row }
import ./supplies { supply, supply_falls }
import ./transfer { Landed }

type Count = Int where it >= 0

// Counts only ever move from `left` to `dealt`, whose last item is the outside.
type Ledger { mapping: read Mapping, counts: [Int], left: List<Count>, dealt: List<Count> }
  claim @left.size == @counts.size and @dealt.size == @mapping.new_bin_count + 1
  claim @left.sum() + @dealt.sum() == @counts.sum()
  claim every column, count in @dealt {
    target = target_of(@mapping, column)
    count + supply(@mapping, @left, target) <= supply(@mapping, @counts, target)
  }

spec fn target_of(mapping: Mapping, column: Int) -> Int? {
  if column < mapping.new_bin_count { some(column) } else { none }
}

fn Ledger.move(edit self, from: Int, to: Int, count: Count) {
  // No old bin is ever asked for more than it has left, or gives to a place that it doesn't reach.
  proved require 0 <= from < @left.size and count <= @left[from]
  proved require @mapping.reaches(from, target_of(@mapping, to))
  claim @left == (old @left).with_item_at(from, (old @left)[from] - count)
  claim @dealt == (old @dealt).with_item_at(to, (old @dealt)[to] + count)

  prove every column in 0..@dealt.size {
    target = target_of(@mapping, column)
    supply(@mapping, @left.with_item_at(from, @left[from] - count), target)
        + (if column == to { count } else { 0 })
      <= supply(@mapping, @left, target)
  } by {
    supply_falls(@mapping, @left, from, count, target_of(@mapping, column))
  }

  @left[from] -= count
  @dealt[to] += count
}

// Each fraction is of an old bin that reaches its column.
spec fn Ledger.allows(self, fractions: [Entry]) -> Bool {
  every entry in fractions {
    entry.row < @left.size and @mapping.reaches(entry.row, target_of(@mapping, entry.column))
  }
}

// No count is lost, none goes where its old bin doesn't reach, and on the same edges none moves.
spec fn is_deal_of(landed: Landed<Int>, field: Field, counts: [Int]) -> Bool {
  landed.bins.sum() + landed.outside == counts.sum()
    and landed.bins.size == field.mapping.new_bin_count
    and 0 <= landed.outside <= supply(field.mapping, counts, none)
    and (every bin, count in landed.bins { 0 <= count <= supply(field.mapping, counts, bin) })
    and if field.stays_put() and counts.size == field.values.size {
      landed.bins == counts and landed.outside == 0
    }
}

// It's the total of the bins that aren't kept.
spec fn is_withheld(withheld: Int, bins: [Int], coverage: Coverage) -> Bool {
  withheld == range_list(0, bins.size)
    .sum(bin => if coverage.is_kept.get(bin) == true { 0 } else { bins.get(bin) else 0 })
}

// The field has the same counts as floats, and only decides the proportions. Here a missing count
// is 0, and the counts' total fits in an Int.
pub fn deal(field: Field, counts: [Int], coverage: Coverage) -> Landed<Int> {
  claim is_deal_of(result, field, counts)
  claim is_withheld(result.withheld, result.bins, coverage)

  seed = seed_of(counts)
  totals = pools.totals(field, counts) else return deal_each(field, counts, coverage, seed)
  deal_each(Field { ..field, values: totals.values }, totals.counts, coverage, seed)
}

fn deal_each(field: Field, counts: [Int], coverage: Coverage, seed: u64) -> Landed<Int> {
  claim is_deal_of(result, field, counts)
  claim is_withheld(result.withheld, result.bins, coverage)

  outside = field.mapping.new_bin_count
  var ledger = Ledger {
    mapping: field.mapping,
    counts,
    left: counts.map(count => Count(count)),
    dealt: List.filled(outside + 1, 0),
  }

  // Each part gets the whole counts in its share, and the fractions are then rounded together.
  var fractions = List<Entry>()
  var columns = groups_of(field.mapping, coverage.is_kept).map(group => Column { group })
  for bin, count in counts {
    invariant every row in 0..counts.size {
      if row < bin {
        ledger.left[row] * one == row_sum(fractions, row)
      } else {
        ledger.left[row] == counts[row] and row_sum(fractions, row) == 0
      }
    }

    invariant if field.stays_put() and counts.size == field.values.size {
      fractions.is_empty() and every at, dealt in ledger.dealt {
        dealt == if at < bin { counts[at] } else { 0 }
      }
    }

    if count > 0 {
      ledger.deal_whole(bin, field.parts(bin), edit fractions, edit columns)
    }
  }

  ledger.deal_odd(fractions, rounding.rounds_up(fractions, columns, seed))
  bins = ledger.dealt[..outside].map(count => Int(count))
  Landed { withheld: withheld_count(bins, coverage), bins, outside: ledger.dealt[outside] }
}

fn withheld_count(bins: [Int], coverage: Coverage) -> Int {
  claim is_withheld(result, bins, coverage)

  var withheld = 0
  for bin, count in bins {
    if not coverage.is_kept[bin] { withheld += count }
  }

  withheld
}

// Moves the whole counts in each part's share of an old bin, and adds a row of the fractions.
fn Ledger.deal_whole(
  edit self,
  bin: Size,
  parts: [Part],
  edit fractions: List<Entry>,
  edit columns: [Column],
) {
  proved require bin < @left.size and has_whole_rows(fractions)
  proved require @allows(fractions)
    and every part in parts { @mapping.reaches(bin, part.overlap.target) }
  claim @left.size == old @left.size and @left == (old @left).with_item_at(bin, @left[bin])
  claim has_whole_rows(fractions) and @allows(fractions)
  claim every row: Int {
    row_sum(fractions, row)
      == row_sum(old fractions, row) + if row == bin { @left[bin] * one } else { 0 }
  }

  spec is_uncut = parts is [only] and only.overlap.target == bin
  claim if is_uncut {
    fractions == old fractions and every at, dealt in @dealt {
      dealt == (old @dealt)[at] + if at == bin { (old @left)[bin] } else { 0 }
    }
  }

  (count, outside) = (@left[bin], @dealt.size - 1)
  shares = exact_shares(count, parts)
  spec before = fractions
  for at, share in shares {
    spec added = fractions.sum(entry => entry.fraction) - before.sum(entry => entry.fraction)

    invariant added >= 0 and @left[bin] * one == shares[at..].sum() + added
    invariant if is_uncut {
      fractions == before and every i, dealt in @dealt {
        dealt == (old @dealt)[i] + if i == bin and at == 1 { count } else { 0 }
      }
    }

    target = parts[at].overlap.target else outside
    @move(bin, target, Count(share / one))
    columns[target].noise += share_noise(count, parts[at], share)
    fraction = Int(share % one)
    if fraction > 0 { fractions.push(Entry { row: bin, column: target, fraction }) }
  }

  proof rounding.adding_whole_row(before, fractions, bin)
}

// Moves one count for each fraction that rounds up, which leaves none in the old bins.
fn Ledger.deal_odd(edit self, fractions: [Entry], ups: [Bool]) {
  proved require ups.size == fractions.size and @allows(fractions)
  proved require every row, count in @left { count == ups_in_row(fractions, ups, row, ups.size) }
  claim every count in @left { count == 0 }
  claim if fractions.is_empty() { @dealt == old @dealt }

  spec start = self
  for at, is_up in ups {
    invariant every row, count in @left {
      count == start.left[row] - ups_in_row(fractions, ups, row, at)
    }

    if is_up { @move(fractions[at].row, fractions[at].column, 1) }
  }
}

// For each new bin, and then the outside, returns the number of the total that it's part of: what's
// outside, what's withheld, or a band. Rounding moves each of those by less than 1.
fn groups_of(mapping: Mapping, is_kept: [Bool]) -> List<Size?> {
  (outside, withheld, first_band) = (0, 1, 2)
  bands = mapping.bands()
  List.filled_by(is_kept.size + 1, bin => {
    if bin == is_kept.size { return some(Size(outside)) }
    some(Size(if is_kept[bin] { first_band + (try bands)[bin] } else { withheld }))
  })
}

// The same counts always round the same way. With a fixed seed, different ones would too, and the
// results of many calls would add up to a lean.
fn seed_of(counts: [Int]) -> u64 {
  var seed: u64 = 0
  for count in counts {
    seed = splitmix.mix(seed +% splitmix.increment +% u64.wrap(count))
  }

  seed
}

// Splits a count among a bin's parts, in units of 1 / one. The largest part gets what the others
// leave, so float errors can't change the sum. Each of those is worked out by itself, since the
// errors of a running total would add up, over many parts, to several counts.
fn exact_shares(count: Count, parts: [Part]) -> List<i128> {
  claim result.size == parts.size and result.sum() == count * one
  claim every share in result { share >= 0 }

  largest = parts.find_max_by(part => part.amount()) else panic("a bin with a count has a part")
  var shares = List<i128>.filled(parts.size, 0), left = i128(count) * one
  for at, part in parts {
    invariant shares.size == parts.size and left >= 0 and shares.sum() + left == count * one
    invariant every i, share in shares { share >= 0 and (share == 0 or i < at and i != largest) }

    if at == largest { continue }
    shares[at] = min(in_units(part.amount()), left)
    left -= shares[at]
  }

  shares[largest] = left
  shares
}

// Returns how far a share may be from its true value: as far as it is from its part's amount, and a
// few of a float's last bits more.
fn share_noise(count: Int, part: Part, share: i128) -> F64 {
  drift = (F64(share) / F64(one) - part.amount()).abs()
  drift + 4.0 * F64.epsilon() * F64(count)
}

// Returns an amount to the nearest 1 / one. It's made whole if its last bit could account for the
// rest. Over a band, such crumbs could add up to a count that some bin had to take.
fn in_units(amount: F64) -> i128 {
  is_whole = (amount - amount.round()).abs() <= F64.epsilon() * amount
  whole = if is_whole { amount.round() } else { amount.floor() }
  fraction = if is_whole { 0.0 } else { ((amount - whole) * F64(one)).round() }
  i128(whole.to_int_clamped(0)) * one + fraction.to_int_clamped(0, one)
}
