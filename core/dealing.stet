// Deals out whole-number counts to the new bins.
import splitmix
import ./field { Field, Part }
import ./mapping { Mapping }
import ./rounding { Column, Entry, one }
import ./transfer { Landed }

type Count = Int where it >= 0

// Counts only ever move from one of these lists to the other. The last of `dealt` is the outside.
type Ledger { left: List<Count>, dealt: List<Count> }

spec fn Ledger.total(self) -> Int { @left.sum() + @dealt.sum() }

fn Ledger.move(edit self, from: Int, to: Int, count: Count) {
  claim @total() == (old self).total() and @dealt.size == old @dealt.size

  @left[from] -= count
  @dealt[to] += count
}

// The field has the same counts as floats, and only decides the proportions. Here a missing count
// is 0, and the counts' total fits in an Int. `is_kept` is false for each new bin that's missing.
pub fn deal(field: Field, counts: [Int], is_kept: [Bool]) -> Landed<Int> {
  claim result.bins.sum() + result.outside == counts.sum()
  claim result.bins.size == field.mapping.new_bin_count
  claim result.outside >= 0 and every count in result.bins { count >= 0 }

  outside = field.mapping.new_bin_count
  var ledger = Ledger {
    left: counts.map(count => Count(count)),
    dealt: List.filled(outside + 1, 0),
  }

  // Each part gets the whole counts in its share, and the fractions are then rounded together.
  var fractions = List<Entry>()
  var columns = groups_of(field.mapping, is_kept).map(group => Column { group })
  for bin, count in counts {
    invariant ledger.total() == counts.sum() and ledger.dealt.size == outside + 1

    if count == 0 { continue }
    parts = field.parts(bin)
    for at, share in exact_shares(Count(count), parts) {
      invariant ledger.total() == counts.sum() and ledger.dealt.size == outside + 1

      target = parts[at].overlap.target else outside
      ledger.move(bin, target, Count(share / one))
      columns[target].noise += share_noise(count, parts[at], share)
      fraction = Int(share % one)
      if fraction > 0 { fractions.push(Entry { row: bin, column: target, fraction }) }
    }
  }

  for at, is_up in rounding.rounds_up(fractions, columns, seed_of(counts)) {
    invariant ledger.total() == counts.sum() and ledger.dealt.size == outside + 1

    if is_up { ledger.move(fractions[at].row, fractions[at].column, 1) }
  }

  if ledger.left.any(count => count != 0) { panic("rounding changed an old bin's total") }
  Landed { bins: ledger.dealt[..outside].map(count => Int(count)), outside: ledger.dealt[outside] }
}

// For each new bin, and then the outside, returns the number of the total that it's part of: what's
// outside, what's withheld, or a band. Rounding moves each of those by less than 1.
fn groups_of(mapping: Mapping, is_kept: [Bool]) -> List<Size?> {
  (outside, withheld, first_band) = (0, 1, 2)
  bands = mapping.bands()
  List.filled_by(is_kept.size + 1, bin => {
    if bin == is_kept.size { return some(Size(outside)) }
    some(Size(if is_kept[bin] { first_band + (try bands)[bin] } else { withheld }))
  })
}

// The same counts always round the same way. With a fixed seed, different ones would too, and the
// results of many calls would add up to a lean.
fn seed_of(counts: [Int]) -> u64 {
  var seed: u64 = 0
  for count in counts {
    seed = splitmix.mix(seed +% splitmix.increment +% u64.wrap(count))
  }

  seed
}

// Splits a count among a bin's parts, in units of 1 / one. The largest part gets what the others
// leave, so float errors can't change the sum. Each of those is worked out by itself, since the
// errors of a running total would add up, over many parts, to several counts.
fn exact_shares(count: Count, parts: [Part]) -> List<i128> {
  largest = parts.find_max_by(part => part.amount()) else panic("a bin with a count has a part")
  var shares = List<i128>.filled(parts.size, 0), left = i128(count) * one
  for at, part in parts {
    if at == largest { continue }
    shares[at] = min(in_units(part.amount()), left)
    left -= shares[at]
  }

  shares[largest] = left
  shares
}

// Returns how far a share may be from its true value: as far as it is from its part's amount, and a
// few of a float's last bits more.
fn share_noise(count: Int, part: Part, share: i128) -> F64 {
  drift = (F64(share) / F64(one) - part.amount()).abs()
  drift + 4.0 * F64.epsilon() * F64(count)
}

// Returns an amount to the nearest 1 / one. It's made whole if its last bit could account for the
// rest. Over a band, such crumbs could add up to a count that some bin had to take.
fn in_units(amount: F64) -> i128 {
  is_whole = (amount - amount.round()).abs() <= F64.epsilon() * amount
  whole = if is_whole { amount.round() } else { amount.floor() }
  fraction = if is_whole { 0.0 } else { ((amount - whole) * F64(one)).round() }
  i128(whole.to_int_clamped(0)) * one + fraction.to_int_clamped(0, one)
}
