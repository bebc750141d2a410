// Deals out whole-number counts to the new bins.
import splitmix
import ./field { Field, Part }
import ./mapping { Mapping }
import ./rounding { Column, Entry, fraction_bits, one }
import ./transfer { Landed }

type Count = Int where it >= 0

// Counts only ever move from one of these lists to the other. The last of `dealt` is the outside.
type Ledger { left: List<Count>, dealt: List<Count> }

spec fn Ledger.total(self) -> Int { @left.sum() + @dealt.sum() }

fn Ledger.move(edit self, from: Int, to: Int, count: Count) {
  claim @total() == (old self).total() and @dealt.size == old @dealt.size

  @left[from] -= count
  @dealt[to] += count
}

// The field has the same counts as floats, and only decides the proportions. Here a missing count
// is 0, and the counts' total fits in an Int. `is_kept` is false for each new bin that's missing.
pub fn deal(field: Field, counts: [Int], is_kept: [Bool]) -> Landed<Int> {
  claim result.bins.sum() + result.outside == counts.sum()
  claim result.bins.size == field.mapping.new_bin_count
  claim result.outside >= 0 and every count in result.bins { count >= 0 }

  outside = field.mapping.new_bin_count
  var ledger = Ledger {
    left: counts.map(count => Count(count)),
    dealt: List.filled(outside + 1, 0),
  }

  // Each part gets the whole counts in its share, and the fractions are then rounded together.
  var fractions = List<Entry>()
  var columns = groups_of(field.mapping, is_kept).map(group => Column { group })
  for bin, count in counts {
    invariant ledger.total() == counts.sum() and ledger.dealt.size == outside + 1

    if count == 0 { continue }
    parts = field.parts(bin)
    for at, share in exact_shares(count, parts) {
      invariant ledger.total() == counts.sum() and ledger.dealt.size == outside + 1

      target = parts[at].overlap.target else outside
      ledger.move(bin, target, Count(share / one))
      columns[target].noise += share_noise(count)
      fraction = Int(share % one)
      if fraction > 0 { fractions.push(Entry { row: bin, column: target, fraction }) }
    }
  }

  for at, is_up in rounding.rounds_up(fractions, columns, seed_of(counts)) {
    invariant ledger.total() == counts.sum() and ledger.dealt.size == outside + 1

    if is_up { ledger.move(fractions[at].row, fractions[at].column, 1) }
  }

  if ledger.left.any(count => count != 0) { panic("rounding changed an old bin's total") }
  Landed { bins: ledger.dealt[..outside].map(count => Int(count)), outside: ledger.dealt[outside] }
}

// For each new bin, and then the outside, returns the number of the total that it's part of: what's
// outside, what's withheld, or a band. Rounding moves each of those by less than 1.
fn groups_of(mapping: Mapping, is_kept: [Bool]) -> List<Size?> {
  (outside, withheld, first_band) = (0, 1, 2)
  bands = mapping.bands()
  List.filled_by(is_kept.size + 1, bin => {
    if bin == is_kept.size { return some(Size(outside)) }
    some(Size(if is_kept[bin] { first_band + (try bands)[bin] } else { withheld }))
  })
}

// The same counts always round the same way. With a fixed seed, different ones would too, and the
// results of many calls would add up to a lean.
fn seed_of(counts: [Int]) -> u64 {
  var seed: u64 = 0
  for count in counts {
    seed = splitmix.mix(seed +% splitmix.increment +% u64.wrap(count))
  }

  seed
}

// Splits a count among a bin's parts, in units of 1 / one. Each share is the difference between two
// running totals, and the last of those is the count itself, so float errors can't change the sum.
fn exact_shares(count: Int, parts: [Part]) -> List<i128> {
  var total = 0.0
  running = parts.map(part => {
    total += part.level * part.overlap.share_of_old
    total
  })

  var given: i128 = 0
  running.map(weight => {
    due = portion(count, weight / total)
    due - replace(edit given, due)
  })
}

// Returns how far one of a count's shares may be from its true value: by the last bit of a
// fraction, and by a few of a float's.
fn share_noise(count: Int) -> F64 { 1.0 / F64(one) + 4.0 * F64.epsilon() * F64(count) }

// Returns count * share, to the nearest 1 / one. It's made whole if the share's last bit could
// account for the rest. Over a band, such crumbs could add up to a count that some bin had to take.
fn portion(count: Int, share: F64) -> i128 {
  scaled = share.ldexp(62).to_int(0, 1 << 62) else panic("a share is from 0 to 1")
  step = 1 << (62 - fraction_bits)
  exact = (i128(count) * scaled + step / 2) / step
  whole = (exact + one / 2) / one * one
  last_bit = count >> (53 - fraction_bits)
  if -last_bit <= exact - whole <= last_bit { whole } else { exact }
}
