// Why rounding keeps each row's sum. Wherever the fractions so far add up to a whole number, an
// even number of them have the lowest bit set. So no pair reaches across the end of a row.
part of rounding

spec fn is_cleared(fraction: Int, bit: Int) -> Bool {
  0 <= fraction <= one and 0 <= bit <= fraction_bits and fraction % (1 << bit) == 0
}

// Each fraction is from 0 to 1, and has no lower bit set.
spec fn is_cleared_below(fractions: [Int], bit: Int) -> Bool {
  every fraction in fractions { is_cleared(fraction, bit) }
}

// Wherever the fractions so far added up to a whole number, they still add up to it.
spec fn keeps_whole_sums(before: [Int], after: [Int]) -> Bool {
  after.size == before.size and every end in 0..=before.size {
    if before[..end].sum() % one == 0 { after[..end].sum() == before[..end].sum() }
  }
}

// `odd` has, in order, the places before `end` of the fractions that still have the bit set.
spec fn lists_odd(fractions: [Int], bit: Int, odd: [Int], end: Int) -> Bool {
  0 <= end <= fractions.size
    and (every at in odd { 0 <= at < end and not is_cleared(fractions[at], bit + 1) })
    and (every item in 1..odd.size { odd[item - 1] < odd[item] })
    and every item in 0..=odd.size {
      every at in (if item == 0 { 0 } else { odd[item - 1] + 1 })..(if item == odd.size {
        end
      } else {
        odd[item]
      }) {
        is_cleared(fractions[at], bit + 1)
      }
    }
}

// The sum isn't whole anywhere between the two entries of a pair, or after one that's still single.
spec fn pairs_within_rows(fractions: [Int], odd: [Int], end: Int) -> Bool {
  every item in 0..odd.size {
    every at in 0..=fractions.size {
      if item % 2 == 0
          and odd[item] < at <= (if item + 1 < odd.size { odd[item + 1] } else { end }) {
        fractions[..at].sum() % one != 0
      }
    }
  }
}

spec fn mate(item: Int) -> Int {
  if item % 2 == 0 { item + 1 } else { item - 1 }
}

// One of the item's pair is raised, and the other is lowered.
spec fn is_opposed(chosen: [i8], item: Int) -> Bool {
  0 <= item < chosen.size
    and mate(item) < chosen.size
    and (chosen[item] == 1 or chosen[item] == -1)
    and chosen[item] + chosen[mate(item)] == 0
}

spec fn is_chosen_before(chosen: [i8], end: Int) -> Bool {
  every item in 0..chosen.size {
    is_opposed(chosen, item) or item >= end and chosen[item] == 0
  }
}

proof fn adding_flips_bit(sum: Int, odd_count: Int, fraction: Int, bit: Int) {
  require 0 <= bit < fraction_bits and is_cleared(fraction, bit) and sum >= 0 and odd_count >= 0
  require sum % (2 << bit) == odd_count % 2 * (1 << bit)

  spec is_odd = not is_cleared(fraction, bit + 1)
  claim is_odd == ((fraction & (1 << bit)) != 0)
  claim (sum + fraction) % (2 << bit) == (odd_count + Int(is_odd)) % 2 * (1 << bit)
  claim if (odd_count + Int(is_odd)) % 2 == 1 { (sum + fraction) % one != 0 }
}

proof fn moving_clears_bit(fraction: Int, bit: Int) {
  require 0 <= bit < fraction_bits
    and is_cleared(fraction, bit)
    and not is_cleared(fraction, bit + 1)
  claim is_cleared(fraction + (1 << bit), bit + 1)
  claim is_cleared(fraction - (1 << bit), bit + 1)
}

proof fn sums_after_change(before: [Int], after: [Int], at: Int) {
  require 0 <= at < before.size == after.size and after == before.with_item_at(at, after[at])
  claim every end in 0..=before.size {
    after[..end].sum() == before[..end].sum() + if at < end { after[at] - before[at] } else { 0 }
  }
}

proof fn sums_of_fractions(entries: [Entry], fractions: [Int]) {
  require fractions == entries.map(entry => entry.fraction)
  claim every end in 0..=entries.size {
    fractions[..end].sum() == entries[..end].sum(entry => entry.fraction)
  }
}

// Before `end`, the rows that have ended are unchanged, so any change is in the one that hasn't.
proof fn keeps_row(entries: [Entry], before: [Int], after: [Int], ups: [Bool], row: Int, end: Int) {
  require 0 <= end <= entries.size and before.size == after.size == ups.size == entries.size
  require every at in 0..entries.size {
    before[at] == entries[at].fraction and after[at] == Int(ups[at]) * one
  }

  require every at in 0..=entries.size {
    if ends_row(entries, at) { after[..at].sum() == before[..at].sum() }
  }

  claim ups_in_row(entries, ups, row, end) * one - row_sum(entries[..end], row)
    == if end > 0 and entries[end - 1].row == row {
      after[..end].sum() - before[..end].sum()
    } else {
      0
    }

  if end > 0 { keeps_row(entries, before, after, ups, row, end - 1) }
}

pub proof fn adding_whole_row(before: [Entry], after: [Entry], row: Int) {
  require has_whole_rows(before) and before.size <= after.size and after[..before.size] == before
  require every at in before.size..after.size { after[at].row == row }
  require (after.sum(entry => entry.fraction) - before.sum(entry => entry.fraction)) % one == 0
  claim has_whole_rows(after)

  prove every end in 0..=before.size { after[..end] == before[..end] }
}
