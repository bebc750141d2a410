// Rounds a sparse table of fractions to 0s and 1s, so that each row keeps its sum, and the sum of
// each column, and of each group of columns, moves by less than 1.
//
// Rounding each old bin by itself wouldn't do. If a thousand bins each split one count 60:40
// between the same two new bins, the first would get all thousand.
//
// The method follows Doerr, Friedrich, Klein and Osbild, "Unbiased Matrix Rounding" (2006). It
// clears one bit of every fraction at a time, lowest first. The entries that have that bit set are
// paired up along rows, and again along columns or groups, which links them into chains. Raising
// and lowering a chain's entries in turn clears the bit, and changes no pair's sum. A coin picks
// which are raised, since a fixed rule would round all the rows that look alike in the same way.
import random { Rng }

part proofs/rounding

pub const fraction_bits = 32
pub const one = 1 << fraction_bits

// A group's entries are shuffled this many at a time. More would only cost cache misses.
const shuffle_size = 32

// The fraction is in units of 1 / one.
pub data Entry { row: Size, column: Size, fraction: Int } where 0 <= fraction < one

// Groups are numbered from 0. `noise` is how far the column's sum may be from its true value.
pub data Column { group: Size? = none, noise: F64 = 0.0 }

// Returns whether each entry rounds up. A row's entries are together, and have a whole sum.
pub fn rounds_up(entries: [Entry], columns: [Column], seed: u64) -> List<Bool> {
  proved require has_whole_rows(entries)
  claim result.size == entries.size
  claim every row: Int {
    ups_in_row(entries, result, row, entries.size) * one == row_sum(entries, row)
  }

  var table = Table(entries, columns), rng = random.new(seed)
  spec start = table.fractions
  proof sums_of_fractions(entries, start)
  for bit in 0..fraction_bits {
    invariant keeps_whole_sums(start, table.fractions) and is_cleared_below(table.fractions, bit)

    table.clear_bit(bit, edit rng)
  }

  ups = table.fractions.map(fraction => fraction == one)
  prove every row: Int {
    ups_in_row(entries, ups, row, entries.size) * one == row_sum(entries, row)
  } by {
    keeps_row(entries, start, table.fractions, ups, row, entries.size)
  }

  ups
}

// The fractions add up to a whole number wherever a row ends.
pub spec fn has_whole_rows(entries: [Entry]) -> Bool {
  every end in 1..=entries.size {
    if ends_row(entries, end) { entries[..end].sum(entry => entry.fraction) % one == 0 }
  }
}

spec fn ends_row(entries: [Entry], end: Int) -> Bool {
  end <= 0 or end >= entries.size or entries[end - 1].row != entries[end].row
}

pub spec fn row_sum(entries: [Entry], row: Int) -> Int {
  entries.sum(entry => if entry.row == row { entry.fraction } else { 0 })
}

// How many of a row's entries before `end` round up.
pub spec fn ups_in_row(entries: [Entry], ups: [Bool], row: Int, end: Int) -> Int {
  if end <= 0 or end > entries.size or end > ups.size { return 0 }
  ups_in_row(entries, ups, row, end - 1) + Int(ups[end - 1] and entries[end - 1].row == row)
}

type Table {
  entries: [Entry],
  columns: [Column],
  fractions: List<Int>,  // For each entry, as it's been rounded so far.
  sums: List<Int>,       // Of those fractions, for each column.
  pulls: List<i32>,      // For each column. It's positive if the sum ought to rise.
}

fn Table.new(entries: [Entry], columns: [Column]) -> Table {
  claim result.fractions == entries.map(entry => entry.fraction)

  var sums = List.filled(columns.size, 0)
  for entry in entries { sums[entry.column] += entry.fraction }

  totals = group_sums(columns, sums)
  var noises = List.filled(totals.size, 0.0)
  for column in columns {
    if column.group is some(group) { noises[group] += column.noise }
  }

  pulls = List.filled_by(columns.size, at => {
    group_pull = columns[at].group.map(group => pull_on(totals[group], noises[group])) else 0
    pull_on(sums[at], columns[at].noise) + group_pull
  })

  Table { entries, columns, fractions: entries.map(entry => entry.fraction), sums, pulls }
}

fn group_sums(columns: [Column], column_sums: [Int]) -> List<Int> {
  var sums = List<Int>()
  for at, column in columns {
    group = column.group else continue
    sums.grow_to(group + 1, 0)
    sums[group] += column_sums[at]
  }

  sums
}

// If only noise keeps a sum from being whole, returns a pull toward that whole number, and
// otherwise 0. Left to chance, a true 200 that's held as 199.9999 would now and then become 199.
//
// The nearer the sum is, the harder it pulls. Huge counts are so noisy that their sums always pull,
// and on equal terms a few of those could drag a small sum a whole count away.
fn pull_on(sum: Int, noise: F64) -> i32 {
  fraction = sum % one
  distance = min(fraction, one - fraction)
  if distance == 0 or F64(distance) > noise * F64(one) { return 0 }
  i32((fraction - one / 2).sign() * (one / 8).ceil_div(distance))
}

fn Table.clear_bit(edit self, bit: Int, edit rng: Rng) {
  proved require 0 <= bit < fraction_bits and is_cleared_below(@fractions, bit)
  proved require @fractions.sum() % one == 0
  claim is_cleared_below(@fractions, bit + 1) and keeps_whole_sums(old @fractions, @fractions)

  step = 1 << bit
  odd = odd_entries(@fractions, bit)
  odd_columns = odd.map(at => @entries[at].column)
  partners = @partners(odd_columns, step, edit rng)
  chosen = signs(partners, odd_columns.map(column => @pulls[column]), edit rng)
  move_odd(edit @fractions, odd, chosen, bit)
  for item, column in odd_columns { @sums[column] += step * chosen[item] }
}

// Returns the places of the fractions that have this bit set.
fn odd_entries(fractions: [Int], bit: Int) -> List<Int> {
  proved require 0 <= bit < fraction_bits and is_cleared_below(fractions, bit)
  claim lists_odd(fractions, bit, result, fractions.size)
  claim pairs_within_rows(fractions, result, fractions.size)

  var odd = List<Int>()
  for at, fraction in fractions {
    invariant lists_odd(fractions, bit, odd, at) and pairs_within_rows(fractions, odd, at)

    proof adding_flips_bit(fractions[..at].sum(), odd.size, fraction, bit)
    if (fraction & (1 << bit)) != 0 { odd.push(at) }
  }

  odd
}

// Raises or lowers each odd fraction by the bit's value.
fn move_odd(edit fractions: List<Int>, odd: [Int], chosen: [i8], bit: Int) {
  proved require 0 <= bit < fraction_bits and is_cleared_below(fractions, bit)
  proved require lists_odd(fractions, bit, odd, fractions.size)
  proved require pairs_within_rows(fractions, odd, fractions.size)
  proved require chosen.size == odd.size and odd.size % 2 == 0
  proved require every item in 0..chosen.size { is_opposed(chosen, item) }
  claim is_cleared_below(fractions, bit + 1) and keeps_whole_sums(old fractions, fractions)

  spec before = fractions
  for item, at in odd {
    spec next = if item < odd.size { odd[item] } else { before.size }

    invariant every i in 0..next { is_cleared(fractions[i], bit + 1) }
    invariant every i in next..before.size { fractions[i] == before[i] }
    invariant every end in 0..=before.size {
      if before[..end].sum() % one == 0 {
        fractions[..end].sum() - before[..end].sum()
          == if item % 2 == 1 and odd[item - 1] < end { chosen[item - 1] * (1 << bit) } else { 0 }
      }
    }

    spec was = fractions
    proof moving_clears_bit(fractions[at], bit)
    fractions[at] += chosen[item] * (1 << bit)
    proof sums_after_change(was, fractions, at)
  }
}

// Given the odd entries' columns, pairs them within each column, and then the rest within each
// group. Without the shuffle, neighboring rows that look alike could link into one long chain.
fn Table.partners(self, odd_columns: [Size], step: Int, edit rng: Rng) -> List<Size?> {
  claim result.size == odd_columns.size

  var partners = List<Size?>.filled(odd_columns.size, none)
  var by_column = @sums.map(sum => Pairing(sum, step)), loose = List<(Size, Size)>()
  for item, column in odd_columns {
    if not by_column[column].offer(item, edit partners) and @columns[column].group is some(group) {
      loose.push((item, group))
    }
  }

  loose.sort_by_int(((_, group)) => group)
  for start in 0..loose.size by shuffle_size {
    rng.shuffle(edit loose[start..min(start + shuffle_size, loose.size)])
  }

  var by_group = group_sums(@columns, @sums).map(sum => Pairing(sum, step))
  for (item, group) in loose { _ = by_group[group].offer(item, edit partners) }
  partners
}

// Pairs up the odd entries of one sum, but for as many as the sum has room to move by. Those are
// where chains can end, and the shorter a chain is, the less a single coin decides.
type Pairing { room: u8, waiting: Size? = none }

// The sum is a multiple of `step`, so this much room can't take it past a whole number. It also
// leaves an even number of entries to pair.
fn Pairing.new(sum: Int, step: Int) -> Pairing {
  Pairing { room: if sum % one == 0 { 0 } else if (sum & step) != 0 { 1 } else { 2 } }
}

// Returns false if the item is left without a partner.
fn Pairing.offer(edit self, item: Size, edit partners: [Size?]) -> Bool {
  if @room > 0 {
    @room -= 1
    return false
  }

  if @waiting.take() is some(other) {
    (partners[item], partners[other]) = (other, item)
  } else {
    @waiting = item
  }

  true
}

// Returns 1 for each odd entry that's raised, and -1 for each that's lowered. Each row has an even
// number of them, side by side, so item i is paired with i ^ 1, as well as with partners[i].
//
// No chain goes against the sum of its pulls. So the pulled sums' distances from their whole
// numbers, weighted by their pulls, never grow, and one that starts very near can't end up 1 away.
fn signs(partners: [Size?], pulls: [i32], edit rng: Rng) -> List<i8> {
  proved require partners.size % 2 == 0
  claim result.size == partners.size and every item in 0..result.size { is_opposed(result, item) }

  var chosen = List<i8>.filled(partners.size, 0), chain = List<Int>()
  for start in 0..partners.size by 2 {
    invariant is_chosen_before(chosen, start) and chosen.size == partners.size

    if chosen[start] != 0 { continue }

    find_chain(partners, start, edit chain)
    pull = chain.sum(item => Int(pulls[item]) - pulls[item ^ 1])
    is_raised = if pull == 0 { rng.chance(0.5) } else { pull > 0 }
    sign: i8 = if is_raised { 1 } else { -1 }
    for at, item in chain {
      invariant is_chosen_before(chosen, if at == 0 { start } else { start + 2 })

      prove if item >= 0 { (item ^ 1) == mate(item) }
      (chosen[item], chosen[item ^ 1]) = (sign, -sign)
    }
  }

  chosen
}

// Fills `chain` with every other item of the one that `start` is in: those that move as it does.
fn find_chain(partners: [Size?], start: Int, edit chain: List<Int>) {
  claim chain.size > 0 and chain[0] == start

  chain.clear()
  chain.push(start)
  var last = start
  while partners[last ^ 1] is some(next) {
    if next == start { return }
    last = next
    chain.push(last)
  }

  // It isn't a cycle, so it may also go on in the other direction.
  var first = start
  while partners[first] is some(previous) {
    first = previous ^ 1
    chain.push(first)
  }
}
