// Rounds a sparse table of fractions to 0s and 1s, so that each row keeps its sum, and the sum of
// each column, and of each group of columns, moves by less than 1.
//
// Rounding each old bin by itself wouldn't do. If a thousand bins each split one count 60:40
// between the same two new bins, the first would get all thousand.
//
// The method is that of Doerr, Friedrich, Klein and Osbild, "Unbiased Matrix Rounding" (2006), with
// its coin replaced by the choice that strays least. It clears one bit of every fraction at a time,
// lowest first. If all the sums are whole, each row and each column has an even number of entries
// with that bit set. Pairing them up along rows and along columns links them into cycles, and
// raising and lowering a cycle's entries in turn clears the bit and changes no sum.

pub const fraction_bits = 32
pub const one = 1 << fraction_bits

// The fraction is in units of 1 / one.
pub data Entry { row: Size, column: Size, fraction: Int } where 0 <= fraction < one

// Returns whether each entry rounds up. A row's entries are together, and have a whole sum.
// `groups` says which group each column is in.
pub fn rounds_up(entries: [Entry], groups: [Int]) -> List<Bool> {
  var cells = entries.map(entry => Cell(entry.column, entry.fraction))
  cells += spare_rows(entries, groups)
  for bit in 0..fraction_bits { clear_bit(edit cells, groups.size + 1, 1 << bit) }
  cells[..entries.size].map(cell => cell.now == one)
}

data Cell { column: Size, exact: Int, now: Int }

fn Cell.new(column: Size, exact: Int) -> Cell { Cell { column, exact, now: exact } }

// Returns a row for each group, which tops up each of its columns to a whole sum. The row's last
// cell is in a spare column, and tops up the row itself. That cell moves as far as the group's sum
// does, and like any cell, it moves by less than 1.
fn spare_rows(entries: [Entry], groups: [Int]) -> List<Cell> {
  var lacking = List.filled(groups.size, 0)
  for entry in entries {
    lacking[entry.column] = (lacking[entry.column] - entry.fraction).floor_mod(one)
  }

  var uneven = List.filled_by(groups.size, column => column).filter(column => lacking[column] > 0)
  uneven.sort_by_int(column => groups[column])

  var cells = List<Cell>()
  for group in uneven.chunks_by(column => groups[column]) {
    for column in group { cells.push(Cell(column, lacking[column])) }
    cells.push(Cell(groups.size, (-group.sum(column => lacking[column])).floor_mod(one)))
  }

  cells
}

// `step` is the bit's value. No cell has a lower bit set.
fn clear_bit(edit cells: [Cell], column_count: Size, step: Int) {
  var odd = List<Int>()
  for at, cell in cells {
    if (cell.now & step) != 0 { odd.push(at) }
  }

  // Each row has an even number of these, side by side, so the partner of odd[i] in its row is
  // odd[i ^ 1]. Its partner in its column is odd[partners[i]].
  partners = pair_up(odd.map(at => cells[at].column), column_count)
  var cycle = List<(Int, Int)>()
  for start, at in odd {
    if (cells[at].now & step) == 0 { continue }

    cycle.clear()
    var next = start
    loop {
      cycle.push((odd[next], odd[next ^ 1]))
      next = partners[next ^ 1]
      if next == start { break }
    }

    shift(edit cells, cycle, step)
  }
}

// Pairs each item with the next free one of the same column, and returns the items' partners.
fn pair_up(columns: [Size], column_count: Size) -> List<Int> {
  var partners = List.filled(columns.size, 0), waiting = List<Int?>.filled(column_count, none)
  for at, column in columns {
    if waiting[column].take() is some(other) {
      (partners[at], partners[other]) = (other, at)
    } else {
      waiting[column] = at
    }
  }

  if waiting.any(item => item is not none) { panic("a column's sum isn't whole") }
  partners
}

// Moves `step` between the two cells of each pair, in whichever direction leaves them nearer to
// their exact values.
fn shift(edit cells: [Cell], cycle: [(Int, Int)], step: Int) {
  lean = cycle.sum(((a, b)) => (cells[a].now - cells[a].exact) - (cells[b].now - cells[b].exact))
  change = if lean > 0 { -step } else { step }
  for (a, b) in cycle {
    cells[a].now += change
    cells[b].now -= change
  }
}
