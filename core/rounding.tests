import random

// Returns rows that each split a count of 1 between columns 0 and 1.
fn split_rows(rows: Size, first: Int) -> List<Entry> {
  List.filled_by(2 * rows, at => Entry {
    row: at / 2,
    column: at % 2,
    fraction: if at % 2 == 0 { first } else { one - first },
  })
}

const two_columns = [Column {}; 2]

test "a single count goes to each column about as often as its share" {
  percent = each(1..100)
  results = List.filled_by(
    400,
    seed => rounds_up(split_rows(1, one * percent / 100), two_columns, u64(seed)),
  )
  expect results.all(ups => ups[0] != ups[1])

  deviation = F64(percent * (100 - percent)).sqrt() / 5.0
  expect F64(results.count(ups => ups[0])).is_near(F64(4 * percent), 4.0 * deviation)
}

test "a column that's whole but for noise rounds to that number" (seed: u64) {
  columns = [Column { noise: 0.25 }; 2]
  expect rounds_up(split_rows(1, one / 5), columns, seed) == [false, true]
}

test "a group that's whole but for noise rounds to that number" (seed: u64) {
  var entries = split_rows(2, one / 5 * 2)
  for at in 0..4 { entries[at].column = at }
  columns = List.filled_by(4, at => Column { group: at % 2, noise: 0.125 })
  ups = rounds_up(entries, columns, seed)
  expect ups[0] != ups[2]
}

test "a column that's all but whole isn't dragged off by noisy ones" (seed: u64) {
  var entries = split_rows(3, one / 3), columns: List<Column> = [Column { noise: 1e-9 }]
  for row in 0..3 {
    entries[2 * row + 1].column = columns.size
    columns.push(Column { group: row, noise: 0.5 })
  }

  expect rounds_up(entries, columns, seed).chunks(2).filter(row => row[0]).size == 1
}

test "many rows that lean the same way don't all round the same way" (seed: u64) {
  ups = rounds_up(split_rows(1000, one / 8 * 5), two_columns, seed)
  expect ups.chunks(2).filter(row => row[0]).size == 625
}

test "each row keeps its sum, and each column and group moves by less than 1" (seed: u32) {
  var rng = random.new(seed), entries = List<Entry>()
  (rows, columns) = (rng.below(30), 1 + rng.below(12))
  for row in 0..rows {
    var fractions = List.filled_by(rng.below(6), _ => rng.below(one))
    fractions.push((-fractions.sum()).floor_mod(one))
    for fraction in fractions {
      entries.push(Entry { row, column: rng.below(columns), fraction })
    }
  }

  groups = List.filled_by(columns, _ => rng.below(4))
  var group_changes = List.filled(4, 0)
  var row_changes = List.filled(rows, 0), column_changes = List.filled(columns, 0)
  for at, is_up in rounds_up(entries, groups.map(group => Column { group }), seed) {
    change = Int(is_up) * one - entries[at].fraction
    expect change.abs() < one
    row_changes[entries[at].row] += change
    column_changes[entries[at].column] += change
    group_changes[groups[entries[at].column]] += change
  }

  expect row_changes.all(change => change == 0)
  expect column_changes.all(change => change.abs() < one)
  expect group_changes.all(change => change.abs() < one)
}
