import random
import ./odd_cents_model { expect_best_rounding }
import ./ratio { ratio }
import ./tables { fractions_of }

fn column_totals(table: [List<Int>]) -> List<Int> {
  List.filled_by(table[0].size, column => table.sum(row => row[column]))
}

test "a table may have no rows" { expect round_table(fractions_of([], 1), 2).is_empty() }

test "the odd cent goes to the largest remainder, and a tie to the first column" {
  expect round_table(fractions_of([[13, 24, 33]], 10), 3) == [[1, 3, 3]]
  expect round_table(fractions_of([[100, 100, 100]], 3), 3) == [[34, 33, 33]]
  expect round_table(fractions_of([[-100, -100, -100]], 3), 3) == [[-33, -33, -34]]
}

test "odd cents don't pile up in one column" {
  thirds: List<Int> = [1, 1, 1]
  expect column_totals(round_table(fractions_of(List.filled(31, thirds), 3), 3)) == [11, 10, 10]
}

test "the totals come before the cells" {
  // Rounding each cell to the nearest would give totals of 2 and 0, where 1.3 and 0.7 are due.
  expect round_table(fractions_of([[6, 4], [7, 3]], 10), 2) == [[0, 1], [1, 0]]
}

test "a remainder is passed over if none of its rows has a cent left" {
  exact = fractions_of([[5, 5, 0, 0, 0], [0, 0, 3, 4, 3]], 10)
  expect round_table(exact, 5) == [[1, 0, 0, 0, 0], [0, 0, 0, 1, 0]]
}

test "every table of quarters with three rows and three columns can be rounded" {
  for code in 0..4096 {
    rows =
      List.filled_by(3, row => whole_row([(code >> (4 * row)) % 4, (code >> (4 * row + 2)) % 4], 4))
    expect_right_rounding(rows, 4)
  }
}

test "any table with whole rows can be rounded" (first: [i8; 5], rest: List<[i8; 5]>) {
  rows = ([first] + rest).map(row => whole_row(row.map(numerator => Int(numerator)), 7))
  expect_sound_rounding(rows, 7)
}

// Where most cells are whole, a column can often get a cent only if several others trade theirs.
test "a sparse table is rounded as the model says" (seed: u64) {
  var rng = random.new(seed)
  denominator = 2 + rng.below(9)
  columns = 2 + rng.below(6)
  rows = List.filled_by(1 + rng.below(8), _ => {
    var row = whole_row(List.filled_by(1 + rng.below(2), _ => rng.below(denominator)), denominator)
    row.grow_to(columns + 1, 0)
    rng.shuffle(edit row)
    row
  })

  expect_right_rounding(rows, denominator)
}

// Adds a last cell that brings the row up to a whole number.
fn whole_row(numerators: [Int], denominator: Int) -> List<Int> {
  numerators + [(-numerators.sum()).floor_mod(denominator)]
}

fn expect_sound_rounding(rows: [List<Int>], denominator: Int) {
  rounded = round_table(fractions_of(rows, denominator), rows[0].size)
  expect rounded.map(row => row.sum() * denominator) == rows.map(row => row.sum())
  for column, total in column_totals(rounded) {
    expect (total * denominator - column_totals(rows)[column]).abs() < denominator
  }
}

// The model tries every rounding, so it's only for small tables.
fn expect_right_rounding(rows: [List<Int>], denominator: Int) {
  expect_sound_rounding(rows, denominator)
  rounded = round_table(fractions_of(rows, denominator), rows[0].size)
  exact = rows.map(row => row.map(numerator => ratio(numerator, denominator)))
  expect_best_rounding(exact, rounded, rows[0].size)
}
