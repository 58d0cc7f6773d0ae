// Rounds a table of exact amounts to whole cents, so that it still adds up both ways. Statisticians
// call this controlled rounding. Rounding each row by itself could give every row's odd cent to the
// same column.
part proofs/rounding

import big { Integer }
import ./exact { is_near, is_part_of, rounding_stays_in_bounds }
import ./fractions { Fractions }
import ./odd_cents { left_in_column, make_good }
import ./placement { Cell, received }
import ./rounding_down { RoundedDown, column_splits, has_whole_rows, round_down, row_splits }

spec fn is_rounding_of(rounded: [List<Int>], exact: Fractions, columns: Int) -> Bool {
  denominator = exact.denominator.value()
  rounded.size == exact.numerators.size
    and every row in rounded { row.size == columns }
    and every row in exact.numerators { row.size == columns }
    and every at, row in rounded { is_line_near(row, exact.numerators[at], denominator) }
    and every column in 0..columns {
      is_near(
        rounded.sum(row => row[column]),
        exact.numerators.sum(row => row[column].value()),
        denominator,
      )
    }
}

spec fn is_line_near(cents: [Int], numerators: [Integer], denominator: Int) -> Bool {
  cents.size == numerators.size
    and every at, numerator in numerators { is_near(cents[at], numerator.value(), denominator) }
    and is_near(cents.sum(), numerators.sum(numerator => numerator.value()), denominator)
}

// Divides each amount of cents among the columns, by its row of `fractions`. The table can fill
// most of the memory, so each step replaces it a row at a time, and never holds a second one.
pub fn split(amounts: [Int], take fractions: Fractions, columns: Size) -> List<List<Int>> {
  spec shares = old fractions

  proved require fractions.are_shares(amounts.size, columns), fractions.are_fractions_of_one()
  claim every at, row in result {
    every cents in row { is_part_of(cents, amounts[at]) }
  }

  claim result.size == amounts.size
  claim every at, row in result { row.size == columns and row.sum() == amounts[at] }
  claim every at, row in result {
    every column, cents in row {
      is_near(
        cents,
        shares.numerators[at][column].value() * amounts[at],
        shares.denominator.value(),
      )
    }
  }

  claim every column in 0..columns {
    is_near(
      result.sum(row => row[column]),
      range_list(0, amounts.size).sum(at => shares.numerators[at][column].value() * amounts[at]),
      shares.denominator.value(),
    )
  }

  exact = scale_rows(fractions, amounts)
  spec numerators = exact.numerators
  prove every column in 0..columns {
    numerators.sum(row => row[column].value())
      == range_list(0, amounts.size).sum(at => shares.numerators[at][column].value() * amounts[at])
  }

  prove every at, row in numerators {
    every column, number in row { fits_an_int(number.value(), shares.denominator.value()) }
  } by {
    part_of_an_int_fits(
      amounts[at],
      shares.numerators[at][column].value(),
      shares.denominator.value(),
    )
  }

  rounded = round_table(exact, columns)
  prove every at, row in rounded {
    every column, cents in row { is_part_of(cents, amounts[at]) }
  } by {
    rounding_stays_in_bounds(
      cents,
      amounts[at],
      shares.numerators[at][column].value(),
      shares.denominator.value(),
    )
  }

  rounded
}

fn scale_rows(take table: Fractions, factors: [Int]) -> Fractions {
  spec before = old table

  proved require table.numerators.size == factors.size
  claim result.denominator == before.denominator, result.numerators.size == factors.size
  claim every at, row in result.numerators { is_scaled(row, before.numerators[at], factors[at]) }

  var numerators = List<List<Integer>>()
  for at, row in take table.numerators { numerators.push(scale(row, factors[at])) }

  Fractions { numerators, denominator: table.denominator }
}

spec fn is_scaled(scaled: [Integer], row: [Integer], factor: Int) -> Bool {
  scaled.sum(number => number.value()) == row.sum(number => number.value()) * factor
    and scaled.size == row.size
    and every at, number in row { scaled[at].value() == number.value() * factor }
}

fn scale(row: [Integer], factor: Int) -> List<Integer> {
  claim is_scaled(result, row, factor)

  row.map(number => number.mul_int(factor))
}

spec fn fits_an_int(numerator: Int, denominator: Int) -> Bool {
  Int.min_value() * denominator <= numerator <= Int.max_value() * denominator
}

// `table` is in cents.
fn round_table(take table: Fractions, columns: Size) -> List<List<Int>> {
  spec exact = old table

  proved require has_whole_rows(table, columns)
  proved require every row in table.numerators {
    every number in row { fits_an_int(number.value(), table.denominator.value()) }
  }

  claim is_rounding_of(result, exact, columns)

  down = round_down<Int>(table, columns)
  cells = odd_cents.round_cells(down.leftovers, columns)
  rounded = round_up(down.floors, cells)
  proof making_good_is_rounding(exact, down, cells, rounded, columns)
  rounded
}

fn round_up(floors: [List<Int>], cells: [List<Cell>]) -> List<List<Int>> {
  proved require floors.size == cells.size, every at, row in floors { has_room(row, cells[at]) }
  claim result.size == floors.size and every at, row in result {
    row.size == floors[at].size
      and every column, cents in row { cents == floors[at][column] + cells[at][column].cents }
  }

  List.filled_by(floors.size, row => {
    List.filled_by(floors[row].size, column => floors[row][column] + cells[row][column].cents)
  })
}
