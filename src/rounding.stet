// Rounds a table of exact amounts to whole cents, so that it still adds up both ways. Statisticians
// call this controlled rounding. Rounding each row by itself could give every row's odd cent to the
// same column.
part proofs/rounding

import big { Integer }
import ./exact { is_near, sum_is_linear }
import ./matrix { Fractions }
import ./odd_cents { are_leftovers, left_in_column, left_in_row, make_good }
import ./placement { Cell, received }

spec fn is_rounding_of(rounded: [List<Int>], exact: Fractions, columns: Int) -> Bool {
  denominator = exact.denominator.value()
  rounded.size == exact.numerators.size
    and every row in rounded { row.size == columns }
    and every row in exact.numerators { row.size == columns }
    and every at, row in rounded { is_line_near(row, exact.numerators[at], denominator) }
    and every column in 0..columns {
      is_near(
        rounded.sum(row => row[column]),
        exact.numerators.sum(row => row[column].value()),
        denominator,
      )
    }
}

spec fn is_line_near(cents: [Int], numerators: [Integer], denominator: Int) -> Bool {
  cents.size == numerators.size
    and every at, numerator in numerators { is_near(cents[at], numerator.value(), denominator) }
    and is_near(cents.sum(), numerators.sum(numerator => numerator.value()), denominator)
}

// Divides each amount of cents among the columns, by its row of `shares`.
pub fn split(amounts: [Int], shares: Fractions, columns: Size) -> List<List<Int>> {
  proved require shares.are_shares(amounts.size, columns)
  claim result.size == amounts.size
  claim every at, row in result { row.size == columns and row.sum() == amounts[at] }
  claim every at, row in result {
    every column, cents in row {
      is_near(
        cents,
        shares.numerators[at][column].value() * amounts[at],
        shares.denominator.value(),
      )
    }
  }

  claim every column in 0..columns {
    is_near(
      result.sum(row => row[column]),
      range_list(0, amounts.size).sum(at => shares.numerators[at][column].value() * amounts[at]),
      shares.denominator.value(),
    )
  }

  numerators = List.filled_by(amounts.size, at => scale(shares.numerators[at], amounts[at]))
  prove every column in 0..columns {
    numerators.sum(row => row[column].value())
      == range_list(0, amounts.size).sum(at => shares.numerators[at][column].value() * amounts[at])
  }

  prove every at, row in numerators {
    row.sum(number => number.value()) % shares.denominator.value() == 0
  } by {
    matrix.multiple_has_no_remainder(
      row.sum(number => number.value()),
      amounts[at],
      shares.denominator.value(),
    )
  }

  round_table(Fractions { numerators, denominator: shares.denominator }, columns)
}

fn scale(row: [Integer], factor: Int) -> List<Integer> {
  claim result.sum(number => number.value()) == row.sum(number => number.value()) * factor
  claim result.size == row.size,
    every at, number in row { result[at].value() == number.value() * factor }

  row.map(number => number.mul_int(factor))
}

// Whether the table has this many columns, and each of its rows adds up to a whole number.
spec fn has_whole_rows(exact: Fractions, columns: Int) -> Bool {
  exact.denominator.value() > 0 and every row in exact.numerators {
    row.size == columns and row.sum(number => number.value()) % exact.denominator.value() == 0
  }
}

// `exact` is in cents.
fn round_table(exact: Fractions, columns: Size) -> List<List<Int>> {
  proved require has_whole_rows(exact, columns)
  claim is_rounding_of(result, exact, columns)

  divisions = exact.numerators.map(row => row.map(numerator => {
    numerator.div_rem_floor(exact.denominator) else never
  }))

  floors = divisions.map(row => row.map(division => {
    division.quotient.to_int() else panic("the costs were validated to fit")
  }))

  leftovers = Fractions {
    numerators: divisions.map(row => row.map(division => division.remainder)),
    denominator: exact.denominator,
  }

  proof rounding_down_leaves_leftovers(exact, floors, leftovers, columns)
  cells = odd_cents.round_cells(leftovers, columns)
  rounded = List.filled_by(floors.size, row => {
    List.filled_by(columns, column => floors[row][column] + cells[row][column].cents)
  })

  proof making_good_is_rounding(exact, floors, leftovers, cells, rounded, columns)
  rounded
}
