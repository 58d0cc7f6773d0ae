// Rounds a table of exact amounts to whole cents, so that it still adds up both ways. Statisticians
// call this controlled rounding. Rounding each row by itself could give every row's odd cent to the
// same column.
import big { Integer }
import ./exact { is_near }
import ./matrix { Fractions }
import ./odd_cents

spec fn is_rounding_of(rounded: [List<Int>], exact: Fractions, columns: Int) -> Bool {
  denominator = exact.denominator.value()
  rounded.size == exact.numerators.size
    and every row in rounded { row.size == columns }
    and every row in exact.numerators { row.size == columns }
    and every at, row in rounded { is_line_near(row, exact.numerators[at], denominator) }
    and every column in 0..columns {
      is_near(
        rounded.sum(row => row[column]),
        exact.numerators.sum(row => row[column].value()),
        denominator,
      )
    }
}

spec fn is_line_near(cents: [Int], numerators: [Integer], denominator: Int) -> Bool {
  cents.size == numerators.size
    and every at, numerator in numerators { is_near(cents[at], numerator.value(), denominator) }
    and is_near(cents.sum(), numerators.sum(numerator => numerator.value()), denominator)
}

// Divides each amount of cents among the columns, by its row of `shares`.
pub fn split(amounts: [Int], shares: Fractions, columns: Size) -> List<List<Int>> {
  proved require shares.are_shares(amounts.size, columns)
  claim result.size == amounts.size
  claim every at, row in result { row.size == columns and row.sum() == amounts[at] }
  claim every at, row in result {
    every column, cents in row {
      is_near(
        cents,
        shares.numerators[at][column].value() * amounts[at],
        shares.denominator.value(),
      )
    }
  }

  claim every column in 0..columns {
    is_near(
      result.sum(row => row[column]),
      range_list(0, amounts.size).sum(at => shares.numerators[at][column].value() * amounts[at]),
      shares.denominator.value(),
    )
  }

  numerators = List.filled_by(amounts.size, at => scale(shares.numerators[at], amounts[at]))
  prove every column in 0..columns {
    numerators.sum(row => row[column].value())
      == range_list(0, amounts.size).sum(at => shares.numerators[at][column].value() * amounts[at])
  }

  round_table(Fractions { numerators, denominator: shares.denominator }, columns)
}

fn scale(row: [Integer], factor: Int) -> List<Integer> {
  claim result.sum(number => number.value()) == row.sum(number => number.value()) * factor
  claim result.size == row.size,
    every at, number in row { result[at].value() == number.value() * factor }

  row.map(number => number.mul_int(factor))
}

// `exact` is in cents, and each of its rows has to add up to a whole number.
fn round_table(exact: Fractions, columns: Size) -> List<List<Int>> {
  require exact.numerators.all(row => row.size == columns)
  claim is_rounding_of(result, exact, columns)

  divisions = exact.numerators.map(row => row.map(numerator => {
    numerator.div_rem_floor(exact.denominator) else panic("a denominator is never 0")
  }))

  var rounded = divisions.map(row => row.map(division => {
    division.quotient.to_int() else panic("the costs were validated to fit")
  }))

  leftovers = Fractions {
    numerators: divisions.map(row => row.map(division => division.remainder)),
    denominator: exact.denominator,
  }

  for cell in odd_cents.cells_to_round_up(leftovers, columns) {
    rounded[cell.row][cell.column] += 1
  }

  if not is_sound(rounded, exact, columns) { panic("the rounded table doesn't add up") }
  rounded
}

// The search for the odd cents isn't proved, so its answer is checked.
fn is_sound(rounded: [List<Int>], exact: Fractions, columns: Size) -> Bool {
  require exact.numerators.all(row => row.size == columns)
  claim if result { is_rounding_of(rounded, exact, columns) }

  if rounded.size != exact.numerators.size or rounded.any(row => row.size != columns) {
    return false
  }

  for at, row in rounded {
    if not is_line_sound(row, exact.numerators[at], exact.denominator) { return false }
  }

  for column in 0..columns {
    cents = rounded.map(row => row[column])
    numerators = exact.numerators.map(row => row[column])
    if not is_line_sound(cents, numerators, exact.denominator) { return false }
  }

  true
}

fn is_line_sound(cents: [Int], numerators: [Integer], denominator: Integer) -> Bool {
  require cents.size == numerators.size
  claim result == is_line_near(cents, numerators, denominator.value())

  for at, numerator in numerators {
    if not is_within_a_cent(cents[at], numerator, denominator) { return false }
  }

  is_within_a_cent(cents.sum(), matrix.sum(numerators), denominator)
}

fn is_within_a_cent(cents: Int, numerator: Integer, denominator: Integer) -> Bool {
  claim result == is_near(cents, numerator.value(), denominator.value())

  denominator.mul_int(cents).sub(numerator).abs().compare(denominator) < 0
}
