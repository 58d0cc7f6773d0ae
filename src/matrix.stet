// The exact inverse of a matrix of whole numbers, by Bareiss's form of Gauss-Jordan elimination.
// All the fractions share one denominator, so they're only reduced once, at the end.
part proofs/divisions, proofs/matrix, proofs/minors, proofs/rearranging

import big { Integer }
import ./fractions { Fractions }
import ./pivot_order { is_order }

// A row under elimination. Its `entries` are the sum of the original rows, each times its factor.
// Bareiss multiplies every row by each pivot, even one with nothing to eliminate. In a sparse
// matrix that's nearly all the work, so here such a row waits, and `scale` is the last pivot that
// it met.
data Row { entries: List<Integer>, factors: List<Integer>, scale: Integer }

pub spec fn is_square(matrix: [List<Integer>], size: Int) -> Bool {
  matrix.size == size and every row in matrix { row.size == size }
}

// One entry of the product of a row and a matrix.
pub spec fn product(row: [Integer], matrix: [List<Integer>], column: Int) -> Int {
  range_list(0, matrix.size).sum(at => row[at].value() * matrix[at][column].value())
}

pub spec fn is_inverse_of(inverse: Fractions, matrix: [List<Integer>]) -> Bool {
  require is_square(matrix, matrix.size)

  is_square(inverse.numerators, matrix.size)
    and inverse.denominator.value() > 0
    and every at, row in inverse.numerators {
      every column in 0..matrix.size {
        product(row, matrix, column) == if column == at { inverse.denominator.value() } else { 0 }
      }
    }
}

// Whether a row that has a positive entry always keeps one of them positive when it's multiplied by
// the matrix. Such a matrix has positive pivots.
pub spec fn keeps_a_positive(matrix: [List<Integer>]) -> Bool {
  is_square(matrix, matrix.size) and every row: Multipliers { row.keeps_a_positive(matrix) }
}

// A row of any whole numbers.
pub spec data Multipliers { values: List<Int> }

pub spec fn Multipliers.keeps_a_positive(self, matrix: [List<Integer>]) -> Bool {
  require is_square(matrix, matrix.size)

  @values.size != matrix.size
    or every value in @values { value <= 0 }
    or any column in 0..matrix.size {
      @values[column] > 0 and weighted(@values, matrix, column) > 0
    }
}

// As `product`, but of the first `values.size` rows.
pub spec fn weighted(values: [Int], matrix: [List<Integer>], column: Int) -> Int {
  require values.size <= matrix.size, every row in matrix { 0 <= column < row.size }

  range_list(0, values.size).sum(at => values[at] * matrix[at][column].value())
}

pub fn invert(matrix: [List<Integer>]) -> Fractions {
  proved require is_square(matrix, matrix.size), keeps_a_positive(matrix)
  claim is_inverse_of(result, matrix)

  order = pivot_order.choose(matrix.map(row => row.map(number => not number.is_zero())))
  places = places_in(order)
  arranged = rearranged(matrix, order)
  proof rearranging_keeps_a_positive(matrix, arranged, order, places)
  inverse = in_lowest_terms(invert_in_order(arranged), arranged)
  numerators = rearranged(inverse.numerators, places)
  proof rearranging_keeps_products(matrix, arranged, order, places, inverse.numerators, numerators)
  Fractions { numerators, denominator: inverse.denominator }
}

fn places_in(order: [Int]) -> List<Int> {
  proved require is_order(order, order.size)
  claim are_places(result, order)

  proof permutation_has_same_items(order, range_list(0, order.size))
  proof permutation_distinct(order, range_list(0, order.size), number => number)
  List.filled_by(order.size, number => {
    prove range_list(0, order.size)[number] == number
    prove order.has(number)
    order.find(number) else never
  })
}

// Puts both the rows and the columns in this order.
fn rearranged(matrix: [List<Integer>], order: [Int]) -> List<List<Integer>> {
  proved require is_square(matrix, order.size), every at in order { 0 <= at < order.size }
  claim is_rearranged(result, matrix, order)

  order.map(row => order.map(column => matrix[row][column]))
}

// The elimination's denominator has a factor for every row, even where they're all the same one,
// and every amount that's worked out from the inverse would be that long too.
fn in_lowest_terms(take inverse: Fractions, matrix: [List<Integer>]) -> Fractions {
  proved require is_square(matrix, matrix.size), is_inverse_of(inverse, matrix)
  claim is_inverse_of(result, matrix)

  // The library's gcd isn't proved, so the division tests its answer.
  factor = common_factor(inverse)
  reduced = divided_by(inverse, factor) else return inverse
  proof reducing_keeps_the_inverse(matrix, inverse, factor, reduced)
  reduced
}

fn common_factor(table: Fractions) -> Integer {
  claim result.value() >= 0

  var common = copy table.denominator.magnitude
  for row in table.numerators {
    for number in row {
      if not number.is_zero() { common = common.gcd(number.magnitude) }
    }
  }

  common.to_integer()
}

// Divides the numerators and the denominator, or returns none if that leaves a remainder.
fn divided_by(table: Fractions, factor: Integer) -> Fractions? {
  claim if result is some(reduced) { is_reduction_of(reduced, table, factor) }

  var numerators = List<List<Integer>>()
  for row in table.numerators { numerators.push(try whole_quotients(row, factor)) }

  Fractions { numerators, denominator: try whole_quotient(table.denominator, factor) }
}

fn whole_quotients(row: [Integer], divisor: Integer) -> List<Integer>? {
  claim if result is some(quotients) { are_quotients(quotients, row, divisor) }

  var quotients = List<Integer>()
  for number in row { quotients.push(try whole_quotient(number, divisor)) }

  quotients
}

// This never swaps rows, as it never meets a pivot of 0.
fn invert_in_order(matrix: [List<Integer>]) -> Fractions {
  proved require is_square(matrix, matrix.size), keeps_a_positive(matrix)
  claim is_inverse_of(result, matrix)

  var rows = List<Row>()
  for at in 0..matrix.size { rows.push(original_row(matrix, at)) }

  var diagonal = Integer.from_int(1)
  for column in 0..matrix.size {
    invariant rows.size == matrix.size and diagonal.value() > 0
    invariant diagonal.value() == leading_minor(matrix, column)
    invariant every at, row in rows { row.is_made_from(matrix) and row.is_reduced(at, column) }

    proof rescaling_is_exact(matrix, rows[column], column, column)
    pivot_row = rows[column].rescaled(diagonal)
    pivot = pivot_row.entries[column]
    proof rescaling_is_sound(matrix, rows[column], column, column, pivot_row)
    proof pivot_is_positive(matrix, pivot_row, column)
    proof pivot_is_a_minor(matrix, pivot_row, column)

    for at in 0..matrix.size {
      invariant rows.size == matrix.size
      invariant every other, row in rows {
        row.is_made_from(matrix)
          and if other < at {
            row.is_reduced(other, column + 1)
          } else {
            row.is_reduced(other, column)
          }
      }

      if at == column {
        rows[at] = Row { ..pivot_row, scale: pivot }
      } else if not rows[at].entries[column].is_zero() {
        spec before = rows[at]
        proof divisions_are_exact(matrix, before, at, pivot_row, column)
        rows[at] = rows[at].eliminate(column, pivot_row)
        proof combining_keeps_origin(matrix, before, pivot_row, before.entries[column], rows[at])
        proof elimination_reduces(before, at, pivot_row, column, rows[at])
      }
    }

    diagonal = pivot
  }

  numerators = List.filled_by(matrix.size, at => {
    proof rescaling_is_exact(matrix, rows[at], at, matrix.size)
    row = rows[at].rescaled(diagonal)
    proof rescaling_is_sound(matrix, rows[at], at, matrix.size, row)
    row.factors
  })

  Fractions { numerators, denominator: diagonal }
}

fn original_row(matrix: [List<Integer>], at: Size) -> Row {
  proved require is_square(matrix, matrix.size), at < matrix.size
  claim result.is_made_from(matrix), result.is_reduced(at, 0)

  var factors = List.filled(matrix.size, Integer.from_int(0))
  factors[at] = Integer.from_int(1)
  prove every column in 0..matrix.size {
    product(factors, matrix, column) == matrix[at][column].value()
  } by {
    sum_differs_at(
      range_list(0, matrix.size),
      at,
      row => factors[row].value() * matrix[row][column].value(),
      _ => 0,
    )
  }

  Row { entries: matrix[at], factors, scale: Integer.from_int(1) }
}

// Catches up with the pivots that the row has sat out.
fn Row.rescaled(self, scale: Integer) -> Row {
  proved require @rescales_exactly(scale.value())
  claim result.is_rescaling_of(self), result.scale == scale

  zero = Integer.from_int(0)
  Row {
    entries: combine(@entries, scale, @entries, zero, @scale),
    factors: combine(@factors, scale, @factors, zero, @scale),
    scale,
  }
}

// Makes the entry in `column` 0. Dividing by the row's old scale keeps the numbers from doubling in
// length at each step.
fn Row.eliminate(self, column: Size, pivot_row: Row) -> Row {
  proved require @divides_exactly(column, pivot_row)
  claim result.is_elimination_of(self, column, pivot_row)

  pivot = pivot_row.entries[column]
  multiple = @entries[column]
  Row {
    entries: combine(@entries, pivot, pivot_row.entries, multiple, @scale),
    factors: combine(@factors, pivot, pivot_row.factors, multiple, @scale),
    scale: pivot,
  }
}

// Returns (left * left_factor - right * right_factor) / divisor.
fn combine(
  left: [Integer],
  left_factor: Integer,
  right: [Integer],
  right_factor: Integer,
  divisor: Integer,
) -> List<Integer> {
  require left.size == right.size
  proved require are_multiples(
    crossed(left, left_factor.value(), right, right_factor.value()),
    divisor.value(),
  )
  claim is_combination(result, left, left_factor, right, right_factor, divisor)

  // Outside a cycle, each pivot is a multiple of those before it. Dividing the two factors then
  // saves a long division for each entry, and leaves shorter numbers to multiply by.
  if whole_quotient(left_factor, divisor) is some(left_part)
      and whole_quotient(right_factor, divisor) is some(right_part) {
    return List.filled_by(left.size, at => left[at].mul(left_part).sub(right[at].mul(right_part)))
  }

  List.filled_by(left.size, at => {
    prove crossed(left, left_factor.value(), right, right_factor.value())[at] % divisor.value() == 0
    divide_exactly(left[at].mul(left_factor).sub(right[at].mul(right_factor)), divisor)
  })
}

fn divide_exactly(dividend: Integer, divisor: Integer) -> Integer {
  proved require divisor.value() > 0, dividend.value() % divisor.value() == 0
  claim result.value() * divisor.value() == dividend.value()

  (dividend.div_rem_floor(divisor) else never).quotient
}

// Returns none if there would be a remainder.
fn whole_quotient(dividend: Integer, divisor: Integer) -> Integer? {
  claim if result is some(quotient) { quotient.value() * divisor.value() == dividend.value() }

  division = try dividend.div_rem_floor(divisor)
  if division.remainder.is_zero() { division.quotient } else { none }
}
