// Why the elimination's divisions leave no remainder. Only one mix of the first rows clears a row's
// first columns, and Cramer's rule gives it in whole numbers.
part of matrix

spec fn values_of(row: [Integer]) -> [Int] { row.map(number => number.value()) }

// After the first `count`, the values are all 0, except perhaps the one at `at`.
proof fn weighted_by_head(
  values: [Int],
  matrix: [List<Integer>],
  column: Int,
  count: Int,
  at: Int,
) {
  require 0 <= count <= values.size <= matrix.size, every row in matrix { 0 <= column < row.size }
  require every later in count..values.size { later == at or values[later] == 0 }
  decreases values.size
  claim weighted(values, matrix, column)
    == weighted(values[..count], matrix, column)
      + if count <= at < values.size { values[at] * matrix[at][column].value() } else { 0 }

  if count < values.size {
    shorter = values[..values.size - 1]
    weighted_by_head(shorter, matrix, column, count, at)
    weighted_by_last(values, matrix, column)
  }
}

proof fn nothing_positive_vanishes(matrix: [List<Integer>], values: [Int]) {
  require keeps_a_positive(matrix), values.size <= matrix.size
  require every column in 0..values.size { weighted(values, matrix, column) == 0 }
  claim every value in values { value <= 0 }

  padded = Multipliers { values: values + range_list(values.size, matrix.size).map(_ => 0) }
  prove every column in 0..values.size { weighted(padded.values, matrix, column) == 0 } by {
    weighted_by_head(padded.values, matrix, column, values.size, -1)
  }
}

proof fn only_cramers_rule_fits(
  matrix: [List<Integer>],
  target: List<Integer>,
  factor: Int,
  values: [Int],
) {
  require keeps_a_positive(matrix), values.size <= matrix.size, target.size == matrix.size
  require every column in 0..values.size {
    weighted(values, matrix, column)
      == target[column].value() * leading_minor(matrix, values.size) * factor
  }

  spec multiples = cramers_rule(matrix, values.size, target)
  claim every at, value in values { value == multiples[at] * factor }

  over = range_list(0, values.size).map(at => values[at] - multiples[at] * factor)
  under = over.map(value => -value)
  prove every column in 0..values.size {
    weighted(over, matrix, column) == 0 and weighted(under, matrix, column) == 0
  } by {
    cramers_rule_holds(matrix, values.size, target, column)
    weighted_is_linear(matrix, column, values, 1, multiples, -factor, over)
    weighted_is_linear(matrix, column, over, -1, over, 0, under)
  }

  nothing_positive_vanishes(matrix, over)
  nothing_positive_vanishes(matrix, under)
}

proof fn entries_are_weighted(matrix: [List<Integer>], row: Row) {
  require is_square(matrix, matrix.size), row.is_made_from(matrix)
  claim every column, number in row.entries {
    number.value() == weighted(values_of(row.factors), matrix, column)
  }
}

proof fn pivot_is_a_minor(matrix: [List<Integer>], row: Row, column: Int) {
  require keeps_a_positive(matrix), 0 <= column < matrix.size
  require row.is_made_from(matrix), row.is_reduced(column, column)
  require row.scale.value() == leading_minor(matrix, column)
  claim row.entries[column].value() == leading_minor(matrix, column + 1)

  factors = values_of(row.factors)
  head = factors[..column]
  entries_are_weighted(matrix, row)
  prove every at in 0..=column {
    row.entries[at].value()
      == weighted(head, matrix, at) + leading_minor(matrix, column) * matrix[column][at].value()
  } by {
    weighted_by_head(factors, matrix, at, column, column)
  }

  only_cramers_rule_fits(matrix, matrix[column], -1, head)
  multiples = cramers_rule(matrix, column, matrix[column])
  weighted_is_linear(matrix, column, multiples, -1, multiples, 0, head)
  cramers_rule_holds(matrix, column, matrix[column], column)
}

// Returns left * left_factor - right * right_factor.
spec fn crossed(left: [Integer], left_factor: Int, right: [Integer], right_factor: Int) -> [Int] {
  require left.size == right.size
  claim result.size == left.size
  claim every at, value in result {
    value == left[at].value() * left_factor - right[at].value() * right_factor
  }

  range_list(0, left.size)
    .map(at => left[at].value() * left_factor - right[at].value() * right_factor)
}

spec fn are_multiples(values: [Int], divisor: Int) -> Bool {
  divisor > 0 and every value in values { value % divisor == 0 }
}

// Whether the row can be brought to a new scale, less a multiple of `other`, in whole numbers.
spec fn Row.combines_exactly(self, scale: Int, other: Row, multiple: Int) -> Bool {
  @entries.size == other.entries.size
    and @factors.size == other.factors.size
    and are_multiples(crossed(@entries, scale, other.entries, multiple), @scale.value())
    and are_multiples(crossed(@factors, scale, other.factors, multiple), @scale.value())
}

spec fn Row.rescales_exactly(self, scale: Int) -> Bool { @combines_exactly(scale, self, 0) }

spec fn Row.divides_exactly(self, column: Int, pivot_row: Row) -> Bool {
  0 <= column < @entries.size
    and @combines_exactly(entry(pivot_row.entries, column), pivot_row, entry(@entries, column))
}

// These are the factors of row `at`, times `divisor`, once `count` columns are reduced.
proof fn reduced_factors_divide(
  matrix: [List<Integer>],
  factors: [Int],
  at: Int,
  count: Int,
  divisor: Int,
) {
  require keeps_a_positive(matrix), factors.size == matrix.size, divisor > 0
  require 0 <= count <= matrix.size, 0 <= at < matrix.size

  spec diagonal = leading_minor(matrix, count) * divisor

  require every column in 0..count {
    weighted(factors, matrix, column) == if column == at { diagonal } else { 0 }
  }

  require every later in count..factors.size {
    factors[later] == if later == at { diagonal } else { 0 }
  }

  claim are_multiples(factors, divisor)

  head = factors[..count]
  target = if at < count {
    range_list(0, matrix.size).map(column => Integer.from_int(if column == at { -1 } else { 0 }))
  } else {
    matrix[at]
  }

  prove every column in 0..count {
    weighted(head, matrix, column)
      == target[column].value() * leading_minor(matrix, count) * -divisor
  } by {
    weighted_by_head(factors, matrix, column, count, at)
  }

  only_cramers_rule_fits(matrix, target, -divisor, head)
}

// A combination that leaves row `at` with `count` columns reduced has no remainder.
proof fn reduced_row_is_whole(
  matrix: [List<Integer>],
  row: Row,
  at: Int,
  count: Int,
  other: Row,
  multiple: Int,
) {
  require keeps_a_positive(matrix), 0 <= count <= matrix.size, 0 <= at < matrix.size
  require row.is_made_from(matrix), other.is_made_from(matrix), row.scale.value() > 0

  spec scale = leading_minor(matrix, count)
  spec divisor = row.scale.value()
  spec factors = crossed(row.factors, scale, other.factors, multiple)
  spec entries = crossed(row.entries, scale, other.entries, multiple)

  require every column in 0..count {
    entries[column] == if column == at { scale * divisor } else { 0 }
  }

  require every later in count..matrix.size {
    factors[later] == if later == at { scale * divisor } else { 0 }
  }

  claim row.combines_exactly(scale, other, multiple)

  entries_are_weighted(matrix, row)
  entries_are_weighted(matrix, other)
  prove every column, value in entries { value == weighted(factors, matrix, column) } by {
    weighted_is_linear(
      matrix,
      column,
      values_of(row.factors),
      scale,
      values_of(other.factors),
      -multiple,
      factors,
    )
  }

  reduced_factors_divide(matrix, factors, at, count, divisor)
  quotients = factors.map(factor => factor / divisor)
  prove every column, value in entries { value % divisor == 0 } by {
    weighted_is_linear(matrix, column, quotients, divisor, quotients, 0, factors)
  }
}

proof fn rescaling_is_exact(matrix: [List<Integer>], row: Row, at: Int, count: Int) {
  require keeps_a_positive(matrix), 0 <= count <= matrix.size, 0 <= at < matrix.size
  require row.is_made_from(matrix), row.is_reduced(at, count)
  claim row.rescales_exactly(leading_minor(matrix, count))

  reduced_row_is_whole(matrix, row, at, count, row, 0)
}

proof fn divisions_are_exact(
  matrix: [List<Integer>],
  row: Row,
  at: Int,
  pivot_row: Row,
  column: Int,
) {
  require keeps_a_positive(matrix), 0 <= column < matrix.size, 0 <= at < matrix.size, at != column
  require row.is_made_from(matrix), row.is_reduced(at, column)
  require pivot_row.is_made_from(matrix), pivot_row.is_reduced(column, column)
  require pivot_row.entries[column].value() == leading_minor(matrix, column + 1)
  claim row.divides_exactly(column, pivot_row)

  reduced_row_is_whole(matrix, row, at, column + 1, pivot_row, row.entries[column].value())
}
