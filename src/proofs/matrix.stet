// What each step of the elimination keeps true.
part of matrix

spec fn Row.is_made_from(self, matrix: [List<Integer>]) -> Bool {
  @entries.size == matrix.size and @factors.size == matrix.size and every column in 0..matrix.size {
    @entries[column].value() == product(@factors, matrix, column)
  }
}

// Whether the first `columns` entries are 0, and so are the factors from there on, apart from the
// one at `at`, which is the row's scale.
spec fn Row.is_reduced(self, at: Int, columns: Int) -> Bool {
  0 <= columns <= @entries.size
    and @scale.value() > 0
    and @factors.size == @entries.size
    and every column in 0..columns {
      @entries[column].value() == if column == at { @scale.value() } else { 0 }
    }
    and every later in columns..@factors.size {
      @factors[later].value() == if later == at { @scale.value() } else { 0 }
    }
}

proof fn pivot_is_positive(matrix: [List<Integer>], row: Row, column: Int) {
  require keeps_a_positive(matrix), 0 <= column < matrix.size
  require row.is_made_from(matrix), row.is_reduced(column, column)
  claim row.entries[column].value() > 0

  factors = Multipliers { values: row.factors.map(factor => factor.value()) }
  prove factors.values[column] > 0 and factors.keeps_a_positive(matrix)
  prove every at in 0..matrix.size {
    weighted(factors.values, matrix, at) == row.entries[at].value()
  }
}

spec fn is_combination(
  combined: [Integer],
  left: [Integer],
  left_factor: Integer,
  right: [Integer],
  right_factor: Integer,
  divisor: Integer,
) -> Bool {
  combined.size == left.size and right.size == left.size and every at in 0..left.size {
    combined[at].value() * divisor.value()
      == left[at].value() * left_factor.value() - right[at].value() * right_factor.value()
  }
}

// Whether this is `row` at a new scale, less a multiple of `other`.
spec fn Row.combines(self, row: Row, other: Row, multiple: Integer) -> Bool {
  is_combination(@entries, row.entries, @scale, other.entries, multiple, row.scale)
    and is_combination(@factors, row.factors, @scale, other.factors, multiple, row.scale)
}

spec fn Row.is_rescaling_of(self, row: Row) -> Bool { @combines(row, row, Integer.from_int(0)) }

proof fn rescaling_is_sound(
  matrix: [List<Integer>],
  before: Row,
  at: Int,
  columns: Int,
  after: Row,
) {
  require is_square(matrix, matrix.size), after.is_rescaling_of(before), after.scale.value() > 0
  require before.is_made_from(matrix), before.is_reduced(at, columns)
  claim after.is_made_from(matrix), after.is_reduced(at, columns)

  combining_keeps_origin(matrix, before, before, Integer.from_int(0), after)
}

spec fn Row.is_elimination_of(self, row: Row, column: Size, pivot_row: Row) -> Bool {
  pivot = pivot_row.entries.get(column) else return false
  multiple = row.entries.get(column) else return false
  @scale == pivot and @combines(row, pivot_row, multiple)
}

proof fn combining_keeps_origin(
  matrix: [List<Integer>],
  before: Row,
  other: Row,
  multiple: Integer,
  after: Row,
) {
  require is_square(matrix, matrix.size), before.scale.value() > 0
  require before.is_made_from(matrix), other.is_made_from(matrix)
  require after.combines(before, other, multiple)
  claim after.is_made_from(matrix)

  prove every at in 0..matrix.size {
    after.entries[at].value() == product(after.factors, matrix, at)
  } by {
    product_is_linear(
      after.factors, before.factors, after.scale, other.factors, multiple, before.scale, matrix, at,
      matrix.size,
    )
    prove after.entries[at].value() * before.scale.value()
      == product(after.factors, matrix, at) * before.scale.value()
  }
}

spec fn partial_product(row: [Integer], matrix: [List<Integer>], column: Int, terms: Int) -> Int {
  range_list(0, terms).sum(at => row[at].value() * matrix[at][column].value())
}

proof fn product_is_linear(
  combined: [Integer],
  left: [Integer],
  left_factor: Integer,
  right: [Integer],
  right_factor: Integer,
  divisor: Integer,
  matrix: [List<Integer>],
  column: Int,
  terms: Int,
) {
  require is_square(matrix, left.size), 0 <= column < left.size, 0 <= terms <= left.size
  require is_combination(combined, left, left_factor, right, right_factor, divisor)
  claim partial_product(combined, matrix, column, terms) * divisor.value()
    == partial_product(left, matrix, column, terms) * left_factor.value()
      - partial_product(right, matrix, column, terms) * right_factor.value()

  // Without this step, the search doesn't find the proof in a project that imports this one.
  mixing_scales_the_sum(
    range_list(0, terms).map(at => combined[at].value() * matrix[at][column].value()),
    divisor.value(),
    range_list(0, terms).map(at => left[at].value() * matrix[at][column].value()),
    left_factor.value(),
    range_list(0, terms).map(at => right[at].value() * matrix[at][column].value()),
    right_factor.value(),
  )
}

proof fn mixing_scales_the_sum(
  both: [Int],
  divisor: Int,
  left: [Int],
  x: Int,
  right: [Int],
  y: Int,
) {
  require left.size == both.size, right.size == both.size
  require every at, term in both { term * divisor == left[at] * x - right[at] * y }
  claim both.sum() * divisor == left.sum() * x - right.sum() * y

  if both.size > 0 {
    last = both.size - 1
    mixing_scales_the_sum(both[..last], divisor, left[..last], x, right[..last], y)
  }
}

proof fn elimination_reduces(before: Row, at: Int, pivot_row: Row, column: Size, after: Row) {
  require at != column, after.is_elimination_of(before, column, pivot_row), after.scale.value() > 0
  require before.is_reduced(at, column), pivot_row.is_reduced(column, column)
  claim after.is_reduced(at, column + 1)
}

spec fn are_quotients(quotients: [Integer], row: [Integer], divisor: Integer) -> Bool {
  quotients.size == row.size
    and every at, quotient in quotients { quotient.value() * divisor.value() == row[at].value() }
}

spec fn is_reduction_of(reduced: Fractions, whole: Fractions, factor: Integer) -> Bool {
  reduced.denominator.value() * factor.value() == whole.denominator.value()
    and reduced.numerators.size == whole.numerators.size
    and every at, row in reduced.numerators { are_quotients(row, whole.numerators[at], factor) }
}

proof fn reducing_keeps_the_inverse(
  matrix: [List<Integer>],
  inverse: Fractions,
  factor: Integer,
  reduced: Fractions,
) {
  require is_square(matrix, matrix.size), is_inverse_of(inverse, matrix)
  require factor.value() >= 0, is_reduction_of(reduced, inverse, factor)
  claim is_inverse_of(reduced, matrix)

  prove every at, row in reduced.numerators {
    every column in 0..matrix.size {
      product(row, matrix, column) == if column == at { reduced.denominator.value() } else { 0 }
    }
  } by {
    spec before = inverse.numerators[at]
    weighted_is_linear(
      matrix,
      column,
      values_of(row),
      factor.value(),
      values_of(row),
      0,
      values_of(before),
    )
    prove product(row, matrix, column) * factor.value() == product(before, matrix, column)
  }
}
