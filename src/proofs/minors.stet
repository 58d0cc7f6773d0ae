// Just enough about determinants to show that the elimination's divisions leave no remainder.
part of matrix

spec fn entry(row: [Integer], column: Int) -> Int {
  if 0 <= column < row.size { row[column].value() } else { 0 }
}

// The determinant of these rows and columns, by expanding along the last column.
spec fn minor(rows: [List<Integer>], columns: [Int]) -> Int {
  decreases (2 * columns.size, 0)

  last = columns.last() else return 1
  expansion(rows, columns[..columns.size - 1], last, rows.size)
}

// The first `terms` terms of that expansion, with signs that alternate back from the last.
spec fn expansion(rows: [List<Integer>], others: [Int], column: Int, terms: Int) -> Int {
  require 0 <= terms <= rows.size
  decreases (2 * others.size + 1, terms)

  if terms == 0 { return 0 }
  at = terms - 1
  entry(rows[at], column) * minor(rows.without(at), others) - expansion(rows, others, column, at)
}

// An expansion along column `a`, whose minors are expanded to `inner` terms along column `b`.
spec fn expanded_twice(
  rows: [List<Integer>],
  others: [Int],
  a: Int,
  b: Int,
  inner: Int,
  terms: Int,
) -> Int {
  require 0 <= terms <= rows.size, terms == 0 or 0 <= inner < rows.size

  if terms == 0 { return 0 }
  at = terms - 1
  entry(rows[at], a) * expansion(rows.without(at), others, b, inner)
    - expanded_twice(rows, others, a, b, inner, at)
}

proof fn expand_twice(rows: [List<Integer>], others: [Int], a: Int, b: Int, terms: Int) {
  require 0 <= terms <= rows.size
  claim expansion(rows, others + [b], a, terms)
    == expanded_twice(rows, others, a, b, rows.size - 1, terms)

  if terms > 0 { expand_twice(rows, others, a, b, terms - 1) }
}

proof fn take_out_a_row(
  rows: [List<Integer>],
  others: [Int],
  a: Int,
  b: Int,
  last: Int,
  terms: Int,
) {
  require 0 <= terms <= last < rows.size
  claim expanded_twice(rows, others, a, b, last, terms)
    == entry(rows[last], b) * expansion(rows.without(last), others, a, terms)
      - expanded_twice(rows, others, a, b, last - 1, terms)

  if terms > 0 {
    at = terms - 1
    take_out_a_row(rows, others, a, b, last, at)
    prove rows.without(at).without(last - 1) == rows.without(last).without(at)
  }
}

proof fn swapping_negates(rows: [List<Integer>], others: [Int], a: Int, b: Int, terms: Int) {
  require 0 <= terms <= rows.size
  claim expanded_twice(rows, others, a, b, terms - 1, terms)
    == -expanded_twice(rows, others, b, a, terms - 1, terms)

  if terms > 0 {
    last = terms - 1
    swapping_negates(rows, others, a, b, last)
    take_out_a_row(rows, others, a, b, last, last)
    take_out_a_row(rows, others, b, a, last, last)
  }
}

// The first `terms` terms of an expansion, each without its entry.
spec fn cofactors(rows: [List<Integer>], others: [Int], terms: Int) -> [Int] {
  require 0 <= terms <= rows.size
  claim result.size == terms

  if terms == 0 { return [] }
  cofactors(rows, others, terms - 1).map(cofactor => -cofactor)
    + [minor(rows.without(terms - 1), others)]
}

proof fn zero_minors_expand_to_zero(rows: [List<Integer>], others: [Int], column: Int, terms: Int) {
  require 0 <= terms <= rows.size, every at in 0..rows.size { minor(rows.without(at), others) == 0 }
  claim expansion(rows, others, column, terms) == 0

  if terms > 0 { zero_minors_expand_to_zero(rows, others, column, terms - 1) }
}

proof fn repeated_column_gives_zero(rows: [List<Integer>], columns: [Int], repeated: Int) {
  require columns.has(repeated)
  decreases columns.size
  claim expansion(rows, columns, repeated, rows.size) == 0

  others = columns[..columns.size - 1]
  last = columns[columns.size - 1]
  expand_twice(rows, others, repeated, last, rows.size)
  swapping_negates(rows, others, repeated, last, rows.size)
  if last != repeated {
    prove every at in 0..rows.size { minor(rows.without(at), others + [repeated]) == 0 } by {
      repeated_column_gives_zero(rows.without(at), others, repeated)
    }

    zero_minors_expand_to_zero(rows, others + [repeated], last, rows.size)
  }
}

proof fn expansion_is_linear(rows: [List<Integer>], others: [Int], column: Int, terms: Int) {
  require 0 <= terms <= rows.size, every row in rows { 0 <= column < row.size }
  claim expansion(rows, others, column, terms)
    == weighted(cofactors(rows, others, terms), rows, column)

  if terms > 0 {
    at = terms - 1
    expansion_is_linear(rows, others, column, at)
    before = cofactors(rows, others, at)
    negated = before.map(cofactor => -cofactor)
    weighted_is_linear(rows, column, before, -1, before, 0, negated)
    weighted_by_last(cofactors(rows, others, terms), rows, column)
  }
}

proof fn weighted_by_last(values: [Int], matrix: [List<Integer>], column: Int) {
  require 0 < values.size <= matrix.size, every row in matrix { 0 <= column < row.size }

  spec last = values.size - 1
  claim weighted(values, matrix, column)
    == weighted(values[..last], matrix, column) + values[last] * matrix[last][column].value()
}

proof fn weighted_is_linear(
  matrix: [List<Integer>],
  column: Int,
  first: [Int],
  x: Int,
  second: [Int],
  y: Int,
  both: [Int],
) {
  require both.size <= matrix.size, every row in matrix { 0 <= column < row.size }
  require first.size == both.size, second.size == both.size
  require every at, value in both { value == first[at] * x + second[at] * y }
  claim weighted(both, matrix, column)
    == weighted(first, matrix, column) * x + weighted(second, matrix, column) * y

  if both.size > 0 {
    last = both.size - 1
    weighted_is_linear(matrix, column, first[..last], x, second[..last], y, both[..last])
    weighted_by_last(first, matrix, column)
    weighted_by_last(second, matrix, column)
    weighted_by_last(both, matrix, column)
    prove both[last] * matrix[last][column].value()
      == (first[last] * x + second[last] * y) * matrix[last][column].value()
  }
}

spec fn leading_minor(matrix: [List<Integer>], size: Int) -> Int {
  require 0 <= size <= matrix.size

  minor(matrix[..size], range_list(0, size))
}

// Whole multiples of the first `size` rows that add up to `target` times their minor, in the first
// `size` columns.
spec fn cramers_rule(matrix: [List<Integer>], size: Int, target: List<Integer>) -> [Int] {
  require 0 <= size <= matrix.size
  claim result.size == size

  cofactors(matrix[..size] + [target], range_list(0, size), size)
}

proof fn cramers_rule_holds(
  matrix: [List<Integer>],
  size: Int,
  target: List<Integer>,
  column: Int,
) {
  require is_square(matrix, matrix.size), target.size == matrix.size
  require 0 <= size <= matrix.size, 0 <= column < matrix.size

  spec missing = target[column].value() * leading_minor(matrix, size)
    - weighted(cramers_rule(matrix, size, target), matrix, column)
  claim if column < size { missing == 0 }
  claim if column == size and target == matrix[size] { missing == leading_minor(matrix, size + 1) }

  rows = matrix[..size] + [target]
  columns = range_list(0, size)
  multiples = cramers_rule(matrix, size, target)
  expansion_is_linear(rows, columns, column, size)
  prove rows.without(size) == matrix[..size]
  prove weighted(multiples, rows, column) == weighted(multiples, matrix, column)
  if column < size {
    prove columns[column] == column
    repeated_column_gives_zero(rows, columns, column)
  }
}
