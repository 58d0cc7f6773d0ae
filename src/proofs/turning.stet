// Why a matrix can be inverted with its rows and columns reversed.
part of matrix

spec fn is_half_turn(turned: [List<Integer>], matrix: [List<Integer>]) -> Bool {
  last = matrix.size - 1
  is_square(matrix, matrix.size) and is_square(turned, matrix.size) and every at, row in turned {
    every column, number in row { number == matrix[last - at][last - column] }
  }
}

spec fn is_reverse(first: [Int], second: [Int]) -> Bool {
  first.size == second.size and every at, value in first { value == second[second.size - 1 - at] }
}

proof fn reversing_keeps_the_sum(first: [Int], second: [Int]) {
  require is_reverse(first, second)
  decreases first.size
  claim first.sum() == second.sum()

  if first.size > 0 {
    reversing_keeps_the_sum(first[..first.size - 1], second[1..])
  }
}

proof fn turning_keeps_weighted(
  matrix: [List<Integer>],
  turned: [List<Integer>],
  values: [Int],
  reversed: [Int],
  column: Int,
) {
  require is_half_turn(turned, matrix), is_reverse(reversed, values)
  require values.size == matrix.size, 0 <= column < matrix.size

  spec opposite = matrix.size - 1 - column
  claim weighted(values, matrix, column) == weighted(reversed, turned, opposite)

  rows = range_list(0, matrix.size)
  reversing_keeps_the_sum(
    rows.map(at => reversed[at] * turned[at][opposite].value()),
    rows.map(at => values[at] * matrix[at][column].value()),
  )
}

proof fn turning_keeps_a_positive(matrix: [List<Integer>], turned: [List<Integer>]) {
  require is_half_turn(turned, matrix), keeps_a_positive(matrix)
  claim keeps_a_positive(turned)

  last = matrix.size - 1
  prove every row: Multipliers { row.keeps_a_positive(turned) } by {
    if row.values.size == matrix.size {
      back = Multipliers { values: range_list(0, matrix.size).map(at => row.values[last - at]) }
      prove back.keeps_a_positive(matrix)
      prove every at, value in row.values { value == back.values[last - at] }
      prove every column in 0..matrix.size {
        weighted(back.values, matrix, column) == weighted(row.values, turned, last - column)
      } by {
        turning_keeps_weighted(matrix, turned, back.values, row.values, column)
      }
    }
  }
}

proof fn turning_keeps_products(
  matrix: [List<Integer>],
  turned: [List<Integer>],
  turned_rows: [List<Integer>],
  rows: [List<Integer>],
) {
  require is_half_turn(turned, matrix), is_half_turn(rows, turned_rows), rows.size == matrix.size

  spec last = matrix.size - 1
  claim every at, row in rows {
    every column in 0..matrix.size {
      product(row, matrix, column) == product(turned_rows[last - at], turned, last - column)
    }
  }

  prove every at, row in rows {
    every column in 0..matrix.size {
      product(row, matrix, column) == product(turned_rows[last - at], turned, last - column)
    }
  } by {
    turning_keeps_weighted(
      matrix,
      turned,
      values_of(row),
      values_of(turned_rows[last - at]),
      column,
    )
  }
}
