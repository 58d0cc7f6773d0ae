// Why a matrix can be inverted with its rows and columns in another order.
part of matrix

// Whether `places` has the position in `order` of each number.
spec fn are_places(places: [Int], order: [Int]) -> Bool {
  is_order(order, places.size)
    and every at, number in order { 0 <= number < places.size and places[number] == at }
    and every number, at in places { 0 <= at < order.size and order[at] == number }
}

spec fn is_rearranged(arranged: [List<Integer>], matrix: [List<Integer>], order: [Int]) -> Bool {
  is_square(matrix, order.size)
    and is_square(arranged, order.size)
    and every at in order { 0 <= at < order.size }
    and every at, row in arranged {
      every column, number in row { number == matrix[order[at]][order[column]] }
    }
}

proof fn rearranging_keeps_weighted(
  matrix: [List<Integer>],
  arranged: [List<Integer>],
  order: [Int],
  values: [Int],
  moved: [Int],
  column: Int,
) {
  require is_rearranged(arranged, matrix, order), is_order(order, matrix.size)
  require values.size == matrix.size, moved.size == matrix.size, 0 <= column < matrix.size
  require every at, value in moved { value == values[order[at]] }
  claim weighted(values, matrix, order[column]) == weighted(moved, arranged, column)

  rows = range_list(0, matrix.size)
  terms = rows.map(at => values[at] * matrix[at][order[column]].value())
  permutation_sum(order, rows, at => terms.get(at) else 0)
  prove order.map(at => terms.get(at) else 0)
    == rows.map(at => moved[at] * arranged[at][column].value())
}

proof fn rearranging_keeps_a_positive(
  matrix: [List<Integer>],
  arranged: [List<Integer>],
  order: [Int],
  places: [Int],
) {
  require is_rearranged(arranged, matrix, order), are_places(places, order)
  require keeps_a_positive(matrix)
  claim keeps_a_positive(arranged)

  prove every row: Multipliers { row.keeps_a_positive(arranged) } by {
    if row.values.size == matrix.size {
      back = Multipliers { values: places.map(at => row.values[at]) }
      prove back.keeps_a_positive(matrix)
      prove every at, value in row.values { value == back.values[order[at]] }
      prove every column, at in places {
        weighted(back.values, matrix, column) == weighted(row.values, arranged, at)
      } by {
        rearranging_keeps_weighted(matrix, arranged, order, back.values, row.values, at)
      }
    }
  }
}

proof fn rearranging_keeps_products(
  matrix: [List<Integer>],
  arranged: [List<Integer>],
  order: [Int],
  places: [Int],
  arranged_rows: [List<Integer>],
  rows: [List<Integer>],
) {
  require is_rearranged(arranged, matrix, order), are_places(places, order)
  require is_rearranged(rows, arranged_rows, places)
  claim every at, row in rows {
    every column in 0..matrix.size {
      product(row, matrix, column) == product(arranged_rows[places[at]], arranged, places[column])
    }
  } by {
    spec moved = values_of(arranged_rows[places[at]])
    rearranging_keeps_weighted(matrix, arranged, order, values_of(row), moved, places[column])

    // Without this step, the search doesn't find the proof in a project that imports this one.
    prove product(row, matrix, column) == weighted(values_of(row), matrix, column)
  }
}
