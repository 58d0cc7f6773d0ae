// Why a table that's rounded down, and then has its leftovers made good, is near to the exact one.
part of rounding

proof fn making_good_is_rounding(
  exact: Fractions,
  down: RoundedDown<Int>,
  cells: [List<Cell>],
  rounded: [List<Int>],
  columns: Int,
) {
  require down.splits(exact, columns), make_good(cells, down.leftovers, columns)
  require exact.denominator.value() > 0, rounded.size == down.floors.size
  require every at, row in rounded {
    row.size == columns
      and every column, cents in row { cents == down.floors[at][column] + cells[at][column].cents }
  }

  claim is_rounding_of(rounded, exact, columns)

  cent = exact.denominator.value()

  prove every at, row in rounded { is_line_near(row, exact.numerators[at], cent) } by {
    row_splits(exact, down, columns, at)
    prove row.sum() == down.floors[at].sum() + cells[at].sum(cell => cell.cents)
  }

  prove every column in 0..columns {
    is_near(rounded.sum(row => row[column]), exact.numerators.sum(row => row[column].value()), cent)
  } by {
    spec floor = down.floors.sum(row => row[column])
    column_splits(exact, down, columns, column)
    prove exact.numerators.sum(row => row[column].value())
      == floor * cent + left_in_column(down.leftovers, column)
    prove rounded.sum(row => row[column]) == floor + received(cells, column)
  }
}

proof fn part_of_an_int_fits(amount: Int, numerator: Int, denominator: Int) {
  require Int.min_value() <= amount <= Int.max_value(), 0 <= numerator <= denominator
  claim fits_an_int(numerator * amount, denominator)
}

// Whether each cell that may be rounded up would still fit in an Int.
spec fn has_room(floors: [Int], cells: [Cell]) -> Bool {
  floors.size == cells.size
    and every at, cell in cells { cell == :whole or floors[at] < Int.max_value() }
}
