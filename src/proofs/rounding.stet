// Why a table that's rounded down, and then has its leftovers made good, is near to the exact one.
part of rounding

spec fn is_split_into(
  exact: Fractions,
  floors: [List<Int>],
  leftovers: Fractions,
  columns: Int,
) -> Bool {
  cent = exact.denominator.value()
  leftovers.denominator.value() == cent
    and floors.size == exact.numerators.size
    and leftovers.numerators.size == exact.numerators.size
    and every row in exact.numerators { row.size == columns }
    and every row in floors { row.size == columns }
    and every row in leftovers.numerators { row.size == columns }
    and every at, row in leftovers.numerators {
      every column, leftover in row {
        0 <= leftover.value() < cent
          and exact.numerators[at][column].value() == floors[at][column] * cent + leftover.value()
      }
    }
}

proof fn row_splits(
  exact: Fractions,
  floors: [List<Int>],
  leftovers: Fractions,
  columns: Int,
  at: Int,
) {
  require is_split_into(exact, floors, leftovers, columns), 0 <= at < floors.size
  claim exact.numerators[at].sum(number => number.value())
    == floors[at].sum() * exact.denominator.value() + left_in_row(leftovers, at)

  sum_is_linear(
    floors[at],
    exact.denominator.value(),
    leftovers.numerators[at].map(number => number.value()),
    1,
    exact.numerators[at].map(number => number.value()),
  )
}

proof fn rounding_down_leaves_leftovers(
  exact: Fractions,
  floors: [List<Int>],
  leftovers: Fractions,
  columns: Int,
) {
  require has_whole_rows(exact, columns), is_split_into(exact, floors, leftovers, columns)
  claim are_leftovers(leftovers, columns)

  cent = exact.denominator.value()
  prove every at, row in exact.numerators { left_in_row(leftovers, at) % cent == 0 } by {
    row_splits(exact, floors, leftovers, columns, at)
    integers.multiple_has_no_remainder(
      left_in_row(leftovers, at),
      row.sum(number => number.value()) / cent - floors[at].sum(),
      cent,
    )
  }
}

proof fn making_good_is_rounding(
  exact: Fractions,
  floors: [List<Int>],
  leftovers: Fractions,
  cells: [List<Cell>],
  rounded: [List<Int>],
  columns: Int,
) {
  require is_split_into(exact, floors, leftovers, columns), make_good(cells, leftovers, columns)
  require exact.denominator.value() > 0, rounded.size == floors.size
  require every at, row in rounded {
    row.size == columns
      and every column, cents in row { cents == floors[at][column] + cells[at][column].cents }
  }

  claim is_rounding_of(rounded, exact, columns)

  cent = exact.denominator.value()

  prove every at, row in rounded { is_line_near(row, exact.numerators[at], cent) } by {
    row_splits(exact, floors, leftovers, columns, at)
    prove row.sum() == floors[at].sum() + cells[at].sum(cell => cell.cents)
  }

  prove every column in 0..columns {
    is_near(rounded.sum(row => row[column]), exact.numerators.sum(row => row[column].value()), cent)
  } by {
    spec floor = floors.sum(row => row[column])
    sum_is_linear(
      floors.map(row => row[column]),
      cent,
      leftovers.numerators.map(row => row[column].value()),
      1,
      exact.numerators.map(row => row[column].value()),
    )
    prove exact.numerators.sum(row => row[column].value())
      == floor * cent + left_in_column(leftovers, column)
    prove rounded.sum(row => row[column]) == floor + received(cells, column)
  }
}

proof fn part_of_an_int_fits(amount: Int, numerator: Int, denominator: Int) {
  require Int.min_value() <= amount <= Int.max_value(), 0 <= numerator <= denominator
  claim fits_an_int(numerator * amount, denominator)
}
