// Why each row's and each column's sum is split just as its cells are.
part of rounding_down

pub proof fn row_splits<Floor: Cents>(
  exact: Fractions,
  down: RoundedDown<Floor>,
  columns: Int,
  at: Int,
) {
  require down.splits(exact, columns), 0 <= at < down.floors.size
  claim row_total(exact.numerators[at])
    == down.floors[at].sum(floor => floor.worth()) * exact.denominator.value()
      + left_in_row(down.leftovers, at)

  sum_is_linear(
    down.floors[at].map(floor => floor.worth()),
    exact.denominator.value(),
    down.leftovers.numerators[at].map(number => number.value()),
    1,
    exact.numerators[at].map(number => number.value()),
  )
}

pub proof fn column_splits<Floor: Cents>(
  exact: Fractions,
  down: RoundedDown<Floor>,
  columns: Int,
  column: Int,
) {
  spec cent = exact.denominator.value()

  require down.splits(exact, columns), 0 <= column < columns

  claim column_total(exact.numerators, column)
    == down.floors.sum(row => row[column].worth()) * cent + left_in_column(down.leftovers, column)
  claim 0 <= left_in_column(down.leftovers, column) <= cent * down.floors.size

  sum_is_linear(
    down.floors.map(row => row[column].worth()),
    cent,
    down.leftovers.numerators.map(row => row[column].value()),
    1,
    exact.numerators.map(row => row[column].value()),
  )
}

proof fn whole_rows_leave_whole_cents<Floor: Cents>(
  exact: Fractions,
  down: RoundedDown<Floor>,
  columns: Int,
) {
  require has_whole_rows(exact, columns), down.splits(exact, columns)
  claim are_leftovers(down.leftovers, columns)

  cent = exact.denominator.value()
  prove every at, row in exact.numerators { left_in_row(down.leftovers, at) % cent == 0 } by {
    row_splits(exact, down, columns, at)
    multiple_has_no_remainder(
      left_in_row(down.leftovers, at),
      row_total(row) / cent - down.floors[at].sum(floor => floor.worth()),
      cent,
    )
  }
}

proof fn multiple_has_no_remainder(value: Int, quotient: Int, divisor: Int) {
  require divisor > 0, value == quotient * divisor
  claim value % divisor == 0
}
