// Why a controlled rounding of the postings clears every department, and misses no unit's total by
// more than a cent.
part of balancing

spec fn are_postings(exact: Fractions, gains: [Int]) -> Bool {
  cent = exact.denominator.value()
  cent > 0
    and has_columns(exact.numerators, gains.size)
    and every row in exact.numerators { row_total(row) == 0 }
    and every column, gain in gains {
      is_fair_gain(
        gain,
        column_total(exact.numerators, column),
        cent,
        column < exact.numerators.size,
      )
    }
}

// Only the diagonal differs, where a department's own column is credited with its full cost.
proof fn posting_keeps_gains(charges: [List<Integer>], postings: [List<Integer>], columns: Int) {
  require has_columns(charges, columns),
    has_columns(postings, columns),
    charges.size == postings.size
  require every at, row in charges {
    every column, charge in row {
      postings[at][column].value() == charge.value() - if column == at { row_total(row) } else { 0 }
    }
  }

  claim every column in 0..columns { column_total(postings, column) == gain_from(charges, column) }
}

spec fn is_split_into(
  exact: Fractions,
  floors: [List<Integer>],
  leftovers: Fractions,
  columns: Int,
) -> Bool {
  cent = exact.denominator.value()
  leftovers.denominator.value() == cent
    and floors.size == exact.numerators.size
    and leftovers.numerators.size == exact.numerators.size
    and has_columns(exact.numerators, columns)
    and has_columns(floors, columns)
    and has_columns(leftovers.numerators, columns)
    and every at, row in leftovers.numerators {
      every column, leftover in row {
        0 <= leftover.value() < cent
          and exact.numerators[at][column].value()
            == floors[at][column].value() * cent + leftover.value()
      }
    }
}

proof fn row_splits(
  exact: Fractions,
  floors: [List<Integer>],
  leftovers: Fractions,
  columns: Int,
  at: Int,
) {
  require is_split_into(exact, floors, leftovers, columns), 0 <= at < floors.size
  claim row_total(exact.numerators[at])
    == row_total(floors[at]) * exact.denominator.value() + left_in_row(leftovers, at)

  sum_is_linear(
    floors[at].map(number => number.value()),
    exact.denominator.value(),
    leftovers.numerators[at].map(number => number.value()),
    1,
    exact.numerators[at].map(number => number.value()),
  )
}

proof fn column_splits(
  exact: Fractions,
  floors: [List<Integer>],
  leftovers: Fractions,
  columns: Int,
  column: Int,
) {
  spec cent = exact.denominator.value()

  require is_split_into(exact, floors, leftovers, columns), 0 <= column < columns

  claim column_total(exact.numerators, column)
    == column_total(floors, column) * cent + left_in_column(leftovers, column)
  claim 0 <= left_in_column(leftovers, column) <= cent * floors.size

  sum_is_linear(
    floors.map(row => row[column].value()),
    cent,
    leftovers.numerators.map(row => row[column].value()),
    1,
    exact.numerators.map(row => row[column].value()),
  )
}

proof fn leftovers_make_up_the_gains(
  exact: Fractions,
  floors: [List<Integer>],
  leftovers: Fractions,
  gains: [Int],
) {
  spec cent = exact.denominator.value()

  require are_postings(exact, gains), is_split_into(exact, floors, leftovers, gains.size)

  claim are_leftovers(leftovers, gains.size)
  claim every column, gain in gains {
    0 <= gain - column_total(floors, column) <= floors.size
      and is_fair_gain(
        gain - column_total(floors, column),
        left_in_column(leftovers, column),
        cent,
        column < floors.size,
      )
  } by {
    column_splits(exact, floors, leftovers, gains.size, column)
  }

  prove every at, row in floors { left_in_row(leftovers, at) % cent == 0 } by {
    row_splits(exact, floors, leftovers, gains.size, at)
    integers.multiple_has_no_remainder(left_in_row(leftovers, at), -row_total(row), cent)
  }
}

// The column's cents and its total are both less than a cent from the same exact amount.
proof fn making_good_balances(cells: [List<Cell>], leftovers: Fractions, totals: [Size]) {
  spec cent = leftovers.denominator.value()

  require make_good(cells, leftovers, totals.size)
  require every column, total in totals {
    is_fair_gain(total, left_in_column(leftovers, column), cent, column < cells.size)
  }

  claim balance(cells, cells, totals)
}

proof fn rounding_up_restores_the_sums(
  exact: Fractions,
  floors: [List<Integer>],
  leftovers: Fractions,
  cells: [List<Cell>],
  rounded: [List<Integer>],
  columns: Int,
) {
  spec cent = exact.denominator.value()

  require cent > 0,
    is_split_into(exact, floors, leftovers, columns),
    match_leftovers(cells, leftovers, columns)
  require every row in exact.numerators { row_total(row) == 0 }
  require every at, row in cells {
    row.sum(cell => cell.cents) * cent == left_in_row(leftovers, at)
  }

  require rounded.size == floors.size
  require every at, row in rounded {
    row.size == columns and every column, cents in row {
      cents.value() == floors[at][column].value() + cells[at][column].cents
    }
  }

  claim are_near(rounded, exact)
  claim every column in 0..columns {
    column_total(rounded, column) == column_total(floors, column) + received(cells, column)
  }

  claim every at, row in rounded { row_total(row) == 0 } by {
    row_splits(exact, floors, leftovers, columns, at)
    prove row_total(row) == row_total(floors[at]) + cells[at].sum(cell => cell.cents)
  }
}
