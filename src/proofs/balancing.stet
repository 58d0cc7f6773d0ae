// Why a controlled rounding of the postings clears every department, and misses no unit's total by
// more than a cent.
part of balancing

spec fn are_postings(exact: Fractions, gains: [Int]) -> Bool {
  cent = exact.denominator.value()
  cent > 0
    and has_columns(exact.numerators, gains.size)
    and every row in exact.numerators { row_total(row) == 0 }
    and every column, gain in gains {
      is_fair_gain(
        gain,
        column_total(exact.numerators, column),
        cent,
        column < exact.numerators.size,
      )
    }
}

// Only the diagonal differs, where a department's own column is credited with its full cost.
proof fn posting_keeps_gains(charges: [List<Integer>], postings: [List<Integer>], columns: Int) {
  require has_columns(charges, columns),
    has_columns(postings, columns),
    charges.size == postings.size
  require every at, row in charges {
    every column, charge in row {
      postings[at][column].value() == charge.value() - if column == at { row_total(row) } else { 0 }
    }
  }

  claim every column in 0..columns { column_total(postings, column) == gain_from(charges, column) }
}

proof fn leftovers_make_up_the_gains(exact: Fractions, down: RoundedDown<Integer>, gains: [Int]) {
  spec cent = exact.denominator.value()

  require are_postings(exact, gains), down.splits(exact, gains.size)

  claim every column, gain in gains {
    0 <= gain - column_total(down.floors, column) <= down.floors.size
      and is_fair_gain(
        gain - column_total(down.floors, column),
        left_in_column(down.leftovers, column),
        cent,
        column < down.floors.size,
      )
  } by {
    column_splits(exact, down, gains.size, column)
  }
}

// The column's cents and its total are both less than a cent from the same exact amount.
proof fn making_good_balances(cells: [List<Cell>], leftovers: Fractions, totals: [Size]) {
  spec cent = leftovers.denominator.value()

  require make_good(cells, leftovers, totals.size)
  require every column, total in totals {
    is_fair_gain(total, left_in_column(leftovers, column), cent, column < cells.size)
  }

  claim balance(cells, cells, totals)
}

proof fn rounding_up_restores_the_sums(
  exact: Fractions,
  down: RoundedDown<Integer>,
  cells: [List<Cell>],
  rounded: [List<Integer>],
  columns: Int,
) {
  spec cent = exact.denominator.value()

  require cent > 0, down.splits(exact, columns), match_leftovers(cells, down.leftovers, columns)
  require every row in exact.numerators { row_total(row) == 0 }
  require every at, row in cells {
    row.sum(cell => cell.cents) * cent == left_in_row(down.leftovers, at)
  }

  require rounded.size == down.floors.size
  require every at, row in rounded {
    row.size == columns and every column, cents in row {
      cents.value() == down.floors[at][column].value() + cells[at][column].cents
    }
  }

  claim are_near(rounded, exact)
  claim every column in 0..columns {
    column_total(rounded, column) == column_total(down.floors, column) + received(cells, column)
  }

  claim every at, row in rounded { row_total(row) == 0 } by {
    row_splits(exact, down, columns, at)
    prove down.floors[at].sum(floor => floor.worth()) == row_total(down.floors[at])
    prove row_total(row) == row_total(down.floors[at]) + cells[at].sum(cell => cell.cents)
  }
}
