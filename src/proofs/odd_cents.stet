// Why every odd cent finds a place. The columns that can't get another cent already have, between
// them, all that they're due.
part of odd_cents

spec fn places(placement: Placement, leftovers: Fractions, columns: Int) -> Bool {
  placement.is_settled()
    and placement.column_count == columns
    and match_leftovers(placement.cells, leftovers, columns)
    and every at, row in placement.cells {
      (row.sum(cell => cell.cents) + placement.spare[at]) * leftovers.denominator.value()
        == left_in_row(leftovers, at)
    }
}

proof fn rearranging_keeps_places(
  before: Placement,
  after: Placement,
  leftovers: Fractions,
  columns: Int,
) {
  require places(before, leftovers, columns), after.rearranges(before), after.is_settled()
  claim places(after, leftovers, columns)
}

spec fn are_dues(dues: [Due], leftovers: Fractions) -> Bool {
  are_leftovers(leftovers, dues.size) and every column, due in dues {
    due.splits(left_in_column(leftovers, column), leftovers.denominator.value())
  }
}

spec fn has_all_it_can(placement: Placement, dues: [Due], column: Int) -> Bool {
  placement.column_count == dues.size
    and 0 <= column < dues.size
    and (received(placement.cells, column) >= dues[column].rounded_up()
      or is_blocked(placement.cells, placement.exhausted, column))
}

// How far each cell is above its exact amount.
spec fn excesses(placement: Placement, leftovers: Fractions) -> [List<Int>] {
  require match_leftovers(placement.cells, leftovers, placement.column_count)
  claim result.size == placement.cells.size
  claim every at, row in result {
    row.size == placement.column_count and every column, excess in row {
      excess
        == placement.cells[at][column].cents * leftovers.denominator.value()
          - leftovers.numerators[at][column].value()
    }
  }

  range_list(0, placement.cells.size)
    .map(at => range_list(0, placement.column_count).map(column => {
      placement.cells[at][column].cents * leftovers.denominator.value()
        - leftovers.numerators[at][column].value()
    }))
}

proof fn excesses_add_up(placement: Placement, leftovers: Fractions) {
  require places(placement, leftovers, placement.column_count)

  spec table = excesses(placement, leftovers)
  spec cent = leftovers.denominator.value()
  claim every at, row in table { row.sum() == -placement.spare[at] * cent }
  claim every column in 0..placement.column_count {
    table.sum(row => row[column])
      == received(placement.cells, column) * cent - left_in_column(leftovers, column)
  }
}

spec fn blocked_columns(placement: Placement) -> [Bool] {
  claim result.size == placement.column_count
  claim every column, flag in result {
    flag == is_blocked(placement.cells, placement.exhausted, column)
  }

  range_list(0, placement.column_count)
    .map(column => is_blocked(placement.cells, placement.exhausted, column))
}

// An exhausted row has put all its cents in blocked columns. Any other row has rounded up all that
// it can in them.
proof fn blocked_columns_have_their_due(placement: Placement, leftovers: Fractions) {
  require are_leftovers(leftovers, placement.column_count),
    places(placement, leftovers, placement.column_count)

  spec table = excesses(placement, leftovers)
  spec blocked = blocked_columns(placement)
  claim sum_inside(table, blocked) >= 0

  excesses_add_up(placement, leftovers)
  prove every at, row in table { inside(row, blocked, blocked.size) >= 0 } by {
    if placement.exhausted[at] {
      prove placement.is_stuck(at)
      prove every column, excess in row { blocked[column] or excess <= 0 }
      sum_le(
        range_list(0, row.size),
        column => row[column],
        column => if blocked[column] { row[column] } else { 0 },
      )
    } else {
      prove every column, excess in row { not blocked[column] or excess >= 0 }
    }
  }

  inside_by_rows_or_columns(table, blocked, blocked.size)
}

// What the flagged columns add up to.
spec fn sum_inside(table: [List<Int>], flagged: [Bool]) -> Int {
  require every row in table { row.size == flagged.size }

  range_list(0, flagged.size)
    .sum(column => if flagged[column] { table.sum(row => row[column]) } else { 0 })
}

// While no column is over its due, a blocked one can't be under.
proof fn whole_cents_always_arrive(
  placement: Placement,
  leftovers: Fractions,
  dues: [Due],
  column: Int,
) {
  require are_dues(dues, leftovers),
    places(placement, leftovers, dues.size),
    0 <= column < dues.size
  require every at, due in dues { received(placement.cells, at) <= due.cents }
  claim if is_blocked(placement.cells, placement.exhausted, column) {
    received(placement.cells, column) == dues[column].cents
  }

  table = excesses(placement, leftovers)
  blocked = blocked_columns(placement)
  excesses_add_up(placement, leftovers)
  blocked_columns_have_their_due(placement, leftovers)
  short =
    range_list(0, dues.size).map(at => if blocked[at] { -table.sum(row => row[at]) } else { 0 })
  prove every at, due in dues { short[at] >= 0 } by {
    mul_monotonic(received(placement.cells, at), due.cents, leftovers.denominator.value())
  }

  sum_scaled(
    range_list(0, dues.size),
    -1,
    at => if blocked[at] { table.sum(row => row[at]) } else { 0 },
    at => short[at],
  )
  prove short[column] == 0
}

// The other columns have more than their due, so the columns have all the cents that there are.
proof fn no_cent_is_spare(placement: Placement, leftovers: Fractions, dues: [Due]) {
  require are_dues(dues, leftovers), places(placement, leftovers, dues.size)
  require every column in 0..dues.size { has_all_it_can(placement, dues, column) }
  claim every spare in placement.spare { spare == 0 }

  table = excesses(placement, leftovers)
  blocked = blocked_columns(placement)
  all = blocked.map(_ => true)
  excesses_add_up(placement, leftovers)
  blocked_columns_have_their_due(placement, leftovers)
  prove every column, due in dues { blocked[column] or table.sum(row => row[column]) >= 0 } by {
    if not blocked[column] {
      mul_monotonic(
        due.rounded_up(),
        received(placement.cells, column),
        leftovers.denominator.value(),
      )
    }
  }

  prove sum_inside(table, all) >= sum_inside(table, blocked)
  inside_by_rows_or_columns(table, all, all.size)
  unplaced_cents = table.map(row => -row.sum())
  prove every row in table { inside(row, all, all.size) == row.sum() }
  no_part_exceeds_the_sum(unplaced_cents)
}

proof fn totals_are_near(placement: Placement, leftovers: Fractions, dues: [Due]) {
  require are_dues(dues, leftovers), places(placement, leftovers, dues.size)
  require every spare in placement.spare { spare == 0 }
  require every at, due in dues {
    due.cents <= received(placement.cells, at) <= due.rounded_up()
  }

  claim make_good(placement.cells, leftovers, dues.size)
}
