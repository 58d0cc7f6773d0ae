// Decides where the cents go that are left when every cell of a table is rounded down.
//
// They go from their rows to the columns, and at most one passes through each cell. The leftover
// fractions already go that way, so there's always a way in whole cents that gives each column its
// exact total, rounded down or up.
part proofs/odd_cents

import big { Integer }
import ./closest_cells
import ./exact { inside, inside_by_rows_or_columns, is_near, no_part_exceeds_the_sum }
import ./fractions { Fractions }
import ./integers
import ./placement { Cell, Placement, is_blocked, received }

// Whether each is a fraction of a cent, and each row adds up to whole cents.
pub spec fn are_leftovers(leftovers: Fractions, columns: Int) -> Bool {
  cent = leftovers.denominator.value()
  cent > 0 and every row in leftovers.numerators {
    row.size == columns
      and every leftover in row { 0 <= leftover.value() < cent }
      and row.sum(leftover => leftover.value()) % cent == 0
  }
}

// Whether the cells that are rounded up make good each row's leftovers exactly, and each column's
// to within a cent.
pub spec fn make_good(cells: [List<Cell>], leftovers: Fractions, columns: Int) -> Bool {
  cent = leftovers.denominator.value()
  match_leftovers(cells, leftovers, columns)
    and every at, row in cells {
      row.sum(cell => cell.cents) * cent == left_in_row(leftovers, at)
    }
    and every column in 0..columns {
      is_near(received(cells, column), left_in_column(leftovers, column), cent)
    }
}

// Whether the tables have one shape, and the whole cells are those that lost nothing.
pub spec fn match_leftovers(cells: [List<Cell>], leftovers: Fractions, columns: Int) -> Bool {
  cells.size == leftovers.numerators.size
    and every row in leftovers.numerators { row.size == columns }
    and every at, row in cells {
      row.size == columns and every column, cell in row {
        (cell == :whole) == (leftovers.numerators[at][column].value() == 0)
      }
    }
}

pub spec fn left_in_row(leftovers: Fractions, row: Int) -> Int {
  require 0 <= row < leftovers.numerators.size

  leftovers.numerators[row].sum(leftover => leftover.value())
}

pub spec fn left_in_column(leftovers: Fractions, column: Int) -> Int {
  require every row in leftovers.numerators { 0 <= column < row.size }

  leftovers.numerators.sum(row => row[column].value())
}

// `leftovers` has the fraction of a cent that each cell lost.
pub fn round_cells(leftovers: Fractions, columns: Size) -> List<List<Cell>> {
  proved require are_leftovers(leftovers, columns)
  claim make_good(result, leftovers, columns)

  // The totals matter most, so settle them first, with no regard to how close each cell comes.
  closest_cells.with_same_totals(settle_totals(leftovers, columns), leftovers, columns)
}

// The whole cents that some leftovers add up to, and the fraction that remains.
data Due { cents: Size, remainder: Integer }

spec fn Due.splits(self, total: Int, cent: Int) -> Bool {
  @cents * cent + @remainder.value() == total and 0 <= @remainder.value() < cent
}

fn due_from(leftovers: [Integer], cent: Integer) -> Due {
  proved require cent.value() > 0,
    every leftover in leftovers { 0 <= leftover.value() < cent.value() }
  claim result.splits(leftovers.sum(leftover => leftover.value()), cent.value())

  proof sum_bounds(leftovers, leftover => leftover.value(), 0, cent.value())
  division = integers.sum(leftovers).div_rem_floor(cent) else never
  prove 0 <= division.quotient.value() <= leftovers.size
  Due { cents: Size(division.quotient.to_int() else never), remainder: division.remainder }
}

fn Due.rounded_up(self) -> Int {
  @cents + if @remainder.is_zero() { 0 } else { 1 }
}

// Each column gets the whole cents that its leftovers add up to. Then those with a fraction
// remaining get one more if they can, by the largest remainder and then by position.
pub fn settle_totals(leftovers: Fractions, columns: Size) -> List<List<Cell>> {
  proved require are_leftovers(leftovers, columns)
  claim make_good(result, leftovers, columns)

  dues = List.filled_by(columns, column => due_to_column(leftovers, columns, column))
  var placement = unplaced(leftovers, columns)
  for column, due in dues {
    // Every cent is either placed or spare.
    invariant places(placement, leftovers, columns)

    // The columns so far have just their whole cents, and the rest have none.
    invariant every at, other in dues {
      received(placement.cells, at) == if at < column { other.cents } else { 0 }
    }

    spec before = placement
    placement.fill(column, due.cents)
    proof rearranging_keeps_places(before, placement, leftovers, columns)
    proof whole_cents_always_arrive(placement, leftovers, dues, column)
  }

  queue = by_largest_remainder(dues)
  for served, column in queue {
    // Each total stays its exact value, rounded down or up.
    invariant every at, due in dues {
      due.cents <= received(placement.cells, at) <= due.rounded_up()
    }

    invariant places(placement, leftovers, columns)
    invariant every earlier in 0..served { has_all_it_can(placement, dues, queue[earlier]) }

    placement.fill(column, dues[column].rounded_up())
  }

  proof no_cent_is_spare(placement, leftovers, dues)
  proof totals_are_near(placement, leftovers, dues)
  placement.cells
}

fn due_to_column(leftovers: Fractions, columns: Size, column: Size) -> Due {
  proved require are_leftovers(leftovers, columns), column < columns
  claim result.splits(left_in_column(leftovers, column), leftovers.denominator.value())

  due_from(leftovers.numerators.map(row => row[column]), leftovers.denominator)
}

fn unplaced(leftovers: Fractions, columns: Size) -> Placement {
  proved require are_leftovers(leftovers, columns)
  claim places(result, leftovers, columns)
  claim every column in 0..columns { received(result.cells, column) == 0 }

  Placement {
    cells: leftovers.numerators.map(row => all_down(row, columns)),
    column_count: columns,
    spare: leftovers.numerators.map(row => due_from(row, leftovers.denominator).cents),
    exhausted: List.filled(leftovers.numerators.size, false),
  }
}

fn all_down(leftovers: [Integer], columns: Size) -> List<Cell> {
  proved require leftovers.size == columns
  claim result.size == columns
  claim every at, cell in result {
    cell != :up and (cell == :whole) == (leftovers[at].value() == 0)
  }

  List.filled_by(columns, at => if leftovers[at].is_zero() { Cell.whole } else { Cell.down })
}

// The sort is stable, so a tie goes to the earlier column.
fn by_largest_remainder(dues: [Due]) -> List<Int> {
  claim every column in result { 0 <= column < dues.size }
  claim every column in 0..dues.size { result.has(column) }

  var queue = List.filled_by(dues.size, column => Int(column))
  queue.sort_with((a, b) => dues[a].remainder.compare(dues[b].remainder) > 0)
  queue
}
