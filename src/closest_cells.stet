// Once a report's totals are settled, chooses the shares to round up so that they move least.
import ./cent_flow { by_cheapest_flow, inexact_cells, table_edges }
import ./fractions { Fractions }
import ./odd_cents { are_leftovers, make_good }
import ./placement { Cell, cents_in_column, cents_in_row, received }

// The flow isn't proved, so it only replaces `settled` if its totals are the same.
pub fn with_same_totals(
  take settled: List<List<Cell>>,
  leftovers: Fractions,
  columns: Size,
) -> List<List<Cell>> {
  proved require are_leftovers(leftovers, columns), make_good(settled, leftovers, columns)
  claim make_good(result, leftovers, columns)

  totals = List.filled_by(columns, column => cents_in_column(settled, column))
  choices = inexact_cells(leftovers, columns)
  source = settled.size + columns
  edges = table_edges(settled, choices, totals, source)
  closest = by_cheapest_flow(settled, choices, edges, source)
  if have_same_totals(closest, settled, columns) { closest } else { settled }
}

fn have_same_totals(cells: [List<Cell>], other: [List<Cell>], columns: Size) -> Bool {
  proved require cells.size == other.size
  proved require every row in cells { row.size == columns },
    every row in other { row.size == columns }
  claim if result {
    every at, row in cells {
      row.sum(cell => cell.cents) == other[at].sum(cell => cell.cents)
    } and every column in 0..columns { received(cells, column) == received(other, column) }
  }

  every at, row in cells { cents_in_row(row) == cents_in_row(other[at]) }
    and every column in 0..columns {
      cents_in_column(cells, column) == cents_in_column(other, column)
    }
}
