// Chooses which of a schedule's postings to round up. As few units as possible miss their totals,
// and then the charges move as little as they can. balancing.stet describes the table.
import ./cent_flow { Choice, Edge, by_cheapest_flow, inexact_cells, shortfall_scale, table_edges }
import ./fractions { Fractions }
import ./odd_cents { are_leftovers, match_leftovers }
import ./placement { Cell, cents_in_column, cents_in_row, received }

// Whether a support department's column is just right, or a unit's is out by a cent at most.
pub spec fn is_allowed_miss(miss: Int, column: Int, support_count: Int) -> Bool {
  if column < support_count { miss == 0 } else { -1 <= miss <= 1 }
}

// Whether each row has as many cents as in `settled`, and no column misses by more than it may.
pub spec fn balance(cells: [List<Cell>], settled: [List<Cell>], totals: [Size]) -> Bool {
  cells.size == settled.size
    and every at, row in cells {
      row.size == totals.size and row.sum(cell => cell.cents) == settled[at].sum(cell => cell.cents)
    }
    and every column, total in totals {
      is_allowed_miss(received(cells, column) - total, column, cells.size)
    }
}

// `totals` has the odd cents that each column should get. The flow isn't proved, so it only
// replaces `settled` if it balances too.
pub fn with_totals_near(
  take settled: List<List<Cell>>,
  leftovers: Fractions,
  totals: [Size],
) -> List<List<Cell>> {
  proved require are_leftovers(leftovers, totals.size), settled.size <= totals.size
  proved require match_leftovers(settled, leftovers, totals.size), balance(settled, settled, totals)
  claim match_leftovers(result, leftovers, totals.size), balance(result, old settled, totals)

  choices = inexact_cells(leftovers, totals.size).map(choice => ignoring_full_cost(choice))
  detour = between_units(settled.size, totals.size)
  source = settled.size + totals.size + detour.node_count
  var edges = table_edges(settled, choices, totals, source)
  edges.extend(detour.edges)
  closest = by_cheapest_flow(settled, choices, edges, source)
  if is_acceptable(closest, settled, totals) { closest } else { settled }
}

// Only the charges' distances count. A full cost, on the diagonal, is treated as if it were halfway
// between two cents, so that it's as cheap to round up as down.
fn ignoring_full_cost(choice: Choice) -> Choice {
  if choice.row == choice.column {
    Choice { ..choice, shortfall: shortfall_scale / 2 }
  } else {
    choice
  }
}

// A way for cents to get from one column to another, through nodes that come after the columns.
data Detour { node_count: Size, edges: List<Edge> }

// Lets each unit pass a cent to another, which gives both of them a rounding. To avoid that, the
// flow could move a cent within each row, for less than a cent of shortfall each time. So the
// detour costs a whole cent for each row, and is the last resort. It's a chain, as one edge's cost
// has to fit in 32 bits.
fn between_units(rows: Size, columns: Size) -> Detour {
  proved require rows <= columns
  claim result.node_count == rows + 1

  start = rows + columns
  var edges = List.filled_by(rows, link => Edge {
    from: start + link,
    to: start + link + 1,
    capacity: columns,
    cost: shortfall_scale,
  })

  for unit in rows..columns {
    edges.push(Edge { from: rows + unit, to: start, capacity: 1, cost: 0 })
    edges.push(Edge { from: start + rows, to: rows + unit, capacity: 1, cost: 0 })
  }

  Detour { node_count: rows + 1, edges }
}

// Whether every row keeps its cents, every support department gets its total, and no unit misses
// by more than a cent.
fn is_acceptable(cells: [List<Cell>], settled: [List<Cell>], totals: [Size]) -> Bool {
  proved require cells.size == settled.size, every row in cells { row.size == totals.size }
  claim result == balance(cells, settled, totals)

  every at, row in cells { cents_in_row(row) == cents_in_row(settled[at]) }
    and every column, total in totals {
      (cents_in_column(cells, column) - total).abs() <= if column < cells.size { 0 } else { 1 }
    }
}
