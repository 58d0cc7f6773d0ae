// Decides where the cents go that are left when every cell of a table is rounded down.
//
// They flow through a network, from their rows to the columns, and at most one passes through each
// cell. The leftover fractions are themselves such a flow, so there's always one in whole cents
// that gives each column its exact total, rounded down or up.
import big { Integer }
import graph
import ./matrix { Fractions }

// A cell that lost part of a cent. Its `shortfall` is how far it is below the next whole cent.
pub data Cell { row: Size, column: Size, shortfall: u32 }

// Shortfalls are counted in this many parts of a cent. They only choose among sound roundings.
const shortfall_scale = 1_000_000

// A column's room for some cents. Where there's a choice, room with a lower `rank` fills first.
data Room { column: Size, cents: u32, rank: u32 = 0 }

data Edge { from: Int, to: Int, capacity: u32, cost: u32 }

// `leftovers` has the fraction of a cent that each cell lost. Each row adds up to whole cents.
pub fn cells_to_round_up(leftovers: Fractions, columns: Size) -> List<Cell> {
  cells = inexact_cells(leftovers)
  row_cents = leftovers.numerators.map(row => divide(matrix.sum(row), leftovers.denominator).0)

  // The totals matter most, so settle them first, with no regard to any cell's shortfall.
  level_cells = cells.map(cell => Cell { ..cell, shortfall: 0 })
  var settled = List.filled_by(columns, column => Room { column, cents: 0 })
  for cell in route(row_cents, level_cells, column_rooms(leftovers, columns), columns) {
    settled[cell.column].cents += 1
  }

  route(row_cents, cells, settled, columns)
}

fn inexact_cells(leftovers: Fractions) -> List<Cell> {
  var cells = List<Cell>()
  for row, numerators in leftovers.numerators {
    for column, numerator in numerators {
      if numerator.is_zero() { continue }
      missing = leftovers.denominator.sub(numerator).mul_int(shortfall_scale)
      cells.push(Cell { row, column, shortfall: divide(missing, leftovers.denominator).0 })
    }
  }

  cells
}

// Each column has room for the whole cents that its leftovers add up to. If a fraction remains, it
// has room for one more, ranked by the largest remainder and then by position.
fn column_rooms(leftovers: Fractions, columns: Size) -> List<Room> {
  var rooms = List<Room>(), remainders = List<(Size, Integer)>()
  for column in 0..columns {
    leftover = matrix.sum(leftovers.numerators.map(row => row[column]))
    (cents, remainder) = divide(leftover, leftovers.denominator)
    rooms.push(Room { column, cents })
    if not remainder.is_zero() { remainders.push((column, remainder)) }
  }

  remainders.sort_with((a, b) => a.1.compare(b.1) > 0)
  for place, (column, _) in remainders {
    rooms.push(Room { column, cents: 1, rank: u32(place + 1) })
  }

  rooms
}

// Sends every row's cents into the rooms at the least cost, and returns the cells that carry one.
fn route(row_cents: [u32], cells: [Cell], rooms: [Room], columns: Size) -> List<Cell> {
  first_column = row_cents.size
  source = first_column + columns
  sink = source + 1

  // The cells come first, so that a cell and its edge have the same number.
  var edges = cells.map(cell => Edge {
    from: cell.row,
    to: first_column + cell.column,
    capacity: 1,
    cost: cell.shortfall,
  })

  for row, cents in row_cents {
    edges.push(Edge { from: source, to: row, capacity: cents, cost: 0 })
  }

  for room in rooms {
    edges.push(Edge {
      from: first_column + room.column,
      to: sink,
      capacity: room.cents,
      cost: room.rank,
    })
  }

  network = graph.Network.from_edges(sink + 1, edges.map(edge => (edge.from, edge.to)))
    else panic("the table has more cells than a network can hold")
  capacities = edges.map(edge => edge.capacity)
  costs = edges.map(edge => edge.cost)
  flow = network.min_cost_flow(source, sink, capacities, costs, Int.max_value())

  var carriers = List<Cell>()
  for at, cell in cells {
    if flow.edge_flows[at] > 0 { carriers.push(cell) }
  }

  carriers
}

// Returns the quotient and the remainder.
fn divide(numerator: Integer, denominator: Integer) -> (u32, Integer) {
  division = numerator.div_rem_floor(denominator) else panic("a denominator is never 0")
  quotient = division.quotient.to_int() else panic("each leftover is less than a cent")
  (u32(quotient), division.remainder)
}
