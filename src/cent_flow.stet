// Proposes which cells of a table to round up so that they move as little as they can. That's the
// cheapest flow of cents through a network, from the rows to the columns. The flow isn't proved, so
// closest_cells.stet and closest_charges.stet each check what it proposes.
import big { Integer }
import graph
import ./fractions { Fractions }
import ./odd_cents { are_leftovers }
import ./placement { Cell, cents_in_row }

// Shortfalls are counted in this many parts of a cent. They only choose among sound roundings.
pub const shortfall_scale = 1_000_000

// A cell that lost part of a cent.
pub data Choice { row: Size, column: Size, shortfall: u32 }

// The nodes are numbered with the rows first, then the columns, then any of the caller's own, and
// last the source and the sink.
pub data Edge { from: Int, to: Int, capacity: Size, cost: u32 }

pub fn inexact_cells(leftovers: Fractions, columns: Size) -> List<Choice> {
  proved require are_leftovers(leftovers, columns)
  claim every choice in result {
    choice.row < leftovers.numerators.size
      and choice.column < columns
      and leftovers.numerators[choice.row][choice.column].value() != 0
  }

  var choices = List<Choice>()
  for row, numerators in leftovers.numerators {
    for column in 0..columns {
      if numerators[column].is_zero() { continue }
      choices.push(Choice {
        row,
        column,
        shortfall: shortfall(numerators[column], leftovers.denominator),
      })
    }
  }

  choices
}

// How far an amount is below the next whole cent.
fn shortfall(leftover: Integer, cent: Integer) -> u32 {
  proved require 0 <= leftover.value() < cent.value()

  division = cent.sub(leftover).mul_int(shortfall_scale).div_rem_floor(cent) else never
  u32(division.quotient.to_int() else never)
}

// The edges by which each row gives as many cents as in `settled`, and each column gets its entry
// in `totals`. The cells come first, so that a choice and its edge have the same number.
pub fn table_edges(
  settled: [List<Cell>],
  choices: [Choice],
  totals: [Size],
  source: Size,
) -> List<Edge> {
  claim result.size >= choices.size

  first_column = settled.size
  var edges = choices.map(choice => Edge {
    from: choice.row,
    to: first_column + choice.column,
    capacity: 1,
    cost: choice.shortfall,
  })

  for row, line in settled {
    edges.push(Edge { from: source, to: row, capacity: cents_in_row(line), cost: 0 })
  }

  for column, capacity in totals {
    edges.push(Edge { from: first_column + column, to: source + 1, capacity, cost: 0 })
  }

  edges
}

// Rounds up just the choices that the cheapest flow passes through. `edges` begins with those that
// `table_edges` gives.
pub fn by_cheapest_flow(
  settled: [List<Cell>],
  choices: [Choice],
  edges: [Edge],
  source: Size,
) -> List<List<Cell>> {
  proved require edges.size >= choices.size
  proved require every choice in choices {
    choice.row < settled.size
      and choice.column < settled[choice.row].size
      and settled[choice.row][choice.column] != :whole
  }

  claim result.size == settled.size and every at, row in result {
    row.size == settled[at].size
      and every column, cell in row { (cell == :whole) == (settled[at][column] == :whole) }
  }

  flows =
    cheapest_flow(edges, source) else panic("the table has more cells than a network can hold")
  var cells = copy settled
  for at, choice in choices {
    cells[choice.row][choice.column] = if flows[at] > 0 { :up } else { :down }
  }

  cells
}

// Returns what each edge carries, or none if the network is too large.
fn cheapest_flow(edges: [Edge], source: Size) -> List<u32>? {
  claim if result is some(flows) { flows.size == edges.size }

  sink = source + 1
  network =
    try graph.Network.from_edges(try Size.of(sink + 1), edges.map(edge => (edge.from, edge.to)))
  var capacities = List<u32>()
  for edge in edges { capacities.push(try u32.of(edge.capacity)) }

  costs = edges.map(edge => edge.cost)
  network.min_cost_flow(source, sink, capacities, costs, Int.max_value()).edge_flows
}
