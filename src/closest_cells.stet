// Once the totals are settled, chooses the cells to round up so that they move as little as they
// can. That's the cheapest flow of cents through a network, from the rows to the columns.
import big { Integer }
import graph
import ./fractions { Fractions }
import ./odd_cents { are_leftovers, make_good, match_leftovers }
import ./placement { Cell, cents_in_column, cents_in_row, received }

// Shortfalls are counted in this many parts of a cent. They only choose among sound roundings.
pub const shortfall_scale = 1_000_000

// A cell that lost part of a cent.
pub data Choice { row: Size, column: Size, shortfall: u32 }

// The nodes are numbered with the rows first, then the columns, and then any detour's.
pub data Edge { from: Int, to: Int, capacity: Size, cost: u32 }

// A way for cents to get from one column to another.
pub data Detour { node_count: Size = 0, edges: List<Edge> = [] }

// The flow isn't proved, so it only replaces `settled` if its totals are the same.
pub fn with_same_totals(
  take settled: List<List<Cell>>,
  leftovers: Fractions,
  columns: Size,
) -> List<List<Cell>> {
  proved require are_leftovers(leftovers, columns), make_good(settled, leftovers, columns)
  claim make_good(result, leftovers, columns)

  totals = List.filled_by(columns, column => cents_in_column(settled, column))
  closest = by_cheapest_flow(settled, inexact_cells(leftovers, columns), totals)
  if have_same_totals(closest, settled, columns) { closest } else { settled }
}

fn have_same_totals(cells: [List<Cell>], other: [List<Cell>], columns: Size) -> Bool {
  proved require cells.size == other.size
  proved require every row in cells { row.size == columns },
    every row in other { row.size == columns }
  claim if result {
    every at, row in cells {
      row.sum(cell => cell.cents) == other[at].sum(cell => cell.cents)
    } and every column in 0..columns { received(cells, column) == received(other, column) }
  }

  every at, row in cells { cents_in_row(row) == cents_in_row(other[at]) }
    and every column in 0..columns {
      cents_in_column(cells, column) == cents_in_column(other, column)
    }
}

// Proposes a rounding in which each row gives as many cents as in `settled`, and each column gets
// its entry in `totals`, apart from any cents that have to take the detour.
pub fn by_cheapest_flow(
  settled: [List<Cell>],
  choices: [Choice],
  totals: [Size],
  detour: Detour = Detour {},
) -> List<List<Cell>> {
  proved require every row in settled { row.size == totals.size }
  proved require detour.node_count <= settled.size + 1
  proved require every choice in choices {
    choice.row < settled.size
      and choice.column < totals.size
      and settled[choice.row][choice.column] != :whole
  }

  claim result.size == settled.size and every at, row in result {
    row.size == totals.size
      and every column, cell in row { (cell == :whole) == (settled[at][column] == :whole) }
  }

  first_column = settled.size
  source = first_column + totals.size + detour.node_count
  sink = source + 1

  // The cells come first, so that a cell and its edge have the same number.
  var edges = choices.map(choice => Edge {
    from: choice.row,
    to: first_column + choice.column,
    capacity: 1,
    cost: choice.shortfall,
  })

  for row, line in settled {
    edges.push(Edge { from: source, to: row, capacity: cents_in_row(line), cost: 0 })
  }

  for column, capacity in totals {
    edges.push(Edge { from: first_column + column, to: sink, capacity, cost: 0 })
  }

  edges.extend(detour.edges)
  flows = cheapest_flow(edges, source, sink)
    else panic("the table has more cells than a network can hold")
  var cells = copy settled
  for at, choice in choices {
    cells[choice.row][choice.column] = if flows[at] > 0 { :up } else { :down }
  }

  cells
}

pub fn inexact_cells(leftovers: Fractions, columns: Size) -> List<Choice> {
  proved require are_leftovers(leftovers, columns)
  claim every choice in result {
    choice.row < leftovers.numerators.size
      and choice.column < columns
      and leftovers.numerators[choice.row][choice.column].value() != 0
  }

  var choices = List<Choice>()
  for row, numerators in leftovers.numerators {
    for column in 0..columns {
      if numerators[column].is_zero() { continue }
      choices.push(Choice {
        row,
        column,
        shortfall: shortfall(numerators[column], leftovers.denominator),
      })
    }
  }

  choices
}

// How far an amount is below the next whole cent.
fn shortfall(leftover: Integer, cent: Integer) -> u32 {
  proved require 0 <= leftover.value() < cent.value()

  division = cent.sub(leftover).mul_int(shortfall_scale).div_rem_floor(cent) else never
  u32(division.quotient.to_int() else never)
}

// Returns what each edge carries, or none if the network is too large. The sink is the last node.
fn cheapest_flow(edges: [Edge], source: Size, sink: Size) -> List<u32>? {
  require source < sink
  claim if result is some(flows) { flows.size == edges.size }

  network =
    try graph.Network.from_edges(try Size.of(sink + 1), edges.map(edge => (edge.from, edge.to)))
  var capacities = List<u32>()
  for edge in edges { capacities.push(try u32.of(edge.capacity)) }

  costs = edges.map(edge => edge.cost)
  network.min_cost_flow(source, sink, capacities, costs, Int.max_value()).edge_flows
}
