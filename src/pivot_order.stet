// Chooses the order in which a matrix's columns are eliminated. Every order gives the same inverse,
// but a poor one fills a sparse matrix, and turns seconds into minutes.
import graph

pub spec fn is_order(order: [Int], size: Int) -> Bool {
  order.size == size and is_permutation(order, range_list(0, size))
}

// `links` flags the entries that aren't 0. Depth first is nearly always the best order. Among
// hundreds of departments that serve one another it may not be, so the list's order is tried too.
pub fn choose(links: [List<Bool>]) -> List<Int> {
  proved require every row in links { row.size == links.size }
  claim is_order(result, links.size)

  users_first = depth_first(links)
  last_first = order_by(List.filled_by(links.size, at => -Int(at)))
  work = count_eliminations(links, users_first, Int.max_value())
  if count_eliminations(links, last_first, work) < work { last_first } else { users_first }
}

// Puts each row after those that it links to, except where they lead back to it. A service that's
// in no cycle then takes one elimination, and a cycle's extra entries stay among its members.
fn depth_first(links: [List<Bool>]) -> List<Int> {
  proved require every row in links { row.size == links.size }
  claim is_order(result, links.size)

  positions = List.filled_by(links.size, at => Int(at))
  linked = graph.Graph.of_lists(links.map(row => positions.filter(at => row[at])))
  var ranks = List.filled(links.size, 0)
  for rank, at in linked.postorder(positions) { ranks[at] = rank }
  order_by(ranks)
}

// Whatever the ranks are, sorting by them gives each position once.
fn order_by(ranks: [Int]) -> List<Int> {
  claim is_order(result, ranks.size)

  positions = List.filled_by(ranks.size, at => Int(at))
  positions.sorted_by(at => ranks[at])
}

// Goes through the elimination without its arithmetic, and stops counting at `limit`.
fn count_eliminations(links: [List<Bool>], order: [Int], limit: Int) -> Int {
  proved require every row in links { row.size == links.size }, is_order(order, links.size)

  var rows = copy links, count = 0
  for column in order {
    invariant rows.size == links.size and every row in rows { row.size == links.size }

    pivot_row = copy rows[column]
    for at in 0..links.size {
      invariant rows.size == links.size and every row in rows { row.size == links.size }

      if at == column or not rows[at][column] { continue }
      if count >= limit { return count }
      rows[at] = List.filled_by(links.size, other => rows[at][other] or pivot_row[other])
      count += 1
    }
  }

  count
}
