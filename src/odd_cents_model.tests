// Checks who gets the odd cents, by trying every way to round a table. NOTES.md has the rule.
import ./ratio { Ratio, ratio, total_of }

// `exact` and `rounded` have a row for each origin and a column for each unit, in cents.
pub fn expect_best_rounding(exact: [List<Ratio>], rounded: [List<Int>], columns: Size) {
  due = List.filled_by(columns, column => total_of(exact.map(row => row[column])))
  shortfalls = least_shortfalls(exact, columns)
  sound = shortfalls.keys().filter(totals => is_each_near(due, totals))

  // The largest fraction of a cent is served first. The sort is stable, which settles ties.
  var queue = List.filled_by(columns, column => column)
  queue.sort_with((a, b) => due[a].fraction().exceeds(due[b].fraction()))
  best =
    sound.max_by(totals => queue.map(column => totals[column])) else panic("there's always one")

  expect List.filled_by(columns, column => rounded.sum(row => row[column])) == best
  expect List.filled_by(exact.size, at => shortfall(exact[at], rounded[at])).sum()
    == shortfalls[best]
}

// Maps each list of the columns' totals that can occur to the least shortfall that gives it.
fn least_shortfalls(exact: [List<Ratio>], columns: Size) -> Map<List<Int>, Int> {
  var least = Map.of_pairs([(List.filled(columns, 0), 0)])
  for row in exact {
    var next = Map<List<Int>, Int>()
    for cents in roundings_of(row) {
      added = shortfall(row, cents)
      for totals, before in least {
        after = List.filled_by(columns, column => totals[column] + cents[column])
        edit known = next.get_or_insert(after, before + added)
        known = min(known, before + added)
      }
    }

    least = next
  }

  least
}

// Every way to round a row's amounts down or up that keeps its sum.
fn roundings_of(row: [Ratio]) -> List<List<Int>> {
  var ways: List<List<Int>> = [[]]
  for amount in row {
    floor = amount.floor()
    choices: List<Int> = if amount.fraction().is_zero() { [floor] } else { [floor, floor + 1] }
    ways = ways.flat_map(way => choices.map(cents => way + [cents]))
  }

  whole = total_of(row).floor()
  ways.filter(way => way.sum(cents => i128(cents)) == whole)
}

// How far the amounts that were rounded up had to go, each in whole millionths of a cent. With the
// row's sum fixed, the least shortfall is the least error over all.
fn shortfall(row: [Ratio], cents: [Int]) -> Int {
  gaps = List.filled_by(row.size, at => ratio(cents[at]).minus(row[at]))
  gaps.sum(gap => max(gap.times(ratio(1_000_000)).floor(), 0))
}

fn is_each_near(exact: [Ratio], cents: [Int]) -> Bool {
  every at, amount in exact { amount.is_near(cents[at]) }
}
