// Checks a schedule's cents, by trying every way to round its charges. NOTES.md has the rules.
import ./ratio { Ratio, ratio, total_of }

// `exact` and `rounded` have the cents that each support department (a row) charges each department
// (a column). `gains` has what each department should be charged, less what it charges out.
pub fn expect_best_charges(exact: [List<Ratio>], rounded: [List<Int>], gains: [Int]) {
  for at, row in exact { expect roundings_of(row).has(rounded[at]) }

  var moved = List.filled(gains.size, i128(0))
  for at, row in rounded { moved = after_charging(moved, at, row) }

  found = roundings_needed(moved, gains, exact.size) else panic("the books don't balance")
  best = least_distances(exact, gains.size)
    .filter_map(
      (other, least) => roundings_needed(other, gains, exact.size).map(count => (count, least))
    )
    .min()
  expect best == (found, List.filled_by(exact.size, at => distance(exact[at], rounded[at])).sum())
}

// Returns none if a support department doesn't clear, or a unit is out by more than a cent.
fn roundings_needed(moved: [i128], gains: [Int], support_count: Size) -> Int? {
  misses = List.filled_by(gains.size, at => (moved[at] - i128(gains[at])).abs())
  if misses[..support_count].any(miss => miss > 0) or misses.any(miss => miss > 1) { return none }
  misses.count(miss => miss == 1)
}

// Maps each list of what the departments can gain to the least distance that gives it.
fn least_distances(exact: [List<Ratio>], columns: Size) -> Map<List<i128>, Int> {
  var least = Map.of_pairs([(List.filled(columns, i128(0)), 0)])
  for provider, row in exact {
    var next = Map<List<i128>, Int>()
    for cents in roundings_of(row) {
      added = distance(row, cents)
      for moved, before in least {
        edit known = next.get_or_insert(after_charging(moved, provider, cents), before + added)
        known = min(known, before + added)
      }
    }

    least = next
  }

  least
}

fn after_charging(moved: [i128], provider: Int, charges: [Int]) -> List<i128> {
  var after = copy moved
  for user, charge in charges {
    after[user] += i128(charge)
    after[provider] -= i128(charge)
  }

  after
}

// Every way to round a department's charges that leaves its full cost less than a cent out.
fn roundings_of(row: [Ratio]) -> List<List<Int>> {
  var ways: List<List<Int>> = [[]]
  for amount in row {
    floor = amount.floor()
    choices: List<Int> = if amount.fraction().is_zero() { [floor] } else { [floor, floor + 1] }
    ways = ways.flat_map(way => choices.map(cents => way + [cents]))
  }

  full_cost = total_of(row)
  ways.filter(way => Int.of(way.sum(cents => i128(cents))) is some(sum) and full_cost.is_near(sum))
}

// In millionths of a cent. As for a share, the exact value is taken up to a whole number of those.
fn distance(row: [Ratio], cents: [Int]) -> Int {
  gaps = List.filled_by(row.size, at => ratio(cents[at]).minus(row[at]))
  gaps.sum(gap => gap.times(ratio(1_000_000)).floor().abs())
}
