import random
import ./balancing_model { expect_best_charges }
import ./ratio { ratio }
import ./tables { fractions_of }

// The charges are in hundredths of a cent.
fn rounded(charges: [List<Int>], gains: [Int]) -> List<List<Int>> {
  exact = fractions_of(charges, 100)
  round_charges(exact, gains).map(row => row.map(cents => cents.to_int() else panic("it's small")))
}

test "there may be no support departments" { expect rounded([], [0, 0]).is_empty() }

test "the charges follow the report's totals, even where that isn't closest" {
  expect rounded([[0, 10, 90]], [-1, 1, 0]) == [[0, 1, 0]]
}

test "only the charges' distances count, and not a full cost's" {
  // The second department's full cost is 0.4 of a cent, and the charges are closer with it at 1.
  expect rounded([[0, 40, 25, 35], [0, 0, 40, 0]], [-1, 0, 1, 0]) == [[0, 1, 0, 0], [0, 0, 1, 0]]
}

test "units miss their totals if the charges can't reach them" {
  // The report gave both cents to units of the first department, which has only one.
  expect rounded([[0, 0, 60, 40, 0, 0], [0, 0, 0, 0, 30, 70]], [-1, -1, 1, 1, 0, 0])
    == [[0, 0, 1, 0, 0, 0], [0, 0, 0, 0, 0, 1]]
}

test "a rounding is avoided even if every department's charges have to move a long way" {
  // Each department charges 0.99 of a cent to one unit, and 0.01 to the next.
  count = 40
  charges = List.filled_by(count, at => {
    List.filled(count + at, 0) + [99, 1] + List.filled(count - at - 1, 0)
  })

  gains = List.filled(count, -1) + [0] + List.filled(count, 1)
  expect rounded(charges, gains) == charges.map(row => row.map(charge => charge % 11))
}

// Each department has a few users. The units' odd cents go anywhere, so roundings are common.
test "a sparse table is rounded as the model says" (seed: u64) {
  var rng = random.new(seed)
  support_count = 1 + rng.below(4)
  columns = support_count + 2 + rng.below(5)
  step = [1, 10, 25][rng.below(3)]
  var charges = List.filled(support_count, List.filled(columns, 0))
  for provider in 0..support_count {
    for _ in 0..rng.below(4) {
      user = rng.below(columns)
      if user != provider { charges[provider][user] = step * (rng.below(400) - 100) }
    }
  }

  // Every direct cost has to be a whole number of cents.
  for provider in 0..support_count {
    unit = support_count + rng.below(columns - support_count)
    charges[provider][unit] += exact_gain(charges, provider).floor_mod(100)
  }

  due = List.filled_by(columns, column => exact_gain(charges, column))
  var gains = due.map(gain => gain.floor_div(100))
  var inexact = List.filled_by(columns, column => column).filter(column => due[column] % 100 != 0)
  rng.shuffle(edit inexact)
  odd = -gains.sum()
  for column in inexact[..odd] { gains[column] += 1 }

  exact = charges.map(row => row.map(charge => ratio(charge, 100)))
  expect_best_charges(exact, rounded(charges, gains), gains)
}

fn exact_gain(charges: [List<Int>], department: Int) -> Int {
  charges.sum(row => row[department])
    - if department < charges.size { charges[department].sum() } else { 0 }
}
