// Rounds the charges between departments to whole cents, so that the books still balance.
//
// It rounds a table of *postings*, with a row for each support department and a column for each
// department. A row has the charge to each user, and on the diagonal, minus the full cost. So each
// row adds up to 0, and each column to what that department gains or loses. Controlled rounding
// keeps every such sum that's a whole number, and so every support department still clears.
part proofs/balancing

import big { Integer }
import ./closest_charges { balance, is_allowed_miss }
import ./exact { is_near }
import ./fractions { Fractions }
import ./integers { column_total, row_total }
import ./odd_cents { left_in_column, left_in_row, make_good, match_leftovers }
import ./placement { Cell, received }
import ./rounding_down { Cents, RoundedDown, column_splits, round_down, row_splits }

// What a department is charged, less what it charges out.
pub spec fn gain_from(charges: [List<Integer>], department: Int) -> Int {
  require 0 <= department, every row in charges { department < row.size }

  column_total(charges, department)
    - if department < charges.size { row_total(charges[department]) } else { 0 }
}

pub spec fn has_columns(table: [List<Integer>], columns: Int) -> Bool {
  table.size <= columns and every row in table { row.size == columns }
}

// Whether a support department's gain is exact, or a unit's is less than a cent out.
pub spec fn is_fair_gain(gain: Int, exact: Int, cent: Int, is_support: Bool) -> Bool {
  is_near(gain, exact, cent) and (gain * cent == exact or not is_support)
}

pub spec fn are_near(rounded: [List<Integer>], exact: Fractions) -> Bool {
  rounded.size == exact.numerators.size and every at, row in rounded {
    row.size == exact.numerators[at].size and every column, cents in row {
      is_near(cents.value(), exact.numerators[at][column].value(), exact.denominator.value())
    }
  }
}

// `exact` has the cents that each support department charges each department. `gains` has what each
// column should add up to: minus a support department's direct cost, or what the report allocates
// to a unit. A unit can miss that by a cent. A charge may be too large for an Int.
pub fn round_charges(exact: Fractions, gains: [Int]) -> List<List<Integer>> {
  spec cent = exact.denominator.value()

  proved require cent > 0, has_columns(exact.numerators, gains.size)
  proved require every at, row in exact.numerators { row[at].value() == 0 }
  proved require every column, gain in gains {
    is_fair_gain(gain, gain_from(exact.numerators, column), cent, column < exact.numerators.size)
  }

  claim are_near(result, exact)
  claim every at, row in result {
    is_near(row_total(row), row_total(exact.numerators[at]), cent)
  }

  claim every column, gain in gains {
    is_allowed_miss(gain_from(result, column) - gain, column, result.size)
  }

  rows = exact.numerators.size
  postings = Fractions {
    numerators: List.filled_by(rows, at => {
      with_entry(exact.numerators[at], at, integers.sum(exact.numerators[at]).neg())
    }),
    denominator: exact.denominator,
  }

  proof posting_keeps_gains(exact.numerators, postings.numerators, gains.size)
  rounded = round_postings(postings, gains)
  charges = List.filled_by(rows, at => with_entry(rounded[at], at, Integer.from_int(0)))
  proof posting_keeps_gains(charges, rounded, gains.size)
  charges
}

fn with_entry(row: [Integer], at: Size, take entry: Integer) -> List<Integer> {
  proved require at < row.size
  claim result.size == row.size and result[at].value() == old entry.value()
  claim every other, number in row { other == at or result[other].value() == number.value() }
  claim row_total(result) == row_total(row) - row[at].value() + result[at].value()

  var changed = copy row
  changed[at] = entry
  changed
}

fn round_postings(take table: Fractions, gains: [Int]) -> List<List<Integer>> {
  spec exact = old table

  proved require are_postings(table, gains)
  claim are_near(result, exact), every row in result { row_total(row) == 0 }
  claim every column, gain in gains {
    is_allowed_miss(column_total(result, column) - gain, column, result.size)
  }

  down = round_down<Integer>(table, gains.size)
  proof leftovers_make_up_the_gains(exact, down, gains)
  totals = List.filled_by(gains.size, column => odd_cents_due(gains[column], down.floors, column))

  // This proved rounding balances, but takes no account of the report's totals or of distance.
  settled = odd_cents.settle_totals(down.leftovers, gains.size)
  proof making_good_balances(settled, down.leftovers, totals)
  cells = closest_charges.with_totals_near(settled, down.leftovers, totals)
  rounded = List.filled_by(down.floors.size, row => {
    List.filled_by(gains.size, column => down.floors[row][column].add_int(cells[row][column].cents))
  })

  proof rounding_up_restores_the_sums(exact, down, cells, rounded, gains.size)
  rounded
}

// How far a column falls short of its gain when all its postings are rounded down.
fn odd_cents_due(gain: Int, floors: [List<Integer>], column: Size) -> Size {
  proved require every row in floors { column < row.size }
  proved require 0 <= gain - column_total(floors, column) <= floors.size
  claim result == gain - column_total(floors, column)

  Size(Integer.from_int(gain).sub(integers.sum(floors.map(row => row[column]))).to_int() else never)
}
