// Rounds the charges between departments to whole cents, so that the books still balance.
//
// It rounds a table of *postings*, with a row for each support department and a column for each
// department. A row has the charge to each user, and on the diagonal, minus the full cost. So each
// row adds up to 0, and each column to what that department gains or loses. Controlled rounding
// keeps every such sum that's a whole number, and so every support department still clears.
import big { Integer }
import ./closest_charges
import ./matrix { Fractions }
import ./odd_cents

// `exact` has the cents that each support department charges each department. `gains` has what each
// column should add up to: minus a support department's direct cost, or what the report allocates
// to a unit. A unit can miss that by a cent. A charge may be too large for an Int.
pub fn round_charges(exact: Fractions, gains: [Int]) -> List<List<Integer>> {
  rows = exact.numerators.size
  postings = List.filled_by(rows, at => postings_of(exact.numerators[at], at))
  var rounded =
    round_postings(Fractions { numerators: postings, denominator: exact.denominator }, gains)
  for at in 0..rows { rounded[at][at] = Integer.from_int(0) }
  rounded
}

fn postings_of(charges: [Integer], provider: Size) -> List<Integer> {
  var postings = copy charges
  postings[provider] = matrix.sum(charges).neg()
  postings
}

fn round_postings(exact: Fractions, gains: [Int]) -> List<List<Integer>> {
  divisions = exact.numerators.map(row => {
    row.map(posting => posting.div_rem_floor(exact.denominator) else never)
  })

  floors = divisions.map(row => row.map(division => division.quotient))
  leftovers = Fractions {
    numerators: divisions.map(row => row.map(division => division.remainder)),
    denominator: exact.denominator,
  }

  totals = List.filled_by(gains.size, column => odd_cents_due(gains[column], floors, column))
  settled = odd_cents.settle_totals(leftovers, gains.size)
  cells = closest_charges.with_totals_near(settled, leftovers, totals)
  List.filled_by(floors.size, row => {
    List.filled_by(gains.size, column => floors[row][column].add_int(cells[row][column].cents))
  })
}

// How far a column falls short of its gain when all its postings are rounded down.
fn odd_cents_due(gain: Int, floors: [List<Integer>], column: Size) -> Size {
  Size(Integer.from_int(gain).sub(matrix.sum(floors.map(row => row[column]))).to_int() else never)
}
