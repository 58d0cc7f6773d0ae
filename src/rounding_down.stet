// Splits a table of exact amounts into whole cents and leftovers. The report's rounding and the
// schedule's both begin with this, and then choose the cells to round up.
part proofs/rounding_down

import big { Division, Integer }
import ./exact { sum_is_linear }
import ./fractions { Fractions }
import ./integers { column_total, row_total }
import ./odd_cents { are_leftovers, left_in_column, left_in_row }

// A way to hold whole cents. A report's fit in an Int, which takes far less memory than the Integer
// that a schedule's may need.
pub trait Cents: Owned {
  spec worth(self) -> Int
  spec can_hold(cents: Int) -> Bool
  from_quotient(quotient: Integer) -> Self
    proved require Self.can_hold(quotient.value())
    claim result.worth() == quotient.value()
}

pub Int is Cents {
  spec fn worth(self) -> Int { self }
  spec fn can_hold(cents: Int) -> Bool { Int.min_value() <= cents <= Int.max_value() }
  fn from_quotient(quotient: Integer) -> Int { quotient.to_int() else never }
}

pub Integer is Cents {
  spec fn worth(self) -> Int { @value() }
  spec fn can_hold(_cents: Int) -> Bool { true }
  fn from_quotient(quotient: Integer) -> Integer { quotient }
}

// `leftovers` has the fraction of a cent that each cell lost.
pub data RoundedDown<Floor: Cents> { floors: List<List<Floor>>, leftovers: Fractions }

pub spec fn RoundedDown.splits(self, exact: Fractions, columns: Int) -> Bool {
  cent = exact.denominator.value()
  @leftovers.denominator.value() == cent
    and @floors.size == exact.numerators.size
    and @leftovers.numerators.size == exact.numerators.size
    and every row in exact.numerators { row.size == columns }
    and every row in @floors { row.size == columns }
    and every row in @leftovers.numerators { row.size == columns }
    and every at, row in @leftovers.numerators {
      is_row_split(exact.numerators[at], @floors[at], row, cent)
    }
}

spec fn is_row_split<Floor: Cents>(
  row: [Integer],
  floors: [Floor],
  leftovers: [Integer],
  cent: Int,
) -> Bool {
  floors.size == row.size and leftovers.size == row.size and every at, leftover in leftovers {
    0 <= leftover.value() < cent and row[at].value() == floors[at].worth() * cent + leftover.value()
  }
}

// Whether the table has this many columns, and each of its rows adds up to a whole number.
pub spec fn has_whole_rows(exact: Fractions, columns: Int) -> Bool {
  exact.denominator.value() > 0 and every row in exact.numerators {
    row.size == columns and row.sum(number => number.value()) % exact.denominator.value() == 0
  }
}

// `table` is in cents. It can fill most of the memory, so it's replaced a row at a time.
pub fn round_down<Floor: Cents>(take table: Fractions, columns: Size) -> RoundedDown<Floor> {
  spec exact = old table

  proved require has_whole_rows(table, columns)
  proved require every row in table.numerators {
    every amount in row {
      Floor.can_hold(amount.value().floor_div(table.denominator.value()))
    }
  }

  claim result.splits(exact, columns), are_leftovers(result.leftovers, columns)

  var floors = List<List<Floor>>(), numerators = List<List<Integer>>()
  for at, row in take table.numerators {
    invariant floors.size == at and numerators.size == at

    (whole, left) = split_row<Floor>(row, table.denominator)
    floors.push(whole)
    numerators.push(left)
  }

  down = RoundedDown { floors, leftovers: Fractions { numerators, denominator: table.denominator } }
  proof whole_rows_leave_whole_cents(exact, down, columns)
  down
}

fn split_row<Floor: Cents>(row: [Integer], cent: Integer) -> (List<Floor>, List<Integer>) {
  proved require cent.value() > 0
  proved require every amount in row { Floor.can_hold(amount.value().floor_div(cent.value())) }
  claim is_row_split(row, result.0, result.1, cent.value())

  divisions = divide_row(row, cent)
  floors = List.filled_by(divisions.size, at => Floor.from_quotient(divisions[at].quotient))
  (floors, divisions.map(division => division.remainder))
}

fn divide_row(row: [Integer], cent: Integer) -> List<Division> {
  proved require cent.value() > 0
  claim result.size == row.size and every at, division in result {
    division.quotient.value() == row[at].value().floor_div(cent.value())
      and row[at].value() == division.quotient.value() * cent.value() + division.remainder.value()
      and 0 <= division.remainder.value() < cent.value()
  }

  List.filled_by(row.size, at => row[at].div_rem_floor(cent) else never)
}
