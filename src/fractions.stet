// The tables of exact fractions that the solver makes, and that are then rounded to cents.
import big { Integer }

// They all have the same denominator.
pub data Fractions { numerators: List<List<Integer>>, denominator: Integer }

// Whether the table has this shape, and each of its rows adds up to exactly 1.
pub spec fn Fractions.are_shares(self, rows: Int, columns: Int) -> Bool {
  @numerators.size == rows and @denominator.value() > 0 and every row in @numerators {
    row.size == columns and row.sum(share => share.value()) == @denominator.value()
  }
}

pub spec fn Fractions.are_fractions_of_one(self) -> Bool {
  every row in @numerators {
    every share in row { 0 <= share.value() <= @denominator.value() }
  }
}
