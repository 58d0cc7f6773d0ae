// Builds tables of big numbers from small ones, for several modules' tests.
import big { Integer }
import ./fractions { Fractions }

pub fn integers_of(rows: [List<Int>]) -> List<List<Integer>> {
  rows.map(row => row.map(entry => Integer.from_int(entry)))
}

pub fn fractions_of(numerators: [List<Int>], denominator: Int) -> Fractions {
  Fractions { numerators: integers_of(numerators), denominator: Integer.from_int(denominator) }
}
