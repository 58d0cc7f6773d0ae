// Sums and other helpers for whole numbers of any size.
import big { Integer }

pub spec fn row_total(row: [Integer]) -> Int { row.sum(number => number.value()) }

pub spec fn column_total(table: [List<Integer>], column: Int) -> Int {
  require every row in table { 0 <= column < row.size }

  table.sum(row => row[column].value())
}

pub fn sum(numbers: [Integer]) -> Integer {
  claim result.value() == numbers.sum(number => number.value())

  var total = Integer.from_int(0)
  for number in numbers { total = total.add(number) }
  total
}

// Returns none if it's too large for an Int, ignoring its sign, as the direct costs are judged.
pub fn within_limit(number: Integer) -> Int? {
  small = try number.to_int()
  if small == Int.min_value() { none } else { small }
}
