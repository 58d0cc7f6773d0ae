fn whole(rows: [List<Int>]) -> List<List<Integer>> {
  rows.map(row => row.map(entry => Integer.from_int(entry)))
}

test "an empty matrix has an empty inverse" {
  expect invert([]) == Fractions { numerators: [], denominator: Integer.from_int(1) }
}

test "the inverse is the adjugate over the determinant" {
  inverse = invert(whole([[5, -1, -2], [0, 3, -1], [-4, 0, 7]]))
  expect inverse.numerators == whole([[21, 7, 7], [4, 27, 5], [12, 4, 15]])
  expect inverse.denominator == Integer.from_int(77)
}

test "numbers may outgrow a machine word" {
  large = Int.max_value()
  inverse = invert(whole([[large, -1, 0], [0, large, -1], [-1, 0, large]]))
  expect inverse.denominator == Integer.from_int(large).pow(3).sub_int(1)
  expect inverse.numerators[0][0] == Integer.from_int(large).pow(2)
}

test "a row that sits out some pivots still gets the common denominator" {
  inverse = invert_in_order(whole([[2, 0, -1], [0, 3, 0], [-1, 0, 5]]))
  expect inverse.numerators == whole([[15, 0, 3], [0, 9, 0], [3, 0, 6]])
  expect inverse.denominator == Integer.from_int(27)
}

test "a factor that the whole inverse shares is canceled" {
  inverse = invert(whole([[6, 0, 0], [0, 6, 0], [0, 0, 4]]))
  expect inverse.numerators == whole([[2, 0, 0], [0, 2, 0], [0, 0, 3]])
  expect inverse.denominator == Integer.from_int(12)
}

test "a factor that isn't shared is rejected" {
  fractions = Fractions { numerators: whole([[6, 10]]), denominator: Integer.from_int(15) }
  expect divided_by(fractions, Integer.from_int(each(0, 2, 3, 5))) is none
}
