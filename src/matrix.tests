import ./tables { fractions_of, integers_of }

test "an empty matrix has an empty inverse" { expect invert([]) == fractions_of([], 1) }

test "the inverse is the adjugate over the determinant" {
  inverse = invert(integers_of([[5, -1, -2], [0, 3, -1], [-4, 0, 7]]))
  expect inverse.numerators == integers_of([[21, 7, 7], [4, 27, 5], [12, 4, 15]])
  expect inverse.denominator == Integer.from_int(77)
}

test "numbers may outgrow a machine word" {
  large = Int.max_value()
  inverse = invert(integers_of([[large, -1, 0], [0, large, -1], [-1, 0, large]]))
  expect inverse.denominator == Integer.from_int(large).pow(3).sub_int(1)
  expect inverse.numerators[0][0] == Integer.from_int(large).pow(2)
}

test "a row that sits out some pivots still gets the common denominator" {
  inverse = invert_in_order(integers_of([[2, 0, -1], [0, 3, 0], [-1, 0, 5]]))
  expect inverse.numerators == integers_of([[15, 0, 3], [0, 9, 0], [3, 0, 6]])
  expect inverse.denominator == Integer.from_int(27)
}

test "a factor that the whole inverse shares is canceled" {
  inverse = invert(integers_of([[6, 0, 0], [0, 6, 0], [0, 0, 4]]))
  expect inverse.numerators == integers_of([[2, 0, 0], [0, 2, 0], [0, 0, 3]])
  expect inverse.denominator == Integer.from_int(12)
}

test "a factor that isn't shared is rejected" {
  expect divided_by(fractions_of([[6, 10]], 15), Integer.from_int(each(0, 2, 3, 5))) is none
}
