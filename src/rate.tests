test "a rate reads back from JSON with the places that it had" (units: Int) {
  for rate in [Rate.six_places(SixPlaces.units(units)), :twelve_places(TwelvePlaces.units(units))] {
    expect json.encode(rate) == "{rate}" and json.decode<Rate>(json.encode(rate)) == rate
  }
}

test "a rate keeps its trailing zeros" {
  expect json.decode<Rate>("0.010000") == :six_places(0.01)
  expect json.decode<Rate>("0.010000000000") == :twelve_places(0.01)
  expect json.decode<Rate>("0.000000000000") == :twelve_places(0)
}

test "a rate can be read after another program has rewritten it, but is never rounded" {
  expect json.decode<Rate>(each("75", "7.5e1", `"75.0"`)) == :six_places(75)
  expect json.decode<Rate>(each("1.375e-6", `"0.000001375"`)) == :twelve_places(0.000001375)
  expect json.try_decode<Rate>(each("0.0000000000001", "1e13", "null", `"free"`)) is none
}
