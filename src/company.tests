import ./samples { company_of, mutual_pair }

test "sound figures pass, even with a measure that nothing is allocated by" {
  var given = mutual_pair()
  given.measures["headcount"] = Map.of_pairs([("U0", Quantity(12))])
  given.validate()
}

test "there has to be a business unit" {
  expect company_of([], []).validate() fails :no_business_units
}

test "a name can't be blank" {
  var given = mutual_pair()
  given.support[0].name = each("", " \t")
  expect given.validate() fails :blank_name
}

test "two departments can't share a name, whatever its case" {
  var given = mutual_pair()
  given.business_units[1].name = each("U0", "S1", " s1 ")
  expect given.validate() fails :duplicate_name(_)
}

test "a misspelled measure is refused" {
  var given = mutual_pair()
  given.support[1].allocate_by = "M1"
  expect given.validate() fails :unknown_measure("S1", "M1")
}

test "a misspelled department is refused" {
  var given = mutual_pair()
  given.measures["m0"] = Map.of_pairs([("u0", Quantity(1))])
  expect given.validate() fails :unknown_department("m0", "u0")
}

test "a quantity can't be negative" {
  expect company_of([(1, [0, 2, -1])], [0, 0]).validate() fails :negative_quantity("m0", "U1")
}

test "the costs have to fit, and credits don't make room" {
  largest = Money.units(Int.max_value())
  company_of([], [largest - 0.01, 0.01]).validate()
  expect company_of([], [largest, 0.01]).validate() fails :costs_too_large
  expect company_of([(-0.01, [0, 1])], [largest]).validate() fails :costs_too_large
  expect company_of([], [Money.units(Int.min_value())]).validate() fails :costs_too_large
}
