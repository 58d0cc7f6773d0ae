import ./company { Money }
import ./samples { company_of, mutual_pair }

test "the difference is simultaneous minus step-down, for each unit and each origin" {
  compared = compare(mutual_pair())
  expect compared.step_down == allocate(mutual_pair(), :step_down)
  expect compared.simultaneous == allocate(mutual_pair(), :simultaneous)
  expect compared.difference.units.map(unit => unit.total) == [-9_900.23, 9_900.23]
  expect compared.difference.units[0] == UnitCost {
    name: "U0",
    direct_cost: 0,
    shares: [Share { origin: "S0", amount: -5_034.02 }, Share { origin: "S1", amount: -4_866.21 }],
    total: -9_900.23,
  }
}

test "if no service runs backward, the methods agree to the cent" (
  first: i32,
  second: i32,
  use: [u8; 5],
) {
  given = company_of(
    [
      (Money.units(first), [0, use[0], 1, use[1], use[2]]),
      (Money.units(second), [0, 0, use[3], 1, use[4]]),
    ],
    [0, 0, 0],
  )
  compared = compare(given)
  expect compared.step_down == compared.simultaneous
}

test "the largest cost and credit can change places" {
  half = Money.units(Int.max_value() / 2)
  many = 1_000_000_000_000
  given = company_of(
    [
      (0, [0, 0, 0, 0, 1, 0]),
      (0, [0, 0, 0, 0, 0, 1]),
      (half, [many, 0, 0, 0, 0, 1]),
      (-half, [0, many, 0, 0, 1, 0]),
    ],
    [0, 0],
  )
  expect compare(given).difference.units[0].total == 92_233_720_368_455_524.34
}

test "a comparison needs both methods to succeed" {
  given = company_of([(1, [0, 0, 1]), (2, [1, 0, 0])], [0])
  expect compare(given) fails RoutingError(:serves_only_cleared("S1"))
}
