import ./samples { mutual_pair }

// Whether the fractions equal these numerators over this denominator.
fn are_equal(shares: Fractions, numerators: [List<Int>], denominator: Int) -> Bool {
  shares.numerators.map(row => row.map(share => share.mul_int(denominator)))
    == numerators.map(row => row.map(numerator => shares.denominator.mul_int(numerator)))
}

// By hand, U0 gets (0.3 + 0.2 × 0.8) / (1 - 0.2 × 0.1) of S0's cost.
test "a mutual pair's shares are exact fractions" {
  expect are_equal(unit_shares(Services.of_company(mutual_pair())), [[46, 52], [83, 15]], 98)
}

// Passing costs back and forth until they settle would never finish here.
test "a pair that's very nearly closed is solved exactly" {
  large = 1_000_000_000_000_000_000
  providers: List<Service> = [
    Service { to_support: [0, large], to_units: [1, 0] },
    Service { to_support: [large, 0], to_units: [0, 1] },
  ]
  shares = unit_shares(Services { providers, unit_count: 2 })
  expect are_equal(shares, [[large + 1, large], [large, large + 1]], 2 * large + 1)
}

test "weights may add up to more than an Int holds" {
  service = Service { to_support: [0], to_units: List.filled(3, Int.max_value()) }
  expect are_equal(unit_shares(Services { providers: [service], unit_count: 3 }), [[1, 1, 1]], 3)
}

// By hand, S0's full cost is (49 + 0.1 × 98) / (1 - 0.2 × 0.1), which is 60, and S1's is 110.
test "a mutual pair charges out its full costs" {
  charged = between_departments(Services.of_company(mutual_pair()), [49, 98])
  expect are_equal(charged, [[0, 12, 18, 30], [11, 0, 88, 11]], 1)
}

test "a credit can cancel what a department is charged" {
  charged = between_departments(Services.of_company(mutual_pair()), [5, -1])
  expect are_equal(charged, [[0, 10, 15, 25], [0, 0, 0, 0]], 10)
}
