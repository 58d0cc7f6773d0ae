import ./rate { TwelvePlaces }
import ./samples { company_of, mutual_pair }

const most_money = Money.units(Int.max_value())
const most_quantity = Quantity.units(Int.max_value())

// S0 serves only U0.
fn single_user(direct_cost: Money, quantity: Quantity) -> Company {
  var given = company_of([(direct_cost, [0, 0])], [0])
  given.measures["m0"]["U0"] = quantity
  given
}

fn rate_for(direct_cost: Money, quantity: Quantity) -> Rate {
  schedule(single_user(direct_cost, quantity), :step_down).support[0].rate
}

// S0 gives `returned` parts in `returned + kept` of its service to S1, which gives it all back.
fn round_trip(cents: Int, returned: Int, kept: Int) -> Company {
  company_of([(Money.units(cents), [0, returned, kept]), (0, [1_000_000, 0, 0])], [0])
}

test "a mutual pair has full costs, rates and charges" {
  scheduled = schedule(mutual_pair(), :simultaneous)
  expect scheduled.support[1] == SupportAccount {
    name: "S1",
    direct_cost: 116_000,
    full_cost: 240_816.32,
    measure: "m1",
    quantity: 2000,
    rate: :six_places(120.408163),
    charges: [
      Charge { user: "S0", quantity: 200, amount: 24_081.63 },
      Charge { user: "U0", quantity: 1600, amount: 192_653.06 },
      Charge { user: "U1", quantity: 200, amount: 24_081.63 },
    ],
  }

  expect scheduled.units[0] == UnitAccount {
    name: "U0",
    direct_cost: 400_000,
    charged: 379_877.55,
    rounding: 0,
    total: 779_877.55,
  }
}

test "a department doesn't charge itself, one that uses none, or one that's cleared" {
  given = company_of([(0, [0, 1, 1, 1]), (0, [4, 8, 0, 2])], [0, 0])
  account = schedule(given, :simultaneous).support[1]
  expect account.charges.map(charge => charge.user) == ["S0", "U1"] and account.quantity == 6

  cleared = schedule(given, :step_down).support[1]
  expect cleared.charges.map(charge => charge.user) == ["U1"] and cleared.quantity == 2
}

test "a rate's halves go away from zero" {
  sign = each(1, -1)
  expect rate_for(Money(200.01) * sign, 20_000) == :six_places(SixPlaces(0.010001) * sign)
  expect rate_for(Money(200.01) * sign, 20_000.000001) == :six_places(SixPlaces(0.01) * sign)
  expect rate_for(Money.units(sign), 20_000_000_000) == :twelve_places(TwelvePlaces.units(sign))
  expect rate_for(Money.units(sign), 20_000_000_000.000001) == :twelve_places(0)
}

test "the exact rate decides the places, and not the rounded one" {
  sign = each(1, -1)
  cost = Money(1_000_000) * sign
  expect rate_for(cost, 100_000_000) == :six_places(SixPlaces(0.01) * sign)
  expect rate_for(cost, 100_000_000.000001) == :twelve_places(TwelvePlaces(0.01) * sign)
  expect rate_for(0, 100_000_000) == :six_places(0)
  expect rate_for(15_000, 40_000_000_000) == :twelve_places(0.000000375)
}

test "a rate comes from the exact full cost, and not the rounded one" {
  given = company_of([(0.01, [0, 1, 2]), (0, [0, 0, 1])], [0])
  expect schedule(given, :step_down).support[1].rate == :twelve_places(0.003333333333)
}

test "a rate is refused only past the limit for quantities" {
  sign = each(1, -1)
  expect rate_for(most_money * sign, 10_000) == :six_places(SixPlaces.units(sign * Int.max_value()))
  expect rate_for(most_money * sign, 9_999.999999) fails :rate_too_large("S0")
  expect rate_for(Money.units(sign << 62), 5_000) fails :rate_too_large("S0")
}

test "a summed quantity is refused only past its limit, and only what's charged for counts" {
  var given = company_of([(1, [0, 0, 1]), (1, [0, 0, 0])], [0])
  given.measures["m1"] =
    Map.of_pairs([("S0", Quantity.units(1)), ("S1", most_quantity), ("U0", most_quantity)])
  expect schedule(given, :step_down).support[1].quantity == most_quantity
  expect schedule(given, :simultaneous) fails :quantity_too_large("S1")
}

test "a full cost is refused only past the limit for money" {
  sign = each(1, -1)
  largest = schedule(round_trip(sign * Int.max_value() / 7, 600_000, 100_000), :simultaneous)
  expect largest.support[0].full_cost == most_money * sign
  expect schedule(round_trip(sign << 62, 100_000, 100_000), :simultaneous) fails :amount_too_large(
    "S0"
  )
}

test "a full cost that rounds down to the limit is allowed" {
  // Its exact value is a third of a cent more than that.
  cents = Int.of((i128(Int.max_value()) * 3 + 1) / 11) else panic("it's less than the limit")
  expect i128(cents) * 11 == i128(Int.max_value()) * 3 + 1
  expect schedule(round_trip(cents, 800_000, 300_000), :simultaneous).support[0].full_cost
    == most_money
}
