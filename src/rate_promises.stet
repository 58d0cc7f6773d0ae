// What a rate has to be, as the claims see it. None of this runs.
part of rate

// Whether this is the nearest rate to `full_cost / whole` cents, over a quantity in millionths. It
// has twelve places just if that's below 0.01 and isn't 0. With no quantity, the rate is 0.
pub spec fn is_rate(shown: Rate, full_cost: Int, whole: Int, quantity: Int) -> Bool {
  if quantity == 0 { return shown == :six_places(0) }

  divisor = whole * quantity
  is_small = 0 < magnitude(full_cost) * 1_000_000 < divisor
  match shown {
    :six_places(number) =>
      not is_small and is_nearest(number.units, full_cost * 10_000_000_000, divisor)
    :twelve_places(number) =>
      is_small and is_nearest(number.units, full_cost * 10_000_000_000_000_000, divisor)
  }
}

// A half goes away from zero.
spec fn is_nearest(rounded: Int, dividend: Int, divisor: Int) -> Bool {
  excess = 2 * (rounded * divisor - dividend)
  if dividend < 0 { -divisor <= excess < divisor } else { -divisor < excess <= divisor }
}

// Whether someone can check a charge by this rate: it's within one part in 20,000 of the exact one,
// or else within half a trillionth.
pub spec fn is_fit_to_check_by(shown: Rate, full_cost: Int, whole: Int, quantity: Int) -> Bool {
  trillionths = match shown {
    :six_places(number) => number.units * 1_000_000
    :twelve_places(number) => number.units
  }

  exact = full_cost * 10_000_000_000_000_000
  error = magnitude(trillionths * (whole * quantity) - exact)
  quantity == 0 or 20_000 * error <= magnitude(exact) or 2 * error <= whole * quantity
}

// Whether the exact rate is at least half a millionth past the limit.
pub spec fn is_rate_too_large(full_cost: Int, whole: Int, quantity: Int) -> Bool {
  quantity > 0
    and 2 * magnitude(full_cost) * 10_000_000_000 >= (2 * Int.max_value() + 1) * (whole * quantity)
}
