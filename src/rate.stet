// An amount of money for each unit of a measure. No one Decimal holds both the largest rates and
// the places that the smallest need.
part rate_promises, proofs/rate

import big { Integer }
import json { RawJson }
import ./company { Quantity, magnitude }
import ./integers { within_limit }

pub type SixPlaces = Decimal(6)
pub type TwelvePlaces = Decimal(12)

pub type Rate = six_places(SixPlaces) | twelve_places(TwelvePlaces)

// Divides a full cost of `numerator / denominator` cents by a quantity. The rate has twelve places
// if it isn't zero and is below 0.01, ignoring its sign. Returns none if it's too large.
pub fn rate_of(numerator: Integer, denominator: Integer, quantity: Quantity) -> Rate? {
  proved require denominator.value() > 0, quantity >= 0
  claim if result is some(rate) {
    is_rate(rate, numerator.value(), denominator.value(), quantity.units)
  } else {
    is_rate_too_large(numerator.value(), denominator.value(), quantity.units)
  }

  // Only a dormant department has no quantity.
  if quantity == 0 { return :six_places(0) }

  // A cent is 10,000 of a rate's millionths, and the quantity is in millionths too.
  scaled = numerator.mul_int(10_000 * 1_000_000)
  divisor = denominator.mul_int(quantity.units)
  is_below_a_cent = scaled.abs().compare(divisor.mul_int(10_000)) < 0
  if is_below_a_cent and not scaled.is_zero() {
    trillionths = scaled.mul_int(1_000_000).div_rounded(divisor, :half_up) else never

    // It's ten billion trillionths at most, so it always fits.
    return :twelve_places(TwelvePlaces.units(trillionths.to_int() else never))
  }

  millionths = scaled.div_rounded(divisor, :half_up) else never
  proof large_rates_round_from_large(
    millionths.value(),
    numerator.value(),
    denominator.value(),
    quantity.units,
  )
  :six_places(SixPlaces.units(try within_limit(millionths)))
}

pub Rate is Shown {
  fn text(self) -> Text {
    match self {
      :six_places(number) => number.text()
      :twelve_places(number) => number.text()
    }
  }
}

// In JSON it's a plain number, with all its places.
pub Rate is StandIn {
  rejection = "must be a rate, with up to twelve digits after the point"

  fn stand_in(self) -> RawJson {
    match self {
      :six_places(number) => json.encode_raw(number)
      :twelve_places(number) => json.encode_raw(number)
    }
  }

  fn from_stand_in(take written: RawJson) -> Rate? {
    six = json.try_decode<SixPlaces>(written.text())
    twelve = json.try_decode<TwelvePlaces>(written.text())

    // Six places can hold 0.005000000000, but it has to read back as it was written.
    if twelve is some(number) and (six is none or number.text() == written.text()) {
      return :twelve_places(number)
    }

    :six_places(try six)
  }
}
