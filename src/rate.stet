// An amount of money for each unit of a measure. No one Decimal holds both the largest rates and
// the places that the smallest need.
import json { Json, RawJson }

pub type SixPlaces = Decimal(6)
pub type TwelvePlaces = Decimal(12)

// It has twelve places if the exact rate isn't zero and is below 0.01, ignoring its sign.
pub type Rate = six_places(SixPlaces) | twelve_places(TwelvePlaces)

pub Rate is Shown {
  fn text(self) -> Text {
    match self {
      :six_places(number) => number.text()
      :twelve_places(number) => number.text()
    }
  }
}

// In JSON it's a plain number, with all its places.
pub Rate is StandIn {
  rejection = "must be a rate, with up to twelve digits after the point"

  fn stand_in(self) -> RawJson {
    match self {
      :six_places(number) => json.encode_raw(number)
      :twelve_places(number) => json.encode_raw(number)
    }
  }

  fn from_stand_in(take written: RawJson) -> Rate? {
    six = json.try_decode<SixPlaces>(written.text())
    twelve = json.try_decode<TwelvePlaces>(written.text())

    // Six places can hold 0.005000000000, but it has to read back as it was written.
    if twelve is some(number) and (six is none or number.text() == written.text()) {
      return :twelve_places(number)
    }

    :six_places(try six)
  }
}
