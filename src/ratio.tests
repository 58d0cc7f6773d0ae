// Exact fractions, for the models. The library has no use for these.
import big { Integer }

// It's always in lowest terms, and `bottom` is positive.
pub data Ratio { top: Integer, bottom: Integer }

pub fn ratio(top: Int, bottom: Int = 1) -> Ratio {
  reduced(Integer.from_int(top), Integer.from_int(bottom))
}

fn reduced(top: Integer, bottom: Integer) -> Ratio {
  common = Integer.from_sign_and_magnitude(bottom.negative, top.magnitude.gcd(bottom.magnitude))
  Ratio { top: quotient(top, common), bottom: quotient(bottom, common) }
}

fn quotient(dividend: Integer, divisor: Integer) -> Integer {
  (dividend.div_rem_floor(divisor) else panic("the model divided by 0")).quotient
}

pub fn Ratio.plus(self, other: Ratio) -> Ratio {
  reduced(@top.mul(other.bottom).add(other.top.mul(@bottom)), @bottom.mul(other.bottom))
}

pub fn Ratio.negated(self) -> Ratio { Ratio { ..self, top: @top.neg() } }
pub fn Ratio.minus(self, other: Ratio) -> Ratio { @plus(other.negated()) }

pub fn Ratio.times(self, other: Ratio) -> Ratio {
  reduced(@top.mul(other.top), @bottom.mul(other.bottom))
}

pub fn Ratio.over(self, other: Ratio) -> Ratio {
  reduced(@top.mul(other.bottom), @bottom.mul(other.top))
}

pub fn Ratio.is_zero(self) -> Bool { @top.is_zero() }

pub fn Ratio.floor(self) -> Int {
  quotient(@top, @bottom).to_int() else panic("it's too large")
}

pub fn Ratio.fraction(self) -> Ratio { @minus(ratio(@floor())) }
pub fn Ratio.exceeds(self, other: Ratio) -> Bool { @minus(other).top.sign() > 0 }

// Whether it's less than 1 away from a whole number.
pub fn Ratio.is_near(self, whole: Int) -> Bool {
  @bottom.mul_int(whole).sub(@top).abs().compare(@bottom) < 0
}

pub fn total_of(ratios: [Ratio]) -> Ratio {
  var total = ratio(0)
  for each_ratio in ratios { total = total.plus(each_ratio) }
  total
}
