// Exact fractions of any size.
import big { Integer }

// It's kept in lowest terms, so `==` compares values.
pub type Fraction { pub readonly numerator: Integer, pub readonly denominator: Integer }
  claim @denominator.value() > 0

// Whether the fraction's value is `above` / `below`.
pub spec fn Fraction.is_ratio(self, above: Int, below: Int) -> Bool {
  @numerator.value() * below == above * @denominator.value()
}

fn divide_exactly(dividend: Integer, divisor: Integer) -> Integer {
  claim result.value() * divisor.value() == dividend.value() and divisor.value() != 0

  division = dividend.div_rem_truncated(divisor) else panic("a common divisor is never zero")
  if not division.remainder.is_zero() { panic("a common divisor leaves no remainder") }
  division.quotient
}

pub fn Fraction.new(above: Integer, below: Integer) -> Fraction {
  require not below.is_zero()
  claim result.is_ratio(above.value(), below.value())

  common = Integer.from_sign_and_magnitude(below.negative, above.magnitude.gcd(below.magnitude))
  Fraction { numerator: divide_exactly(above, common), denominator: divide_exactly(below, common) }
}

pub fn Fraction.whole(number: Int) -> Fraction {
  claim result.is_ratio(number, 1)

  Fraction { numerator: Integer.from_int(number), denominator: Integer.from_int(1) }
}

pub fn Fraction.is_zero(self) -> Bool { @numerator.is_zero() }

pub fn Fraction.is_negative(self) -> Bool { @numerator.negative }

pub fn Fraction.is_whole(self) -> Bool { @denominator.to_int() == 1 }

pub fn Fraction.is_one(self) -> Bool { @numerator == @denominator }

pub fn Fraction.negated(self) -> Fraction {
  Fraction { numerator: @numerator.neg(), denominator: @denominator }
}

pub fn Fraction.abs(self) -> Fraction {
  Fraction { numerator: @numerator.abs(), denominator: @denominator }
}

pub fn Fraction.plus(self, other: Fraction) -> Fraction {
  Fraction(
    @numerator.mul(other.denominator).add(other.numerator.mul(@denominator)),
    @denominator.mul(other.denominator),
  )
}

pub fn Fraction.times(self, other: Fraction) -> Fraction {
  Fraction(@numerator.mul(other.numerator), @denominator.mul(other.denominator))
}

// Returns none for zero.
pub fn Fraction.inverse(self) -> Fraction? {
  claim (result is none) == (@numerator.value() == 0)

  if @is_zero() { return none }
  Fraction(@denominator, @numerator)
}

Fraction is Shown {
  fn text(self) -> Text {
    if @is_whole() { "{@numerator}" } else { "{@numerator}/{@denominator}" }
  }
}
