// Exact fractions of any size.
import big { Integer, Nat, power }

// It's kept in lowest terms, so `==` compares values.
pub type Fraction { pub readonly numerator: Integer, pub readonly denominator: Integer }
  claim @denominator.value() > 0

// A fraction as claims reckon with it: by the school rules, and never reduced.
pub spec data Ratio { above: Int, below: Int }

pub spec fn Ratio.plus(self, other: Ratio) -> Ratio {
  Ratio { above: @above * other.below + other.above * @below, below: @below * other.below }
}

pub spec fn Ratio.times(self, other: Ratio) -> Ratio {
  Ratio { above: @above * other.above, below: @below * other.below }
}

pub spec fn Ratio.negated(self) -> Ratio { Ratio { above: -@above, below: @below } }

pub spec fn Ratio.equals(self, other: Ratio) -> Bool {
  @below > 0 and other.below > 0 and @above * other.below == other.above * @below
}

pub spec fn Fraction.ratio(self) -> Ratio {
  Ratio { above: @numerator.value(), below: @denominator.value() }
}

pub spec fn Fraction.equals(self, ratio: Ratio) -> Bool {
  ratio.below > 0 and @is_ratio(ratio.above, ratio.below)
}

// Whether the fraction's value is `above` / `below`.
pub spec fn Fraction.is_ratio(self, above: Int, below: Int) -> Bool {
  @numerator.value() * below == above * @denominator.value()
}

pub spec fn Fraction.is_within_digits(self, digits: Size) -> Bool {
  -power(10, digits) < @numerator.value() < power(10, digits)
    and @denominator.value() < power(10, digits)
}

fn divide_exactly(dividend: Integer, divisor: Integer) -> Integer {
  claim result.value() * divisor.value() == dividend.value() and divisor.value() != 0

  division = dividend.div_rem_truncated(divisor) else panic("a common divisor is never zero")
  if not division.remainder.is_zero() { panic("a common divisor leaves no remainder") }
  division.quotient
}

pub fn Fraction.new(above: Integer, below: Integer) -> Fraction {
  require not below.is_zero()
  claim result.is_ratio(above.value(), below.value())

  common = Integer.from_sign_and_magnitude(below.negative, above.magnitude.gcd(below.magnitude))
  Fraction { numerator: divide_exactly(above, common), denominator: divide_exactly(below, common) }
}

pub fn Fraction.whole(number: Int) -> Fraction {
  claim result.is_ratio(number, 1)

  Fraction { numerator: Integer.from_int(number), denominator: Integer.from_int(1) }
}

pub fn Fraction.is_zero(self) -> Bool {
  claim result == @is_ratio(0, 1)

  @numerator.is_zero()
}

pub fn Fraction.is_negative(self) -> Bool {
  claim result == (@numerator.value() < 0)

  @numerator.sign() < 0
}

// The writers leave out the denominator if this is true.
pub fn Fraction.is_whole(self) -> Bool {
  claim result == (@denominator.value() == 1)

  @denominator.to_int() == 1
}

// The writers leave out the whole weight if this is true.
pub fn Fraction.is_one(self) -> Bool {
  claim if result { @is_ratio(1, 1) }

  @numerator == @denominator
}

proof fn three_bits_fit_a_digit(bits: Int, digits: Int) {
  require 0 <= digits, bits <= 3 * digits
  claim power(2, bits) <= power(10, digits)

  if digits > 0 {
    three_bits_fit_a_digit(bits - 3, digits - 1)

    // Three more bits multiply by 8, and one more digit by 10.
    prove power(2, bits) <= 8 * power(2, bits - 3) by { unfold power(2, bits) 4 }
  }
}

fn fits_digits(number: Nat, digits: Size) -> Bool {
  claim result == (number.value() < power(10, digits))

  // Most numbers are far smaller than the power of 10, which takes a while to work out.
  bits = number.bit_length()
  if bits <= 3 * digits {
    proof three_bits_fit_a_digit(bits, digits)
    return true
  }

  number.compare(Nat.from_u64(10).pow(digits)) < 0
}

pub fn Fraction.fits_digits(self, digits: Size) -> Bool {
  claim result == @is_within_digits(digits)

  fits_digits(@numerator.magnitude, digits) and fits_digits(@denominator.magnitude, digits)
}

pub fn Fraction.negated(self) -> Fraction {
  claim result.equals(@ratio().negated())
  claim result.numerator.value() == -@numerator.value() and result.denominator == @denominator

  Fraction { numerator: @numerator.neg(), denominator: @denominator }
}

pub fn Fraction.abs(self) -> Fraction {
  claim result.is_ratio(max(@numerator.value(), -@numerator.value()), @denominator.value())

  Fraction { numerator: @numerator.abs(), denominator: @denominator }
}

pub fn Fraction.plus(self, other: Fraction) -> Fraction {
  claim result.equals(@ratio().plus(other.ratio()))

  // So sums can be chained, although each one is reduced.
  claim every mine: Ratio {
    if @equals(mine) { result.equals(mine.plus(other.ratio())) }
  }

  Fraction(
    @numerator.mul(other.denominator).add(other.numerator.mul(@denominator)),
    @denominator.mul(other.denominator),
  )
}

pub fn Fraction.times(self, other: Fraction) -> Fraction {
  claim result.equals(@ratio().times(other.ratio()))
  claim every mine: Ratio {
    if @equals(mine) { result.equals(mine.times(other.ratio())) }
  }

  Fraction(@numerator.mul(other.numerator), @denominator.mul(other.denominator))
}

// Returns none for zero.
pub fn Fraction.inverse(self) -> Fraction? {
  claim (result is none) == (@numerator.value() == 0)
  claim if result is some(inverse) { inverse.is_ratio(@denominator.value(), @numerator.value()) }

  if @is_zero() { return none }
  Fraction(@denominator, @numerator)
}

Fraction is Shown {
  fn text(self) -> Text {
    if @is_whole() { "{@numerator}" } else { "{@numerator}/{@denominator}" }
  }
}
