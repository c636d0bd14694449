// Writes exact numbers in C, which works them out as doubles.
import big { Integer }
import ./fraction { Fraction }

// A weight's numerator or denominator is too large for a double.
pub data BeyondDouble {}

fn literal(number: Integer) -> Text {
  if number.to_float() is none { fail BeyondDouble {} }
  "{number}.0"
}

pub fn fraction_literal(value: Fraction) -> Text {
  if value.is_whole() { return literal(value.numerator) }
  "{literal(value.numerator)}/{literal(value.denominator)}"
}
