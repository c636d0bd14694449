// Chooses how the statements work out a product of powers. In doubles, n^16 / n_G^16 can overflow
// where (n/n_G)^16 is close to 1.
import ./fraction { Fraction }
import ./linear { Factor, Power }
import ./whole_sums { WholeSums }

// `apart` raises each base by itself. `paired` multiplies or divides two bases before it raises
// them. `scaled` is right for any bases, exponents and weight, but is slower.
pub type Method = apart | paired(Power, Power) | scaled

// Up to this exponent, a parameter is multiplied by itself.
pub const longest_product = 3

// A weight beyond about 1e30 or 1e-30 may be what brings a power back to size, as in (n/1e19)^16.
fn is_extreme(weight: Fraction) -> Bool {
  (weight.numerator.magnitude.bit_length() - weight.denominator.magnitude.bit_length()).abs() > 100
}

// `sums` is that of the factor's statement.
pub fn method_for(sums: WholeSums, weight: Fraction, factor: Factor) -> Method {
  // Several high powers make one of a product or a ratio too, however they were written.
  has_several = factor.powers.count(power => power.exponent.abs() > longest_product) > 1
  raised = factor.powers.filter(power => {
    sums.spelling.raised.has(power.base) or has_several and power.exponent.abs() > longest_product
  })

  if raised.is_empty() { return :apart }
  if is_extreme(weight) { return :scaled }
  match raised {
    [_] => :apart
    [first, second] if first.exponent.abs() == second.exponent.abs() => {
      if first.exponent.abs() == 1 { :apart } else { :paired(first, second) }
    }
    else => :scaled
  }
}

// Whether the weight can't wait until the factor has been worked out.
pub fn needs_weight(sums: WholeSums, weight: Fraction, factor: Factor) -> Bool {
  is_extreme(weight) and method_for(sums, weight, factor) is :scaled
}
