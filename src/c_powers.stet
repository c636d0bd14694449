// Chooses how the statements work out a product of powers. In doubles, n^16 / n_G^16 can overflow
// where (n/n_G)^16 is close to 1.
import ./fraction { Fraction }
import ./linear { Factor, Power }
import ./whole_sums { WholeSums }

// `apart` raises each base by itself. `paired` multiplies or divides two bases before it raises
// them. `scaled` is right for any bases, exponents and weight, but is slower.
pub type Method = apart | paired(Power, Power) | scaled

// Up to this exponent, a parameter is multiplied by itself.
pub const longest_product = 3

pub const power_function = """

  static double power(double base, long exponent) \{
    double product = 1.0;
    for (; exponent > 1; exponent /= 2) \{
      if (exponent % 2 == 1) product *= base;
      base *= base;
    }
    return product * base;
  }

  """

// The loops that rescale are bounded, so that they end for 0 and for infinity.
pub fn scaled_function(name: Str) -> Text {
  """

    // Brings x to between 2^-256 and 2^256, and counts in *scale the factors of 2^256 taken out.
    static double rescaled(double x, double *scale) \{
      for (int i = 0; i < 4 && (x > 0x1p256 || x < -0x1p256); i++, *scale += 1) x *= 0x1p-256;
      for (int i = 0; i < 4 && x < 0x1p-256 && x > -0x1p-256; i++, *scale -= 1) x *= 0x1p256;
      return x;
    }

    // Multiplies the powers. No step overflows or underflows unless the result does.
    static double {name}(int count, const double bases[], const long exponents[]) \{
      double product = 1.0, scale = 0.0;
      long bit = 1;
      for (int i = 0; i < count; i++)
        while (exponents[i] / bit / 2 != 0) bit *= 2;
      for (; bit > 0; bit /= 2) \{
        scale *= 2;
        product = rescaled(product * product, &scale);
        for (int i = 0; i < count; i++) \{
          long sign = exponents[i] / bit % 2;
          if (sign == 0) continue;
          double base_scale = 0.0, base = rescaled(bases[i], &base_scale);
          scale += sign * base_scale;
          product = rescaled(sign > 0 ? product * base : product / base, &scale);
        }
      }
      for (int i = 0; i < 6 && i < scale; i++) product *= 0x1p256;
      for (int i = 0; i < 6 && i < -scale; i++) product *= 0x1p-256;
      return product;
    }

    """
}

// A weight beyond about 1e30 or 1e-30 may be what brings a power back to size, as in (n/1e19)^16.
fn is_extreme(weight: Fraction) -> Bool {
  (weight.numerator.magnitude.bit_length() - weight.denominator.magnitude.bit_length()).abs() > 100
}

// `sums` is that of the factor's statement.
pub fn method_for(sums: WholeSums, weight: Fraction, factor: Factor) -> Method {
  // Several high powers make one of a product or a ratio too, however they were written.
  has_several = factor.powers.count(power => power.exponent.abs() > longest_product) > 1
  raised = factor.powers.filter(power => {
    sums.spelling.raised.has(power.base) or has_several and power.exponent.abs() > longest_product
  })

  if raised.is_empty() { return :apart }
  if is_extreme(weight) { return :scaled }
  match raised {
    [_] => :apart
    [first, second] if first.exponent.abs() == second.exponent.abs() => {
      if first.exponent.abs() == 1 { :apart } else { :paired(first, second) }
    }
    else => :scaled
  }
}

// Whether the weight can't wait until the factor has been worked out.
pub fn needs_weight(sums: WholeSums, weight: Fraction, factor: Factor) -> Bool {
  is_extreme(weight) and method_for(sums, weight, factor) is :scaled
}
