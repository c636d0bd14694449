// The functions that the statements call to work out powers. C warns of one that's never called, so
// each is only defined if it is.
import ./c_names { Helper, Names }

pub type Helpers { names: read Names, called: Set<Helper> = Set() }

pub fn Helpers.new(names: Names) -> Helpers { Helpers { names } }

pub fn Helpers.call(edit self, helper: Helper, arguments: Str) -> Text {
  @called.add(helper)
  "{@names.of(:helper(helper))}({arguments})"
}

// The C for those that have been called.
pub fn Helpers.definitions(self) -> Text {
  var code = ""
  for helper in Helper.all.filter(it => @called.has(it)) {
    name = @names.of(:helper(helper))
    code += match helper {
      :power => power_definition(name)
      :scaled_product => scaled_product_definition(name)
    }
  }

  code
}

fn power_definition(name: Str) -> Text {
  """

    static double {name}(double base, long exponent) \{
      double product = 1.0;
      for (; exponent > 1; exponent /= 2) \{
        if (exponent % 2 == 1) product *= base;
        base *= base;
      }
      return product * base;
    }

    """
}

// The loops that rescale are bounded, so that they end for 0 and for infinity. `rescaled` is only
// called from here, where no name of the user's is in scope, so `Names` needn't keep the two apart.
fn scaled_product_definition(name: Str) -> Text {
  """

    // Brings x to between 2^-256 and 2^256, and counts in *scale the factors of 2^256 taken out.
    static double rescaled(double x, double *scale) \{
      for (int i = 0; i < 4 && (x > 0x1p256 || x < -0x1p256); i++, *scale += 1) x *= 0x1p-256;
      for (int i = 0; i < 4 && x < 0x1p-256 && x > -0x1p-256; i++, *scale -= 1) x *= 0x1p256;
      return x;
    }

    // Multiplies the powers. No step overflows or underflows unless the result does.
    static double {name}(int count, const double bases[], const long exponents[]) \{
      double product = 1.0, scale = 0.0;
      long bit = 1;
      for (int i = 0; i < count; i++)
        while (exponents[i] / bit / 2 != 0) bit *= 2;
      for (; bit > 0; bit /= 2) \{
        scale *= 2;
        product = rescaled(product * product, &scale);
        for (int i = 0; i < count; i++) \{
          long sign = exponents[i] / bit % 2;
          if (sign == 0) continue;
          double base_scale = 0.0, base = rescaled(bases[i], &base_scale);
          scale += sign * base_scale;
          product = rescaled(sign > 0 ? product * base : product / base, &scale);
        }
      }
      for (int i = 0; i < 6 && i < scale; i++) product *= 0x1p256;
      for (int i = 0; i < 6 && i < -scale; i++) product *= 0x1p-256;
      return product;
    }

    """
}
