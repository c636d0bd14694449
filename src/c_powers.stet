// Writes a weight times a product of powers in C, and chooses how that's worked out. In doubles,
// n^16 / n_G^16 can overflow where (n/n_G)^16 is close to 1.
import ./c_helpers { Helpers }
import ./c_numbers { fraction_literal }
import ./fraction { Fraction }
import ./layout { joined_terms }
import ./linear { Base, Factor, Power }
import ./scheme { Formula, Group }
import ./whole_sums { WholeSums }

// `apart` raises each base by itself. `paired` multiplies or divides two bases before it raises
// them. `scaled` is right for any bases, exponents and weight, but is slower.
type Method = apart | paired(Power, Power) | scaled

// A power, with the C for its base.
data Part { power: Power, base: Text }

// Up to this exponent, a parameter is multiplied by itself.
const longest_product = 3

// A weight beyond about 1e30 or 1e-30 may be what brings a power back to size, as in (n/1e19)^16.
fn is_extreme(weight: Fraction) -> Bool {
  (weight.numerator.magnitude.bit_length() - weight.denominator.magnitude.bit_length()).abs() > 100
}

// `sums` is that of the factor's statement.
fn method_for(sums: WholeSums, weight: Fraction, factor: Factor) -> Method {
  // Several high powers make one of a product or a ratio too, however they were written.
  has_several = factor.powers.count(power => power.exponent.abs() > longest_product) > 1
  raised = factor.powers.filter(power => {
    sums.spelling.raised.has(power.base) or has_several and power.exponent.abs() > longest_product
  })

  if raised.is_empty() { return :apart }
  if is_extreme(weight) { return :scaled }
  match raised {
    [_] => :apart
    [first, second] if first.exponent.abs() == second.exponent.abs() => {
      if first.exponent.abs() == 1 { :apart } else { :paired(first, second) }
    }
    else => :scaled
  }
}

// Whether the weight can't wait until the factor has been worked out.
fn needs_weight(sums: WholeSums, weight: Fraction, factor: Factor) -> Bool {
  is_extreme(weight) and method_for(sums, weight, factor) is :scaled
}

// A factor is written beside each of its weights, and not before their brackets, if it needs them.
pub fn groups_to_write(formula: Formula) -> List<Group> {
  formula.groups.flat_map(group => {
    if group.entries.any(entry => needs_weight(formula.sums, entry.weight, group.factor)) {
      group.entries.map(entry => Group { factor: group.factor, entries: [entry] })
    } else {
      [group]
    }
  })
}

// A low power of a parameter is written as a product. A sum is only written, and worked out, once.
fn Part.multipliers(self, edit helpers: Helpers) -> List<Text> {
  times = @power.exponent.abs()
  is_long = times > if @power.base is :sum(_) { 1 } else { longest_product }
  if is_long { [helpers.call(:power, "{@base}, {times}")] } else { List.filled(times, @base) }
}

// The product or the ratio of two parts, raised to the size of their exponents.
fn paired(edit helpers: Helpers, first: Part, second: Part) -> Text {
  pair = if first.power.exponent == second.power.exponent {
    "{first.base} * {second.base}"
  } else if first.power.exponent > 0 {
    "{first.base} / {second.base}"
  } else {
    "{second.base} / {first.base}"
  }

  helpers.call(:power, "{pair}, {first.power.exponent.abs()}")
}

// `numbers` has the weight, unless it's 1.
fn scaled(edit helpers: Helpers, take numbers: List<Text>, parts: [Part]) -> Text {
  exponents = numbers.map(_ => Text("1")) + parts.map(part => "{part.power.exponent}")
  bases = numbers + parts.map(part => part.base)
  lists = "(double[])\{{bases.join(", ")}}, (long[])\{{exponents.join(", ")}}"
  helpers.call(:scaled_product, "{bases.size}, {lists}")
}

fn product(multipliers: [Text]) -> Text {
  if multipliers.is_empty() { "1.0" } else { multipliers.join(" * ") }
}

// A positive weight, times a factor, times whatever else there is, as in
// `2.0/3.0 * kappa / (dx * dx) * u[i_x + 1]`. `parameter` gives the C that reads one.
pub fn weighted(
  edit helpers: Helpers,
  sums: WholeSums,
  weight: Fraction,
  factor: Factor,
  take rest: Text?,
  parameter: fn(Str) -> Text,
) -> Text {
  var parts = factor.powers.map(power => Part {
    power,
    base: base_text(edit helpers, sums, power.base, parameter),
  })

  var above = List<Text>(), below = List<Text>()
  if not weight.is_one() { above.push(fraction_literal(weight)) }
  match method_for(sums, weight, factor) {
    :apart => {}
    :paired(first, second) => {
      [one, other] = parts.filter(it => it.power == first or it.power == second)
        else panic("a factor has each base once")
      edit side = if first.exponent > 0 or second.exponent > 0 { above } else { below }
      side.push(paired(edit helpers, one, other))
      parts.retain(it => it.power != first and it.power != second)
    }
    :scaled => {
      above = [scaled(edit helpers, above, parts)]
      parts.clear()
    }
  }

  for part in parts {
    edit side = if part.power.exponent > 0 { above } else { below }
    side.append(part.multipliers(edit helpers))
  }

  if not below.is_empty() {
    divisor = if below.size == 1 { below[0] } else { "({product(below)})" }
    above = ["{product(above)} / {divisor}"]
  }

  if take rest is some(last) { above.push(last) }
  product(above)
}

fn base_text(
  edit helpers: Helpers,
  sums: WholeSums,
  base: Base,
  parameter: fn(Str) -> Text,
) -> Text {
  match base {
    :parameter(name) => parameter(name)
    :sum(position) => {
      inside = joined_terms(sums.inside(position), (number, factor) => {
        weighted(edit helpers, sums, number, factor, none, parameter)
      })

      "({inside})"
    }
  }
}
