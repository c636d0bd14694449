// Writes names, fractions and derivatives as LaTeX mathematics.
import ./fraction { Fraction }
import ./linear { Factor }

const greek = """
  alpha beta gamma delta epsilon zeta eta theta iota kappa lambda mu nu xi pi rho sigma tau upsilon
  phi chi psi omega varepsilon vartheta varphi varrho
  Gamma Delta Theta Lambda Xi Pi Sigma Upsilon Phi Psi Omega
  """

fn word(text: Str, font: Str) -> Text {
  if greek.words().has(text) { return "\\{text}" }
  if text.strip_prefix("d") is some(letter) and greek.words().has(letter) { return "d\\{letter}" }
  if text.size == 1 and text != "_" { text } else { "\\{font}\{{text.replace("_", "\\_")}}" }
}

// Greek letters are set as such, even after a d, and what follows an underscore is a subscript.
pub fn symbol(name: Str) -> Text {
  (base, rest) = name.cut('_')
  if rest is some(subscript) and not subscript.is_empty() {
    return "{word(base, "mathit")}_\{{word(subscript, "mathrm")}}"
  }

  word(name, "mathit")
}

pub fn raised(base: Str, exponent: Int) -> Text {
  if exponent == 1 { base } else { "{base}^\{{exponent}}" }
}

pub fn over(above: Str, below: Str) -> Text { "\\frac\{{above}}\{{below}}" }

fn side_by_side(parts: [Text]) -> Text {
  if parts.is_empty() { "1" } else { parts.join("\\,") }
}

// A positive weight, times a factor, times whatever else there is.
pub fn product(weight: Fraction, factor: Factor, rest: [Text]) -> Text {
  var parts = List<Text>(), above = List<Text>(), below = List<Text>()
  if not weight.is_whole() {
    parts.push(over("{weight.numerator}", "{weight.denominator}"))
  } else if not weight.is_one() {
    parts.push("{weight}")
  }

  for power in factor.powers {
    part = raised(symbol(power.name), power.exponent.abs())
    if power.exponent > 0 { above.push(part) } else { below.push(part) }
  }

  if below.is_empty() {
    parts.append(above)
  } else {
    parts.push(over(side_by_side(above), side_by_side(below)))
  }

  side_by_side(parts + rest)
}

// A partial derivative, with its order along each named axis.
pub fn derivative(field: Str, orders: [(Text, Int)]) -> Text {
  total = orders.sum(((_, order)) => order)
  if total == 0 { return symbol(field) }
  below = orders
    .filter(((_, order)) => order > 0)
    .map(((axis, order)) => "\\partial {raised(symbol(axis), order)}")
  over("{raised("\\partial", total)} {symbol(field)}", side_by_side(below))
}
