// Writes names, fractions and derivatives as LaTeX mathematics.
import ./fraction { Fraction }
import ./layout { joined_terms }
import ./linear { Base, Factor }
import ./whole_sums { WholeSums }

const greek = """
  alpha beta gamma delta epsilon zeta eta theta iota kappa lambda mu nu xi pi rho sigma tau upsilon
  phi chi psi omega varepsilon vartheta varphi varrho
  Gamma Delta Theta Lambda Xi Pi Sigma Upsilon Phi Psi Omega
  """

fn word(text: Str, font: Str) -> Text {
  if greek.words().has(text) { return "\\{text}" }
  if text.strip_prefix("d") is some(letter) and greek.words().has(letter) { return "d\\{letter}" }
  if text.size == 1 and text != "_" { text } else { "\\{font}\{{text.replace("_", "\\_")}}" }
}

// Greek letters are set as such, even after a d, and what follows an underscore is a subscript.
pub fn symbol(name: Str) -> Text {
  (base, rest) = name.cut('_')
  if rest is some(subscript) and not subscript.is_empty() {
    return "{word(base, "mathit")}_\{{word(subscript, "mathrm")}}"
  }

  word(name, "mathit")
}

pub fn raised(base: Str, exponent: Int) -> Text {
  if exponent == 1 { base } else { "{base}^\{{exponent}}" }
}

pub fn over(above: Str, below: Str) -> Text { "\\frac\{{above}}\{{below}}" }

fn side_by_side(parts: [Text]) -> Text {
  if parts.is_empty() { "1" } else { parts.join("\\,") }
}

fn base_text(sums: WholeSums, base: Base) -> Text {
  match base {
    :parameter(name) => symbol(name)
    :sum(position) => {
      inside =
        joined_terms(sums.inside(position), (number, factor) => product(sums, number, factor, []))

      // A fraction needs tall parentheses, but TeX can only break a line between plain ones.
      if inside.contains("\\frac") { "\\left({inside}\\right)" } else { "({inside})" }
    }
  }
}

// A positive weight, times whatever else there is.
pub fn weighted(weight: Fraction, rest: [Text]) -> Text {
  var parts = List<Text>()
  if not weight.is_whole() {
    parts.push(over("{weight.numerator}", "{weight.denominator}"))
  } else if not weight.is_one() {
    parts.push("{weight}")
  }

  side_by_side(parts + rest)
}

// A positive weight, times a factor, times whatever else there is.
pub fn product(sums: WholeSums, weight: Fraction, factor: Factor, rest: [Text]) -> Text {
  var above = List<Text>(), below = List<Text>()
  for power in factor.powers {
    part = raised(base_text(sums, power.base), power.exponent.abs())
    if power.exponent > 0 { above.push(part) } else { below.push(part) }
  }

  if not below.is_empty() { above = [over(side_by_side(above), side_by_side(below))] }
  weighted(weight, above + rest)
}

// A partial derivative, with its order along each named axis.
pub fn derivative(field: Str, orders: [(Text, Int)]) -> Text {
  total = orders.sum(((_, order)) => order)
  if total == 0 { return symbol(field) }
  below = orders
    .filter(((_, order)) => order > 0)
    .map(((axis, order)) => "\\partial {raised(symbol(axis), order)}")
  over("{raised("\\partial", total)} {symbol(field)}", side_by_side(below))
}
