import random
import scan
import ./helpers { ratio }
import ./linear { Base }
import ./tables
import ./whole_sums { WholeSums }

fn parsed(text: Str) -> (Sum, WholeSums) {
  var scope = Scope {
    axes: ["x", "y", "x2"],
    fields: ["u", "T_e", "w"],
    parameters: Map.of(
      ["a", "d", "dx", "dw"],
      name => (Text(name), operands.plain(Sum.base(:parameter(name)))),
    ),
  }

  var input = scan.new(text)
  spelled = operands.total(read_sum(edit input, edit scope)).as_terms
  input.expect_end()
  (spelled.sum, WholeSums(spelled.spelling))
}

// The terms, or else the error's column and message.
fn read(text: Str) -> Text {
  (sum, sums) = parsed(text) catch e {
    return match e {
      scan.ParseError(error) => "{error.column}: {error.message}"
      TimeInSum(it) => "{it.start + 1}: a derivative in time"
      TooDeep(_) => "too deep"
    }
  }

  sum.terms
    .map((term, coefficient) => {
      of = if term.derivative is some(it) { " {it.field}{it.orders}" } else { "" }
      "{coefficient} {tables.product(sums, ratio(1, 1), term.factor)}{of}"
    })
    .join("; ")
}

test "numbers are exact" {
  expect read("0.1 + 0.2") == "3/10 1"
  expect read("2.5e-3") == "1/400 1"
  expect read("1.5E+2 / 7") == "150/7 1"
}

test "operators bind as they do on paper" {
  expect read("1 - 2 - 3 * 4 / 6 / 2") == "-2 1"
  expect read("-2^2") == "-4 1"
  expect read("(2 * a)^-2 * -3") == "-3/4 a^-2"
  expect read("a * (u - 2 * du/dx) / 4 + a * u") == "5/4 a u[0, 0, 0]; -1/2 a u[1, 0, 0]"
}

test "the ways to write a derivative" {
  expect read("d2T_e/dy2") == "1 1 T_e[0, 2, 0]"
  expect read("d^3 u / dy dx^2") == "1 1 u[2, 1, 0]"
  expect read("d2u/dxdy + d2u/dydx") == "2 1 u[1, 1, 0]"
  expect read("du/dx2") == "1 1 u[0, 0, 1]"
}

test "a parameter may look like part of a derivative" {
  expect read("d^2 * du/dx / dx") == "1 d^2*dx^-1 u[1, 0, 0]"
  expect read("dw/2") == "1/2 dw"
  expect read("dw/dx") == "1: dw is both a name and the start of a derivative of w: rename one"
}

test "a sum of parameters stays whole wherever it's multiplied, divided or raised" {
  expect read("(a - d) * 2") == "2 (a - d)" and read("(a - d) / 2") == "1/2 (a - d)"
  expect read("1 / (a - d)") == "1 (a - d)^-1" and read("(a - d)^32767") == "1 (a - d)^32767"
  expect read("1 * (a - d)") == "1 (a - d)" and read("(a - d)^1") == "1 (a - d)"
  expect read("(1 - 3/2 * a / (a + d)^2) * a") == "1 a*(1 - 3/2*a*(a + d)^-2)"
}

test "a sum that's only added gives its terms to the equation" {
  expect read("u - (a + d) + (a + 1)") == "1 1 u[0, 0, 0]; -1 d; 1 1"
}

test "a sum that holds a field is multiplied out, but not a sum of parameters inside it" {
  expect read("2 * (a + d + u)") == "2 a; 2 d; 2 1 u[0, 0, 0]"
  expect read("2 * (u - (a + d))") == "2 1 u[0, 0, 0]; -2 (a + d)"
  expect read("(a + d) * (u + 1)") == "1 (a + d) u[0, 0, 0]; 1 (a + d)"
  expect read("2 * (a + u + d - u)") == "2 (a + d)"
}

test "like terms combine inside a sum" {
  expect read("2 * (a + 1 + a + 2)") == "2 (2*a + 3)"
  expect read("2 * (a + d + a - d)") == "4 a" and read("2 * ((a + d) - a)") == "2 d"
  expect read("2 * ((a + d) - a + 1)") == "2 (d + 1)"
  expect read("2 * (1 + (2 + (a - d)))") == "2 (1 + (2 + (a - d)))"
  expect read("u * ((a + d) - (d + a))") == ""
  expect read(
    "u / {each("((a + d) - a - d)", "((a + d)^2 - (d + a)^2)", "(1 * (a + d) - (a + d))")}"
  ) == "3: this divides by zero"
}

test "sums with the same terms are the same factor" {
  expect read("(a + d) * u - (d + a) * u") == "" and read("-(a + d) * u + u * (d + a)") == ""
  expect read("(a + (d + 1)) * u - ((1 + a) + d) * u") == ""
  expect read("(1 + (a + d)^2) / ((d + a) * (a + d) + 1)") == "1 1"
  expect read("(a + 1) * (d + 1) + (1 + d) * (1 + a)") == "2 (a + 1)*(d + 1)"
  expect read("2 * (a + d) + 2 * (a - d)") == "2 (a + d); 2 (a - d)"
}

test "what isn't linear is refused" {
  expect read("u * du/dx") == "3: this isn't linear: it multiplies a field by a field"
  expect read("(1 + u)^2") == "8: this isn't linear: it multiplies a field by a field"
  expect read("a / u") == "3: this isn't linear: it divides by a field"
}

test "a mistake is reported where it is" {
  expect read("u + d2u/dx") == "5: this derivative has order 2 above the / and 1 below it"
  expect read("du/dy2") == "1: this derivative has order 1 above the / and 2 below it"
  expect read("du/dz") == "5: expected the name of an axis, or t"
  expect read("du/dt") == "1: a derivative in time"
  expect read("b") == "1: b isn't a declared field or parameter"
  expect read("dv/dx")
    == "1: dv isn't a declared field or parameter, or a derivative of a declared field"
  expect read("u / (a - a)") == "3: this divides by zero"
  expect read("a^0.5") == "3: expected a whole number as the exponent"
  expect read("1e999999999") == "3: this exponent is too large"
  expect read("u +") == "4: expected a number, a name or a derivative"
  expect read("(".repeat(2000)) == "too deep"
}

// Each of these works out to a number with `digits` digits above or below the line.
fn ways_to_reach(digits: Int) -> List<Text> {
  (zeros, rest) = ("0".repeat(digits - 1), digits - 1 - 90000)
  [
    "9".repeat(digits),
    "0.{zeros[1..]}1",
    "{"0".repeat(500000)}1{zeros}.{"0".repeat(500000)}",
    "1e30000^3 * 1e{rest}",
    "u / 1e-30000^-3 / 1e{rest}",
    "(a + 1e30000^3 * 1e{rest})^2",
    "{"9".repeat(digits - 1)} * a + a",
    "1/3{zeros[50000..]} - 1/{"7".repeat(50000)}",
    "(1e{(digits - 1) / 9} * a)^9 * 1e{(digits - 1) % 9}",
  ]
}

test "a number may have 100,000 digits and no more, however it comes about" {
  set_time_limit(120s)
  for text in ways_to_reach(100_000) { _ = parsed(text) }
  for text in ways_to_reach(100_001) {
    expect read(text).ends_with("this number is too large: it works out to over 100,000 digits")
  }
}

// An axis's name is one of these and an ending, so it begins like time or like a declared axis.
table Stem    | written: Str {
  time        | "t"
  axis        | "y"
  longer_axis | "x2"
}

table Ending | written: Str {
  letter     | "i"
  word       | "heta"
  subscript  | "_1"
  with_d     | "idal"
}

test "an axis is known by its whole name, wherever it stands in a derivative" {
  name = "{each(Stem.all).written}{each(Ending.all).written}"
  (before, after) = each(
    ("du/d", ""),
    ("d2u/d", "2"),
    ("d^2u/d", "^2"),
    ("d2u/dxd", ""),
    ("d2u/dt d", ""),
    ("d2u/d", "dy"),
    ("d2u/d", " dy"),
    ("d4u/d", "2dy2"),
  )
  expect read("{before}{name}{after}") == "{before.size + 1}: {name} isn't a declared axis"

  // Once it's declared, the same text is a derivative along it.
  var input = scan.new("{before}{name}{after}")
  written = read_derivative(edit input, Scope { axes: [name, "x", "y", "x2"], fields: ["u"] })
  expect written is some(it) and it.in_space.orders[0] > 0 and input.is_at_end()
}

// What follows works out an expression directly, without multiplying anything out.
table Leaf | written: Str | above: Int | below: Int | is_field: Bool {
  three    | "3"          | 3          | 1          | false
  decimal  | "2.5e-1"     | 1          | 4          | false
  a        | "a"          | -7         | 5          | false
  dx       | "dx"         | 11         | 13         | false
  u        | "u"          | 17         | 19         | true
  slope    | "du/dy"      | -23        | 29         | true
  mixed    | "d2T_e/dxdy" | 31         | 37         | true
}

// A step with two operands takes its left one from those that were set aside.
type Step = add | subtract | multiply | divide | negate | raise(SmallPower) | set_aside(Leaf)
type SmallPower = Int where -2 <= it <= 2
type Steps = List<Step> where it.size <= 12

type Binding = sum | product | signed | power | operand

// `value` is none after a division by zero. As it's written, a plain expression is linear and never
// divides by zero, so it has to be accepted.
data Expression {
  text: Text,
  binding: Binding,
  value: Fraction?,
  has_field: Bool,
  is_plain: Bool = true,
}

fn Leaf.expression(self) -> Expression {
  value = ratio(@above, @below)
  Expression { text: @written, binding: :operand, value, has_field: @is_field }
}

// It gets parentheses only where it needs them.
fn Expression.within(self, binding: Binding) -> Text {
  if Int(@binding) < Int(binding) { "({@text})" } else { @text }
}

fn Expression.can_divide(self) -> Bool { not @has_field and @value?.is_zero() == false }

fn raised_value(base: Fraction?, exponent: Int) -> Fraction? {
  factor = try if exponent < 0 { base?.inverse() } else { base }
  var value = ratio(1, 1)
  for _ in 0..exponent.abs() { value = value.times(factor) }
  value
}

fn Expression.raised(self, exponent: Int) -> Expression {
  // After a derivative, ^ would be read as part of it.
  base = if @text.contains("/d") { "({@text})" } else { @within(:operand) }
  Expression {
    ..self,
    text: "{base}^{exponent}",
    binding: :power,
    value: raised_value(@value, exponent),
    is_plain: @is_plain
      and if exponent < 0 { @can_divide() } else { exponent < 2 or not @has_field },
  }
}

fn Expression.negated(self) -> Expression {
  Expression { ..self, text: "-{@within(:power)}", binding: :signed, value: @value?.negated() }
}

fn joined_value(left: Fraction?, step: Step, right: Fraction?) -> Fraction? {
  (first, second) = (try left, try right)
  match step {
    :add => first.plus(second)
    :subtract => first.plus(second.negated())
    :multiply => first.times(second)
    else => first.times(try second.inverse())
  }
}

fn joined(left: Expression, step: Step, right: Expression) -> Expression {
  is_sum = step is :add | :subtract
  (sign, is_allowed) = match step {
    :add => ("+", true)
    :subtract => ("-", true)
    :multiply => ("*", not (left.has_field and right.has_field))
    else => ("/", right.can_divide())
  }

  binding: Binding = if is_sum { :sum } else { :product }
  Expression {
    text: "{left.within(binding)} {sign} {right.within(if is_sum { :product } else { :signed })}",
    binding,
    value: joined_value(left.value, step, right.value),
    has_field: left.has_field or right.has_field,
    is_plain: left.is_plain and right.is_plain and is_allowed,
  }
}

fn leaf_value(written: Str) -> Fraction {
  leaf = Leaf.all.first_where(leaf => leaf.written == written) else panic("{written} isn't a leaf")
  ratio(leaf.above, leaf.below)
}

fn base_value(base: Base, sums: WholeSums) -> Fraction {
  match base {
    :parameter(name) => leaf_value(name)
    :sum(position) => value_of(sums.inside(position), sums)
  }
}

fn value_of(sum: Sum, sums: WholeSums) -> Fraction {
  var total = ratio(0, 1)
  for term, coefficient in sum.terms {
    var value = coefficient
    for power in term.factor.powers {
      value =
        value.times(raised_value(base_value(power.base, sums), power.exponent) else panic("not 0"))
    }

    if term.derivative is some(derivative) {
      value = value.times(leaf_value(match "{derivative.field}{derivative.orders}" {
        "u[0, 0, 0]" => "u"
        "u[0, 1, 0]" => "du/dy"
        "T_e[1, 1, 0]" => "d2T_e/dxdy"
        else => "another derivative"
      }))
    }

    total = total.plus(value)
  }

  total
}

fn check_reading(expression: Expression) {
  (sum, sums) = parsed(expression.text) catch _ {
    expect not expression.is_plain
    return
  }

  expect value_of(sum, sums) == expression.value
}

test "an expression keeps its value or is refused, and a plain one is accepted" (
  first: Leaf,
  second: Leaf,
  steps: Steps,
) {
  var aside: List<Expression> = [first.expression()], current = second.expression()
  for step in steps {
    match step {
      :negate => current = current.negated()
      :raise(exponent) => current = current.raised(exponent)
      :set_aside(leaf) => aside.push(replace(edit current, leaf.expression()))
      else => current = joined(aside.pop() else first.expression(), step, current)
    }

    check_reading(current)
  }
}

test "sums that are made of each other keep their value, however much of them cancels" (seed: u64) {
  var rng = random.new(seed)
  var parts = [Leaf.three, Leaf.a, Leaf.dx].map(leaf => leaf.expression())
  for _ in 0..6 {
    var sum = parts[rng.below(parts.size)]
    if rng.chance(0.3) { sum = sum.raised(2) }
    for _ in 0..rng.between(1, 3) {
      sum = joined(
        sum,
        if rng.chance(0.5) { :add } else { :subtract },
        parts[rng.below(parts.size)],
      )
    }

    parts.push(Expression { ..sum, text: "({sum.text})", binding: :operand })

    // Beside its own square, with a term that may open its parentheses.
    check_reading(
      joined(joined(sum.raised(2), :add, sum), :subtract, parts[rng.below(3)]).raised(1)
    )
  }
}
