// These draw sums, and look at how the statements work them out.
import random { Rng }
import ./problem
import ./scheme { Scheme }
import ./statements

const declared = """
  parameter a, b, c, w, w0, w2
  axis x: 5 points, spacing 1, fixed
  accuracy 2
  field u, v, q, T
  dT/dt = 0

  """

fn code(lines: Str) -> Text { statements.write(Scheme(problem.parse("{declared}{lines}"))) }

// What's assigned to the element, on one line.
fn assigned(element: Str, lines: Str) -> Text {
  written = code(lines).words().map(word => Text(word)).join(" ")
  (_, some(rest)) = written.cut_text(" {element} = ") else panic("{element} isn't assigned")
  rest.cut(';').0
}

fn signed(edit rng: Rng, term: Str) -> Text { "{if rng.chance(0.5) { "+" } else { "-" }} {term}" }

fn opposite(term: Str) -> Text { "{if term.starts_with("+") { "-" } else { "+" }}{term[1..]}" }

fn insert_anywhere(edit rng: Rng, edit terms: List<Text>, term: Str) {
  terms.insert(rng.below(terms.size + 1), term)
}

// Some of these, in any order and with any signs.
fn drawn_terms(edit rng: Rng, terms: [Text], fewest: Size) -> List<Text> {
  var drawn = List<Text>()
  for term in terms[..rng.between(fewest, terms.size)] {
    insert_anywhere(edit rng, edit drawn, signed(edit rng, term))
  }

  drawn
}

const kept: List<Text> = ["w", "w0", "c", "1e-9", "w2 * c"]
const cancelled: List<Text> = ["a", "1", "2 * b", "(a + b)^2", "a", "7"]

test "terms that cancel leave the rest as they were written" (seed: u64) {
  var rng = random.new(seed)
  rest = drawn_terms(edit rng, kept, 3)
  var terms = copy rest
  for term in drawn_terms(edit rng, cancelled, 1) {
    insert_anywhere(edit rng, edit terms, term)
    insert_anywhere(edit rng, edit terms, opposite(term))
  }

  right = each("(SUM) * u", "u / (SUM)", "(1 + (SUM)^2) * u", "SUM")
  expect code("v = {right.replace("SUM", terms.join(" "))}")
    == code("v = {right.replace("SUM", rest.join(" "))}")
}

test "a term that cancels with one in a given value leaves the rest in order" (seed: u64) {
  var rng = random.new(seed)
  rest = drawn_terms(edit rng, kept, 3)
  (from, to) = (rng.below(2), 2 + rng.below(rest.size - 1))
  var given = copy rest[from..to], terms = rest[..from] + ["+ s"] + rest[to..]
  insert_anywhere(edit rng, edit given, "+ a")
  insert_anywhere(edit rng, edit terms, "- a")
  expect code("parameter s = {given.join(" ")}\nv = ({terms.join(" ")}) * u")
    == code("v = ({rest.join(" ")}) * u")
}

test "terms that are on both sides of a condition leave the rest in order" (seed: u64) {
  var rng = random.new(seed)
  times = each("", " * T")
  var left = drawn_terms(edit rng, ["w2", "c * c", "w * w"], 0).map(term => term + times)
  var right = drawn_terms(edit rng, kept, 1).map(term => term + times)
  alone = assigned("T[0]", "edge x low: dT/dx {left.join(" ")} = 0 {right.join(" ")}")
  for term in drawn_terms(edit rng, cancelled, 1) {
    insert_anywhere(edit rng, edit left, term + times)
    insert_anywhere(edit rng, edit right, term + times)
  }

  expect assigned("T[0]", "edge x low: dT/dx {left.join(" ")} = 0 {right.join(" ")}") == alone
}

test "like terms that don't cancel are added up where the first of them stands" {
  expect assigned("v[i_x]", "v = (2*a + w - w0 - a) * u") == "(a + w - w0) * u[i_x]"
  expect assigned("v[i_x]", "v = (a + a - 2*a + w - w0 - a) * u") == "(w - w0 - a) * u[i_x]"
}

// A sum's terms as they're written, and as they should be worked out. Each begins with its sign.
data Nested { written: List<Text> = [], expected: List<Text> = [] }

fn Nested.push(edit self, term: Str) {
  @written.push(term)
  @expected.push(term)
}

fn enclosed(terms: [Text]) -> Text {
  "({terms.join(" ")})".replace("(+ ", "(").replace("(- ", "(-")
}

// Every sum has a parameter of its own, which is added to `names`. `sign` is the one that it has in
// the whole, where w, w0 and numbers always count as positive, so as never to cancel. `- a` outside
// cancels the `a` that one sum at the bottom holds, if `holds_a`.
fn drawn_nested(
  edit rng: Rng,
  edit names: List<Text>,
  depth: Size,
  sign: Str,
  holds_a: Bool,
) -> Nested {
  var sum = Nested {}
  names.push("p{names.size}")
  sum.push(signed(edit rng, names[names.size - 1]))
  if not holds_a {
    for term in rng.sample<Text>(["w", "w0", "2.0"], rng.between(1, 3)) {
      sum.push("{sign} {term}")
    }
  } else if depth == 0 {
    sum.written.push("{sign} a")
  }

  count = if depth == 0 { 0 } else { rng.between(1, 3) }
  opened = if holds_a and depth > 0 { rng.below(count) } else { count }
  for i in 0..count {
    own_sign: Text = if rng.chance(0.5) { "+" } else { "-" }
    inner = drawn_nested(
      edit rng,
      edit names,
      depth - 1,
      if own_sign == sign { "+" } else { "-" },
      i == opened,
    )
    sum.written.push("{own_sign} {enclosed(inner.written)}")
    if i == opened {
      sum.expected.extend(inner.expected.map(term => if own_sign == "+" {
        term
      } else {
        opposite(term)
      }))
    } else {
      sum.expected.push("{own_sign} {enclosed(inner.expected)}")
    }
  }

  sum
}

test "inner parentheses stay, but for those that hold a term that cancels altogether" (seed: u64) {
  var rng = random.new(seed), names = List<Text>()
  cancels = each(false, true)
  var sum = drawn_nested(edit rng, edit names, rng.between(1, 3), "+", cancels)
  if cancels { insert_anywhere(edit rng, edit sum.written, "- a") }
  expect assigned("v[i_x]", "parameter {names.join(", ")}\nv = {enclosed(sum.written)} * u")
    == "{enclosed(sum.expected)} * u[i_x]"
}

test "a given value is in parentheses, and so is each side of a condition" {
  given = "parameter s = w - w0, z = w2 - w0\n"
  expect assigned("v[i_x]", "{given}v = (c + s + z) * u") == "(c + (w - w0) + (w2 - w0)) * u[i_x]"
  expect assigned("T[0]", "edge x low: T + w0 - w = c + (w2 - w0)")
    == "((c + (w2 - w0)) - (w0 - w))"
}

test "numbers are like terms, and a sum that comes to one term is a product" {
  (sum, expected) = each(
    ("c + (w - 1) + (w0 + 2)", "(c + (w - 1.0) + (w0 + 2.0))"),
    ("c + (w - 1) + (w0 + 1)", "(c + w + w0)"),
    ("(a + b) + (a - b)", "2.0 * a"),
    ("(a + b) + (b + a)", "2.0 * (a + b)"),
    ("2*(a + b) - ((a + b) + c) - (a + b) + 3*c", "2.0 * c"),
  )
  expect assigned("v[i_x]", "v = ({sum}) * u") == "{expected} * u[i_x]"
}

// The first four have the same terms, and so have the next two.
const spellings: List<Text> = [
  "(c + w - w0)",
  "(c + (w - w0))",
  "(-w0 + w + c)",
  "near",
  "(a + b)",
  "(b + a)",
  "(1 + a)",
  "(1 + (w - w0 + c)^2 * (b + a))",
  "(a + (w + c - w0))",
  "nested",
]

const given_values = "parameter near = (w - w0) + c, nested = b + (a + 1) * (w + (c - w0))\n"

// Puts a drawn sum in place of each #.
fn with_sums(edit rng: Rng, pattern: Str) -> Text {
  var text = ""
  for c in pattern.chars {
    text += if c == '#' { spellings[rng.below(spellings.size)] } else { "{c}" }
  }

  text
}

test "how a statement works out its sums never depends on the others" (seed: u64) {
  var rng = random.new(seed)
  patterns = [
    ("q[i_x]", "q = # * # * # * u + # / #"),
    ("v[i_x]", "v = (# + # * #) * (u + #) + #"),
    ("T[0]", "edge x low: # * dT/dx + # = # * # * T + #"),
    ("T[4]", "edge x high: w*T - w0*T + c*T + {each("w - w0 + c", "b + a")} = 0 * #"),
  ]
  var drawn = patterns.map(((element, pattern)) => (element, with_sums(edit rng, pattern)))
  rng.shuffle(edit drawn)
  together = given_values + drawn.map(((_, line)) => line).join("\n")
  for (element, line) in drawn {
    expect assigned(element, together) == assigned(element, given_values + line)
  }
}

test "a sum is worked out as it's first written in its statement, or in a value that's used there" {
  unused = "parameter early = -w0 + c + w, s = c + (w - w0), square = (w - w0 + c)^2\n"
  (right, expected) = each(
    ("(c + w - w0) * u", "(c + w - w0) * u[i_x]"),
    ("s * u", "(c + (w - w0)) * u[i_x]"),
    ("square * u", "power((w - w0 + c), 2) * u[i_x]"),
    ("s * u + (c + w - w0) * u", "2.0 * (c + (w - w0)) * u[i_x]"),
    ("(c + w - w0) * square * u", "power((c + w - w0), 3) * u[i_x]"),
    ("square / s * u", "(w - w0 + c) * u[i_x]"),

    // Parentheses that aren't kept make no whole sum.
    ("(c + w - w0) + s * u", "c + w - w0 + (c + (w - w0)) * u[i_x]"),
    ("((c + w - w0) - c) * u + 1*s", "(w - w0) * u[i_x] + (c + (w - w0))"),
    ("((a + square) - a + s^3) * u", "(power((w - w0 + c), 2) + power((w - w0 + c), 3)) * u[i_x]"),
  )
  expect assigned("v[i_x]", "{unused}v = {right}") == expected
}

test "a spacing's sum comes after those of a statement that's divided by it" {
  grid = "axis y: 3 points, spacing a + b, periodic\naxis z: 3 points, spacing b + a, periodic\n"
  (right, has, lacks) = each(
    ("du/dy", "(a + b)", "(b + a)"),
    ("du/dz", "(b + a)", "(a + b)"),
    ("du/dy + (b + a) * u", "(b + a)", "(a + b)"),
  )
  written = statements.write(
    Scheme(problem.parse("parameter a, b\n{grid}accuracy 2\nfield u, v\nv = {right}"))
  )
  expect written.contains(has) and not written.contains(lacks)
}

test "a power of a sum may cancel between a condition's sides from inside parentheses" {
  expect assigned("T[0]", "edge x low: T + (a + b)^2 = c + (w + (b + a)^2 - w0)") == "(c + w - w0)"
}

test "a condition's left side was written before its right" {
  expect assigned("T[0]", "edge x low: T + a + b = (b + a)^2") == "(power((a + b), 2) - (a + b))"
  expect assigned("T[0]", "edge x low: (a + b)^2 * T = b + a") == "1.0 / (a + b)"
  expect assigned("T[0]", "edge x low: a*T + b*T = (b + a)^2") == "(b + a)"
}

test "parentheses are dropped even if another writing of their terms holds them" {
  given = "parameter z = ((a + b) + a) - a\n"
  expect assigned("v[i_x]", "{given}v = (z^2 + z - b) * u") == "(power((a + b), 2) + a) * u[i_x]"
}

// The first weight takes the position that z has in v's equation, and the second comes after z.
test "a condition's weight is never taken for another whole sum" {
  lines = """
    parameter s = a + b, z = w - w0
    v = z * u
    edge x low: s*T + c*T = 1
    edge x high: s*T + c*T = z
    """
  expect assigned("v[i_x]", lines) == "(w - w0) * u[i_x]"
  expect assigned("T[0]", lines) == "1.0 / ((a + b) + c)"
  expect assigned("T[4]", lines) == "(w - w0) / ((a + b) + c)"
}
