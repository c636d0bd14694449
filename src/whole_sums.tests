// These draw sums, and look at how the statements work them out.
import random { Rng }
import ./problem
import ./scheme { Scheme }
import ./statements

const declared = """
  parameter a, b, c, w, w0, w2
  axis x: 5 points, spacing 1, fixed
  accuracy 2
  field u, v, q, T
  dT/dt = 0

  """

fn code(lines: Str) -> Text { statements.write(Scheme(problem.parse("{declared}{lines}"))) }

// What's assigned to the element, on one line.
fn assigned(element: Str, lines: Str) -> Text {
  written = code(lines).words().map(word => Text(word)).join(" ")
  (_, some(rest)) = written.cut_text(" {element} = ") else panic("{element} isn't assigned")
  rest.cut(';').0
}

fn signed(edit rng: Rng, term: Str) -> Text { "{if rng.chance(0.5) { "+" } else { "-" }} {term}" }

fn opposite(term: Str) -> Text { "{if term.starts_with("+") { "-" } else { "+" }}{term[1..]}" }

fn insert_anywhere(edit rng: Rng, edit terms: List<Text>, term: Str) {
  terms.insert(rng.below(terms.size + 1), term)
}

// Some of these, in any order and with any signs.
fn drawn_terms(edit rng: Rng, terms: [Text], fewest: Size) -> List<Text> {
  var drawn = List<Text>()
  for term in terms[..rng.between(fewest, terms.size)] {
    insert_anywhere(edit rng, edit drawn, signed(edit rng, term))
  }

  drawn
}

const kept: List<Text> = ["w", "w0", "c", "1e-9", "w2 * c"]
const cancelled: List<Text> = ["a", "1", "2 * b", "(a + b)^2", "a", "7"]

test "terms that cancel leave the rest as they were written" (seed: u64) {
  var rng = random.new(seed)
  rest = drawn_terms(edit rng, kept, 3)
  var terms = copy rest
  for term in drawn_terms(edit rng, cancelled, 1) {
    insert_anywhere(edit rng, edit terms, term)
    insert_anywhere(edit rng, edit terms, opposite(term))
  }

  right = each("(SUM) * u", "u / (SUM)", "(1 + (SUM)^2) * u", "SUM")
  expect code("v = {right.replace("SUM", terms.join(" "))}")
    == code("v = {right.replace("SUM", rest.join(" "))}")
}

test "so do terms that cancel with one in a given value" (seed: u64) {
  var rng = random.new(seed)
  rest = drawn_terms(edit rng, kept, 3)
  (from, to) = (rng.below(2), 2 + rng.below(rest.size - 1))
  var given = copy rest[from..to], terms = rest[..from] + ["+ s"] + rest[to..]
  insert_anywhere(edit rng, edit given, "+ a")
  insert_anywhere(edit rng, edit terms, "- a")
  expect code("parameter s = {given.join(" ")}\nv = ({terms.join(" ")}) * u")
    == code("v = ({rest.join(" ")}) * u")
}

test "so do terms that are on both sides of a condition" (seed: u64) {
  var rng = random.new(seed)
  times = each("", " * T")
  var left = drawn_terms(edit rng, ["w2", "c * c", "w * w"], 0).map(term => term + times)
  var right = drawn_terms(edit rng, kept, 1).map(term => term + times)
  alone = assigned("T[0]", "edge x low: dT/dx {left.join(" ")} = 0 {right.join(" ")}")
  for term in drawn_terms(edit rng, cancelled, 1) {
    insert_anywhere(edit rng, edit left, term + times)
    insert_anywhere(edit rng, edit right, term + times)
  }

  expect assigned("T[0]", "edge x low: dT/dx {left.join(" ")} = 0 {right.join(" ")}") == alone
}

test "like terms that don't cancel are added up where the first of them stands" {
  expect assigned("v[i_x]", "v = (2*a + w - w0 - a) * u") == "(a + w - w0) * u[i_x]"
  expect assigned("v[i_x]", "v = (a + a - 2*a + w - w0 - a) * u") == "(w - w0 - a) * u[i_x]"
}
