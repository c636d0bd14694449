import ./helpers { ratio }

const preamble = "accuracy 2\naxis x: 4 points, spacing 1, fixed\nfield u, v\n"

fn refusal(text: Str) -> Text {
  _ = parse(text) catch e { return "{e.place.line}:{e.place.column}: {e.message}" }
  "accepted"
}

test "a whole problem" {
  problem = parse("""
    # Équation de la chaleur
    parameter kappa, L, half = 1/2
    axis x: 101 points, spacing L/100, fixed  # a comment
    axis theta: 64 points, spacing 0.25, periodic
    accuracy 4
    field T, flux

    flux = -kappa * dT/dx
    dT/dt = half * d2T/dtheta2
      - dflux/dx
    """)
  expect problem.axes == [
    Axis { name: "x", points: 101, kind: :fixed, accuracy: 4 },
    Axis { name: "theta", points: 64, kind: :periodic, accuracy: 4 },
  ]
  expect problem.spacings[1].sum == Sum.number(ratio(1, 4))
  expect problem.names() == ["kappa", "L", "T", "flux"]
  expect problem.equations.map(equation => equation.left()) == ["flux", "dT/dt"]
  expect problem.equations[1].orders_along(0) == [1] and problem.equations[1].orders_along(1) == [2]
}

test "a file from a Windows editor" {
  expect refusal("\u{feff}" + preamble.replace("\n", "\r\n") + "d2u/dt2 = v\r\n") == "accepted"
}

test "a grid that's too small is refused, and the smallest one isn't" {
  expect refusal(preamble + "v = d2u/dx2") == "accepted"
  expect refusal(preamble + "v = d3u/dx3")
    == "4:1: a derivative of order 3 at accuracy 2 needs 5 points along x, which has 4"
  ring = "accuracy 4\naxis x: 5 points, spacing 1, periodic\nfield u\ndu/dt = d2u/dx2"
  expect refusal(ring) == "accepted"
  expect refusal(ring.replace("5", "4")).ends_with("needs 5 points along x, which has 4")
}

test "an axis takes its own accuracy, or else the file's, wherever that's given" {
  var lines: List<Text> = [
    "axis x: 9 points, spacing 1, fixed, accuracy 1  # lower",
    "axis y: 9 points, spacing 1, fixed",
    "axis z: 9 points, spacing 1, periodic ,accuracy  08",
  ]
  lines.insert(each(0..=3), "accuracy 4")
  expect parse("{lines.join("\n")}\nfield u\nu = 1").axes.map(axis => axis.accuracy) == [1, 4, 8]
}

const open_axis = "axis x: 9 points, spacing 1, fixed"

// What's on the next line never completes this one.
fn ending_refusal(ending: Str) -> Text {
  refusal(
    open_axis + ending + each("", "\naccuracy 2\nfield u\nu = 1", "  # 4\n4", "\r, accuracy 4")
  )
}

test "an axis's accuracy is a whole number above 0" {
  expect ending_refusal(
    ", accuracy {each("0", "-2", "+2", "2.5", "4.0", "p", "(4)", "= 4", "281474976710657")}"
  ) == "1:46: an accuracy has to be a whole number from 1 to 2^48"
}

test "an axis has one accuracy, which ends its line" {
  expect ending_refusal(", accuracy 4{each(", accuracy 4", ", accuracy 6", ",", "e1", "/2", "th")}")
    == "1:47: an axis has one accuracy, a whole number that ends its line"
  expect refusal("{open_axis}, accuracy 4 accuracy 6")
    == "1:48: an axis has one accuracy, a whole number that ends its line"
  expect refusal("axis x: 9 points, spacing 1, accuracy 4, fixed")
    == "1:30: an axis's accuracy comes after periodic or fixed"
}

test "an axis's line ends with nothing but an accuracy" {
  message = "expected the end of the line, or an ending such as: , accuracy 4"
  expect ending_refusal(each(",", ", accuracy", ", 4", ", order 4", ", accuracy4"))
    == "1:35: {message}"
  expect refusal("{open_axis} accuracy 4") == "1:36: {message}"
}

test "the points that an axis needs follow from its own accuracy" {
  grid = "accuracy 8\naxis x: 4 points, spacing 1, fixed, accuracy 2\n"
    + "axis y: 10 points, spacing 1, periodic, accuracy 10\nfield u\n"
  expect refusal("{grid}du/dt = d2u/dx2\nedge x low: du/dx = 0") == "accepted"
  expect refusal("{grid}du/dt = d3u/dx3")
    == "5:1: a derivative of order 3 at accuracy 2 needs 5 points along x, which has 4"
  expect refusal("{grid}du/dt = d2u/dx dy")
    == "5:1: a derivative of order 1 at accuracy 10 needs 11 points along y, which has 10"
}

test "a fixed axis that's all edge is refused, if a field has to evolve" {
  points = each(1, 2)
  ring = "axis y: 8 points, spacing 1, periodic\naccuracy 2\nfield u, v\nv = d2u/dy2\n"
  grid = "axis psi: {points} points, spacing 1, fixed\n{ring}"
  equation = each("du/dt = v", "d2u/dt2 = d2u/dy2")
  expect refusal(grid + equation)
    == "6:1: u could never change: a time step holds the edges of psi, which has no other points"
  expect refusal(grid) == "accepted"
  expect refusal(grid.replace("fixed", "periodic") + equation) == "accepted"
  expect refusal(grid.replace("psi: {points}", "psi: 3") + equation) == "accepted"
}

test "equations that no assignment could carry out are refused" {
  expect refusal(preamble + "u = d2u/dx2")
    == "4:1: u is defined by itself, which no assignment can solve"
  expect refusal(preamble + "du/dt = v\nv = u")
    == "5:1: v has to be defined before the equations that use it"
  expect refusal(preamble + "du/dt = v\nu = v") == "5:1: u already has an equation"
  expect refusal(preamble + "d2u/dx2 = v")
    == "4:1: the left side has to be a field, or its derivative in time"
  expect refusal(preamble + "d3u/dt3 = v")
    == "4:1: write a time derivative above the second as a system"
}

test "a time derivative can only be a left side" {
  before = each("v = ", "du/dt = 2 * (1 + ", "parameter a = ", "axis y: 4 points, spacing ")
  expect refusal("{preamble}{before}du/dt")
    == "4:{before.size + 1}: a time derivative can only stand alone, left of the ="
}

test "a missing operator doesn't start another equation" {
  expect refusal(preamble + "du/dt = 2 v = 3")
    == "4:11: expected the end of the line, or an operator such as *"
}

test "nothing is assumed" {
  expect refusal("") == "1:1: expected at least one equation"
  expect refusal("field u\nu = 1")
    == "2:1: give the accuracy before the equations, as in: accuracy 2"
  expect refusal("accuracy 2\nfield u\nu = 1") == "3:1: give at least one axis before the equations"
  expect refusal("axis x: 4 points, spacing 1, open") == "1:30: expected periodic or fixed"
  expect refusal(preamble + "w = u")
    .starts_with("4:1: expected axis, accuracy, parameter, field, or")
}

test "a parameter may vary along axes, unless it's in a spacing" {
  expect parse(preamble + "parameter x(x)\nv = u / x").parameters
    == [Parameter { name: "x", axes: [0] }]
  expect refusal(preamble + "parameter n(y)") == "4:13: this isn't a declared axis"
  expect refusal(preamble + "parameter n(x, x)") == "4:16: this axis is already listed"
  expect refusal(preamble + "parameter n(x), h = 2 * n\naxis y: 4 points, spacing h, fixed")
    == "5:27: a spacing has to be uniform, but n varies"
}

test "a spacing may hold a sum, of either sign, if nothing in it varies" {
  declared = "{preamble}parameter a, b, n(x), s = 1 + (n - a)^2\naxis y: 4 points, spacing "
  uniform = each("b - a", "(b - a)/16", "-(a - b)/16", "-a - b", "1/(a + b)^2", "n + a + b - n")
  expect refusal("{declared}{uniform}, fixed\nv = du/dy") == "accepted"
  expect refusal("{declared}{each("a + n", "s", "a/(b + s)")}, fixed")
    == "5:27: a spacing has to be uniform, but n varies"
}

test "an undeclared axis whose name starts with t isn't taken for time" {
  expect refusal(preamble + "v = du/dtheta") == "4:9: theta isn't a declared axis"
  expect refusal(preamble + "v = d2u/dtheta2") == "4:10: theta isn't a declared axis"
  expect refusal(preamble + "v = d2u/dxdtheta") == "4:12: theta isn't a declared axis"
  expect refusal(preamble + "du/dtheta = v") == "4:5: theta isn't a declared axis"
}

test "a declared axis is never called undeclared" {
  expect refusal(preamble + "axis xd: 4 points, spacing 1, fixed\nv = d2u/dxdxd")
    == "5:10: xdxd isn't a declared axis"
}

test "bad declarations" {
  expect refusal("accuracy 0") == "1:10: expected the order of accuracy, as a whole number above 0"
  expect refusal("accuracy 99999999999999999999") == "1:10: this number is too large"
  expect refusal(preamble + "accuracy 4") == "4:10: the accuracy is already given"
  expect refusal(preamble + "parameter a, u") == "4:14: u is already declared"
  expect refusal(preamble + "parameter a = 2 * u") == "4:15: a parameter can't depend on a field"
  expect refusal("field axis") == "1:7: axis is a keyword"
  expect refusal("axis t") == "1:6: t is the time, and can't be an axis"
  expect refusal(preamble + "axis x") == "4:6: there's already an axis x"
  expect refusal(preamble + "u = v\naxis y") == "5:6: axes come before the equations"
  expect refusal(preamble + "u = " + "(".repeat(2000)).ends_with("nested too deeply")
  expect refusal(
    "field u\nparameter a\naxis x: 4 points, spacing {each("0", "-1", "-a", "a - a", "u")}, fixed"
  ) == "3:27: a spacing has to be a positive product of numbers and parameters"
}

test "a comment ends at a lone carriage return" {
  expect parse(preamble + "v = u  # the first term\r  + du/dx\n").equations
    == parse(preamble + "v = u + du/dx").equations
}

// Unicode says that each of these ends a line.
table LineBreak       | written: Str {
  lf                  | "\n"
  cr_lf               | "\r\n"
  cr                  | "\r"
  vertical_tab        | "\u{b}"
  form_feed           | "\u{c}"
  next_line           | "\u{85}"
  line_separator      | "\u{2028}"
  paragraph_separator | "\u{2029}"
}

data LineEnd { has_comment: Bool, line_break: LineBreak }

test "comments and line breaks change neither a problem nor the number of a line" (
  ends: [LineEnd; 6],
) {
  lines = preamble.lines() + ["v = u", "  + du/dx", "du/dt = v"]
  var text = ""
  for i, end in ends {
    text += "{lines[i]}{if end.has_comment { "  # a note" } else { "" }}{end.line_break.written}"
  }

  expect parse(text) == parse(lines.join("\n"))
  expect refusal(text + "v = u") == "7:1: v already has an equation"
}

const plate = """
  parameter a, b
  axis x: 5 points, spacing 1, fixed
  axis theta: 8 points, spacing 1, periodic
  accuracy 2
  field T, q, n
  q = -dT/dx
  dT/dt = d2T/dx2

  """

test "a condition's field may be on either side, as itself or its derivatives" {
  problem = parse("{plate}edge x high: a = d2T/dx2\n  + T - dT/dx\n  edge x low : T = 0")
  expect problem.conditions.map(
    it => (it.field, it.edge, it.orders(), it.place.line, it.place.column)
  )
    == [
      ("T", Edge { axis: 0, end: :high }, [1, 2], 8, 1),
      ("T", Edge { axis: 0, end: :low }, [], 10, 3),
    ]
}

test "edge, low and high are still names" {
  problem = parse("""
    parameter low
    axis high: 6 points, spacing 1, fixed
    accuracy 2
    field edge, high, edge_2
    edge
      = dhigh/dhigh
    edge_2 = edge
    dhigh/dt = edge
    edge high high: high = low
    """)
  expect problem.equations.size == 3 and problem.conditions.map(it => it.field) == ["high"]
}

test "a condition is for one end of a declared, fixed axis" {
  expect refusal("{plate}edge y low: T = 0") == "8:6: y isn't a declared axis"
  expect refusal("{plate}edge t low: T = 0") == "8:6: t isn't a declared axis"
  expect refusal("{plate}edge theta low: dT/dtheta = 0")
    == "8:6: theta is periodic, so it has no edge for a condition"
  expect refusal("{plate}edge x lower: T = 0") == "8:8: expected low or high"
}

test "each field has at most one condition at each end" {
  both = "{plate}dn/dt = T\nedge x low: T = 0\nedge x high: T = 0\nedge x low: n = 0\n"
  expect refusal(both) == "accepted"
  expect refusal("{both}edge x high: dT/dx = 1")
    == "12:1: T already has a condition at the high end of x"
}

test "a condition holds one field, and only its derivatives along the axis" {
  expect refusal("{plate}edge x low: {each("a = 1", "0 = 0", "T = T + 1", "0 * dT/dx = a")}")
    == "8:1: a condition has to hold a field, with a weight that isn't 0"
  expect refusal("{plate}edge x low: {each("dn/dx = T", "T + n = 0")}")
    == "8:1: a condition is for one field, but this holds T and n"
  expect refusal("{plate}edge x low: {each("dT/dt = 0", "d2T/dxdt = T")}")
    == "8:13: a condition can't hold a derivative in time"
  expect refusal("{plate}edge x low: T = (1 + dT/dt)")
    == "8:22: a condition can't hold a derivative in time"
  expect refusal("{plate}edge x low: {each("dT/dx = dT/dtheta", "d2T/dxdtheta = 0")}")
    == "8:1: a condition on an edge of x can't hold a derivative along theta"
  expect refusal("{plate}edge x low: T * T = 1")
    == "8:15: this isn't linear: it multiplies a field by a field"
  expect refusal("{plate}edge x low: T + n = n") == "accepted"
  expect refusal("{plate}edge x low: T = 0\ndn/dt = dT/dt")
    == "9:9: a time derivative can only stand alone, left of the ="
}

test "a condition comes after its field's time equation" {
  expect refusal("{plate}edge x low: q = 0")
    == "8:1: q needs a time equation before it can have a condition"
  expect refusal("{plate}edge x low: n = 0\ndn/dt = T")
    == "8:1: n needs a time equation before it can have a condition"
  expect refusal("axis x: 5 points, spacing 1, fixed\nfield n\nedge x low: dn/dx = 0")
    == "3:1: n needs a time equation before it can have a condition"
  expect refusal("{plate}d2n/dt2 = T\nedge x low: n = 0") == "accepted"
}

test "a condition never reads the far edge" {
  end = each("low", "high")
  expect refusal("{plate}edge x {end}: d2T/dx2 = dT/dx") == "accepted"
  expect refusal("{plate}edge x {end}: d3T/dx3 = dT/dx")
    == "8:1: a condition with a derivative of order 3 at accuracy 2 needs 6 points along x, "
      + "which has 5"
  short = "axis x: 3 points, spacing 1, fixed\naccuracy 8\nfield n\ndn/dt = -n\n"
  expect refusal("{short}edge x {end}: n = 1") == "accepted"
}

// A problem whose widest derivative along x has this order, at this accuracy.
fn with_derivative(kind: Str, order: Int, accuracy: Int, statement: Str) -> Text {
  (slope, mixed) = ("d{order}u/dx{order}", "d{order + 1}u/dy dx{order}")
  """
    axis y: 9 points, spacing 1, periodic, accuracy 2
    axis x: 5000 points, spacing 1, {kind}
    accuracy {accuracy}
    field u, v
    du/dt = du/dy
    {statement.replace("SLOPE", slope).replace("MIXED", mixed)}
    """
}

test "a derivative's order and accuracy may add up to the limit, and no more" {
  (kind, limit, statement) = each(
    ("fixed", 256, each("v = u + SLOPE", "dv/dt = MIXED", "edge x high: u = SLOPE - 1")),
    ("periodic", 1024, each("v = u + SLOPE", "dv/dt = MIXED")),
  )
  order = each(1, 2, 100, limit - 1)
  expect refusal(with_derivative(kind, order, limit - order, statement)) == "accepted"
  expect refusal(with_derivative(kind, order, limit - order + 1, statement))
    == "6:1: a derivative of order {order} at accuracy {limit - order + 1} is too wide along x: "
      + "the two may add up to {limit} on a {kind} axis"
}

test "a derivative that cancels is never too wide" {
  statement = each("v = SLOPE - SLOPE", "edge x low: u + SLOPE = SLOPE")
  expect refusal(with_derivative("fixed", 1, 300, statement)) == "accepted"
}

test "too few points are refused first, wherever they're needed" {
  statement = each("v = SLOPE + d9u/dy9", "dv/dt = SLOPE\nedge x low: d4700u/dx4700 = 0")
  expect refusal(with_derivative("fixed", 1, 300, statement)).contains(" points along ")
}
