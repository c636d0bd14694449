import ./grid { AxisKind }
import ./helpers { ratio }
import ./problem

type Order = Int where 0 <= it <= 3
type Accuracy = Int where 1 <= it <= 4
type Few = Int where 0 <= it <= 2

// `spare` is how many points it has beyond those that any of these derivatives could need.
data DrawnAxis { kind: AxisKind, spare: Few }

data DrawnTerm { coefficient: i8, x: Order, y: Order }

fn DrawnTerm.text(self) -> Text {
  if @x + @y == 0 { return "{@coefficient} * u" }
  "{@coefficient} * d{@x + @y}u/{"dx".repeat(@x)}{"dy".repeat(@y)}"
}

// That derivative of (position + 1)^degree, by the power rule.
fn power_rule(position: Fraction, degree: Int, order: Int) -> Fraction {
  var value = ratio(1, 1)
  for i in 0..order { value = value.times(ratio(degree - i, 1)) }
  for _ in order..degree { value = value.times(position.plus(ratio(1, 1))) }
  value
}

// That derivative of a polynomial, at a point of a grid whose spacings are 1/2 and 3.
fn polynomial(degrees: (Int, Int), point: (Int, Int), orders: (Int, Int)) -> Fraction {
  power_rule(ratio(point.0, 2), degrees.0, orders.0)
    .times(power_rule(ratio(3 * point.1, 1), degrees.1, orders.1))
}

// The highest degree that all of these derivatives promise.
fn promised(orders: [Order], accuracy: Int) -> Int {
  (orders.filter(order => order > 0).min() else 1) + accuracy - 1
}

test "each point has one formula, which stays in the grid and is exact as calculus says" (
  x: DrawnAxis,
  y: DrawnAxis,
  accuracy: Accuracy,
  terms: [DrawnTerm; 3],
) {
  set_time_limit(120s)
  x_points = (terms.map(term => term.x).max() else 0)
    + accuracy
    + x.spare
    + if x.kind == :periodic { 1 } else { 0 }
  y_points = (terms.map(term => term.y).max() else 0)
    + accuracy
    + y.spare
    + if y.kind == :periodic { 1 } else { 0 }
  scheme = Scheme(problem.parse("""
    axis x: {x_points} points, spacing 1/2, {x.kind.name}
    axis y: {y_points} points, spacing 3, {y.kind.name}
    accuracy {accuracy}
    field u, v
    v = {terms.map(term => term.text()).join(" + ")}
    """))
  degrees =
    (promised(terms.map(term => term.x), accuracy), promised(terms.map(term => term.y), accuracy))
  for i in 0..x_points {
    for j in 0..y_points {
      here = scheme.equations[0].formulas.filter(it => it.block[0].has(i) and it.block[1].has(j))
      expect here.size == 1
      var got = ratio(0, 1), wanted = ratio(0, 1)
      for entry in here[0].groups.flat_map(group => group.entries) {
        offsets = (entry.sample else panic("there's no source")).offsets
        point = (i + offsets[0], j + offsets[1])
        expect x.kind == :periodic or 0 <= point.0 < x_points
        expect y.kind == :periodic or 0 <= point.1 < y_points
        got = got.plus(entry.weight.times(polynomial(degrees, point, (0, 0))))
      }

      for term in terms {
        derivative = polynomial(degrees, (i, j), (term.x, term.y))
        wanted = wanted.plus(ratio(term.coefficient, 1).times(derivative))
      }

      expect got == wanted
    }
  }
}

// The stencils along x, given how each axis's line ends.
fn stencils_along_x(x: Str, y: Str) -> List<AxisDerivative> {
  scheme = Scheme(problem.parse("""
    axis y: 9 points, spacing 1, {y}
    axis x: 9 points, spacing 1, {x}
    accuracy 3
    field u
    du/dt = d2u/dx dy + d2u/dy2
    {if x.starts_with("fixed") { "edge x low: d2u/dx2 = 0" } else { "" }}
    """))
  scheme.derivatives.filter(derivative => derivative.axis == 1)
}

test "an axis's accuracy never changes the stencils along another" {
  x = each(AxisKind.all).name + each("", ", accuracy 1", ", accuracy 6")
  y = each(AxisKind.all).name
  expect stencils_along_x(x, "{y}, accuracy {each(1, 6)}") == stencils_along_x(x, y)
}
