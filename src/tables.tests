import ./problem

fn formulas(equations: Str) -> List<Text> {
  text = """
    parameter h, a
    axis x: 5 points, spacing h, periodic
    axis y: 5 points, spacing h, periodic
    accuracy 2
    field u, v
    {equations}
    """
  formula_table(Scheme(problem.parse(text))).lines().map(line => Text(line))
}

test "a Laplacian's two stencils share their middle point" {
  expect formulas("du/dt = a * (d2u/dx2 + d2u/dy2) - 1/3") == [
    "result,x_from,x_to,y_from,y_to,factor,field,x_offset,y_offset,numerator,denominator",
    "du/dt,0,4,0,4,a*h^-2,u,-1,0,1,1",
    "du/dt,0,4,0,4,a*h^-2,u,0,-1,1,1",
    "du/dt,0,4,0,4,a*h^-2,u,0,0,-4,1",
    "du/dt,0,4,0,4,a*h^-2,u,0,1,1,1",
    "du/dt,0,4,0,4,a*h^-2,u,1,0,1,1",
    "du/dt,0,4,0,4,1,,,,-1,3",
  ]
}

test "weights that cancel are left out, as in an upwind difference" {
  expect formulas("v = du/dx - h/2 * d2u/dx2")[1..]
    == ["v,0,4,0,4,h^-1,u,-1,0,-1,1", "v,0,4,0,4,h^-1,u,0,0,1,1"]
}

test "a sum is one factor, whether it's in the equation or in a spacing" {
  text = """
    parameter a, b, s = b - a
    axis x: 5 points, spacing s/4, periodic
    accuracy 2
    field u, v
    v = (-a + b) * du/dx + u
    """
  expect formula_table(Scheme(problem.parse(text))).lines()[1..]
    == ["v,0,4,1,u,-1,-2,1", "v,0,4,1,u,0,1,1", "v,0,4,1,u,1,2,1"]
}

test "a stencil in time is listed once" {
  text = "accuracy 2\naxis x: 1 points, spacing 1, periodic\nfield u, v\ndu/dt = v\ndv/dt = -u"
  expect stencil_table(Scheme(problem.parse(text))).lines()[1..]
    == ["t,1,,,1,0,-1,1", "t,1,,,1,1,1,1"]
}

fn rod(conditions: Str) -> Scheme {
  Scheme(problem.parse("""
    parameter a, b, c, chi, h, dr, T_wall
    axis r: 5 points, spacing dr, fixed
    parameter r(r)
    accuracy 2
    field T
    dT/dt = d2T/dr2
    {conditions}
    """))
}

fn edge_rows(conditions: Str) -> List<Text> {
  formula_table(rod(conditions)).lines().filter(row => row.starts_with("T,")).map(row => Text(row))
}

test "a weight of one term is divided out" {
  expect edge_rows("edge r low: {each("dT/dr = 0", "r*dT/dr = 0", "0 = (a - b)*dT/dr/r")}")
    == ["T,0,0,1,T,1,4,3", "T,0,0,1,T,2,-1,3"]
  expect edge_rows("edge r high: 2*r*T = r*a") == ["T,4,4,a,,,1,2"]
}

test "a weight of several terms stays one sum, whichever side they're on" {
  weight = "(h + 3/2*chi*dr^-1)^-1"
  expect edge_rows(
    "edge r high: {each("-chi*dT/dr = h*(T - T_wall)", "h*(T - T_wall) + chi*dT/dr = 0")}"
  )
    == [
      "T,4,4,chi*dr^-1*{weight},T,-2,-1,2",
      "T,4,4,chi*dr^-1*{weight},T,-1,2,1",
      "T,4,4,T_wall*h*{weight},,,1,1",
    ]
}

test "the terms with no field stay one sum, in which each side's are added up first" {
  expect edge_rows("edge r low: dT/dr = a - b")[2..] == ["T,0,0,dr*(a - b),,,-2,3"]
  expect edge_rows("edge r low: T = c + (a - b)") == ["T,0,0,(c + (a - b)),,,1,1"]
  expect edge_rows("edge r low: a + T - b = c") == ["T,0,0,(c - (a - b)),,,1,1"]
  expect edge_rows("edge r low: T + a + b = c + a") == ["T,0,0,(c - b),,,1,1"]
}

test "an edge that's set to 0 has a row, unlike one that's held" {
  expect edge_rows("edge r high: T = 0") == ["T,4,4,1,,,0,1"]
}

test "a derivative that only a condition uses is listed just at its edge" {
  usual = stencil_table(rod("")).lines().map(row => Text(row))
  listed = stencil_table(rod("edge r high: dT/dr = d2T/dr2\nedge r low: T = 0"))
  expect listed.lines().map(row => Text(row))
    == usual[..1] + ["r,1,4,4,2,-2,1,2", "r,1,4,4,2,-1,-2,1", "r,1,4,4,2,0,3,2"] + usual[1..]
}
