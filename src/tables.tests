import ./problem

fn formulas(equations: Str) -> List<Text> {
  text = """
    parameter h, a
    axis x: 5 points, spacing h, periodic
    axis y: 5 points, spacing h, periodic
    accuracy 2
    field u, v
    {equations}
    """
  formula_table(Scheme(problem.parse(text))).lines().map(line => Text(line))
}

test "a Laplacian's two stencils share their middle point" {
  expect formulas("du/dt = a * (d2u/dx2 + d2u/dy2) - 1/3") == [
    "result,x_from,x_to,y_from,y_to,factor,field,x_offset,y_offset,numerator,denominator",
    "du/dt,0,4,0,4,a*h^-2,u,-1,0,1,1",
    "du/dt,0,4,0,4,a*h^-2,u,0,-1,1,1",
    "du/dt,0,4,0,4,a*h^-2,u,0,0,-4,1",
    "du/dt,0,4,0,4,a*h^-2,u,0,1,1,1",
    "du/dt,0,4,0,4,a*h^-2,u,1,0,1,1",
    "du/dt,0,4,0,4,1,,,,-1,3",
  ]
}

test "weights that cancel are left out, as in an upwind difference" {
  expect formulas("v = du/dx - h/2 * d2u/dx2")[1..]
    == ["v,0,4,0,4,h^-1,u,-1,0,-1,1", "v,0,4,0,4,h^-1,u,0,0,1,1"]
}

test "a sum is one factor, whether it's in the equation or in a spacing" {
  text = """
    parameter a, b, s = b - a
    axis x: 5 points, spacing s/4, periodic
    accuracy 2
    field u, v
    v = (-a + b) * du/dx + u
    """
  expect formula_table(Scheme(problem.parse(text))).lines()[1..]
    == ["v,0,4,1,u,-1,-2,1", "v,0,4,1,u,0,1,1", "v,0,4,1,u,1,2,1"]
}

test "a stencil in time is listed once" {
  text = "accuracy 2\naxis x: 1 points, spacing 1, periodic\nfield u, v\ndu/dt = v\ndv/dt = -u"
  expect stencil_table(Scheme(problem.parse(text))).lines()[1..]
    == ["t,1,,,1,0,-1,1", "t,1,,,1,1,1,1"]
}
