// Writes the appendix, as a LaTeX document.
import ./accuracy { shortfalls }
import ./boundary { Edge, held_edges }
import ./expression { time }
import ./fraction { Fraction }
import ./grid { Zone }
import ./latex { over, raised, symbol }
import ./layout { group_pieces, sign }
import ./linear { Sum }
import ./problem { Equation, Problem }
import ./scheme { DiscreteEquation, EdgeFormula, Formula, Scheme }
import ./stencil { Stencil }
import ./time_step { Level, TimeStep }
import ./whole_sums { WholeSums }

const preamble: [u8] = embed "preamble.tex"

// Each piece gets a line of the source, and TeX chooses where the printed lines break.
fn add_formula(edit tex: Text, pieces: [Text]) {
  tex += "\\begin\{formula}\n  {pieces.join("\n  ")}\n\\end\{formula}\n"
}

fn step_along(axis: Str) -> Text { "\\Delta {symbol(axis)}" }

fn index(axis: Str, offset: Int) -> Text {
  shift = if offset == 0 { "" } else if offset > 0 { "+{offset}" } else { "{offset}" }
  "i_\{{symbol(axis)}}{shift}"
}

fn zone_text(axis: Str, zone: Zone) -> Text {
  if zone.from == zone.to { return "${index(axis, 0)} = {zone.from}$" }
  "${zone.from} \\le {index(axis, 0)} \\le {zone.to}$"
}

fn signed_product(weight: Fraction, rest: [Text], is_first: Bool) -> Text {
  "{sign(weight.is_negative(), is_first)}{latex.weighted(weight.abs(), rest)}"
}

fn sum_pieces(problem: Problem, sums: WholeSums, sum: Sum) -> List<Text> {
  var pieces = List<Text>()
  for term, coefficient in sum.terms {
    var rest = List<Text>()
    if term.derivative is some(it) {
      orders = List.filled_by(it.orders.size, i => (problem.axes[i].name, Int(it.orders[i])))
      rest.push(latex.derivative(it.field, orders))
    }

    product = latex.product(sums, coefficient.abs(), term.factor, rest)
    pieces.push("{sign(coefficient.is_negative(), pieces.is_empty())}{product}")
  }

  if pieces.is_empty() { ["0"] } else { pieces }
}

fn left_side(equation: Equation) -> Text {
  latex.derivative(equation.field, [(time, equation.time_order)])
}

fn add_problem(edit tex: Text, problem: Problem) {
  tex += "\n\\subsection\{Equations and grid}\n"
  for equation in problem.equations {
    add_formula(
      edit tex,
      ["{left_side(equation)} ="] + sum_pieces(problem, equation.sums, equation.right),
    )
  }

  lowest = problem.axes.map(axis => axis.accuracy).min() else panic("an equation needs an axis")
  tex += "Each stencil in space is of order {lowest} or higher, on this grid:\n"
  tex += "\\begin\{itemize}\n"
  accuracies_differ = problem.axes.any(axis => axis.accuracy != lowest)
  for i, axis in problem.axes {
    whole = zone_text(axis.name, Zone { from: 0, to: axis.points - 1 })
    spelled = problem.spacings[i]
    spacing = sum_pieces(problem, WholeSums(spelled.spelling), spelled.sum).join(" ")
    edges = match axis.kind {
      :fixed => "Its edges are fixed."
      :periodic => "It wraps around, so ${index(axis.name, 0)}$ is taken modulo {axis.points}."
    }

    tex += "\\item ${symbol(axis.name)}$ has the points {whole}, "
    tex += "with the spacing ${step_along(axis.name)} = {spacing}$.\n  {edges}\n"
    if accuracies_differ {
      tex += "  Its stencils are of order {axis.accuracy} or higher.\n"
    }
  }

  tex += "\\end\{itemize}\n"
  for parameter in problem.parameters.filter(it => not it.axes.is_empty()) {
    axes = parameter.axes.map(i => "${symbol(problem.axes[i].name)}$").join(" and ")
    tex += "${symbol(parameter.name)}$ varies along {axes}, and is taken at the point itself.\n"
  }

  if not problem.conditions.is_empty() {
    tex += "\nAn equation's order assumes exact edge values. Those that a condition sets carry the\n"
    tex += "errors of its stencils.\n"
  }

  for shortfall in shortfalls(problem) {
    verdict = shortfall.verdict(axis => "${symbol(axis)}$")
    tex += "\nNear a fixed edge, ${left_side(shortfall.equation)}$ {verdict}.\n"
  }
}

fn add_stencil(edit tex: Text, axis: Str, place: Str, stencil: Stencil) {
  error = stencil.leading_error()
  order = error.derivative - stencil.derivative
  step = step_along(axis)
  var terms = List<Text>()
  for (offset, weight) in stencil.by_offset() {
    if weight.is_zero() { continue }
    terms.push(signed_product(weight, ["f[{index(axis, offset)}]"], terms.is_empty()))
  }

  exact = latex.derivative("f", [(axis, stencil.derivative)])
  error_parts = [raised(step, order), latex.derivative("f", [(axis, error.derivative)])]
  opening = ["{over("1", raised(step, stencil.derivative))} \\Bigl("]
  closing = [
    "\\Bigr) = {exact}",
    signed_product(error.coefficient, error_parts, false),
    "+ O({raised(step, order + 1)})",
  ]
  tex += "\n\\place\{{place}, exact up to degree {stencil.degree} and of order {order}:}\n"
  add_formula(edit tex, opening + terms + closing)
}

const about_stencils = """
  Each stencil is applied to a smooth function $f$. It gives the derivative at the point, followed
  by its leading error. Near a fixed edge it shifts inward. A mixed derivative applies one stencil
  along each of its axes, so its weights are products of these, and to leading order their errors
  add up.

  """

fn add_stencil_heading(edit tex: Text, axis: Str, order: Int) {
  tex += "\n\\subsubsection*\{Derivative of order {order} along ${symbol(axis)}$}\n"
}

fn add_stencils(edit tex: Text, scheme: Scheme) {
  tex += "\n\\subsection\{Stencils and their leading errors}\n{about_stencils}"
  for derivative in scheme.derivatives {
    axis = scheme.problem.axes[derivative.axis].name
    add_stencil_heading(edit tex, axis, derivative.order)
    for placed in derivative.placements {
      add_stencil(edit tex, axis, "For {zone_text(axis, placed.zone)}", placed.stencil)
    }
  }

  for stencil in scheme.time_stencils() {
    add_stencil_heading(edit tex, time, stencil.derivative)
    add_stencil(edit tex, time, "At every step", stencil)
  }
}

fn element(problem: Problem, field: Str, offsets: [Int]) -> Text {
  indexes = List.filled_by(offsets.size, i => index(problem.axes[i].name, offsets[i]))
  "{symbol(field)}[{indexes.join(", ")}]"
}

// `opening` is what the formula gives, with the sign that follows it.
fn add_block(edit tex: Text, problem: Problem, opening: Text, formula: Formula) {
  zones = List.filled_by(formula.block.size, i => zone_text(problem.axes[i].name, formula.block[i]))
  tex += "\n\\place\{For {zones.join(" and ")}:}\n"
  groups = group_pieces(formula.groups, " \\Bigl( ", " \\Bigr)", (weight, factor, sample) => {
    rest: List<Text> = if sample is some(it) {
      [element(problem, it.field, it.offsets)]
    } else {
      []
    }

    latex.product(formula.sums, weight, factor, rest)
  })

  add_formula(edit tex, [opening] + groups.flat_map(pieces => pieces))
}

fn add_combined(edit tex: Text, problem: Problem, discrete: DiscreteEquation) {
  tex += "\n\\subsubsection*\{The equation for ${symbol(discrete.equation.field)}$}\n"
  for formula in discrete.formulas {
    add_block(edit tex, problem, "{left_side(discrete.equation)} \\approx", formula)
  }
}

fn at_level(field: Str, level: Level) -> Text {
  moment = match level {
    :previous => "t-\\Delta t"
    :current => "t"
    :next => "t+\\Delta t"
  }

  "{symbol(field)}({moment})"
}

fn add_update(edit tex: Text, problem: Problem, equation: Equation, step: TimeStep) {
  var pieces: List<Text> = ["{at_level(equation.field, :next)} ="]
  for i, known in step.known {
    pieces.push(signed_product(known.weight, [at_level(equation.field, known.level)], i == 0))
  }

  pieces.push("+ {raised(step_along(time), step.stencil.derivative)}\\,{left_side(equation)}")
  has_fixed_edges = problem.axes.any(axis => axis.kind == :fixed)
  exception = if not problem.edges_with_condition(equation.field).is_empty() {
    " sets or holds the fixed edges as given below, and elsewhere"
  } else if has_fixed_edges {
    " leaves the fixed edges as they are, and elsewhere"
  } else {
    ""
  }

  tex += "\n\\place\{A time step{exception} gives:}\n"
  add_formula(edit tex, pieces)
}

fn edge_text(problem: Problem, edge: Edge) -> Text {
  axis = problem.axes[edge.axis]
  "${index(axis.name, 0)} = {axis.point_at(edge.end)}$"
}

fn add_condition(edit tex: Text, problem: Problem, solved: EdgeFormula) {
  condition = solved.condition
  tex += "\n\\place\{The condition at {edge_text(problem, condition.edge)} is:}\n"
  add_formula(
    edit tex,
    sum_pieces(problem, condition.sums, condition.left)
      + ["="]
      + sum_pieces(problem, condition.sums, condition.right),
  )
  value = element(problem, condition.field, List.filled(problem.axes.size, 0))
  add_block(edit tex, problem, "{value} =", solved.formula)
}

const about_edges = """
  Each derivative in a condition takes the edge point's stencil, whose leading error is given above,
  and the condition is solved for the edge value. A time step moves the inner points, and then sets
  the edges from the new values, in the order below. A point is held if any edge that it is on is
  held.

  """

fn add_edges(edit tex: Text, scheme: Scheme) {
  problem = scheme.problem
  tex += "\n\\subsection\{Edge conditions}\n{about_edges}"
  for equation in problem.evolving() {
    field = equation.field
    tex += "\n\\subsubsection*\{The edges of ${symbol(field)}$}\n"
    held = held_edges(problem.axes, problem.edges_with_condition(field))
      .map(it => edge_text(problem, it))
    tex += if held.is_empty() { "No edge is held.\n" } else { "Still held: {held.join(", ")}.\n" }
    for solved in scheme.edge_formulas {
      if solved.condition.field == field { add_condition(edit tex, problem, solved) }
    }
  }
}

pub fn write(scheme: Scheme) -> Text {
  var tex: Text = preamble.utf8() else panic("the preamble is ASCII")
  tex += "\n\\begin\{document}\n\\appendix\n\\section\{Difference formulas}\n"
  add_problem(edit tex, scheme.problem)
  add_stencils(edit tex, scheme)
  tex += "\n\\subsection\{Combined formulas}\n"
  for discrete in scheme.equations {
    add_combined(edit tex, scheme.problem, discrete)
    if discrete.step is some(step) {
      add_update(edit tex, scheme.problem, discrete.equation, step)
    }
  }

  if not scheme.edge_formulas.is_empty() { add_edges(edit tex, scheme) }
  tex + "\n\\end\{document}\n"
}
