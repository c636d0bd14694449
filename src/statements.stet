// Writes the formulas as assignment statements in C.
import ./boundary { Edge, held_edges }
import ./c_helpers { Helpers }
import ./c_index { Index }
import ./c_names { Names }
import ./c_numbers { fraction_literal }
import ./c_powers { groups_to_write, weighted }
import ./grid { Axis, Zone }
import ./layout { filled_lines, group_pieces, sign }
import ./problem { Equation, Parameter, Problem }
import ./scheme { Formula, Sample, Scheme }
import ./time_step { Level, TimeStep }

type Writer { problem: read Problem, names: Names }

const heading = """
  // Written by stencilgen. Change the equations, and not this file.
  // Points are numbered from 0, and an array has one index for each axis.

  """

fn Writer.subscript(self, axis: Axis, zone: Zone, offset: Int) -> Text {
  "[{Index(axis, zone, offset).in_c(@names.of(:index(axis.name)))}]"
}

fn Writer.element(self, array: Str, block: [Zone], offsets: [Int]) -> Text {
  var text: Text = array
  for i, axis in @problem.axes { text += @subscript(axis, block[i], offsets[i]) }
  text
}

fn Writer.element_here(self, array: Str, block: [Zone]) -> Text {
  @element(array, block, List.filled(block.size, 0))
}

// A parameter that varies is read at the point itself.
fn Writer.parameter_here(self, parameter: Parameter, block: [Zone]) -> Text {
  var text = @names.of(:declared(parameter.name))
  for i in parameter.axes { text += @subscript(@problem.axes[i], block[i], 0) }
  text
}

fn Writer.sample_here(self, sample: Sample, block: [Zone]) -> Text {
  @element(@names.of(:declared(sample.field)), block, sample.offsets)
}

// Adds a loop for each zone with several points, and returns the indentation for their body.
fn Writer.add_loops(self, edit code: Text, block: [Zone]) -> Text {
  var indent = "  "
  for i, zone in block {
    if zone.from == zone.to { continue }
    variable = @names.of(:index(@problem.axes[i].name))
    code += "{indent}for (long {variable} = {zone.from}; {variable} <= {zone.to}; {variable}++)\n"
    indent += "  "
  }

  indent
}

// The array that takes the equation's right side.
fn Writer.result(self, equation: Equation) -> Text {
  @names.of(
    if equation.time_order == 0 { :declared(equation.field) } else { :rate(equation.field) }
  )
}

fn Writer.add_formula(self, edit code: Text, edit helpers: Helpers, array: Str, formula: Formula) {
  indent = @add_loops(edit code, formula.block)
  pieces = group_pieces(groups_to_write(formula), " * (", ")", (weight, factor, sample) => {
    value = sample.map(it => @sample_here(it, formula.block))
    weighted(edit helpers, formula.sums, weight, factor, value, name => {
      @parameter_here(@problem.parameter(name), formula.block)
    })
  })

  code += "{filled_lines(indent, "{@element_here(array, formula.block)} =", pieces)};\n"
}

fn Writer.output(self, name: Str) -> Text {
  "double {name}{@problem.axes.map(axis => "[{axis.points}]").join("")}"
}

fn Writer.input(self, name: Str) -> Text { "const {@output(name)}" }

fn Writer.parameter_argument(self, parameter: Parameter) -> Text {
  name = @names.of(:declared(parameter.name))
  if parameter.axes.is_empty() { return "double {name}" }
  "const double {name}{parameter.axes.map(i => "[{@problem.axes[i].points}]").join("")}"
}

fn signature(name: Str, arguments: [Text]) -> Text {
  "void {name}(\n    {arguments.join(",\n    ")}) \{\n"
}

// Keeps C from warning about those of these parameters and fields that no formula mentions.
fn Writer.mark_unused(self, edit code: Text, names: [Text], formulas: [Formula]) {
  var used = Set<Text>()
  for formula in formulas {
    for group in formula.groups {
      used.extend(formula.sums.parameters_in(group.factor))
      for entry in group.entries {
        if entry.sample is some(sample) { used.add(sample.field) }
      }
    }
  }

  for name in names {
    if not used.has(name) { code += "  (void){@names.of(:declared(name))};\n" }
  }
}

fn Writer.parameter_arguments(self) -> List<Text> {
  @problem.parameters.map(parameter => @parameter_argument(parameter))
}

// The arguments are the parameters and the fields as they were declared, and then the rates.
fn Writer.add_evaluate(self, edit code: Text, edit helpers: Helpers, scheme: Scheme) {
  fields = @problem.fields.map(field => {
    name = @names.of(:declared(field))
    if @problem.defines(field) { @output(name) } else { @input(name) }
  })

  rates = @problem.evolving().map(equation => @output(@result(equation)))
  code += "\n// Works out each equation's right side at every point. No output may overlap another array.\n"
  code += signature("evaluate", @parameter_arguments() + fields + rates)
  inputs = @problem.names().filter(name => not @problem.defines(name))
  @mark_unused(edit code, inputs, scheme.equations.flat_map(it => it.formulas))
  for i, discrete in scheme.equations {
    if i > 0 { code += "\n" }
    code += "  // {discrete.equation.left()}\n"
    for formula in discrete.formulas {
      @add_formula(edit code, edit helpers, @result(discrete.equation), formula)
    }
  }

  code += "}\n"
}

// In the order that they were declared.
fn Writer.fields_with_condition(self) -> List<Text> {
  @problem.fields.filter(field => not @problem.edges_with_condition(field).is_empty())
}

// The arguments are the parameters, as for `evaluate`, and then the fields that have a condition.
fn Writer.add_set_edges(self, edit code: Text, edit helpers: Helpers, scheme: Scheme) {
  fields = @fields_with_condition().map(field => @output(@names.of(:declared(field))))
  code += "\n// Sets each edge that has a condition, in place, from the points inside it.\n"
  code += signature("set_edges", @parameter_arguments() + fields)
  @mark_unused(
    edit code,
    @problem.parameters.map(it => it.name),
    scheme.edge_formulas.map(it => it.formula),
  )
  for i, solved in scheme.edge_formulas {
    (field, edge) = (solved.condition.field, solved.condition.edge)
    if i > 0 { code += "\n" }
    code += "  // {field} at the {edge.end.name} end of {@problem.axes[edge.axis].name}\n"
    @add_formula(edit code, edit helpers, @names.of(:declared(field)), solved.formula)
  }

  code += "}\n"
}

fn Writer.add_update(self, edit code: Text, equation: Equation, step: TimeStep) {
  whole_grid = @problem.axes.map(axis => Zone { from: 0, to: axis.points - 1 })
  field = equation.field
  var pieces = List<Text>()
  for i, known in step.known {
    weight = known.weight.abs()
    multiplier = if weight.is_one() { "" } else { "{fraction_literal(weight)} * " }
    value = @element_here(@names.of(:level(field, known.level)), whole_grid)
    pieces.push("{sign(known.weight.is_negative(), i == 0)}{multiplier}{value}")
  }

  time_steps = List.filled(step.stencil.derivative, @names.of(:time_step)).join(" * ")
  pieces.push("+ {time_steps} * {@element_here(@result(equation), whole_grid)}")
  target = "{@element_here(@names.of(:level(field, :next)), whole_grid)} ="
  indent = @add_loops(edit code, whole_grid)
  set = @problem.edges_with_condition(field)
  held = held_edges(@problem.axes, set)
  var otherwise = List<Text>()
  if not held.is_empty() {
    current = @element_here(@names.of(:level(field, :current)), whole_grid)
    code += "{indent}if ({@compared_with(held, "==").join(" || ")})\n"
    code += "{indent}  {target} {current};\n"
    otherwise.push("else")
  }

  // The points that a condition sets are left to `set_edges`, as their rates may be infinite.
  if not set.is_empty() {
    otherwise.push("if ({@compared_with(set, "!=").join(" && ")})")
  }

  if otherwise.is_empty() {
    code += "{filled_lines(indent, target, [pieces])};\n"
  } else {
    code += "{indent}{otherwise.join(" ")}\n{filled_lines("{indent}  ", target, [pieces])};\n"
  }
}

// Compares the loops' point with each edge, as in `i_x == 0`.
fn Writer.compared_with(self, edges: [Edge], operator: Str) -> List<Text> {
  edges.map(edge => {
    axis = @problem.axes[edge.axis]
    "{@names.of(:index(axis.name))} {operator} {axis.point_at(edge.end)}"
  })
}

// The arguments are dt, and for each field that evolves its known levels, its rate and its next
// level. If there are conditions, the parameters come before those.
fn Writer.add_advance(self, edit code: Text, scheme: Scheme) {
  var arguments: List<Text> = ["double {@names.of(:time_step)}"], body = ""
  for discrete in scheme.equations {
    step = discrete.step else continue
    field = discrete.equation.field
    for known in step.known.reversed() {
      arguments.push(@input(@names.of(:level(field, known.level))))
    }

    arguments.push(@input(@result(discrete.equation)))
    arguments.push(@output(@names.of(:level(field, :next))))
    @add_update(edit body, discrete.equation, step)
  }

  code += "\n// Takes one time step with the rates from `evaluate`. "
  if scheme.edge_formulas.is_empty() {
    code += "Values on a fixed edge stay as they are.\n"
  } else {
    code += "It moves the inner points, and then sets\n"
    code += "// the edges from their new values. A fixed edge with no condition stays as it is.\n"
    arguments = @parameter_arguments() + arguments
    passed = @problem.parameters.map(parameter => @names.of(:declared(parameter.name)))
      + @fields_with_condition().map(field => @names.of(:level(field, :next)))
    body += "  set_edges({passed.join(", ")});\n"
  }

  code += "// A field's next values may go into the array of its current or previous ones.\n"
  code += "{signature("advance", arguments)}{body}}\n"
}

pub fn write(scheme: Scheme) -> Text {
  writer = Writer { problem: scheme.problem, names: Names(scheme.problem) }
  var code = "", helpers = Helpers(writer.names)
  writer.add_evaluate(edit code, edit helpers, scheme)
  if not scheme.edge_formulas.is_empty() { writer.add_set_edges(edit code, edit helpers, scheme) }
  if not scheme.problem.evolving().is_empty() { writer.add_advance(edit code, scheme) }
  "{heading}{helpers.definitions()}{code}"
}
