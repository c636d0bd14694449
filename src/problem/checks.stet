// What a statement has to meet once it has been read, before it's part of a problem.
part of problem

// Says why an axis can't have this spacing, if it can't.
fn Draft.objection_to_spacing(self, spacing: SpelledSum) -> Text? {
  not_a_product = "a spacing has to be a positive product of numbers and parameters"
  (factor, number) = spacing.sum.as_product() else return not_a_product

  // A sum may have either sign, so one may make up for a negative number.
  has_sum = factor.powers.any(it => it.base is :sum(_))
  if number.is_negative() and not has_sum { return not_a_product }

  used = WholeSums(spacing.spelling).parameters_in(factor)
  varying = try @parameters.first_where(it => not it.axes.is_empty() and used.has(it.name))
  "a spacing has to be uniform, but {varying.name} varies"
}

// Says why the equation can't be added to those before it, if it can't.
fn Draft.objection_to_equation(self, equation: Equation) -> Text? {
  claim if result is none {
    equation.time_order == 0 or every axis in @axes { has_inner_point(axis.kind, axis.points) }
  }

  if @accuracy is none {
    return "give the accuracy before the equations, as in: accuracy 2"
  }

  if @axes.is_empty() { return "give at least one axis before the equations" }
  field = equation.field
  if @equations.any(other => other.field == field) { return "{field} already has an equation" }

  // The statements run in the file's order, so these would read values that aren't there yet.
  if equation.time_order == 0 {
    if equation.reads(field) {
      return "{field} is defined by itself, which no assignment can solve"
    }

    if @equations.any(other => other.reads(field)) {
      return "{field} has to be defined before the equations that use it"
    }
  }

  for index, axis in @axes {
    accuracy = @accuracy_along(axis)
    for order in equation.orders_along(index) {
      needed = points_needed(axis.kind, order, accuracy)
      if needed > axis.points {
        return "a derivative of order {order} at accuracy {accuracy} needs {needed} points along "
          + "{axis.name}, which has {axis.points}"
      }
    }
  }

  all_edge = @axes.first_where(axis => axis.kind == :fixed and axis.points <= 2)
  if equation.time_order > 0 and all_edge is some(axis) {
    return "{field} could never change: a time step holds the edges of {axis.name}, which has no "
      + "other points"
  }

  none
}

// Says why the condition can't be added to what's before it, if it can't.
fn Draft.objection_to_condition(self, condition: Condition) -> Text? {
  (field, edge) = (condition.field, condition.edge)
  axis = @axes[edge.axis]
  for derivative in condition.balance.derivatives() {
    if derivative.field != field {
      return "a condition is for one field, but this holds {field} and {derivative.field}"
    }

    for index, order in derivative.orders {
      if order > 0 and index != edge.axis {
        return "a condition on an edge of {axis.name} can't hold a derivative along "
          + @axes[index].name
      }
    }
  }

  if not @equations.any(equation => equation.field == field and equation.time_order > 0) {
    return "{field} needs a time equation before it can have a condition"
  }

  if @conditions.any(other => other.field == field and other.edge == edge) {
    return "{field} already has a condition at the {edge.end.name} end of {axis.name}"
  }

  accuracy = @accuracy_along(axis)
  if condition.orders().last() is some(order) and order + accuracy >= axis.points {
    return "a condition with a derivative of order {order} at accuracy {accuracy} needs "
      + "{order + accuracy + 1} points along {axis.name}, which has {axis.points}"
  }

  none
}

// `place` is that of the sum's statement.
fn check_widths(place: Position, axes: [Axis], sum: Sum) {
  claim succeeds == is_narrow_enough(axes, sum)

  for term, _ in sum.terms {
    derivative = term.derivative else continue
    for i, axis in axes {
      order = derivative.orders[i]
      if order > 0 and order + axis.accuracy > axis.kind.widest {
        message = "a derivative of order {order} at accuracy {axis.accuracy} is too wide along "
          + "{axis.name}: the two may add up to {axis.kind.widest} on a {axis.kind.name} axis"
        fail Mistake { place, message }
      }
    }
  }
}
