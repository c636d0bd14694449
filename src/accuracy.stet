// Finds the equations that are less accurate than their stencils.
//
// The stencils change from point to point near a fixed edge, and so their error isn't smooth there.
// An m-th derivative of a field that holds such an error divides it by the spacing m times, which
// costs m orders.
import ./grid { Axis }
import ./problem { Equation, Problem }

// The equation loses orders near a fixed edge. `losses` has each axis that it differentiates along,
// from the one with the lowest order left.
pub type Shortfall { pub readonly equation: Equation, losses: List<Loss> }

// An equation differentiates along the axis, and loses this many orders near its edges.
data Loss { axis: Axis, orders: Size }

fn Loss.order_left(self) -> Int { @axis.accuracy - @orders }

// The orders that each equation loses if this axis is fixed. It's none for an equation that has no
// derivative along the axis, even through the definitions that it uses.
fn losses_along(problem: Problem, axis: Size) -> List<Size?> {
  var losses = List<Size?>(), by_definition = Map<Text, Size>()
  for equation in problem.equations {
    loss = equation.right.derivatives()
      .filter_map(derivative => {
        order = derivative.orders[axis]
        if by_definition.get(derivative.field) is some(before) { return Size(before + order) }
        if order > 0 { Size(0) } else { none }
      })
      .max()

    if equation.time_order == 0 and loss is some(orders) { by_definition[equation.field] = orders }
    losses.push(loss)
  }

  losses
}

pub fn shortfalls(problem: Problem) -> List<Shortfall> {
  var by_equation = List.filled(problem.equations.size, List<Loss>()), found = List<Shortfall>()
  for index, axis in problem.axes {
    for position, loss in losses_along(problem, index) {
      orders = loss else continue
      by_equation[position].push(Loss {
        axis,
        orders: if axis.kind == :fixed { orders } else { 0 },
      })
    }
  }

  for position, equation in problem.equations {
    // Each axis's error is a term of its own, so the worst one decides.
    losses = by_equation[position].sorted_by(loss => loss.order_left())
    if losses.any(loss => loss.orders > 0) { found.push(Shortfall { equation, losses }) }
  }

  found
}

// What the appendix and the warning both say of the equation's left side. `spelled` writes an axis.
pub fn Shortfall.verdict(self, spelled: fn(Str) -> Text) -> Text {
  worst = @losses[0]
  reason = "since it comes from applying one stencil to the results of another"
  if worst.order_left() <= 0 { return "may not converge, {reason}" }
  if @losses.all(loss => loss.axis.accuracy == worst.axis.accuracy) {
    return "may only be of order {worst.order_left()}, {reason}"
  }

  // One number would mislead, since the lowest may be that of an axis that loses nothing.
  orders = @losses.map(loss => "{loss.order_left()} along {spelled(loss.axis.name)}")
  losing = @losses.filter(loss => loss.orders > 0).map(loss => spelled(loss.axis.name))
  "may only be of order {orders.join(" and ")}, {reason} along {losing.join(" and ")}"
}
