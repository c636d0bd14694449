// Finds the equations that are less accurate than their stencils.
//
// The stencils change from point to point near a fixed edge, and so their error isn't smooth there.
// An m-th derivative of a field that holds such an error divides it by the spacing m times, which
// costs m orders.
import ./problem { Equation, Problem }
import ./stencil { Count }

// Near a fixed edge, the equation is only sure to be of this order. With none, it may not converge.
pub data Shortfall { equation: Equation, order: Count? }

// The orders that each equation loses near this axis's edges. It's none for an equation that has no
// derivative along the axis, even through the definitions that it uses.
fn losses_along(problem: Problem, axis: Size) -> List<Size?> {
  var losses = List<Size?>(), by_definition = Map<Text, Size>()
  for equation in problem.equations {
    loss = equation.right.derivatives()
      .filter_map(derivative => {
        order = derivative.orders[axis]
        if by_definition.get(derivative.field) is some(before) { return Size(before + order) }
        if order > 0 { Size(0) } else { none }
      })
      .max()

    if equation.time_order == 0 and loss is some(orders) { by_definition[equation.field] = orders }
    losses.push(loss)
  }

  losses
}

pub fn shortfalls(problem: Problem) -> List<Shortfall> {
  var by_axis = List<List<Size?>>(), found = List<Shortfall>()
  for index, axis in problem.axes {
    if axis.edges == :fixed { by_axis.push(losses_along(problem, index)) }
  }

  for index, equation in problem.equations {
    // Each axis's error is a term of its own, so the worst one decides.
    if by_axis.filter_map(losses => losses[index]).max() is some(loss) and loss > 0 {
      found.push(Shortfall { equation, order: Count.of(problem.accuracy - loss) })
    }
  }

  found
}

// What the appendix and the warning both say of the equation's left side.
pub fn Shortfall.verdict(self) -> Text {
  outcome = if @order is some(order) { "may only be of order {order}" } else { "may not converge" }
  "{outcome}, since it comes from applying one stencil to the results of another"
}
