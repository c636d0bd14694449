// Finds the equations that are less accurate than their stencils.
//
// The stencils change from point to point near a fixed edge, and so their error isn't smooth there.
// An m-th derivative of a field that holds such an error divides it by the spacing m times, which
// costs m orders.
import ./grid { Axis }
import ./problem { Equation, Problem }
import ./stencil { Count }

// Near a fixed edge, the equation is only sure to be of this order. With none, it may not converge.
pub data Shortfall { equation: Equation, order: Count? }

// An equation differentiates along the axis, and loses this many orders near its edges.
data Loss { axis: Axis, orders: Size }

fn Loss.order_left(self) -> Int { @axis.accuracy - @orders }

// The orders that each equation loses if this axis is fixed. It's none for an equation that has no
// derivative along the axis, even through the definitions that it uses.
fn losses_along(problem: Problem, axis: Size) -> List<Size?> {
  var losses = List<Size?>(), by_definition = Map<Text, Size>()
  for equation in problem.equations {
    loss = equation.right.derivatives()
      .filter_map(derivative => {
        order = derivative.orders[axis]
        if by_definition.get(derivative.field) is some(before) { return Size(before + order) }
        if order > 0 { Size(0) } else { none }
      })
      .max()

    if equation.time_order == 0 and loss is some(orders) { by_definition[equation.field] = orders }
    losses.push(loss)
  }

  losses
}

pub fn shortfalls(problem: Problem) -> List<Shortfall> {
  var by_equation = List.filled(problem.equations.size, List<Loss>()), found = List<Shortfall>()
  for index, axis in problem.axes {
    for position, loss in losses_along(problem, index) {
      orders = loss else continue
      by_equation[position].push(Loss {
        axis,
        orders: if axis.edges == :fixed { orders } else { 0 },
      })
    }
  }

  for position, equation in problem.equations {
    // Each axis's error is a term of its own, so the worst one decides.
    losses = by_equation[position].sorted_by(loss => loss.order_left())
    if losses.any(loss => loss.orders > 0) {
      found.push(Shortfall { equation, order: Count.of(losses[0].order_left()) })
    }
  }

  found
}

// What the appendix and the warning both say of the equation's left side.
pub fn Shortfall.verdict(self) -> Text {
  outcome = if @order is some(order) { "may only be of order {order}" } else { "may not converge" }
  "{outcome}, since it comes from applying one stencil to the results of another"
}
