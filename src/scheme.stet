// Works out all the weights for a problem. Every output is written from one Scheme.
import ./grid { Placement }
import ./problem { Problem }
import ./stencil { Count }

// The stencils for one derivative along one axis.
pub data AxisDerivative { axis: Size, order: Count, placements: List<Placement> }

pub type Scheme { pub readonly problem: Problem, pub readonly derivatives: List<AxisDerivative> }

pub fn Scheme.new(take problem: Problem) -> Scheme {
  var derivatives = List<AxisDerivative>()
  for index, axis in problem.axes {
    orders = Set.of(problem.equations.flat_map(equation => equation.orders_along(index)))
    for order in orders.keys().sorted() {
      placements = axis.placements(order, problem.accuracy)
      derivatives.push(AxisDerivative { axis: index, order, placements })
    }
  }

  Scheme { problem, derivatives }
}
