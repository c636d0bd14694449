// The grid, the equations and the conditions that a user describes. Only `parse` makes a Problem.
part problem/reader, problem/checks

import scan { LineIndex, ParseError, Position, Scanner }
import ./balance { balance_of }
import ./boundary { Edge }
import ./expression {
  Scope, TimeInSum, name_characters, read_count, read_derivative, read_name, read_sum, read_whole,
  time, token_start,
}
import ./grid { Axis, AxisKind, End, points_needed }
import ./linear { Sum }
import ./operands { Addends }
import ./spelling { SpelledSum, Spelling }
import ./stencil { Count }
import ./whole_sums { WholeSums }

// The left side is the field itself, or its first or second derivative in time.
pub type TimeOrder = Int where 0 <= it <= 2

// `sums` has the whole sums of the right side, and of the spacings that it's divided by. `place`
// is where it begins in the file.
pub data Equation {
  field: Text,
  time_order: TimeOrder,
  right: Sum,
  sums: WholeSums,
  place: Position,
}

// What has to hold for a field on an edge. `left` and `right` are its sides, and `balance` is their
// difference, with at most one term that has no field. `sums` and `place` are as for an equation.
pub data Condition {
  field: Text,
  edge: Edge,
  left: Sum,
  right: Sum,
  balance: Sum,
  sums: WholeSums,
  place: Position,
}

// Why a file is refused.
pub data Mistake { place: Position, message: Text }

// It varies along these axes, as a density profile does. With none, it's a constant.
pub data Parameter { name: Text, axes: List<Size> }

// Each axis has enough points for every derivative along it. `spacings` has one term, with no
// field, for each axis. `parameters` leaves out those that the file gives a value.
pub type Problem {
  pub readonly axes: List<Axis>,
  pub readonly spacings: List<SpelledSum>,
  pub readonly parameters: List<Parameter>,
  pub readonly fields: List<Text>,
  pub readonly equations: List<Equation>,
  pub readonly conditions: List<Condition>,
}
  // If a field evolves, the grid has a point that's on no fixed edge, for a time step to change.
  claim every equation in @equations {
    equation.time_order == 0 or every axis in @axes { has_inner_point(axis.kind, axis.points) }
  }

  // No derivative needs a stencil that's too wide to solve for.
  claim every equation in @equations { is_narrow_enough(@axes, equation.right) }
  claim every condition in @conditions { is_narrow_enough(@axes, condition.balance) }

spec fn is_narrow_enough(axes: [Axis], sum: Sum) -> Bool {
  every term, _ in sum.terms {
    every i, axis in axes {
      if term.derivative is some(it) and it.orders.get(i) is some(order) and order > 0 {
        order + axis.accuracy <= if axis.kind == :fixed { 256 } else { 1024 }
      }
    }
  }
}

// Point 1 is the first that may lie between an axis's two edges.
spec fn has_inner_point(kind: AxisKind, points: Count) -> Bool {
  kind == :periodic or 1 < points - 1
}

// The left side, as a user would write it.
pub fn Equation.left(self) -> Text {
  match @time_order {
    0 => @field
    1 => "d{@field}/dt"
    else => "d2{@field}/dt2"
  }
}

// The orders in which the sum differentiates along an axis, lowest first.
fn orders_in(sum: Sum, axis: Size) -> List<Count> {
  Set.of(sum.derivatives().filter_map(it => Count.of(it.orders[axis]))).keys().sorted()
}

pub fn Equation.orders_along(self, axis: Size) -> List<Count> { orders_in(@right, axis) }

fn Equation.reads(self, field: Str) -> Bool { @right.derivatives().any(it => it.field == field) }

// The orders of its derivatives, which are all along its edge's axis.
pub fn Condition.orders(self) -> List<Count> { orders_in(@balance, @edge.axis) }

// Whether an equation gives the field itself, and not its change in time.
pub fn Problem.defines(self, field: Str) -> Bool {
  @equations.any(equation => equation.field == field and equation.time_order == 0)
}

// The equations that give a derivative in time.
pub fn Problem.evolving(self) -> List<Equation> {
  @equations.filter(equation => equation.time_order > 0)
}

pub fn Problem.edges_with_condition(self, field: Str) -> List<Edge> {
  claim every edge: Edge {
    result.has(edge) == any it in @conditions { it.field == field and it.edge == edge }
  }

  @conditions.filter(condition => condition.field == field).map(condition => condition.edge)
}

// The parameters that have no value, and then the fields.
pub fn Problem.names(self) -> List<Text> { @parameters.map(parameter => parameter.name) + @fields }

pub fn Problem.parameter(self, name: Str) -> read Parameter {
  @parameters.first_where(it => it.name == name) else panic("a factor holds declared parameters")
}
