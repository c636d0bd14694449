// Works out all the weights for a problem. Every output is written from one Scheme.
import ./boundary { decided_block, decides }
import ./fraction { Fraction, Ratio }
import ./grid { Axis, End, Placement, Zone, covers, is_in_grid, reach }
import ./linear { Derivative, Factor, Sum, Term }
import ./problem { Condition, Equation, Mistake, Problem }
import ./spelling { SpelledSum }
import ./stencil { Count, Stencil }
import ./time_step { TimeStep }
import ./whole_sums { WholeSums }

// The stencils for one derivative along one axis. If only conditions use it, they're just those at
// their edges.
pub data AxisDerivative { axis: Size, order: Count, placements: List<Placement> }

// A field's value, at these offsets from the point being worked out, one for each axis.
pub data Sample { field: Text, offsets: List<Int> }

// With no sample, this is a source: the weight stands alone. The weight is never zero.
pub data Entry { sample: Sample?, weight: Fraction }

// The factor times the sum of the entries.
pub data Group { factor: Factor, entries: List<Entry> }

// An equation's right side on a block of the grid, which has one zone for each axis. It's the sum
// of the groups. No two groups have the same factor, and no two entries in one the same sample.
// `sums` is what their factors refer to.
pub data Formula { block: List<Zone>, groups: List<Group>, sums: WholeSums }

// It has a step if its left side is a derivative in time.
pub data DiscreteEquation { equation: Equation, formulas: List<Formula>, step: TimeStep? }

// The field's value on the block that a condition decides.
pub data EdgeFormula { condition: Condition, formula: Formula }

// `edge_formulas` is in the order that they have to be set.
pub type Scheme {
  pub readonly problem: Problem,
  pub readonly derivatives: List<AxisDerivative>,
  pub readonly equations: List<DiscreteEquation>,
  pub readonly edge_formulas: List<EdgeFormula>,
}
  // Each stencil has its own axis's accuracy, whether an equation uses it or a condition does.
  claim every derivative in @derivatives { has_its_axis_accuracy(@problem.axes, derivative) }

  // Every point of the grid gets exactly one formula for each equation.
  claim @equations.size == @problem.equations.size
  claim every discrete in @equations {
    every point: List<Int> {
      if is_in_grid(@problem.axes, point) {
        discrete.formulas.count(formula => covers(formula.block, point)) == 1
      }
    }
  }

  claim every discrete in @equations {
    every formula in discrete.formulas { formula.block.size == @problem.axes.size }
  }

  // Each condition has a formula, for just the points that it decides.
  claim @edge_formulas.size == @problem.conditions.size
  claim every condition in @problem.conditions {
    any it in @edge_formulas { it.condition == condition }
  }

  claim every it in @edge_formulas { is_for_decided_points(@problem, it.condition, it.formula) }

  // The earlier axes are set first, and no formula reads the value that it replaces.
  claim every i in 1..@edge_formulas.size {
    @edge_formulas[i - 1].condition.edge.axis <= @edge_formulas[i].condition.edge.axis
  }

  claim every it in @edge_formulas { skips_point(it.formula.groups) }

spec fn has_its_axis_accuracy(axes: [Axis], derivative: AxisDerivative) -> Bool {
  derivative.axis < axes.size and every placed in derivative.placements {
    has_accuracy(placed.stencil, derivative.order, axes[derivative.axis].accuracy)
  }
}

// It's as exact as the accuracy promises, and at most a point wider than that needs.
spec fn has_accuracy(stencil: Stencil, order: Count, accuracy: Count) -> Bool {
  stencil.derivative == order
    and stencil.degree >= order + accuracy - 1
    and stencil.size() <= order + accuracy + 1
}

spec fn is_for_decided_points(problem: Problem, condition: Condition, formula: Formula) -> Bool {
  formula.block.size == problem.axes.size and every point: List<Int> {
    if is_in_grid(problem.axes, point) {
      covers(formula.block, point) == decides(
        problem.axes,
        problem.edges_with_condition(condition.field),
        condition.edge,
        point,
      )
    }
  }
}

spec fn skips_point(groups: [Group]) -> Bool {
  every group in groups {
    every entry in group.entries {
      if entry.sample is some(sample) {
        any offset in sample.offsets { offset != 0 }
      }
    }
  }
}

// The stencils for a derivative at just the ends whose conditions use it.
fn edge_placements(axis: Axis, conditions: [Condition], order: Count) -> List<Placement> {
  claim every placed in result { has_accuracy(placed.stencil, order, axis.accuracy) }

  var placements = List<Placement>()
  for end in End.all {
    if conditions.any(it => it.edge.end == end and it.orders().has(order)) {
      placements.push(axis.placement_at(end, order))
    }
  }

  placements
}

fn derivatives_along(problem: Problem, index: Size) -> List<AxisDerivative> {
  claim every derivative in result { has_its_axis_accuracy(problem.axes, derivative) }

  axis = problem.axes[index]
  orders = Set.of(problem.equations.flat_map(equation => equation.orders_along(index)))
  conditions = problem.conditions.filter(condition => condition.edge.axis == index)
  edge_orders = Set.of(conditions.flat_map(condition => condition.orders()))
  var derivatives = List<AxisDerivative>()
  for order in orders.union(edge_orders).keys().sorted() {
    placements = if orders.has(order) {
      axis.placements(order)
    } else {
      edge_placements(axis, conditions, order)
    }

    derivatives.push(AxisDerivative { axis: index, order, placements })
  }

  derivatives
}

fn solve_derivatives(problem: Problem) -> List<AxisDerivative> {
  claim every derivative in result { has_its_axis_accuracy(problem.axes, derivative) }

  var derivatives = List<AxisDerivative>()
  for index in 0..problem.axes.size { derivatives.append(derivatives_along(problem, index)) }

  derivatives
}

// Cuts each block along the next axis.
fn cut_along(blocks: [List<Zone>], axis: Size, zones: [Zone]) -> List<List<Zone>> {
  proved require every block in blocks { block.size == axis }
  claim every block in result { block.size == axis + 1 }
  claim every point: List<Int> {
    if axis < point.size and zones.count(zone => zone.has(point[axis])) == 1 {
      result.count(block => covers(block, point)) == blocks.count(block => covers(block, point))
    }
  }

  var cut = List<List<Zone>>()
  for block in blocks { cut.append(pieces_of(block, zones)) }

  cut
}

fn pieces_of(block: List<Zone>, zones: [Zone]) -> List<List<Zone>> {
  claim every piece in result { piece.size == block.size + 1 }
  claim every point: List<Int> {
    if block.size < point.size {
      result.count(piece => covers(piece, point))
        == if covers(block, point) { zones.count(zone => zone.has(point[block.size])) } else { 0 }
    }
  }

  zones.map(zone => block + [zone])
}

proof fn is_in_one_zone(zones: [Zone], points: Count, position: Int) {
  require every point in 0..points { zones.count(zone => zone.has(point)) == 1 }
  require 0 <= position < points
  claim zones.count(zone => zone.has(position)) == 1
}

// Cuts the grid into blocks, in each of which all of the equation's stencils stay the same.
fn blocks_for(problem: Problem, equation: Equation) -> List<List<Zone>> {
  claim every block in result { block.size == problem.axes.size }
  claim every point: List<Int> {
    if is_in_grid(problem.axes, point) { result.count(block => covers(block, point)) == 1 }
  }

  var blocks: List<List<Zone>> = [[]]
  for index, axis in problem.axes {
    invariant every block in blocks { block.size == index }

    // Along the axes so far, each point is in one block.
    invariant every point: List<Int> {
      if is_in_grid(problem.axes, point) { blocks.count(block => covers(block, point)) == 1 }
    }

    margin = if equation.orders_along(index).last() is some(highest) {
      reach(highest, axis.accuracy)
    } else {
      0
    }

    zones = axis.zones(margin)

    // What `zones` claims of each position on the axis holds for each point of the grid.
    prove every point: List<Int> {
      if is_in_grid(problem.axes, point) { zones.count(zone => zone.has(point[index])) == 1 }
    } by {
      is_in_one_zone(zones, axis.points, point[index])
    }

    blocks = cut_along(blocks, index, zones)
  }

  blocks
}

// The offsets and weights for a derivative along one axis. Order 0 is the value at the point.
fn weights_along(
  solved: [AxisDerivative],
  axis: Size,
  order: Size,
  zone: Zone,
) -> List<(Int, Fraction)> {
  if order == 0 { return [(0, Fraction.whole(1))] }
  derivative = solved.first_where(it => it.axis == axis and it.order == order)
    else panic("every derivative in the problem was solved for")
  placed = derivative.placements.first_where(it => it.zone.has(zone.from) and it.zone.has(zone.to))
    else panic("a block lies within one zone of each of its stencils")
  placed.stencil.by_offset()
}

// A mixed derivative applies one stencil after another, so its weights are their products.
fn entries_for(
  solved: [AxisDerivative],
  coefficient: Fraction,
  derivative: Derivative?,
  block: [Zone],
) -> List<Entry> {
  Derivative { field, orders } =
    derivative else return [Entry { sample: none, weight: coefficient }]
  var products: List<(List<Int>, Fraction)> = [([], coefficient)]
  for axis, order in orders {
    along = weights_along(solved, axis, order, block[axis])
    products = products.flat_map(((offsets, product)) => {
      along.map(((offset, weight)) => (offsets + [offset], product.times(weight)))
    })
  }

  products.map(((offsets, weight)) => Entry { sample: Sample { field, offsets }, weight })
}

// Divides each term by the spacings that its derivative calls for, as stencils have a spacing of 1.
fn over_spacings(sum: Sum, spacings: [SpelledSum]) -> Sum {
  var scaled = Sum.zero()
  for term, coefficient in sum.terms {
    var product = Sum.of(term, coefficient)
    if term.derivative is some(derivative) {
      for axis, order in derivative.orders {
        product = product.times(spacings[axis].sum.inverse().power(order))
      }
    }

    scaled.add(product)
  }

  scaled
}

fn in_reading_order(entries: [Entry]) -> List<Entry> {
  entries.sorted_by(entry => match entry.sample {
    some(sample) => (sample.field, sample.offsets)
    none => ("", [])
  })
}

// The sum of the weights that the first `count` entries give to a sample.
spec fn total_weight(entries: [Entry], count: Int, sample: Sample?) -> Ratio {
  claim result.below > 0

  entry = entries.get(count - 1) else return Ratio { above: 0, below: 1 }
  before = total_weight(entries, count - 1, sample)
  if entry.sample == sample { before.plus(entry.weight.ratio()) } else { before }
}

fn add_up(entries: [Entry]) -> Map<Sample?, Fraction> {
  claim every sample: Sample? {
    total = total_weight(entries, entries.size, sample)
    if result.get(sample) is some(weight) { weight.equals(total) } else { total.above == 0 }
  }

  var totals = Map<Sample?, Fraction>()
  for at, entry in entries {
    invariant every sample: Sample? {
      so_far = total_weight(entries, at, sample)
      if totals.get(sample) is some(weight) { weight.equals(so_far) } else { so_far.above == 0 }
    }

    edit total = totals.get_or_insert(entry.sample, Fraction.whole(0))
    total = total.plus(entry.weight)
  }

  totals
}

fn merged(entries: [Entry]) -> List<Entry> {
  // Each weight is the exact sum of those for its sample.
  claim every entry in result {
    entry.weight.equals(total_weight(entries, entries.size, entry.sample))
  }

  // A sample is listed once, unless its weights cancel.
  claim every sample: Sample? {
    result.count(entry => entry.sample == sample)
      == if total_weight(entries, entries.size, sample).above == 0 { 0 } else { 1 }
  }

  var kept = List<Entry>()
  for sample, weight in add_up(entries) {
    if not weight.is_zero() { kept.push(Entry { sample, weight }) }
  }

  in_reading_order(kept)
}

fn combine(solved: [AxisDerivative], scaled: Sum, block: [Zone]) -> List<Group> {
  var by_factor = Map<Factor, List<Entry>>()
  for term, coefficient in scaled.terms {
    entries = entries_for(solved, coefficient, term.derivative, block)
    by_factor.get_or_insert(term.factor, []).append(entries)
  }

  groups = by_factor.map((factor, entries) => Group { factor, entries: merged(entries) })
  groups.filter(group => not group.entries.is_empty())
}

fn Entry.is_at_point(self) -> Bool {
  @sample is some(sample) and sample.offsets.all(offset => offset == 0)
}

// The weight that the groups give to the value at the point itself.
fn weight_at_point(groups: [Group]) -> Sum {
  var weight = Sum.zero()
  for group in groups {
    if group.entries.first_where(entry => entry.is_at_point()) is some(entry) {
      weight.add(Sum.of(Term { factor: group.factor, derivative: none }, entry.weight))
    }
  }

  weight
}

// Solves `groups = 0` for the value at the point. Returns none if that has the weight 0.
fn solved_for_point(edit sums: WholeSums, groups: [Group]) -> List<Group>? {
  claim if succeeds and result is some(solved) { skips_point(solved) }

  weight = weight_at_point(groups)
  first = try weight.terms.values().first()

  // The weight is written with a positive first term, whichever side it came from.
  divisor = if first.is_negative() {
    sums.as_whole(weight.negated())
  } else {
    sums.as_whole(weight).negated()
  }

  (factor, number) = divisor.inverse().as_product() else panic("an inverse is one term")
  groups
    .map(group => Group {
      factor: group.factor.times(factor),
      entries: group.entries
        .filter(entry => not entry.is_at_point())
        .map(entry => Entry { sample: entry.sample, weight: entry.weight.times(number) }),
    })
    .filter(group => not group.entries.is_empty())
}

fn edge_formula(problem: Problem, solved: [AxisDerivative], condition: Condition) -> Formula {
  claim if succeeds {
    is_for_decided_points(problem, condition, result) and skips_point(result.groups)
  }

  place = condition.place
  block = decided_block(problem.axes, problem.edges_with_condition(condition.field), condition.edge)
  var sums = condition.sums
  groups = {
    balance = combine(solved, over_spacings(condition.balance, problem.spacings), block)
    solved_for_point(edit sums, balance)
  } catch e {
    fail Mistake { place, message: e.message }
  }

  message = "this gives the edge value the weight 0, so it can't be solved for it"
  Formula { block, groups: groups else fail Mistake { place, message }, sums }
}

// An edge's formula reads the edges of earlier axes, so those come first.
fn solve_conditions(problem: Problem, solved: [AxisDerivative]) -> List<EdgeFormula> {
  claim if succeeds {
    result.size == problem.conditions.size and every condition in problem.conditions {
      any it in result { it.condition == condition }
    }
  }

  var formulas = List<EdgeFormula>()
  for condition in problem.conditions.sorted_by(it => it.edge.axis) {
    formulas.push(EdgeFormula { condition, formula: edge_formula(problem, solved, condition) })
  }

  formulas
}

// Fails if dividing by a spacing makes a power or a number too large, or a condition is unsolvable.
pub fn Scheme.new(take problem: Problem) -> Scheme {
  derivatives = solve_derivatives(problem)
  edge_formulas = solve_conditions(problem, derivatives)
  var equations = List<DiscreteEquation>()
  for equation in problem.equations {
    invariant every discrete in equations {
      every point: List<Int> {
        if is_in_grid(problem.axes, point) {
          discrete.formulas.count(formula => covers(formula.block, point)) == 1
        }
      }
    }

    scaled = over_spacings(equation.right, problem.spacings)
    formulas = blocks_for(problem, equation).map(block => {
      Formula { block, groups: combine(derivatives, scaled, block), sums: equation.sums }
    })

    step = Count.of(equation.time_order).map(order => TimeStep(order))
    equations.push(DiscreteEquation { equation, formulas, step })
  }

  Scheme { problem, derivatives, equations, edge_formulas }
}

// The stencils in time that the equations use, each once.
pub fn Scheme.time_stencils(self) -> List<Stencil> {
  var stencils = @equations.filter_map(it => it.step?.stencil).sorted_by(it => it.derivative)
  stencils.dedup_by(it => it.derivative)
  stencils
}
