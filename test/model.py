"""What a problem should come to. The scripts beside this check the program against it.

It solves for its own weights, by elimination, and works in exact fractions.
"""
import functools
import itertools
import math
import re
from collections import namedtuple
from fractions import Fraction

# `own_accuracy` is None if the axis gives none
Axis = namedtuple("Axis", "name points spacing kind own_accuracy", defaults=[None])
# number * (product of powers of parameters and sums) * derivative of the field, or a source if that's None
Term = namedtuple("Term", "number powers field orders")
Equation = namedtuple("Equation", "field time_order terms")
# `varying` has the positions of the axes along which p and q vary, in the order of their indexes
Problem = namedtuple("Problem", "axes accuracy equations varying conditions", defaults=[()])
# `axis` is a position, `end` is low or high, and each side is a list of terms
Condition = namedtuple("Condition", "field axis end left right")

GIVEN_SUM = "a + h/3"  # the value of the parameter s

ARGUMENTS = {
    "evaluate": ["a", "h", "p", "q", "u", "v", "w", "du_dt", "d2v_dt2"],
    "advance": ["dt", "u", "du_dt", "u_next", "v_previous", "v", "d2v_dt2", "v_next"],
}
WRITES = {"evaluate": ["w", "du_dt", "d2v_dt2"], "set_edges": ["u", "v"], "advance": ["u_next", "v_next"]}
GIVEN_FIELDS = ["u", "v", "v_previous"]
# The arrays that a step starts from, each with its field.
STEPPED_FROM = {"u": "u", "du_dt": "u", "v": "v", "v_previous": "v", "d2v_dt2": "v"}
RESULTS = WRITES["evaluate"] + WRITES["advance"]


@functools.cache
def compiled(code):
    return compile(code.strip(), "formula", "eval")


def calculate(text, names):
    exact = re.sub(r"(?<![\w^-])(\d+)", r"Fraction(\1)", text).replace("^", "**")
    return eval(compiled(exact), {"Fraction": Fraction}, names)


def points_in(zones):
    return itertools.product(*(range(int(low), int(high) + 1) for low, high in zones))


def points_within(shape):
    return itertools.product(*map(range, shape))


@functools.cache
def solve(order, offsets):
    """The weights on these offsets that are exact for as many powers of x as there are offsets."""
    rows = [
        [Fraction(x) ** k for x in offsets] + [Fraction(math.factorial(k) if k == order else 0)]
        for k in range(len(offsets))
    ]
    for i in range(len(rows)):
        rows[i] = [cell / rows[i][i] for cell in rows[i]]
        for j in range(len(rows)):
            if j != i:
                rows[j] = [a - rows[j][i] * b for a, b in zip(rows[j], rows[i])]
    return {x: row[-1] for x, row in zip(offsets, rows)}


def leading_error(order, weights):
    """The first power above the order for which the weights are wrong, and Taylor's coefficient."""
    for k in itertools.count(order + 1):
        moment = sum(weight * x**k for x, weight in weights.items())
        if moment:
            return k, moment / math.factorial(k)


@functools.cache
def centered(order, accuracy):
    for reach in itertools.count((order + 1) // 2):
        weights = solve(order, range(-reach, reach + 1))
        if leading_error(order, weights)[0] >= order + accuracy:
            return weights


def accuracy_along(problem, axis):
    return axis.own_accuracy or problem.accuracy


def stencil(problem, axis, point, order):
    if order == 0:
        return {0: Fraction(1)}
    accuracy = accuracy_along(problem, axis)
    weights = centered(order, accuracy)
    if axis.kind == "periodic" or all(0 <= point + x < axis.points for x in weights):
        return weights
    start = 0 if point + min(weights) < 0 else axis.points - order - accuracy
    return solve(order, range(start - point, start - point + order + accuracy))


def moved(problem, point, offsets):
    return tuple(
        (i + x) % axis.points if axis.kind == "periodic" else i + x
        for axis, i, x in zip(problem.axes, point, offsets)
    )


def with_given_sum(parameters):
    return parameters | {"s": calculate(GIVEN_SUM, parameters)}


def coefficient(term, parameters):
    return term.number * math.prod(calculate(base, parameters) ** n for base, n in term.powers.items())


def parameters_at(problem, values, point):
    varying = {name: values[name][tuple(point[i] for i in axes)] for name, axes in problem.varying.items()}
    return {"a": values["a"], "h": values["h"]} | varying


def addends(problem, terms, values, point):
    """Yields each product in the sum of the terms, with nothing combined."""
    parameters = with_given_sum(parameters_at(problem, values, point))
    for term in terms:
        value = coefficient(term, parameters)
        if not term.field:
            yield value
            continue
        stencils = []
        for axis, i, order in zip(problem.axes, point, term.orders):
            stencils.append(stencil(problem, axis, i, order).items())
            value /= calculate(axis.spacing, parameters) ** order
        for picks in itertools.product(*stencils):
            sample = values[term.field][moved(problem, point, [x for x, _ in picks])]
            yield value * math.prod(weight for _, weight in picks) * sample


def right_side(problem, equation, values, point):
    return sum(addends(problem, equation.terms, values, point))


def is_on_fixed_edge(problem, point):
    return any(a.kind == "fixed" and i in (0, a.points - 1) for a, i in zip(problem.axes, point))


def edge_point(axis, end):
    return {"low": 0, "high": axis.points - 1}[end]


def fixed_edges(problem):
    return [(i, end) for i, a in enumerate(problem.axes) if a.kind == "fixed" for end in ["low", "high"]]


def conditions_by_edge(problem, field):
    return {(c.axis, c.end): c for c in problem.conditions if c.field == field}


def decider(problem, field, point):
    """The condition that decides the point. It's None for an inner point, and for one that's held."""
    given = conditions_by_edge(problem, field)
    on = [(i, end) for i, end in fixed_edges(problem) if point[i] == edge_point(problem.axes[i], end)]
    return given[max(on)] if on and all(edge in given for edge in on) else None


def undecided(problem, field, array):
    """The array without the points that a condition decides."""
    return {point: value for point, value in array.items() if not decider(problem, field, point)}


def imbalance(problem, condition, values, point):
    """The products on the condition's two sides, which add up to 0 where it's met."""
    left, right = (addends(problem, side, values, point) for side in [condition.left, condition.right])
    return [*left, *(-part for part in right)]


def next_value(problem, equation, values, point):
    """For a point that no condition decides."""
    now = values[equation.field][point]
    if is_on_fixed_edge(problem, point):
        return now
    rate = values[result_name(equation)][point]
    if equation.time_order == 1:
        return now + values["dt"] * rate
    return 2 * now - values[f"{equation.field}_previous"][point] + values["dt"] ** 2 * rate


def shapes(problem):
    """The sizes of each argument of the C functions."""
    grid = [axis.points for axis in problem.axes]
    varying = {name: [grid[i] for i in axes] for name, axes in problem.varying.items()}
    return {"a": [], "h": [], "dt": []} | varying | dict.fromkeys(GIVEN_FIELDS + RESULTS, grid)


def arguments(problem):
    """Maps each C function to the names of its arguments."""
    if not problem.conditions:
        return ARGUMENTS
    return {
        "evaluate": ARGUMENTS["evaluate"],
        "set_edges": list("ahpq") + sorted({condition.field for condition in problem.conditions}),
        "advance": list("ahpq") + ARGUMENTS["advance"],
    }


def declarations(problem, function):
    """The arguments that the C function should have."""
    declared = []
    for name in arguments(problem)[function]:
        sizes = "".join(f"[{size}]" for size in shapes(problem)[name])
        declared.append(f"{'const ' if sizes and name not in WRITES[function] else ''}double {name}{sizes}")
    return declared


def orders_along(equations, index):
    return {t.orders[index] for e in equations for t in e.terms if t.field} - {0}


def left_side(equation):
    return [equation.field, f"d{equation.field}/dt", f"d2{equation.field}/dt2"][equation.time_order]


def result_name(equation):
    return left_side(equation).replace("/", "_")
