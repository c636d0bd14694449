"""Random problems, and what they should come to. The scripts beside this check the program against it.

It solves for its own weights, by elimination, and works in exact fractions.
"""
import functools
import itertools
import math
import random
import re
from collections import namedtuple
from fractions import Fraction

import program

# `own_accuracy` is None if the axis gives none
Axis = namedtuple("Axis", "name points spacing edges own_accuracy", defaults=[None])
# number * (product of powers of parameters and SUMS) * derivative of the field, or a source if that's None
Term = namedtuple("Term", "number powers field orders")
Equation = namedtuple("Equation", "field time_order terms")
# `varying` has the positions of the axes along which p and q vary, in the order of their indexes
Problem = namedtuple("Problem", "axes accuracy equations varying conditions", defaults=[()])
# `axis` is a position, `end` is low or high, and each side is a list of terms
Condition = namedtuple("Condition", "field axis end left right")

FIELDS = ["u", "v", "w"]
SPACINGS = ["h", "3*h/2", "1/7", "2", "(3*a - h)/16", "s", "h/(1 + a)"]
GIVEN_SUM = "a + h/3"  # the value of the parameter s
# None of these is near 0 for values from 1 to 2.
SUMS = ["s", "(a + p)", "(p + a)", "(-3*q + h)", "(1/2 + (a - q)^2)", "(p + s)", "(q - (h - 5)/s^3)"]

ARGUMENTS = {
    "evaluate": ["a", "h", "p", "q", "u", "v", "w", "du_dt", "d2v_dt2"],
    "advance": ["dt", "u", "du_dt", "u_next", "v_previous", "v", "d2v_dt2", "v_next"],
}
WRITES = {"evaluate": ["w", "du_dt", "d2v_dt2"], "set_edges": ["u", "v"], "advance": ["u_next", "v_next"]}
GIVEN_FIELDS = ["u", "v", "v_previous"]
# The arrays that a step starts from, each with its field.
STEPPED_FROM = {"u": "u", "du_dt": "u", "v": "v", "v_previous": "v", "d2v_dt2": "v"}
RESULTS = WRITES["evaluate"] + WRITES["advance"]


# The model


@functools.cache
def compiled(code):
    return compile(code.strip(), "formula", "eval")


def calculate(text, names):
    exact = re.sub(r"(?<![\w^-])(\d+)", r"Fraction(\1)", text).replace("^", "**")
    return eval(compiled(exact), {"Fraction": Fraction}, names)


def points_in(zones):
    return itertools.product(*(range(int(low), int(high) + 1) for low, high in zones))


def points_within(shape):
    return itertools.product(*map(range, shape))


@functools.cache
def solve(order, offsets):
    """The weights on these offsets that are exact for as many powers of x as there are offsets."""
    rows = [
        [Fraction(x) ** k for x in offsets] + [Fraction(math.factorial(k) if k == order else 0)]
        for k in range(len(offsets))
    ]
    for i in range(len(rows)):
        rows[i] = [cell / rows[i][i] for cell in rows[i]]
        for j in range(len(rows)):
            if j != i:
                rows[j] = [a - rows[j][i] * b for a, b in zip(rows[j], rows[i])]
    return {x: row[-1] for x, row in zip(offsets, rows)}


def leading_error(order, weights):
    """The first power above the order for which the weights are wrong, and Taylor's coefficient."""
    for k in itertools.count(order + 1):
        moment = sum(weight * x**k for x, weight in weights.items())
        if moment:
            return k, moment / math.factorial(k)


@functools.cache
def centered(order, accuracy):
    for reach in itertools.count((order + 1) // 2):
        weights = solve(order, range(-reach, reach + 1))
        if leading_error(order, weights)[0] >= order + accuracy:
            return weights


def accuracy_along(problem, axis):
    return axis.own_accuracy or problem.accuracy


def stencil(problem, axis, point, order):
    if order == 0:
        return {0: Fraction(1)}
    accuracy = accuracy_along(problem, axis)
    weights = centered(order, accuracy)
    if axis.edges == "periodic" or all(0 <= point + x < axis.points for x in weights):
        return weights
    start = 0 if point + min(weights) < 0 else axis.points - order - accuracy
    return solve(order, range(start - point, start - point + order + accuracy))


def moved(problem, point, offsets):
    return tuple(
        (i + x) % axis.points if axis.edges == "periodic" else i + x
        for axis, i, x in zip(problem.axes, point, offsets)
    )


def with_given_sum(parameters):
    return parameters | {"s": calculate(GIVEN_SUM, parameters)}


def coefficient(term, parameters):
    return term.number * math.prod(calculate(base, parameters) ** n for base, n in term.powers.items())


def parameters_at(problem, values, point):
    varying = {name: values[name][tuple(point[i] for i in axes)] for name, axes in problem.varying.items()}
    return {"a": values["a"], "h": values["h"]} | varying


def addends(problem, terms, values, point):
    """Yields each product in the sum of the terms, with nothing combined."""
    parameters = with_given_sum(parameters_at(problem, values, point))
    for term in terms:
        value = coefficient(term, parameters)
        if not term.field:
            yield value
            continue
        stencils = []
        for axis, i, order in zip(problem.axes, point, term.orders):
            stencils.append(stencil(problem, axis, i, order).items())
            value /= calculate(axis.spacing, parameters) ** order
        for picks in itertools.product(*stencils):
            sample = values[term.field][moved(problem, point, [x for x, _ in picks])]
            yield value * math.prod(weight for _, weight in picks) * sample


def right_side(problem, equation, values, point):
    return sum(addends(problem, equation.terms, values, point))


def is_on_fixed_edge(problem, point):
    return any(a.edges == "fixed" and i in (0, a.points - 1) for a, i in zip(problem.axes, point))


def edge_point(axis, end):
    return {"low": 0, "high": axis.points - 1}[end]


def fixed_edges(problem):
    return [(i, end) for i, a in enumerate(problem.axes) if a.edges == "fixed" for end in ["low", "high"]]


def conditions_by_edge(problem, field):
    return {(c.axis, c.end): c for c in problem.conditions if c.field == field}


def decider(problem, field, point):
    """The condition that decides the point. It's None for an inner point, and for one that's held."""
    given = conditions_by_edge(problem, field)
    on = [(i, end) for i, end in fixed_edges(problem) if point[i] == edge_point(problem.axes[i], end)]
    return given[max(on)] if on and all(edge in given for edge in on) else None


def undecided(problem, field, array):
    """The array without the points that a condition decides."""
    return {point: value for point, value in array.items() if not decider(problem, field, point)}


def imbalance(problem, condition, values, point):
    """The products on the condition's two sides, which add up to 0 where it's met."""
    left, right = (addends(problem, side, values, point) for side in [condition.left, condition.right])
    return [*left, *(-part for part in right)]


def next_value(problem, equation, values, point):
    """For a point that no condition decides."""
    now = values[equation.field][point]
    if is_on_fixed_edge(problem, point):
        return now
    rate = values[result_name(equation)][point]
    if equation.time_order == 1:
        return now + values["dt"] * rate
    return 2 * now - values[f"{equation.field}_previous"][point] + values["dt"] ** 2 * rate


def shapes(problem):
    """The sizes of each argument of the C functions."""
    grid = [axis.points for axis in problem.axes]
    varying = {name: [grid[i] for i in axes] for name, axes in problem.varying.items()}
    return {"a": [], "h": [], "dt": []} | varying | dict.fromkeys(GIVEN_FIELDS + RESULTS, grid)


def arguments(problem):
    """Maps each C function to the names of its arguments."""
    if not problem.conditions:
        return ARGUMENTS
    return {
        "evaluate": ARGUMENTS["evaluate"],
        "set_edges": list("ahpq") + sorted({condition.field for condition in problem.conditions}),
        "advance": list("ahpq") + ARGUMENTS["advance"],
    }


def declarations(problem, function):
    """The arguments that the C function should have."""
    declared = []
    for name in arguments(problem)[function]:
        sizes = "".join(f"[{size}]" for size in shapes(problem)[name])
        declared.append(f"{'const ' if sizes and name not in WRITES[function] else ''}double {name}{sizes}")
    return declared


# Drawing a problem, and writing it down


def draw_multiple(draw):
    """A term's number and powers."""
    bases = [name for name in "ahpq" if draw.random() < 0.3] + draw.sample(SUMS, draw.choice([0, 0, 1, 2]))
    powers = {base: draw.choice([-5, -2, -1, 1, 2, 4]) for base in bases}
    return Fraction(draw.choice([-3, -1, 1, 1, 2]), draw.choice([1, 1, 4])), powers


def draw_problem(draw, with_own_accuracies):
    names = "xyz"[: draw.choice([1, 1, 2, 2, 3])]
    accuracy = draw.randint(1, [9, 4, 2][len(names) - 1])
    highest = [5, 3, 2][len(names) - 1]

    def term(fields):
        orders = [draw.choice([0, draw.randint(1, highest)]) for _ in names]
        return Term(*draw_multiple(draw), draw.choice(fields * 4 + [None]), orders)

    equations = [
        Equation("w", 0, [term(["u", "v"]) for _ in range(draw.randint(1, 3))]),
        Equation("u", 1, [term(FIELDS) for _ in range(draw.randint(1, 4))]),
        Equation("v", 2, [term(FIELDS) for _ in range(draw.randint(1, 2))]),
    ]
    axes = []
    for index, name in enumerate(names):
        edges = draw.choice(["fixed", "fixed", "periodic"])
        own = draw.randint(1, [9, 6, 3][len(names) - 1]) if with_own_accuracies and draw.random() < 0.7 else None
        orders, along = orders_along(equations, index), own or accuracy
        fewest = max(
            [order + along if edges == "fixed" else len(centered(order, along)) for order in orders],
            default=1,
        )
        axes.append(Axis(name, fewest + draw.choice([0, 1, 3]), draw.choice(SPACINGS), edges, own))
    varying = {"p": [0], "q": draw.sample(range(len(axes)), draw.choice([min(2, len(axes)), len(axes)]))}
    return Problem(axes, accuracy, equations, varying)


def with_conditions(problem, draw):
    """Gives most fixed edges a condition, in any order, and each axis the points that those need."""
    axes, conditions = list(problem.axes), []
    for field, (index, end) in itertools.product("uv", fixed_edges(problem)):
        if draw.random() < 0.3:
            continue
        orders = draw.sample(range([5, 4, 3][len(axes) - 1]), draw.randint(1, 3))
        along = lambda order: [order * (i == index) for i in range(len(axes))]
        terms = [Term(*draw_multiple(draw), field, along(order)) for order in orders]
        terms += [Term(*draw_multiple(draw), None, along(0)) for _ in range(draw.randint(0, 3))]
        draw.shuffle(terms)
        cut = draw.randint(0, len(terms))
        conditions.append(Condition(field, index, end, terms[:cut], terms[cut:]))
        if max(orders):
            needed = max(orders) + accuracy_along(problem, axes[index]) + 1
            axes[index] = axes[index]._replace(points=max(axes[index].points, needed))
    draw.shuffle(conditions)
    return problem._replace(axes=axes, conditions=conditions)


def draw_values(problem, number):
    """Calls `number` for all that the C functions are given. An array maps its points to values."""
    return {
        name: {point: number() for point in points_within(shape)} if shape else number()
        for name, shape in shapes(problem).items()
        if name not in RESULTS
    }


def orders_along(equations, index):
    return {t.orders[index] for e in equations for t in e.terms if t.field} - {0}


def left_side(equation):
    return [equation.field, f"d{equation.field}/dt", f"d2{equation.field}/dt2"][equation.time_order]


def result_name(equation):
    return left_side(equation).replace("/", "_")


def written(problem):
    def term(t):
        parts = [f"({t.number})"] + [f"{name}^{n}" for name, n in t.powers.items()]
        if t.field and any(t.orders):
            below = " ".join(f"d{a.name}^{n}" for a, n in zip(problem.axes, t.orders) if n)
            parts.append(f"d^{sum(t.orders)}{t.field}/{below}")
        elif t.field:
            parts.append(t.field)
        return " * ".join(parts)

    lines = [f"parameter a, h, s = {GIVEN_SUM}", f"accuracy {problem.accuracy}", "field u, v, w"]
    for a in problem.axes:
        ending = f", accuracy {a.own_accuracy}" if a.own_accuracy else ""
        lines += [f"axis {a.name}: {a.points} points, spacing {a.spacing}, {a.edges}{ending}"]
    for name, axes in problem.varying.items():
        lines += [f"parameter {name}({', '.join(problem.axes[i].name for i in axes)})"]
    lines += [f"{left_side(e)} = {' + '.join(map(term, e.terms))}" for e in problem.equations]
    for c in problem.conditions:
        left, right = (" + ".join(map(term, side)) or "0" for side in [c.left, c.right])
        lines += [f"edge {problem.axes[c.axis].name} {c.end}: {left} = {right}"]
    return "\n".join(lines) + "\n"


def features(problem):
    """Yields the hard cases that the problem has."""
    read = [a for i, a in enumerate(problem.axes) if orders_along(problem.equations, i)]
    yield "+".join(sorted(axis.edges for axis in read))
    for axis in read:
        if axis.own_accuracy not in (None, problem.accuracy):
            yield f"a {axis.edges} axis {'above' if axis.own_accuracy > problem.accuracy else 'below'} the file's accuracy"
    for term in (term for e in problem.equations for term in e.terms if term.field):
        if len({accuracy_along(problem, a) for a, n in zip(problem.axes, term.orders) if n}) > 1:
            yield "a mixed derivative of two accuracies"
    q_axes = problem.varying["q"]
    is_q_used = any("q" in term.powers for e in problem.equations for term in e.terms)
    if is_q_used and len(set(shapes(problem)["q"])) > 1:
        yield f"q with unequal sizes, {'in' if q_axes == sorted(q_axes) else 'out of'} the grid's order"
        if len(q_axes) < len(problem.axes):
            yield "q along two of three axes"
    for c in problem.conditions:
        others = {edge in conditions_by_edge(problem, c.field) for edge in fixed_edges(problem) if edge[0] != c.axis}
        yield from ("a corner that's set" if is_set else "a corner that's held" for is_set in others)
        yield f"a condition among {len(fixed_edges(problem)) // 2} fixed axes"
        if any(axis.edges == "periodic" for axis in problem.axes):
            yield "a condition beside a periodic axis"
        if all(term.field and not any(term.orders) for term in c.left + c.right):
            yield "an edge that's set to 0"
        if accuracy_along(problem, problem.axes[c.axis]) != problem.accuracy:
            if {term.orders[c.axis] for term in c.left + c.right} - {0} - orders_along(problem.equations, c.axis):
                yield "a derivative that only a condition has, at its axis's own accuracy"
    if len({c.field for c in problem.conditions}) == 1:
        yield "a field with no condition, beside one that has some"


NEEDED_FEATURES = {
    "fixed", "periodic", "fixed+fixed", "fixed+periodic", "periodic+periodic", "fixed+fixed+periodic",
    "q with unequal sizes, in the grid's order", "q with unequal sizes, out of the grid's order",
    "q along two of three axes", "an axis that's all edge",
    "a corner that's set", "a corner that's held", "a condition among 3 fixed axes", "an edge that's set to 0",
    "a condition beside a periodic axis", "a field with no condition, beside one that has some",
    "a fixed axis above the file's accuracy", "a fixed axis below the file's accuracy",
    "a periodic axis above the file's accuracy", "a periodic axis below the file's accuracy",
    "a mixed derivative of two accuracies", "a derivative that only a condition has, at its axis's own accuracy",
}


def is_all_edge(axis):
    return axis.edges == "fixed" and axis.points <= 2


def for_each_problem(check):
    """Runs the program on each problem, and calls check(problem, draw) with its files in out/.

    Problems 60 to 119 have conditions. From 100 on, most axes have their own accuracy.
    """
    missing = set(NEEDED_FEATURES)
    for seed in range(140):
        draw = random.Random(seed)
        problem = draw_problem(draw, with_own_accuracies=seed >= 100)
        try:
            # Nothing could evolve on an axis that's all edge. Once that's refused, it gets a third point.
            if frozen := next(filter(is_all_edge, problem.axes), None):
                run = program.run(written(problem))
                assert run.returncode == 1 and f"edges of {frozen.name}," in run.stderr, run
                problem = problem._replace(axes=[a._replace(points=3) if is_all_edge(a) else a for a in problem.axes])
                missing -= {"an axis that's all edge"}
            if 60 <= seed < 120:
                problem = with_conditions(problem, draw)
            missing -= set(features(problem))
            program.write_files(written(problem))
            check(problem, draw)
        except Exception:
            print(f"This problem failed, from seed {seed}:\n{written(problem)}")
            raise
    assert not missing, f"no problem had {missing}"
