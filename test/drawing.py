"""Draws the model's problems and values at random, and writes a problem down as a user would."""
import itertools
from fractions import Fraction

from model import (
    GIVEN_SUM, RESULTS, Axis, Condition, Equation, Problem, Term, accuracy_along, centered, fixed_edges, left_side,
    orders_along, points_within, shapes,
)

FIELDS = ["u", "v", "w"]
SPACINGS = ["h", "3*h/2", "1/7", "2", "(3*a - h)/16", "s", "h/(1 + a)"]
# None of these is near 0 for values from 1 to 2.
SUMS = ["s", "(a + p)", "(p + a)", "(-3*q + h)", "(1/2 + (a - q)^2)", "(p + s)", "(q - (h - 5)/s^3)"]


def draw_multiple(draw):
    """A term's number and powers."""
    bases = [name for name in "ahpq" if draw.random() < 0.3] + draw.sample(SUMS, draw.choice([0, 0, 1, 2]))
    powers = {base: draw.choice([-5, -2, -1, 1, 2, 4]) for base in bases}
    return Fraction(draw.choice([-3, -1, 1, 1, 2]), draw.choice([1, 1, 4])), powers


def draw_problem(draw, with_own_accuracies):
    names = "xyz"[: draw.choice([1, 1, 2, 2, 3])]
    accuracy = draw.randint(1, [9, 4, 2][len(names) - 1])
    highest = [5, 3, 2][len(names) - 1]

    def term(fields):
        orders = [draw.choice([0, draw.randint(1, highest)]) for _ in names]
        return Term(*draw_multiple(draw), draw.choice(fields * 4 + [None]), orders)

    equations = [
        Equation("w", 0, [term(["u", "v"]) for _ in range(draw.randint(1, 3))]),
        Equation("u", 1, [term(FIELDS) for _ in range(draw.randint(1, 4))]),
        Equation("v", 2, [term(FIELDS) for _ in range(draw.randint(1, 2))]),
    ]
    axes = []
    for index, name in enumerate(names):
        kind = draw.choice(["fixed", "fixed", "periodic"])
        own = draw.randint(1, [9, 6, 3][len(names) - 1]) if with_own_accuracies and draw.random() < 0.7 else None
        orders, along = orders_along(equations, index), own or accuracy
        fewest = max(
            [order + along if kind == "fixed" else len(centered(order, along)) for order in orders],
            default=1,
        )
        axes.append(Axis(name, fewest + draw.choice([0, 1, 3]), draw.choice(SPACINGS), kind, own))
    varying = {"p": [0], "q": draw.sample(range(len(axes)), draw.choice([min(2, len(axes)), len(axes)]))}
    return Problem(axes, accuracy, equations, varying)


def with_conditions(problem, draw):
    """Gives most fixed edges a condition, in any order, and each axis the points that those need."""
    axes, conditions = list(problem.axes), []
    for field, (index, end) in itertools.product("uv", fixed_edges(problem)):
        if draw.random() < 0.3:
            continue
        orders = draw.sample(range([5, 4, 3][len(axes) - 1]), draw.randint(1, 3))
        along = lambda order: [order * (i == index) for i in range(len(axes))]
        terms = [Term(*draw_multiple(draw), field, along(order)) for order in orders]
        terms += [Term(*draw_multiple(draw), None, along(0)) for _ in range(draw.randint(0, 3))]
        draw.shuffle(terms)
        cut = draw.randint(0, len(terms))
        conditions.append(Condition(field, index, end, terms[:cut], terms[cut:]))
        if max(orders):
            needed = max(orders) + accuracy_along(problem, axes[index]) + 1
            axes[index] = axes[index]._replace(points=max(axes[index].points, needed))
    draw.shuffle(conditions)
    return problem._replace(axes=axes, conditions=conditions)


def draw_values(problem, number):
    """Calls `number` for all that the C functions are given. An array maps its points to values."""
    return {
        name: {point: number() for point in points_within(shape)} if shape else number()
        for name, shape in shapes(problem).items()
        if name not in RESULTS
    }


def written(problem):
    def term(t):
        parts = [f"({t.number})"] + [f"{name}^{n}" for name, n in t.powers.items()]
        if t.field and any(t.orders):
            below = " ".join(f"d{a.name}^{n}" for a, n in zip(problem.axes, t.orders) if n)
            parts.append(f"d^{sum(t.orders)}{t.field}/{below}")
        elif t.field:
            parts.append(t.field)
        return " * ".join(parts)

    lines = [f"parameter a, h, s = {GIVEN_SUM}", f"accuracy {problem.accuracy}", "field u, v, w"]
    for a in problem.axes:
        ending = f", accuracy {a.own_accuracy}" if a.own_accuracy else ""
        lines += [f"axis {a.name}: {a.points} points, spacing {a.spacing}, {a.kind}{ending}"]
    for name, axes in problem.varying.items():
        lines += [f"parameter {name}({', '.join(problem.axes[i].name for i in axes)})"]
    lines += [f"{left_side(e)} = {' + '.join(map(term, e.terms))}" for e in problem.equations]
    for c in problem.conditions:
        left, right = (" + ".join(map(term, side)) or "0" for side in [c.left, c.right])
        lines += [f"edge {problem.axes[c.axis].name} {c.end}: {left} = {right}"]
    return "\n".join(lines) + "\n"
