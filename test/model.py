"""Random problems, and what they should come to. The scripts beside this check the program against it.

It solves for its own weights, by elimination, and works in exact fractions.
"""
import functools
import itertools
import math
import os
import random
import re
import subprocess
from collections import namedtuple
from fractions import Fraction

Axis = namedtuple("Axis", "name points spacing edges")
# number * (product of parameters' powers) * derivative of the field, or a source if that's None
Term = namedtuple("Term", "number powers field orders")
Equation = namedtuple("Equation", "field time_order terms")
Problem = namedtuple("Problem", "axes accuracy equations")

FIELDS = ["u", "v", "w"]
SPACINGS = ["h", "3*h/2", "1/7", "2"]


# The model


@functools.cache
def compiled(code):
    return compile(code.strip(), "formula", "eval")


def calculate(text, names):
    exact = re.sub(r"(?<![\w^-])(\d+)", r"Fraction(\1)", text).replace("^", "**")
    return eval(compiled(exact), {"Fraction": Fraction}, names)


def points_in(zones):
    return itertools.product(*(range(int(low), int(high) + 1) for low, high in zones))


@functools.cache
def solve(order, offsets):
    """The weights on these offsets that are exact for as many powers of x as there are offsets."""
    rows = [
        [Fraction(x) ** k for x in offsets] + [Fraction(math.factorial(k) if k == order else 0)]
        for k in range(len(offsets))
    ]
    for i in range(len(rows)):
        rows[i] = [cell / rows[i][i] for cell in rows[i]]
        for j in range(len(rows)):
            if j != i:
                rows[j] = [a - rows[j][i] * b for a, b in zip(rows[j], rows[i])]
    return {x: row[-1] for x, row in zip(offsets, rows)}


def leading_error(order, weights):
    """The first power above the order for which the weights are wrong, and Taylor's coefficient."""
    for k in itertools.count(order + 1):
        moment = sum(weight * x**k for x, weight in weights.items())
        if moment:
            return k, moment / math.factorial(k)


@functools.cache
def centered(order, accuracy):
    for reach in itertools.count((order + 1) // 2):
        weights = solve(order, range(-reach, reach + 1))
        if leading_error(order, weights)[0] >= order + accuracy:
            return weights


def stencil(axis, point, order, accuracy):
    if order == 0:
        return {0: Fraction(1)}
    weights = centered(order, accuracy)
    if axis.edges == "periodic" or all(0 <= point + x < axis.points for x in weights):
        return weights
    start = 0 if point + min(weights) < 0 else axis.points - order - accuracy
    return solve(order, range(start - point, start - point + order + accuracy))


def moved(problem, point, offsets):
    return tuple(
        (i + x) % axis.points if axis.edges == "periodic" else i + x
        for axis, i, x in zip(problem.axes, point, offsets)
    )


def parameters_at(values, point):
    return {"a": values["a"], "h": values["h"], "p": values["p"][point[:1]]}


def right_side(problem, equation, values, point):
    parameters = parameters_at(values, point)
    total = 0
    for term in equation.terms:
        value = term.number * math.prod(parameters[name] ** n for name, n in term.powers.items())
        if term.field:
            stencils = []
            for axis, i, order in zip(problem.axes, point, term.orders):
                stencils.append(stencil(axis, i, order, problem.accuracy).items())
                value /= calculate(axis.spacing, parameters) ** order
            value *= sum(
                math.prod(weight for _, weight in picks)
                * values[term.field][moved(problem, point, [x for x, _ in picks])]
                for picks in itertools.product(*stencils)
            )
        total += value
    return total


def next_value(problem, equation, values, point):
    now = values[equation.field][point]
    if any(a.edges == "fixed" and i in (0, a.points - 1) for a, i in zip(problem.axes, point)):
        return now
    rate = values[result_name(equation)][point]
    if equation.time_order == 1:
        return now + values["dt"] * rate
    return 2 * now - values[f"{equation.field}_previous"][point] + values["dt"] ** 2 * rate


# Drawing a problem, and writing it down


def draw_problem(draw):
    names = "xyz"[: draw.choice([1, 1, 2, 2, 3])]
    accuracy = draw.randint(1, [9, 4, 2][len(names) - 1])
    highest = [5, 3, 2][len(names) - 1]

    def term(fields):
        orders = [draw.choice([0, draw.randint(1, highest)]) for _ in names]
        powers = {name: draw.choice([-5, -2, -1, 1, 2, 4]) for name in "ahp" if draw.random() < 0.3}
        number = Fraction(draw.choice([-3, -1, 1, 1, 2]), draw.choice([1, 1, 4]))
        return Term(number, powers, draw.choice(fields * 4 + [None]), orders)

    equations = [
        Equation("w", 0, [term(["u", "v"]) for _ in range(draw.randint(1, 3))]),
        Equation("u", 1, [term(FIELDS) for _ in range(draw.randint(1, 4))]),
        Equation("v", 2, [term(FIELDS) for _ in range(draw.randint(1, 2))]),
    ]
    axes = []
    for index, name in enumerate(names):
        edges = draw.choice(["fixed", "fixed", "periodic"])
        orders = orders_along(equations, index)
        fewest = max(
            [order + accuracy if edges == "fixed" else len(centered(order, accuracy)) for order in orders],
            default=1,
        )
        axes.append(Axis(name, fewest + draw.choice([0, 1, 3]), draw.choice(SPACINGS), edges))
    return Problem(axes, accuracy, equations)


def orders_along(equations, index):
    return {t.orders[index] for e in equations for t in e.terms if t.field} - {0}


def left_side(equation):
    return [equation.field, f"d{equation.field}/dt", f"d2{equation.field}/dt2"][equation.time_order]


def result_name(equation):
    return left_side(equation).replace("/", "_")


def written(problem):
    def term(t):
        parts = [f"({t.number})"] + [f"{name}^{n}" for name, n in t.powers.items()]
        if t.field and any(t.orders):
            below = " ".join(f"d{a.name}^{n}" for a, n in zip(problem.axes, t.orders) if n)
            parts.append(f"d^{sum(t.orders)}{t.field}/{below}")
        elif t.field:
            parts.append(t.field)
        return " * ".join(parts)

    lines = ["parameter a, h", f"accuracy {problem.accuracy}", "field u, v, w"]
    lines += [f"axis {a.name}: {a.points} points, spacing {a.spacing}, {a.edges}" for a in problem.axes]
    lines += ["parameter p(x)"]
    lines += [f"{left_side(e)} = {' + '.join(map(term, e.terms))}" for e in problem.equations]
    return "\n".join(lines) + "\n"


def for_each_problem(check):
    """Runs the program on each problem, and calls check(problem, draw) with its files in out/."""
    for seed in range(60):
        draw = random.Random(seed)
        problem = draw_problem(draw)
        with open("problem", "w") as file:
            file.write(written(problem))
        try:
            subprocess.run([os.environ["PROGRAM"], "problem", "-o", "out"], check=True)
            check(problem, draw)
        except Exception:
            print(f"This problem failed, from seed {seed}:\n{written(problem)}")
            raise
