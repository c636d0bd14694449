#!/usr/bin/env python3
"""Checks that the statements, the tables and the appendix carry the same weights, and the right ones.

The model below solves for its own weights, by elimination. Each of the program's files is read back
and carried out in exact fractions, on random values at every point of a small grid.
"""
import csv
import functools
import itertools
import math
import os
import random
import re
import subprocess
from collections import namedtuple
from fractions import Fraction

Axis = namedtuple("Axis", "name points spacing edges")
# number * (product of parameters' powers) * derivative of the field, or a source if that's None
Term = namedtuple("Term", "number powers field orders")
Equation = namedtuple("Equation", "field time_order terms")
Problem = namedtuple("Problem", "axes accuracy equations")

FIELDS = ["u", "v", "w"]
SPACINGS = ["h", "3*h/2", "1/7", "2"]


# The model


@functools.cache
def solve(order, offsets):
    """The weights on these offsets that are exact for as many powers of x as there are offsets."""
    rows = [
        [Fraction(x) ** k for x in offsets] + [Fraction(math.factorial(k) if k == order else 0)]
        for k in range(len(offsets))
    ]
    for i in range(len(rows)):
        rows[i] = [cell / rows[i][i] for cell in rows[i]]
        for j in range(len(rows)):
            if j != i:
                rows[j] = [a - rows[j][i] * b for a, b in zip(rows[j], rows[i])]
    return {x: row[-1] for x, row in zip(offsets, rows)}


def leading_error(order, weights):
    """The first power above the order for which the weights are wrong, and Taylor's coefficient."""
    for k in itertools.count(order + 1):
        moment = sum(weight * x**k for x, weight in weights.items())
        if moment:
            return k, moment / math.factorial(k)


@functools.cache
def centered(order, accuracy):
    for reach in itertools.count((order + 1) // 2):
        weights = solve(order, range(-reach, reach + 1))
        if leading_error(order, weights)[0] >= order + accuracy:
            return weights


def stencil(axis, point, order, accuracy):
    if order == 0:
        return {0: Fraction(1)}
    weights = centered(order, accuracy)
    if axis.edges == "periodic" or all(0 <= point + x < axis.points for x in weights):
        return weights
    start = 0 if point + min(weights) < 0 else axis.points - order - accuracy
    return solve(order, range(start - point, start - point + order + accuracy))


def moved(problem, point, offsets):
    return tuple(
        (i + x) % axis.points if axis.edges == "periodic" else i + x
        for axis, i, x in zip(problem.axes, point, offsets)
    )


def parameters_at(values, point):
    return {"a": values["a"], "h": values["h"], "p": values["p"][point[:1]]}


def right_side(problem, equation, values, point):
    parameters = parameters_at(values, point)
    total = 0
    for term in equation.terms:
        value = term.number * math.prod(parameters[name] ** n for name, n in term.powers.items())
        if term.field:
            stencils = []
            for axis, i, order in zip(problem.axes, point, term.orders):
                stencils.append(stencil(axis, i, order, problem.accuracy).items())
                value /= calculate(axis.spacing, parameters) ** order
            value *= sum(
                math.prod(weight for _, weight in picks)
                * values[term.field][moved(problem, point, [x for x, _ in picks])]
                for picks in itertools.product(*stencils)
            )
        total += value
    return total


def next_value(problem, equation, values, point):
    now = values[equation.field][point]
    if any(a.edges == "fixed" and i in (0, a.points - 1) for a, i in zip(problem.axes, point)):
        return now
    rate = values[result_name(equation)][point]
    if equation.time_order == 1:
        return now + values["dt"] * rate
    return 2 * now - values[f"{equation.field}_previous"][point] + values["dt"] ** 2 * rate


# Drawing a problem, and writing it down


def draw_problem(draw):
    names = "xyz"[: draw.choice([1, 1, 2, 2, 3])]
    accuracy = draw.randint(1, [9, 4, 2][len(names) - 1])
    highest = [5, 3, 2][len(names) - 1]

    def term(fields):
        orders = [draw.choice([0, draw.randint(1, highest)]) for _ in names]
        powers = {name: draw.choice([-5, -2, -1, 1, 2, 4]) for name in "ahp" if draw.random() < 0.3}
        number = Fraction(draw.choice([-3, -1, 1, 1, 2]), draw.choice([1, 1, 4]))
        return Term(number, powers, draw.choice(fields * 4 + [None]), orders)

    equations = [
        Equation("w", 0, [term(["u", "v"]) for _ in range(draw.randint(1, 3))]),
        Equation("u", 1, [term(FIELDS) for _ in range(draw.randint(1, 4))]),
        Equation("v", 2, [term(FIELDS) for _ in range(draw.randint(1, 2))]),
    ]
    axes = []
    for index, name in enumerate(names):
        edges = draw.choice(["fixed", "fixed", "periodic"])
        orders = orders_along(equations, index)
        fewest = max(
            [order + accuracy if edges == "fixed" else len(centered(order, accuracy)) for order in orders],
            default=1,
        )
        axes.append(Axis(name, fewest + draw.choice([0, 1, 3]), draw.choice(SPACINGS), edges))
    return Problem(axes, accuracy, equations)


def orders_along(equations, index):
    return {t.orders[index] for e in equations for t in e.terms if t.field} - {0}


def left_side(equation):
    return [equation.field, f"d{equation.field}/dt", f"d2{equation.field}/dt2"][equation.time_order]


def result_name(equation):
    return left_side(equation).replace("/", "_")


def written(problem):
    def term(t):
        parts = [f"({t.number})"] + [f"{name}^{n}" for name, n in t.powers.items()]
        if t.field and any(t.orders):
            below = " ".join(f"d{a.name}^{n}" for a, n in zip(problem.axes, t.orders) if n)
            parts.append(f"d^{sum(t.orders)}{t.field}/{below}")
        elif t.field:
            parts.append(t.field)
        return " * ".join(parts)

    lines = ["parameter a, h", f"accuracy {problem.accuracy}", "field u, v, w"]
    lines += [f"axis {a.name}: {a.points} points, spacing {a.spacing}, {a.edges}" for a in problem.axes]
    lines += ["parameter p(x)"]
    lines += [f"{left_side(e)} = {' + '.join(map(term, e.terms))}" for e in problem.equations]
    return "\n".join(lines) + "\n"


# Reading the program's files back


@functools.cache
def compiled(code):
    return compile(code.strip(), "formula", "eval")


def calculate(text, names):
    exact = re.sub(r"(?<![\w^-])(\d+)", r"Fraction(\1)", text).replace("^", "**")
    return eval(compiled(exact), {"Fraction": Fraction}, names)


class Array(dict):
    """Refuses to read a point that it doesn't have, or to assign to one twice."""

    def __getitem__(self, point):
        return super().__getitem__(point if isinstance(point, tuple) else (point,))

    def __setitem__(self, point, value):
        point = point if isinstance(point, tuple) else (point,)
        assert point not in self, f"{point} is assigned twice"
        super().__setitem__(point, value)


def points_in(zones):
    return itertools.product(*(range(int(low), int(high) + 1) for low, high in zones))


def table(name):
    with open(f"out/{name}", newline="") as file:
        return list(csv.DictReader(file))


def weight_in(row):
    return Fraction(int(row["numerator"]), int(row["denominator"]))


def tabled_stencils():
    """Maps (axis, derivative, point) to (degree, weights). A stencil in time has the point 0."""
    stencils = {}
    for row in table("stencils.csv"):
        for (point,) in points_in([(row["from"] or 0, row["to"] or 0)]):
            key = row["axis"], int(row["derivative"]), point
            _, weights = stencils.setdefault(key, (int(row["exact_to_degree"]), {}))
            assert int(row["offset"]) not in weights
            weights[int(row["offset"])] = weight_in(row)
    return stencils


def tabled_results(problem, equation, values):
    results = dict.fromkeys(values["u"], 0)
    for row in table("formulas.csv"):
        if row["result"] != left_side(equation):
            continue
        for point in points_in((row[f"{a.name}_from"], row[f"{a.name}_to"]) for a in problem.axes):
            value = weight_in(row) * calculate(row["factor"], parameters_at(values, point))
            if row["field"]:
                offsets = [int(row[f"{a.name}_offset"]) for a in problem.axes]
                value *= values[row["field"]][moved(problem, point, offsets)]
            results[point] += value
    return results


def run_statements(function, arrays):
    """Turns one of the C functions into Python, and runs it."""
    with open("out/formulas.c") as file:
        body = re.search(rf"void {function}\(.*?\{{\n(.*?)^\}}", file.read(), re.S | re.M)[1]
    body = re.sub(r" *(//.*|\(void\)\w+;)\n", "", body)
    body = re.sub(r"for \(long (\w+) = (\d+); \1 <= (\d+); \1\+\+\)", r"for \1 in range(\2, \3 + 1):", body)
    body = re.sub(r"(if \(.*\)|else)\n", r"\1:\n", body).replace("||", "or")
    body = re.sub(r"(?<![:;\n])\n +", " ", body)
    body = re.sub(r"\(([^()]*)\) % (\d+)", r"remainder(\1, \2)", body)
    body = re.sub(r"(\d+)\.0", r"Fraction(\1)", body).replace("][", ", ")
    helpers = {"Fraction": Fraction, "power": pow, "remainder": lambda a, b: int(math.fmod(a, b))}
    exec("if True:\n" + body, helpers | arrays)


def as_python(tex):
    tex = re.sub(r"\^\{(\d+)\}", r"**\1", " ".join(tex.split()))
    tex = re.sub(r"i_\{(\w)\}", "0", tex).replace(r"\,", "*")
    tex = re.sub(r"\\frac\{([^{}]*)\}\{([^{}]*)\}", r"(Fraction(\1)/(\2))", tex)
    return tex.replace(r"\Bigl(", "*(").replace(r"\Bigr)", ")")


def typeset(section):
    """Yields the heading, the place and the formula, for each formula in a part of the appendix."""
    with open("out/appendix.tex") as file:
        text = file.read().split(rf"\subsection{{{section}")[1].split(r"\subsection")[0]
    for part in text.split(r"\subsubsection*")[1:]:
        for place, formula in re.findall(r"\\place(.*?)\n\\begin\{formula\}(.*?)\\end", part, re.S):
            yield part.split("\n")[0], place, formula


def zones_in(place):
    found = re.findall(r"\$(?:(\d+) \\le )?i_\{\w\} (?:=|\\le) (\d+)\$", place)
    return [(low or high, high) for low, high in found]


def number_in(tex):
    return eval(as_python(tex).strip("* ") + ("" if re.search(r"\d", tex) else "1"))


def typeset_stencils():
    """Maps (axis, derivative, point) to (degree, weights that aren't 0, leading error)."""
    stencils = {}
    for heading, place, formula in typeset("Stencils"):
        order, axis = re.search(r"order (\d+) along \$(\w)\$", heading).groups()
        scale, *terms, _, error, _ = formula.strip().split("\n")
        assert scale == rf"\frac{{1}}{{\Delta {axis}{'' if order == '1' else f'^{{{order}}}'}}} \Bigl("
        weights = {}
        for term in terms:
            weight, offset = re.fullmatch(rf"(.*)f\[i_\{{{axis}\}}(.*)\]", term).groups()
            weights[int(offset or 0)] = number_in(weight)
        coefficient, power, higher = re.match(
            rf"(.*)\\Delta {axis}(?:\^\{{(\d+)\}})?\\,\\frac\{{\\partial\^\{{(\d+)\}}", error
        ).groups()
        degree, stated_order = re.search(r"degree (\d+) and of order (\d+)", place).groups()
        assert int(higher) - int(order) == int(power or 1) == int(stated_order)
        for (point,) in points_in(zones_in(place) or [(0, 0)]):
            assert (axis, int(order), point) not in stencils
            stencils[axis, int(order), point] = int(degree), weights, (int(higher), number_in(coefficient))
    return stencils


def typeset_results(problem, equation, values):
    results = Array()
    for heading, place, formula in typeset("Combined"):
        if f"${equation.field}$" not in heading or r"\approx" not in formula:
            continue
        code = re.sub(r"(\w)\[(.*?)\]", r"sample('\1', [\2])", as_python(formula.split(r"\approx")[1]))
        for point in points_in(zones_in(place)):
            sample = lambda field, offsets: values[field][moved(problem, point, offsets)]
            helpers = {"Fraction": Fraction, "sample": sample}
            results[point] = eval(compiled(code), helpers, parameters_at(values, point))
    return results


# The checks


def check_stencils(problem):
    expected = {("t", 1, 0): {0: -1, 1: 1}, ("t", 2, 0): {-1: 1, 0: -2, 1: 1}}
    for index, axis in enumerate(problem.axes):
        for order, point in itertools.product(orders_along(problem.equations, index), range(axis.points)):
            expected[axis.name, order, point] = stencil(axis, point, order, problem.accuracy)
    in_table, in_appendix = tabled_stencils(), typeset_stencils()
    assert in_table.keys() == in_appendix.keys() == expected.keys()
    for key, weights in expected.items():
        weights = {x: Fraction(weight) for x, weight in weights.items()}
        error = leading_error(key[1], weights)
        assert in_table[key] == (error[0] - 1, weights), key
        assert in_appendix[key] == (error[0] - 1, {x: w for x, w in weights.items() if w}, error), key


def check_formulas(problem, draw):
    def number():
        return Fraction(draw.randint(1, 10**9), 1009)

    def array(axes):
        return Array({point: number() for point in points_in((0, a.points - 1) for a in axes)})

    given = {"a": number(), "h": number(), "dt": number(), "p": array(problem.axes[:1])}
    given |= {name: array(problem.axes) for name in ["u", "v", "v_previous"]}
    computed = {name: Array() for name in ["w", "du_dt", "d2v_dt2", "u_next", "v_next"]}
    run_statements("evaluate", given | computed)
    run_statements("advance", given | computed)

    values = dict(given)
    for equation in problem.equations:
        expected = {point: right_side(problem, equation, values, point) for point in given["u"]}
        values[result_name(equation)] = expected
        assert computed[result_name(equation)] == expected, "the statements"
        assert tabled_results(problem, equation, values) == expected, "the table"
        assert typeset_results(problem, equation, values) == expected, "the appendix"
        if equation.time_order:
            stepped = {point: next_value(problem, equation, values, point) for point in expected}
            assert computed[f"{equation.field}_next"] == stepped, "the time step"


for seed in range(60):
    draw = random.Random(seed)
    problem = draw_problem(draw)
    with open("problem", "w") as file:
        file.write(written(problem))
    try:
        subprocess.run([os.environ["PROGRAM"], "problem", "-o", "out"], check=True)
        check_stencils(problem)
        check_formulas(problem, draw)
    except Exception:
        print(f"This problem failed, from seed {seed}:\n{written(problem)}")
        raise
