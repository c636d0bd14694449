#!/usr/bin/env python3
"""Checks that the statements, the tables and the appendix carry the same weights, and the right ones.

Each of the program's files is read back and carried out in exact fractions, on random values at every
point of a small grid, and compared with model.py.
"""
import csv
import itertools
import math
import re
from fractions import Fraction

from model import (
    RESULTS, calculate, compiled, declarations, draw_values, for_each_problem, leading_error, left_side,
    moved, next_value, orders_along, parameters_at, points_in, result_name, right_side, stencil,
)

# Reading the program's files back


class Array(dict):
    """Refuses to read a point that it doesn't have, or to assign to one twice."""

    def __getitem__(self, point):
        return super().__getitem__(point if isinstance(point, tuple) else (point,))

    def __setitem__(self, point, value):
        point = point if isinstance(point, tuple) else (point,)
        assert point not in self, f"{point} is assigned twice"
        super().__setitem__(point, value)


def table(name):
    with open(f"out/{name}", newline="") as file:
        return list(csv.DictReader(file))


def weight_in(row):
    return Fraction(int(row["numerator"]), int(row["denominator"]))


def tabled_stencils():
    """Maps (axis, derivative, point) to (degree, weights). A stencil in time has the point 0."""
    stencils = {}
    for row in table("stencils.csv"):
        for (point,) in points_in([(row["from"] or 0, row["to"] or 0)]):
            key = row["axis"], int(row["derivative"]), point
            _, weights = stencils.setdefault(key, (int(row["exact_to_degree"]), {}))
            assert int(row["offset"]) not in weights
            weights[int(row["offset"])] = weight_in(row)
    return stencils


def tabled_results(problem, equation, values):
    results = dict.fromkeys(values["u"], 0)
    for row in table("formulas.csv"):
        if row["result"] != left_side(equation):
            continue
        for point in points_in((row[f"{a.name}_from"], row[f"{a.name}_to"]) for a in problem.axes):
            value = weight_in(row) * calculate(row["factor"], parameters_at(problem, values, point))
            if row["field"]:
                offsets = [int(row[f"{a.name}_offset"]) for a in problem.axes]
                value *= values[row["field"]][moved(problem, point, offsets)]
            results[point] += value
    return results


def run_statements(function, arrays):
    """Turns one of the C functions into Python, and runs it."""
    with open("out/formulas.c") as file:
        body = re.search(rf"void {function}\(.*?\{{\n(.*?)^\}}", file.read(), re.S | re.M)[1]
    body = re.sub(r" *(//.*|\(void\)\w+;)\n", "", body)
    body = re.sub(r"for \(long (\w+) = (\d+); \1 <= (\d+); \1\+\+\)", r"for \1 in range(\2, \3 + 1):", body)
    body = re.sub(r"(if \(.*\)|else)\n", r"\1:\n", body).replace("||", "or")
    body = re.sub(r"(?<![:;\n])\n +", " ", body)
    body = re.sub(r"\(([^()]*)\) % (\d+)", r"remainder(\1, \2)", body)
    body = re.sub(r"(\d+)\.0", r"Fraction(\1)", body).replace("][", ", ")
    helpers = {"Fraction": Fraction, "power": pow, "remainder": lambda a, b: int(math.fmod(a, b))}
    exec("if True:\n" + body, helpers | arrays)


def as_python(tex):
    tex = re.sub(r"\^\{(\d+)\}", r"**\1", " ".join(tex.split()))
    tex = re.sub(r"i_\{(\w)\}", "0", tex).replace(r"\,", "*")
    tex = re.sub(r"\\frac\{([^{}]*)\}\{([^{}]*)\}", r"(Fraction(\1)/(\2))", tex)
    return tex.replace(r"\Bigl(", "*(").replace(r"\Bigr)", ")")


def typeset(section):
    """Yields the heading, the place and the formula, for each formula in a part of the appendix."""
    with open("out/appendix.tex") as file:
        text = file.read().split(rf"\subsection{{{section}")[1].split(r"\subsection")[0]
    for part in text.split(r"\subsubsection*")[1:]:
        for place, formula in re.findall(r"\\place(.*?)\n\\begin\{formula\}(.*?)\\end", part, re.S):
            yield part.split("\n")[0], place, formula


def zones_in(place):
    found = re.findall(r"\$(?:(\d+) \\le )?i_\{\w\} (?:=|\\le) (\d+)\$", place)
    return [(low or high, high) for low, high in found]


def number_in(tex):
    return eval(as_python(tex).strip("* ") + ("" if re.search(r"\d", tex) else "1"))


def typeset_stencils():
    """Maps (axis, derivative, point) to (degree, weights that aren't 0, leading error)."""
    stencils = {}
    for heading, place, formula in typeset("Stencils"):
        order, axis = re.search(r"order (\d+) along \$(\w)\$", heading).groups()
        scale, *terms, _, error, _ = formula.strip().split("\n")
        assert scale == rf"\frac{{1}}{{\Delta {axis}{'' if order == '1' else f'^{{{order}}}'}}} \Bigl("
        weights = {}
        for term in terms:
            weight, offset = re.fullmatch(rf"(.*)f\[i_\{{{axis}\}}(.*)\]", term).groups()
            weights[int(offset or 0)] = number_in(weight)
        coefficient, power, higher = re.match(
            rf"(.*)\\Delta {axis}(?:\^\{{(\d+)\}})?\\,\\frac\{{\\partial\^\{{(\d+)\}}", error
        ).groups()
        degree, stated_order = re.search(r"degree (\d+) and of order (\d+)", place).groups()
        assert int(higher) - int(order) == int(power or 1) == int(stated_order)
        for (point,) in points_in(zones_in(place) or [(0, 0)]):
            assert (axis, int(order), point) not in stencils
            stencils[axis, int(order), point] = int(degree), weights, (int(higher), number_in(coefficient))
    return stencils


def typeset_results(problem, equation, values):
    results = Array()
    for heading, place, formula in typeset("Combined"):
        if f"${equation.field}$" not in heading or r"\approx" not in formula:
            continue
        code = re.sub(r"(\w)\[(.*?)\]", r"sample('\1', [\2])", as_python(formula.split(r"\approx")[1]))
        for point in points_in(zones_in(place)):
            sample = lambda field, offsets: values[field][moved(problem, point, offsets)]
            helpers = {"Fraction": Fraction, "sample": sample}
            results[point] = eval(compiled(code), helpers, parameters_at(problem, values, point))
    return results


# The checks


def check_stencils(problem):
    expected = {("t", 1, 0): {0: -1, 1: 1}, ("t", 2, 0): {-1: 1, 0: -2, 1: 1}}
    for index, axis in enumerate(problem.axes):
        for order, point in itertools.product(orders_along(problem.equations, index), range(axis.points)):
            expected[axis.name, order, point] = stencil(axis, point, order, problem.accuracy)
    in_table, in_appendix = tabled_stencils(), typeset_stencils()
    assert in_table.keys() == in_appendix.keys() == expected.keys()
    for key, weights in expected.items():
        weights = {x: Fraction(weight) for x, weight in weights.items()}
        error = leading_error(key[1], weights)
        # A shifted stencil promises what it's solved for, even where it's exact for more by luck.
        degree = error[0] - 1 if min(weights) == -max(weights) else len(weights) - 1
        assert key[0] == "t" or key[1] + problem.accuracy - 1 <= degree < error[0], key
        assert in_table[key] == (degree, weights), key
        assert in_appendix[key] == (degree, {x: w for x, w in weights.items() if w}, error), key


def check_formulas(problem, draw):
    drawn = draw_values(problem, lambda: Fraction(draw.randint(1, 10**9), 1009))
    given = {name: Array(value) if isinstance(value, dict) else value for name, value in drawn.items()}
    computed = {name: Array() for name in RESULTS}
    run_statements("evaluate", given | computed)
    run_statements("advance", given | computed)

    values = dict(given)
    for equation in problem.equations:
        expected = {point: right_side(problem, equation, values, point) for point in given["u"]}
        values[result_name(equation)] = expected
        assert computed[result_name(equation)] == expected, "the statements"
        assert tabled_results(problem, equation, values) == expected, "the table"
        assert typeset_results(problem, equation, values) == expected, "the appendix"
        if equation.time_order:
            stepped = {point: next_value(problem, equation, values, point) for point in expected}
            assert computed[f"{equation.field}_next"] == stepped, "the time step"


def check_declarations(problem):
    with open("out/formulas.c") as file:
        functions = dict(re.findall(r"^void (\w+)\(\s*(.*?)\) \{", file.read(), re.S | re.M))
    assert list(functions) == ["evaluate", "advance"]
    for function, arguments in functions.items():
        assert re.split(r",\s*", arguments) == declarations(problem, function), function


def check(problem, draw):
    check_declarations(problem)
    check_stencils(problem)
    check_formulas(problem, draw)


for_each_problem(check)
