#!/usr/bin/env python3
"""Checks that each equation is as accurate as the appendix says, at every point of the grid.

The problems are random chains of definitions. Their formulas are carried out in exact fractions, with
a tiny spacing h, and compared with calculus. An error of about h^q is of order q.
"""
import collections
import csv
import functools
import math
import os
import random
import re
import subprocess
from fractions import Fraction

from model import Axis, Equation, Problem, Term, calculate, points_in, points_within, written

# The spacing is so small that an error's constant doesn't hide its order.
SPACING_BITS = 256
H = Fraction(1, 2**SPACING_BITS)

# u is (1 + x)^DEGREE * (1 + y)^DEGREE, for which no chain of these stencils is exact.
DEGREE = 12


def draw_chain(draw):
    accuracy = draw.randint(1, 4)
    axes = [Axis(name, accuracy + 6, "h", draw.choice(["fixed", "fixed", "periodic"])) for name in "xy"]
    axes = axes[: draw.randint(1, 2)]
    fields, equations = ["u"], []
    for field, time_order in [("v", 0), ("w", 0), ("u", 1)]:
        read = [fields[-1]] + draw.sample(fields, draw.randint(0, 1))
        terms = [Term(draw.randint(1, 9), {}, name, [draw.randint(0, 2) for _ in axes]) for name in read]
        equations.append(Equation(field, time_order, terms))
        fields.append(field)
    return Problem(axes, accuracy, equations, {})


def derivative_of_u(orders, point):
    return math.prod(math.perm(DEGREE, n) * (1 + i * H) ** (DEGREE - n) for n, i in zip(orders, point))


def measured_orders(problem):
    """Maps each equation's field to the order of its worst error."""
    definitions = {equation.field: equation for equation in problem.equations if not equation.time_order}
    entries = collections.defaultdict(list)
    with open("out/formulas.csv", newline="") as file:
        for row in csv.DictReader(file):
            weight = Fraction(int(row["numerator"]), int(row["denominator"])) * calculate(row["factor"], {"h": H})
            offsets = [int(row[f"{a.name}_offset"]) for a in problem.axes]
            for point in points_in((row[f"{a.name}_from"], row[f"{a.name}_to"]) for a in problem.axes):
                entries[row["result"], point].append((weight, row["field"], offsets))

    # A polynomial isn't periodic, so it's read beyond a periodic edge, where the formulas repeat.
    @functools.cache
    def computed(result, point):
        if result == "u":
            return derivative_of_u([0] * len(point), point)
        on_grid = tuple(i % axis.points for i, axis in zip(point, problem.axes))
        return sum(
            weight * computed(field, tuple(i + x for i, x in zip(point, offsets)))
            for weight, field, offsets in entries[result, on_grid]
        )

    def true_value(equation, outer_orders, point):
        total = 0
        for term in equation.terms:
            orders = [m + n for m, n in zip(outer_orders, term.orders)]
            inner = definitions.get(term.field)
            total += term.number * (true_value(inner, orders, point) if inner else derivative_of_u(orders, point))
        return total

    orders = {}
    for equation in problem.equations:
        result = "du/dt" if equation.time_order else equation.field
        worst = max(
            abs(computed(result, point) - true_value(equation, [0] * len(point), point))
            for point in points_within(axis.points for axis in problem.axes)
        )
        bits = worst.denominator.bit_length() - worst.numerator.bit_length()
        orders[equation.field] = round(bits / SPACING_BITS) if worst else math.inf
    return orders


def stated_orders(problem):
    """Maps each equation's field to the order that the appendix promises, or to 0 if there's none."""
    with open("out/appendix.tex") as file:
        text = " ".join(file.read().split())
    orders = dict.fromkeys("uvw", int(re.search(r"in space is of order (\d+) or higher", text)[1]))
    for left, order in re.findall(r"Near a fixed edge, \$(.*?)\$ (?:may not converge|may only be of order (\d+))", text):
        orders["u" if "partial" in left else left] = int(order or 0)
    return orders


losses = set()
for seed in range(100):
    problem = draw_chain(random.Random(seed))
    with open("problem", "w") as file:
        file.write(written(problem))
    subprocess.run([os.environ["PROGRAM"], "problem", "-o", "out"], check=True, stderr=subprocess.DEVNULL)
    stated = stated_orders(problem)
    for field, measured in measured_orders(problem).items():
        # The appendix promises all that the formulas keep, up to the accuracy that was asked for.
        kept = max(0, min(measured, problem.accuracy))
        assert stated[field] == kept, f"{field} is of order {measured}, not {stated[field]}:\n{written(problem)}"
        losses.add(problem.accuracy - kept)

assert losses == {0, 1, 2, 3, 4}, f"the problems only lost {losses} orders"
