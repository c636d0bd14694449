#!/usr/bin/env python3
"""Checks that each equation is as accurate as the appendix says, at every point of the grid.

The problems are random chains of definitions. Their formulas are carried out in exact fractions, with
a tiny spacing h, and compared with calculus. An error of about h^q is of order q. To find the order along
one axis, the other's spacing is made far smaller still.
"""
import collections
import functools
import math
import random
import re
from fractions import Fraction

import program
from drawing import written
from model import Axis, Equation, Problem, Term, accuracy_along, calculate, points_in, points_within

CHAINS = 100
CHAINS_WITH_OWN_ACCURACIES = 40

# The spacing is so small that an error's constant doesn't hide its order.
SPACING_BITS = 256
H = Fraction(1, 2**SPACING_BITS)

# u is (1 + x)^DEGREE * (1 + y)^DEGREE, for which no chain of these stencils is exact.
DEGREE = 12


def draw_chain(draw):
    accuracy = draw.randint(1, 4)
    axes = [Axis(name, accuracy + 6, "h", draw.choice(["fixed", "fixed", "periodic"])) for name in "xy"]
    axes = axes[: draw.randint(1, 2)]
    fields, equations = ["u"], []
    for field, time_order in [("v", 0), ("w", 0), ("u", 1)]:
        read = [fields[-1]] + draw.sample(fields, draw.randint(0, 1))
        terms = [Term(draw.randint(1, 9), {}, name, [draw.randint(0, 2) for _ in axes]) for name in read]
        equations.append(Equation(field, time_order, terms))
        fields.append(field)
    return Problem(axes, accuracy, equations, {})


def with_own_accuracies(problem, draw):
    """Also gives y a spacing of its own."""
    axes = []
    for axis, spacing in zip(problem.axes, "ha"):
        own = draw.choice([None, draw.randint(1, 5), draw.randint(1, 5)])
        axes.append(axis._replace(own_accuracy=own, points=(own or problem.accuracy) + 6, spacing=spacing))
    return problem._replace(axes=axes)


def measured_orders(problem, h=H, a=H):
    """Maps each equation's field to the order of its worst error."""
    spacings = {"h": h, "a": a}
    definitions = {equation.field: equation for equation in problem.equations if not equation.time_order}
    entries = collections.defaultdict(list)
    for row in program.table("formulas.csv"):
        weight = Fraction(int(row["numerator"]), int(row["denominator"])) * calculate(row["factor"], spacings)
        offsets = [int(row[f"{a.name}_offset"]) for a in problem.axes]
        for point in points_in((row[f"{a.name}_from"], row[f"{a.name}_to"]) for a in problem.axes):
            entries[row["result"], point].append((weight, row["field"], offsets))

    # u is scaled up to whole numbers, since reducing fractions of this length is slow.
    steps_per_unit = [int(1 / spacings[axis.spacing]) for axis in problem.axes]
    scale = math.prod(steps_per_unit) ** DEGREE

    @functools.cache
    def derivative_of_u(orders, point):
        return math.prod(
            math.perm(DEGREE, n) * (steps + i) ** (DEGREE - n) * steps**n
            for n, i, steps in zip(orders, point, steps_per_unit)
        )

    # A polynomial isn't periodic, so it's read beyond a periodic edge, where the formulas repeat.
    @functools.cache
    def computed(result, point):
        if result == "u":
            return derivative_of_u((0,) * len(point), point)
        on_grid = tuple(i % axis.points for i, axis in zip(point, problem.axes))
        return sum(
            weight * computed(field, tuple(i + x for i, x in zip(point, offsets)))
            for weight, field, offsets in entries[result, on_grid]
        )

    def true_value(equation, outer_orders, point):
        total = 0
        for term in equation.terms:
            orders = tuple(m + n for m, n in zip(outer_orders, term.orders))
            inner = definitions.get(term.field)
            total += term.number * (true_value(inner, orders, point) if inner else derivative_of_u(orders, point))
        return total

    orders = {}
    for equation in problem.equations:
        result = "du/dt" if equation.time_order else equation.field
        scaled_error = max(
            abs(computed(result, point) - true_value(equation, [0] * len(point), point))
            for point in points_within(axis.points for axis in problem.axes)
        )
        worst = Fraction(scaled_error, scale)
        bits = worst.denominator.bit_length() - worst.numerator.bit_length()
        orders[equation.field] = round(bits / SPACING_BITS) if worst else math.inf
    return orders


def appendix():
    return " ".join(program.read("appendix.tex").split())


def stated_orders(problem):
    """Maps each equation's field to the order that the appendix promises, or to 0 if there's none."""
    text = appendix()
    orders = dict.fromkeys("uvw", int(re.search(r"in space is of order (\d+) or higher", text)[1]))
    for left, order in re.findall(r"Near a fixed edge, \$(.*?)\$ (?:may not converge|may only be of order (\d+))", text):
        orders["u" if "partial" in left else left] = int(order or 0)
    return orders


def check_own_accuracies(problem):
    """Yields the kind of verdict that each equation gets."""
    verdicts = {
        "u" if "partial" in left else left: verdict
        for left, verdict in re.findall(r"Near a fixed edge, \$(.*?)\$ (may .*?), since", appendix())
    }
    stated, overall = stated_orders(problem), measured_orders(problem)
    by_axis = [measured_orders(problem, a=H**8), measured_orders(problem, h=H**8)] if problem.axes[1:] else [overall]
    for field in "uvw":
        failure = f"{field} is of order {overall[field]}, but {verdicts.get(field)}:\n{written(problem)}"
        assert stated[field] <= max(0, overall[field]), failure
        if overall[field] <= 0:
            assert verdicts[field] == "may not converge", failure
            yield "may not converge"
            continue

        # No stencil here is of order 8, so an error that small is all the other axis's.
        measured = {a: orders[field] for a, orders in zip(problem.axes, by_axis) if orders[field] < 8}
        kept = {a: min(order, accuracy_along(problem, a)) for a, order in measured.items()}
        lowest_first = sorted(kept, key=kept.get)
        if all(kept[a] == accuracy_along(problem, a) for a in kept):
            assert field not in verdicts, failure
            yield "no loss"
        elif len({accuracy_along(problem, a) for a in kept}) == 1:
            assert verdicts[field] == f"may only be of order {min(kept.values())}", failure
            yield "one order"
        else:
            orders = " and ".join(f"{kept[a]} along ${a.name}$" for a in lowest_first)
            assert verdicts[field] == f"may only be of order {orders}", failure
            worst = lowest_first[0]
            yield f"the worst axis loses {'nothing' if kept[worst] == accuracy_along(problem, worst) else 'orders'}"


losses = set()
for seed in range(CHAINS):
    problem = draw_chain(random.Random(seed))
    program.write_files(written(problem))
    stated = stated_orders(problem)
    for field, measured in measured_orders(problem).items():
        # The appendix promises all that the formulas keep, up to the accuracy that was asked for.
        kept = max(0, min(measured, problem.accuracy))
        assert stated[field] == kept, f"{field} is of order {measured}, not {stated[field]}:\n{written(problem)}"
        losses.add(problem.accuracy - kept)

assert losses == {0, 1, 2, 3, 4}, f"the problems only lost {losses} orders"

kinds = set()
for seed in range(CHAINS, CHAINS + CHAINS_WITH_OWN_ACCURACIES):
    draw = random.Random(seed)
    problem = with_own_accuracies(draw_chain(draw), draw)
    program.write_files(written(problem))
    kinds.update(check_own_accuracies(problem))

assert len(kinds) == 5, f"the problems with their own accuracies only had {kinds}"
