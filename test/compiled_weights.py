#!/usr/bin/env python3
"""Compiles the statements for random problems, runs them, and compares every point with model.py.

The calling program declares the functions and the arrays from the model, so the compiler refuses
statements that declare them differently. An index outside its array stops the program.
"""
import math
from fractions import Fraction

from compiler import printed_numbers, skip_without_compiler
from drawing import draw_values
from model import (
    RESULTS, STEPPED_FROM, WRITES, addends, arguments, decider, declarations, imbalance, next_value, points_within,
    result_name, shapes,
)
from runner import for_each_problem

SANITIZE = ["-fsanitize=undefined", "-fsanitize-undefined-trap-on-error"]

# The share of the addends' total size that rounding may cost. It's some 500 units in the last place.
ROUNDING = Fraction(1, 10**13)

# The statements allow a field's next values to go into an array of its earlier ones.
IN_PLACE = [
    {},
    {"u_next": "u", "v_next": "v"},
    {"u_next": "u", "v_next": "v_previous"},
]


def element(name, point):
    return name + "".join(f"[{i}]" for i in point)


def call(problem, function, in_place):
    passed = []
    for name in arguments(problem)[function]:
        name = in_place.get(name, name)
        # C99 doesn't convert between arrays of arrays that differ only in const.
        passed.append(f"(void *){name}" if shapes(problem)[name] else name)
    return f"{function}({', '.join(passed)});"


def calling_program(problem, given):
    """Prints each of RESULTS at every point, once for each way of taking the step."""
    lines = ["#include <math.h>", "#include <stdio.h>"]
    lines += [f"void {function}({', '.join(declarations(problem, function))});" for function in arguments(problem)]
    lines += ['#include "out/formulas.c"']
    lines += [f"double {element(name, shape)};" for name, shape in shapes(problem).items()]
    grid = list(points_within(shapes(problem)["u"]))
    lines += ["static void reset(void) {"]
    for name, value in given.items():
        at_points = value if isinstance(value, dict) else {(): value}
        lines += [f"{element(name, point)} = {float(number).hex()};" for point, number in at_points.items()]
    lines += [f"{element(name, point)} = NAN;" for name in RESULTS for point in grid]
    # Nothing may be worked out from what a point held before a condition set it.
    lines += ["}", "static void spoil(void) {"]
    for name, field in STEPPED_FROM.items():
        lines += [f"{element(name, point)} = INFINITY;" for point in grid if decider(problem, field, point)]
    lines += ["}", "static void print(const void *array) {"]
    lines += [f'for (int i = 0; i < {len(grid)}; i++) printf("%a\\n", ((const double *)array)[i]);']
    lines += ["}", "int main(void) {"]
    for in_place in IN_PLACE:
        lines += ["reset();", call(problem, "evaluate", {})]
        lines += [f"print({name});" for name in WRITES["evaluate"]]
        lines += ["spoil();", call(problem, "advance", in_place)]
        lines += [f"print({in_place.get(name, name)});" for name in WRITES["advance"]]
    return lines + ["}"]


def run(problem, given):
    numbers = printed_numbers(calling_program(problem, given), SANITIZE)
    assert all(map(math.isfinite, numbers)), "a point wasn't assigned"
    rest = map(Fraction, numbers)
    grid = list(points_within(shapes(problem)["u"]))
    apart, *in_place = [{name: {point: next(rest) for point in grid} for name in RESULTS} for _ in IN_PLACE]
    assert all(results == apart for results in in_place), "a step in place"
    return apart


def check(problem, draw):
    # A double holds these exactly, and they're close enough in size for every term to count.
    given = draw_values(problem, lambda: 1 + Fraction(draw.getrandbits(30), 2**30))
    values = given | run(problem, given)
    for equation in problem.equations:
        for point, computed in values[result_name(equation)].items():
            parts = list(addends(problem, equation.terms, values, point))
            assert abs(computed - sum(parts)) <= ROUNDING * sum(map(abs, parts)), (equation.field, point)
            if condition := decider(problem, equation.field, point):
                stepped = values | {equation.field: values[f"{equation.field}_next"]}
                parts = imbalance(problem, condition, stepped, point)
                assert abs(sum(parts)) <= ROUNDING * sum(map(abs, parts)), ("edge", equation.field, point)
            elif equation.time_order:
                # The levels add up to less than 6, and dt^2 is less than 4.
                error = values[f"{equation.field}_next"][point] - next_value(problem, equation, values, point)
                assert abs(error) <= ROUNDING * (6 + 4 * abs(computed)), ("step", equation.field, point)


skip_without_compiler()
for_each_problem(check)
