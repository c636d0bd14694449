#!/usr/bin/env python3
"""Checks that the statements, the tables and the appendix carry the same weights, and the right ones.

Each of the program's files is read back and carried out in exact fractions, on random values at every
point of a small grid, and compared with model.py.
"""
import itertools
import math
import re
from fractions import Fraction

import program
from drawing import draw_values
from model import (
    RESULTS, STEPPED_FROM, accuracy_along, arguments, calculate, coefficient, compiled, conditions_by_edge, decider,
    declarations, edge_point, fixed_edges, imbalance, is_on_fixed_edge, leading_error, left_side, moved, next_value,
    orders_along, parameters_at, points_in, result_name, right_side, stencil, undecided, with_given_sum,
)
from runner import for_each_problem

# Reading the program's files back


class Array(dict):
    """Refuses to read a point that it doesn't have, or to assign to one twice."""

    def __getitem__(self, point):
        return super().__getitem__(point if isinstance(point, tuple) else (point,))

    def __setitem__(self, point, value):
        point = point if isinstance(point, tuple) else (point,)
        assert point not in self, f"{point} is assigned twice"
        super().__setitem__(point, value)


def weight_in(row):
    return Fraction(int(row["numerator"]), int(row["denominator"]))


def tabled_stencils():
    """Maps (axis, derivative, point) to (degree, weights). A stencil in time has the point 0."""
    stencils = {}
    for row in program.table("stencils.csv"):
        for (point,) in points_in([(row["from"] or 0, row["to"] or 0)]):
            key = row["axis"], int(row["derivative"]), point
            _, weights = stencils.setdefault(key, (int(row["exact_to_degree"]), {}))
            assert int(row["offset"]) not in weights
            weights[int(row["offset"])] = weight_in(row)
    return stencils


def block_of(problem, row):
    return [(row[f"{a.name}_from"], row[f"{a.name}_to"]) for a in problem.axes]


def row_value(problem, row, values, point):
    value = weight_in(row) * calculate(row["factor"], parameters_at(problem, values, point))
    if row["field"]:
        offsets = [int(row[f"{a.name}_offset"]) for a in problem.axes]
        value *= values[row["field"]][moved(problem, point, offsets)]
    return value


def tabled_results(problem, equation, values):
    results = dict.fromkeys(values["u"], 0)
    for row in program.table("formulas.csv"):
        if row["result"] != left_side(equation):
            continue
        for point in points_in(block_of(problem, row)):
            results[point] += row_value(problem, row, values, point)
    return results


def set_tabled_edges(problem, field, values):
    rows = [row for row in program.table("formulas.csv") if row["result"] == field]
    for block, same_block in itertools.groupby(rows, lambda row: block_of(problem, row)):
        same_block = list(same_block)
        for point in points_in(block):
            values[field][point] = sum(row_value(problem, row, values, point) for row in same_block)


def scaled_product(count, bases, exponents):
    assert count == len(bases) == len(exponents)
    return math.prod(map(pow, bases, exponents))


def run_statements(problem, function, arrays):
    """Turns one of the C functions into Python, and runs it."""
    body = re.search(rf"void {function}\(.*?\{{\n(.*?)^\}}", program.read("formulas.c"), re.S | re.M)[1]
    body = re.sub(r" *(//.*|\(void\)\w+;)\n", "", body)
    body = re.sub(r"for \(long (\w+) = (\d+); \1 <= (\d+); \1\+\+\)", r"for \1 in range(\2, \3 + 1):", body)
    body = re.sub(r"(if \(.*\)|else)\n", r"\1:\n", body).replace("||", "or")
    body = body.replace("else if", "elif").replace("&&", "and")
    body = re.sub(r"(?<![:;\n])\n +", " ", body)
    body = re.sub(r"\(([^()]*)\) % (\d+)", r"remainder(\1, \2)", body)
    body = re.sub(r"(\d+)\.0", r"Fraction(\1)", body).replace("][", ", ")
    body = re.sub(r"\((double|long)\[\]\)\{", "[", body).replace("}", "]")
    helpers = {"Fraction": Fraction, "power": pow, "remainder": lambda a, b: int(math.fmod(a, b))}
    helpers["scaled_product"] = scaled_product
    helpers["set_edges"] = lambda *passed: run_statements(
        problem, "set_edges", dict(zip(arguments(problem)["set_edges"], passed, strict=True))
    )
    exec("if True:\n" + body, helpers | arrays)


def as_python(tex):
    tex = re.sub(r"\^\{(\d+)\}", r"**\1", " ".join(tex.split()))
    tex = re.sub(r"i_\{(\w)\}", "0", tex).replace(r"\,", "*")
    tex = tex.replace(r"\left(", "(").replace(r"\right)", ")")
    while innermost := re.search(r"\\frac\{([^{}]*)\}\{([^{}]*)\}", tex):
        tex = tex.replace(innermost[0], f"(Fraction({innermost[1]})/({innermost[2]}))")
    return tex.replace(r"\Bigl(", "*(").replace(r"\Bigr)", ")")


def subsection(title):
    return program.read("appendix.tex").split(rf"\subsection{{{title}")[1].split(r"\subsection")[0]


def raised(base, exponent):
    return base if int(exponent) == 1 else f"{base}^{{{exponent}}}"


def partial(field, orders):
    """A derivative as it should be typeset. `orders` pairs each axis with the order along it."""
    below = [rf"\partial {raised(axis, order)}" for axis, order in orders if order]
    if not below:
        return field
    above = raised(r"\partial", sum(order for _, order in orders))
    return r"\frac{%s %s}{%s}" % (above, field, r"\,".join(below))


def typeset_left(equation):
    return partial(equation.field, [("t", equation.time_order)])


def value_of(tex, symbols, parameters):
    """Works out a formula, where `symbols` has a value for each piece of LaTeX that isn't arithmetic."""
    names = {symbol: f"symbol_{i}" for i, symbol in enumerate(symbols)}
    longest_first = "|".join(map(re.escape, sorted(symbols, key=len, reverse=True)))
    code = as_python(re.sub(longest_first, lambda found: names[found[0]], tex) if symbols else tex)
    return eval(code, {"Fraction": Fraction}, parameters | {names[s]: symbols[s] for s in symbols})


def typeset(section):
    """Yields the heading, the place and the formula, for each formula in a part of the appendix."""
    text = subsection(section)
    for part in text.split(r"\subsubsection*")[1:]:
        for place, formula in re.findall(r"\\place(.*?)\n\\begin\{formula\}(.*?)\\end", part, re.S):
            yield part.split("\n")[0], place, formula


def zones_in(place):
    found = re.findall(r"\$(?:(\d+) \\le )?i_\{\w\} (?:=|\\le) (\d+)\$", place)
    return [(low or high, high) for low, high in found]


def number_in(tex):
    return eval(as_python(tex).strip("* ") + ("" if re.search(r"\d", tex) else "1"))


def typeset_stencils():
    """Maps (axis, derivative, point) to (degree, weights that aren't 0, leading error)."""
    stencils = {}
    for heading, place, formula in typeset("Stencils"):
        order, axis = re.search(r"order (\d+) along \$(\w)\$", heading).groups()
        scale, *terms, exact, error, rest = [line.strip() for line in formula.strip().split("\n")]
        step = rf"\Delta {axis}"
        assert scale == rf"\frac{{1}}{{{raised(step, order)}}} \Bigl("
        assert exact == rf"\Bigr) = {partial('f', [(axis, int(order))])}"
        weights = {}
        for term in terms:
            weight, offset = re.fullmatch(rf"(.*)f\[i_\{{{axis}\}}(.*)\]", term).groups()
            weights[int(offset or 0)] = number_in(weight)
        coefficient, power, higher = re.match(
            rf"(.*)\\Delta {axis}(?:\^\{{(\d+)\}})?\\,\\frac\{{\\partial\^\{{(\d+)\}}", error
        ).groups()
        degree, stated_order = re.search(r"degree (\d+) and of order (\d+)", place).groups()
        assert int(higher) - int(order) == int(power or 1) == int(stated_order)
        assert error.endswith(partial("f", [(axis, int(higher))])) and error[0] in "+-"
        assert rest == f"+ O({raised(step, int(stated_order) + 1)})"
        assert re.findall(r"i_\{(\w)\}", place) == ([] if axis == "t" else [axis])
        for (point,) in points_in(zones_in(place) or [(0, 0)]):
            assert (axis, int(order), point) not in stencils
            stencils[axis, int(order), point] = int(degree), weights, (int(higher), number_in(coefficient))
    return stencils


def assign_typeset(problem, place, formula, values, results):
    for indexes in [place] + re.findall(r"\[.*?\]", formula):
        assert re.findall(r"i_\{(\w)\}", indexes) == [axis.name for axis in problem.axes]
    code = re.sub(r"(\w)\[(.*?)\]", r"sample('\1', [\2])", as_python(formula))
    for point in points_in(zones_in(place)):
        sample = lambda field, offsets: values[field][moved(problem, point, offsets)]
        helpers = {"Fraction": Fraction, "sample": sample}
        results[point] = eval(compiled(code), helpers, parameters_at(problem, values, point))


def typeset_results(problem, equation, values):
    results = Array()
    for heading, place, formula in typeset("Combined"):
        if f"${equation.field}$" not in heading or r"\approx" not in formula:
            continue
        left, right = formula.split(r"\approx")
        assert left.strip() == typeset_left(equation)
        assign_typeset(problem, place, right, values, results)
    return results


def set_typeset_edges(problem, field, values):
    for heading, place, formula in typeset("Edge"):
        if f"${field}$" in heading and place.startswith("{For"):
            left, right = formula.split("=")
            assert left.strip() == f"{field}[{', '.join(f'i_{{{axis.name}}}' for axis in problem.axes)}]"
            assign_typeset(problem, place, right, values, values[field])


def typeset_next_values(problem, equation, values):
    field = equation.field
    [(place, formula)] = [
        (place, formula)
        for heading, place, formula in typeset("Combined")
        if f"${field}$" in heading and r"\approx" not in formula
    ]
    holds_edges = any(axis.kind == "fixed" for axis in problem.axes)
    exception = " leaves the fixed edges as they are, and elsewhere" if holds_edges else ""
    if conditions_by_edge(problem, field):
        exception = " sets or holds the fixed edges as given below, and elsewhere"
    assert place == f"{{A time step{exception} gives:}}"
    left, right = formula.split("=")
    assert left.strip() == rf"{field}(t+\Delta t)"
    results = undecided(problem, field, values[field])
    for point in results:
        if is_on_fixed_edge(problem, point):
            continue
        symbols = {r"\Delta t": values["dt"], f"{field}(t)": values[field][point]}
        symbols[typeset_left(equation)] = values[result_name(equation)][point]
        if equation.time_order == 2:
            symbols[rf"{field}(t-\Delta t)"] = values[f"{field}_previous"][point]
        results[point] = value_of(right, symbols, {})
    return results


# The checks


def check_restated_side(problem, terms, tex, number):
    """With a random value for each parameter and derivative, the two have to agree."""
    parameters = {name: number() for name in "ahpq"}
    derivatives, expected = {}, 0
    for term in terms:
        value = coefficient(term, with_given_sum(parameters))
        if term.field:
            symbol = partial(term.field, [(a.name, n) for a, n in zip(problem.axes, term.orders)])
            value *= derivatives.setdefault(symbol, number())
        expected += value
    assert value_of(tex, derivatives, parameters) == expected, f"the restated {tex}"


def check_restated_equations(problem, number):
    formulas = re.findall(r"\\begin\{formula\}(.*?)\\end", subsection("Equations"), re.S)
    assert len(formulas) == len(problem.equations)
    for equation, formula in zip(problem.equations, formulas):
        left, right = formula.split("=")
        assert left.strip() == typeset_left(equation)
        check_restated_side(problem, equation.terms, right, number)


def check_restated_conditions(problem, number):
    assert "An equation's order assumes exact edge values." in subsection("Equations")
    axes = problem.axes
    names = {(i, end): f"$i_{{{axes[i].name}}} = {edge_point(axes[i], end)}$" for i, end in fixed_edges(problem)}
    for field in "uv":
        given = conditions_by_edge(problem, field)
        held = ", ".join(name for edge, name in names.items() if edge not in given)
        assert f"of ${field}$}}\n{f'Still held: {held}' if held else 'No edge is held'}.\n" in subsection("Edge")
        restated = [(p, f) for heading, p, f in typeset("Edge") if f"${field}$" in heading and "condition" in p]
        assert len(restated) == len(given)
        for edge, condition in given.items():
            left, right = dict(restated)[f"{{The condition at {names[edge]} is:}}"].split("=")
            check_restated_side(problem, condition.left, left, number)
            check_restated_side(problem, condition.right, right, number)


def check_restated_grid(problem, number):
    text = " ".join(subsection("Equations").split())
    accuracies = [accuracy_along(problem, axis) for axis in problem.axes]
    assert f"is of order {min(accuracies)} or higher" in text
    by_axis = [re.findall(r"Its stencils are of order (\d+) or higher", item) for item in text.split(r"\item")[1:]]
    assert by_axis == [[str(accuracy)] if len(set(accuracies)) > 1 else [] for accuracy in accuracies]
    items = re.findall(r"\\item \$(\w)\$ has the points (.*?), with the spacing \$(.*?)\$\. (.*?)\.", text)
    assert len(items) == len(problem.axes)
    parameters = {"a": number(), "h": number()}
    for axis, (name, points, spacing, edges) in zip(problem.axes, items):
        assert name == axis.name and zones_in(points) == [("0", str(axis.points - 1))]
        step, size = spacing.split(" = ")
        assert step == rf"\Delta {name}"
        assert value_of(size, {}, parameters) == calculate(axis.spacing, with_given_sum(parameters))
        wraps = f"It wraps around, so $i_{{{name}}}$ is taken modulo {axis.points}"
        assert edges == {"fixed": "Its edges are fixed", "periodic": wraps}[axis.kind]
    assert re.findall(r"\$(\w)\$ varies along (.*?),", text) == [
        (name, " and ".join(f"${problem.axes[i].name}$" for i in axes)) for name, axes in problem.varying.items()
    ]


def check_stencils(problem):
    expected = {("t", 1, 0): {0: -1, 1: 1}, ("t", 2, 0): {-1: 1, 0: -2, 1: 1}}
    for index, axis in enumerate(problem.axes):
        for order, point in itertools.product(orders_along(problem.equations, index), range(axis.points)):
            expected[axis.name, order, point] = stencil(problem, axis, point, order)
    for c in problem.conditions:
        axis = problem.axes[c.axis]
        point = edge_point(axis, c.end)
        for order in {term.orders[c.axis] for term in c.left + c.right} - {0}:
            expected[axis.name, order, point] = stencil(problem, axis, point, order)
    in_table, in_appendix = tabled_stencils(), typeset_stencils()
    assert in_table.keys() == in_appendix.keys() == expected.keys()
    accuracies = {axis.name: accuracy_along(problem, axis) for axis in problem.axes}
    for key, weights in expected.items():
        weights = {x: Fraction(weight) for x, weight in weights.items()}
        error = leading_error(key[1], weights)
        # A shifted stencil promises what it's solved for, even where it's exact for more by luck.
        degree = error[0] - 1 if min(weights) == -max(weights) else len(weights) - 1
        assert key[0] == "t" or key[1] + accuracies[key[0]] - 1 <= degree < error[0], key
        assert in_table[key] == (degree, weights), key
        assert in_appendix[key] == (degree, {x: w for x, w in weights.items() if w}, error), key


def check_edges(problem, field, values, others, array):
    """The array has to meet each condition where it decides, and hold `others` everywhere else."""
    assert array.keys() == values[field].keys() and undecided(problem, field, array) == others
    for point in array:
        if condition := decider(problem, field, point):
            assert sum(imbalance(problem, condition, values | {field: array}, point)) == 0, (field, point)


def check_setting_edges(problem, given):
    """The points to be set are missing at first, so reading one too early fails."""
    def start():
        return given | {field: Array(undecided(problem, field, given[field])) for field in "uv"}

    by_statements, by_table, by_appendix = start(), start(), start()
    run_statements(problem, "set_edges", by_statements)
    for field in "uv":
        check_edges(problem, field, given, undecided(problem, field, given[field]), by_statements[field])
        set_tabled_edges(problem, field, by_table)
        set_typeset_edges(problem, field, by_appendix)
    assert by_table == by_statements, "the table's edges"
    assert by_appendix == by_statements, "the appendix's edges"


def check_formulas(problem, number):
    drawn = draw_values(problem, number)
    given = {name: Array(value) if isinstance(value, dict) else value for name, value in drawn.items()}
    computed = {name: Array() for name in RESULTS}
    run_statements(problem, "evaluate", given | computed)

    # A step isn't given the old values or the rates of the points that it sets.
    known = given | computed
    for name, field in STEPPED_FROM.items():
        known[name] = Array(undecided(problem, field, known[name]))
    run_statements(problem, "advance", known)
    if problem.conditions:
        check_setting_edges(problem, given)

    values = dict(given)
    for equation in problem.equations:
        expected = {point: right_side(problem, equation, values, point) for point in given["u"]}
        values[result_name(equation)] = expected
        assert computed[result_name(equation)] == expected, "the statements"
        assert tabled_results(problem, equation, values) == expected, "the table"
        assert typeset_results(problem, equation, values) == expected, "the appendix"
        if equation.time_order:
            points = undecided(problem, equation.field, expected)
            stepped = {point: next_value(problem, equation, values, point) for point in points}
            check_edges(problem, equation.field, values, stepped, computed[f"{equation.field}_next"])
            assert typeset_next_values(problem, equation, values) == stepped, "the appendix's time step"


def check_declarations(problem):
    functions = dict(re.findall(r"^void (\w+)\(\s*(.*?)\) \{", program.read("formulas.c"), re.S | re.M))
    assert list(functions) == list(arguments(problem))
    for function, declared in functions.items():
        assert re.split(r",\s*", declared) == declarations(problem, function), function


def check(problem, draw):
    def number():
        return Fraction(draw.randint(1, 10**9), 1009)

    check_declarations(problem)
    check_restated_equations(problem, number)
    check_restated_grid(problem, number)
    if problem.conditions:
        check_restated_conditions(problem, number)
    check_stencils(problem)
    check_formulas(problem, number)


for_each_problem(check)
