#!/usr/bin/env python3
"""Checks that a power of a product or a ratio is right in the compiled statements, if it's of ordinary size.

Its parts are of any size that a double holds, so raising them one by one would mostly overflow or underflow.
"""
import math
import random
from fractions import Fraction

import program
from compiler import skip_without_compiler
from evaluated import evaluated
from model import calculate

PROBLEMS = 400
GRID = "axis x: 5 points, spacing 1/2, fixed\naccuracy 2\nfield u, v\n"

# Each has a statement with the powers P and Q, and what it gives at point 0, where u is 3 + x^2 + x.
USES = [
    ("v = P * u", "3 * P"),
    ("v = u / P", "3 / P"),
    ("v = P * Q * u", "3 * P * Q"),
    ("v = P * u + P * u / 2 + Q", "9 * P / 2 + Q"),
    ("v = P * (du/dx + u) / Q", "4 * P / Q"),
    ("v = (1 + P) * u", "3 * (1 + P)"),
    ("v = u / (Q + (1 + P))^2", "3 / (Q + 1 + P)^2"),
    ("parameter s = 1 + P, f = Q\nv = s / f * u", "3 * (1 + P) / Q"),
    ("du/dt = 0\nedge x low: u = P + Q", "P + Q"),
    ("du/dt = 0\nedge x low: P * u = Q", "Q / P"),
    ("du/dt = 0\nedge x low: du/dx = P * u", "10 / (3 + P)"),
]
U = [3, 3.75, 5, 6.75, 9]


class PowerDrawer:
    """Draws powers, and keeps the parameters that they need."""

    def __init__(self, draw):
        self.draw, self.declarations, self.values = draw, [], {}

    def parameter(self, value):
        name = f"{self.draw.choice('pq')}{len(self.values)}"
        self.declarations.append(f"parameter {name}{self.draw.choice(['', '', '(x)'])}")
        self.values[name] = Fraction(value)
        return name

    def part(self, digits):
        """A number, a parameter or a sum of about 10^digits."""
        shape = self.draw.choice(["number", "sum", "parameter", "parameter", "parameter"])
        if shape == "number" and abs(digits) <= 20:
            return f"(10^{digits})"
        value = self.draw.uniform(1, 2) * 10.0**digits
        return f"({self.parameter(value)} + {self.parameter(value)})" if shape == "sum" else self.parameter(value)

    def power(self):
        exponent = self.draw.choice([1, 2, 2, 3, 4, 7, 15, 16, 200, 1001])
        largest = self.draw.choice([2, 19, 19, 60, 290])
        while True:
            signs = [self.draw.choice([1, -1, 1, -1, 2, -3]) for _ in range(self.draw.choice([1, 1, 2, 3]))]
            sizes = [self.draw.randint(-largest, largest) for _ in signs]
            if abs(sum(sign * size for sign, size in zip(signs, sizes))) <= 290:
                break
        base = " * ".join(f"{self.part(size)}^{sign}".removesuffix("^1") for sign, size in zip(signs, sizes))

        # The last parameter brings the power to between 1e-6 and 1e6.
        wanted = Fraction(10 ** (self.draw.uniform(-6, 6) / exponent))
        so_far = calculate(base, self.values)
        if self.draw.random() < 0.5:
            base += f" / {self.parameter(float(so_far / wanted))}"
        else:
            base += f" * {self.parameter(float(wanted / so_far))}"
        if self.draw.random() < 0.2:
            name = f"g{len(self.values)}"
            self.declarations.append(f"parameter {name} = {base}")
            self.values[name] = calculate(base, self.values)
            base = name
        return self.draw.choice(["({})^{}", "({})^{}", "({})^-{}", "(({})^{})^2"]).format(base, exponent), exponent


skip_without_compiler()
cases, expected = [], []
for seed in range(PROBLEMS):
    drawer = PowerDrawer(random.Random(seed))
    statement, result = USES[seed % len(USES)]
    (p, p_exponent), (q, q_exponent) = drawer.power(), drawer.power()
    text = GRID + "\n".join(drawer.declarations + [statement.replace("P", p).replace("Q", q)]) + "\n"
    run = program.run(text)
    if run.returncode == 1 and "a weight has too many digits" in run.stderr:
        assert "10^" in text, f"this was refused, though it has no large number:\n{text}"
        continue
    assert run.returncode == 0, f"{run.stderr}{text}"
    function, array = ("set_edges", "u") if "edge" in statement else ("evaluate", "v")
    cases.append((program.read("formulas.c"), function, drawer.values | {"u": U}))
    exact = calculate(result, {"P": calculate(p, drawer.values), "Q": calculate(q, drawer.values)})

    # Raising a base multiplies its rounding errors by the exponent.
    expected.append((text, array, exact, 4e-15 * (p_exponent + q_exponent)))

assert len(cases) > 0.8 * PROBLEMS, f"only {len(cases)} problems were accepted"
wrong = [
    f"{arrays[name][0]} isn't {float(exact)}:\n{text}"
    for arrays, (text, name, exact, rounding) in zip(evaluated(cases), expected, strict=True)
    if not math.isclose(arrays[name][0], exact, rel_tol=rounding)
]
assert not wrong, f"{len(wrong)} of {len(cases)} are wrong. In the shortest, {min(wrong, key=len)}"
