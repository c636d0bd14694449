#!/usr/bin/env python3
"""Checks that the compiled statements keep the digits that an equation has as it's written.

The random equations only subtract two nearly equal parameters, which doubles do exactly. All else in
them is positive, so nothing cancels, and each result has to be right to its last few digits.
"""
import random
from fractions import Fraction

from compiler import skip_without_compiler
from evaluated import arguments_of, evaluated, statements
from model import calculate

EQUATIONS = 300
GRID = "axis x: 1 points, spacing 1, periodic\naccuracy 2\nfield u, v\n"
ROUNDING = Fraction(1, 10**13)
U = Fraction(3, 4)


class RightSideDrawer:
    """Draws a right side, and keeps the parameters that it needs."""

    def __init__(self, draw):
        self.draw = draw
        self.declarations, self.arguments, self.values = [], [], {"u": U}

    def parameter(self, value):
        name, varies = f"p{len(self.values)}", self.draw.random() < 0.2
        self.declarations.append(f"parameter {name}{'(x)' if varies else ''}")
        self.arguments.append((name, 1 if varies else None))
        self.values[name] = Fraction(value)
        return name

    def enclosed(self, text):
        """Puts it in parentheses, or makes it a parameter's given value."""
        if self.draw.random() < 0.7:
            return f"({text})"
        name = f"s{len(self.values)}"
        self.declarations.append(f"parameter {name} = {text}")
        self.values[name] = calculate(text, self.values)
        return name

    def difference(self):
        large = self.draw.uniform(1e11, 2e11)
        return f"{self.parameter(large + self.draw.uniform(1, 2))} - {self.parameter(large)}"

    def operand(self, depth):
        if depth == 0:
            small = lambda: self.parameter(self.draw.uniform(1, 2))
            return self.draw.choice([lambda: self.enclosed(self.difference()), small, lambda: "1/3"])()
        first = self.draw.choice([self.difference, lambda: self.product(depth - 1)])()
        return self.enclosed(f"{first} + {self.product(depth - 1)}")

    def product(self, depth):
        operand = lambda: self.operand(self.draw.randint(0, depth))
        shape = self.draw.choice(["{}", "{}", "1 * {}", "{} * {}", "{} / {}", "({})^2", "({})^-1", "({})^5"])
        return shape.format(*(operand() for _ in range(shape.count("{}"))))

    def right_side(self):
        """Every sum in it is multiplied, if only by way of a sum that holds the field."""
        shape = self.draw.choice(["{} * u", "u / ({})", "u + 1 * {}", "{} * (u + {})", "({} + u + {}) / 7"])
        return shape.format(*(self.product(2) for _ in range(shape.count("{}"))))


skip_without_compiler()
cases, expected = [], []
for seed in range(EQUATIONS):
    drawer = RightSideDrawer(random.Random(seed))
    right = drawer.right_side()
    text = GRID + "\n".join(drawer.declarations + [f"v = {right}\n"])
    code = statements(text)
    assert arguments_of(code, "evaluate") == drawer.arguments + [("u", 1), ("v", 1)], text
    cases.append((code, "evaluate", drawer.values))
    expected.append((text, calculate(right, drawer.values)))

for arrays, (text, exact) in zip(evaluated(cases), expected, strict=True):
    [computed] = arrays["v"]
    assert abs(Fraction(computed) - exact) <= ROUNDING * exact, f"{computed} isn't {float(exact)}:\n{text}"
