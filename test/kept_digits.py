#!/usr/bin/env python3
"""Checks that the compiled statements keep the digits that an equation has as it's written.

The random equations only subtract two nearly equal parameters, which doubles do exactly. All else in
them is positive, so nothing cancels, and each result has to be right to its last few digits.
"""
import os
import random
import shutil
import subprocess
import sys
from fractions import Fraction

from model import calculate

EQUATIONS = 300
ROUNDING = Fraction(1, 10**13)
U = Fraction(3, 4)


class Problem:
    def __init__(self, draw):
        self.draw = draw
        self.declarations, self.arguments, self.values = [], [], {"u": U}

    def parameter(self, value):
        name, varies = f"p{len(self.values)}", self.draw.random() < 0.2
        self.declarations.append(f"parameter {name}{'(x)' if varies else ''}")
        self.arguments.append(f"(double[]){{{value.hex()}}}" if varies else value.hex())
        self.values[name] = Fraction(value)
        return name

    def enclosed(self, text):
        """Puts it in parentheses, or makes it a parameter's given value."""
        if self.draw.random() < 0.7:
            return f"({text})"
        name = f"s{len(self.values)}"
        self.declarations.append(f"parameter {name} = {text}")
        self.values[name] = calculate(text, self.values)
        return name

    def difference(self):
        large = self.draw.uniform(1e11, 2e11)
        return f"{self.parameter(large + self.draw.uniform(1, 2))} - {self.parameter(large)}"

    def operand(self, depth):
        if depth == 0:
            small = lambda: self.parameter(self.draw.uniform(1, 2))
            return self.draw.choice([lambda: self.enclosed(self.difference()), small, lambda: "1/3"])()
        first = self.draw.choice([self.difference, lambda: self.product(depth - 1)])()
        return self.enclosed(f"{first} + {self.product(depth - 1)}")

    def product(self, depth):
        operand = lambda: self.operand(self.draw.randint(0, depth))
        shape = self.draw.choice(["{}", "{}", "1 * {}", "{} * {}", "{} / {}", "({})^2", "({})^-1", "({})^5"])
        return shape.format(*(operand() for _ in range(shape.count("{}"))))

    def right_side(self):
        """Every sum in it is multiplied, if only by way of a sum that holds the field."""
        shape = self.draw.choice(["{} * u", "u / ({})", "u + 1 * {}", "{} * (u + {})", "({} + u + {}) / 7"])
        return shape.format(*(self.product(2) for _ in range(shape.count("{}"))))


if not shutil.which("cc"):
    with open(os.environ["SKIP_FILE"], "w") as file:
        file.write("there's no C compiler\n")
    sys.exit()

problems, calls = [], []
with open("main.c", "w") as main:
    main.write("#include <stdio.h>\n")
    for seed in range(EQUATIONS):
        problem = Problem(random.Random(seed))
        right = problem.right_side()
        lines = ["axis x: 1 points, spacing 1, periodic", "accuracy 2", "field u, v"]
        text = "\n".join(lines + problem.declarations + [f"v = {right}\n"])
        with open("problem", "w") as file:
            file.write(text)
        run = subprocess.run([os.environ["PROGRAM"], "problem", "-o", "out"], timeout=60)
        assert run.returncode == 0, f"this was refused:\n{text}"
        with open("out/formulas.c") as file:
            main.write(file.read().replace("evaluate(", f"evaluate{seed}(").replace("power(", f"power{seed}("))
        calls.append(f'evaluate{seed}({", ".join(problem.arguments + ["&u", "&v"])}); printf("%a\\n", v);')
        problems.append((text, calculate(right, problem.values)))
    main.write("\n".join(["int main(void) {", f"double u = {float(U)}, v;"] + calls + ["}\n"]))

subprocess.run("cc -std=c99 -Wall -Wextra -Werror main.c -o main".split(), check=True)
printed = subprocess.run(["./main"], check=True, capture_output=True, text=True).stdout.split()
for (text, exact), word in zip(problems, printed, strict=True):
    computed = float.fromhex(word)
    assert abs(Fraction(computed) - exact) <= ROUNDING * exact, f"{computed} isn't {float(exact)}:\n{text}"
