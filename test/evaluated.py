"""Compiles the statements for problems, and says what they give for some values."""
import re

import program
from compiler import printed_numbers


def statements(text):
    program.write_files(text)
    return program.read("formulas.c")


def arguments_of(code, function):
    """The name of each argument, and its size if it's an array."""
    declared = re.search(rf"void {function}\((.*?)\)", code, re.S)[1]
    return [(name, int(size) if size else None) for name, size in re.findall(r"double (\w+)(?:\[(\d+)\])?", declared)]


def evaluated(cases):
    """A case is the statements, one of their functions, and its arguments by name.

    Each array has one axis. One number fills it, and one that isn't given is filled with 1. For each case,
    this returns what the arrays hold after the call.
    """
    lines, sizes = ["#include <math.h>", "#include <stdio.h>"], []
    for i, (code, function, values) in enumerate(cases):
        own = "|".join(re.findall(r"^(?:void|static double) (\w+)\(", code, re.M))
        lines += [re.sub(rf"\b({own})\(", rf"\1_{i}(", code), f"static void case_{i}(void) {{"]
        arguments = arguments_of(code, function)
        sizes.append({name: size for name, size in arguments if size})
        for name, size in arguments:
            value = values.get(name, 1) if size else values[name]
            numbers = value if isinstance(value, list) else [value] * (size or 1)
            written = ", ".join(float(number).hex().replace("inf", "INFINITY") for number in numbers)
            lines.append(f"double {name}{'[]' if size else ''} = {{{written}}};")
        lines.append(f"{function}_{i}({', '.join(name for name, _ in arguments)});")
        lines += [f'printf("%a\\n", {name}[{at}]);' for name, size in sizes[-1].items() for at in range(size)] + ["}"]
    lines += ["int main(void) {"] + [f"case_{i}();" for i in range(len(cases))] + ["}"]
    numbers = iter(printed_numbers(lines, ["-pedantic"]))
    return [{name: [next(numbers) for _ in range(size)] for name, size in arrays.items()} for arrays in sizes]
