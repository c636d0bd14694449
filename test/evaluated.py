"""Compiles the statements for problems, and says what they give for some values."""
import os
import re
import shutil
import subprocess
import sys

if not shutil.which("cc"):
    with open(os.environ["SKIP_FILE"], "w") as file:
        file.write("there's no C compiler\n")
    sys.exit()


def statements(text):
    """Returns None if the problem is refused for a weight that's too long for a double."""
    with open("problem", "w") as file:
        file.write(text)
    run = subprocess.run([os.environ["PROGRAM"], "problem", "-o", "out"], capture_output=True, text=True, timeout=60)
    if run.returncode == 1 and "a weight has too many digits" in run.stderr:
        return None
    assert run.returncode == 0, f"{run.stderr}{text}"
    with open("out/formulas.c") as file:
        return file.read()


def evaluated(cases):
    """A case is the statements, one of their functions, and its arguments by name.

    Each array has one axis. One number fills it, and one that isn't given is filled with 1. For each case,
    this returns what the arrays hold after the call.
    """
    lines, sizes = ["#include <math.h>", "#include <stdio.h>"], []
    for i, (code, function, values) in enumerate(cases):
        own = "|".join(re.findall(r"^(?:void|static double) (\w+)\(", code, re.M))
        lines += [re.sub(rf"\b({own})\(", rf"\1_{i}(", code), f"static void case_{i}(void) {{"]
        arguments = re.findall(r"double (\w+)(?:\[(\d+)\])?", re.search(rf"void {function}\((.*?)\)", code, re.S)[1])
        sizes.append({name: int(size) for name, size in arguments if size})
        for name, size in arguments:
            value = values.get(name, 1) if size else values[name]
            numbers = value if isinstance(value, list) else [value] * int(size or 1)
            written = ", ".join(float(number).hex().replace("inf", "INFINITY") for number in numbers)
            lines.append(f"double {name}{'[]' if size else ''} = {{{written}}};")
        lines.append(f"{function}_{i}({', '.join(name for name, _ in arguments)});")
        lines += [f'printf("%a\\n", {name}[{at}]);' for name, size in sizes[-1].items() for at in range(size)] + ["}"]
    with open("main.c", "w") as file:
        file.write("\n".join(lines + ["int main(void) {"] + [f"case_{i}();" for i in range(len(cases))] + ["}\n"]))
    subprocess.run("cc -std=c99 -pedantic -Wall -Wextra -Werror main.c -o main".split(), check=True)
    printed = subprocess.run(["./main"], check=True, capture_output=True, text=True, timeout=60).stdout
    numbers = map(float.fromhex, printed.split())
    return [{name: [next(numbers) for _ in range(size)] for name, size in arrays.items()} for arrays in sizes]
