"""Compiles and runs C that calls the statements."""
import os
import shutil
import subprocess
import sys


def skip_without_compiler():
    if not shutil.which("cc"):
        with open(os.environ["SKIP_FILE"], "w") as file:
            file.write("there's no C compiler\n")
        sys.exit()


def printed_numbers(lines, flags):
    """Returns the doubles that a program prints with %a. It has to compile with no warning."""
    with open("main.c", "w") as file:
        file.write("\n".join(lines) + "\n")
    subprocess.run(["cc", "-std=c99", "-Wall", "-Wextra", "-Werror", *flags, "main.c", "-o", "main"], check=True)
    printed = subprocess.run(["./main"], check=True, capture_output=True, text=True, timeout=60).stdout
    return [float.fromhex(word) for word in printed.split()]
