#!/usr/bin/env python3
"""Checks that README.md's example runs as it's shown."""
import os
import re
import shutil
import subprocess
import textwrap
from pathlib import Path

from compiler import skip_without_compiler

PROJECT = Path(__file__).resolve().parent.parent

section = (PROJECT / "README.md").read_text().split("## An example\n")[1].split("\n## ")[0]
blocks = re.findall(r"^    .*\n(?:\n*    .*\n)*", section, re.M)
_build, equations, generate, caller, compile_and_run, printed = map(textwrap.dedent, blocks)
assert equations == (PROJECT / "examples/heat.txt").read_text()
assert caller == (PROJECT / "examples/heat.c").read_text()

skip_without_compiler()
os.symlink(os.environ["PROGRAM"], "stencilgen")
shutil.copytree(PROJECT / "examples", "examples")
run = subprocess.run(["sh", "-ec", generate + compile_and_run], capture_output=True, text=True, timeout=60)
assert (run.returncode, run.stdout, run.stderr) == (0, printed, ""), run
