"""Runs the built program in the script's own folder, and reads what it wrote there."""
import csv
import os
import subprocess


def run(text):
    """Runs it on a problem, with out/ as the folder to write."""
    with open("problem", "w") as file:
        file.write(text)
    return subprocess.run([os.environ["PROGRAM"], "problem", "-o", "out"], capture_output=True, text=True, timeout=60)


def write_files(text):
    """Runs it on a problem that has to be accepted."""
    result = run(text)
    assert result.returncode == 0, f"{result.stderr}{text}"


def read(name):
    with open(f"out/{name}") as file:
        return file.read()


def table(name):
    with open(f"out/{name}", newline="") as file:
        return list(csv.DictReader(file))
