#!/usr/bin/env python3
"""Runs the statements on values that once lost their digits. Every field starts at 1."""
import math

from compiler import skip_without_compiler
from evaluated import evaluated, statements

GRID = "axis x: 5 points, spacing 1, fixed\naccuracy 2\n"
CLOSE = {"a": 1, "c": 1e-9, "w": 1e9, "w2": 1e9, "w0": 1e9}


def check(text, values, function="evaluate", **expected):
    """Each of `expected` has an array's first few values."""
    [arrays] = evaluated([(statements(GRID + text), function, values)])
    for name, numbers in expected.items():
        for computed, number in zip(arrays[name], numbers):
            assert math.isclose(computed, number, rel_tol=1e-13), f"{name} is {computed} and not {number}:\n{text}"


skip_without_compiler()

CANCELLING = """
parameter a, c, w, w0, w_lab = w + a
field u, v, q, T
v = (a + w - w0 + c - a) * u
q = u / (w_lab - w0 + c - a)
dT/dt = d2T/dx2
edge x low: T + a = a + w - w0 + c
"""
for text in [CANCELLING, CANCELLING.replace("parameter a,", "parameter a = 1,")]:
    check(text, CLOSE, v=[1e-9], q=[1e9])
    check(text, CLOSE, "set_edges", T=[1e-9])

check("parameter c, w, w2, w0\nfield u, v\nv = (c + (w - w0) + (w2 - w0)) * u", CLOSE, v=[1e-9])
check("parameter c, w, w0\nfield u, q, v\nq = (c + w - w0) * u\nv = (c + (w - w0)) * u", CLOSE, v=[1e-9])

POWERS = """
parameter n(x), n_G, r, a, T, T0, f = T/T0
field u, v, q, p
v = (n/n_G)^16 * u
q = (1 - (r/a)^200) * u
p = u / f^20
"""
check(
    POWERS,
    {"n": [1e19, 1.8e19, 2e19, 0, -2e19], "n_G": 2e19, "r": 59, "a": 60, "T": 0.8e-16, "T0": 1e-16},
    v=[0.5**16, 0.9**16, 1, 0, 1], q=[1 - (59 / 60) ** 200], p=[1.25**20],
)

# Only the weight brings these powers back to size, and n^16 alone would overflow or underflow.
for power, n, size in [("(n/1e19)^16", 2e19, 65536), ("(n*1e19)^16", 2e-21, 0.02**16)]:
    check(f"parameter n\nfield u, v\nv = {power} * u", {"n": n}, v=[size] * 5)
    check(f"parameter n\nfield u, v\nv = {power} * du/dx", {"n": n, "u": [0, 1, 2, 3, 4]}, v=[size] * 5)

# The user may have the helpers' names.
check(
    "parameter power, scaled_product, rescaled\nfield v\nv = (rescaled^2/scaled_product)^2 + power^4",
    {"power_": 2, "scaled_product": 3, "rescaled": 6},
    v=[160],
)

# The helper for other powers, at a double's limits and with the highest exponents.
for power in ["(n^2/a)^3", "((((n^2/a)^32767)^32767)^32767)^32767"]:
    text = f"parameter n(x), a\nfield v\nv = {power}"
    check(text, {"n": [2.0**511, -(2.0**511), 0, math.inf, 5e-324], "a": 2.0**1022}, v=[1, 1, 0, math.inf, 0])
    check(text, {"n": 2.0**-537, "a": -5e-324}, v=[-1])
    check(text, {"n": 1e308, "a": 1e-308}, v=[math.inf])
