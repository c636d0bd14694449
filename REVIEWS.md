# Reviews

## 2027-01-07, of a973c99

### Bugs

**1. A high power of a ratio gives 0, NaN or wrong digits in the C, with no warning.**

    axis r: 3 points, spacing 1, fixed
    accuracy 2
    parameter n(r), n_G
    field u, v
    v = (n/n_G)^16 * u

Compile formulas.c, and call `evaluate` with densities in SI units: n = {1e19, 1.8e19, 2e19},
n_G = 2e19 and u = 1.

- **Right:** v = {1.526e-5, 0.1853, 1}, as the ratios are 0.5, 0.9 and 1. Worked out as it's written,
  the equation never comes near a double's limits, and the exponent is far below the 32767 allowed.
- **The program:** exits with 0 and prints nothing. Its C gives v = {0, 0, NaN}.

With the parameters renamed, these go wrong too:

| Equation | Values | Right | The C gives |
|-|-|-|-|
| `v = (r/a)^200 * u`, a steep wall | r = 59, a = 60 (cm) | 0.0347 | NaN |
| `v = (T/T0)^20 * u` | T = 0.8e-16, T0 = 1e-16 (joules) | 0.011529 | 0.011364 |

### For the owner to decide
README.md or NOTES.md names each of these gaps, so they aren't counted as bugs. I saw each one. None
but the last gets a message.

1. **One equation can cost another its digits.** With c = 1e-9, w = w0 = 1e9 and u = 1,
   `v = (c + (w - w0))*u` gives 1e-9. Put `q = (c + w - w0)*u` above it, and v is 0.
2. **So can giving a parameter its value.** The same v is 0 after `parameter c = 1e-9, w, w0 = 1e9`.
   And `v = u + (w - w0)` is 0 for u = 1e-9.
3. **A condition can give NaN at a cylinder's center.** `edge r low: r*dT/dr = 0` is the documented
   way to write one there, but `r*dT/dr = r*h*T` and `r*dT/dr = r*a - r*b` set T[0] to NaN.
4. **A condition can cost an order.** At accuracy 1, with `dT/dt = d2T/dr2`, `edge r low: dT/dr = 0`
   and T = r^2, the rate at point 1 is 3 once the edges are set. The true one is 2, and a finer grid
   wouldn't help.
5. **A divisor that's always 0 is accepted.** `u / (2*(a + b) - 2*a - 2*b)` gives 1.8e16 for a = 0.1,
   b = 0.2 and u = 1.
6. **A file saved into the folder during a run can be lost.** That happened in 56 of 300 tries that
   aimed at the run's few milliseconds. Remarks added to appendix.aux and appendix.log are lost too.
7. **A recurrence fills the disk.** Chebyshev's, in given values, takes 4 MB at degree 24, and 174 MB
   and 8 s at degree 32.
8. **A weight of ordinary size can be refused.** With `parameter a = 0.617`, `(r/a)^120 * u` has "too
   many digits", though its weight is about 1e25.

No page names this one: replacing a folder can change who may use it. With umask 022, a folder of
mode 2775 became 755, and one of another group lost that group. An empty folder of mode 2770 and
another group was refused, with just "access is denied".

### What I tried
- **Known answers.** 1,024 random problems with polynomial fields, compiled and run. They had up to
  three fixed axes with their own accuracies, mixed derivatives, nested sums, conditions, arrays with
  their axes in any order, and names that clash with the C's. Four edges came out wrong, each because
  the values drawn made a condition's weight 0. All else matched.
- **Odd text.** 20,000 damaged or cut-off copies of the given cases. Each ended with 0 or 1.
- **Size.** Five fixed axes at accuracy 6 took 10 s and 234 MB, 4,000 fields with conditions 1.5 s, and
  a chain of 50,000 given values 8 s. Accuracy 1022 on a periodic axis was refused in 2 s.
- **The folder.** Links, a folder inside it, files cut short, the run's own output as input, a pipe,
  30 pairs of runs at once and 300 kills. None lost a file or mixed two runs' files.
- **Not tried:** running the appendix through LaTeX, which wasn't at hand.

## 2027-01-07, of 7ad566c
A second look at the same code, where the review above didn't look. Its bug is still there.

### Bugs

**1. When terms of a whole sum cancel, the rest change order, and the C loses their digits with no
warning.**

    axis x: 3 points, spacing 1, fixed
    accuracy 2
    parameter a, w, w0, c
    field u, v
    v = (a + w - w0 + c - a) * u

Compile formulas.c, and call `evaluate` with a = 1, w = w0 = 1e9, c = 1e-9 and u = 1.

- **Right:** v = 1e-9. NOTES.md says that a sum's like terms combine, and that it's "worked out in
  the order that it was first written", which leaves `w - w0 + c`. Written that way, the program
  gives 1e-9. Doubles give 1.00000008e-9 for the line just as it stands.
- **The program:** exits with 0 and prints nothing. Its C has `(c + w - w0)`, and gives v = 0.

The terms that cancel may be numbers, or be hidden in a given value, or stand on the two sides of a
condition. With the same values:

| Input | Right | The C has | And gives |
|-|-|-|-|
| `v = (1 + w - w0 + c - 1) * u` | 1e-9 | `(c + w - w0)` | 0 |
| `parameter w_lab = w + a`, then `v = u / (w_lab - w0 + c - a)` | 1e9 | `(w + c - w0)` | inf |
| `edge x low: T + a = a + w - w0 + c` | 1e-9 | `(c + w - w0)` | 0 |

### For the owner to decide
An owner could fairly accept these, so they aren't counted as bugs. I saw both, and neither gets a
message. NOTES.md gives the rule behind the first, and no page names the second.

1. **Two differences from the same value lose their parentheses.** With c = 1e-9, w = w2 = w0 = 1e9
   and u = 1, `v = (c + (w - w0) + (w2 - w0)) * u` becomes `(c + w - 2.0 * w0 + w2)`, and gives 0
   where the line as it's written gives 1e-9.
2. **Dividing by r costs an order next to a cylinder's center.** Take
   `dT/dt = d2T/dr2 + dT/dr / r - T / r^2` at accuracy 2, with r from 0 and the Bessel mode T = J1(r).
   At point 1 the rate is off by 6.2e-3, 3.1e-3 and 1.6e-3 for spacings of 0.1, 0.05 and 0.025, which
   is order 1. The appendix only says, rightly, that each stencil is of order 2.

### What I tried
- **Digits.** 6,000 random nested sums with repeated terms, with the C's expression worked out in
  fractions and in doubles. In fractions, every one had the right value. In doubles, 356 lost digits
  that they keep as written. I read the 45 shortest, and each came from the bug, or from inner
  parentheses that were dropped, as in point 1.
- **The ticket's two rules.** 1,500 random problems, of which over 1,000 were accepted in each
  comparison. With no accuracy on an axis, the files and messages matched those of 2187a71, and with
  no condition those of 0cdad18. Changing one axis's accuracy never changed another's stencils, and
  giving every axis the same one matched giving it to the file.
- **Text.** The 24 given cases, 18 endings of an axis's line, decimal commas, no-break spaces, a
  typeset minus, Latin-1 comments and odd exponents. Each was read rightly or refused.
- **The folder's name.** Trailing slashes, `link/`, `..`, the working folder, a dangling link, a
  pipe, long and non-UTF-8 names, and a folder or link of mine named like a run's unfinished one.
  None lost a file.
- **Size.** A five-axis kinetic equation's C compiled with no warning, in 12 s. Six axes, four of
  them fixed, at accuracy 8 took 13 s and 1.4 GB. A fixed axis at accuracy 256 took 11 s.
- **Beyond what I think a user would write,** so not counted: a fixed axis at accuracy 512 hadn't
  ended after 100 s, 90,000 array parameters took 78 s, and 200,000 given values, each nested in the
  next, ended in a panic for too deep a recursion.
- **Not tried:** LaTeX, which still wasn't at hand, and a folder that its user can't write.
