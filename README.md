# stencilgen

Turns linear equations into exact finite-difference formulas, with special ones near the edges.

    stet release && cp out/main stencilgen
    ./stencilgen examples/heat.txt -o heat

| The folder gets | Which holds |
|-|-|
| formulas.c | Assignment statements. `evaluate` works out the right sides, and `advance` takes a time step. |
| stencils.csv | Each stencil's weights for a spacing of 1, and the points that use it. |
| formulas.csv | Each equation's combined weights, for each block of the grid. |
| appendix.tex | A LaTeX document with the same stencils and formulas, and each stencil's leading error. |

Running it again replaces the whole folder, including a PDF made there from the old appendix. It
knows its own files by their checksums, which it keeps there in `.stencilgen`. It refuses a folder
that holds anything else, or a file that you've edited: move that out, or name another folder.

The exit code is 1 for a mistake in the equations, 2 for bad arguments or an unreadable file, and 3
if the folder can't be written.

## Describing a problem

    # Names are declared before they're used. Axes and the accuracy come before the equations.
    parameter D, dr, c = 3/2
    axis r: 65 points, spacing dr, fixed
    axis theta: 128 points, spacing 0.05, periodic
    parameter n_0(r)
    accuracy 4
    field phi, E, n

    E = -dphi/dr
    dn/dt = D * (d2n/dr2 + d2n/dtheta2)
      + c * n_0 * E
    d2phi/dt2 = d^2phi/dr dtheta - phi

- A parameter is an argument of `evaluate`, unless you give its value. `n_0(r)` varies along r, and
  is passed as an array. Decimals are exact, so 0.05 is 1/20.
- A left side is a field, or its first or second derivative in `t`. A right side uses `+ - * / ^`
  and parentheses, and has to be linear in the fields.
- An m-th derivative at accuracy p uses the narrowest centered stencil of that accuracy. Where that
  would cross a fixed edge, it uses the m + p points nearest the edge.
- `advance` takes a forward Euler step, or a leapfrog step for a second derivative, and leaves
  values on a fixed edge as they are. Whether the step is stable is for you to judge: Euler's isn't
  for undamped waves, so there call `evaluate` from a scheme such as Runge-Kutta.
- In the appendix, `omega_pe` is set as a Greek letter with a subscript.

## What's proved, and what's tested

**Proved,** for the stencils along an axis, at any order, accuracy and number of points:
- Every point has exactly one stencil for a derivative, and that stencil is exact for every
  polynomial up to degree m + p - 1, near an edge too.
- No stencil reads beyond a fixed edge, or is wider than its periodic axis.
- A stencil's leading error comes from the first power that it gets wrong, with the right
  coefficient.

**Checked on every run:** that reducing a fraction keeps its value, which those proofs rely on, and
that each offset written into the statements stays within the grid.

**Only tested:** that the solver finishes, reading the equations, combining terms, wrapping indexes,
writing the four files, and replacing the folder all at once. On random problems, each file is read
back and carried out in fractions, against a separate model, to see that all carry the same weights.
The C is also compiled and run, and its doubles round the weights. The appendix hasn't been run
through LaTeX.
