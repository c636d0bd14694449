# stencilgen

stencilgen turns linear differential equations into finite-difference formulas, so that you needn't
derive them by hand. On a grid, a derivative is approximated by a weighted sum of nearby points,
which is called a stencil. You describe the equations, the grid and the accuracy that you want. The
program solves for the weights in exact fractions, with special stencils near the edges, and writes
them as C statements, as tables and as a LaTeX appendix.

## An example

Build the program once, from the project's top folder:

    stet release && cp out/main stencilgen

The file examples/heat.txt describes the heat equation on a rod:

    # Heat flows along a rod whose ends keep their temperatures.
    parameter kappa, dx
    axis x: 101 points, spacing dx, fixed
    accuracy 4
    field T

    dT/dt = kappa * d2T/dx2

This command writes its formulas into the folder heat:

    ./stencilgen examples/heat.txt -o heat

The statements are now in heat/formulas.c, and examples/heat.c calls them:

    // Cools a rod of length 1, which starts as a sine between two cold ends.
    #include <math.h>
    #include <stdio.h>
    #include "formulas.c"

    int main(void) {
      const double pi = acos(-1), kappa = 1, dx = 0.01, dt = 1e-6;
      double T[101] = {0}, dT_dt[101];
      for (int i = 1; i < 100; i++) T[i] = sin(pi * i * dx);
      for (int step = 0; step < 100000; step++) {
        evaluate(kappa, dx, T, dT_dt);
        advance(dt, T, dT_dt, T);
      }
      printf("At t = 0.1 the middle is %.4f, and should be %.4f.\n", T[50], exp(-pi * pi / 10));
    }

Compile that and run it:

    cc -I heat examples/heat.c -o cool -lm
    ./cool

It prints this:

    At t = 0.1 the middle is 0.3727, and should be 0.3727.

## What a run writes

- **formulas.c** has the assignment statements, as C functions.
- **stencils.csv** has each stencil's weights for a spacing of 1, and the points that use it.
- **formulas.csv** has each equation's combined weights, and then each edge formula's, for each block
  of the grid.
- **appendix.tex** is a LaTeX document with the same stencils and formulas, and each stencil's leading
  error. It sets a name such as `omega_pe` as a Greek letter with a subscript.

Running the program again replaces the whole folder, including a PDF made there from the old
appendix. It knows its own files by their checksums, which it keeps there in `.stencilgen`. It refuses
a folder that holds anything else, or a file that you've edited. Move that out, or name another folder.

The exit code is 1 for a mistake in the equations, 2 for bad arguments or an unreadable file, and 3
if the folder can't be written.

## Describing a problem

A problem is a text file such as this one:

    # Names are declared before they're used. Axes and the accuracy come before the equations.
    parameter D, dr, c = 3/2
    axis r: 65 points, spacing dr, fixed
    axis theta: 128 points, spacing 0.05, periodic, accuracy 8
    parameter n_0(r)
    accuracy 4
    field phi, E, n

    E = -dphi/dr
    dn/dt = D * (d2n/dr2 + d2n/dtheta2)
      + c * n_0 * E
    d2phi/dt2 = d^2phi/dr dtheta - phi

- A parameter is an argument of the statements, unless you give its value. `n_0(r)` varies along r,
  and is passed as an array. Decimals are exact, so 0.05 is 1/20.
- An axis is either `periodic`, so that it wraps around, or `fixed` at both of its edges.
- A left side is a field, or its first or second derivative in `t`. A right side uses `+ - * / ^`
  and parentheses, and has to be linear in the fields.
- An axis's line may end with its own accuracy, higher or lower than the file's. Every derivative
  along that axis takes it, in equations and in conditions, and a mixed derivative takes each axis's
  own. The file's `accuracy` line is always required, and serves each axis that gives none.
- An m-th derivative at accuracy p uses the narrowest centered stencil of that accuracy. Where that
  would cross a fixed edge, it uses the m + p points nearest the edge.

### Edge conditions

After a field's time equation, each end of a fixed axis may get one condition for that field. An edge
with no condition is held, which means that it keeps its values.

    edge r low: dT/dr = 0
    edge r high: -chi*dT/dr = h*(T - T_wall)

- `low` is point 0, and `high` is the last. Each side is written as a right side is. Together they
  hold one field, as itself or its derivatives along that axis, which keep their usual sign at both
  ends.
- Each derivative takes the edge point's usual stencil, and the condition is solved for the edge
  value. That value's weight stays one whole sum, and so do the terms with no field. A weight of one
  term is divided out, so `r*dT/dr = 0` works where r is 0, as in examples/cylinder.txt.
- Where edges meet, a point is held if any of them has no condition for the field. Otherwise the
  last declared of their axes decides it.
- In formulas.csv, an edge formula's result is the field's name. The blocks are in the order that
  they're set, and an edge point that's in none is held.

### Sums and powers

Doubles can lose every digit if `(w - w0)^2` is multiplied out, and `n^16` can overflow where
`(n/n_G)^16` doesn't. So the statements follow the way that you wrote sums and powers.

- A sum of numbers and parameters stays whole, as one factor, wherever it's multiplied, divided,
  divided by or raised to a power, as in `(R - R0)^10`, `u/(a + b)` or `spacing (b - a)/16`. So does
  a parameter's given value. The statements work the sum out before they use it, and the appendix and
  the `factor` column show it in parentheses. A sum that holds a field is multiplied out, and one
  that's only added to an equation gives it its terms one by one.
- Each equation or condition works out a whole sum as it's written there, or in a given value that
  it uses. If it has several with the same terms, they're all worked out as the first is. Terms that
  cancel leave the rest in order, and inner parentheses stay unless a term in them cancels
  altogether.
- A power of a product or a ratio is right to within rounding if it's of ordinary size, say from
  1e-250 to 1e250, however large or small its parts are. The statements have `power(n / n_G, 16)` if
  it has two parts with the same exponent, and for most others they call a helper, `scaled_product`.

## Calling the statements

Each array has one index for each axis, and points are numbered from 0.

- `evaluate` works out every equation's right side. It takes the parameters and the fields, as they
  were declared, and then an array for the rate of each field that has a time equation.
- `advance` takes a forward Euler step, or a leapfrog step for a second derivative. It takes `dt`,
  and then for each of those fields its previous values if it's a leapfrog step, its current values,
  its rate and an array for its next values. It leaves a held edge as it is.
- `set_edges` is written if there's any condition. It sets the edges in place, for starting values
  and Runge-Kutta stages. It takes the parameters, as `evaluate` does, and then the fields that have a
  condition, as they were declared.
- If there's any condition, `advance` takes those parameters too, before `dt`. It moves the inner
  points, and then calls `set_edges`. Neither uses the old value or the rate of a point that it sets.

## Limits

### Accuracy and stability

- Whether a time step is stable is for you to judge. Euler's isn't for undamped waves, so there call
  `evaluate` from a scheme such as Runge-Kutta.
- Differentiating a defined field applies one stencil to the results of another. If both run along
  the same fixed axis, an m-th derivative loses m orders of accuracy near the edges, and may not
  converge at all. The run warns you, and the appendix says which order is left, along each axis if
  their accuracies differ. To avoid it, write the derivative out, as `-d2phi/dr2` in place of `dE/dr`.
- Dividing by r can cost an order at the point next to a cylinder's center, since r is only one
  spacing there. At accuracy 2, `dT/dr / r` may be of order 1 at that point, and nothing warns of it.
- An equation's order assumes exact edge values. The appendix gives the leading errors of a
  condition's stencils, but nothing warns of what they cost.

### Digits

- Like terms in the same parentheses are added up where the first stands, so `(c + w - w0 + c)` is
  `(2*c + w - w0)`. All numbers are like terms.
- `(c + (w - w0) - (w2 - w0))` is `(c + w - w2)`, since w0 cancels, and that loses c's digits if w is
  large. `(c + (w - w2))` keeps them.
- `v = u + (w - w0)` is worked out as `u + w - w0`, which loses u's digits if w is large.
  `v = u + 1*(w - w0)` keeps them.
- Rounding errors grow with an exponent, so a 1000th power may lose three or four digits.
- Numbers and given numbers go into the weight, which is refused if it's too long for a double. So
  `(n/2e19)^16` is refused. Write `(n/n_G)^16`, leave n_G without a value, and pass it in.
- Each sum has to fit a double by itself. A product that you don't raise as a whole, such as
  `a*c/(b*d)`, `a^2/b^2` or the spacing that a derivative is divided by, can still overflow midway.

### Dividing by 0

- A divisor is only refused if it's 0 once like terms combine. `u / (2*(a + b) - 2*a - 2*b)` is
  written, and its C divides by 0 or by a rounding error.
- The same goes for an edge value's weight in a condition. Any other 0 divides by 0 in the C. So does
  `r*dT/dr = r*a - r*b` where r is 0, since that sum stays whole. Write `r*(a - b)` there.

### Size and speed

- An m-th derivative at accuracy p is refused as too wide if m + p is over 256 on a fixed axis, or
  over 1024 on a periodic one, in a condition too. Each axis is judged alone, so a mixed derivative
  that's near the limit on two fixed axes may never finish.
- In a condition, that derivative needs m + p + 1 points, so as not to read the far edge.
- The files spell out a given value at each use. So a recurrence that uses each parameter twice, as
  Chebyshev's does, grows exponentially, and 30 steps of it take 70 MB. So does one that only adds
  them, as Fibonacci's does. A chain of over 100,000 given values, each nested in the next, can
  crash the run.
- `scaled_product` can be far slower than plain arithmetic, since it's called at every point. A
  cylinder's diffusion times `(k*v_th/omega)^2` took over 20 times as long to evaluate as with
  `k^2*v_th^2/omega^2`. Raising the parts one by one avoids it, if they can't overflow and no term
  has two exponents beyond 3, counting its spacings'. Otherwise, declare the whole power as one
  parameter with no value, and work it out before you call the statements.

### The output folder

- A file that another program saves into the folder during a run can be lost. So are edits to LaTeX's
  appendix.aux and appendix.log, and the PDF of an edited appendix.tex that you've since put back as
  it was.
- Replacing the folder can change who may use it. With umask 022, mode 2775 becomes 755, and a folder
  of another group may be refused.

## What's proved, and what's tested

What's proved holds for every input, if the run finishes. The proofs are about exact fractions, and
say nothing of rounding or overflow in the C. Reading the equations, and writing the results into the
four files, are only tested. Below, m is a derivative's order, and p is the accuracy of its axis.

Each point begins with what's **proved,** and then says what's only tested beside it.

- Each stencil in space, for an equation or a condition, is exact for every polynomial up to degree
  m + p - 1, near an edge too. It has at most m + p + 1 points. It's only tested that it's the
  narrowest one, that another axis's accuracy never changes it, and which order is left when one
  stencil follows another.
- For each derivative in an equation, every point of the axis has exactly one stencil. It's only
  tested that each term of a formula takes the right stencil.
- No stencil reads beyond a fixed edge, or is wider than its periodic axis. For the combined formulas,
  that's checked on every run, as described below.
- A file is only accepted if each derivative in its equations and conditions has m + p of at most 256
  on a fixed axis, and 1024 on a periodic one. It's only tested that a derivative within those limits
  is accepted, and how long a run takes.
- A stencil's leading error comes from the first power that it gets wrong, with the right coefficient.
- On a grid with any number of axes, every point has exactly one formula for each equation.
- Each condition has a formula for just the points that it decides, so none for an inner point, a held
  one or another condition's. The formulas are in the order of their axes, and none reads the value
  that it replaces. It's only tested that the formula meets its condition.
- A condition's stencil never reads the opposite edge, if no equation takes a derivative of that order
  along that axis. Each neighbor that it reads is then an inner point, or is set by a condition on an
  earlier axis. It's only tested that the same holds for a stencil that an equation uses too, and that
  an edge formula reads just its stencils' points.
- If an equation has a time derivative, the grid has a point that's on no fixed edge. It's only tested
  that a step changes it, and that no other grid is refused for this.
- If its offset passes the check below, an array index in the C is inside its axis and is the neighbor
  that the formula asks for, wrapped around if the axis is periodic. How the index is spelled, and the
  sizes that the arrays are declared with, are only tested.
- Adding, multiplying, negating and inverting fractions are exact. It's only tested that they end in
  lowest terms.
- Adding or negating expressions does just that to each term's coefficient. Multiplying two fields, or
  dividing by a field, is refused. The value of any product, quotient or power of expressions is only
  tested.
- A sum of parameters that's kept whole becomes at most one term, so there's nothing to multiply out.
  It's only tested that every such sum is kept whole, that the term has the sum's value, and that sums
  with the same terms are one factor. So are their order, their inner parentheses, and the digits that
  the C keeps.
- No coefficient in an expression has over 100,000 digits in its numerator or its denominator. Adding
  expressions is only refused if a total would. It's only tested that a smaller number, product or
  power is accepted, and how long a refusal takes.
- In a formula, weights with the same factor, field and point add up exactly. The total is listed
  once, unless it's 0. Multiplying stencils for a mixed derivative, dividing by the spacings, and
  grouping by factor are only tested.
- A run replaces one folder, at most once, and only after it has judged each file there to be an
  earlier run's or LaTeX's. The judging and the replacing are only tested, and the limits above list
  what can still be lost.

Two things are **checked on every run.** Reducing a fraction has to keep its value, which those proofs
rely on, and each offset written into the statements has to stay within the grid. If either failed,
the run would stop before it wrote anything.

The time steps are **only tested** too. These are the main tests:
- Generated expressions are read, and compared with their values worked out directly.
- On 140 random problems, each file is read back and carried out in fractions, against a separate
  model. That covers the C declarations, and the appendix's equations, grid, stencils, errors,
  formulas and time steps. 60 of them are drawn with conditions on most fixed edges. Each has to be
  met exactly where it decides, with no other point changed and no old edge value or rate read. In
  40, most axes have their own accuracy.
- The C for the same problems is compiled and run, and has to match the model to within rounding.
  They have up to three axes, fixed and periodic, arrays and sums of parameters, and both kinds of
  time step. The C also has to cool a rod, heat a cylinder, carry a wave around a torus, and
  converge at the right order. On 300 random equations with differences of nearly equal parameters,
  it has to keep 13 digits. On 400 with powers of products and ratios, whose parts go up to 1e290
  and down to 1e-290, it has to be right to within rounding, unless a weight is too long. These
  tests are skipped where there's no C compiler.
- Generated sums have to come out in the statements as they were written, without the terms that
  cancel, and the same whatever other equations and conditions there are.
- On 140 random chains of definitions, each equation's measured order has to be the appendix's. In
  40, most axes have their own accuracy, and the order is measured along each axis too.
- The folder has to be the old one or the new one after a kill, a power loss, a failing disk, or two
  runs at once.

The appendix is **not tested** with LaTeX itself, and the tests' LaTeX log was written by hand.

`stet prove --thorough` checks the proofs, and `stet test --thorough --scripts` runs all the tests.
