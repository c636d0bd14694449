# Notes

## Open questions
- **What does a fixed edge do to a field that evolves?** The spec only says that stencils shift
  inward there. We take "fixed" to mean that a time step leaves the edge's value as it is.
  Right-hand sides are still worked out on the edge itself, with one-sided stencils.
- **Can one edge of an axis wrap while the other is fixed?** We take it that it can't, since an
  edge wraps onto the opposite one. So the choice is made once for each axis.
- **Which languages?** The spec names none. The statements are C, the tables are CSV and the
  appendix is LaTeX.
- **Which time scheme?** The spec names none. A first time derivative takes a forward Euler step,
  and a second one a leapfrog step. The right-hand sides are a function of their own, so that
  another scheme can call it.

## Rules that must always hold
1. Each stencil is exact, in fractions, for every polynomial up to its promised degree. That's
   m + p - 1 for an m-th derivative at accuracy p, near an edge as much as inside.
2. No formula reads outside the grid. Near a fixed edge a stencil shifts inward, and at a periodic
   edge it wraps around.
3. Every grid point gets exactly one formula for each equation.
4. The leading error that the appendix gives for a stencil is its true one.
5. Combining terms never changes what an equation says. What isn't linear is refused.
6. The statements, the tables and the appendix all carry the same weights, even after a run that
   failed or was killed.
7. A run never removes a file of mine.
