# Notes

## Open questions
None.

## Rules that must always hold
1. Each stencil is exact, in fractions, for every polynomial up to its promised degree. That's
   m + p - 1 for an m-th derivative along an axis of accuracy p, near an edge as much as inside.
2. No formula reads outside the grid. Near a fixed edge a stencil shifts inward, and at a periodic
   edge it wraps around.
3. Every grid point gets exactly one formula for each equation.
4. The leading error that the appendix gives for a stencil is its true one, and it promises no
   equation a higher order than its formulas have.
5. Neither combining terms nor keeping a sum whole changes what an equation says. What isn't linear
   is refused.
6. The statements, the tables and the appendix all carry the same weights, whole sums and edge
   formulas, even after a run that failed or was killed.
7. A run never removes a file of mine. A file's name doesn't make it a run's, and one that I've
   edited is mine. That leaves out edits to LaTeX's files, and a file saved during the run.
8. The statements never lose digits by multiplying out a sum of parameters that I wrote as one
   factor.
9. Once the edges are set, each condition is met exactly, in fractions, at every point that it
   decides, and no other point has changed.
10. Neither a time step nor setting the edges uses the old value or rate of a point that a condition
    sets.
11. An axis's accuracy never changes the stencils along another axis.
12. How an equation or a condition works out its whole sums never depends on the other equations and
    conditions.
13. A power of a product or a ratio that's of ordinary size is right in the statements, to within
    rounding, or is refused.

## Other rules
- Right sides are worked out on a fixed edge too, whether it's held or set by a condition.
- A condition is judged once its like terms have combined, so a field or a derivative that cancels
  doesn't count. A condition with no derivative needs no more points than the equation does.
- In a condition, terms that cancel between the sides are left out. Then each side's other terms
  with no field are added up, and the left's are taken from the right's.
- A statement that begins with `edge` is a condition, unless `=` comes next.
- An axis's accuracy, with its comma and its number, is on the same line as `fixed` or `periodic`. An
  `accuracy` that begins a line is always the file's.
- The appendix gives the lowest of the axes' accuracies for the whole grid, and each axis's own if
  they differ.
- An equation that loses orders along an axis gets a warning, even if another axis is less accurate
  still. If the warning and the appendix give an order along each axis, they list those that the
  equation differentiates along, lowest order first.
- Centered stencils have even orders, so an odd accuracy is rounded up away from the edges.
- The degree given for a stencil is its promised one. A shifted stencil may happen to be exact for
  more, which only its leading error shows.
- An axis of accuracy p needs m + p points if it's fixed, and as many as the centered stencil reads
  if it's periodic. A smaller grid is refused, and never given a lower accuracy.
- A stencil that's too wide is only refused once the whole file has been read, so any other mistake
  in reading it comes first. A derivative that cancels doesn't count.
- A fixed axis of one or two points is all edge, so it's refused if any equation has a time
  derivative. With only definitions, it's allowed.
- A periodic axis doesn't repeat its first point at the end, so its length is points times spacing.
- Equations run in the file's order, and a field has at most one. A field that's defined, as in
  `E = -dphi/dx`, can only be used by later equations.
- A line, and so a comment, ends at any of Unicode's line breaks, such as a lone CR.
- Terms are combined when they have the same product of parameters, whole sums and spacings. A
  spacing that's a number is multiplied into the combined weights.
- Inside a whole sum, like terms combine first. One term left is a plain product, and none is 0,
  which can't be a divisor.
- A term cancels the latest one that's just its opposite, so `1 + w + 2 - 1` is `w + 2`.
- Sums with the same terms, in any order, are the same factor, and `-(a + b)` is -1 times it. To find
  which of them a statement wrote first, a given value counts where it's used, and parentheses that
  are dropped don't count. A side's terms with no field count at its end. Then come the spacings that
  it's divided by, and last a condition's weight.
- Inside a whole sum, a given value counts as in parentheses.
- When a sum that holds a field is multiplied out, a sum of parameters inside it stays whole, so
  `c * (u + (a + b))` is `c*u + c*(a + b)`.
- A weight of 0 is listed in stencils.csv, and left out everywhere else. But an edge that's set to 0
  gets one row of 0 in formulas.csv, since an edge with no row is held.
- For a derivative that only conditions use, just the stencils at their edges are listed.
- Nothing in a spacing may vary along an axis. A negative one is refused, unless it holds a sum,
  whose sign is the user's concern.
- An exponent is a whole number from -32768 to 32767, a count is at most 2^48, and parentheses nest
  less than 1000 deep. A power of a parameter or a sum is refused if its exponent comes to 2^63 or
  more, of either sign.
- A weight is too long for a double if its numerator or its denominator is. Such a number inside a sum
  is refused too.
- A number of over 100,000 digits is refused at once, even if a later step would have cancelled it.
- In the statements, a name that C reserves or that's already in use gets an underscore added. So does
  `power`, and so does `set_edges` if the problem has a condition. The helper `scaled_product` gets
  one instead, if the user has that name.
- The statements treat a term as a power of a product or a ratio if its equation or condition raises
  its parts together anywhere, or if it has several exponents beyond 3, as `n^16/n_G^16` has. The
  tables and the appendix give each part its own exponent.
- The output folder's parent has to exist, and the folder can't be a link or `.`.
- A folder with no `.stencilgen` is refused unless it's empty, even if an older version wrote it.
- appendix.aux, .log and .pdf count as LaTeX's only beside a run's record, its unedited
  appendix.tex and TeX's own log of it. The PDF has to have the size that the log gives, so one with
  remarks added is refused, as is one from an engine that logs no size.
