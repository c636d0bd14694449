import ./problem

// The appendix, with each formula on one line.
fn appendix(text: Str) -> Text { write(Scheme(problem.parse(text))).replace("\n  ", " ") }

const heat = """
  parameter kappa, h
  axis x: 9 points, spacing h, fixed
  accuracy 2
  field T
  dT/dt = kappa * d2T/dx2
  """

test "it gives the equation and the grid" {
  expect appendix(heat)
    .contains(`\frac{\partial T}{\partial t} = \kappa\,\frac{\partial^{2} T}{\partial x^{2}}`)
  expect appendix(heat)
    .contains(`$0 \le i_{x} \le 8$, with the spacing $\Delta x = h$. Its edges are fixed.`)
}

test "it gives the lowest accuracy for the grid, and each axis's if they differ" {
  tex = appendix("axis y: 9 points, spacing 1, periodic, accuracy 8\n{heat}")
  expect tex.contains("Each stencil in space is of order 2 or higher")
  expect tex.contains("is taken modulo 9. Its stencils are of order 8 or higher.")
  expect tex.contains("Its edges are fixed. Its stencils are of order 2 or higher.")
  expect not appendix(heat).contains("Its stencils")
}

test "it doesn't give the file's accuracy if no axis takes it" {
  own = heat.replace("fixed\naccuracy 2", "fixed, accuracy 2\naccuracy {each(1, 2, 6)}")
  expect appendix(own) == appendix(heat)
}

test "it gives each stencil with its leading error" {
  expect appendix(heat).contains(
    [
      `\place{For $i_{x} = 0$, exact up to degree 3 and of order 2:}`,
      `\begin{formula} \frac{1}{\Delta x^{2}} \Bigl( 2\,f[i_{x}] - 5\,f[i_{x}+1] + 4\,f[i_{x}+2]`
        + ` - f[i_{x}+3] \Bigr) = \frac{\partial^{2} f}{\partial x^{2}}`
        + ` - \frac{11}{12}\,\Delta x^{2}\,\frac{\partial^{4} f}{\partial x^{4}} + O(\Delta x^{3})`,
    ].join("\n")
  )
  expect appendix(heat).contains(`+ \frac{1}{2}\,\Delta t\,\frac{\partial^{2} f}{\partial t^{2}}`)
}

test "it gives the combined formulas and the time step" {
  expect appendix(heat)
    .contains(`\approx \frac{\kappa}{h^{2}} \Bigl( T[i_{x}-1] - 2\,T[i_{x}] + T[i_{x}+1] \Bigr)`)
  expect appendix(heat).contains(`T(t+\Delta t) = T(t) + \Delta t\,\frac{\partial T}{\partial t}`)
}

test "it says which parameters vary" {
  expect appendix(heat.replace("field T", "parameter n_0(x)\nfield T"))
    .contains(`$n_{0}$ varies along $x$,`)
}

test "it gives a leapfrog step from the two known levels" {
  expect appendix(heat.replace("dT/dt", "d2T/dt2")).contains(
    `T(t+\Delta t) = 2\,T(t) - T(t-\Delta t) + \Delta t^{2}\,\frac{\partial^{2} T}{\partial t^{2}}`
  )
}

test "an equation is restated with its signs" {
  expect appendix(heat.replace("kappa * d2T/dx2", "-kappa * T + h - 2/3 * dT/dx"))
    .contains(`= -\kappa\,T + h - \frac{2}{3}\,\frac{\partial T}{\partial x}`)
}

test "a sum is shown in parentheses, which are tall if it holds a fraction" {
  tex = appendix(heat.replace("spacing h", "spacing h + 1").replace("kappa *", "(kappa - 1/2) *"))
  expect tex.contains(`= \left(\kappa - \frac{1}{2}\right)\,\frac{\partial^{2} T}`)
  expect tex.contains(`$\Delta x = (h + 1)$`)
  expect tex.contains(`\approx \frac{\left(\kappa - \frac{1}{2}\right)}{(h + 1)^{2}} \Bigl(`)
}

// For u = exp(x), v is off by 2 at the first point and by 1 at the second, however fine the grid.
test "it says when a derivative of a derivative may not converge" {
  beam = "axis x: 9 points, spacing 1, fixed\naccuracy 2\nfield u, w, v\nw = d2u/dx2\nv = d2w/dx2"
  tex = appendix(beam)
  expect tex.contains("Near a fixed edge, $v$ may not converge")

  // Where it describes the equations, it only promises an order for the stencils.
  about_equations = tex.cut_text(`\subsection{Stencils`).0
  expect about_equations.contains("Each stencil in space is of order 2 or higher")
  expect about_equations.count("of order") == 1
}

test "it gives the order that's left along each axis, if their accuracies differ" {
  tex = appendix("""
    axis r_1: 9 points, spacing 1, fixed, accuracy 4
    axis theta: 9 points, spacing 1, periodic, accuracy 8
    accuracy 2
    field u, w, v
    w = d2u/dr_1 dtheta
    v = dw/dr_1
    """)
  expect tex.contains(
    `$v$ may only be of order 3 along $r_{1}$ and 8 along $\theta$, since it comes from applying `
      + `one stencil to the results of another along $r_{1}$.`
  )
}

const cooled = "{heat}\nedge x high: -kappa*dT/dx = T - 1"

test "it gives each condition, its formula and its stencil's leading error" {
  expect appendix(cooled).contains(
    [
      `\place{The condition at $i_{x} = 8$ is:}`,
      `\begin{formula} -\kappa\,\frac{\partial T}{\partial x} = T - 1`,
      `\end{formula}`,
      "",
      `\place{For $i_{x} = 8$:}`,
      `\begin{formula} T[i_{x}] = \frac{1}{\left(1 + \frac{3}{2}\,\frac{\kappa}{h}\right)}`
        + ` + \frac{\kappa}{h\,\left(1 + \frac{3}{2}\,\frac{\kappa}{h}\right)}`
        + ` \Bigl( -\frac{1}{2}\,T[i_{x}-2] + 2\,T[i_{x}-1] \Bigr)`,
      `\end{formula}`,
    ].join("\n")
  )
  expect appendix(cooled)
    .contains(`= \frac{\partial f}{\partial x} - \frac{1}{3}\,\Delta x^{2}\,\frac{\partial^{3} f}`)
}

test "it says which edges are still held" {
  expect appendix(cooled).contains("Still held: $i_\{x} = 0$.")
  expect not appendix(cooled).contains("leaves the fixed edges as they are")
  expect appendix("{cooled}\nedge x low: T = 0").contains("No edge is held.")
  expect appendix("{cooled}\nfield n\ndn/dt = T")
    .contains("The edges of $n$}\nStill held: $i_\{x} = 0$, $i_\{x} = 8$.")
}

test "it says that an order assumes exact edge values, if there's a condition" {
  expect appendix(cooled).contains("An equation's order assumes exact edge values.")
  expect not appendix(heat).contains("edge values") and not appendix(heat).contains("condition")
}
