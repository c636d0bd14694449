import ./helpers { ratio }

fn shown(stencil: Stencil) -> Text {
  error = stencil.leading_error()
  weights = stencil.weights().map(weight => "{weight}").join(" ")
  "{weights}, error {error.coefficient} u({error.derivative})"
}

test "the textbook's centered stencils" {
  expect shown(Stencil(1, -1, 3)) == "-1/2 0 1/2, error 1/6 u(3)"
  expect shown(Stencil(2, -1, 3)) == "1 -2 1, error 1/12 u(4)"
  expect shown(Stencil(1, -2, 5)) == "1/12 -2/3 0 2/3 -1/12, error -1/30 u(5)"
  expect shown(Stencil(2, -2, 5)) == "-1/12 4/3 -5/2 4/3 -1/12, error -1/90 u(6)"
  expect shown(Stencil(4, -2, 5)) == "1 -4 6 -4 1, error 1/6 u(6)"
}

test "the textbook's one-sided stencils" {
  expect shown(Stencil(1, 0, 2)) == "-1 1, error 1/2 u(2)"
  expect shown(Stencil(1, 0, 3)) == "-3/2 2 -1/2, error -1/3 u(3)"
  expect shown(Stencil(1, -2, 3)) == "1/2 -2 3/2, error -1/3 u(3)"
  expect shown(Stencil(2, 0, 4)) == "2 -5 4 -1, error -11/12 u(4)"
  expect shown(Stencil(1, -1, 5)) == "-1/4 -5/6 3/2 -1/2 1/12, error 1/20 u(5)"
}

// The last weight of a one-sided first derivative on n + 1 points is (-1)^(n + 1) / n, and its
// error is (-1)^(n + 1) / (n + 1). The numbers on the way are far beyond a machine integer.
test "a wide stencil" {
  stencil = Stencil(1, 0, 61)
  expect stencil.weights()[60] == ratio(-1, 60)
  expect stencil.leading_error() == LeadingError { derivative: 61, coefficient: ratio(-1, 61) }
}

test "only a centered stencil for an even derivative gains a degree" {
  expect Stencil(2, -1, 3).degree == 3
  expect Stencil(2, 0, 3).degree == 2
  expect Stencil(1, -1, 3).degree == 2
}

test "a shifted stencil that's exact for more than it promises still has its true error" {
  stencil = Stencil(5, -2, 8)
  expect stencil.degree == 7
  expect stencil.leading_error() == LeadingError { derivative: 9, coefficient: ratio(11, 144) }
}
