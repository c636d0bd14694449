import scan

fn parsed(text: Str) -> Sum {
  scope = Scope {
    axes: ["x", "y", "x2"],
    fields: ["u", "T_e", "w"],
    parameters: Map.of(["a", "d", "dx", "dw"], name => (Text(name), Sum.parameter(name))),
  }

  var input = scan.new(text)
  sum = read_sum(edit input, scope)
  input.expect_end()
  sum
}

// The terms, or else the error's column and message.
fn read(text: Str) -> Text {
  sum = parsed(text) catch e {
    return match e {
      scan.ParseError(error) => "{error.column}: {error.message}"
      TooDeep(_) => "too deep"
    }
  }

  sum.terms
    .map((term, coefficient) => {
      of = if term.derivative is some(it) { " {it.field}{it.orders}" } else { "" }
      "{coefficient} {term.factor}{of}"
    })
    .join("; ")
}

test "numbers are exact" {
  expect read("0.1 + 0.2") == "3/10 1"
  expect read("2.5e-3") == "1/400 1"
  expect read("1.5E+2 / 7") == "150/7 1"
}

test "operators bind as they do on paper" {
  expect read("1 - 2 - 3 * 4 / 6 / 2") == "-2 1"
  expect read("-2^2") == "-4 1"
  expect read("(2 * a)^-2 * -3") == "-3/4 a^-2"
  expect read("a * (u - 2 * du/dx) / 4 + a * u") == "5/4 a u[0, 0, 0]; -1/2 a u[1, 0, 0]"
}

test "the ways to write a derivative" {
  expect read("d2T_e/dy2") == "1 1 T_e[0, 2, 0]"
  expect read("d^3 u / dy dx^2") == "1 1 u[2, 1, 0]"
  expect read("d2u/dxdy + d2u/dydx") == "2 1 u[1, 1, 0]"
  expect read("du/dx2") == "1 1 u[0, 0, 1]"
}

test "a parameter may look like part of a derivative" {
  expect read("d^2 * du/dx / dx") == "1 d^2*dx^-1 u[1, 0, 0]"
  expect read("dw/2") == "1/2 dw"
  expect read("dw/dx") == "1: dw is both a name and the start of a derivative of w: rename one"
}

test "what isn't linear is refused" {
  expect read("u * du/dx") == "3: this isn't linear: it multiplies a field by a field"
  expect read("(1 + u)^2") == "8: this isn't linear: it multiplies a field by a field"
  expect read("a / u") == "3: this isn't linear: it divides by a field"
}

test "a mistake is reported where it is" {
  expect read("u + d2u/dx") == "5: this derivative has order 2 above the / and 1 below it"
  expect read("du/dy2") == "1: this derivative has order 1 above the / and 2 below it"
  expect read("du/dz") == "5: expected the name of an axis, or t"
  expect read("du/dt") == "1: a time derivative can only stand alone, left of the ="
  expect read("b") == "1: b isn't a declared field or parameter"
  expect read("dv/dx")
    == "1: dv isn't a declared field or parameter, or a derivative of a declared field"
  expect read("u / (a - a)") == "3: this divides by zero"
  expect read("a^0.5") == "3: expected a whole number as the exponent"
  expect read("1e999999999") == "3: this exponent is too large"
  expect read("u +") == "4: expected a number, a name or a derivative"
  expect read("(".repeat(2000)) == "too deep"
}
