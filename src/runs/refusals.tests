// The problems that a run refuses, and some that come close to it.
import server/scenarios { CommandResult, read_file, run_command, write_file }
import ../main { file_count, heat, outcome_of, rod, with_tool }

fn expect_refusal(text: Str, message: Str) {
  with_tool(() => {
    write_file("e.txt", text)
    expect run_command("e.txt -o out")
      == CommandResult { exit_code: 1, stderr: "stencilgen: e.txt:{message}\n" }
    expect read_file("out/formulas.c") is none
  })
}

fn outcome_in_time(equation: Str) -> Text { outcome_of("{rod}{equation}") }

test "an exponent of exactly -2^63 is refused, and doesn't crash the writers" {
  power = "((((a^-32768)^16384)^16384)^16384)^64"
  expect outcome_of("parameter a\n{heat.replace("d2u/dx2", power)}")
    == "input:5:39: this power is too large"
}

test "a huge power is written or refused at once" {
  expect outcome_in_time("v = (a + b)^32767 * u") == "written"
  expect outcome_in_time("v = 1e32767^32767 * u")
    == "input:5:12: this number is too large: it works out to over 100,000 digits"
  expect outcome_in_time("v = 0.{"123".repeat(1_000_000)}")
    .contains("5:5: this number is too large")
  expect outcome_in_time("axis y: 9 points, spacing 1e30000, fixed\nv = d4u/dy4")
    == "input: this number is too large: it works out to over 100,000 digits"
}

test "a power of a ratio is refused if its weight is too long for a double" {
  expect outcome_in_time("v = (a/1e19)^16 * u") == "written"
  expect outcome_in_time("v = (a/2e19)^16 * u")
    == "input: a weight has too many digits for the statements' doubles"
}

test "a field times its own derivative is refused" with scenarios {
  expect_refusal(
    heat.replace("v = d2u/dx2", "du/dt = -u * du/dx"),
    "4:12: this isn't linear: it multiplies a field by a field",
  )
}

test "a power of a ratio cancels with the ratio of the powers" {
  expect outcome_in_time("v = u / ((a/b)^16 - a^16/b^16)") == "input:5:7: this divides by zero"
}

test "a condition that can't be used is refused with its line, and writes nothing" with scenarios {
  (text, message) = each(
    (
      "axis theta: 8 points, spacing 1, periodic\naccuracy 2\nfield n\ndn/dt = d2n/dtheta2\n"
        + "edge theta low: dn/dtheta = 0\n",
      "5:6: theta is periodic, so it has no edge for a condition",
    ),
    (
      "parameter chi\naxis r: 9 points, spacing 1, fixed\naccuracy 2\nfield T, q\n"
        + "q = -chi * dT/dr\ndT/dt = chi * d2T/dr2\nedge r low: q = 0\n",
      "7:1: q needs a time equation before it can have a condition",
    ),
    (
      "axis x: 3 points, spacing 1, fixed\naccuracy 2\nfield n\ndn/dt = -dn/dx\n"
        + "edge x high: dn/dx = 0\n",
      "5:1: a condition with a derivative of order 1 at accuracy 2 needs 4 points along x, "
        + "which has 3",
    ),
    (
      "axis x: 9 points, spacing 1/2, fixed\naccuracy 2\nfield T\ndT/dt = d2T/dx2\n"
        + "edge x high: dT/dx + 3*T = 0\nedge x low: dT/dx + 3*T = 0\n",
      "6:1: this gives the edge value the weight 0, so it can't be solved for it",
    ),
  )
  expect_refusal(text, message)
}

test "a weight is 0 if its like terms cancel, even through a spacing" {
  refusal = "input:6:1: this gives the edge value the weight 0, so it can't be solved for it"
  condition = each("2*h*du/dx + 3*u = a", "(a + b)*du/dx = -3/2*(b + a)*u/h")
  expect outcome_in_time("du/dt = 0\nedge x low: {condition}") == refusal
  expect outcome_in_time("du/dt = 0\nedge x high: {condition}") == "written"
}

test "a number that's too large once it's divided by the spacing is refused with its line" {
  wide = "axis y: 9 points, spacing 1e30000, fixed\ndu/dt = 0\n"
  expect outcome_in_time("{wide}edge y low: d4u/dy4 = 0")
    == "input:7:1: this number is too large: it works out to over 100,000 digits"
}

test "an axis's accuracy that can't be used is refused, and writes nothing" with scenarios {
  (text, message) = each(
    (
      "axis theta: 6 points, spacing 1, periodic, accuracy 6\naccuracy 2\nfield n\n"
        + "dn/dt = -dn/dtheta\n",
      "4:1: a derivative of order 1 at accuracy 6 needs 7 points along theta, which has 6",
    ),
    (
      "axis x: 5 points, spacing 1, fixed, accuracy 4\naccuracy 2\nfield n\ndn/dt = -dn/dx\n"
        + "edge x high: dn/dx = 0\n",
      "5:1: a condition with a derivative of order 1 at accuracy 4 needs 6 points along x, "
        + "which has 5",
    ),
    (
      "axis x: 9 points, spacing 1, fixed, accuracy 0\naccuracy 2\nfield n\ndn/dt = -dn/dx\n",
      "1:46: an accuracy has to be a whole number from 1 to 2^48",
    ),
    (
      "axis x: 9 points, spacing 1, fixed, accuracy 4\nfield n\ndn/dt = -dn/dx\n",
      "3:1: give the accuracy before the equations, as in: accuracy 2",
    ),
  )
  expect_refusal(text, message)
}

test "a mistyped accuracy is refused at once, with its line and its axis" {
  (text, message) = each(
    (
      "axis y: 20002 points, spacing 1, fixed, accuracy 10000\nv = du/dy",
      "6:1: a derivative of order 1 at accuracy 10000 is too wide along y",
    ),
    (
      "axis y: 600 points, spacing 1, fixed, accuracy 255\ndu/dt = -u\nedge y low: d2u/dy2 = 0",
      "7:1: a derivative of order 2 at accuracy 255 is too wide along y",
    ),
  )
  expect outcome_in_time(text) == "input:{message}: the two may add up to 256 on a fixed axis"
}

test "a periodic axis may be more accurate than a fixed one, and an unused one more still" {
  text = """
    axis theta: 512 points, spacing 1, periodic, accuracy 300
    axis z: 3 points, spacing 1, fixed
    accuracy 10000
    field u, v
    v = du/dtheta
    """
  expect file_count(text) == 4
}
