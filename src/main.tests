// These tests run the real main on a simulated machine.
import sim
import tasks
import server/scenarios {
  CommandResult, check_all_or_nothing, check_concurrent, read_file, remove_file, run_command,
  write_file,
}
import ./helpers { latex_log }

const heat = "accuracy 2\naxis x: 5 points, spacing 1, periodic\nfield u, v\nv = d2u/dx2\n"

fn with_tool(scene: fn()) {
  finer = heat.replace("accuracy 2", "accuracy 4")
  bad = heat.replace("d2u/dx2", "u * u")
  scenarios.run(
    main,
    autostart: false,
    files: [("heat", heat), ("finer", finer), ("bad", bad)],
    scene,
  )
}

test "a run writes the folder, and a second one replaces it" with scenarios {
  with_tool(() => {
    expect run_command("finer -o out") == CommandResult {}
    expect run_command("heat -o out") == CommandResult {}
    expect read_file("out/stencils.csv")?.utf8() == """
      axis,derivative,from,to,exact_to_degree,offset,numerator,denominator
      x,2,0,4,3,-1,1,1
      x,2,0,4,3,0,-2,1
      x,2,0,4,3,1,1,1

      """
  })
}

test "an equation that loses accuracy is written, with a warning" with scenarios {
  with_tool(() => {
    write_file("twice", "{heat.replace("periodic", "fixed")}du/dt = dv/dx")
    warning =
      "stencilgen: warning: near a fixed edge, du/dt may only be of order 1, since it comes "
        + "from applying one stencil to the results of another\n"
    expect run_command("twice -o out") == CommandResult { stderr: warning }
    expect read_file("out/formulas.c") is not none
  })
}

const rod = "parameter a, b, h\naxis x: 17 points, spacing h, fixed\naccuracy 2\nfield u, v, q\n"

test "sound waves lose no accuracy, since no field of theirs is a defined one" with scenarios {
  with_tool(() => {
    write_file("sound", "{rod}field n\ndn/dt = -dv/dx\ndv/dt = -dn/dx")
    expect run_command("sound -o out") == CommandResult {}
    expect read_file("out/appendix.tex") is some(tex) and not tex.contains("Near a fixed edge, $")
  })
}

test "each equation that loses accuracy gets its warning" with scenarios {
  with_tool(() => {
    write_file("chain", "{rod}v = du/dx\nq = dv/dx\ndu/dt = dq/dx")
    reason = "since it comes from applying one stencil to the results of another"
    warnings = ["q may only be of order 1", "du/dt may not converge"].map(
      loss => "stencilgen: warning: near a fixed edge, {loss}, {reason}\n"
    )
    expect run_command("chain -o out") == CommandResult { stderr: warnings.join("") }
  })
}

test "orders are lost from each axis's own accuracy, and a lower one is never hidden" {
  reason = "since it comes from applying one stencil to the results of another"
  (right, verdict) = each(
    ("dv/dr", "may only be of order 5, {reason}"),
    ("dv/dr + du/dy", "may only be of order 2 along y and 5 along r, {reason} along r"),
    ("d2v/dr dy", "may only be of order 2 along y and 5 along r, {reason} along r"),
    ("dv/dr + dq/dz", "may only be of order 2 along z and 5 along r, {reason} along z and r"),
    ("dv/dr + d3q/dz3", "may not converge, {reason}"),
  )
  text = """
    axis r: 9 points, spacing 1, fixed, accuracy 6
    axis y: 9 points, spacing 1, periodic
    axis z: 6 points, spacing 1, fixed, accuracy 3
    accuracy 2
    field u, v, q
    v = du/dr
    q = du/dz
    du/dt = {right}
    """
  expect generate("input", text).warnings == ["near a fixed edge, du/dt {verdict}"]
}

test "a sum of parameters may be a power's base, a divisor or in a spacing" with scenarios {
  with_tool(() => {
    write_file(
      "sums",
      """
        parameter a, b, R0, s = a + b
        axis x: 17 points, spacing (b - a)/16, fixed
        parameter R(x)
        accuracy 2
        field u, v
        v = (R - R0)^10 * u + u/s
        du/dt = d2u/dx2 / (1 + (R - R0)^2)
        """,
    )
    expect run_command("sums -o out") == CommandResult {}
    table = read_file("out/formulas.csv") else panic("the run wrote it")
    expect table.contains("v,0,16,(R - R0)^10,u,0,1,1\nv,0,16,(a + b)^-1,u,0,1,1\n")
    expect table.contains("du/dt,1,15,(b - a)^-2*(1 + (R - R0)^2)^-1,u,0,-512,1\n")
  })
}

test "each kind of failure has its exit code, and writes nothing" with scenarios {
  with_tool(() => {
    message = "stencilgen: bad:4:7: this isn't linear: it multiplies a field by a field\n"
    expect run_command("bad -o out") == CommandResult { exit_code: 1, stderr: message }
    expect run_command("x -o out")
      == CommandResult { exit_code: 2, stderr: "stencilgen: \"x\": no such file or folder\n" }
    expect run_command("heat").exit_code == 2
    expect run_command("heat -o finer").exit_code == 3
    expect read_file("out/stencils.csv") is none
  })
}

test "a folder with someone's file in it is left alone" with scenarios {
  with_tool(() => {
    expect run_command("heat -o out") == CommandResult {}
    before = read_file("out/stencils.csv")
    write_file("out/notes.txt", "mine")
    message = "stencilgen: won't replace out, since it holds notes.txt\n"
    expect run_command("finer -o out") == CommandResult { exit_code: 3, stderr: message }
    expect read_file("out/notes.txt")?.utf8() == "mine" and read_file("out/stencils.csv") == before
  })
}

fn namesake_refusal(folder: Str, name: Str) -> CommandResult {
  reason = "since it holds {name}, which may be your own work"
  CommandResult { exit_code: 3, stderr: "stencilgen: won't replace {folder}, {reason}\n" }
}

test "files that only have a run's names are left alone" with scenarios {
  with_tool(() => {
    write_file("paper/stencils.csv", "my table")
    write_file("paper/appendix.tex", "my text")
    expect run_command("heat -o paper") == namesake_refusal("paper", "appendix.tex")
    expect read_file("paper/stencils.csv") == "my table"
    expect read_file("paper/appendix.tex") == "my text"
    expect read_file("paper/formulas.c") is none
  })
}

test "a run's file becomes the user's once it's edited" with scenarios {
  with_tool(() => {
    expect run_command("heat -o out") == CommandResult {}
    name = each("stencils.csv", "formulas.csv", "formulas.c", "appendix.tex", ".stencilgen")
    written = read_file("out/{name}") else panic("the run wrote it")
    edited = each(written + "my note\n", written.replace("e", "E"))
    write_file("out/{name}", edited)
    expect run_command("finer -o out") == namesake_refusal("out", name)
    expect read_file("out/{name}") == edited
  })
}

// The new files take the first 40 or so file operations, and then the old folder is checked. What's
// saved between that check and the swap is lost, as README.md says.
test "a file that's saved while the new ones are written is left alone" with scenarios {
  with_tool(() => {
    expect run_command("heat -o out") == CommandResult {}
    before = read_file("out/stencils.csv")
    name = each("notes.txt", "appendix.tex")
    operation = each(1..=40)
    (run, saved) = sim.pause_at_file_operation(
      operation,
      1m,
      () => run_command("finer -o out"),
      _ => write_file("out/{name}", "mine"),
    )

    expect saved is not none and run.exit_code == 3
    expect read_file("out/{name}") == "mine" and read_file("out/stencils.csv") == before
  })
}

test "a PDF with the old weights doesn't outlive them" with scenarios {
  with_tool(() => {
    expect run_command("heat -o out") == CommandResult {}
    write_file("out/appendix.aux", "\\relax \n")
    write_file("out/appendix.log", latex_log)
    write_file("out/appendix.pdf", "%PDF-old")
    expect run_command("finer -o out") == CommandResult {}
    expect ["aux", "log", "pdf"].all(ending => read_file("out/appendix.{ending}") is none)
  })
}

test "files that only have LaTeX's names are left alone, with the old weights" with scenarios {
  with_tool(() => {
    expect run_command("heat -o out") == CommandResult {}
    before = read_file("out/stencils.csv")
    name = each("appendix.aux", "appendix.log", "appendix.pdf")
    write_file("out/appendix.log", latex_log)
    write_file("out/{name}", "%PDF-mine")
    expect run_command("finer -o out") == namesake_refusal("out", name)
    expect read_file("out/{name}") == "%PDF-mine" and read_file("out/stencils.csv") == before
  })
}

test "the PDF of an edited appendix is left alone, once that appendix is moved out" with scenarios {
  with_tool(() => {
    expect run_command("heat -o out") == CommandResult {}
    write_file("out/appendix.tex", "my text")
    write_file("out/appendix.log", latex_log)
    write_file("out/appendix.pdf", "%PDF-own")
    expect run_command("finer -o out").exit_code == 3
    remove_file("out/appendix.tex")
    expect run_command("finer -o out") == namesake_refusal("out", "appendix.log")
    expect read_file("out/appendix.pdf") == "%PDF-own"
  })
}

type Action = edit_appendix | typeset | move_appendix_out | move_pdf_out | run
type Actions = List<Action> where it.size <= 8

// The user's work is marked, wherever it ends up.
fn is_mine(name: Str) -> Bool {
  read_file("out/{name}") is some(text) and text.ends_with("own")
}

fn run_and_check() {
  names = ["appendix.tex", "appendix.pdf"]
  mine = names.filter(name => is_mine(name))
  has_lone_pdf = read_file("out/appendix.pdf") is not none and read_file("out/appendix.tex") is none
  exit_code = run_command("heat -o out").exit_code
  expect names.filter(name => is_mine(name)) == mine
  expect exit_code == if mine.is_empty() and not has_lone_pdf { 0 } else { 3 }
}

fn Action.carry_out(self) {
  has_appendix = read_file("out/appendix.tex") is not none
  match self {
    :edit_appendix => write_file("out/appendix.tex", "my own")
    :typeset => if has_appendix {
      write_file("out/appendix.log", latex_log)
      write_file("out/appendix.pdf", if is_mine("appendix.tex") { "%PDF-own" } else { "%PDF-old" })
    }
    :move_appendix_out => if has_appendix { remove_file("out/appendix.tex") }
    :move_pdf_out => if read_file("out/appendix.pdf") is not none {
      remove_file("out/appendix.log")
      remove_file("out/appendix.pdf")
    }
    :run => run_and_check()
  }
}

test "whatever is done with the appendix, a run keeps the user's work and replaces its own" (
  actions: Actions,
) with scenarios {
  with_tool(() => {
    run_and_check()
    for action in actions { action.carry_out() }
    run_and_check()
  })
}

test "whatever fails, the folder is the old one or the new one" with scenarios {
  with_tool(() => {
    expect run_command("heat -o out") == CommandResult {}
    check_all_or_nothing("finer -o out")
  })
}

test "two runs at once act as if one ran after the other" with scenarios {
  with_tool(() => check_concurrent("heat -o out", "finer -o out", busy: ["busy", "in progress"]))
}

const every_feature = """
  parameter a, c = 2.5e-1  # a comment
  axis x: 9 points, spacing a/8, fixed
  axis y: 6 points, spacing 0.1, periodic, accuracy 4
  accuracy 2
  parameter n(y, x)
  field u, v, w
  w = (n + a)^2 * d^2u/dx dy - c
  du/dt = -dw/dx + v / a
  d2v/dt2 = d2v/dy2
  edge x low: n*du/dx = c*(u - a) + 1
  edge x high: d2v/dx2 = 0
  """

test "damaged input gives files or a refusal, and never a crash or a hang" (
  position: u16,
  new_byte: u8?,
) {
  var input = copy every_feature.bytes
  index = Int(position) % input.size
  if new_byte is some(byte) { input[index] = byte } else { input.truncate(index) }
  _ = tasks.isolated(
    limits: tasks.Limits { cpu: :total(10s), memory: 1 << 28 },
    () => generate("input", input.utf8_lossy()).files.size catch _ { 0 },
  )
}

test "an exponent of exactly -2^63 is refused, and doesn't crash the writers" {
  power = "((((a^-32768)^16384)^16384)^16384)^64"
  expect generate("input", "parameter a\n{heat.replace("d2u/dx2", power)}") fails Failure.refused(
    "input:5:39: this power is too large"
  )
}

fn outcome_in_time(equation: Str) -> Text {
  tasks.isolated(limits: tasks.Limits { cpu: :total(10s) }, () => {
    _ = generate("input", "{rod}{equation}") catch failure {
      return if failure is :refused(message) { message } else { "another failure" }
    }

    "written"
  })
}

test "a huge power is written or refused at once" {
  expect outcome_in_time("v = (a + b)^32767 * u") == "written"
  expect outcome_in_time("v = 1e32767^32767 * u")
    == "input:5:12: this number is too large: it works out to over 100,000 digits"
  expect outcome_in_time("v = 0.{"123".repeat(1_000_000)}")
    .contains("5:5: this number is too large")
  expect outcome_in_time("axis y: 9 points, spacing 1e30000, fixed\nv = d4u/dy4")
    == "input: this number is too large: it works out to over 100,000 digits"
}

test "conditions are written with no warning" with scenarios {
  with_tool(() => {
    write_file(
      "e.txt",
      """
        parameter low
        axis x: 6 points, spacing 1, fixed
        accuracy 2
        field edge, high
        edge = dhigh/dx
        dhigh/dt = d2high/dx2 + edge
        edge x low: high = low
        edge x high: d2high/dx2 = 0
        """,
    )
    expect run_command("e.txt -o out") == CommandResult {}
    expect read_file("out/formulas.csv") is some(table) and table.ends_with("""
      high,0,0,low,,,1,1
      high,5,5,1,high,-3,1,2
      high,5,5,1,high,-2,-2,1
      high,5,5,1,high,-1,5,2

      """)
  })
}

test "a condition that can't be used is refused with its line, and writes nothing" with scenarios {
  with_tool(() => {
    (text, message) = each(
      (
        "axis theta: 8 points, spacing 1, periodic\naccuracy 2\nfield n\ndn/dt = d2n/dtheta2\n"
          + "edge theta low: dn/dtheta = 0\n",
        "5:6: theta is periodic, so it has no edge for a condition",
      ),
      (
        "parameter chi\naxis r: 9 points, spacing 1, fixed\naccuracy 2\nfield T, q\n"
          + "q = -chi * dT/dr\ndT/dt = chi * d2T/dr2\nedge r low: q = 0\n",
        "7:1: q needs a time equation before it can have a condition",
      ),
      (
        "axis x: 3 points, spacing 1, fixed\naccuracy 2\nfield n\ndn/dt = -dn/dx\n"
          + "edge x high: dn/dx = 0\n",
        "5:1: a condition with a derivative of order 1 at accuracy 2 needs 4 points along x, "
          + "which has 3",
      ),
      (
        "axis x: 9 points, spacing 1/2, fixed\naccuracy 2\nfield T\ndT/dt = d2T/dx2\n"
          + "edge x high: dT/dx + 3*T = 0\nedge x low: dT/dx + 3*T = 0\n",
        "6:1: this gives the edge value the weight 0, so it can't be solved for it",
      ),
    )
    write_file("e.txt", text)
    expect run_command("e.txt -o out")
      == CommandResult { exit_code: 1, stderr: "stencilgen: e.txt:{message}\n" }
    expect read_file("out/formulas.c") is none
  })
}

test "a weight is 0 if its like terms cancel, even through a spacing" {
  refusal = "input:6:1: this gives the edge value the weight 0, so it can't be solved for it"
  condition = each("2*h*du/dx + 3*u = a", "(a + b)*du/dx = -3/2*(b + a)*u/h")
  expect outcome_in_time("du/dt = 0\nedge x low: {condition}") == refusal
  expect outcome_in_time("du/dt = 0\nedge x high: {condition}") == "written"
}

test "a number that's too large once it's divided by the spacing is refused with its line" {
  wide = "axis y: 9 points, spacing 1e30000, fixed\ndu/dt = 0\n"
  expect outcome_in_time("{wide}edge y low: d4u/dy4 = 0")
    == "input:7:1: this number is too large: it works out to over 100,000 digits"
}

// Runs the tool on the text, and returns the rows of one of its tables that begin with `start`.
fn rows_from(text: Str, table: Str, start: Str) -> List<Text> {
  write_file("e.txt", text)
  expect run_command("e.txt -o out") == CommandResult {}
  written = read_file("out/{table}.csv")?.utf8() else panic("the run wrote it")
  written.lines().filter_map(row => row.strip_prefix(start).map(rest => Text(rest)))
}

test "an axis's own accuracy leaves the other axis at the file's" with scenarios {
  with_tool(() => {
    text = """
      axis r: 9 points, spacing 1, fixed
      axis theta: 16 points, spacing 1, periodic, accuracy 4
      accuracy 2
      field n
      dn/dt = d2n/dr2 + d2n/dtheta2
      """
    expect rows_from(text, "stencils", "theta,2,0,15,5,")
      == ["-2,-1,12", "-1,4,3", "0,-5,2", "1,4,3", "2,-1,12"]
    expect rows_from(text, "stencils", "r,2,1,7,3,") == ["-1,1,1", "0,-2,1", "1,1,1"]
    expect rows_from(text, "formulas", "dn/dt,1,7,0,15,1,n,0,0,") == ["-9,2"]
  })
}

test "a mixed derivative takes each axis's own accuracy" with scenarios {
  with_tool(() => {
    text = """
      accuracy 2
      axis x: 5 points, spacing 1, periodic, accuracy 4
      axis y: 3 points, spacing 1, periodic
      field u, w
      w = d2u/dx dy
      """
    expect rows_from(text, "formulas", "w,0,4,0,2,1,u,") == [
      "-2,-1,-1,24", "-2,1,1,24", "-1,-1,1,3", "-1,1,-1,3", "1,-1,-1,3", "1,1,1,3", "2,-1,1,24",
      "2,1,-1,24",
    ]
  })
}

test "a condition takes its axis's accuracy" with scenarios {
  with_tool(() => {
    text = """
      axis r: 6 points, spacing 1, fixed, accuracy 4
      axis z: 3 points, spacing 1, fixed
      accuracy 2
      field T
      dT/dt = d2T/dr2 - dT/dz
      edge r low: dT/dr = 0
      """
    expect rows_from(text, "formulas", "T,0,0,1,1,1,T,")
      == ["1,0,48,25", "2,0,-36,25", "3,0,16,25", "4,0,-3,25"]
  })
}

test "an axis's odd accuracy is rounded up away from its edges" with scenarios {
  with_tool(() => {
    text = """
      axis x: 7 points, spacing 1, fixed, accuracy 3  # odd, so 4 in the middle
      accuracy 1
      field u, w
      w = du/dx
      """
    expect rows_from(text, "stencils", "x,1,0,0,3,") == ["0,-11,6", "1,3,1", "2,-3,2", "3,1,3"]
    expect rows_from(text, "stencils", "x,1,2,4,4,")
      == ["-2,1,12", "-1,-2,3", "0,0,1", "1,2,3", "2,-1,12"]
  })
}

test "an axis's accuracy that can't be used is refused, and writes nothing" with scenarios {
  with_tool(() => {
    (text, message) = each(
      (
        "axis theta: 6 points, spacing 1, periodic, accuracy 6\naccuracy 2\nfield n\n"
          + "dn/dt = -dn/dtheta\n",
        "4:1: a derivative of order 1 at accuracy 6 needs 7 points along theta, which has 6",
      ),
      (
        "axis x: 5 points, spacing 1, fixed, accuracy 4\naccuracy 2\nfield n\ndn/dt = -dn/dx\n"
          + "edge x high: dn/dx = 0\n",
        "5:1: a condition with a derivative of order 1 at accuracy 4 needs 6 points along x, "
          + "which has 5",
      ),
      (
        "axis x: 9 points, spacing 1, fixed, accuracy 0\naccuracy 2\nfield n\ndn/dt = -dn/dx\n",
        "1:46: an accuracy has to be a whole number from 1 to 2^48",
      ),
      (
        "axis x: 9 points, spacing 1, fixed, accuracy 4\nfield n\ndn/dt = -dn/dx\n",
        "3:1: give the accuracy before the equations, as in: accuracy 2",
      ),
    )
    write_file("e.txt", text)
    expect run_command("e.txt -o out")
      == CommandResult { exit_code: 1, stderr: "stencilgen: e.txt:{message}\n" }
    expect read_file("out/formulas.c") is none
  })
}

test "a mistyped accuracy is refused at once, with its line and its axis" {
  (text, message) = each(
    (
      "axis y: 20002 points, spacing 1, fixed, accuracy 10000\nv = du/dy",
      "6:1: a derivative of order 1 at accuracy 10000 is too wide along y",
    ),
    (
      "axis y: 600 points, spacing 1, fixed, accuracy 255\ndu/dt = -u\nedge y low: d2u/dy2 = 0",
      "7:1: a derivative of order 2 at accuracy 255 is too wide along y",
    ),
  )
  expect outcome_in_time(text) == "input:{message}: the two may add up to 256 on a fixed axis"
}

test "a periodic axis may be more accurate than a fixed one, and an unused one more still" {
  text = """
    axis theta: 512 points, spacing 1, periodic, accuracy 300
    axis z: 3 points, spacing 1, fixed
    accuracy 10000
    field u, v
    v = du/dtheta
    """
  expect generate("input", text).files.size == 4
}

test "a power of a ratio cancels with the ratio of the powers" {
  expect outcome_in_time("v = u / ((a/b)^16 - a^16/b^16)") == "input:5:7: this divides by zero"
}
