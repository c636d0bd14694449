// These run the real main on a simulated machine, and so do the tests in runs/, which share what's
// pub here.
import tasks
import server/scenarios { CommandResult, read_file, run_command }

pub const heat = "accuracy 2\naxis x: 5 points, spacing 1, periodic\nfield u, v\nv = d2u/dx2\n"

pub const rod =
  "parameter a, b, h\naxis x: 17 points, spacing h, fixed\naccuracy 2\nfield u, v, q\n"

pub fn with_tool(scene: fn()) {
  finer = heat.replace("accuracy 2", "accuracy 4")
  bad = heat.replace("d2u/dx2", "u * u")
  scenarios.run(
    main,
    autostart: false,
    files: [("heat", heat), ("finer", finer), ("bad", bad)],
    scene,
  )
}

pub fn warnings_for(text: Str) -> List<Text> { generate("input", text).warnings }

pub fn file_count(text: Str) -> Size { generate("input", text).files.size }

// The refusal, or else "written". Either has to come within 10 seconds.
pub fn outcome_of(text: Str) -> Text {
  tasks.isolated(limits: tasks.Limits { cpu: :total(10s) }, () => {
    _ = generate("input", text) catch failure {
      return if failure is :refused(message) { message } else { "another failure" }
    }

    "written"
  })
}

test "each kind of failure has its exit code, and writes nothing" with scenarios {
  with_tool(() => {
    message = "stencilgen: bad:4:7: this isn't linear: it multiplies a field by a field\n"
    expect run_command("bad -o out") == CommandResult { exit_code: 1, stderr: message }
    expect run_command("x -o out")
      == CommandResult { exit_code: 2, stderr: "stencilgen: \"x\": no such file or folder\n" }
    expect run_command("heat").exit_code == 2
    expect run_command("heat -o finer").exit_code == 3
    expect read_file("out/stencils.csv") is none
  })
}

const every_feature = """
  parameter a, c = 2.5e-1  # a comment
  axis x: 9 points, spacing a/8, fixed
  axis y: 6 points, spacing 0.1, periodic, accuracy 4
  accuracy 2
  parameter n(y, x)
  field u, v, w
  w = (n + a)^2 * d^2u/dx dy - c
  du/dt = -dw/dx + v / a
  d2v/dt2 = d2v/dy2
  edge x low: n*du/dx = c*(u - a) + 1
  edge x high: d2v/dx2 = 0
  """

test "damaged input gives files or a refusal, and never a crash or a hang" (
  position: u16,
  new_byte: u8?,
) {
  var input = copy every_feature.bytes
  index = Int(position) % input.size
  if new_byte is some(byte) { input[index] = byte } else { input.truncate(index) }
  _ = tasks.isolated(
    limits: tasks.Limits { cpu: :total(10s), memory: 1 << 28 },
    () => generate("input", input.utf8_lossy()).files.size catch _ { 0 },
  )
}
