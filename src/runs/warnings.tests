// Which equations get a warning that they lose accuracy.
import server/scenarios { CommandResult, read_file, run_command, write_file }
import ../main { heat, rod, warnings_for, with_tool }

test "an equation that loses accuracy is written, with a warning" with scenarios {
  with_tool(() => {
    write_file("twice", "{heat.replace("periodic", "fixed")}du/dt = dv/dx")
    warning =
      "stencilgen: warning: near a fixed edge, du/dt may only be of order 1, since it comes "
        + "from applying one stencil to the results of another\n"
    expect run_command("twice -o out") == CommandResult { stderr: warning }
    expect read_file("out/formulas.c") is not none
  })
}

test "each equation that loses accuracy gets its warning" with scenarios {
  with_tool(() => {
    write_file("chain", "{rod}v = du/dx\nq = dv/dx\ndu/dt = dq/dx")
    reason = "since it comes from applying one stencil to the results of another"
    warnings = ["q may only be of order 1", "du/dt may not converge"].map(
      loss => "stencilgen: warning: near a fixed edge, {loss}, {reason}\n"
    )
    expect run_command("chain -o out") == CommandResult { stderr: warnings.join("") }
  })
}

test "orders are lost from each axis's own accuracy, and a lower one is never hidden" {
  reason = "since it comes from applying one stencil to the results of another"
  (right, verdict) = each(
    ("dv/dr", "may only be of order 5, {reason}"),
    ("dv/dr + du/dy", "may only be of order 2 along y and 5 along r, {reason} along r"),
    ("d2v/dr dy", "may only be of order 2 along y and 5 along r, {reason} along r"),
    ("dv/dr + dq/dz", "may only be of order 2 along z and 5 along r, {reason} along z and r"),
    ("dv/dr + d3q/dz3", "may not converge, {reason}"),
  )
  text = """
    axis r: 9 points, spacing 1, fixed, accuracy 6
    axis y: 9 points, spacing 1, periodic
    axis z: 6 points, spacing 1, fixed, accuracy 3
    accuracy 2
    field u, v, q
    v = du/dr
    q = du/dz
    du/dt = {right}
    """
  expect warnings_for(text) == ["near a fixed edge, du/dt {verdict}"]
}

test "sound waves lose no accuracy, since no field of theirs is a defined one" with scenarios {
  with_tool(() => {
    write_file("sound", "{rod}field n\ndn/dt = -dv/dx\ndv/dt = -dn/dx")
    expect run_command("sound -o out") == CommandResult {}
    expect read_file("out/appendix.tex") is some(tex) and not tex.contains("Near a fixed edge, $")
  })
}
