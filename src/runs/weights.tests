// The weights that a run writes into its tables.
import server/scenarios { CommandResult, read_file, run_command, write_file }
import ../main { with_tool }

// Runs the tool on the text, and returns the rows of one of its tables that begin with `start`.
fn rows_from(text: Str, table: Str, start: Str) -> List<Text> {
  write_file("e.txt", text)
  expect run_command("e.txt -o out") == CommandResult {}
  written = read_file("out/{table}.csv")?.utf8() else panic("the run wrote it")
  written.lines().filter_map(row => row.strip_prefix(start).map(rest => Text(rest)))
}

test "a sum of parameters may be a power's base, a divisor or in a spacing" with scenarios {
  with_tool(() => {
    write_file(
      "sums",
      """
        parameter a, b, R0, s = a + b
        axis x: 17 points, spacing (b - a)/16, fixed
        parameter R(x)
        accuracy 2
        field u, v
        v = (R - R0)^10 * u + u/s
        du/dt = d2u/dx2 / (1 + (R - R0)^2)
        """,
    )
    expect run_command("sums -o out") == CommandResult {}
    table = read_file("out/formulas.csv") else panic("the run wrote it")
    expect table.contains("v,0,16,(R - R0)^10,u,0,1,1\nv,0,16,(a + b)^-1,u,0,1,1\n")
    expect table.contains("du/dt,1,15,(b - a)^-2*(1 + (R - R0)^2)^-1,u,0,-512,1\n")
  })
}

test "conditions are written with no warning" with scenarios {
  with_tool(() => {
    write_file(
      "e.txt",
      """
        parameter low
        axis x: 6 points, spacing 1, fixed
        accuracy 2
        field edge, high
        edge = dhigh/dx
        dhigh/dt = d2high/dx2 + edge
        edge x low: high = low
        edge x high: d2high/dx2 = 0
        """,
    )
    expect run_command("e.txt -o out") == CommandResult {}
    expect read_file("out/formulas.csv") is some(table) and table.ends_with("""
      high,0,0,low,,,1,1
      high,5,5,1,high,-3,1,2
      high,5,5,1,high,-2,-2,1
      high,5,5,1,high,-1,5,2

      """)
  })
}

test "an axis's own accuracy leaves the other axis at the file's" with scenarios {
  with_tool(() => {
    text = """
      axis r: 9 points, spacing 1, fixed
      axis theta: 16 points, spacing 1, periodic, accuracy 4
      accuracy 2
      field n
      dn/dt = d2n/dr2 + d2n/dtheta2
      """
    expect rows_from(text, "stencils", "theta,2,0,15,5,")
      == ["-2,-1,12", "-1,4,3", "0,-5,2", "1,4,3", "2,-1,12"]
    expect rows_from(text, "stencils", "r,2,1,7,3,") == ["-1,1,1", "0,-2,1", "1,1,1"]
    expect rows_from(text, "formulas", "dn/dt,1,7,0,15,1,n,0,0,") == ["-9,2"]
  })
}

test "a mixed derivative takes each axis's own accuracy" with scenarios {
  with_tool(() => {
    text = """
      accuracy 2
      axis x: 5 points, spacing 1, periodic, accuracy 4
      axis y: 3 points, spacing 1, periodic
      field u, w
      w = d2u/dx dy
      """
    expect rows_from(text, "formulas", "w,0,4,0,2,1,u,") == [
      "-2,-1,-1,24", "-2,1,1,24", "-1,-1,1,3", "-1,1,-1,3", "1,-1,-1,3", "1,1,1,3", "2,-1,1,24",
      "2,1,-1,24",
    ]
  })
}

test "a condition takes its axis's accuracy" with scenarios {
  with_tool(() => {
    text = """
      axis r: 6 points, spacing 1, fixed, accuracy 4
      axis z: 3 points, spacing 1, fixed
      accuracy 2
      field T
      dT/dt = d2T/dr2 - dT/dz
      edge r low: dT/dr = 0
      """
    expect rows_from(text, "formulas", "T,0,0,1,1,1,T,")
      == ["1,0,48,25", "2,0,-36,25", "3,0,16,25", "4,0,-3,25"]
  })
}

test "an axis's odd accuracy is rounded up away from its edges" with scenarios {
  with_tool(() => {
    text = """
      axis x: 7 points, spacing 1, fixed, accuracy 3  # odd, so 4 in the middle
      accuracy 1
      field u, w
      w = du/dx
      """
    expect rows_from(text, "stencils", "x,1,0,0,3,") == ["0,-11,6", "1,3,1", "2,-3,2", "3,1,3"]
    expect rows_from(text, "stencils", "x,1,2,4,4,")
      == ["-2,1,12", "-1,-2,3", "0,0,1", "1,2,3", "2,-1,12"]
  })
}
