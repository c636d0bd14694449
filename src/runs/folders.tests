// What a run does with the folder that it's given.
import sim
import server/scenarios {
  CommandResult, check_all_or_nothing, check_concurrent, read_file, read_file_bytes, remove_file,
  run_command, write_file,
}
import ../helpers { latex_log }
import ../main { with_tool }

test "a run writes the folder, and each later one replaces it" with scenarios {
  with_tool(() => {
    expect run_command("heat -o out") == CommandResult {}
    expect read_file("out/stencils.csv") is some(first) and first.contains("\nx,2,0,4,3,0,-2,1\n")
    expect run_command("finer -o out") == CommandResult {}
    expect read_file("out/stencils.csv") is some(second)
      and second.contains("\nx,2,0,4,5,0,-5,2\n")
      and not second.contains("\nx,2,0,4,3,")
    expect run_command("heat -o out") == CommandResult {}
    expect read_file("out/stencils.csv")?.utf8() == """
      axis,derivative,from,to,exact_to_degree,offset,numerator,denominator
      x,2,0,4,3,-1,1,1
      x,2,0,4,3,0,-2,1
      x,2,0,4,3,1,1,1

      """
  })
}

fn files_in(folder: Str) -> List<List<u8>?> {
  ["stencils.csv", "formulas.csv", "formulas.c", "appendix.tex", ".stencilgen"].map(
    name => read_file_bytes("{folder}/{name}")
  )
}

test "a folder with someone's file in it is left alone" with scenarios {
  with_tool(() => {
    expect run_command("heat -o out") == CommandResult {}
    before = files_in("out")
    write_file("out/notes.txt", "mine")
    message = "stencilgen: won't replace out, since it holds notes.txt\n"
    expect run_command("finer -o out") == CommandResult { exit_code: 3, stderr: message }
    expect read_file("out/notes.txt")?.utf8() == "mine" and files_in("out") == before
  })
}

fn namesake_refusal(folder: Str, name: Str) -> CommandResult {
  reason = "since it holds {name}, which may be your own work"
  CommandResult { exit_code: 3, stderr: "stencilgen: won't replace {folder}, {reason}\n" }
}

test "files that only have a run's names are left alone" with scenarios {
  with_tool(() => {
    write_file("paper/stencils.csv", "my table")
    write_file("paper/appendix.tex", "my text")
    expect run_command("heat -o paper") == namesake_refusal("paper", "appendix.tex")
    expect read_file("paper/stencils.csv") == "my table"
    expect read_file("paper/appendix.tex") == "my text"
    expect read_file("paper/formulas.c") is none
  })
}

test "an appendix of the user's is left alone, with nothing written beside it" with scenarios {
  with_tool(() => {
    write_file("paper/appendix.tex", "my text\n")
    before = files_in("paper")
    expect run_command("heat -o paper") == namesake_refusal("paper", "appendix.tex")
    expect files_in("paper") == before
  })
}

test "a run's file becomes the user's once it's edited" with scenarios {
  with_tool(() => {
    expect run_command("heat -o out") == CommandResult {}
    name = each("stencils.csv", "formulas.csv", "formulas.c", "appendix.tex", ".stencilgen")
    written = read_file("out/{name}") else panic("the run wrote it")
    edited = each(written + "my note\n", written.replace("e", "E"))
    write_file("out/{name}", edited)
    expect run_command("finer -o out") == namesake_refusal("out", name)
    expect read_file("out/{name}") == edited
  })
}

// The new files take the first 40 or so file operations, and then the old folder is checked. What's
// saved between that check and the swap is lost, as README.md says.
test "a file that's saved while the new ones are written is left alone" with scenarios {
  with_tool(() => {
    expect run_command("heat -o out") == CommandResult {}
    before = read_file("out/stencils.csv")
    name = each("notes.txt", "appendix.tex")
    operation = each(1..=40)
    (run, saved) = sim.pause_at_file_operation(
      operation,
      1m,
      () => run_command("finer -o out"),
      _ => write_file("out/{name}", "mine"),
    )

    expect saved is not none and run.exit_code == 3
    expect read_file("out/{name}") == "mine" and read_file("out/stencils.csv") == before
  })
}

test "a PDF with the old weights doesn't outlive them" with scenarios {
  with_tool(() => {
    expect run_command("heat -o out") == CommandResult {}
    write_file("out/appendix.aux", "\\relax \n")
    write_file("out/appendix.log", latex_log)
    write_file("out/appendix.pdf", "%PDF-old")
    expect run_command("finer -o out") == CommandResult {}
    expect ["aux", "log", "pdf"].all(ending => read_file("out/appendix.{ending}") is none)
  })
}

test "files that only have LaTeX's names are left alone, with the old weights" with scenarios {
  with_tool(() => {
    expect run_command("heat -o out") == CommandResult {}
    before = read_file("out/stencils.csv")
    name = each("appendix.aux", "appendix.log", "appendix.pdf")
    write_file("out/appendix.log", latex_log)
    write_file("out/{name}", "%PDF-mine")
    expect run_command("finer -o out") == namesake_refusal("out", name)
    expect read_file("out/{name}") == "%PDF-mine" and read_file("out/stencils.csv") == before
  })
}

test "the PDF of an edited appendix is left alone, once that appendix is moved out" with scenarios {
  with_tool(() => {
    expect run_command("heat -o out") == CommandResult {}
    write_file("out/appendix.tex", "my text")
    write_file("out/appendix.log", latex_log)
    write_file("out/appendix.pdf", "%PDF-own")
    expect run_command("finer -o out").exit_code == 3
    remove_file("out/appendix.tex")
    expect run_command("finer -o out") == namesake_refusal("out", "appendix.log")
    expect read_file("out/appendix.pdf") == "%PDF-own"
  })
}

type Action = edit_appendix | typeset | move_appendix_out | move_pdf_out | run
type Actions = List<Action> where it.size <= 8

// The user's work is marked, wherever it ends up.
fn is_mine(name: Str) -> Bool {
  read_file("out/{name}") is some(text) and text.ends_with("own")
}

fn run_and_check() {
  names = ["appendix.tex", "appendix.pdf"]
  mine = names.filter(name => is_mine(name))
  has_lone_pdf = read_file("out/appendix.pdf") is not none and read_file("out/appendix.tex") is none
  exit_code = run_command("heat -o out").exit_code
  expect names.filter(name => is_mine(name)) == mine
  expect exit_code == if mine.is_empty() and not has_lone_pdf { 0 } else { 3 }
}

fn Action.carry_out(self) {
  has_appendix = read_file("out/appendix.tex") is not none
  match self {
    :edit_appendix => write_file("out/appendix.tex", "my own")
    :typeset => if has_appendix {
      write_file("out/appendix.log", latex_log)
      write_file("out/appendix.pdf", if is_mine("appendix.tex") { "%PDF-own" } else { "%PDF-old" })
    }
    :move_appendix_out => if has_appendix { remove_file("out/appendix.tex") }
    :move_pdf_out => if read_file("out/appendix.pdf") is not none {
      remove_file("out/appendix.log")
      remove_file("out/appendix.pdf")
    }
    :run => run_and_check()
  }
}

test "whatever is done with the appendix, a run keeps the user's work and replaces its own" (
  actions: Actions,
) with scenarios {
  with_tool(() => {
    run_and_check()
    for action in actions { action.carry_out() }
    run_and_check()
  })
}

test "whatever fails, the folder is the old one or the new one" with scenarios {
  with_tool(() => {
    expect run_command("heat -o out") == CommandResult {}
    check_all_or_nothing("finer -o out")
  })
}

test "two runs at once act as if one ran after the other" with scenarios {
  with_tool(() => check_concurrent("heat -o out", "finer -o out", busy: ["busy", "in progress"]))
}
