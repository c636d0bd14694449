// stencilgen EQUATIONS -o FOLDER
import cli
import io
import system
import ./accuracy { shortfalls }
import ./c_numbers { BeyondDouble }
import ./linear { AlgebraError }
import ./output { ForeignFile }
import ./ownership { OutputFile }
import ./problem { Mistake }
import ./scheme { Scheme }

// `output.save` has the only way to change a file, and checks what it replaces.
claim never uses files except [files.read, output.save]

// Turns linear equations into exact finite-difference formulas.
data Options {
  // The file that describes the grid and the equations.
  equations: cli.File,
  // The folder to write. An earlier run's folder is replaced.
  out: cli.File,
}

Options is cli.Cli { equations as "EQUATIONS", out as "-o --out FOLDER" }

// Each case holds the message for the user.
type Failure = refused(Text) | read_failed(Text) | write_failed(Text)

data Generated { files: List<OutputFile>, warnings: List<Text> }

fn located(file_name: Str, mistake: Mistake) -> Text {
  "{file_name}:{mistake.place.line}:{mistake.place.column}: {mistake.message}"
}

fn generate(file_name: Str, text: Str) -> Generated {
  parsed = problem.parse(text) catch e { fail Failure.refused(located(file_name, e)) }

  warnings = shortfalls(parsed).map(it => {
    "near a fixed edge, {it.equation.left()} {it.verdict(axis => Text(axis))}"
  })

  files = output.render(Scheme(parsed)) catch e {
    fail Failure.refused(match e {
      Mistake(mistake) => located(file_name, mistake)
      AlgebraError(error) => "{file_name}: {error.message}"
      BeyondDouble(_) => "{file_name}: a weight has too many digits for the statements' doubles"
    })
  }

  Generated { files, warnings }
}

fn run(options: Options) {
  // All the files come from one reading of the equations, and are saved together.
  claim generate.calls.size <= 1 and output.save.calls.size <= 1
  claim before output.save(_, saved) { last generate returned made and made.files == saved }

  bytes = io.read(options.equations.path()) catch e { fail Failure.read_failed("{e}") }

  // Only comments go beyond ASCII, so their encoding doesn't matter.
  generated = generate("{options.equations}", bytes.utf8_lossy())
  output.save(options.out.path(), generated.files) catch e {
    fail Failure.write_failed(match e {
      ForeignFile(foreign) => "won't replace {options.out}, since it holds {foreign.name}"
        + if foreign.is_namesake { ", which may be your own work" } else { "" }
      else => "can't write {options.out}: {e}"
    })
  }

  for warning in generated.warnings { io.print_error("stencilgen: warning: {warning}") }
}

fn report_error(exit_code: u8, message: Str) -> u8 {
  io.report(exit_code, "stencilgen: {system.unquoted_line(message)}")
}

fn main() -> u8 {
  options = cli.read<Options>("stencilgen") catch e { return cli.report(e) }
  run(options) catch failure {
    return match failure {
      :refused(message) => report_error(1, message)
      :read_failed(message) => report_error(2, message)
      :write_failed(message) => report_error(3, message)
    }
  }

  0
}
