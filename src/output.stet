// The files that a run writes, which share a folder.
import file_trees
import io
import system { Path }
import ./appendix
import ./ownership { Evidence, OutputFile, Typeset, record_name, record_of }
import ./scheme { Scheme }
import ./statements
import ./tables

pub table Output | file_name: Str {
  stencils       | "stencils.csv"
  formulas       | "formulas.csv"
  statements     | "formulas.c"
  appendix       | "appendix.tex"
}

// A namesake has the name of a run's file, but not its contents.
pub data ForeignFile { name: Text, is_namesake: Bool = false }

pub fn render(scheme: Scheme) -> List<OutputFile> {
  var files = List<OutputFile>()
  for output in Output.all {
    contents = match output {
      :stencils => tables.stencil_table(scheme)
      :formulas => tables.formula_table(scheme)
      :statements => statements.write(scheme)
      :appendix => appendix.write(scheme)
    }

    files.push(OutputFile { name: output.file_name, contents })
  }

  files
}

// Returns the first entry that can't be a run's, whatever it holds.
fn unexpected_entry(entries: [io.Entry]) -> Text? {
  claim if result is none {
    every entry in entries { entry.stat.kind == :file }
  }

  known = Output.all.map(output => Text(output.file_name))
    + Typeset.all.map(typeset => Text(typeset.file_name))
    + [record_name]
  entries.first_where(entry => entry.stat.kind != :file or not known.has(entry.name))?.name
}

fn read_or_empty(path: Path) -> List<u8> {
  io.read(path) catch io.Error { reason: :missing, .. } { [] }
}

// Fails unless an earlier run accounts for all that the folder holds.
fn check_contents(folder: Path) {
  claim never uses files except [files.read]
  claim if succeeds {
    io.exists(folder) returned false
      or last io.list(folder) returned entries and every entry in entries {
        entry.stat.kind == :file and Evidence.accounts_for(_, entry.name, _) returned true
      }
  }

  if not io.exists(folder) { return }
  entries = io.list(folder)
  if unexpected_entry(entries) is some(name) { fail ForeignFile { name } }

  // Without the appendix to check, LaTeX's files may have come from one that the user edited.
  has_appendix = entries.any(entry => entry.name == Output.appendix.file_name)
  log: List<u8> = if has_appendix { read_or_empty("{folder}/{Typeset.log.file_name}") } else { [] }
  evidence = Evidence(read_or_empty("{folder}/{record_name}"), log)
  for entry in entries {
    if not evidence.accounts_for(entry.name, io.read("{folder}/{entry.name}")) {
      fail ForeignFile { name: entry.name, is_namesake: true }
    }
  }
}

// Swaps in a whole new folder, so that files from two runs are never side by side. That removes
// the old one, so it may hold nothing else.
pub fn save(folder: Path, files: [OutputFile]) {
  claim never uses files except [
    files.read,
    file_trees.save_tree_with,
    file_trees.TreeWriter.add_file,
  ]

  // The only folder that's replaced is the one that the closure below checks.
  claim file_trees.save_tree_with.calls.size <= 1
  claim before file_trees.save_tree_with(target, _, _) { target == folder }

  // This refuses most wrong folders before anything is written beside them.
  if io.exists(folder) and unexpected_entry(io.list(folder)) is some(name) {
    fail ForeignFile { name }
  }

  options = system.TreeOptions {
    max_total_bytes: Size.largest(),
    mode: 0o666,
    replace_target: true,
  }

  file_trees.save_tree_with(folder, options, tree => {
    // The swap only happens if this closure succeeds.
    claim if succeeds { check_contents(folder) returned _ }

    for file in files { tree.add_file(file.name, add => add(file.contents)) }
    record = record_of(files)
    tree.add_file(record.name, add => add(record.contents))

    // This comes last, to see a file that was saved meanwhile. Other runs are locked out here.
    check_contents(folder)
  })
}
