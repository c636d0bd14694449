// The files that a run writes, which share a folder.
import file_trees
import io
import system { Path }
import ./appendix
import ./scheme { Scheme }
import ./statements
import ./tables

pub table Output | file_name: Str {
  stencils       | "stencils.csv"
  formulas       | "formulas.csv"
  statements     | "formulas.c"
  appendix       | "appendix.tex"
}

// What LaTeX makes from the appendix. These carry the old weights, so they go with the old folder.
const typeset_files: List<Text> = ["appendix.aux", "appendix.log", "appendix.pdf"]

pub data OutputFile { name: Text, contents: Text }

pub data ForeignFile { name: Text }

pub fn render(scheme: Scheme) -> List<OutputFile> {
  var files = List<OutputFile>()
  for output in Output.all {
    contents = match output {
      :stencils => tables.stencil_table(scheme)
      :formulas => tables.formula_table(scheme)
      :statements => statements.write(scheme)
      :appendix => appendix.write(scheme)
    }

    files.push(OutputFile { name: output.file_name, contents })
  }

  files
}

// Returns a name in the folder that no earlier run accounts for, if there's one.
fn foreign_entry(entries: [io.Entry]) -> Text? {
  was_written_here = entries.any(entry => entry.name == Output.stencils.file_name)
  entries.first_where(entry => {
    is_known =
      Output.all.any(output => output.file_name == entry.name) or typeset_files.has(entry.name)
    not (was_written_here and is_known and entry.stat.kind == :file)
  })?.name
}

// Swaps in a whole new folder, so that files from two runs are never side by side. That removes
// the old one, so it may hold nothing else.
pub fn save(folder: Path, files: [OutputFile]) {
  if io.exists(folder) and foreign_entry(io.list(folder)) is some(name) {
    fail ForeignFile { name }
  }

  options = system.TreeOptions {
    max_total_bytes: Size.largest(),
    mode: 0o666,
    replace_target: true,
  }

  file_trees.save_tree_with(folder, options, tree => {
    for file in files { tree.add_file(file.name, add => add(file.contents)) }
  })
}
