// Tells the files that a run wrote from the user's own, by what they hold. Each run leaves a record
// of its files' checksums, in the form that `sha256sum -c` reads.
import codec
import sha256

pub const record_name = ".stencilgen"

const heading = "# Written by stencilgen, which only replaces the files that have these checksums."

const checksum_digits = 64

pub data OutputFile { name: Text, contents: Text }

// What LaTeX makes from the appendix. These carry the old weights, so they go with the old folder.
pub table Typeset | file_name: Str {
  aux             | "appendix.aux"
  log             | "appendix.log"
  pdf             | "appendix.pdf"
}

// What an earlier run, and LaTeX after it, left to vouch for their files.
pub type Evidence { record_lines: List<Text>, latex_log: Text? }

fn record_line(name: Str, contents: [u8]) -> Text { "{codec.hex(sha256.sha256(contents))}  {name}" }

pub fn record_of(files: [OutputFile]) -> OutputFile {
  lines = files.map(file => "{record_line(file.name, file.contents)}\n")
  OutputFile { name: record_name, contents: "{heading}\n{lines.join("")}" }
}

// The lines below the heading, or none if this isn't a record as a run writes it.
fn lines_of_record(contents: [u8]) -> List<Text>? {
  text = try contents.utf8()
  lines = (try text.strip_prefix("{heading}\n")).lines()
  if not lines.all(line => line.cut_text("  ").0.size == checksum_digits) { return none }
  lines.map(line => Text(line))
}

// TeX's log opens with a line such as "This is pdfTeX, Version 3.14", and echoes the name of its
// input after two stars.
fn is_log_of_appendix(log: Str) -> Bool {
  banner = log.cut('\n').0
  banner.starts_with("This is ")
    and banner.contains("TeX, Version ")
    and log.lines().any(line => line.starts_with("**") and line.contains("appendix"))
}

// The log ends with "Output written on appendix.pdf (2 pages, 1234 bytes).", on one line or more.
fn logged_pdf_size(log: Str) -> Int? {
  summary = try log.lines().join("").cut_text("Output written on ").1
  counts = summary.cut_text(" bytes).").0
  (try counts.cut_last(' ').1).to_int()
}

// Takes what the folder's record and LaTeX's log hold, which is nothing if they aren't there.
pub fn Evidence.new(record: [u8], log: [u8]) -> Evidence {
  record_lines = lines_of_record(record) else return Evidence { record_lines: [], latex_log: none }
  log_text = log.utf8_lossy()
  Evidence { record_lines, latex_log: if is_log_of_appendix(log_text) { log_text } else { none } }
}

fn is_from_latex(typeset: Typeset, contents: [u8], log: Str) -> Bool {
  match typeset {
    :aux => contents.starts_with("\\relax")
    :log => contents.utf8_lossy() == log
    :pdf => contents.starts_with("%PDF-") and logged_pdf_size(log) == contents.size
  }
}

// Whether a run wrote this file and nobody has changed it since, or LaTeX made it from the
// appendix.
pub fn Evidence.accounts_for(self, name: Str, contents: [u8]) -> Bool {
  if name == record_name { return lines_of_record(contents) is not none }
  if Typeset.all.first_where(it => it.file_name == name) is some(typeset) {
    return @latex_log is some(log) and is_from_latex(typeset, contents, log)
  }

  @record_lines.has(record_line(name, contents))
}
