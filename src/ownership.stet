// Tells the files that a run wrote from the user's own, by what they hold. Each run leaves a record
// of its files' checksums, in the form that `sha256sum -c` reads.
import codec
import sha256

pub const record_name = ".stencilgen"

const heading = "# Written by stencilgen, which only replaces the files that have these checksums."

const checksum_digits = 64

pub data OutputFile { name: Text, contents: Text }

// What an earlier run left to vouch for its files.
pub type Evidence { record_lines: List<Text> }

fn record_line(name: Str, contents: [u8]) -> Text { "{codec.hex(sha256.sha256(contents))}  {name}" }

pub fn record_of(files: [OutputFile]) -> OutputFile {
  lines = files.map(file => "{record_line(file.name, file.contents)}\n")
  OutputFile { name: record_name, contents: "{heading}\n{lines.join("")}" }
}

// The lines below the heading, or none if this isn't a record as a run writes it.
fn lines_of_record(contents: [u8]) -> List<Text>? {
  text = try contents.utf8()
  lines = (try text.strip_prefix("{heading}\n")).lines()
  if not lines.all(line => line.cut_text("  ").0.size == checksum_digits) { return none }
  lines.map(line => Text(line))
}

// `record` is what the folder's record holds, or nothing if it has none.
pub fn Evidence.new(record: [u8]) -> Evidence {
  Evidence { record_lines: lines_of_record(record) else [] }
}

// Whether a run wrote this file, and nobody has changed it since.
pub fn Evidence.accounts_for(self, name: Str, contents: [u8]) -> Bool {
  if name == record_name { return lines_of_record(contents) is not none }
  @record_lines.has(record_line(name, contents))
}
