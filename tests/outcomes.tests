// Compiles a PO file and reads the catalog back, for the other tests.

import ../catalog
import ../src/advice { Advice, Problem, Severity }
import ../src/arguments { WrongType }
import ../src/mo { count_at, revision_at }
import ./helpers { file_with, shown }

// What a PO file compiles to, after a trip through the binary catalog.
pub data Outcome {
  header: Text,
  kept: List<Text>,
  left_out: List<(Size, Problem)>,
  warnings: List<(Size, Problem)>,
}

pub fn Outcome.left_out_lines(self) -> List<Size> { @left_out.map(((line, _)) => line) }

pub fn outcome(source: [u8]) -> Outcome {
  compiled = catalog.compile(source)
  entries = catalog.read_entries(compiled.binary)
  [header] = entries[0].translations else panic("a header has one translation")
  Outcome {
    header: header.utf8_lossy(),
    kept: entries[1..].map(shown),
    left_out: problems(compiled.advice, :left_out),
    warnings: problems(compiled.advice, :warning),
  }
}

fn problems(advice: [Advice], severity: Severity) -> List<(Size, Problem)> {
  advice.filter(item => item.severity == severity).map(item => (item.line, item.problem))
}

// `lines` begins on line 4.
pub fn below_header(lines: [u8], charset: Str = "UTF-8") -> Outcome {
  outcome(file_with(lines, charset))
}

// Each line of the header goes on a line of its own, from line 3.
pub fn below_header_lines(lines: [Str], entries: Str) -> Outcome {
  strings = lines.map(line => "\"{line}\\n\"\n").join("")
  outcome("msgid \"\"\nmsgstr \"\"\n{strings}\n{entries}")
}

// The catalog's revision, and how many ordinary entries it has, counting the header.
pub fn layout(lines: Str) -> (u32?, u32?) {
  binary = catalog.compile(file_with(lines)).binary
  (binary.le32(revision_at), binary.le32(count_at))
}

pub const utf8_line = "Content-Type: text/plain; charset=UTF-8\n"

pub fn only_kept(entry: Str) -> Outcome {
  Outcome { header: utf8_line, kept: [entry], left_out: [], warnings: [] }
}

pub fn only_left_out(line: Size, problem: Problem) -> Outcome {
  Outcome { header: utf8_line, kept: [], left_out: [(line, problem)], warnings: [] }
}

pub const string_for_number: Problem =
  :mismatch(:wrong_type(WrongType { argument: 1, passed: :signed(:int), read_as: :string }))

// The msgid is on line 5, and the msgstr on line 6.
pub fn as_c_format(original: Str, translation: Str) -> Outcome {
  below_header("#, c-format\nmsgid \"{original}\"\nmsgstr \"{translation}\"")
}
