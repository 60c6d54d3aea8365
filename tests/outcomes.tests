// Compiles a PO file and reads the catalog back, for the other tests.

import ../catalog
import ../src/advice { Advice, Problem, Severity }
import ./helpers { shown }

// What a PO file compiles to, after a trip through the binary catalog.
pub data Outcome {
  header: Text,
  kept: List<Text>,
  left_out: List<(Size, Problem)>,
  warnings: List<(Size, Problem)>,
}

pub fn Outcome.left_out_lines(self) -> List<Size> { @left_out.map(((line, _)) => line) }

pub fn outcome(source: [u8]) -> Outcome {
  compiled = catalog.compile(source)
  entries = catalog.read_entries(compiled.binary)
  [header] = entries[0].translations else panic("a header has one translation")
  Outcome {
    header: header.utf8_lossy(),
    kept: entries[1..].map(shown),
    left_out: problems(compiled.advice, :left_out),
    warnings: problems(compiled.advice, :warning),
  }
}

fn problems(advice: [Advice], severity: Severity) -> List<(Size, Problem)> {
  advice.filter(item => item.severity == severity).map(item => (item.line, item.problem))
}
