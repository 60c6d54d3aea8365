// What the translator is told.

import ./arguments { Mismatch }
import ./fields { SyntaxFault }
import ./format { FormatFault }

pub type Problem =
  | syntax(SyntaxFault)
  | needs_review
  // Some plural forms are translated, and this one isn't.
  | empty_form
  // The entry on the given line has the same context and message, and was kept.
  | duplicate(Size)
  | bad_original(FormatFault)
  | bad_translation(FormatFault)
  | mismatch(Mismatch)
  // The translation is safe, but never shows the last argument.
  | unused_argument
  // The message has placeholders that aren't printf's.
  | unchecked

Problem is Shown {
  fn text(self) -> Text {
    match self {
      :syntax(fault) => fault.message
      :needs_review => "the translation is marked fuzzy, so it needs review"
      :empty_form => "this plural form is empty, though others are translated"
      :duplicate(line) => "the same message and context are translated on line {line}"
      :bad_original(fault) =>
        "the translation can't be checked, since the original has {fault.message}"
      :bad_translation(fault) => "the translation has {fault.message}"
      :mismatch(mismatch) => mismatch.text()
      :unused_argument => "the translation doesn't show all of the original's arguments"
      :unchecked => "this message's placeholders aren't printf's, so check them by hand"
    }
  }
}

pub type Severity = left_out | warning

pub data Advice {
  // The first line of the file is 1.
  line: Size,
  // Whether what's on that line was left out of the catalog.
  severity: Severity,
  problem: Problem,
  // The problem in English. It never quotes the file, so it's safe to print.
  message: Text,
}

pub fn left_out(line: Size, problem: Problem) -> Advice {
  Advice { line, severity: :left_out, problem, message: problem.text() }
}

pub fn warning(line: Size, problem: Problem) -> Advice {
  Advice { line, severity: :warning, problem, message: problem.text() }
}
