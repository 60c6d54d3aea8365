// What the translator is told.

import ./arguments { Mismatch }
import ./faults { SyntaxFault }
import ./format { FormatFault }

pub type Problem =
  | syntax(SyntaxFault)
  | needs_review
  // Some plural forms are translated, and this one isn't.
  | empty_form
  // The entry on the given line has the same context and message, and was kept.
  | duplicate(Size)
  | bad_original(FormatFault)
  | bad_translation(FormatFault)
  | mismatch(Mismatch)
  // The translation is safe, but never shows the last argument.
  | unused_argument
  // The message has placeholders that aren't printf's.
  | unchecked
  | not_utf8
  // The entry doesn't have this many plural forms, as the header says it should.
  | form_count(Int)
  // An entry other than the header has an empty msgid and no context.
  | empty_id
  | header_needs_review
  | no_charset
  // For these two, it's one line of the header that's left out.
  | unsupported_charset
  | bad_plural_rule
  // The translation has a ％ that could become a placeholder in some locales.
  | wide_percent
  // The text isn't ASCII, and the header says that it's in a charset such as GBK.
  | needs_converting
  // The translation has a %m with a space among its flags, and no original does.
  | spaced_errno
  // The entry on the given line has the same context and message, and this translation isn't safe
  // for its originals.
  | clash(Size)

Problem is Shown {
  fn text(self) -> Text {
    match self {
      :syntax(fault) => fault.message
      :needs_review => "the translation is marked fuzzy, so it needs review"
      :empty_form => "this plural form is empty, though others are translated"
      :duplicate(line) => "the same message and context are translated on line {line}"
      :bad_original(fault) =>
        "the translation can't be checked, since the original has {fault.message}"
      :bad_translation(fault) => "the translation has {fault.message}"
      :mismatch(mismatch) => mismatch.text()
      :unused_argument => "the translation doesn't show all of the original's arguments"
      :unchecked => "this message's placeholders aren't printf's, so check them by hand"
      :not_utf8 => "this text isn't valid UTF-8"
      :form_count(count) => "the number of plural forms should be {count}, or the header's Plural-Forms is wrong or missing"
      :empty_id => "only the header may have an empty msgid"
      :header_needs_review =>
        "the header is marked fuzzy, but is kept since the other entries need it"
      :no_charset => "no header names a usable charset, so UTF-8 is assumed"
      :unsupported_charset =>
        "the header names a charset that can't be used (convert the file to UTF-8)"
      :bad_plural_rule => "the header's plural rule is malformed or could divide by zero"
      :wide_percent =>
        "the translation has a wide percent sign that some locales could turn into a placeholder"
      :needs_converting =>
        "this text is in a charset that can't be used (convert the file to UTF-8)"
      :spaced_errno =>
        "the translation has % m, which shows an error message (a percent sign is %%)"
      :clash(line) =>
        "the translation isn't safe for the placeholders that the same message has on line {line}"
    }
  }
}

pub type Severity = left_out | warning

pub data Advice {
  // The first line of the file is 1.
  line: Size,
  // Whether what's on that line was left out of the catalog.
  severity: Severity,
  problem: Problem,
  // The problem in English. It never quotes the file, so it's safe to print.
  message: Text,
}

pub fn left_out(line: Size, problem: Problem) -> Advice {
  Advice { line, severity: :left_out, problem, message: problem.text() }
}

pub fn warning(line: Size, problem: Problem) -> Advice {
  Advice { line, severity: :warning, problem, message: problem.text() }
}
