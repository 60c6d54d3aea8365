// What can be wrong with the syntax of a PO file.

pub table SyntaxFault | message: Str {
  unclosed_string     | "a string has no closing quote"
  unopened_string     | "a string has no opening quote"
  text_after_string   | `text follows a string's closing quote (write \" for a quote inside it)`
  bad_escape          | `a string has an unknown escape (write \\ for a backslash)`
  reserved_byte       | "a string has byte 0 or 4, which catalogs use as separators"
  missing_string      | "a keyword has no string after it"
  unknown_keyword     | "a keyword isn't msgctxt, msgid, msgid_plural, msgstr or msgstr[N]"
  stray_line          | "a line isn't a comment, a keyword or a string"
  missing_id          | "there's no msgid before this line"
  missing_translation | "this entry has no msgstr"
  needs_index         | "a message with a msgid_plural needs msgstr[0], msgstr[1] and so on"
  needs_plural        | "msgstr[N] is only for a message with a msgid_plural"
  wrong_index         | "plural forms have to be numbered in order, from 0"
  repeated_id         | "this entry already has a msgid"
}

pub data Fault { line: Size, kind: SyntaxFault }
