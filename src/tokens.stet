// Reads the keywords and the quoted strings on one line of a PO file, and decodes their escapes.

import ./entry { context_end, is_plain }
import ./faults { SyntaxFault }

pub type Keyword =
  | context
  | id
  | plural_id
  | translation
  | form(Int)
  | misspelled
  // Strings with no keyword, which a blank line or a comment parts from the field before them.
  | continuation

// Whether only an entry's first fields, up to its first translation, have this keyword.
pub fn Keyword.opens_entry(self) -> Bool {
  self is :context | :id | :plural_id | :translation | :form(0)
}

const keyword_bytes = ascii_set_where(c => c is 'a'..='z' | '0'..='9' | '_' | '[' | ']')

// Returns the keyword that `text` starts with, and its size.
pub fn read_keyword(text: [u8]) -> (Keyword, Size)? {
  claim if result is some((_, size)) { 0 < size <= text.size }

  if read_form_keyword(text) is some((index, size)) { return (:form(index), size) }

  word = text[..text.skip(0, keyword_bytes)]
  keyword: Keyword = match word {
    "msgctxt" => :context
    "msgid" => :id
    "msgid_plural" => :plural_id
    "msgstr" => :translation
    else => return none
  }

  (keyword, word.size)
}

pub const spaces = ascii_set(" \t")
const decimal_digits = ascii_set("0123456789")

// Returns the N of the msgstr[N] that `text` starts with, and that keyword's size.
fn read_form_keyword(text: [u8]) -> (Int, Size)? {
  claim if result is some((_, size)) { 0 < size <= text.size }

  after_name = try text.strip_prefix("msgstr")
  inside = try skip_spaces(after_name).strip_prefix("[")
  number = skip_spaces(inside)
  digits = number.skip(0, decimal_digits)
  rest = try skip_spaces(number[digits..]).strip_prefix("]")
  if rest.skip(0, keyword_bytes) > 0 { return none }

  (try number[..digits].parse_digits(10), text.size - rest.size)
}

fn skip_spaces(text: [u8]) -> [u8] {
  claim result.size <= text.size

  text[text.skip(0, spaces)..]
}

// Joins the strings that `text` starts with, and returns them with their size in `text`. It gives
// all or nothing, since what comes before a misplaced quote is only part of what was meant.
pub fn read_strings(text: [u8]) -> (List<u8>, Size) fails SyntaxFault {
  require text.size > 0

  claim if succeeds { 0 < result.1 <= text.size and is_plain(result.0) }

  (first, first_size) = read_string(text)
  var joined = first, rest = text[first_size..].trim_start()
  while rest.first() == '"' {
    (next, size) = read_string(rest)
    joined.extend(next)
    rest = rest[size..].trim_start()
  }

  if not rest.is_empty() and rest[0] != '#' and read_keyword(rest) is none {
    fail :text_after_string
  }

  // In "a "#b" c", what looks like a comment is the rest of the string.
  if comment_after_keywords(rest) is some(comment) and comment.has('"') { fail :text_after_string }

  (joined, text.size - rest.size)
}

// Returns the comment that ends a line, if nothing but keywords comes before it in `text`.
fn comment_after_keywords(text: [u8]) -> [u8]? {
  var rest = text
  while read_keyword(rest) is some((_, size)) { rest = rest[size..].trim_start() }
  rest.strip_prefix("#")
}

const string_stops = ascii_set(`"\`)

// Decodes the quoted string that `text` starts with, and returns it with its size in `text`.
fn read_string(text: [u8]) -> (List<u8>, Size) fails SyntaxFault {
  require text.size > 0

  claim if succeeds { 0 < result.1 <= text.size and is_plain(result.0) }

  var decoded = List<u8>(), at = 1
  loop {
    run = text[at..].find_in(string_stops) else fail :unclosed_string
    decoded.extend(text[at..at + run])
    at += run + 1
    if text[at - 1] == '"' { break }

    (byte, size) = read_escape(text[at..])
    decoded.push(byte)
    at += size
  }

  if decoded.has(0) or decoded.has(context_end) { fail :reserved_byte }
  (decoded, at)
}

const octal_digits = ascii_set("01234567")
const hex_digits = ascii_set("0123456789abcdefABCDEF")

// Returns the byte that an escape stands for, and the escape's size. `text` follows the backslash.
fn read_escape(text: [u8]) -> (u8, Size) fails SyntaxFault {
  claim if succeeds { result.1 <= text.size }

  letter = text.first() else fail :unclosed_string
  match letter {
    '"' | '\\' | '\'' | '?' => (letter, 1)
    'a' => (7, 1)
    'b' => (8, 1)
    't' => (9, 1)
    'n' => (10, 1)
    'v' => (11, 1)
    'f' => (12, 1)
    'r' => (13, 1)
    'x' => {
      end = text.skip(1, hex_digits)
      (byte_of(text[1..end], 16), end)
    }
    else => {
      end = text.first_items(3).skip(0, octal_digits)
      (byte_of(text[..end], 8), end)
    }
  }
}

fn byte_of(digits: [u8], radix: Int) -> u8 fails SyntaxFault {
  require 2 <= radix <= 36

  u8.of(digits.parse_digits(radix) else fail :bad_escape) else fail :bad_escape
}
