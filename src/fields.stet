// Splits a PO file into fields, each of which is a keyword with its strings. A fault never reaches
// past the end of its line, so the rest of the file is read as usual.

import ./entry { context_end, is_plain }
import ./flags { Flags }

pub table SyntaxFault | message: Str {
  unclosed_string     | "a string has no closing quote"
  unopened_string     | "a string has no opening quote"
  text_after_string   | `text follows a string's closing quote (write \" for a quote inside it)`
  bad_escape          | `a string has an unknown escape (write \\ for a backslash)`
  reserved_byte       | "a string has byte 0 or 4, which catalogs use as separators"
  missing_string      | "a keyword has no string after it"
  unknown_keyword     | "a keyword isn't msgctxt, msgid, msgid_plural, msgstr or msgstr[N]"
  stray_line          | "a line isn't a comment, a keyword or a string"
  missing_id          | "there's no msgid before this line"
  missing_translation | "this entry has no msgstr"
  needs_index         | "a message with a msgid_plural needs msgstr[0], msgstr[1] and so on"
  needs_plural        | "msgstr[N] is only for a message with a msgid_plural"
  wrong_index         | "plural forms have to be numbered in order, from 0"
  repeated_id         | "this entry already has a msgid"
}

pub data Fault { line: Size, kind: SyntaxFault }

pub type Keyword =
  | context
  | id
  | plural_id
  | translation
  | form(Int)
  | misspelled
  // Strings with no keyword, which a blank line or a comment parts from the field before them.
  | continuation

// Whether only an entry's first fields, up to its first translation, have this keyword.
fn Keyword.opens_entry(self) -> Bool {
  self is :context | :id | :plural_id | :translation | :form(0)
}

// What lies between a field and the one before it.
pub data Gap {
  has_blank: Bool = false,
  has_comment: Bool = false,
  // One comment is a `#|`, which gettext puts between a fuzzy flag and its entry.
  has_previous: Bool = false,
  // The first line that's neither blank nor a comment, and has no quotes.
  stray_line: Size? = none,
  flags: Flags = Flags {},
}

pub fn Gap.is_break(self) -> Bool { @has_blank or @has_comment }

// Whether a fuzzy flag above this gap is unlikely to be meant for an entry below it.
pub fn Gap.stops_flags(self) -> Bool { @has_blank or (@has_comment and not @has_previous) }

pub data Field {
  keyword: Keyword,
  line: Size,
  gap: Gap,
  // The strings that had no fault, joined and with their escapes decoded. It's none if there
  // aren't any.
  text: List<u8>? = none,
  // How much of `text` is on the field's first line.
  first_line_size: Size = 0,
  // The places in `text` where a faulty line's words are missing.
  holes: List<Size> = [],
  fault: Fault? = none,
  // It comes straight after another field, and nothing suggests that it begins an entry. If that
  // field is a translation, it belongs to the same entry, whatever its keyword is.
  is_attached: Bool = false,
  // The first faulty line that's attached to this field in the same way, and has no keyword. If it
  // has no quotes either, it's a stray line, and isn't the field's `fault`.
  slip_line: Size? = none,
} where @first_line_size <= (@text else []).size

fn Field.note_hole(edit self) { @holes.push((@text else []).size) }

// The lines that git puts around and between the sides of a merge conflict.
pub type MarkerKind = start | base | divider | end

pub data Marker {
  kind: MarkerKind,
  line: Size,
  // How many fields begin above it.
  next_field: Size,
  // The flags between the last of those and the marker.
  flags: Flags,
  // The first blank line below it.
  blank_line: Size? = none,
  // It isn't in the file, and stands for a conflict's last marker.
  is_lost: Bool = false,
}

pub data Scan { fields: List<Field> = [], stray_lines: List<Size> = [], markers: List<Marker> = [] }

const byte_order_mark: [u8] = [0xef, 0xbb, 0xbf]
const keyword_bytes = ascii_set_where(c => c is 'a'..='z' | '0'..='9' | '_' | '[' | ']')
const string_stops = ascii_set(`"\`)

pub spec fn are_plain(all: [Field]) -> Bool {
  every field in all { is_plain(field.text else []) }
}

pub fn scan(po: [u8]) -> Scan {
  claim are_plain(result.fields)

  var scanner = Scanner {}
  for index, line in (po.strip_prefix(byte_order_mark) else po).lines() {
    scanner.read_line(line.trim(), index + 1)
  }

  scanner.found
}

type Scanner {
  found: Scan = Scan {},
  gap: Gap = Gap {},
  // The gap's flags that came after its last stray line, if it has one.
  flags_after_stray: Flags = Flags {},
  // No blank line, line of comment or merge marker has come since the last field began.
  follows_field: Bool = false,
  // The fields from here on have no blank line, comment or entry's opening keyword after them yet.
  first_unsettled: Size = 0,
}
  claim are_plain(@found.fields) and @first_unsettled <= @found.fields.size

fn Scanner.read_line(edit self, line: [u8], number: Size) {
  if line.is_empty() or line[0] == '#' {
    @follows_field = false
    @first_unsettled = @found.fields.size
  }

  if line.is_empty() { return @read_blank_line(number) }

  var rest = line
  while not rest.is_empty() {
    if rest[0] == '#' { return @read_comment(rest) }

    if rest[0] == '"' {
      (text, size) = read_strings(rest) catch kind {
        if rest.size == line.size { return @read_faulty_line(line, kind, number) }
        return @add_fault(kind, number)
      }

      @add_text(text, number)
      rest = rest[size..]
    } else if read_keyword(rest) is some((keyword, size)) {
      @begin_field(keyword, number)
      rest = rest[size..].trim_start()
    } else if rest.size < line.size {
      return @add_fault(:unopened_string, number)
    } else {
      return @read_unknown_line(line, number)
    }
  }
}

fn Scanner.read_blank_line(edit self, line: Size) {
  // Flags that end in a stray line belonged to an entry that has been wrecked.
  if @gap.stray_line is not none {
    @gap = Gap { has_comment: true, flags: Flags { is_fuzzy: @flags_after_stray.is_fuzzy } }
  }

  // This flag's entry may have been commented out, and it would let the next one off.
  @gap.flags.is_no_c_format = false
  @gap.has_blank = true
  for edit marker in reverse @found.markers {
    if marker.blank_line is not none { break }
    marker.blank_line = line
  }
}

fn Scanner.read_comment(edit self, comment: [u8]) {
  @gap.has_comment = true
  if comment.starts_with("#|") { @gap.has_previous = true }

  // gettext still reads flags after #!, which is their older mark.
  if (comment.strip_prefix("#,") else comment.strip_prefix("#!")) is some(list) {
    @gap.flags.add(list)
    if @gap.stray_line is not none { @flags_after_stray.add(list) }
  }

  // An obsolete entry is all comments, and the flags above it are its own.
  if comment.strip_prefix("#~") is some(rest) and rest.trim_start().starts_with("msgstr") {
    @gap.flags = Flags {}
    @flags_after_stray = Flags {}
  }
}

fn marker_kind(line: [u8]) -> MarkerKind? {
  match line.first_items(7) {
    "<<<<<<<" => :start
    "|||||||" => :base
    "=======" => :divider
    ">>>>>>>" => :end
    else => none
  }
}

// A marker's label isn't read, since it can be any commit's title.
fn Scanner.read_marker(edit self, kind: MarkerKind, line: Size) {
  // README.md's rule for faulty lines makes no exception for the base's marker.
  if kind is not :base { @follows_field = false }
  @found.markers.push(Marker { kind, line, next_field: @found.fields.size, flags: @gap.flags })
  @note_stray_line(line)
}

// Whether a faulty line is a msgctxt or a msgid with one typo in its keyword, or cut short there.
// Its quotes alone would give it to the entry above or to none, and its own would lose its context.
fn Scanner.is_damaged_opening(self, line: [u8]) -> Bool {
  // Straight after a field, "msg" could just as well be the start of a msgstr.
  if "msgctxt".bytes.starts_with(line) { return line.size > "msg".size or not @follows_field }

  (word, rest) = line.cut_in(spaces)
  quote_count(rest else []) == (if word.has('"') { 2 } else { 0 })
    and (resembles(word, "msgctxt") or resembles(word, "msgid"))
}

fn resembles(word: [u8], keyword: [u8]) -> Bool {
  matching = word.common_prefix(keyword).size + word.common_suffix(keyword).size
  matching + 1 >= max(word.size, keyword.size)
}

fn quote_count(text: [u8]) -> Int {
  text.count(byte => byte == '"') - text.find_all_bytes(`\"`).size
}

// Whether a faulty line is a line of flags, with a quote before its # or in place of it.
fn is_damaged_flags(line: [u8]) -> Bool {
  list = line.strip_prefix(`"#,`) else line.strip_prefix(`",`) else return false
  var flags = Flags {}
  flags.add(list)
  flags != Flags {} and list.split(',').all(flag => not flag.trim().has(' '))
}

// Reads a line that begins with a faulty string.
fn Scanner.read_faulty_line(edit self, line: [u8], kind: SyntaxFault, number: Size) {
  if is_damaged_flags(line) { return @read_stray_line(line, number) }
  if @is_damaged_opening(line) { @begin_field(:misspelled, number) }
  @add_fault(kind, number)
}

// Its quotes tell what the line was meant to be, and so which entry it spoils.
fn Scanner.read_unknown_line(edit self, line: [u8], number: Size) {
  if marker_kind(line) is some(kind) { return @read_marker(kind, number) }

  quotes = quote_count(line)
  if @is_damaged_opening(line) or (quotes > 0 and quotes % 2 == 0) {
    if quotes == 0 { @found.stray_lines.push(number) }
    @begin_field(:misspelled, number)
    @add_fault(if quotes == 0 { :stray_line } else { :unknown_keyword }, number)
  } else if quotes == 0 {
    @read_stray_line(line, number)
  } else {
    @add_fault(:unopened_string, number)
  }
}

fn Scanner.read_stray_line(edit self, line: [u8], number: Size) {
  @note_stray_line(number)
  if not @gap.has_blank and edit @found.fields.last() is some(field) { field.note_hole() }

  // It may be a comment that has lost its #.
  if line.contains("fuzzy") { @gap.flags.is_fuzzy = true }
}

fn Scanner.note_stray_line(edit self, line: Size) {
  @found.stray_lines.push(line)
  @note_slip(line)
  if @gap.stray_line is none { @gap.stray_line = line }
  @flags_after_stray = Flags {}
}

fn Scanner.begin_field(edit self, keyword: Keyword, line: Size) {
  var is_attached = @follows_field and keyword is not :context | :id
  if keyword.opens_entry() {
    // What it follows may be what's left of its own msgid, and not the end of a translation.
    if @gap.stray_line is not none or @found.fields.last()?.keyword == :continuation {
      is_attached = false
    }

    @detach_unsettled()
  }

  @found.fields.push(Field { keyword, line, gap: replace(edit @gap, Gap {}), is_attached })
  @follows_field = true
}

// A keyword that opens an entry has come, so the lines just before it may be that entry's too.
fn Scanner.detach_unsettled(edit self) {
  for at in @first_unsettled..@found.fields.size {
    @found.fields[at].is_attached = false
    @found.fields[at].slip_line = none
  }

  @first_unsettled = @found.fields.size
}

// Makes sure that the last field is the one that a string on this line belongs to.
fn Scanner.continue_field(edit self, line: Size) {
  claim @found.fields.size > 0

  if @found.fields.is_empty() or @gap != Gap {} { @begin_field(:continuation, line) }
}

fn Scanner.add_text(edit self, take text: List<u8>, line: Size) {
  proved require is_plain(text)

  @continue_field(line)
  edit field = @found.fields[@found.fields.size - 1]
  if edit field.text is some(so_far) { so_far.extend(text) } else { field.text = text }
  if line == field.line { field.first_line_size = (field.text else []).size }
}

fn Scanner.add_fault(edit self, kind: SyntaxFault, line: Size) {
  @continue_field(line)
  edit field = @found.fields[@found.fields.size - 1]
  if field.fault is none { field.fault = Fault { line, kind } }
  field.note_hole()
  @note_slip(line)
}

fn Scanner.note_slip(edit self, line: Size) {
  if @follows_field and edit @found.fields.last() is some(field) {
    if field.line < line and field.slip_line is none { field.slip_line = line }
  }
}

// Returns the keyword that `text` starts with, and its size.
fn read_keyword(text: [u8]) -> (Keyword, Size)? {
  claim if result is some((_, size)) { 0 < size <= text.size }

  if read_form_keyword(text) is some((index, size)) { return (:form(index), size) }

  word = text[..text.skip(0, keyword_bytes)]
  keyword: Keyword = match word {
    "msgctxt" => :context
    "msgid" => :id
    "msgid_plural" => :plural_id
    "msgstr" => :translation
    else => return none
  }

  (keyword, word.size)
}

const spaces = ascii_set(" \t")
const decimal_digits = ascii_set("0123456789")

// Returns the N of the msgstr[N] that `text` starts with, and that keyword's size.
fn read_form_keyword(text: [u8]) -> (Int, Size)? {
  claim if result is some((_, size)) { 0 < size <= text.size }

  after_name = try text.strip_prefix("msgstr")
  inside = try skip_spaces(after_name).strip_prefix("[")
  number = skip_spaces(inside)
  digits = number.skip(0, decimal_digits)
  rest = try skip_spaces(number[digits..]).strip_prefix("]")
  if rest.skip(0, keyword_bytes) > 0 { return none }

  (try number[..digits].parse_digits(10), text.size - rest.size)
}

fn skip_spaces(text: [u8]) -> [u8] {
  claim result.size <= text.size

  text[text.skip(0, spaces)..]
}

// Joins the strings that `text` starts with, and returns them with their size in `text`. It gives
// all or nothing, since what comes before a misplaced quote is only part of what was meant.
fn read_strings(text: [u8]) -> (List<u8>, Size) fails SyntaxFault {
  require text.size > 0

  claim if succeeds { 0 < result.1 <= text.size and is_plain(result.0) }

  (first, first_size) = read_string(text)
  var joined = first, rest = text[first_size..].trim_start()
  while rest.first() == '"' {
    (next, size) = read_string(rest)
    joined.extend(next)
    rest = rest[size..].trim_start()
  }

  if not rest.is_empty() and rest[0] != '#' and read_keyword(rest) is none {
    fail :text_after_string
  }

  // In "a "#b" c", what looks like a comment is the rest of the string.
  if comment_after_keywords(rest) is some(comment) and comment.has('"') { fail :text_after_string }

  (joined, text.size - rest.size)
}

// Returns the comment that ends a line, if nothing but keywords comes before it in `text`.
fn comment_after_keywords(text: [u8]) -> [u8]? {
  var rest = text
  while read_keyword(rest) is some((_, size)) { rest = rest[size..].trim_start() }
  rest.strip_prefix("#")
}

// Decodes the quoted string that `text` starts with, and returns it with its size in `text`.
fn read_string(text: [u8]) -> (List<u8>, Size) fails SyntaxFault {
  require text.size > 0

  claim if succeeds { 0 < result.1 <= text.size and is_plain(result.0) }

  var decoded = List<u8>(), at = 1
  loop {
    run = text[at..].find_in(string_stops) else fail :unclosed_string
    decoded.extend(text[at..at + run])
    at += run + 1
    if text[at - 1] == '"' { break }

    (byte, size) = read_escape(text[at..])
    decoded.push(byte)
    at += size
  }

  if decoded.has(0) or decoded.has(context_end) { fail :reserved_byte }
  (decoded, at)
}

const octal_digits = ascii_set("01234567")
const hex_digits = ascii_set("0123456789abcdefABCDEF")

// Returns the byte that an escape stands for, and the escape's size. `text` follows the backslash.
fn read_escape(text: [u8]) -> (u8, Size) fails SyntaxFault {
  claim if succeeds { result.1 <= text.size }

  letter = text.first() else fail :unclosed_string
  match letter {
    '"' | '\\' | '\'' | '?' => (letter, 1)
    'a' => (7, 1)
    'b' => (8, 1)
    't' => (9, 1)
    'n' => (10, 1)
    'v' => (11, 1)
    'f' => (12, 1)
    'r' => (13, 1)
    'x' => {
      end = text.skip(1, hex_digits)
      (byte_of(text[1..end], 16), end)
    }
    else => {
      end = text.first_items(3).skip(0, octal_digits)
      (byte_of(text[..end], 8), end)
    }
  }
}

fn byte_of(digits: [u8], radix: Int) -> u8 fails SyntaxFault {
  require 2 <= radix <= 36

  u8.of(digits.parse_digits(radix) else fail :bad_escape) else fail :bad_escape
}
