// Splits a PO file into fields, each of which is a keyword with its strings. A fault never reaches
// past the end of its line, so the rest of the file is read as usual.

import ./entry { is_plain }
import ./faults { Fault, SyntaxFault }
import ./flags { Flags }
import ./tokens { Keyword }

// What lies between a field and the one before it.
pub data Gap {
  has_blank: Bool = false,
  has_comment: Bool = false,
  // One comment is a `#|`, which gettext puts between a fuzzy flag and its entry.
  has_previous: Bool = false,
  // The first line that's neither blank nor a comment, and has no quotes.
  stray_line: Size? = none,
  flags: Flags = Flags {},
}

pub fn Gap.is_break(self) -> Bool { @has_blank or @has_comment }

// Whether a fuzzy flag above this gap is unlikely to be meant for an entry below it.
pub fn Gap.stops_flags(self) -> Bool { @has_blank or (@has_comment and not @has_previous) }

pub data Field {
  keyword: Keyword,
  line: Size,
  gap: Gap,
  // The strings that had no fault, joined and with their escapes decoded. It's none if there
  // aren't any.
  text: List<u8>? = none,
  // How much of `text` is on the field's first line.
  first_line_size: Size = 0,
  // The places in `text` where a faulty line's words are missing.
  holes: List<Size> = [],
  fault: Fault? = none,
  // It comes straight after another field, and nothing suggests that it begins an entry. If that
  // field is a translation, it belongs to the same entry, whatever its keyword is.
  is_attached: Bool = false,
  // The first faulty line that's attached to this field in the same way, and has no keyword. If it
  // has no quotes either, it's a stray line, and isn't the field's `fault`.
  slip_line: Size? = none,
} where @first_line_size <= (@text else []).size

fn Field.note_hole(edit self) { @holes.push((@text else []).size) }

// The lines that git puts around and between the sides of a merge conflict.
pub type MarkerKind = start | base | divider | end

pub data Marker {
  kind: MarkerKind,
  line: Size,
  // How many fields begin above it.
  next_field: Size,
  // The flags between the last of those and the marker.
  flags: Flags,
  // The first blank line below it.
  blank_line: Size? = none,
  // It isn't in the file, and stands for a conflict's last marker.
  is_lost: Bool = false,
}

pub data Scan { fields: List<Field> = [], stray_lines: List<Size> = [], markers: List<Marker> = [] }

const byte_order_mark: [u8] = [0xef, 0xbb, 0xbf]

pub spec fn are_plain(all: [Field]) -> Bool {
  every field in all { is_plain(field.text else []) }
}

pub fn scan(po: [u8]) -> Scan {
  claim are_plain(result.fields)

  var scanner = Scanner {}
  for index, line in (po.strip_prefix(byte_order_mark) else po).lines() {
    scanner.read_line(line.trim(), index + 1)
  }

  scanner.found
}

type Scanner {
  found: Scan = Scan {},
  gap: Gap = Gap {},
  // The gap's flags that came after its last stray line, if it has one.
  flags_after_stray: Flags = Flags {},
  // No blank line, line of comment or merge marker has come since the last field began.
  follows_field: Bool = false,
  // The fields from here on have no blank line, comment or entry's opening keyword after them yet.
  first_unsettled: Size = 0,
}
  claim are_plain(@found.fields) and @first_unsettled <= @found.fields.size

fn Scanner.read_line(edit self, line: [u8], number: Size) {
  if line.is_empty() or line[0] == '#' {
    @follows_field = false
    @first_unsettled = @found.fields.size
  }

  if line.is_empty() { return @read_blank_line(number) }

  var rest = line
  while not rest.is_empty() {
    if rest[0] == '#' { return @read_comment(rest) }

    if rest[0] == '"' {
      (text, size) = tokens.read_strings(rest) catch kind {
        if rest.size == line.size { return @read_faulty_line(line, kind, number) }
        return @add_fault(kind, number)
      }

      @add_text(text, number)
      rest = rest[size..]
    } else if tokens.read_keyword(rest) is some((keyword, size)) {
      @begin_field(keyword, number)
      rest = rest[size..].trim_start()
    } else if rest.size < line.size {
      return @add_fault(:unopened_string, number)
    } else {
      return @read_unknown_line(line, number)
    }
  }
}

fn Scanner.read_blank_line(edit self, line: Size) {
  // Flags that end in a stray line belonged to an entry that has been wrecked.
  if @gap.stray_line is not none {
    @gap = Gap { has_comment: true, flags: Flags { is_fuzzy: @flags_after_stray.is_fuzzy } }
  }

  // This flag's entry may have been commented out, and it would let the next one off.
  @gap.flags.is_no_c_format = false
  @gap.has_blank = true
  for edit marker in reverse @found.markers {
    if marker.blank_line is not none { break }
    marker.blank_line = line
  }
}

fn Scanner.read_comment(edit self, comment: [u8]) {
  @gap.has_comment = true
  if comment.starts_with("#|") { @gap.has_previous = true }

  // gettext still reads flags after #!, which is their older mark.
  if (comment.strip_prefix("#,") else comment.strip_prefix("#!")) is some(list) {
    @gap.flags.add(list)
    if @gap.stray_line is not none { @flags_after_stray.add(list) }
  }

  // An obsolete entry is all comments, and the flags above it are its own.
  if comment.strip_prefix("#~") is some(rest) and rest.trim_start().starts_with("msgstr") {
    @gap.flags = Flags {}
    @flags_after_stray = Flags {}
  }
}

fn marker_kind(line: [u8]) -> MarkerKind? {
  match line.first_items(7) {
    "<<<<<<<" => :start
    "|||||||" => :base
    "=======" => :divider
    ">>>>>>>" => :end
    else => none
  }
}

// A marker's label isn't read, since it can be any commit's title.
fn Scanner.read_marker(edit self, kind: MarkerKind, line: Size) {
  // README.md's rule for faulty lines makes no exception for the base's marker.
  if kind is not :base { @follows_field = false }
  @found.markers.push(Marker { kind, line, next_field: @found.fields.size, flags: @gap.flags })
  @note_stray_line(line)
}

// Whether a faulty line is a msgctxt or a msgid with one typo in its keyword, or cut short there.
// Its quotes alone would give it to the entry above or to none, and its own would lose its context.
fn Scanner.is_damaged_opening(self, line: [u8]) -> Bool {
  // Straight after a field, "msg" could just as well be the start of a msgstr.
  if "msgctxt".bytes.starts_with(line) { return line.size > "msg".size or not @follows_field }

  (word, rest) = line.cut_in(tokens.spaces)
  quote_count(rest else []) == (if word.has('"') { 2 } else { 0 })
    and (resembles(word, "msgctxt") or resembles(word, "msgid"))
}

fn resembles(word: [u8], keyword: [u8]) -> Bool {
  matching = word.common_prefix(keyword).size + word.common_suffix(keyword).size
  matching + 1 >= max(word.size, keyword.size)
}

fn quote_count(text: [u8]) -> Int {
  text.count(byte => byte == '"') - text.find_all_bytes(`\"`).size
}

// Whether a faulty line is a line of flags, with a quote before its # or in place of it.
fn is_damaged_flags(line: [u8]) -> Bool {
  list = line.strip_prefix(`"#,`) else line.strip_prefix(`",`) else return false
  var flags = Flags {}
  flags.add(list)
  flags != Flags {} and list.split(',').all(flag => not flag.trim().has(' '))
}

// Reads a line that begins with a faulty string.
fn Scanner.read_faulty_line(edit self, line: [u8], kind: SyntaxFault, number: Size) {
  if is_damaged_flags(line) { return @read_stray_line(line, number) }
  if @is_damaged_opening(line) { @begin_field(:misspelled, number) }
  @add_fault(kind, number)
}

// Its quotes tell what the line was meant to be, and so which entry it spoils.
fn Scanner.read_unknown_line(edit self, line: [u8], number: Size) {
  if marker_kind(line) is some(kind) { return @read_marker(kind, number) }

  quotes = quote_count(line)
  if @is_damaged_opening(line) or (quotes > 0 and quotes % 2 == 0) {
    if quotes == 0 { @found.stray_lines.push(number) }
    @begin_field(:misspelled, number)
    @add_fault(if quotes == 0 { :stray_line } else { :unknown_keyword }, number)
  } else if quotes == 0 {
    @read_stray_line(line, number)
  } else {
    @add_fault(:unopened_string, number)
  }
}

fn Scanner.read_stray_line(edit self, line: [u8], number: Size) {
  @note_stray_line(number)
  if not @gap.has_blank and edit @found.fields.last() is some(field) { field.note_hole() }

  // It may be a comment that has lost its #.
  if line.contains("fuzzy") { @gap.flags.is_fuzzy = true }
}

fn Scanner.note_stray_line(edit self, line: Size) {
  @found.stray_lines.push(line)
  @note_slip(line)
  if @gap.stray_line is none { @gap.stray_line = line }
  @flags_after_stray = Flags {}
}

fn Scanner.begin_field(edit self, keyword: Keyword, line: Size) {
  var is_attached = @follows_field and keyword is not :context | :id
  if keyword.opens_entry() {
    // What it follows may be what's left of its own msgid, and not the end of a translation.
    if @gap.stray_line is not none or @found.fields.last()?.keyword == :continuation {
      is_attached = false
    }

    @detach_unsettled()
  }

  @found.fields.push(Field { keyword, line, gap: replace(edit @gap, Gap {}), is_attached })
  @follows_field = true
}

// A keyword that opens an entry has come, so the lines just before it may be that entry's too.
fn Scanner.detach_unsettled(edit self) {
  for at in @first_unsettled..@found.fields.size {
    @found.fields[at].is_attached = false
    @found.fields[at].slip_line = none
  }

  @first_unsettled = @found.fields.size
}

// Makes sure that the last field is the one that a string on this line belongs to.
fn Scanner.continue_field(edit self, line: Size) {
  claim @found.fields.size > 0

  if @found.fields.is_empty() or @gap != Gap {} { @begin_field(:continuation, line) }
}

fn Scanner.add_text(edit self, take text: List<u8>, line: Size) {
  proved require is_plain(text)

  @continue_field(line)
  edit field = @found.fields[@found.fields.size - 1]
  if edit field.text is some(so_far) { so_far.extend(text) } else { field.text = text }
  if line == field.line { field.first_line_size = (field.text else []).size }
}

fn Scanner.add_fault(edit self, kind: SyntaxFault, line: Size) {
  @continue_field(line)
  edit field = @found.fields[@found.fields.size - 1]
  if field.fault is none { field.fault = Fault { line, kind } }
  field.note_hole()
  @note_slip(line)
}

fn Scanner.note_slip(edit self, line: Size) {
  if @follows_field and edit @found.fields.last() is some(field) {
    if field.line < line and field.slip_line is none { field.slip_line = line }
  }
}
