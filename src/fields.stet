// Splits a PO file into fields, each of which is a keyword with its strings. A fault never reaches
// past the end of its line, so the rest of the file is read as usual.

part fields_recovery

import ./entry { is_plain }
import ./faults { Fault, SyntaxFault }
import ./flags { Flags }
import ./markers { Marker, MarkerKind }
import ./tokens { Keyword }

// What lies between a field and the one before it.
pub data Gap {
  has_blank: Bool = false,
  has_comment: Bool = false,
  // One comment is a `#|`, which gettext puts between a fuzzy flag and its entry.
  has_previous: Bool = false,
  // The first line that's neither blank nor a comment, and has no quotes.
  stray_line: Size? = none,
  flags: Flags = Flags {},
}

pub fn Gap.is_break(self) -> Bool { @has_blank or @has_comment }

// Whether a fuzzy flag above this gap is unlikely to be meant for an entry below it.
pub fn Gap.stops_flags(self) -> Bool { @has_blank or (@has_comment and not @has_previous) }

pub data Field {
  keyword: Keyword,
  line: Size,
  gap: Gap,
  // The strings that had no fault, joined and with their escapes decoded. It's none if there
  // aren't any.
  text: List<u8>? = none,
  // How much of `text` is on the field's first line.
  first_line_size: Size = 0,
  // The places in `text` where a faulty line's words are missing.
  holes: List<Size> = [],
  fault: Fault? = none,
  // It comes straight after another field, and nothing suggests that it begins an entry. If that
  // field is a translation, it belongs to the same entry, whatever its keyword is.
  is_attached: Bool = false,
  // The first faulty line that's attached to this field in the same way, and has no keyword. If it
  // has no quotes either, it's a stray line, and isn't the field's `fault`.
  slip_line: Size? = none,
} where @first_line_size <= (@text else []).size

pub data Scan { fields: List<Field> = [], stray_lines: List<Size> = [], markers: List<Marker> = [] }

const byte_order_mark: [u8] = [0xef, 0xbb, 0xbf]

pub spec fn are_plain(all: [Field]) -> Bool {
  every field in all { is_plain(field.text else []) }
}

pub fn scan(po: [u8]) -> Scan {
  claim are_plain(result.fields)

  var scanner = Scanner {}
  for index, line in (po.strip_prefix(byte_order_mark) else po).lines() {
    scanner.read_line(line.trim(), index + 1)
  }

  scanner.found
}

type Scanner {
  found: Scan = Scan {},
  gap: Gap = Gap {},
  // The gap's flags that came after its last stray line, if it has one.
  flags_after_stray: Flags = Flags {},
  // No blank line, line of comment or merge marker has come since the last field began.
  follows_field: Bool = false,
  // The fields from here on have no blank line, comment or entry's opening keyword after them yet.
  first_unsettled: Size = 0,
}
  claim are_plain(@found.fields) and @first_unsettled <= @found.fields.size

fn Scanner.read_line(edit self, line: [u8], number: Size) {
  if line.is_empty() or line[0] == '#' {
    @follows_field = false
    @first_unsettled = @found.fields.size
  }

  if line.is_empty() { return @read_blank_line(number) }

  var rest = line
  while not rest.is_empty() {
    if rest[0] == '#' { return @read_comment(rest) }

    if rest[0] == '"' {
      (text, size) = tokens.read_strings(rest) catch kind {
        if rest.size == line.size { return @read_faulty_line(line, kind, number) }
        return @add_fault(kind, number)
      }

      @add_text(text, number)
      rest = rest[size..]
    } else if tokens.read_keyword(rest) is some((keyword, size)) {
      @begin_field(keyword, number)
      rest = rest[size..].trim_start()
    } else if rest.size < line.size {
      return @add_fault(:unopened_string, number)
    } else {
      return @read_unknown_line(line, number)
    }
  }
}

fn Scanner.read_blank_line(edit self, line: Size) {
  // Flags that end in a stray line belonged to an entry that has been wrecked.
  if @gap.stray_line is not none {
    @gap = Gap { has_comment: true, flags: Flags { is_fuzzy: @flags_after_stray.is_fuzzy } }
  }

  // This flag's entry may have been commented out, and it would let the next one off.
  @gap.flags.is_no_c_format = false
  @gap.has_blank = true
  markers.note_blank_line(edit @found.markers, line)
}

fn Scanner.read_comment(edit self, comment: [u8]) {
  @gap.has_comment = true
  if comment.starts_with("#|") { @gap.has_previous = true }

  // gettext still reads flags after #!, which is their older mark.
  if (comment.strip_prefix("#,") else comment.strip_prefix("#!")) is some(list) {
    @gap.flags.add(list)
    if @gap.stray_line is not none { @flags_after_stray.add(list) }
  }

  // An obsolete entry is all comments, and the flags above it are its own.
  if comment.strip_prefix("#~") is some(rest) and rest.trim_start().starts_with("msgstr") {
    @gap.flags = Flags {}
    @flags_after_stray = Flags {}
  }
}

fn Scanner.begin_field(edit self, keyword: Keyword, line: Size) {
  var is_attached = @follows_field and keyword is not :context | :id
  if keyword.opens_entry() {
    // What it follows may be what's left of its own msgid, and not the end of a translation.
    if @gap.stray_line is not none or @found.fields.last()?.keyword == :continuation {
      is_attached = false
    }

    @detach_unsettled()
  }

  @found.fields.push(Field { keyword, line, gap: replace(edit @gap, Gap {}), is_attached })
  @follows_field = true
}

// Makes sure that the last field is the one that a string on this line belongs to.
fn Scanner.continue_field(edit self, line: Size) {
  claim @found.fields.size > 0

  if @found.fields.is_empty() or @gap != Gap {} { @begin_field(:continuation, line) }
}

fn Scanner.add_text(edit self, take text: List<u8>, line: Size) {
  proved require is_plain(text)

  @continue_field(line)
  edit field = @found.fields[@found.fields.size - 1]
  if edit field.text is some(so_far) { so_far.extend(text) } else { field.text = text }
  if line == field.line { field.first_line_size = (field.text else []).size }
}
