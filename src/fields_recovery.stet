// How the scanner goes on after a faulty line. It guesses what the line was meant to be, and notes
// which field it may belong to, so that it costs that entry and no other.

part of fields

// Reads a line that begins with a faulty string.
fn Scanner.read_faulty_line(edit self, line: [u8], kind: SyntaxFault, number: Size) {
  if is_damaged_flags(line) { return @read_stray_line(line, number) }
  if @is_damaged_opening(line) { @begin_field(:misspelled, number) }
  @add_fault(kind, number)
}

// Its quotes tell what the line was meant to be, and so which entry it spoils.
fn Scanner.read_unknown_line(edit self, line: [u8], number: Size) {
  if markers.kind_of(line) is some(kind) { return @read_marker(kind, number) }

  quotes = quote_count(line)
  if @is_damaged_opening(line) or (quotes > 0 and quotes % 2 == 0) {
    if quotes == 0 { @found.stray_lines.push(number) }
    @begin_field(:misspelled, number)
    @add_fault(if quotes == 0 { :stray_line } else { :unknown_keyword }, number)
  } else if quotes == 0 {
    @read_stray_line(line, number)
  } else {
    @add_fault(:unopened_string, number)
  }
}

// A marker's label isn't read, since it can be any commit's title.
fn Scanner.read_marker(edit self, kind: MarkerKind, line: Size) {
  // README.md's rule for faulty lines makes no exception for the base's marker.
  if kind is not :base { @follows_field = false }
  @found.markers.push(Marker { kind, line, next_field: @found.fields.size, flags: @gap.flags })
  @note_stray_line(line)
}

fn Scanner.read_stray_line(edit self, line: [u8], number: Size) {
  @note_stray_line(number)
  if not @gap.has_blank and edit @found.fields.last() is some(field) { field.note_hole() }

  // It may be a comment that has lost its #.
  if line.contains("fuzzy") { @gap.flags.is_fuzzy = true }
}

fn Scanner.note_stray_line(edit self, line: Size) {
  @found.stray_lines.push(line)
  @note_slip(line)
  if @gap.stray_line is none { @gap.stray_line = line }
  @flags_after_stray = Flags {}
}

fn Scanner.add_fault(edit self, kind: SyntaxFault, line: Size) {
  @continue_field(line)
  edit field = @found.fields[@found.fields.size - 1]
  if field.fault is none { field.fault = Fault { line, kind } }
  field.note_hole()
  @note_slip(line)
}

fn Field.note_hole(edit self) { @holes.push((@text else []).size) }

fn Scanner.note_slip(edit self, line: Size) {
  if @follows_field and edit @found.fields.last() is some(field) {
    if field.line < line and field.slip_line is none { field.slip_line = line }
  }
}

// A keyword that opens an entry has come, so the lines just before it may be that entry's too.
fn Scanner.detach_unsettled(edit self) {
  for at in @first_unsettled..@found.fields.size {
    @found.fields[at].is_attached = false
    @found.fields[at].slip_line = none
  }

  @first_unsettled = @found.fields.size
}

// Whether a faulty line is a msgctxt or a msgid with one typo in its keyword, or cut short there.
// Its quotes alone would give it to the entry above or to none, and its own would lose its context.
fn Scanner.is_damaged_opening(self, line: [u8]) -> Bool {
  // Straight after a field, "msg" could just as well be the start of a msgstr.
  if "msgctxt".bytes.starts_with(line) { return line.size > "msg".size or not @follows_field }

  (word, rest) = line.cut_in(tokens.spaces)
  quote_count(rest else []) == (if word.has('"') { 2 } else { 0 })
    and (resembles(word, "msgctxt") or resembles(word, "msgid"))
}

fn resembles(word: [u8], keyword: [u8]) -> Bool {
  matching = word.common_prefix(keyword).size + word.common_suffix(keyword).size
  matching + 1 >= max(word.size, keyword.size)
}

fn quote_count(text: [u8]) -> Int {
  text.count(byte => byte == '"') - text.find_all_bytes(`\"`).size
}

// Whether a faulty line is a line of flags, with a quote before its # or in place of it.
fn is_damaged_flags(line: [u8]) -> Bool {
  list = line.strip_prefix(`"#,`) else line.strip_prefix(`",`) else return false
  var flags = Flags {}
  flags.add(list)
  flags != Flags {} and list.split(',').all(flag => not flag.trim().has(' '))
}
