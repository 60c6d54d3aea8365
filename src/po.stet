// Groups a PO file's fields into entries. An entry with a fault is still returned, so that it can
// be reported, and the next one is read as if it weren't there.

import ./conflicts
import ./entry { Entry, is_plain, key_of }
import ./faults { Fault, SyntaxFault }
import ./fields { Field }
import ./flags { Flags }
import ./tokens { Keyword }

// `holes` has the places in the text where a faulty line's words are missing.
pub data Translation { line: Size, text: List<u8>, holes: List<Int> = [] }

// An entry as the translator wrote it. If it has a fault, it holds the parts that could be read.
pub data Draft {
  // The line of its msgid, or its first line if it has none.
  line: Size,
  flags: Flags = Flags {},
  context: List<u8>? = none,
  id: List<u8> = [],
  plural_id: List<u8>? = none,
  translations: List<Translation> = [],
  fault: Fault? = none,
}

pub fn Draft.entry(self) -> Entry {
  // The claims on a catalog use this function, so these tie what ships to what was reviewed.
  claim result.context == @context and result.id == @id and result.plural_id == @plural_id
  claim result.translations.size == @translations.size
    and every at, form in @translations { result.translations[at] == form.text }

  translations = @translations.map(translation => translation.text)
  Entry { context: @context, id: @id, plural_id: @plural_id, translations }
}

pub fn Draft.key(self) -> List<u8> { key_of(@context, @id) }

// gettext looks for a catalog's header under the empty key.
pub fn Draft.has_empty_key(self) -> Bool { @context is none and @id.is_empty() }

// None of the parts that make up its key or its translations has a separator in it.
pub spec fn Draft.is_plain(self) -> Bool {
  is_plain(@context else [])
    and is_plain(@id)
    and every form in @translations { is_plain(form.text) }
}

pub data Document { drafts: List<Draft>, stray_lines: List<Size> }

pub fn parse(po: [u8]) -> Document {
  claim every draft in result.drafts { draft.is_plain() }

  var scan = fields.scan(po)
  conflicts.mark_cuts(edit scan.fields, scan.markers)
  var drafts = List<Draft>(), rest = scan.fields[..]
  while not rest.is_empty() {
    size = entry_size(rest)
    var draft = draft_of(rest[..size])
    if drafts.last() is some(last) and last.translations.is_empty() {
      if not rest[0].gap.stops_flags() { draft.follow(last) }
    }

    drafts.push(draft)
    rest = rest[size..]
  }

  Document { drafts, stray_lines: scan.stray_lines }
}

// Takes account of an unfinished entry just above this one, which may be this one's own start.
fn Draft.follow(edit self, start: Draft) {
  if start.flags.is_fuzzy { @flags.is_fuzzy = true }

  // The first line of a wrapped msgid is empty.
  is_repeat = start.id == @id or start.id.is_empty()
  if is_repeat and start.context is not none and @context is none and @fault is none {
    @fault = Fault { line: @line, kind: :repeated_id }
  }
}

// How much of an entry has been read. `forms` holds the index of the last one.
type Stage = opening | id | plural_id | translation | forms(Int)

fn Stage.is_translated(self) -> Bool { self is :translation | :forms(_) }

fn Stage.after(self, keyword: Keyword) -> Stage {
  match keyword {
    :id => :id
    :plural_id => :plural_id
    :translation => :translation
    :form(index) => :forms(index)
    :context | :misspelled | :continuation => self
  }
}

// Whether a field belongs to the next entry, and not to one that has reached this stage.
fn Stage.ends_before(self, field: Field) -> Bool {
  if field.gap.has_blank and field.gap.has_comment { return true }
  if @is_translated() and field.is_attached { return false }

  match field.keyword {
    :context => true
    :id => self is not :opening
    :plural_id => self is not :opening | :id
    :translation => @is_translated()
    :misspelled => @is_translated() or (self is not :opening and field.gap.is_break())
    :form(_) => self is :translation
    :continuation => false
  }
}

// Returns what's wrong with a keyword's place in its entry.
fn Stage.misplacement(self, keyword: Keyword) -> SyntaxFault? {
  match (self, keyword) {
    (:opening, :plural_id | :translation | :form(_)) => :missing_id
    (:translation | :forms(_), :plural_id) | (:translation, :translation) => :missing_id
    (:plural_id | :forms(_), :translation) => :needs_index
    (:id | :translation, :form(_)) => :needs_plural
    (:plural_id, :form(index)) if index != 0 => :wrong_index
    (:forms(last), :form(index)) if index <= last or index - 1 != last => :wrong_index
    else => none
  }
}

// Returns what's wrong with a field that's read at this stage.
fn Stage.fault_in(self, field: Field, is_first: Bool) -> Fault? {
  if not is_first and field.gap.stray_line is some(line) {
    return Fault { line, kind: :stray_line }
  }

  kind = if is_first and field.keyword is :continuation {
    some(SyntaxFault.missing_id)
  } else {
    @misplacement(field.keyword)
  }

  if field.fault is some(fault) and (kind is none or fault.line == field.line) { return fault }
  if kind is none and field.text is none {
    return Fault { line: field.line, kind: :missing_string }
  }

  Fault { line: field.line, kind: try kind }
}

// Returns how many of the fields make up the first entry.
//
// gettext allows blank lines anywhere, so they don't end an entry while all is well. When something
// is wrong, they and comments are the best sign of where the translator meant it to end.
fn entry_size(all: [Field]) -> Size {
  require all.size > 0

  claim 0 < result <= all.size

  var stage = Stage.opening, is_faulty = false

  // A break at which the entry was whole, and after which it may have taken another's fields.
  var whole_size: Size? = none
  for at, field in all {
    if at > 0 and stage.ends_before(field) {
      is_headless = field.keyword is :plural_id | :translation | :form(_)
      return if is_headless and not field.gap.is_break() { whole_size else at } else { at }
    }

    if at > 0 and field.gap.is_break() {
      if is_faulty and field.gap.has_blank { return at }

      // These strings may be what's left of a msgctxt or a `#|`, and the flag that of its entry.
      if stage.is_translated() and field.keyword is :continuation and field.gap.flags.is_fuzzy {
        if is_faulty or (all.get(at + 1) is some(next) and is_reached_by_flags(next)) { return at }
      }

      if not is_faulty and stage.is_translated() { whole_size = at }
    }

    // The next plural form can't be another entry's.
    if field.keyword is :form(_) and stage.misplacement(field.keyword) is none { whole_size = none }

    if stage.fault_in(field, at == 0) is some(fault) {
      is_slip = field.is_attached or fault.line == field.slip_line
      if whole_size is some(size) and not is_slip { return size }
      is_faulty = true
    }

    // A slip belongs to the translation before it, which then can't be cut back to a whole entry.
    if is_faulty or field.slip_line is not none { whole_size = none }

    stage = stage.after(field.keyword)
  }

  all.size
}

// Whether a field opens an entry that the flags above the last field may be meant for.
fn is_reached_by_flags(field: Field) -> Bool {
  field.keyword is :context | :id and not field.gap.stops_flags()
}

fn draft_of(entry_fields: [Field]) -> Draft {
  require entry_fields.size > 0

  claim if fields.are_plain(entry_fields) { result.is_plain() }
  claim if any field in entry_fields { field.fault is not none } { result.fault is not none }
  claim result.flags.is_fuzzy == any field in entry_fields { field.gap.flags.is_fuzzy }
  claim result.flags.is_no_c_format == any field in entry_fields { field.gap.flags.is_no_c_format }
  claim if result.fault is none and entry_fields[0].keyword is :context {
    result.context is not none
  }

  var draft = Draft { line: entry_fields[0].line }, stage = Stage.opening
  for at, field in entry_fields {
    invariant if at == 0 { stage is :opening }
    invariant if at > 0 and draft.fault is none and entry_fields[0].keyword is :context {
      draft.context is not none
    }

    draft.flags.merge(field.gap.flags)
    if draft.fault is none { draft.fault = stage.fault_in(field, at == 0) }

    // A keyword that's out of place after a translation costs only its own line, for the header's
    // sake.
    if stage.is_translated() and stage.misplacement(field.keyword) is not none {
      if field.text is some(text) { draft.add_text(text[field.first_line_size..], stage) }
    } else {
      stage = stage.after(field.keyword)
      draft.add(field, stage)
    }

    if draft.fault is none and stage.is_translated() and field.slip_line is some(line) {
      draft.fault = Fault { line, kind: :stray_line }
    }
  }

  if draft.fault is none and not stage.is_translated() {
    draft.fault = Fault { line: draft.line, kind: :missing_translation }
  }

  draft
}

// `stage` includes the field, and so says which part a continuation belongs to.
fn Draft.add(edit self, field: Field, stage: Stage) {
  claim if (old self).is_plain() and is_plain(field.text else []) { @is_plain() }

  if field.keyword is :id { @line = field.line }
  if field.keyword is :translation | :form(_) {
    @translations.push(Translation { line: field.line, text: [] })
  }

  if edit @translations.last() is some(last) {
    for hole in field.holes { last.holes.push(last.text.size + hole) }
  }

  if field.text is some(text) { @add_text(text, stage) }
}

fn Draft.add_text(edit self, text: [u8], stage: Stage) {
  claim if (old self).is_plain() and is_plain(text) { @is_plain() }

  match stage {
    :opening => append(edit @context, text)
    :id => @id.extend(text)
    :plural_id => append(edit @plural_id, text)
    :translation | :forms(_) => if edit @translations.last() is some(last) {
      last.text.extend(text)
    }
  }
}

fn append(edit part: List<u8>?, text: [u8]) {
  if edit part is some(so_far) { so_far.extend(text) } else { part = text }
}
