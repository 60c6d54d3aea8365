// Compiles a translator's PO file into a binary catalog, and reads binary catalogs back.

must not panic

import ./src/advice { Advice, left_out }
import ./src/entry { Entry }
import ./src/header
import ./src/mo
import ./src/plural_forms
import ./src/po
import ./src/selection { Selection }

pub data Compiled {
  // The contents of a .mo file.
  binary: List<u8>,
  // In order of line.
  advice: List<Advice>,
}

// Compiles the contents of a PO file. A faulty entry is left out with advice, and doesn't fail the
// call. The catalog always has a header.
export fn compile(source: [u8]) -> Compiled fails mo.TooLarge {
  claim terminates
  claim fails == mo.is_too_large(contents_for(source).plain, contents_for(source).with_macros)
  claim if succeeds { is_sound_header(source, read_entries(result.binary)[0]) }
  claim if succeeds { is_filled_in(source, read_entries(result.binary)) }
  claim if succeeds {
    is_faithful(source, as_written(source).0.entries()[1..], result.advice)
  }

  claim if succeeds {
    has_nothing_garbled(source, read_entries(result.binary)[1..])
  }

  claim if succeeds { crashes_no_program(source, read_entries(result.binary)[1..]) }
  claim if succeeds { is_in_order(source, as_written(source).0.entries()[1..]) }

  claim if succeeds {
    mo.can_be_searched(
      result.binary,
      contents_for(source).plain,
      contents_for(source).with_macros.size,
    )
  }

  Selection { plain, with_macros, advice } = contents_for(source)
  binary = mo.encode(plain, with_macros)
  spec entries = plain + with_macros
  proof mo.reads_back(plain, with_macros)
  prove every at in 0..entries.size { mo.decode(binary)[at] == entries[at] }
  Compiled { binary, advice }
}

// Returns the entries of a binary catalog, in the order that it has them. The system-dependent ones
// come last, with their macros spelled as in a PO file.
export fn read_entries(binary: [u8]) -> List<Entry> fails mo.Unreadable {
  claim terminates

  mo.decode(binary)
}

// Returns a sentence that says why a binary catalog couldn't be read.
export fn explain(reason: mo.Unreadable) -> Text { reason.text() }

fn contents_for(source: [u8]) -> Selection {
  claim is_filled_in(source, result.entries()) and result.advice == as_written(source).0.advice
  claim result.plain.size > 0 and is_sound_header(source, result.entries()[0])
  claim result.plain.size > 0 and has_nothing_garbled(source, result.entries()[1..])
  claim result.plain.size > 0 and crashes_no_program(source, result.entries()[1..])
  claim every entry in result.entries() { entry.is_storable() }

  (written, plural_count) = as_written(source)
  spec before = written.entries()
  var contents = written
  plural_forms.fill(edit contents.plain, plural_count)
  plural_forms.fill(edit contents.with_macros, plural_count)
  proof plural_forms.filling_adds_no_new_text(contents.entries(), before, plural_count)
  spec drafts = po.parse(source).drafts
  spec conventions = header.separate(drafts).0.conventions
  proof selection.eligible_entries_crash_no_program(
    contents.entries()[1..],
    before[1..],
    plural_count,
    drafts,
    conventions,
  )
  contents
}

// Returns what's kept, before any form is filled in, and the header's number of forms.
fn as_written(source: [u8]) -> (Selection, Int?) {
  claim result.0.plain.size > 0 and is_faithful(source, result.0.entries()[1..], result.0.advice)
  claim result.0.plain.size > 0 and is_sound_header(source, result.0.entries()[0])
  claim result.0.plain.size > 0 and has_nothing_garbled(source, result.0.entries()[1..])
  claim result.0.plain.size > 0 and is_in_order(source, result.0.entries()[1..])
  claim every entry in result.0.entries() { entry.is_storable() }
  claim result.1 == header.separate(po.parse(source).drafts).0.conventions.plural_count

  po.Document { drafts, stray_lines } = po.parse(source)
  spec all = drafts
  (head, others) = header.separate(drafts)
  selected = selection.select(others, head.conventions)
  spec kept = selected.entries()
  spec are_all_accounted_for = every draft in others {
    selection.is_accounted_for(draft, all, head.conventions, kept, selected.advice)
  }

  prove every at, draft in all {
    if others == all.without(at) and (draft.has_empty_key() or draft.fault is not none) {
      selected.is_from(all, head.conventions) and are_all_accounted_for
    }
  } by {
    selection.bad_draft_costs_nothing(selected, all, at, head.conventions)
  }

  prove selected.is_from(all, head.conventions) and are_all_accounted_for

  // A stray line inside an entry is also that entry's fault, and is only reported once.
  var advice = stray_lines.map(line => left_out(line, :syntax(:stray_line)))
  advice.extend(head.advice)
  advice.extend(selected.advice)
  advice.sort_by_int(item => item.line)
  advice.dedup()
  prove every item in head.advice { advice.has(item) }
  prove every draft in others {
    selection.is_accounted_for(draft, all, head.conventions, kept, advice)
  } by {
    selection.stays_accounted_for(draft, all, head.conventions, kept, selected.advice, kept, advice)
  }

  prove every draft in all {
    draft.has_empty_key() or selection.is_accounted_for(draft, all, head.conventions, kept, advice)
  }

  spec count = selected.plain.size
  prove kept[..count] == selected.plain and kept[count..] == selected.with_macros
  prove is_table(source, kept[..count], false) and is_table(source, kept[count..], true)
  prove is_in_order(source, kept)
  contents = Selection {
    plain: [head.entry()] + selected.plain,
    with_macros: selected.with_macros,
    advice,
  }

  prove contents.entries()[1..] == kept
  (contents, head.conventions.plural_count)
}

// What holds of a catalog's first entry.
spec fn is_sound_header(source: [u8], entry: Entry) -> Bool {
  head = header.separate(po.parse(source).drafts).0
  head.is_sound()
    and entry.context is none
    and entry.id.size == 0
    and entry.plural_id is none
    and entry.translations == [head.text]
}

// A catalog has the entries that were kept, in their order, and only adds their missing forms.
spec fn is_filled_in(source: [u8], entries: [Entry]) -> Bool {
  (written, count) = as_written(source)
  plural_forms.are_filled(entries, written.entries(), count)
}

// What holds of the entries that follow a catalog's header, as they were written.
spec fn is_faithful(source: [u8], entries: [Entry], advice: [Advice]) -> Bool {
  drafts = po.parse(source).drafts
  conventions = header.separate(drafts).0.conventions
  (every entry in entries {
    selection.is_from_an_eligible_draft(entry, drafts, conventions)
  })
    and selection.has_each_first_eligible(entries, drafts, conventions)
    and entries.all_distinct(entry => entry.key())
    and (every at in 1..advice.size { advice[at - 1].line <= advice[at].line })
    and every draft in drafts {
      draft.has_empty_key()
        or selection.is_accounted_for(draft, drafts, conventions, entries, advice)
    }
}

spec fn crashes_no_program(source: [u8], entries: [Entry]) -> Bool {
  drafts = po.parse(source).drafts
  conventions = header.separate(drafts).0.conventions
  selection.crash_no_program(entries, drafts, conventions)
}

// The entries with macros come after the others, and each kind is sorted.
spec fn is_in_order(source: [u8], entries: [Entry]) -> Bool {
  any count in 0..=entries.size {
    is_table(source, entries[..count], false) and is_table(source, entries[count..], true)
  }
}

spec fn is_table(source: [u8], entries: [Entry], has_macros: Bool) -> Bool {
  drafts = po.parse(source).drafts
  conventions = header.separate(drafts).0.conventions
  selection.are_sorted(entries)
    and selection.are_of_one_kind(entries, has_macros, drafts, conventions)
}

// The catalog for a file in a charset such as GBK names UTF-8, and only ASCII is the same in both.
spec fn has_nothing_garbled(source: [u8], entries: [Entry]) -> Bool {
  not header.says_to_convert(po.parse(source).drafts) or every entry in entries { entry.is_ascii() }
}
