// Compiles a translator's PO file into a binary catalog, and reads binary catalogs back.

must not panic

import ./src/advice { Advice, left_out }
import ./src/entry { Entry }
import ./src/header { Header }
import ./src/mo
import ./src/plural_forms
import ./src/po { Draft }
import ./src/selection { Selection }

pub data Compiled {
  // The contents of a .mo file.
  binary: List<u8>,
  // In order of line.
  advice: List<Advice>,
}

// Compiles the contents of a PO file. A faulty entry is left out with advice, and doesn't fail the
// call. The catalog always has a header.
export fn compile(source: [u8]) -> Compiled fails mo.TooLarge {
  spec tables = tables_for(source)
  spec kept = as_written(source).selection.entries()

  claim terminates
  claim fails == mo.is_too_large(tables.plain, tables.with_macros)

  // The right entries are kept, in the right order, and the others get advice.
  claim if succeeds { is_faithful(source, kept, result.advice) }
  claim if succeeds { is_in_order(source, kept) }

  // The catalog reads back as a header and then those entries, with none garbled or unsafe.
  claim if succeeds { is_sound_header(source, read_entries(result.binary)[0]) }
  claim if succeeds { is_filled_in(source, read_entries(result.binary)[1..]) }
  claim if succeeds {
    has_nothing_garbled(source, read_entries(result.binary)[1..])
  }

  claim if succeeds { crashes_no_program(source, read_entries(result.binary)[1..]) }

  claim if succeeds {
    mo.can_be_searched(result.binary, tables.plain, tables.with_macros.size)
  }

  Tables { plain, with_macros, advice } = tables_for(source)
  binary = mo.encode(plain, with_macros)
  spec entries = plain + with_macros
  proof mo.reads_back(plain, with_macros)
  prove every at in 0..entries.size { mo.decode(binary)[at] == entries[at] }
  Compiled { binary, advice }
}

// Returns the entries of a binary catalog, in the order that it has them. The system-dependent ones
// come last, with their macros spelled as in a PO file.
export fn read_entries(binary: [u8]) -> List<Entry> fails mo.Unreadable {
  claim terminates

  mo.decode(binary)
}

// Returns a sentence that says why a binary catalog couldn't be read.
export fn explain(reason: mo.Unreadable) -> Text { reason.text() }

// What's written to a catalog, whose header is the first of its plain entries.
data Tables { plain: List<Entry>, with_macros: List<Entry>, advice: List<Advice> }

fn tables_for(source: [u8]) -> Tables {
  spec entries = result.plain + result.with_macros

  claim result.advice == as_written(source).selection.advice
  claim result.plain.size > 0 and is_sound_header(source, entries[0])
  claim is_filled_in(source, entries[1..])
  claim has_nothing_garbled(source, entries[1..]) and crashes_no_program(source, entries[1..])
  claim every entry in entries { entry.is_storable() }

  Written { head, selection: written } = as_written(source)
  count = head.conventions.plural_count
  spec before = written.entries()
  var filled = written
  plural_forms.fill(edit filled.plain, count)
  plural_forms.fill(edit filled.with_macros, count)
  spec after = filled.entries()
  proof plural_forms.filling_adds_no_new_text(after, before, count)
  proof selection.eligible_entries_crash_no_program(
    after,
    before,
    count,
    drafts_of(source),
    head.conventions,
  )

  Selection { plain, with_macros, advice } = take filled
  tables = Tables { plain: [head.entry()] + plain, with_macros, advice }
  prove (tables.plain + tables.with_macros)[1..] == after
  tables
}

// A file's header, and what's kept of its other entries before any form is filled in. The selection
// has the advice on the whole file.
data Written { head: Header, selection: Selection }

fn as_written(source: [u8]) -> Written {
  spec entries = result.selection.entries()

  claim result.head == header_of(source) and is_sound_header(source, result.head.entry())
  claim is_faithful(source, entries, result.selection.advice) and is_in_order(source, entries)
  claim has_nothing_garbled(source, entries)
  claim result.head.entry().is_storable() and every entry in entries { entry.is_storable() }

  po.Document { drafts, stray_lines } = po.parse(source)
  spec all = drafts
  (head, others) = header.separate(drafts)
  selected = selection.select(others, head.conventions)
  spec kept = selected.entries()
  spec are_all_accounted_for = every draft in others {
    selection.is_accounted_for(draft, all, head.conventions, kept, selected.advice)
  }

  prove every at, draft in all {
    if others == all.without(at) and (draft.has_empty_key() or draft.fault is not none) {
      selected.is_from(all, head.conventions) and are_all_accounted_for
    }
  } by {
    selection.bad_draft_costs_nothing(selected, all, at, head.conventions)
  }

  prove selected.is_from(all, head.conventions) and are_all_accounted_for

  // A stray line inside an entry is also that entry's fault, and is only reported once.
  var advice = stray_lines.map(line => left_out(line, :syntax(:stray_line)))
  advice.extend(head.advice)
  advice.extend(selected.advice)
  advice.sort_by_int(item => item.line)
  advice.dedup()
  prove every item in head.advice { advice.has(item) }
  prove every draft in others {
    selection.is_accounted_for(draft, all, head.conventions, kept, advice)
  } by {
    selection.stays_accounted_for(draft, all, head.conventions, kept, selected.advice, kept, advice)
  }

  prove every draft in all {
    draft.has_empty_key() or selection.is_accounted_for(draft, all, head.conventions, kept, advice)
  }

  spec count = selected.plain.size
  prove kept[..count] == selected.plain and kept[count..] == selected.with_macros
  prove is_table(source, kept[..count], false) and is_table(source, kept[count..], true)
  prove is_in_order(source, kept)
  Written { head, selection: Selection { ..selected, advice } }
}

spec fn drafts_of(source: [u8]) -> [Draft] { po.parse(source).drafts }

spec fn header_of(source: [u8]) -> Header { header.separate(po.parse(source).drafts).0 }

// What holds of a catalog's first entry.
spec fn is_sound_header(source: [u8], entry: Entry) -> Bool {
  head = header_of(source)
  head.is_sound()
    and entry.context is none
    and entry.id.size == 0
    and entry.plural_id is none
    and entry.translations == [head.text]
}

// The rest of these are about the entries that follow the header.

// They're the ones that were kept, in their order, and only their missing forms are added.
spec fn is_filled_in(source: [u8], entries: [Entry]) -> Bool {
  kept = as_written(source).selection.entries()
  plural_forms.are_filled(entries, kept, header_of(source).conventions.plural_count)
}

// Each message has its first eligible entry and no other, and the advice accounts for the rest.
spec fn is_faithful(source: [u8], entries: [Entry], advice: [Advice]) -> Bool {
  (drafts, conventions) = (drafts_of(source), header_of(source).conventions)
  (every entry in entries {
    selection.is_from_an_eligible_draft(entry, drafts, conventions)
  })
    and selection.has_each_first_eligible(entries, drafts, conventions)
    and entries.all_distinct(entry => entry.key())
    and (every at in 1..advice.size { advice[at - 1].line <= advice[at].line })
    and every draft in drafts {
      draft.has_empty_key()
        or selection.is_accounted_for(draft, drafts, conventions, entries, advice)
    }
}

spec fn crashes_no_program(source: [u8], entries: [Entry]) -> Bool {
  selection.crash_no_program(entries, drafts_of(source), header_of(source).conventions)
}

// The entries with macros come after the others, and each kind is sorted.
spec fn is_in_order(source: [u8], entries: [Entry]) -> Bool {
  any count in 0..=entries.size {
    is_table(source, entries[..count], false) and is_table(source, entries[count..], true)
  }
}

spec fn is_table(source: [u8], entries: [Entry], has_macros: Bool) -> Bool {
  conventions = header_of(source).conventions
  selection.are_sorted(entries)
    and selection.are_of_one_kind(entries, has_macros, drafts_of(source), conventions)
}

// The catalog for a file in a charset such as GBK names UTF-8, and only ASCII is the same in both.
spec fn has_nothing_garbled(source: [u8], entries: [Entry]) -> Bool {
  not header.says_to_convert(drafts_of(source)) or every entry in entries { entry.is_ascii() }
}
