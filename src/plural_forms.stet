// Fills in the plural forms that an entry lacks. gettext would show the first in their place, which
// often says "one", so the last is repeated instead.

import ./entry { Entry }
import ./selection { Selection }

// No language has more forms than Arabic, and a typo in the header mustn't fill the caller's
// memory.
const max_count = 6

// Whether `entry` is what was written, with any missing forms up to `count`.
pub spec fn is_filled(entry: Entry, written: Entry, count: Int) -> Bool {
  forms = written.translations
  entry.context == written.context
    and entry.id == written.id
    and entry.plural_id == written.plural_id
    and entry.translations.size == forms.size + missing_from(written, count)
    and (every at, form in forms { entry.translations[at] == form })
    and every at in forms.size..entry.translations.size { entry.translations[at] == forms.last() }
}

pub spec fn are_filled(entries: [Entry], written: [Entry], count: Int) -> Bool {
  entries.size == written.size
    and every at, entry in entries { is_filled(entry, written[at], count) }
}

spec fn missing_from(entry: Entry, count: Int) -> Int {
  size = entry.translations.size
  if entry.plural_id is not none and 0 < size < count { count - size } else { 0 }
}

// How many forms the entries are filled up to, if the header asks for `count`.
pub spec fn usable_count(count: Int) -> Int {
  if count <= 6 { count } else { 6 }
}

// `count` is how many forms the header asks for.
pub fn fill(edit contents: Selection, count: Int) {
  claim are_filled(contents.plain, old contents.plain, usable_count(count))
  claim are_filled(contents.with_macros, old contents.with_macros, usable_count(count))

  fill_each(edit contents.plain, min(count, max_count))
  fill_each(edit contents.with_macros, min(count, max_count))
}

fn fill_each(edit entries: List<Entry>, count: Int) {
  claim are_filled(entries, old entries, count)

  for edit entry in entries {
    if form_to_repeat(entry, count) is some(form) { entry.translations.grow_to(count, copy form) }
  }
}

fn form_to_repeat(entry: Entry, count: Int) -> read List<u8>? {
  if entry.plural_id is none or entry.translations.size >= count { return none }
  entry.translations.last()
}

pub proof fn filling_adds_no_new_text(entries: [Entry], written: [Entry], count: Int) {
  require are_filled(entries, written, count)

  claim every at, entry in entries {
    if written[at].is_storable() { entry.is_storable() }
  }

  claim every at, entry in entries {
    if written[at].is_ascii() { entry.is_ascii() }
  }
}
