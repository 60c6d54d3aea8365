// Fills in the plural forms that an entry lacks. gettext would show the first in their place, which
// often says "one", so the last is repeated instead.

import ./entry { Entry }

// No language has more forms than Arabic, and a typo in the header mustn't fill the caller's
// memory.
const max_count = 6

// Whether `entry` is what was written, with its missing forms. `count` is the header's number.
pub spec fn is_filled(entry: Entry, written: Entry, count: Int?) -> Bool {
  forms = written.translations
  entry.context == written.context
    and entry.id == written.id
    and entry.plural_id == written.plural_id
    and entry.translations.size == forms.size + missing_from(written, count)
    and (every at, form in forms { entry.translations[at] == form })
    and every at in forms.size..entry.translations.size { entry.translations[at] == forms.last() }
}

pub spec fn are_filled(entries: [Entry], written: [Entry], count: Int?) -> Bool {
  entries.size == written.size
    and every at, entry in entries { is_filled(entry, written[at], count) }
}

spec fn missing_from(entry: Entry, count: Int?) -> Int {
  wanted = min(count else 0, 6)
  size = entry.translations.size
  if entry.plural_id is not none and 0 < size < wanted { wanted - size } else { 0 }
}

// `count` is how many forms the header asks for, if it says.
pub fn fill(edit entries: List<Entry>, count: Int?) {
  claim are_filled(entries, old entries, count)

  wanted = min(count else return, max_count)
  for edit entry in entries {
    if entry.plural_id is none or entry.translations.size >= wanted { continue }
    if entry.translations.last() is some(form) { entry.translations.grow_to(wanted, copy form) }
  }
}

pub proof fn filling_adds_no_new_text(entries: [Entry], written: [Entry], count: Int?) {
  require are_filled(entries, written, count)

  claim every at, entry in entries {
    if written[at].is_storable() { entry.is_storable() }
  }

  claim every at, entry in entries {
    if written[at].is_ascii() { entry.is_ascii() }
  }
}
