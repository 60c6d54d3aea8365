// Fills in the plural forms that an entry lacks. gettext would show the first in their place, which
// often says "one", so the last is repeated instead.

import ./entry { Entry }
import ./selection { Selection }

// `count` is how many forms the language has.
pub fn fill(edit contents: Selection, count: Int) {
  fill_each(edit contents.plain, count)
  fill_each(edit contents.with_macros, count)
}

fn fill_each(edit entries: List<Entry>, count: Int) {
  for edit entry in entries {
    if form_to_repeat(entry, count) is some(form) { entry.translations.grow_to(count, copy form) }
  }
}

fn form_to_repeat(entry: Entry, count: Int) -> read List<u8>? {
  if entry.plural_id is none or entry.translations.size >= count { return none }
  entry.translations.last()
}
