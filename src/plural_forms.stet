// Fills in the plural forms that an entry lacks. gettext would show the first in their place, which
// often says "one", so the last is repeated instead.

import ./entry { Entry }
import ./selection { Selection }

// No language has more forms than Arabic. A header that asks for more could make a small file fill
// the caller's memory, so it's only obeyed if the copies fit in `max_cost`.
const max_real_count = 6

// A copy costs its bytes, and `overhead` for itself and for each % that may begin a macro.
// Compiling takes about three times that much memory, so this keeps it under 1 GB.
const max_cost = 256 << 20
const overhead = 32

// Whether `entry` is what was written, with any missing forms up to `count`.
spec fn is_filled(entry: Entry, written: Entry, count: Int) -> Bool {
  forms = written.translations
  entry.context == written.context
    and entry.id == written.id
    and entry.plural_id == written.plural_id
    and entry.translations.size == forms.size + missing_from(written, count)
    and (every at, form in forms { entry.translations[at] == form })
    and every at in forms.size..entry.translations.size { entry.translations[at] == forms.last() }
}

pub spec fn are_filled(entries: [Entry], written: [Entry], count: Int) -> Bool {
  entries.size == written.size
    and every at, entry in entries { is_filled(entry, written[at], count) }
}

spec fn missing_from(entry: Entry, count: Int) -> Int {
  size = entry.translations.size
  if entry.plural_id is not none and 0 < size < count { count - size } else { 0 }
}

// How many forms the entries are filled up to, if the header asks for `count`.
pub spec fn usable_count(contents: Selection, count: Int) -> Int {
  cost = cost_of(contents.plain, count) + cost_of(contents.with_macros, count)
  if count <= 6 or cost <= 256 * 1024 * 1024 { count } else { 0 }
}

spec fn cost_of(entries: [Entry], count: Int) -> Int {
  entries.sum(entry => copies_cost(entry, count))
}

spec fn copies_cost(entry: Entry, count: Int) -> Int {
  claim result >= 0

  form = entry.translations.last() else return 0
  missing_from(entry, count) * (form.size + 32 + 32 * form.count(byte => byte == '%'))
}

// `count` is how many forms the header asks for.
pub fn fill(edit contents: Selection, count: Int) {
  spec usable = usable_count(old contents, count)

  claim are_filled(contents.plain, old contents.plain, usable)
  claim are_filled(contents.with_macros, old contents.with_macros, usable)

  if count > max_real_count and not has_room(contents, count) { return }

  fill_each(edit contents.plain, count)
  fill_each(edit contents.with_macros, count)
}

fn has_room(contents: Selection, count: Int) -> Bool {
  room_after(contents.plain, count, max_cost) is some(room)
    and room_after(contents.with_macros, count, room) is not none
}

// Returns none if the entries' copies cost more than `room`.
fn room_after(entries: [Entry], count: Int, room: Size) -> Size? {
  claim if result is some(rest) {
    rest == room - cost_of(entries, count)
  } else {
    cost_of(entries, count) > room
  }

  var left = room
  for at, entry in entries {
    invariant left == room - cost_of(entries[..at], count)

    form = form_to_repeat(entry, count) else continue
    copies = count - entry.translations.size
    cost = try copies.checked_mul(form.size + overhead * (1 + form.count(byte => byte == '%')))
    left = try Size.of(left - cost)
  }

  left
}

fn fill_each(edit entries: List<Entry>, count: Int) {
  claim are_filled(entries, old entries, count)

  for edit entry in entries {
    if form_to_repeat(entry, count) is some(form) { entry.translations.grow_to(count, copy form) }
  }
}

fn form_to_repeat(entry: Entry, count: Int) -> read List<u8>? {
  if entry.plural_id is none or entry.translations.size >= count { return none }
  entry.translations.last()
}

pub proof fn filling_adds_no_new_text(entries: [Entry], written: [Entry], count: Int) {
  require are_filled(entries, written, count)

  claim every at, entry in entries {
    if written[at].is_storable() { entry.is_storable() }
  }

  claim every at, entry in entries {
    if written[at].is_ascii() { entry.is_ascii() }
  }
}
