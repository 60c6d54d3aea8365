// Fills in the plural forms that an entry lacks. gettext would show the first in their place, which
// often says "one", so the last is repeated instead.

import ./entry { Entry }
import ./selection { Selection }

// No language has more forms than Arabic. A header that asks for more could make a small file fill
// the caller's memory, so it's only obeyed if the copies fit in `max_cost`.
const max_real_count = 6

// A copy costs its bytes, and `overhead` for itself and for each % that may begin a macro.
// Compiling takes about three times that much memory, so this keeps it under 1 GB.
const max_cost = 256 << 20
const overhead = 32

// `count` is how many forms the header asks for.
pub fn fill(edit contents: Selection, count: Int) {
  if count > max_real_count and not has_room(contents, count) { return }

  fill_each(edit contents.plain, count)
  fill_each(edit contents.with_macros, count)
}

fn has_room(contents: Selection, count: Int) -> Bool {
  room_after(contents.plain, count, max_cost) is some(room)
    and room_after(contents.with_macros, count, room) is not none
}

// Returns none if the entries' copies cost more than `room`.
fn room_after(entries: [Entry], count: Int, room: Size) -> Size? {
  var left = room
  for entry in entries {
    form = form_to_repeat(entry, count) else continue
    copies = count - entry.translations.size
    cost = try copies.checked_mul(form.size + overhead * (1 + form.count(byte => byte == '%')))
    left = try Size.of(left - cost)
  }

  left
}

fn fill_each(edit entries: List<Entry>, count: Int) {
  for edit entry in entries {
    if form_to_repeat(entry, count) is some(form) { entry.translations.grow_to(count, copy form) }
  }
}

fn form_to_repeat(entry: Entry, count: Int) -> read List<u8>? {
  if entry.plural_id is none or entry.translations.size >= count { return none }
  entry.translations.last()
}
