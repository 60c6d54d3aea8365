// MO's system-dependent strings, which gettext expands for its own machine as it loads a catalog.
//
// At revision 0.1, the header has five more words. They lead to a table of the names of parts, such
// as PRIu64, and to tables of originals and of translations, which have the offset of each string's
// descriptor. A descriptor is the offset of the string's fixed text, and then pairs of words. Each
// pair has how much of that text comes next, and the number of the part that follows it.

part of mo

// Where the header has those five words.
const name_count_at = 28
const names_at = 32
const system_count_at = 36
const system_originals_at = 40
const system_translations_at = 44

const pair_size = 8
const no_part = 0xffff_ffff  // This marks a descriptor's last pair.

// Returns all the originals, and then all the translations, spelled as in a PO file. `room` is how
// much of the file the other strings have left.
fn decode_system_strings(file: [u8], room: Size) -> List<List<u8>> fails Unreadable {
  count = if word_at(file, 4) == 0 { 0 } else { word_at(file, system_count_at) }
  if count == 0 { return [] }

  parts = decode_parts(file)
  originals = word_at(file, system_originals_at)
  translations = word_at(file, system_translations_at)
  var strings = List<List<u8>>(), left = room
  for at in 0..2 * count {
    slot = if at < count { originals + 4 * at } else { translations + 4 * (at - count) }
    strings.push(system_string_at(file, word_at(file, slot), parts, edit left))
  }

  strings
}

// Returns how a PO file spells each part.
fn decode_parts(file: [u8]) -> List<List<u8>> fails Unreadable {
  var parts = List<List<u8>>()
  for at in 0..word_at(file, name_count_at) {
    // Unlike an ordinary string's, a name's size counts its zero byte.
    slot = word_at(file, names_at) + slot_size * at
    start = word_at(file, slot + 4)
    stored = file.slice(start, start + word_at(file, slot)) else fail :damaged
    if stored.last() != 0 { fail :damaged }
    parts.push(spelling_of(stored.cut(0).0) else fail :unsupported_part)
  }

  parts
}

fn spelling_of(name: [u8]) -> List<u8>? {
  if name == "I" { return name }
  if macros.named(name) is none { none } else { concat(["<", name, ">"]) }
}

fn system_string_at(file: [u8], descriptor: Size, parts: [List<u8>], edit room: Size) -> List<u8>
    fails Unreadable {
  var string = List<u8>(), start = word_at(file, descriptor), pair = descriptor + 4
  loop {
    size = word_at(file, pair)
    number = word_at(file, pair + 4)

    // Strings that share their text or their pairs could make a small file fill the caller's
    // memory.
    room = Size.of(room - size - pair_size) else fail :damaged
    string.extend(file.slice(start, start + size) else fail :damaged)
    if number == no_part { break }

    string.extend(parts.get(number) else fail :damaged)
    start += size
    pair += pair_size
  }

  if string.pop() != 0 { fail :damaged }
  string
}
