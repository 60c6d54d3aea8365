// MO's system-dependent strings, which gettext expands for its own machine as it loads a catalog.
//
// At revision 0.1, the header has five more words. They lead to a table of the names of parts, such
// as PRIu64, and to tables of originals and of translations, which have the offset of each string's
// descriptor. A descriptor is the offset of the string's fixed text, and then pairs of words. Each
// pair has how much of that text comes next, and the number of the part that follows it.

part of mo

// Where the header has those five words.
const name_count_at = 28
const names_at = 32
const system_count_at = 36
const system_originals_at = 40
const system_translations_at = 44

const system_header_size = 48
const pair_size = 8
const no_part = 0xffff_ffff  // This marks a descriptor's last pair.

// The table has only the plain keys, with room for gettext to add the others.
fn add_hash_table(edit file: List<u8>, hashes: [u32], system_count: Size) fails TooLarge {
  require file.size >= system_header_size

  size = hash_table.size_for(hashes.size + system_count) else fail TooLarge {}
  file.grow_to(file.size.round_up(4), 0)
  start = append_words(edit file, hash_table.build(hashes, size))
  file.store_le32(20, u32(size))
  file.store_le32(24, start)
}

// `templates` has all the originals, and then all the translations.
fn add_system_strings(edit file: List<u8>, templates: [Template]) fails TooLarge {
  require file.size >= system_header_size

  names = names_in(templates)
  name_table = append_names(edit file, names)
  var descriptors = List<u32>()
  for template in templates {
    descriptors.push(append_template(edit file, template, names))
  }

  tables = append_words(edit file, descriptors)
  count = u32(templates.size / 2)
  file.store_le32(4, 1)
  file.store_le32(name_count_at, u32(names.size))
  file.store_le32(names_at, name_table)
  file.store_le32(system_count_at, count)
  file.store_le32(system_originals_at, tables)
  file.store_le32(system_translations_at, tables + 4 * count)
}

fn names_in(templates: [Template]) -> List<List<u8>> {
  var names = List<List<u8>>()
  for template in templates {
    for piece in template.pieces { names.push_unique(piece.name) }
  }

  names
}

// Returns the offset of the names' table.
fn append_names(edit file: List<u8>, names: [List<u8>]) -> u32 fails TooLarge {
  var words = List<u32>()
  for name in names {
    start = append_block(edit file, name + [0])
    words.extend([u32(name.size + 1), start])
  }

  append_words(edit file, words)
}

// Returns the offset of the string's descriptor.
fn append_template(edit file: List<u8>, template: Template, names: [List<u8>]) -> u32
    fails TooLarge {
  text = template.pieces.flat_map(piece => piece.text) + template.tail + [0]
  var words: List<u32> = [append_block(edit file, text)]
  for piece in template.pieces {
    number = names.find(piece.name) else panic("each piece's name is listed")
    words.extend([u32(piece.text.size), u32(number)])
  }

  words.extend([u32(template.tail.size + 1), no_part])
  append_words(edit file, words)
}

fn append_words(edit file: List<u8>, words: [u32]) -> u32 fails TooLarge {
  start = file.size
  if start + 4 * words.size > max_file_size { fail TooLarge {} }
  for word in words { file.put_le32(word) }
  u32(start)
}

// Returns the block's offset. It's padded, since gettext reads words in place, and some machines
// need them to be aligned.
fn append_block(edit file: List<u8>, block: [u8]) -> u32 fails TooLarge {
  start = file.size
  end = start + block.size.round_up(4)
  if end > max_file_size { fail TooLarge {} }
  file.extend(block)
  file.grow_to(end, 0)
  u32(start)
}

spec fn padded(size: Int) -> Int { (size + 3) / 4 * 4 }

// How many bytes the strings take, with their names and tables.
spec fn system_size(templates: [Template]) -> Int {
  names_in(templates).sum(name => slot_size + padded(name.size + 1))
    + templates.sum(template => 4 + template_size(template))
}

spec fn template_size(template: Template) -> Int {
  text_size = template.pieces.sum(piece => piece.text.size) + template.tail.size + 1
  padded(text_size) + 4 + pair_size * (template.pieces.size + 1)
}

// Returns all the originals, and then all the translations, spelled as in a PO file. `room` is how
// much of the file the other strings have left.
fn decode_system_strings(file: [u8], room: Size) -> List<List<u8>> fails Unreadable {
  count = if word_at(file, 4) == 0 { 0 } else { word_at(file, system_count_at) }
  if count == 0 { return [] }

  parts = decode_parts(file)
  originals = word_at(file, system_originals_at)
  translations = word_at(file, system_translations_at)
  var strings = List<List<u8>>(), left = room
  for at in 0..2 * count {
    slot = if at < count { originals + 4 * at } else { translations + 4 * (at - count) }
    strings.push(system_string_at(file, word_at(file, slot), parts, edit left))
  }

  strings
}

// Returns how a PO file spells each part.
fn decode_parts(file: [u8]) -> List<List<u8>> fails Unreadable {
  var parts = List<List<u8>>()
  for at in 0..word_at(file, name_count_at) {
    // Unlike an ordinary string's, a name's size counts its zero byte.
    slot = word_at(file, names_at) + slot_size * at
    start = word_at(file, slot + 4)
    stored = file.slice(start, start + word_at(file, slot)) else fail :damaged
    if stored.last() != 0 { fail :damaged }
    parts.push(spelling_of(stored.cut(0).0) else fail :unsupported_part)
  }

  parts
}

fn spelling_of(name: [u8]) -> List<u8>? {
  if name == "I" { return name }
  if macros.named(name) is none { none } else { concat(["<", name, ">"]) }
}

fn system_string_at(file: [u8], descriptor: Size, parts: [List<u8>], edit room: Size) -> List<u8>
    fails Unreadable {
  var string = List<u8>(), start = word_at(file, descriptor), pair = descriptor + 4
  loop {
    size = word_at(file, pair)
    number = word_at(file, pair + 4)

    // Strings that share their text or their pairs could make a small file fill the caller's
    // memory.
    room = Size.of(room - size - pair_size) else fail :damaged
    string.extend(file.slice(start, start + size) else fail :damaged)
    if number == no_part { break }

    string.extend(parts.get(number) else fail :damaged)
    start += size
    pair += pair_size
  }

  if string.pop() != 0 { fail :damaged }
  string
}
