// MO's system-dependent strings, which gettext expands for its own machine as it loads a catalog.
//
// At revision 0.1, the header has five more words. They lead to a table of the names of parts, such
// as PRIu64, and to tables of originals and of translations, which have the offset of each string's
// descriptor. A descriptor is the offset of the string's fixed text, and then pairs of words. Each
// pair has how much of that text comes next, and the number of the part that follows it.

part of mo

// Where the header has those five words.
const name_count_at = 28
const names_at = 32
const system_count_at = 36
const system_originals_at = 40
const system_translations_at = 44

const system_header_size = 48
const pair_size = 8
const no_part = 0xffff_ffff  // This marks a descriptor's last pair.

// The table has only the plain keys, with room for gettext to add the others.
fn add_hash_table(edit file: List<u8>, hashes: [u32], system_count: Size) fails TooLarge {
  require file.size >= system_header_size, system_count <= 1 << 48

  claim if succeeds {
    (old file)[..hash_size_at] == file[..hash_size_at] and keeps_body(old file, file)
  }

  claim if succeeds { has_hash_table(file, hashes, system_count) }
  claim if hash_table.size_for(hashes.size + system_count) is some(count) {
    end = padded(old file.size) + 4 * count
    fails == (end > max_file_size) and (fails or file.size == end)
  } else {
    fails
  }

  size = hash_table.size_for(hashes.size + system_count) else fail TooLarge {}
  file.grow_to(file.size.round_up(4), 0)
  slots = hash_table.build(hashes, size)
  start = append_words(edit file, slots)
  file.store_le32(hash_size_at, u32(size))
  file.store_le32(hash_table_at, start)
  prove has_words(file, start, slots)
  prove words_at(file, start, size) == slots
}

// `templates` has all the originals, and then all the translations.
fn add_system_strings(edit file: List<u8>, templates: [Template]) fails TooLarge {
  require file.size >= system_header_size

  proved require templates.size % 2 == 0, every template in templates { template.has_known_names() }

  claim fails == (old file.size + system_size(templates) > max_file_size)
  claim if succeeds {
    (old file)[..revision_at] == file[..revision_at]
      and (old file)[count_at..header_size] == file[count_at..header_size]
      and keeps_body(old file, file)
  }

  claim if succeeds { holds_system(file, templates, names_in(templates)) }
  claim if succeeds { old file.size + templates.sum(stored_size) <= file.size }

  names = names_in(templates)
  name_table = append_names(edit file, names)
  var descriptors = List<u32>()
  spec with_names = file
  for at, template in templates {
    invariant with_names.is_prefix_of(file) and file.size <= max_file_size
    invariant file.size == with_names.size + templates[..at].sum(template_size)
    invariant file.size >= with_names.size + templates[..at].sum(stored_size)
    invariant descriptors.size == at and every done in 0..at {
      has_template(file, descriptors[done], templates[done], names)
    }

    spec before = file
    descriptors.push(append_template(edit file, template, names))
    prove every done in 0..at {
      has_template(file, descriptors[done], templates[done], names)
    } by {
      template_stays(before, file, descriptors[done], templates[done], names)
    }
  }

  spec with_strings = file
  tables = append_words(edit file, descriptors)
  count = u32(templates.size / 2)
  file.store_le32(revision_at, 1)
  file.store_le32(name_count_at, u32(names.size))
  file.store_le32(names_at, name_table)
  file.store_le32(system_count_at, count)
  file.store_le32(system_originals_at, tables)
  file.store_le32(system_translations_at, tables + 4 * count)
  prove has_words(file, tables, descriptors)
  prove keeps_body(with_strings, file)
  proof names_stay(with_names, file, name_table, names)
  prove every at, template in templates { has_template(file, descriptors[at], template, names) }
}

fn names_in(templates: [Template]) -> List<List<u8>> {
  claim every template in templates {
    every piece in template.pieces { result.has(piece.name) }
  }

  claim if every template in templates { template.has_known_names() } {
    every name in result { macros.is_name(name) }
  }

  var names = List<List<u8>>()
  for template in templates {
    for piece in template.pieces { names.push_unique(piece.name) }
  }

  names
}

// Returns the offset of the names' table.
fn append_names(edit file: List<u8>, names: [List<u8>]) -> u32 fails TooLarge {
  proved require system_header_size <= file.size

  spec end = old file.size + names.sum(name => padded(name.size + 1)) + slot_size * names.size

  claim fails == (end > max_file_size)
  claim if succeeds {
    file.size == end and (old file).is_prefix_of(file) and has_names(file, result, names)
  }

  var words = List<u32>()
  for at, name in names {
    invariant (old file).is_prefix_of(file)
      and file.size == old file.size + names[..at].sum(done => padded(done.size + 1))
    invariant words.size == 2 * at and every done in 0..at {
      words[2 * done] == names[done].size + 1
        and has_block(file, words[2 * done + 1], names[done] + [0])
    }

    start = append_block(edit file, name + [0])
    words.extend([u32(name.size + 1), start])
  }

  append_words(edit file, words)
}

// Returns the offset of the string's descriptor.
fn append_template(edit file: List<u8>, template: Template, names: [List<u8>]) -> u32
    fails TooLarge {
  proved require system_header_size <= file.size, names.size < no_part
  proved require every piece in template.pieces { names.has(piece.name) }

  spec end = old file.size + template_size(template)

  claim fails == (end > max_file_size)
  claim if succeeds {
    file.size == end
      and (old file).is_prefix_of(file)
      and has_template(file, result, template, names)
  }

  text = template.pieces.flat_map(piece => piece.text) + template.tail + [0]
  prove text == fixed_text(template)
  start = append_block(edit file, text)
  var words: List<u32> = [start]
  for at, piece in template.pieces {
    invariant words.size == 1 + 2 * at and words[0] == start and every done in 0..at {
      words[1 + 2 * done] == template.pieces[done].text.size
        and names.get(words[2 + 2 * done]) == template.pieces[done].name
    }

    proof piece_is_in_text(template, at)
    number = names.find(piece.name) else panic("each piece's name is listed")
    words.extend([u32(piece.text.size), u32(number)])
  }

  words.extend([u32(template.tail.size + 1), no_part])
  append_words(edit file, words)
}

fn append_words(edit file: List<u8>, words: [u32]) -> u32 fails TooLarge {
  spec end = old file.size + 4 * words.size

  claim fails == (end > max_file_size)
  claim if succeeds {
    file.size == end
      and (old file).is_prefix_of(file)
      and result == old file.size
      and has_words(file, result, words)
  }

  start = file.size
  if start + 4 * words.size > max_file_size { fail TooLarge {} }
  for word in words { file.put_le32(word) }

  u32(start)
}

// Returns the block's offset. It's padded, since gettext reads words in place, and some machines
// need them to be aligned.
fn append_block(edit file: List<u8>, block: [u8]) -> u32 fails TooLarge {
  claim fails == (old file.size + padded(block.size) > max_file_size)
  claim if succeeds {
    file.size == old file.size + padded(block.size)
      and (old file).is_prefix_of(file)
      and result == old file.size
      and appears_at(file, block, result)
  }

  start = file.size
  end = start + block.size.round_up(4)
  if end > max_file_size { fail TooLarge {} }
  file.extend(block)
  file.grow_to(end, 0)
  u32(start)
}

spec fn padded(size: Int) -> Int { (size + 3) / 4 * 4 }

// How many bytes the strings take, with their names and tables.
spec fn system_size(templates: [Template]) -> Int {
  names = names_in(templates)
  names.sum(name => padded(name.size + 1))
    + slot_size * names.size
    + templates.sum(template_size)
    + 4 * templates.size
}

spec fn template_size(template: Template) -> Int {
  padded(fixed_text(template).size) + 4 + pair_size * (template.pieces.size + 1)
}

// Returns all the originals, and then all the translations, spelled as in a PO file. `room` is how
// much of the file the other strings have left.
fn decode_system_strings(file: [u8], room: Size) -> List<List<u8>> fails Unreadable {
  claim if file.le32(magic_at) == magic and file.le32(revision_at) == 0 {
    succeeds and result.size == 0
  }

  claim every templates: List<Template> {
    every names: List<List<u8>> {
      if file.le32(magic_at) == magic
          and holds_system(file, templates, names)
          and templates.sum(stored_size) <= room {
        succeeds
          and result.size == templates.size
          and every at, template in templates { result[at] == template.spelling() }
      }
    }
  }

  count = if word_at(file, revision_at) == 0 { 0 } else { word_at(file, system_count_at) }
  if count == 0 { return [] }

  parts = decode_parts(file)
  originals = word_at(file, system_originals_at)
  translations = word_at(file, system_translations_at)
  var strings = List<List<u8>>(), left = room
  for at in 0..2 * count {
    invariant strings.size == at
    invariant every templates: List<Template> {
      every names: List<List<u8>> {
        if file.le32(magic_at) == magic
            and holds_system(file, templates, names)
            and templates.sum(stored_size) <= room {
          left == room - templates[..at].sum(stored_size)
            and every done in 0..at { strings[done] == templates[done].spelling() }
        }
      }
    }

    slot = if at < count { originals + 4 * at } else { translations + 4 * (at - count) }
    strings.push(system_string_at(file, word_at(file, slot), parts, edit left))
  }

  strings
}

// Returns how a PO file spells each part.
fn decode_parts(file: [u8]) -> List<List<u8>> fails Unreadable {
  claim every names: List<List<u8>> {
    if file.le32(magic_at) == magic and lists_names(file, names) {
      succeeds and are_spellings(result, names)
    }
  }

  var parts = List<List<u8>>(), are_known = true
  for at in 0..word_at(file, name_count_at) {
    invariant every names: List<List<u8>> {
      if file.le32(magic_at) == magic and lists_names(file, names) {
        are_known and are_spellings(parts, names[..at])
      }
    }

    // Unlike an ordinary string's, a name's size counts its zero byte.
    slot = word_at(file, names_at) + slot_size * at
    start = word_at(file, slot + 4)
    stored = file.slice(start, start + word_at(file, slot)) else fail :damaged
    if stored.last() != 0 { fail :damaged }
    if are_known and spelling_of(stored.cut(0).0) is some(spelling) {
      parts.push(spelling)
    } else {
      are_known = false
    }
  }

  // This comes last, since a damaged table can seem to have other names.
  if not are_known { fail :unsupported_part }
  parts
}

fn spelling_of(name: [u8]) -> List<u8>? {
  claim if macros.is_name(name) { result == macros.bracketed(name) }

  if name == "I" { return name }
  if macros.named(name) is none { none } else { concat(["<", name, ">"]) }
}

fn system_string_at(file: [u8], descriptor: Size, parts: [List<u8>], edit room: Size) -> List<u8>
    fails Unreadable {
  claim every template: Template {
    if can_read(file, descriptor, parts, old room, template) {
      succeeds and result == template.spelling() and room == old room - stored_size(template)
    }
  }

  var string = List<u8>(), start = word_at(file, descriptor), pair = descriptor + 4
  spec first = start
  spec var done = 0
  loop {
    invariant done >= 0 and pair == descriptor + 4 + pair_size * done and start >= first
    invariant room == old room - (start - first) - pair_size * done
    invariant every template: Template {
      if can_read(file, descriptor, parts, old room, template) {
        done <= template.pieces.size
          and start == first + text_of(template.pieces[..done]).size
          and string == macros.spelling(template.pieces[..done])
      }
    }

    decreases room

    prove every template: Template {
      if can_read(file, descriptor, parts, old room, template) {
        has_next(file, pair, start, parts, room, template, done)
      }
    } by {
      next_pair_is_there(file, descriptor, parts, old room, template, done)
    }

    size = word_at(file, pair)
    number = word_at(file, pair + 4)

    // Strings that share their text or their pairs could make a small file fill the caller's
    // memory.
    room = Size.of(room - size - pair_size) else fail :damaged
    string.extend(file.slice(start, start + size) else fail :damaged)
    if number == no_part { break }

    string.extend(parts.get(number) else fail :damaged)
    start += size
    pair += pair_size
    spec done += 1
  }

  if string.pop() != 0 { fail :damaged }
  string
}
