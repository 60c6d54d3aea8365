// The layout that's written at revision 0.1, and why later writes leave each part of it alone.

part of mo

// Whether only the header has changed, apart from what was added at the end.
spec fn keeps_body(before: [u8], after: [u8]) -> Bool {
  before.size <= after.size
    and every at in system_header_size..before.size { after[at] == before[at] }
}

spec fn has_word(file: [u8], at: Int, value: Int) -> Bool {
  file.le32(at) is some(word) and word == value
}

spec fn has_words(file: [u8], start: Int, words: [u32]) -> Bool {
  every at, word in words { file.le32(start + 4 * at) == word }
}

spec fn has_block(file: [u8], start: Int, block: [u8]) -> Bool {
  start >= system_header_size and appears_at(file, block, start)
}

spec fn words_at(file: [u8], start: Int, count: Int) -> [u32] {
  range_list(0, count).map(at => file.le32(start + 4 * at) else 0)
}

spec fn has_hash_table(file: [u8], hashes: [u32], system_count: Int) -> Bool {
  file.le32(hash_size_at) is some(size)
    and file.le32(hash_table_at) is some(start)
    and system_header_size <= start <= file.size - 4 * size
    and hash_table.suits(size, hashes.size + system_count)
    and hash_table.has_just(words_at(file, start, size), hashes)
}

spec fn holds_system(file: [u8], templates: [Template], names: [List<u8>]) -> Bool {
  file.le32(revision_at) == 1
    and lists_names(file, names)
    and file.le32(system_count_at) is some(count)
    and templates.size == 2 * count
    and file.le32(system_originals_at) is some(tables)
    and has_word(file, system_translations_at, tables + 4 * count)
    and every at, template in templates {
      file.le32(tables + 4 * at) is some(descriptor)
        and has_template(file, descriptor, template, names)
    }
}

spec fn lists_names(file: [u8], names: [List<u8>]) -> Bool {
  has_word(file, name_count_at, names.size)
    and file.le32(names_at) is some(start)
    and has_names(file, start, names)
    and every name in names { macros.is_name(name) }
}

spec fn has_names(file: [u8], start: Int, names: [List<u8>]) -> Bool {
  start >= system_header_size and every at, name in names {
    has_word(file, start + slot_size * at, name.size + 1)
      and file.le32(start + slot_size * at + 4) is some(offset)
      and has_block(file, offset, name + [0])
  }
}

spec fn has_template(file: [u8], descriptor: Int, template: Template, names: [List<u8>]) -> Bool {
  opaque

  last = descriptor + 4 + pair_size * template.pieces.size
  descriptor >= system_header_size
    and file.le32(descriptor) is some(start)
    and has_block(file, start, fixed_text(template))
    and has_word(file, last, template.tail.size + 1)
    and has_word(file, last + 4, no_part)
    and every at, piece in template.pieces {
      has_word(file, descriptor + 4 + pair_size * at, piece.text.size)
        and file.le32(descriptor + 8 + pair_size * at) is some(number)
        and number != no_part
        and names.get(number) == piece.name
    }
}

spec fn text_of(pieces: [Piece]) -> [u8] { pieces.flat_map(piece => piece.text) }

spec fn fixed_text(template: Template) -> [u8] { text_of(template.pieces) + template.tail + [0] }

// How much of a reader's room a string takes.
spec fn stored_size(template: Template) -> Int {
  fixed_text(template).size + pair_size * (template.pieces.size + 1)
}

spec fn are_spellings(parts: [List<u8>], names: [List<u8>]) -> Bool {
  parts.size == names.size and every at, name in names { parts[at] == macros.bracketed(name) }
}

spec fn can_read(
  file: [u8],
  descriptor: Int,
  parts: [List<u8>],
  room: Int,
  template: Template,
) -> Bool {
  opaque

  file.le32(magic_at) == magic and stored_size(template) <= room and any names: List<List<u8>> {
    are_spellings(parts, names) and has_template(file, descriptor, template, names)
  }
}

// What a reader finds at `pair` and `start`, when it has done this many pieces.
spec fn has_next(
  file: [u8],
  pair: Int,
  start: Int,
  parts: [List<u8>],
  room: Int,
  template: Template,
  done: Int,
) -> Bool {
  text = if template.pieces.get(done) is some(piece) { piece.text } else { template.tail + [0] }
  file.le32(magic_at) == magic
    and has_word(file, pair, text.size)
    and file.slice(start, start + text.size) == text
    and text.size + pair_size <= room
    and file.le32(pair + 4) is some(number)
    and if template.pieces.get(done) is some(piece) {
      number != no_part and parts.get(number) == macros.bracketed(piece.name)
    } else {
      number == no_part
    }
}

proof fn next_pair_is_there(
  file: [u8],
  descriptor: Int,
  parts: [List<u8>],
  room: Int,
  template: Template,
  done: Int,
) {
  require can_read(file, descriptor, parts, room, template), 0 <= done <= template.pieces.size

  spec read_size = text_of(template.pieces[..done]).size

  claim file.le32(descriptor) is some(first)
    and has_next(
      file,
      descriptor + 4 + pair_size * done,
      first + read_size,
      parts,
      room - read_size - pair_size * done,
      template,
      done,
    )
}

proof fn piece_is_in_text(template: Template, at: Int) {
  require 0 <= at < template.pieces.size

  claim appears_at(
    fixed_text(template),
    template.pieces[at].text,
    text_of(template.pieces[..at]).size,
  )
}

proof fn words_stay(before: [u8], after: [u8]) {
  require keeps_body(before, after)

  claim every at in system_header_size..before.size - 3 { after.le32(at) == before.le32(at) }
}

proof fn template_stays(
  before: [u8],
  after: [u8],
  descriptor: Int,
  template: Template,
  names: [List<u8>],
) {
  require keeps_body(before, after), has_template(before, descriptor, template, names)

  claim has_template(after, descriptor, template, names)
}

proof fn names_stay(before: [u8], after: [u8], start: Int, names: [List<u8>]) {
  require keeps_body(before, after), has_names(before, start, names)

  claim has_names(after, start, names)
}

proof fn strings_stay(before: [u8], after: [u8], strings: [List<u8>]) {
  require keeps_body(before, after), holds(before, strings, system_header_size)
  require before[..revision_at] == after[..revision_at],
    before[count_at..hash_size_at] == after[count_at..hash_size_at]

  claim holds(after, strings, system_header_size)
}

proof fn hash_table_stays(before: [u8], after: [u8], hashes: [u32], system_count: Int) {
  require keeps_body(before, after), has_hash_table(before, hashes, system_count)
  require before[count_at..header_size] == after[count_at..header_size]

  claim has_hash_table(after, hashes, system_count)

  words_stay(before, after)
}
