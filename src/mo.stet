// Writes and reads GNU gettext's MO format.
//
// A file has seven 32-bit words, a table of originals, a table of translations, and then the
// strings. Each table has a size and an offset for every string, and a zero byte follows each
// string. gettext finds a key by binary search, so a hash table is only written with
// system-dependent strings, which need one.

part mo_system, mo_lemmas

import ./entry { Entry, context_end }
import ./format
import ./hash_table
import ./macros { Piece, Template }

// Where the header has those seven words.
const magic_at = 0
pub const revision_at = 4
pub const count_at = 8
const originals_at = 12
const translations_at = 16
const hash_size_at = 20
const hash_table_at = 24

const magic: u32 = 0x950412de
const header_size = 28
const slot_size = 8
const max_file_size = 0xffff_ffff  // Offsets have 32 bits.

// The catalog would be over 4 GiB, which the format can't address.
pub data TooLarge {}

// Why a binary catalog can't be read.
pub type Unreadable = not_a_catalog | unsupported_revision | damaged | unsupported_part

Unreadable is Shown {
  fn text(self) -> Text {
    match self {
      :not_a_catalog => "this isn't a binary catalog"
      :unsupported_revision => "this catalog's revision isn't 0.0, 0.1 or 1.1"
      :damaged => "this catalog is cut short or damaged"
      :unsupported_part =>
        "this catalog has a system-dependent part that isn't a known integer macro or the flag I"
    }
  }
}

// Returns a little-endian catalog of the entries, in the order given. gettext needs the plain ones
// to be sorted by key. The others go in as system-dependent strings, and have to be valid formats.
pub fn encode(plain: [Entry], with_macros: [Entry] = []) -> List<u8> fails TooLarge {
  claim fails == is_too_large(plain, with_macros)
  claim if succeeds {
    has_layout(result, strings_of(plain), templates_of(with_macros))
  }

  claim if succeeds { can_be_searched(result, plain, with_macros.size) }

  if with_macros.is_empty() { return encode_strings(strings_of(plain), header_size) }

  var file = encode_strings(strings_of(plain), system_header_size)
  spec with_strings = file
  add_hash_table(edit file, hashes_of(plain), with_macros.size)
  spec with_table = file
  add_system_strings(edit file, templates_of(with_macros))
  proof strings_stay(with_strings, file, strings_of(plain))
  proof hash_table_stays(with_table, file, hashes_of(plain), with_macros.size)
  file
}

pub spec fn is_too_large(plain: [Entry], with_macros: [Entry]) -> Bool {
  plain_size = strings_of(plain).sum(string => slot_size + string.size + 1)
  if with_macros.size == 0 { return header_size + plain_size >= 1 << 32 }

  slot_count = hash_table.size_for(plain.size + with_macros.size) else return true
  templates = templates_of(with_macros)
  padded(system_header_size + plain_size) + 4 * slot_count + system_size(templates) >= 1 << 32
}

// With system-dependent entries, there's a hash table of the plain ones, with room for the rest.
pub spec fn can_be_searched(file: [u8], plain: [Entry], system_count: Int) -> Bool {
  system_count == 0 or has_hash_table(file, hashes_of(plain), system_count)
}

// Returns the entries of a catalog of either byte order. The system-dependent ones come last.
pub fn decode(file: [u8]) -> List<Entry> fails Unreadable {
  strings = decode_strings(file)
  system = decode_system_strings(file, file.size - strings.sum(string => string.size))
  (count, system_count) = (strings.size / 2, system.size / 2)
  var entries = List.filled_by(count, at => entry_of(strings[at], strings[count + at]))
  entries.append(
    List.filled_by(system_count, at => entry_of(system[at], system[system_count + at]))
  )
  entries
}

fn strings_of(entries: [Entry]) -> List<List<u8>> {
  entries.map(original_string) + entries.map(translation_string)
}

fn original_string(entry: Entry) -> List<u8> {
  if entry.plural_id is some(plural_id) { entry.key() + [0] + plural_id } else { entry.key() }
}

fn translation_string(entry: Entry) -> List<u8> { entry.translations.join([0]) }

// A context is plain text, whatever it has in it.
fn templates_of(entries: [Entry]) -> List<Template> {
  claim result.size == 2 * entries.size
  claim every at, template in result {
    template.has_known_names() and template.spelling() == strings_of(entries)[at]
  }

  strings_of(entries).map(string => format.cut_at_macros(string, string.find(context_end) else 0))
}

fn hashes_of(entries: [Entry]) -> List<u32> {
  entries.map(entry => hash_table.hash_of(entry.key()))
}

fn entry_of(original: [u8], translation: [u8]) -> Entry {
  (key, plural_id) = original.cut(0)
  translations = forms_in(translation)
  (first, second) = key.cut(context_end)
  if second is some(id) {
    Entry { context: first, id, plural_id, translations }
  } else {
    Entry { id: first, plural_id, translations }
  }
}

fn forms_in(translation: [u8]) -> List<List<u8>> {
  claim result == translation.parts(0)

  translation.split(0).list().map(form => copy form)
}

// `strings` has all the originals, and then all the translations. `tables` is where the header
// ends.
fn encode_strings(strings: [List<u8>], tables: Size) -> List<u8> fails TooLarge {
  require strings.size % 2 == 0, header_size <= tables <= system_header_size

  claim if succeeds {
    holds(result, strings, tables) and result.le32(revision_at) == 0
  }

  claim fails == (tables + strings.sum(string => slot_size + string.size + 1) > max_file_size)

  count = strings.size / 2
  tables_end = tables + slot_size * strings.size
  if tables_end > max_file_size { fail TooLarge {} }

  var file = List.filled(tables_end, u8(0))
  file.store_le32(magic_at, magic)
  file.store_le32(count_at, u32(count))
  file.store_le32(originals_at, u32(tables))
  file.store_le32(translations_at, u32(tables + slot_size * count))
  file.store_le32(hash_table_at, u32(tables_end))  // This is where a hash table would be.
  for at, string in strings {
    invariant has_header(file, count, tables) and file.le32(revision_at) == 0
    invariant file.size == tables_end + strings[..at].sum(done => done.size + 1)
      and file.size <= max_file_size
    invariant every done in 0..at {
      has_string(file, tables + slot_size * done, strings[done], tables_end)
    }

    if file.size + string.size >= max_file_size { fail TooLarge {} }
    slot = tables + slot_size * at
    file.store_le32(slot, u32(string.size))
    file.store_le32(slot + 4, u32(file.size))
    file.extend(string)
    file.push(0)
  }

  file
}

// Returns all the originals, and then all the translations.
fn decode_strings(file: [u8]) -> List<[u8]> fails Unreadable {
  claim if succeeds { result.sum(string => string.size) <= file.size }
  claim every written: List<List<u8>> {
    if (file.le32(revision_at) == 0 or file.le32(revision_at) == 1)
        and holds(file, written, file.le32(originals_at) else 0) {
      succeeds
        and result.size == written.size
        and every at in 0..written.size { result[at] == written[at] }
    }
  }

  if file.le32(magic_at) != magic and file.be32(magic_at) != magic { fail :not_a_catalog }
  if file.size < header_size { fail :damaged }

  // Another revision could keep more strings in other tables, which would be lost without a word.
  if word_at(file, revision_at) is not 0 | 1 | 0x1_0001 { fail :unsupported_revision }

  count = word_at(file, count_at)
  originals = word_at(file, originals_at)
  translations = word_at(file, translations_at)
  var strings = List<[u8]>(), total_size = 0
  for at in 0..2 * count {
    invariant strings.size == at and total_size <= file.size
    invariant total_size == strings.sum(done => done.size)
    invariant every written: List<List<u8>> {
      if holds(file, written, originals) {
        total_size == written[..at].sum(done => done.size)
          and every done in 0..at { strings[done] == written[done] }
      }
    }

    slot = if at < count {
      originals + slot_size * at
    } else {
      translations + slot_size * (at - count)
    }

    prove every written: List<List<u8>> {
      if holds(file, written, originals) { has_string(file, slot, written[at], 0) }
    }

    string = string_at(file, slot)

    // Strings that overlap could make a small file fill the caller's memory.
    total_size += string.size
    if total_size > file.size { fail :damaged }
    strings.push(string)
  }

  strings
}

fn string_at(file: [u8], slot: Size) -> [u8] fails Unreadable {
  start = word_at(file, slot + 4)
  end = start + word_at(file, slot)
  if file.get(end) != 0 { fail :damaged }
  file[start..end]
}

fn word_at(file: [u8], at: Int) -> Int fails Unreadable {
  word = if file.le32(magic_at) == magic { file.le32(at) } else { file.be32(at) }
  Int(word else fail :damaged)
}

// The claims use the same names for the header's words as the code, so this holds them to the
// format.
claim [magic_at, revision_at, count_at, originals_at, translations_at, hash_size_at, hash_table_at]
  == [0, 4, 8, 12, 16, 20, 24]

// The layout that's written, for the proofs.
spec fn has_layout(file: [u8], strings: [List<u8>], templates: [Template]) -> Bool {
  if templates.size == 0 {
    return file.le32(revision_at) == 0 and holds(file, strings, header_size)
  }

  holds(file, strings, system_header_size)
    and holds_system(file, templates, names_in(templates))
    and strings.sum(string => string.size) + templates.sum(stored_size) <= file.size
}

spec fn holds(file: [u8], strings: [List<u8>], tables: Int) -> Bool {
  strings.size % 2 == 0
    and has_header(file, strings.size / 2, tables)
    and strings.sum(string => string.size) <= file.size
    and every at in 0..strings.size {
      has_string(file, tables + slot_size * at, strings[at], tables + slot_size * strings.size)
    }
}

spec fn has_header(file: [u8], count: Int, tables: Int) -> Bool {
  tables >= header_size
    and file.size >= tables + 2 * slot_size * count
    and file.le32(magic_at) == magic
    and (file.le32(count_at) is some(word) and word == count)
    and (file.le32(originals_at) is some(start) and start == tables)
    and (file.le32(translations_at) is some(offset) and offset == tables + slot_size * count)
}

spec fn has_string(file: [u8], slot: Int, string: [u8], tables_end: Int) -> Bool {
  file.le32(slot) is some(size)
    and size == string.size
    and file.le32(slot + 4) is some(start)
    and tables_end <= start
    and start + size < file.size
    and file[start..start + size] == string
    and file[start + size] == 0
}

pub proof fn reads_back(plain: [Entry], with_macros: [Entry]) {
  spec entries = plain + with_macros

  claim if encode(plain, with_macros) returns file {
    decode(file).size == entries.size and every at in 0..entries.size {
      not entries[at].is_storable() or decode(file)[at] == entries[at]
    }
  }

  prove every entry in entries {
    if entry.is_storable()
        and original_string(entry) returns original
        and translation_string(entry) returns translation {
      entry_of(original, translation) == entry
    }
  } by {
    entry_reads_back(entry)
  }
}

proof fn entry_reads_back(entry: Entry) {
  require entry.is_storable()

  claim entry_of(original_string(entry), translation_string(entry)) == entry
}
