// GNU msgfmt made both of these from the entries of `sample`. Only the second has a hash table.
const little_endian: [u8] = embed "samples/little.mo"
const big_endian: [u8] = embed "samples/big.mo"

fn sample() -> List<Entry> {
  [
    Entry { context: "a".bytes, id: "x".bytes, translations: ["X".bytes] },
    Entry { id: "b".bytes, plural_id: "bs".bytes, translations: ["B".bytes, "Bs".bytes] },
  ]
}

fn with_word(at: Size, word: u32, original: [u8] = little_endian) -> List<u8> {
  var file = copy original
  file.store_le32(at, word)
  file
}

test "a catalog has the same bytes as msgfmt's" { expect encode(sample()) == little_endian }

test "msgfmt's catalogs are read in both byte orders" {
  expect decode(each(little_endian, big_endian)) == sample()
}

type Letter = u8 where it != 0 and it != 4
type Word = List<Letter>
data Message { context: Word?, id: Word, plural_id: Word?, first: Word, others: List<Word> }

fn bytes_of(word: Word) -> List<u8> { word.map(letter => u8(letter)) }

test "entries read back as they were written" (messages: List<Message>) {
  entries = messages.map(message => Entry {
    context: message.context.map(bytes_of),
    id: bytes_of(message.id),
    plural_id: message.plural_id.map(bytes_of),
    translations: [bytes_of(message.first)] + message.others.map(bytes_of),
  })

  expect decode(encode(entries)) == entries
  expect decode(encode(entries[..entries.size / 2], entries[entries.size / 2..])) == entries
}

test "another kind of file is refused" {
  expect decode(each("", "msgid \"\"\nmsgstr \"\"\n")) fails :not_a_catalog
}

test "a catalog that's cut short anywhere is refused" {
  expect decode(little_endian[..each(4..little_endian.size)]) fails :damaged
}

test "a count, size or offset that points outside the file is refused" {
  // The tables follow the header. These are the first slot's two words, and the last one's.
  in_slots = [0, 4, 24, 28].map(offset => header_size + offset)
  at = each([count_at, originals_at, translations_at] + in_slots)
  expect decode(with_word(at, 0xffff_ffff)) fails :damaged
}

test "a string has to end in a zero byte" {
  expect decode(with_word(header_size, 2)) fails :damaged
}

test "strings that add up to more than the file are refused" {
  long = Entry { id: "a".repeat(500).bytes, translations: ["b".bytes] }
  var file = encode([long])
  file.copy_items(header_size, header_size + slot_size, slot_size)
  expect decode(file) fails :damaged
}

test "a revision that may hide strings is refused" {
  expect decode(
    with_word(revision_at, each(2, 0x1_0000, 0x1_0002, 0x2_0000, 0x2_0001))
  ) fails :unsupported_revision
}

// GNU msgfmt made these from the entries of `system_sample`, at revision 1.1.
const system_little: [u8] = embed "samples/system_little.mo"
const system_big: [u8] = embed "samples/system_big.mo"

fn singular(id: Str, translation: Str) -> Entry {
  Entry { id: id.bytes, translations: [translation.bytes] }
}

fn system_sample() -> List<Entry> {
  [
    singular("", "Content-Type: text/plain; charset=UTF-8\n"),
    singular("Quit", "Koniec"),
    singular("Copied %<PRIu64> bytes to %s", "Do %2$s skopiowano %1$<PRIu64> B"),
    singular("%d new", "Nowe: %Id"),
  ]
}

test "system-dependent entries come last, spelled as in a PO file" {
  expect decode(each(system_little, system_big)) == system_sample()
  expect decode(with_word(revision_at, 1, system_little)) == system_sample()
}

test "a catalog with system-dependent strings that's cut short anywhere is refused" {
  ours = encode(system_sample()[..2], system_sample()[2..])
  file = each(system_little, system_big, ours[..])
  expect decode(file[..each(4..file.size)]) fails :damaged
}

test "a system-dependent count, size, offset or part's number that's out of range is refused" {
  names = word_at(system_little, names_at)
  originals = word_at(system_little, system_originals_at)
  first = word_at(system_little, originals)
  at = each(
    names_at,
    system_originals_at,
    system_translations_at,
    names,
    names + 4,
    originals,
    first,
    first + 4,
    first + 8,
    first + 16,
  )
  expect decode(with_word(at, 0xffff_fffe, system_little)) fails :damaged
  expect decode(
    with_word(each(name_count_at, system_count_at), 0xffff_fffe, system_little)
  ) fails :damaged
}

test "a part's name and a system-dependent string have to end in a zero byte" {
  expect decode(
    with_word(word_at(system_little, names_at), each(0, 6), system_little)
  ) fails :damaged
  expect decode(concat([system_little[..system_little.size - 1], "x"])) fails :damaged
}

test "any other system-dependent part is refused, unless the table of parts is just damaged" {
  file = system_little.replace("PRIu64", each("PRIu63", "PRIs64", "SCNu64", "PRIuma"))
  expect decode(file) fails :unsupported_part
  expect decode(with_word(name_count_at, 0xffff_ffff, file)) fails :damaged
}

test "system-dependent strings that add up to more than the file are refused" {
  var file = encode([], [singular(each("a", "%<PRIu8>").repeat(500), "b")])
  file.copy_items(word_at(file, system_originals_at), word_at(file, system_translations_at), 4)
  expect decode(file) fails :damaged
}

test "a reader that knows nothing of system-dependent strings finds the other entries" {
  entries = system_sample()
  file = encode(entries[..2], entries[2..])
  expect word_at(file, revision_at) == 1 and decode(file) == entries
  expect decode(with_word(revision_at, 0, file)) == entries[..2]
}

test "tables and descriptors are aligned" {
  text = "a".repeat(each(0..4))
  file = encode([singular("a", text)], [singular("%<PRIu8>{text}", "b")])
  offsets_at = [
    originals_at,
    translations_at,
    hash_table_at,
    names_at,
    system_originals_at,
    system_translations_at,
    word_at(file, system_originals_at),
    word_at(file, system_translations_at),
  ]
  expect offsets_at.all(at => word_at(file, at) % 4 == 0)
}
