// GNU msgfmt made both of these from the entries of `sample`. Only the second has a hash table.
const little_endian: [u8] = embed "samples/little.mo"
const big_endian: [u8] = embed "samples/big.mo"

fn sample() -> List<Entry> {
  [
    Entry { context: "a".bytes, id: "x".bytes, translations: ["X".bytes] },
    Entry { id: "b".bytes, plural_id: "bs".bytes, translations: ["B".bytes, "Bs".bytes] },
  ]
}

fn with_word(at: Size, word: u32) -> List<u8> {
  var file = copy little_endian
  file.store_le32(at, word)
  file
}

test "a catalog has the same bytes as msgfmt's" { expect encode(sample()) == little_endian }

test "msgfmt's catalogs are read in both byte orders" {
  expect decode(each(little_endian, big_endian)) == sample()
}

type Letter = u8 where it != 0 and it != 4
type Word = List<Letter>
data Message { context: Word?, id: Word, plural_id: Word?, first: Word, others: List<Word> }

fn bytes_of(word: Word) -> List<u8> { word.map(letter => u8(letter)) }

test "entries read back as they were written" (messages: List<Message>) {
  entries = messages.map(message => Entry {
    context: message.context.map(bytes_of),
    id: bytes_of(message.id),
    plural_id: message.plural_id.map(bytes_of),
    translations: [bytes_of(message.first)] + message.others.map(bytes_of),
  })

  expect decode(encode(entries)) == entries
}

test "another kind of file is refused" {
  expect decode(each("", "msgid \"\"\nmsgstr \"\"\n")) fails :not_a_catalog
}

test "a catalog that's cut short anywhere is refused" {
  expect decode(little_endian[..each(4..little_endian.size)]) fails :damaged
}

test "a count, size or offset that points outside the file is refused" {
  expect decode(with_word(each(8, 12, 16, 28, 32, 52, 56), 0xffff_ffff)) fails :damaged
}

test "a string has to end in a zero byte" { expect decode(with_word(28, 2)) fails :damaged }

test "strings that add up to more than the file are refused" {
  long = Entry { id: "a".repeat(500).bytes, translations: ["b".bytes] }
  var file = encode([long])
  file.copy_items(28, 36, 8)
  expect decode(file) fails :damaged
}

test "a revision that may hide strings is refused" {
  expect decode(with_word(4, each(1, 2, 0x10001))) fails :unsupported_revision
}
