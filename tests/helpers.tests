// Writes PO text and shows entries, for the other tests.

import ../src/entry { Entry }

// Every way to drop, change or add one character, or to cut the text short.
pub fn typos_in(text: Str) -> List<Text> {
  chars = text.char_list().map(char => "{char}")
  var typos = List<Text>()
  for at in 0..chars.size {
    (before, after) = (chars[..at].join(""), chars[at + 1..].join(""))
    for typed in ["", "x", "0", "7", " ", "[", "]", "\"", "\\"] {
      typos.push("{before}{typed}{after}")
      typos.push("{before}{typed}{chars[at]}{after}")
    }

    if at > 0 { typos.push(before) }
  }

  typos
}

// To keep a case on one line, ; stands for a line break and ' for a quote.
pub fn from_shorthand(lines: Str) -> Text { lines.replace(";", "\n").replace("'", "\"") }

// A whole file. Its header and a blank line come first, so `lines` begins on line 4.
pub fn file_with(lines: [u8], charset: Str = "UTF-8") -> List<u8> {
  head = "msgid \"\"\nmsgstr \"Content-Type: text/plain; charset={charset}\\n\"\n\n"
  concat([head, lines])
}

// An entry on one line, as context|id/plural=form/form.
pub fn shown(entry: Entry) -> Text {
  context = entry.context.map(text => "{text.utf8_lossy()}|") else ""
  plural_id = entry.plural_id.map(text => "/{text.utf8_lossy()}") else ""
  forms = entry.translations.map(form => form.utf8_lossy()).join("/")
  "{context}{entry.id.utf8_lossy()}{plural_id}={forms}"
}

// These entries are used by the tests of several topics.
pub const quit = "msgid \"Quit\"\nmsgstr \"Koniec\""

pub const two_forms = """
  #, c-format
  msgid "One file"
  msgid_plural "%d files"
  msgstr[0] "Jeden plik"
  msgstr[1] "%d pliki"
  """

pub const three_forms =
  "msgid \"a\" msgid_plural \"as\" msgstr[0] \"A\" msgstr[1] \"B\" msgstr[2] \"C\""

pub const blocks = """
  #, c-format
  msgctxt "disk"
  msgid "One block"
  msgid_plural "%<PRIuMAX> blocks"
  msgstr[0] "Ein Block"
  msgstr[1] "%<PRIuMAX> Blöcke"
  """
