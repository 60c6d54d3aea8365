// A slip is a faulty line that comes straight after a line of an entry's translation.

import ../catalog

const header = "Content-Type: text/plain; charset=UTF-8\nPlural-Forms: nplurals=3; plural=n%3;\n"

const header_lines = """
  msgid ""
  msgstr "Content-Type: text/plain; charset=UTF-8\\nPlural-Forms: nplurals=3; plural=n%3;\\n"
  """

// Returns the entries that follow the header, and then the advice. `lines` begins on line 3.
fn outcome_from_line_3(lines: Str) -> List<Text> {
  compiled = catalog.compile("{header_lines}\n{lines}")
  entries = catalog.read_entries(compiled.binary)
  expect entries[0].translations == [copy header.bytes]

  kept = entries[1..].map(entry => entry.translations.map(form => form.utf8_lossy()).join("/"))
  kept + compiled.advice.map(item => "{item.severity.name} {item.line}")
}

// `lines` begins on line 4.
fn outcome(lines: Str) -> List<Text> { outcome_from_line_3("\n{lines}") }

const save = "msgid \"Save\"\nmsgstr \"Zapisz\"\n"

fn with_forms(line_8: Str, line_9: Str) -> List<Text> {
  outcome("""
    #, c-format
    msgid "%d file"
    msgid_plural "%d files"
    msgstr[0] "Jeden plik"
    {line_8}
    {line_9}

    {save}
    """)
}

test "spaces in a form's keyword aren't a slip" {
  expect with_forms(`msgstr [1] "%d pliki"`, `msgstr[ 2 ] "%d plików"`)
    == ["Jeden plik/%d pliki/%d plików", "Zapisz"]
}

const good_second = `msgstr[1] "%d pliki"`
const good_third = `msgstr[2] "%d plików"`

test "a slip in a later form's keyword leaves out the whole entry" {
  keyword = each("msgsrt[1]", "msgstr[1", "msgstr1]", "msgstr[]", "msgstr")
  expect with_forms("{keyword} \"%d pliki\"", good_third) == ["Zapisz", "left_out 8"]
  expect with_forms(good_second, "{keyword} \"%d plików\"") == ["Zapisz", "left_out 9"]
  expect with_forms(good_second, `msgstr[2 "%d plików"`) == ["Zapisz", "left_out 9"]
}

const open = "msgid \"Open\"\nmsgstr \"Otwórz\"\n"

test "a misspelled msgid doesn't cost the entry before it" {
  expect outcome("{open}mgsid \"Quit\"\nmsgstr \"Zakończ\"\n\n{save}")
    == ["Otwórz", "Zapisz", "left_out 6"]
}
