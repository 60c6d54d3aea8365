// A slip is a faulty line that comes straight after a line of an entry's translation.

import ../catalog
import ./helpers { typos_in }

const header = "Content-Type: text/plain; charset=UTF-8\nPlural-Forms: nplurals=3; plural=n%3;\n"

const header_lines = """
  msgid ""
  msgstr "Content-Type: text/plain; charset=UTF-8\\nPlural-Forms: nplurals=3; plural=n%3;\\n"
  """

// Returns the entries that follow the header, and then the advice. `lines` begins on line 3.
fn outcome_from_line_3(lines: Str) -> List<Text> {
  compiled = catalog.compile("{header_lines}\n{lines}")
  entries = catalog.read_entries(compiled.binary)
  expect entries[0].translations == [copy header.bytes]

  kept = entries[1..].map(entry => entry.translations.map(form => form.utf8_lossy()).join("/"))
  kept + compiled.advice.map(item => "{item.severity.name} {item.line}")
}

// `lines` begins on line 4.
fn outcome(lines: Str) -> List<Text> { outcome_from_line_3("\n{lines}") }

const save = "msgid \"Save\"\nmsgstr \"Zapisz\"\n"

fn with_forms(line_8: Str, line_9: Str) -> List<Text> {
  outcome("""
    #, c-format
    msgid "%d file"
    msgid_plural "%d files"
    msgstr[0] "Jeden plik"
    {line_8}
    {line_9}

    {save}
    """)
}

test "spaces in a form's keyword aren't a slip" {
  expect with_forms(`msgstr [1] "%d pliki"`, `msgstr[ 2 ] "%d plików"`)
    == ["Jeden plik/%d pliki/%d plików", "Zapisz"]
}

const good_second = `msgstr[1] "%d pliki"`
const good_third = `msgstr[2] "%d plików"`

test "a slip in a later form's keyword leaves out the whole entry" {
  keyword = each("msgsrt[1]", "msgstr[1", "msgstr1]", "msgstr[]", "msgstr")
  expect with_forms("{keyword} \"%d pliki\"", good_third) == ["Zapisz", "left_out 8"]
  expect with_forms(good_second, "{keyword} \"%d plików\"") == ["Zapisz", "left_out 9"]
  expect with_forms(good_second, `msgstr[2 "%d plików"`) == ["Zapisz", "left_out 9"]
}

const open = "msgid \"Open\"\nmsgstr \"Otwórz\"\n"

test "a misspelled msgid doesn't cost the entry before it" {
  expect outcome("{open}mgsid \"Quit\"\nmsgstr \"Zakończ\"\n\n{save}")
    == ["Otwórz", "Zapisz", "left_out 6"]
}

test "no typo in a later form's keyword lets part of its entry through" {
  at = each(1, 2)
  between = each("\n\n", "\n#: save.c:1\n")
  for typo in typos_in("msgstr[{at}]") {
    var forms = [`msgstr[0] "A"`, `msgstr[1] "B"`, `msgstr[2] "C"`].map(line => "{line}")
    forms[at] = forms[at].replace("msgstr[{at}]", typo)
    found = outcome("msgid \"A\"\nmsgid_plural \"As\"\n{forms.join("\n")}{between}{save}")
    expect found == ["A/B/C", "Zapisz"] or found == ["Zapisz", "left_out {6 + at}"]
  }
}

test "whatever is wrong with a line of a translation, none of its entry gets through" {
  lines: List<Text> = each(
    [`msgid "A"`, `msgstr ""`, `"a"`, `"b"`],
    [`msgid "A" msgid_plural "As"`, `msgstr[0] "a"`, `"b"`, `msgstr[1] "c"`, `msgstr[2] "d"`],
  )

  after = each("", "\n\n{save}", "\n#: save.c:1\n{save}")
  kept = outcome(after)
  for at in 1..lines.size {
    for damaged in typos_in(lines[at]) + typos_in(lines[at].replace("\"", "")) {
      var changed = copy lines
      changed[at] = damaged
      found = outcome("{changed.join("\n")}{after}")

      // Some typos only change the words, and leave a valid entry.
      if found.any(item => item.starts_with("left_out")) {
        expect found == kept + ["left_out {4 + at}"]
      }
    }
  }
}

// Quotes and the spaces between strings aren't shown, and nor are the backslashes of escapes.
fn words_of(text: Str) -> Text { text.replace("\"", "").replace(" ", "").replace("\\", "") }

test "whatever is pasted between quotes reaches users whole, or gets advice and none of it does" {
  (before, line) = each(("msgstr ", 5), ("msgstr \"\"\n", 6))
  pieces = ["", "x", " ", "#", "#,", `"`, `\"`]
  var texts: List<Text> = [""]
  for _ in 0..4 {
    texts = texts.flat_map(start => pieces.map(next => "{start}{next}"))
  }

  for text in texts {
    found = outcome("msgid \"A\"\n{before}\"{text}\"\n\"end\"\n\n{save}")
    if found != ["Zapisz", "left_out {line}"] {
      expect (text, found.map(form => words_of(form))) == (text, ["{words_of(text)}end", "Zapisz"])
    }
  }
}

// The lines that can follow a translation, with what the ticket's rule asks about each.
table Line     | text: Str              | is_break: Bool | is_exception: Bool | opens: Bool {
  blank        | ""                     | true           | false              | false
  comment      | "# note"               | true           | false              | false
  context      | `msgctxt "x"`          | false          | true               | true
  id           | `msgid "x"`            | false          | true               | true
  open_id      | `msgid "x`             | false          | true               | true
  plural_id    | `msgid_plural "x"`     | false          | false              | true
  translation  | `msgstr "x"`           | false          | false              | true
  first_form   | `msgstr[0] "x"`        | false          | false              | true
  later_form   | `msgstr[5] "x"`        | false          | false              | false
  misspelled   | `msgsrt "x"`           | false          | false              | false
  unquoted     | "x"                    | false          | false              | false
  marker       | "======="              | false          | true               | false
  named_marker | `>>>>>>> Revert "Fix"` | false          | true               | false
}

// Whether the first of these lines, coming straight after a translation, belongs to its entry.
fn is_slip(lines: [Line]) -> Bool {
  if lines[0].is_break or lines[0].is_exception { return false }
  for line in lines[1..] {
    if line.is_break { return true }
    if line.opens { return false }
  }

  true
}

test "the lines after a translation cost its entry just when the first is a slip" {
  (entry, translation) = each(
    ("msgid \"A\"\nmsgstr \"a\"\n\"b\"", "ab"),
    ("msgid \"A\" msgid_plural \"As\"\nmsgstr[0] \"a\" msgstr[1] \"b\"\nmsgstr[2] \"c\"", "a/b/c"),
  )

  for first in Line.all {
    for second in Line.all {
      for third in Line.all {
        lines = [first, second, third]
        found = outcome("{entry}\n{lines.map(line => line.text).join("\n")}\n\n#: save.c:1\n{save}")
        expect found.has("Zapisz")

        // A plural entry's form that's out of order is its own, whatever follows.
        next = lines.first_where(line => line is not :unquoted | :marker | :named_marker)
        is_own_form = translation != "ab" and next is some(:first_form | :later_form)
        if is_slip(lines) or is_own_form {
          expect found[0] == "Zapisz" and found.has("left_out 7")
        } else {
          expect found[0] == translation
        }
      }
    }
  }
}

test "a slip costs the header only that line" {
  slip = each("Language: pl", `Language: "pl"`, `msgstr "x"`, `msgstr[1] "x"`, `msgid_plural "x"`)
  with_slip = header_lines.replace("Plural", "\"\n{slip}\n\"Plural")
  compiled = catalog.compile("{with_slip}\n\n{save}")
  expect catalog.read_entries(compiled.binary).map(entry => entry.translations[0].utf8_lossy())
    == [header, "Zapisz"]
  expect compiled.advice.map(item => item.line) == [3]
}

const unfinished = """
  msgid "Delete the file? This cannot be undone."
  msgstr ""
  "Usunąć plik? "
  """

test "a last line with no quotes leaves out the whole entry" {
  line_7 = each("Nie można tego cofnąć.", "„Nie można tego cofnąć.”", `Tego "nie" cofniesz.`)
  expect outcome("{unfinished}\n{line_7}\n\n{save}") == ["Zapisz", "left_out 7"]
  expect outcome("{unfinished}\n{line_7}{each("", "\n")}") == ["left_out 7"]
}

test "a merge marker doesn't cost the entry before it" {
  expect outcome("{open}<<<<<<< HEAD\n\n{save}") == ["Otwórz", "Zapisz", "left_out 6"]
}

test "a line with no quotes after the header costs only itself" {
  expect outcome_from_line_3("Language: pl\n\n{save}") == ["Zapisz", "left_out 3"]
}
