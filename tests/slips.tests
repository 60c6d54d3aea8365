// A slip is a faulty line that comes straight after a line of an entry's translation.

import ./helpers { typos_in }
import ./outcomes { Outcome, below_header, only_kept, outcome }

const header = "Content-Type: text/plain; charset=UTF-8\nPlural-Forms: nplurals=3; plural=n%3;\n"

const header_lines = """
  msgid ""
  msgstr "Content-Type: text/plain; charset=UTF-8\\nPlural-Forms: nplurals=3; plural=n%3;\\n"
  """

// Returns the entries that are kept, and then the advice. `lines` begins on line 3.
fn summary_after_header(lines: Str) -> List<Text> {
  found = outcome("{header_lines}\n{lines}")
  expect found.header == header

  found.kept
    + found.left_out.map(((line, _)) => "left_out {line}")
    + found.warnings.map(((line, _)) => "warning {line}")
}

// The same after a blank line, so `lines` begins on line 4.
fn summary(lines: Str) -> List<Text> { summary_after_header("\n{lines}") }

const save = "msgid \"Save\"\nmsgstr \"Zapisz\"\n"

fn with_forms(second: Str, third: Str) -> List<Text> {
  summary("""
    #, c-format
    msgid "%d file"
    msgid_plural "%d files"
    msgstr[0] "Jeden plik"
    {second}
    {third}

    {save}
    """)
}

test "spaces in a form's keyword aren't a slip" {
  expect with_forms(`msgstr [1] "%d pliki"`, `msgstr[ 2 ] "%d plików"`)
    == ["%d file/%d files=Jeden plik/%d pliki/%d plików", "Save=Zapisz"]
}

const good_second = `msgstr[1] "%d pliki"`
const good_third = `msgstr[2] "%d plików"`

test "a slip in a later form's keyword leaves out the whole entry" {
  keyword = each("msgsrt[1]", "msgstr[1", "msgstr1]", "msgstr[]", "msgstr")
  expect with_forms("{keyword} \"%d pliki\"", good_third) == ["Save=Zapisz", "left_out 8"]
  expect with_forms(good_second, "{keyword} \"%d plików\"") == ["Save=Zapisz", "left_out 9"]
  expect with_forms(good_second, `msgstr[2 "%d plików"`) == ["Save=Zapisz", "left_out 9"]
}

const open = "msgid \"Open\"\nmsgstr \"Otwórz\"\n"

test "a misspelled msgid doesn't cost the entry before it" {
  expect summary("{open}mgsid \"Quit\"\nmsgstr \"Zakończ\"\n\n{save}")
    == ["Open=Otwórz", "Save=Zapisz", "left_out 6"]
}

test "no typo in a later form's keyword lets part of its entry through" {
  at = each(1, 2)
  between = each("\n\n", "\n#: save.c:1\n")
  for typo in typos_in("msgstr[{at}]") {
    var forms = [`msgstr[0] "A"`, `msgstr[1] "B"`, `msgstr[2] "C"`].map(line => "{line}")
    forms[at] = forms[at].replace("msgstr[{at}]", typo)
    found = summary("msgid \"A\"\nmsgid_plural \"As\"\n{forms.join("\n")}{between}{save}")
    expect found == ["A/As=A/B/C", "Save=Zapisz"] or found == ["Save=Zapisz", "left_out {6 + at}"]
  }
}

test "whatever is wrong with a line of a translation, none of its entry gets through" {
  lines: List<Text> = each(
    [`msgid "A"`, `msgstr ""`, `"a"`, `"b"`],
    [`msgid "A" msgid_plural "As"`, `msgstr[0] "a"`, `"b"`, `msgstr[1] "c"`, `msgstr[2] "d"`],
  )

  after = each("", "\n\n{save}", "\n#: save.c:1\n{save}")
  kept = summary(after)
  for at in 1..lines.size {
    for damaged in typos_in(lines[at]) + typos_in(lines[at].replace("\"", "")) {
      var changed = copy lines
      changed[at] = damaged
      found = summary("{changed.join("\n")}{after}")

      // Some typos only change the words, and leave a valid entry.
      if found.any(item => item.starts_with("left_out")) {
        expect found == kept + ["left_out {4 + at}"]
      }
    }
  }
}

// The string is on line 6, in the middle of a translation.
fn with_middle_string(string: Str) -> Outcome {
  below_header("""
    msgid "Do not delete \\"#news\\""
    msgstr ""
    {string}
    "entfernen"

    msgid "Quit"
    msgstr "Beenden" # checked
    """)
}

test "an unescaped quote before a # leaves its entry out" {
  expect with_middle_string(each(`"Den Kanal "#news" nicht "`, `"Zeilen mit " # " am Anfang "`))
    == Outcome { ..only_kept("Quit=Beenden"), left_out: [(6, :syntax(:text_after_string))] }

  escaped = with_middle_string(`"Den Kanal \"#news\" nicht "`)
  expect escaped.kept == [`Do not delete "#news"=Den Kanal "#news" nicht entfernen`, "Quit=Beenden"]
  expect escaped.left_out == [] and escaped.warnings == []
}

// Quotes and the spaces between strings aren't shown, and nor are the backslashes of escapes.
fn words_of(text: Str) -> Text { text.replace("\"", "").replace(" ", "").replace("\\", "") }

test "whatever is pasted between quotes reaches users whole, or gets advice and none of it does" {
  (before, line) = each(("msgstr ", 5), ("msgstr \"\"\n", 6))
  pieces = ["", "x", " ", "#", "#,", `"`, `\"`]
  var texts: List<Text> = [""]
  for _ in 0..4 {
    texts = texts.flat_map(start => pieces.map(next => "{start}{next}"))
  }

  for text in texts {
    found = summary("msgid \"A\"\n{before}\"{text}\"\n\"end\"\n\n{save}")
    if found != ["Save=Zapisz", "left_out {line}"] {
      expect (text, found.map(form => words_of(form)))
        == (text, ["A={words_of(text)}end", "Save=Zapisz"])
    }
  }
}

// The lines that can follow a translation, with what README.md's rule for faulty lines asks of
// each.
table Line     | text: Str              | is_break: Bool | is_exception: Bool | opens: Bool {
  blank        | ""                     | true           | false              | false
  comment      | "# note"               | true           | false              | false
  context      | `msgctxt "x"`          | false          | true               | true
  id           | `msgid "x"`            | false          | true               | true
  open_id      | `msgid "x`             | false          | true               | true
  plural_id    | `msgid_plural "x"`     | false          | false              | true
  translation  | `msgstr "x"`           | false          | false              | true
  first_form   | `msgstr[0] "x"`        | false          | false              | true
  later_form   | `msgstr[5] "x"`        | false          | false              | false
  misspelled   | `msgsrt "x"`           | false          | false              | false
  unquoted     | "x"                    | false          | false              | false
  marker       | "======="              | false          | true               | false
  named_marker | `>>>>>>> Revert "Fix"` | false          | true               | false
}

// Whether the first of these lines, coming straight after a translation, belongs to its entry.
fn is_slip(lines: [Line]) -> Bool {
  if lines[0].is_break or lines[0].is_exception { return false }
  for line in lines[1..] {
    if line.is_break { return true }
    if line.opens { return false }
  }

  true
}

test "the lines after a translation cost its entry just when the first is a slip" {
  (entry, whole) = each(
    ("msgid \"A\"\nmsgstr \"a\"\n\"b\"", "A=ab"),
    (
      "msgid \"A\" msgid_plural \"As\"\nmsgstr[0] \"a\" msgstr[1] \"b\"\nmsgstr[2] \"c\"",
      "A/As=a/b/c",
    ),
  )

  for first in Line.all {
    for second in Line.all {
      for third in Line.all {
        lines = [first, second, third]
        found = summary("{entry}\n{lines.map(line => line.text).join("\n")}\n\n#: save.c:1\n{save}")
        expect found.has("Save=Zapisz")

        // A plural entry's form that's out of order is its own, whatever follows.
        next = lines.first_where(line => line is not :unquoted | :marker | :named_marker)
        is_own_form = whole != "A=ab" and next is some(:first_form | :later_form)
        if is_slip(lines) or is_own_form {
          expect found[0] == "Save=Zapisz" and found.has("left_out 7")
        } else {
          expect found[0] == whole
        }
      }
    }
  }
}

test "a slip costs the header only that line" {
  slip = each("Language: pl", `Language: "pl"`, `msgstr "x"`, `msgstr[1] "x"`, `msgid_plural "x"`)
  with_slip = header_lines.replace("Plural", "\"\n{slip}\n\"Plural")
  found = outcome("{with_slip}\n\n{save}")
  expect found.header == header and found.kept == ["Save=Zapisz"]
  expect found.left_out_lines() == [3] and found.warnings == []
}

const unfinished = """
  msgid "Delete the file? This cannot be undone."
  msgstr ""
  "Usunąć plik? "
  """

test "a last line with no quotes leaves out the whole entry" {
  last_line = each("Nie można tego cofnąć.", "„Nie można tego cofnąć.”", `Tego "nie" cofniesz.`)
  expect summary("{unfinished}\n{last_line}\n\n{save}") == ["Save=Zapisz", "left_out 7"]
  expect summary("{unfinished}\n{last_line}{each("", "\n")}") == ["left_out 7"]
}

test "a merge marker doesn't cost the entry before it" {
  expect summary("{open}<<<<<<< HEAD\n\n{save}") == ["Open=Otwórz", "Save=Zapisz", "left_out 6"]
}

test "a line with no quotes after the header costs only itself" {
  expect summary_after_header("Language: pl\n\n{save}") == ["Save=Zapisz", "left_out 3"]
}
