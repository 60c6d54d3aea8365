import ./src/advice { Problem }

fn shown(entry: Entry) -> Text {
  context = entry.context.map(text => "{text.utf8_lossy()}|") else ""
  forms = entry.translations.map(form => form.utf8_lossy()).join("/")
  "{context}{entry.id.utf8_lossy()}={forms}"
}

// What a PO file compiles to, after a trip through the binary catalog.
data Outcome { kept: List<Text>, left_out: List<(Size, Problem)> }

fn outcome(source: Str) -> Outcome {
  compiled = compile(source)
  Outcome {
    kept: read_entries(compiled.binary).map(shown),
    left_out: compiled.advice.map(item => (item.line, item.problem)),
  }
}

test "entries are sorted by their bytes, and contexts stay separate" {
  found = outcome("""
    msgid "Open"
    msgstr "Öffnen"

    msgctxt "state"
    msgid "Open"
    msgstr "Offen"

    msgid "État"
    msgstr "Zustand"

    msgctxt ""
    msgid "Open"
    msgstr "Auf"

    msgid "File"
    msgid_plural "Files"
    msgstr[0] "Datei"
    msgstr[1] "Dateien"
    """)

  expect found.kept
    == ["|Open=Auf", "File=Datei/Dateien", "Open=Öffnen", "state|Open=Offen", "État=Zustand"]
  expect found.left_out == []
}

test "what needs review or is unfinished is left out, and only the untranslated goes unmentioned" {
  found = outcome("""
    #, fuzzy
    msgid "a"
    msgstr "A"

    #, fuzzy
    msgid "b"
    msgstr ""

    msgid "c"
    msgid_plural "cs"
    msgstr[0] "C"
    msgstr[1] ""

    msgid "d"
    msgstr "D"
    """)

  expect found.kept == ["d=D"]
  expect found.left_out == [(2, :needs_review), (12, :empty_form)]
}

test "of several translations of a message, the first good one is kept" {
  found = outcome("""
    #, fuzzy
    msgid "a"
    msgstr "first"
    msgid "a"
    msgstr "second"
    msgid "a"
    msgid_plural "as"
    msgstr[0] "third"
    """)

  expect found.kept == ["a=second"]
  expect found.left_out == [(2, :needs_review), (6, :duplicate(4))]
}

test "faults are reported once each, in order of line" {
  found = outcome("""
    msgid "a"
    msgstr "A

    stray
    msgid "b"
    msgstr "B"

    msgid "c"
    stray
    msgstr "C"
    """)

  expect found.kept == ["b=B"]
  expect found.left_out
    == [(2, :syntax(:unclosed_string)), (4, :syntax(:stray_line)), (9, :syntax(:stray_line))]
}

test "any bytes compile to a catalog that can be read" (source: List<u8>) {
  expect read_entries(compile(source).binary) succeeds
}
