// The whole job, in brief. tests/ has a file for each topic.

import ./tests/outcomes { outcome }

test "entries are sorted by their bytes, and contexts stay separate" {
  found = outcome("""
    msgid "Open"
    msgstr "Öffnen"

    msgctxt "state"
    msgid "Open"
    msgstr "Offen"

    msgid "État"
    msgstr "Zustand"

    msgctxt ""
    msgid "Open"
    msgstr "Auf"

    msgid "File"
    msgid_plural "Files"
    msgstr[0] "Datei"
    msgstr[1] "Dateien"
    """)

  expect found.kept
    == ["|Open=Auf", "File/Files=Datei/Dateien", "Open=Öffnen", "state|Open=Offen", "État=Zustand"]
  expect found.left_out == []
}

test "what needs review or is unfinished is left out, and only the untranslated goes unmentioned" {
  found = outcome("""
    #, fuzzy
    msgid "a"
    msgstr "A"

    #, fuzzy
    msgid "b"
    msgstr ""

    msgid "c"
    msgid_plural "cs"
    msgstr[0] "C"
    msgstr[1] ""

    msgid "d"
    msgstr "D"
    """)

  expect found.kept == ["d=D"]
  expect found.left_out == [(2, :needs_review), (12, :empty_form)]
}

test "faults are reported once each, in order of line" {
  found = outcome("""
    msgid "a"
    msgstr "A

    stray
    msgid "b"
    msgstr "B"

    msgid "c"
    stray
    msgstr "C"
    """)

  expect found.kept == ["b=B"]
  expect found.left_out
    == [(2, :syntax(:unclosed_string)), (4, :syntax(:stray_line)), (9, :syntax(:stray_line))]
}

test "a keyword that's cut short is reported, even after another fault in its entry" {
  expect outcome("msgid \"a\"\nmsgstr \"A\nmsgct").left_out
    == [(2, :syntax(:unclosed_string)), (3, :syntax(:stray_line))]
}

test "any bytes compile to a catalog that can be read" (source: List<u8>) {
  expect read_entries(compile(source).binary) succeeds
}
