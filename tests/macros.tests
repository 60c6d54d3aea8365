// An entry with a macro such as %<PRIu64> goes in as system-dependent strings.

import ../catalog
import ../src/format { FormatFault }
import ../src/mo { revision_at }
import ./helpers { file_with, quit }
import ./outcomes { Outcome, as_c_format, below_header, layout, only_kept, only_left_out }

const copied = """
  msgid "Copied %<PRIu64> bytes to %s"
  msgstr "Do %2$s skopiowano %1$<PRIu64> B"
  """

test "an entry with a macro is kept, and reads back after the others" {
  lines = "#, c-format\n{copied}\n\n{quit}"
  found = below_header(lines)
  expect found.kept
    == ["Quit=Koniec", "Copied %<PRIu64> bytes to %s=Do %2$s skopiowano %1$<PRIu64> B"]
  expect found.left_out == [] and found.warnings == []
  expect layout(lines) == (1, 2)
}

test "a macro in an entry that's left out doesn't change the catalog" {
  lines = "#, fuzzy, c-format\n{copied}\n\n{quit}"
  expect catalog.compile(file_with(lines)).binary == catalog.compile(file_with(quit)).binary
  expect layout(lines) == (0, 2)
}

test "a macro only matches one of its own size and signedness" {
  expect as_c_format("%<PRIu32> items", "%#06<PRIx32>") == only_kept("%<PRIu32> items=%#06<PRIx32>")
  found = as_c_format("%<PRIu32> items", each("%u", "%<PRId32>", "%<PRIu64>", "%<PRIuLEAST32>"))
  expect found.left_out is [(6, :mismatch(:wrong_type(_)))]
  expect found.kept == [] and found.warnings == []
}

test "a macro that's misspelled, has a length or is too wide leaves a translation out" {
  (translation, fault) = each(
    ("%<PRIu33>", FormatFault.system_macro),
    ("%<PRIu32", FormatFault.system_macro),
    ("%l<PRIu32>", FormatFault.malformed),
    ("%5000<PRIu32>", FormatFault.too_wide),
  )

  expect as_c_format("%<PRIu32> items", translation) == only_left_out(6, :bad_translation(fault))
}

test "a macro and a %b can be reordered together" {
  expect below_header("msgid \"Bits %hhb of %<PRIu8>\"\nmsgstr \"%2$<PRIx8>: %1$08hhB\"")
    == only_kept("Bits %hhb of %<PRIu8>=%2$<PRIx8>: %1$08hhB")
}

test "macros count without a c-format flag" {
  lines = "msgid \"%<PRIdMAX> left\"\nmsgstr \"Jeszcze %<PRIiMAX>\""
  expect below_header(lines) == only_kept("%<PRIdMAX> left=Jeszcze %<PRIiMAX>")
  expect layout("#, {each("", "python-format", "no-c-format, c-format")}\n{lines}") == (1, 1)

  found = below_header("msgid \"%<PRIdMAX> left\"\nmsgstr \"Jeszcze %s\"")
  expect found.left_out is [(5, :mismatch(:wrong_type(_)))]
  expect found.kept == [] and found.warnings == []
}

test "macros are plain text in an entry whose original isn't a format" {
  id = each("%<PRItime> left", "%<PRIdMAX>%")
  lines = "msgid \"{id}\"\nmsgstr \"Jeszcze %<PRIiMAX>\""
  expect below_header(lines)
    == Outcome { ..only_kept("{id}=Jeszcze %<PRIiMAX>"), warnings: [(4, :unchecked)] }
  expect layout(lines) == (0, 2)
}

test "macros are plain text under no-c-format, in a context, after %% and in the header" {
  lines = """
    #, no-c-format
    msgid "Type %<PRIu64>"
    msgstr "Wpisz %<PRIu64>"

    #, c-format
    msgctxt "%<PRIu8>"
    msgid "%<PRIu8> as %%<PRIu8>"
    msgstr "%<PRIu8> jako %%<PRIu8>"
    """

  found = below_header(lines)
  expect found.kept
    == ["Type %<PRIu64>=Wpisz %<PRIu64>", "%<PRIu8>|%<PRIu8> as %%<PRIu8>=%<PRIu8> jako %%<PRIu8>"]
  expect found.left_out == [] and found.warnings == []
  expect layout(lines) == (1, 2)
  expect layout(`msgctxt "%<PRIu8>" msgid "%%<PRIu8>" msgstr "<PRIu8>"`) == (0, 2)
  expect catalog.compile(`msgid "" msgstr "Note: %<PRIu8>"`).binary.le32(revision_at) == 0
}
