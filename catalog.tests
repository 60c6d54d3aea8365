import ./src/format { FormatFault }
import ./tests/helpers { file_with, quit }
import ./tests/outcomes {
  Outcome, as_c_format, below_header, below_header_lines, layout, only_kept, only_left_out, outcome,
  string_for_number,
}

test "entries are sorted by their bytes, and contexts stay separate" {
  found = outcome("""
    msgid "Open"
    msgstr "Öffnen"

    msgctxt "state"
    msgid "Open"
    msgstr "Offen"

    msgid "État"
    msgstr "Zustand"

    msgctxt ""
    msgid "Open"
    msgstr "Auf"

    msgid "File"
    msgid_plural "Files"
    msgstr[0] "Datei"
    msgstr[1] "Dateien"
    """)

  expect found.kept
    == ["|Open=Auf", "File/Files=Datei/Dateien", "Open=Öffnen", "state|Open=Offen", "État=Zustand"]
  expect found.left_out == []
}

test "what needs review or is unfinished is left out, and only the untranslated goes unmentioned" {
  found = outcome("""
    #, fuzzy
    msgid "a"
    msgstr "A"

    #, fuzzy
    msgid "b"
    msgstr ""

    msgid "c"
    msgid_plural "cs"
    msgstr[0] "C"
    msgstr[1] ""

    msgid "d"
    msgstr "D"
    """)

  expect found.kept == ["d=D"]
  expect found.left_out == [(2, :needs_review), (12, :empty_form)]
}

test "faults are reported once each, in order of line" {
  found = outcome("""
    msgid "a"
    msgstr "A

    stray
    msgid "b"
    msgstr "B"

    msgid "c"
    stray
    msgstr "C"
    """)

  expect found.kept == ["b=B"]
  expect found.left_out
    == [(2, :syntax(:unclosed_string)), (4, :syntax(:stray_line)), (9, :syntax(:stray_line))]
}

test "a keyword that's cut short is reported, even after another fault in its entry" {
  expect outcome("msgid \"a\"\nmsgstr \"A\nmsgct").left_out
    == [(2, :syntax(:unclosed_string)), (3, :syntax(:stray_line))]
}

test "any bytes compile to a catalog that can be read" (source: List<u8>) {
  expect read_entries(compile(source).binary) succeeds
}

fn is_kept(translation: Str) -> Bool {
  not outcome("msgid \"%d%% of %s\" msgstr \"{translation}\"").kept.is_empty()
}

// gettext turns a wide percent sign into % if the user's locale doesn't have it.
test is_kept {
  "％s"            => false
  "%d％ %s"        => false
  "%d％"           => true
  "%d％完了（%s）" => true
  "%d％ (%s)"      => true
}

test "in EUC, the bytes of a wide percent sign only count if they're one character" {
  entries = `msgid "a" msgstr "\243\245s" msgid "b" msgstr "\260\243\245\241s"`
  found = below_header_lines([each("charset=GB2312", "charset=EUC-KR")], entries)
  expect found.kept.map(entry => entry[0]) == ['b'] and found.left_out == [(5, :wide_percent)]
  expect below_header_lines(["charset=ISO-8859-2"], entries).left_out == []
}

fn message_for(original: Str, translation: Str) -> Text {
  advice = compile("\nmsgid \"{original}\" msgstr \"{translation}\"").advice
  advice.filter(item => item.line == 2).map(item => item.message).join("; ")
}

test message_for {
  "%zu", "%s"               => "the translation reads argument 1 as a string (%s), but it's an unsigned number (%zu)"
  "%s %s", "%2$s"           => "the translation skips argument 1, but reads a later one"
  "%.4s", "%s"              => "the translation needs the original's precision on argument 1, or it may read past the string's end"
  "%d", "%d% mehr"          => "the translation has % m, which shows an error message (a percent sign is %%)"
  "%<PRIx32>", "%<PRIiMAX>" => "the translation reads argument 1 as a signed number (%<PRIdMAX>), but it's an unsigned number (%<PRIu32>)"
  "%d", "%5000d"            => "the translation has a width or precision over 4095"
}

test "a no-c-format flag that's left above a commented-out entry doesn't let the next one off" {
  below = """
    # msgid "100% done"
    # msgstr "100% gotowe"

    msgid "%d files"
    msgstr "%s plików"
    """

  expect below_header("#, no-c-format\n{below}") == only_left_out(9, string_for_number)
  expect below_header("#, fuzzy, no-c-format\n{below}") == only_left_out(8, :needs_review)
}

test "a no-c-format flag passes over a comment, but not over a blank line" {
  entry = "msgid \"100% done\"\nmsgstr \"100% sicher\""
  expect below_header("#, no-c-format\n# A note.\n{entry}") == only_kept("100% done=100% sicher")
  expect below_header("#, no-c-format\n\n{entry}") == only_left_out(7, string_for_number)
}

test "an original with %#m is compared" {
  expect below_header("msgid \"%s: %#m\"\nmsgstr \"%s: %s\"")
    == only_left_out(5, :mismatch(:not_passed(2)))
  expect below_header("msgid \"%s: %#m\"\nmsgstr \"%s (%#m)\"") == only_kept("%s: %#m=%s (%#m)")
}

test "%m may have a width and a precision, but not a huge width or a *" {
  expect as_c_format("%s: %-20m", "%s - %.30m") == only_kept("%s: %-20m=%s - %.30m")
  expect as_c_format("%s: %-20m", "%s - %5000m") == only_left_out(6, :bad_translation(:too_wide))
  expect as_c_format("%s: %-20m", "%s - %*m") == only_left_out(6, :bad_translation(:errno_argument))
}

test "a string's precision can't be reused as a width or a number's precision" {
  translation = each("%2$*1$.*1$s: %3$d", "%3$.*1$d: %2$.*1$s")
  expect as_c_format("%.*s: %d", translation) == only_left_out(6, :mismatch(:pads_by_precision(1)))
  expect as_c_format("%.*s: %d", "%3$d: %2$.*1$s") == only_kept("%.*s: %d=%3$d: %2$.*1$s")
}

test "a forgotten %% before an m leaves a translation out" {
  expect as_c_format("%d%% more", "%d% mehr") == only_left_out(6, :spaced_errno)
  expect as_c_format("%d%% more", "%d%% mehr") == only_kept("%d%% more=%d%% mehr")
  expect below_header("msgid \"20% more\"\nmsgstr \"20% mehr\"") == only_kept("20% more=20% mehr")
}

test "%b and %B only match each other, at the same size" {
  (original, translation) = each(("%b", "%s"), ("%b", "%u"), ("%b", "%lb"), ("%u", "%b"))
  found = below_header("msgid \"Mask {original}\"\nmsgstr \"Maska {translation}\"")
  expect found.left_out is [(5, :mismatch(:wrong_type(_)))]
  expect found.kept == [] and found.warnings == []
}

test "a correct translation of %b is kept, with a flag or without" {
  lines = "{each("", "#, c-format\n")}msgid \"Mask %b\"\nmsgstr \"Maska %#B\""
  expect below_header(lines) == only_kept("Mask %b=Maska %#B")
}

test "a date that printf can read needs no-c-format" {
  date = "msgid \"%d %B\"\nmsgstr \"%B %d\""
  found = below_header(date)
  expect found.left_out is [(5, :mismatch(:wrong_type(_)))]
  expect found.kept == [] and found.warnings == []
  expect below_header("#, no-c-format\n{date}") == only_kept("%d %B=%B %d")
  expect below_header("msgid \"%d %B %Y\"\nmsgstr \"%B %d %Y\"")
    == Outcome { ..only_kept("%d %B %Y=%B %d %Y"), warnings: [(4, :unchecked)] }
}

const copied = """
  msgid "Copied %<PRIu64> bytes to %s"
  msgstr "Do %2$s skopiowano %1$<PRIu64> B"
  """

test "an entry with a macro is kept, and reads back after the others" {
  lines = "#, c-format\n{copied}\n\n{quit}"
  found = below_header(lines)
  expect found.kept
    == ["Quit=Koniec", "Copied %<PRIu64> bytes to %s=Do %2$s skopiowano %1$<PRIu64> B"]
  expect found.left_out == [] and found.warnings == []
  expect layout(lines) == (1, 2)
}

test "a macro in an entry that's left out doesn't change the catalog" {
  lines = "#, fuzzy, c-format\n{copied}\n\n{quit}"
  expect compile(file_with(lines)).binary == compile(file_with(quit)).binary
  expect layout(lines) == (0, 2)
}

test "a macro only matches one of its own size and signedness" {
  expect as_c_format("%<PRIu32> items", "%#06<PRIx32>") == only_kept("%<PRIu32> items=%#06<PRIx32>")
  found = as_c_format("%<PRIu32> items", each("%u", "%<PRId32>", "%<PRIu64>", "%<PRIuLEAST32>"))
  expect found.left_out is [(6, :mismatch(:wrong_type(_)))]
  expect found.kept == [] and found.warnings == []
}

test "a macro that's misspelled, has a length or is too wide leaves a translation out" {
  (translation, fault) = each(
    ("%<PRIu33>", FormatFault.system_macro),
    ("%<PRIu32", FormatFault.system_macro),
    ("%l<PRIu32>", FormatFault.malformed),
    ("%5000<PRIu32>", FormatFault.too_wide),
  )

  expect as_c_format("%<PRIu32> items", translation) == only_left_out(6, :bad_translation(fault))
}

test "macros count without a c-format flag" {
  lines = "msgid \"%<PRIdMAX> left\"\nmsgstr \"Jeszcze %<PRIiMAX>\""
  expect below_header(lines) == only_kept("%<PRIdMAX> left=Jeszcze %<PRIiMAX>")
  expect layout("#, {each("", "python-format", "no-c-format, c-format")}\n{lines}") == (1, 1)

  found = below_header("msgid \"%<PRIdMAX> left\"\nmsgstr \"Jeszcze %s\"")
  expect found.left_out is [(5, :mismatch(:wrong_type(_)))]
  expect found.kept == [] and found.warnings == []
}

test "macros are plain text in an entry whose original isn't a format" {
  id = each("%<PRItime> left", "%<PRIdMAX>%")
  lines = "msgid \"{id}\"\nmsgstr \"Jeszcze %<PRIiMAX>\""
  expect below_header(lines)
    == Outcome { ..only_kept("{id}=Jeszcze %<PRIiMAX>"), warnings: [(4, :unchecked)] }
  expect layout(lines) == (0, 2)
}

test "macros are plain text under no-c-format, in a context, after %% and in the header" {
  lines = """
    #, no-c-format
    msgid "Type %<PRIu64>"
    msgstr "Wpisz %<PRIu64>"

    #, c-format
    msgctxt "%<PRIu8>"
    msgid "%<PRIu8> as %%<PRIu8>"
    msgstr "%<PRIu8> jako %%<PRIu8>"
    """

  found = below_header(lines)
  expect found.kept
    == ["Type %<PRIu64>=Wpisz %<PRIu64>", "%<PRIu8>|%<PRIu8> as %%<PRIu8>=%<PRIu8> jako %%<PRIu8>"]
  expect found.left_out == [] and found.warnings == []
  expect layout(lines) == (1, 2)
  expect layout(`msgctxt "%<PRIu8>" msgid "%%<PRIu8>" msgstr "<PRIu8>"`) == (0, 2)
  expect compile(`msgid "" msgstr "Note: %<PRIu8>"`).binary.le32(4) == 0
}

// The string is on line 6, in the middle of a translation.
fn with_middle_string(string: Str) -> Outcome {
  below_header("""
    msgid "Do not delete \\"#news\\""
    msgstr ""
    {string}
    "entfernen"

    msgid "Quit"
    msgstr "Beenden" # checked
    """)
}

test "an unescaped quote before a # leaves its entry out" {
  expect with_middle_string(each(`"Den Kanal "#news" nicht "`, `"Zeilen mit " # " am Anfang "`))
    == Outcome { ..only_kept("Quit=Beenden"), left_out: [(6, :syntax(:text_after_string))] }

  escaped = with_middle_string(`"Den Kanal \"#news\" nicht "`)
  expect escaped.kept == [`Do not delete "#news"=Den Kanal "#news" nicht entfernen`, "Quit=Beenden"]
  expect escaped.left_out == [] and escaped.warnings == []
}
