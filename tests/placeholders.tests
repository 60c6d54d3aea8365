// A translation is left out if printf would read its arguments in another way than the original's.

import ../catalog
import ./outcomes {
  Outcome, as_c_format, below_header, below_header_lines, only_kept, only_left_out, outcome,
}

fn message_for(original: Str, translation: Str) -> Text {
  advice = catalog.compile("\nmsgid \"{original}\" msgstr \"{translation}\"").advice
  advice.filter(item => item.line == 2).map(item => item.message).join("; ")
}

test message_for {
  "%zu", "%s"               => "the translation reads argument 1 as a string (%s), but it's an unsigned number (%zu)"
  "%s %s", "%2$s"           => "the translation skips argument 1, but reads a later one"
  "%.4s", "%s"              => "the translation needs the original's precision on argument 1, or it may read past the string's end"
  "%d", "%d% mehr"          => "the translation has % m, which shows an error message (a percent sign is %%)"
  "%<PRIx32>", "%<PRIiMAX>" => "the translation reads argument 1 as a signed number (%<PRIdMAX>), but it's an unsigned number (%<PRIu32>)"
  "%d", "%5000d"            => "the translation has a width or precision over 4095"
}

test "an original with %#m is compared" {
  expect below_header("msgid \"%s: %#m\"\nmsgstr \"%s: %s\"")
    == only_left_out(5, :mismatch(:not_passed(2)))
  expect below_header("msgid \"%s: %#m\"\nmsgstr \"%s (%#m)\"") == only_kept("%s: %#m=%s (%#m)")
}

test "%m may have a width and a precision, but not a huge width or a *" {
  expect as_c_format("%s: %-20m", "%s - %.30m") == only_kept("%s: %-20m=%s - %.30m")
  expect as_c_format("%s: %-20m", "%s - %5000m") == only_left_out(6, :bad_translation(:too_wide))
  expect as_c_format("%s: %-20m", "%s - %*m") == only_left_out(6, :bad_translation(:errno_argument))
}

test "a forgotten %% before an m leaves a translation out" {
  expect as_c_format("%d%% more", "%d% mehr") == only_left_out(6, :spaced_errno)
  expect as_c_format("%d%% more", "%d%% mehr") == only_kept("%d%% more=%d%% mehr")
  expect below_header("msgid \"20% more\"\nmsgstr \"20% mehr\"") == only_kept("20% more=20% mehr")
}

test "a string's precision can't be reused as a width or a number's precision" {
  translation = each("%2$*1$.*1$s: %3$d", "%3$.*1$d: %2$.*1$s")
  expect as_c_format("%.*s: %d", translation) == only_left_out(6, :mismatch(:pads_by_precision(1)))
  expect as_c_format("%.*s: %d", "%3$d: %2$.*1$s") == only_kept("%.*s: %d=%3$d: %2$.*1$s")
}

test "%b and %B only match each other, at the same size" {
  (original, translation) = each(("%b", "%s"), ("%b", "%u"), ("%b", "%lb"), ("%u", "%b"))
  found = below_header("msgid \"Mask {original}\"\nmsgstr \"Maska {translation}\"")
  expect found.left_out is [(5, :mismatch(:wrong_type(_)))]
  expect found.kept == [] and found.warnings == []
}

test "a correct translation of %b is kept, with a flag or without" {
  lines = "{each("", "#, c-format\n")}msgid \"Mask %b\"\nmsgstr \"Maska %#B\""
  expect below_header(lines) == only_kept("Mask %b=Maska %#B")
}

test "a date that printf can read needs no-c-format" {
  date = "msgid \"%d %B\"\nmsgstr \"%B %d\""
  found = below_header(date)
  expect found.left_out is [(5, :mismatch(:wrong_type(_)))]
  expect found.kept == [] and found.warnings == []
  expect below_header("#, no-c-format\n{date}") == only_kept("%d %B=%B %d")
  expect below_header("msgid \"%d %B %Y\"\nmsgstr \"%B %d %Y\"")
    == Outcome { ..only_kept("%d %B %Y=%B %d %Y"), warnings: [(4, :unchecked)] }
}

test "an entry's warnings come in a fixed order" {
  found = below_header("""
    #, python-format
    msgid "%s of %s"
    msgid_plural "%s of %s"
    msgstr[0] "%s"
    """)

  expect found == Outcome {
    ..only_kept("%s of %s/%s of %s=%s"),
    warnings: [(5, :unchecked), (5, :unused_argument), (5, :form_count(2))],
  }
}

fn is_kept(translation: Str) -> Bool {
  not outcome("msgid \"%d%% of %s\" msgstr \"{translation}\"").kept.is_empty()
}

// gettext turns a wide percent sign into % if the user's locale doesn't have it.
test is_kept {
  "％s"            => false
  "%d％ %s"        => false
  "%d％"           => true
  "%d％完了（%s）" => true
  "%d％ (%s)"      => true
}

test "in EUC, the bytes of a wide percent sign only count if they're one character" {
  entries = `msgid "a" msgstr "\243\245s" msgid "b" msgstr "\260\243\245\241s"`
  found = below_header_lines([each("charset=GB2312", "charset=EUC-KR")], entries)
  expect found.kept.map(entry => entry[0]) == ['b'] and found.left_out == [(5, :wide_percent)]
  expect below_header_lines(["charset=ISO-8859-2"], entries).left_out == []
}
