import ../tests/helpers { from_shorthand, shown }

// A draft's fault, or else its entry, with a ? if it's fuzzy.
fn described(draft: Draft) -> Text {
  if draft.fault is some(fault) { return "{fault.line}:{fault.kind.name}" }
  shown(draft.entry()) + if draft.flags.is_fuzzy { "?" } else { "" }
}

fn summary(lines: Str) -> Text { parse(from_shorthand(lines)).drafts.map(described).join(" ") }

test summary {
  ""                                         => ""
  "msgid 'a';msgstr 'A';;msgid 'b';msgstr 'B'" => "a=A b=B"
  "msgid 'a';msgstr 'A';msgctxt '';msgid 'a';msgstr 'B'" => "a=A |a=B"
  "msgctxt 'c';msgid 'a';msgid_plural 'b';msgstr[0] 'A';msgstr[1] 'B'" => "c|a/b=A/B"
  "#, fuzzy;msgid 'a';msgstr 'A';#~ msgid 'x';#~ msgstr 'X';msgid 'b';msgstr 'B'" => "a=A? b=B"

  // Blank lines and comments inside an entry change nothing.
  "#, fuzzy;;msgctxt 'c';;'d';;msgid 'a';;'b';;msgstr 'A';;'B'" => "cd|ab=AB?"
  "msgid 'a';#, fuzzy;msgstr 'A';#'old';'B'" => "a=AB?"
  "msgid 'a';msgid_plural 'b';;msgstr[0] 'A';;msgstr[1] 'B'" => "a/b=A/B"

  "msgid 'a'"                                => "1:missing_translation"
  "msgstr 'A'"                               => "1:missing_id"
  "'A'"                                      => "1:missing_id"
  "msgid;msgstr 'A'"                         => "1:missing_string"
  "msgid 'a';msgstr[0] 'A'"                  => "2:needs_plural"
  "msgid 'a';msgid_plural 'b';msgstr 'A'"    => "3:needs_index"
  "msgid 'a';msgid_plural 'b';msgstr[1] 'A'" => "3:wrong_index"
  "msgid 'a';msgid_plural 'b';msgstr[0] 'A';msgstr[0] 'B'" => "4:wrong_index"
  "msgid 'a';msgid_plural 'b';msgstr[0] 'A';;msgstr[1] 'B" => "5:unclosed_string"
  "msgid 'a';<<<<<<<;msgstr 'A';=======;msgstr 'B';>>>>>>>" => "2:stray_line 5:missing_id"

  // A faulty line straight after a translation is that entry's, unless it may begin the next.
  "msgid 'a';msgstr 'A';msgstr[1] 'B';msgsrt 'C'" => "3:needs_plural"
  "msgid 'a';msgstr 'A' # note;msgsrt 'B'"   => "3:unknown_keyword"
  "msgid 'a' msgstr 'A' msgstr 'B'"          => "1:missing_id"
  "msgid 'a';msgstr 'A';;'b';msgsrt 'B'"     => "5:unknown_keyword"
  "msgid 'a';msgstr 'A';msgsrt 'B';# note;msgid 'b';msgstr 'B'" => "3:unknown_keyword b=B"
  "msgid 'a';msgstr 'A';;'b';c"              => "5:stray_line"
  "msgid 'a';msgstr 'A';;'b';'c"             => "5:unclosed_string"
  "msgid 'a';msgstr 'A';b;msgsrt 'C'"        => "3:stray_line"
  "msgid 'a';msgstr 'A';, fuzzy;# note;msgid 'b';msgstr 'B'" => "3:stray_line b=B?"
  "msgid 'a';msgstr 'A';, fuzzy;msgid 'b';msgstr 'B'" => "a=A b=B?"
  "msgid 'a';msgstr 'A';;'b;'c"              => "a=A 4:unclosed_string"
  "msgid 'a';msgstr 'A';=======;b"           => "a=A"
  "msgid 'a';msgstr 'A';======"              => "3:stray_line"
  "msgid 'a';msgstr 'A';# note;msgsrt 'B'"   => "a=A 4:unknown_keyword"
  "msgid 'a';msgstr 'A';msgid b;msgstr 'B'"  => "a=A 3:unopened_string"
  "msgid 'a';msgstr 'A';mgsid b;msgstr 'B'"  => "a=A 4:missing_id"

  // An entry whose context is damaged mustn't pass for one that has none.
  "msgctx 'c';msgid 'a';msgstr 'A'"          => "1:unknown_keyword"
  "msgctxt 'c;msgid 'a';msgstr 'A'"          => "1:unclosed_string"
  "#, fuzzy;msgctxt 'c;# note;msgid 'a';msgstr 'A'" => "2:unclosed_string"
  "msgctxt 'c';msgid 'a';msgid 'a';msgstr 'A'" => "2:missing_translation 3:repeated_id"
  "msgctx c;msgid 'a';msgstr 'A'"            => "1:stray_line"
  "msgid 'a';msgstr 'A';'msgctxt 'c';msgid 'b';msgstr 'B'" => "a=A 3:text_after_string"

  // A translation that only speaks of a keyword isn't taken for one.
  "msgid 'a';msgstr 'A';'msgid is empty;msgid 'b';msgstr 'B'" => "3:unclosed_string b=B"

  // Nor may the remains of one entry be added to another.
  "msgid 'a';msgstr 'A';;'b';msgstr 'B'"     => "a=A 4:missing_id"
  "msgid 'a';msgstr 'A';;# note;'b'"         => "a=A 5:missing_id"
  "msgid 'a';msgid_plural 'b';msgstr[0] 'A';;msgstr[0] 'B'" => "a/b=A 5:missing_id"
  "#, fuzzy;msgid 'a';;msgid 'b';msgstr 'B'" => "2:missing_translation b=B"
  "#, fuzzy;msgid 'a';# note;msgid 'b';msgstr 'B'" => "2:missing_translation b=B"
  "msgid 'a';# note;msgdi 'b';msgstr 'B'"    => "1:missing_translation 3:unknown_keyword"
  "msgctxt 'c;;msgid 'b';msgstr 'B'"         => "1:unclosed_string b=B"
  "'x';;msgid 'b';msgstr 'B'"                => "1:missing_id b=B"

  // A fault above an entry's flags doesn't clear them.
  "msgid 'a';msgstr 'A;#, fuzzy;'c;msgid 'b';msgstr 'B'" => "2:unclosed_string 4:unclosed_string"

  // Nor does a fault in the previous original, which comes between the flags and their entry.
  "#, fuzzy;#| msgid;'a';msgctxt 'c';msgid 'b';msgstr 'B'" => "3:missing_id c|b=B?"
  "#, fuzzy;#| msgctxt;'c';#| msgid 'a';msgctxt 'c';msgid 'b';msgstr 'B'" => "3:missing_id c|b=B?"
  "#, fuzzy;msgid '';#| 'a';msgid 'b';msgstr 'B'" => "2:missing_translation b=B?"

  // With nothing between them, the flag may have been meant for either.
  "#, fuzzy;msgid 'a';msgid 'b';msgstr 'B'"  => "2:missing_translation b=B?"
}

const faulty_entries: List<Text> = [
  "msgid 'x;msgstr 'X'",
  "msgid 'x';msgstr 'X",
  "msgid 'x';msgstr '';'X;'Y'",
  "msgid 'x';msgstr 'X';Y'",
  "msgid 'x';msgstr 'X';Y;'Z'",
  "msgid 'x';msgstr 'X' Y",
  "msgid 'x';msgstr '\\q'",
  "msgid x;msgstr X",
  "msgid 'x'",
  "msgctxt 'c';msgid 'x'",
  "msgctxt 'c';msgstr 'X'",
  "msgstr 'X'",
  "msgid_plural 'x';msgstr[0] 'X'",
  "mgsid 'x';msgstr 'X'",
  "msgid 'x';mgsstr 'X'",
  "msgid 'x';msgid_plural 'y';msgstr[0] 'X';msgstr[2] 'Y'",
]

test "a faulty entry leaves its neighbors alone, with or without blank lines" {
  between = each(";", ";;", ";# note;", ";;# note;")
  (before, before_shown) =
    each(("msgid 'a';msgstr 'A'", "a=A"), ("msgid 'a';msgid_plural 'p';msgstr[0] 'A'", "a/p=A"))

  (after, after_shown) =
    each(("msgid 'b';msgstr 'B'", "b=B"), ("#, fuzzy;msgctxt 'c';msgid 'b';msgstr 'B'", "c|b=B?"))

  middle = each(faulty_entries)
  found = summary("{before}{between}{middle}{between}{after}")

  // With nothing before it and a comment after it, a lone msgstr is a slip in the first entry.
  if between == ";" and middle == "msgstr 'X'" and after.starts_with("#") {
    slip = if before_shown == "a=A" { "3:missing_id" } else { "4:needs_index" }
    expect found == "{slip} {after_shown}"
    return
  }

  [first, faulty, last] = found.split(' ').list() else panic("{found}")
  expect first == before_shown and faulty.contains(":") and last == after_shown
}

type Piece = context | id | plural_id | translation | form(Bool) | string | unclosed | stray | fuzzy

fn line_of(piece: Piece) -> Text {
  match piece {
    :context => "msgctxt 'x'"
    :id => "msgid 'x'"
    :plural_id => "msgid_plural 'x'"
    :translation => "msgstr 'X'"
    :form(is_second) => "msgstr[{Int(is_second)}] 'X'"
    :string => "'x'"
    :unclosed => "'x"
    :stray => "x"
    :fuzzy => "#, fuzzy"
  }
}

test "any jumble of lines leaves its neighbors alone" (pieces: List<Piece>) {
  // In valid PO, flags at its end would belong to the next entry.
  jumble = pieces.map(line_of).join(";")
  next = if jumble.contains("fuzzy") { " b=B?" } else { " b=B" }

  found = summary("msgid 'a';msgstr 'A';;#: x.c:1;{jumble};;#: b.c:1;msgid 'b';msgstr 'B'")
  expect found.starts_with("a=A ") and (found.ends_with(" b=B") or found.ends_with(next))
}

test "whatever comes before its fuzzy flag, an entry never passes for reviewed" {
  start = each("", "msgid 'a';msgstr 'A';", "msgid 'a';msgid_plural 'p';msgstr[0] 'A';")
  below =
    each("", ";", "# note;;", "c;", "msgctxt 'c';", "msgctxt 'c;", "msgctx 'c';", "'c;", "c';")
  pieces: List<Piece> = [
    :context,
    :id,
    :translation,
    :form(false),
    :form(true),
    :string,
    :unclosed,
    :stray,
    :fuzzy,
  ]

  lines = ["", ";", "msgsrt 'x';"].map(line => "{line}") + pieces.map(piece => "{line_of(piece)};")
  for first in lines {
    for second in lines {
      expect not summary("{start}{first}{second}#, fuzzy;{below}msgid 'b';msgstr 'B'")
        .ends_with("=B")
    }
  }
}
