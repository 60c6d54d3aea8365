fn text_of(po: Str) -> Text {
  [field] = scan(po).fields else panic("there should be one field")
  (field.text else panic("the field should have text")).utf8_lossy()
}

fn fault_of(po: Str) -> SyntaxFault? {
  scan(po).fields.filter_map(field => field.fault?.kind).first()
}

fn is_fuzzy(comments: Str) -> Bool { scan("{comments}\nmsgid \"a\"").fields[0].gap.flags.is_fuzzy }

test text_of {
  `msgid "plain"`                         => "plain"
  "msgid \"\"\n\"one \"\n  \"two\""       => "one two"
  "msgid\n\"one \" \"two\" # comment"     => "one two"
  "\u{feff}msgid \"one \"\r\n\"two\"\r\n" => "one two"
  `msgid "# \"q\" \\ \' \?"`              => `# "q" \ ' ?`
  `msgid "\a\b\t\n\v\f\r"`                => "\u{7}\u{8}\t\n\u{b}\u{c}\r"
  `msgid "\1012\x42-\303\251\45"`         => "A2B-é%"
}

test fault_of {
  `msgid "fine\\"`       => none
  `msgid "open`          => :unclosed_string
  `msgid "open\"`        => :unclosed_string
  `msgid "open\`         => :unclosed_string
  "msgid \"\"\nshut\""   => :unopened_string
  `say \"hi"`            => :unopened_string
  `", and`               => :unclosed_string
  `msgid bare`           => :unopened_string
  `msgid "say "hi" now"` => :text_after_string
  `msgid "a" # say "hi"` => :text_after_string
  `msgid "a" # 5\" disk` => :text_after_string
  `msgid "a "msgstr #1"` => :text_after_string
  `msgid "a" # it's so`  => none
  `msgid # say "hi"`     => none
  `# say "hi"`           => none
  `msgid "C:\path"`      => :bad_escape
  `msgid "\x"`           => :bad_escape
  `msgid "\x100"`        => :bad_escape
  `msgid "\400"`         => :bad_escape
  `msgid "a\0b"`         => :reserved_byte
  "msgid \"a\u{4}b\""    => :reserved_byte
  `msgd "a"`             => :unknown_keyword
  `msgstr[-1] "a"`       => :unknown_keyword
  `msgstr[] "a"`         => :unknown_keyword
  `msgstr[1 2] "a"`      => :unknown_keyword
  `msgstr[1]x "a"`       => :unknown_keyword
  `msgstr [x] "a"`       => :unopened_string
}

test is_fuzzy {
  "#, fuzzy"                                  => true
  "#,c-format,fuzzy\r"                        => true
  "#, fuzzy\n#, c-format\n#| msgid \"old\"\n" => true
  "#! fuzzy"                                  => true
  "#, c-format\u{c}fuzzy\u{b}no-wrap"         => true
  `"#, fuzzy, c-format`                       => true
  `", fuzzy matching is off`                  => false
  ", fuzzy"                                   => true
  "# fuzzy"                                   => false
  "#, fuzy"                                   => false
  "# , fuzzy"                                 => false
  "#, not-fuzzy"                              => false
  "#, fuzzy\n#~ msgid \"a\"\n#~ msgstr \"b\"" => false
  "#, fuzzy\nwreckage\n"                      => false
  "wreckage\n#, fuzzy\n"                      => true
  "wreckage\n#, fuzzy\nwreckage\n"            => false
  "wreckage\n#, fuzzy\n#~ msgstr \"b\"\n"     => false
}

test "each keyword begins a field, which knows its line" {
  found = scan("""
    # A comment
    msgctxt "c" msgid "a"
    msgid_plural "b"
    <<<<<<< HEAD
    msgstr[12] "x"

    "y"
    msgstr "z"
    """)

  expect found.stray_lines == [4]
  expect found.fields.map(field => (field.keyword, field.line)) == [
    (:context, 2),
    (:id, 2),
    (:plural_id, 3),
    (:form(12), 5),
    (:continuation, 7),
    (:translation, 8),
  ]
}

test "spaces and tabs can go between any two parts of a field" {
  spaces = ["", " ", "\t", " \t "]
  var line = ""
  for part in ["msgstr", "[", "12", "]", `"x"`] { line += part + each(spaces) }
  expect scan(line) == scan(`msgstr[12] "x"`)
}

test "a field keeps its first fault, and the strings that could be read" {
  field = scan("msgstr \"a\"\n\"b\n\"\\q\"\n\"c\"").fields[0]
  expect field.fault == Fault { line: 2, kind: :unclosed_string }
  expect field.text == "ac".bytes
}
