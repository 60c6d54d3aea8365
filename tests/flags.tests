// A no-c-format flag lets an entry off, so it mustn't reach one that it wasn't meant for.

import ../catalog
import ./helpers { from_shorthand }
import ./outcomes { below_header, only_kept, only_left_out, string_for_number }

test "a no-c-format flag that's left above a commented-out entry doesn't let the next one off" {
  below = """
    # msgid "100% done"
    # msgstr "100% gotowe"

    msgid "%d files"
    msgstr "%s plików"
    """

  expect below_header("#, no-c-format\n{below}") == only_left_out(9, string_for_number)
  expect below_header("#, fuzzy, no-c-format\n{below}") == only_left_out(8, :needs_review)
}

test "a no-c-format flag passes over a comment, but not over a blank line" {
  entry = "msgid \"100% done\"\nmsgstr \"100% sicher\""
  expect below_header("#, no-c-format\n# A note.\n{entry}") == only_kept("100% done=100% sicher")
  expect below_header("#, no-c-format\n\n{entry}") == only_left_out(7, string_for_number)
}

// The lines that can come above an entry.
table Line  | text: Str {
  flag      | "#, no-c-format"
  old_flag  | "#! no-wrap, no-c-format"
  blank     | ""
  spaces    | " \t\r"
  no_wrap   | "#, no-wrap"
  commented | `# msgstr "X"`
  previous  | `#| msgid "x"`
  obsolete  | `#~ msgid "x"`
}

fn text_of(lines: [Line]) -> Text { lines.map(line => "{line.text};").join("") }

fn lets_off(lines: [Line]) -> Bool {
  lines.last_where(line => line is :flag | :old_flag | :blank | :spaces) is some(:flag | :old_flag)
}

const unsafe_entry = "msgid '%d';msgstr '%s';"
const other_entry = "msgid 'a';msgstr 'A';"

fn keeps_unsafe_entry(lines: Str) -> Bool {
  compiled = catalog.compile(from_shorthand(lines))
  catalog.read_entries(compiled.binary).any(entry => entry.id == "%d")
}

test "an entry is let off just if no blank line parts it from a no-c-format flag" {
  before = each("", other_entry, "{other_entry};stray;")
  context = each("", "msgctxt 'c';")
  lines = [each(Line.all), each(Line.all), each(Line.all)]
  expect keeps_unsafe_entry("{before}{text_of(lines)}{context}{unsafe_entry}") == lets_off(lines)
}

test "each side of a conflict goes by the lines above the conflict, and then its own" {
  lines = [each(Line.all), each(Line.all), each(Line.all)]
  for split in 0..=lines.size {
    (above, own) = (text_of(lines[..split]), text_of(lines[split..]))
    for other in ["", ";", other_entry, ";{other_entry};"] {
      for sides in [
        "{own}{unsafe_entry}=======;{other}",
        "{other}|||||||;{own}{unsafe_entry}=======;{other}",
        "{other}=======;{own}{unsafe_entry}",
        "<<<<<<<;{other}=======;{other}>>>>>>>;=======;{own}{unsafe_entry}",
        "{other}=======;<<<<<<<;{own}{unsafe_entry}=======;{other}>>>>>>>;",
        "{other}=======;<<<<<<<;{other}=======;{own}{unsafe_entry}>>>>>>>;",
        "{other}=======;{own}<<<<<<<;{other}=======;{unsafe_entry}>>>>>>>;",
      ] {
        for end in [">>>>>>>", ""] {
          source = "{above}<<<<<<<;{sides}{end}"
          expect (source, keeps_unsafe_entry(source)) == (source, lets_off(lines))
        }
      }
    }
  }
}

test "a flag that ends one side doesn't let off a conflict that begins the next" {
  inner = "<<<<<<<;{other_entry}=======;{unsafe_entry}>>>>>>>"
  expect not keeps_unsafe_entry("<<<<<<<;#, no-c-format;=======;{inner};>>>>>>>")
}

test "loose strings at the start of a side don't hide a blank line" {
  start = each(";'B';", "'B';;")
  expect not keeps_unsafe_entry(
    "#, no-c-format;<<<<<<<;{other_entry}=======;{start}{unsafe_entry}>>>>>>>"
  )
}

test "other flags pass over a blank line" {
  flag = each("fuzzy", "c-format", "python-format")
  entry = each(`msgid "%y" msgstr "%s"`, `msgid "%d" msgstr "%d"`)
  expect catalog.compile("#, {flag}, no-c-format\n\n{entry}")
    == catalog.compile("\n#, {flag}\n{entry}")
}
