// Makes every small typo in the lines that aren't a translation's. slips.tests does those.

import ../src/entry { Entry }
import ./helpers { shown, typos_in }
import ./outcomes { Outcome, outcome }

fn with_line(lines: [Text], at: Size, line: Str) -> Text {
  (lines[..at] + ["{line}"] + lines[at + 1..]).join("\n")
}

// Whether the text is one whole string. The tests decide that for themselves, so that a fault which
// the parser misses can't pass for a change of words.
fn is_string(text: Str) -> Bool {
  var inside: Text = text.trim().strip_prefix("\"")?.strip_suffix("\"") else return false
  for letter in `\"?abfnrtv1234567`.chars { inside = inside.replace("\\{letter}", "") }
  not inside.has('"') and not inside.has('\\')
}

const header_fields: List<Text> = [
  "Language: pl",
  "Content-Type: text/plain; charset=ISO-8859-2",
  "Plural-Forms: nplurals=3; plural=n==1 ? 0 : n%10<5 ? 1 : 2;",
]

const header_lines: List<Text> =
  [`msgid ""`, `msgstr ""`].map(line => "{line}") + header_fields.map(field => "\"{field}\\n\"")

// The second is only kept if the header's charset is.
const after_header = `msgid "Save" msgstr "Zapisz" msgid "Open" msgstr "Otw\363rz"`
const kept_after_header: List<Text> = ["Open=Otw\u{fffd}rz", "Save=Zapisz"]

test "a typo in a string of the header costs that whole line, and no other" {
  at = each(0..header_fields.size)
  between = each("\n\n", "\n#: save.c:1\n")
  others = (header_fields[..at] + header_fields[at + 1..]).map(field => "{field}\n").join("")
  for typo in typos_in(header_lines[at + 2]) {
    found = outcome("{with_line(header_lines, at + 2, typo)}{between}{after_header}")
    if is_string(typo) {
      expect found.kept.has("Save=Zapisz")
    } else if others.contains("charset=") {
      expect found.header == others and found.kept == kept_after_header
      expect found.left_out_lines() == [at + 3]
    } else {
      header = "Content-Type: text/plain; charset=UTF-8\n{others}"
      expect found.header == header and found.kept == ["Save=Zapisz"]
      expect found.left_out_lines() == [at + 3, 7]
    }
  }
}

test "a typo in any string of a wrapped plural rule costs the whole rule, and no other line" {
  (language, charset) = (header_fields[0], header_fields[1])
  pieces = ["Plural-Forms: nplurals=3; plural=n%10==1 ", "&& n!=11 ", "? 0 : n ", `? 1 : 2;\n`]
  at = each(0..pieces.size)
  strings = pieces.map(piece => "\"{piece}\"")
  cut = each(2..=4)
  for typo in typos_in(strings[at]) + typos_in(pieces[at]) {
    if is_string(typo) { continue }

    lines = header_lines[..cut] + [with_line(strings, at, typo)] + header_lines[cut..4]
    found = outcome("{lines.join("\n")}\n\n{after_header}")
    expect (typo, found.header.contains("plural=")) == (typo, false)
    expect found.header.contains("{language}\n") and found.header.contains("{charset}\n")
    expect (typo, found.kept, found.left_out_lines()) == (typo, kept_after_header, [cut + at + 1])
  }
}

// The text of a line that's still valid with this keyword, or none if it's faulty. A keyword needs
// no string on its own line if the next line has one.
fn text_of(line: Str, keyword: Str, is_continued: Bool) -> Text? {
  rest = (try line.trim().strip_prefix(keyword)).trim()
  if rest.is_empty() and is_continued { return "" }
  if is_string(rest) { rest[1..rest.size - 1] } else { none }
}

test "a typo in the header's msgid or msgstr costs neither its strings nor the entries" {
  (at, keyword) = each((0, "msgid"), (1, "msgstr"))
  above = each("# Polish", "#, fuzzy")
  between = each("\n\n", "\n#: save.c:1\n")
  header = header_fields.map(field => "{field}\n").join("")
  for typo in typos_in(header_lines[at]) {
    found = outcome("{above}\n{with_line(header_lines, at, typo)}{between}{after_header}")
    parts = (found.header, found.kept, found.left_out_lines())
    match text_of(typo, keyword, is_continued: at == 1) {
      none => expect parts == (header, kept_after_header, [at + 2])
      some("") => expect parts == (header, kept_after_header, [])
      some(_) => expect found.kept.has("Save=Zapisz")
    }
  }
}

test "only a file's first entry can pass for a damaged header, and only if it has no other" {
  damaged = `msgdi "x"` + "\n" + `msgstr "Content-Type: text/plain; charset=KOI8-R"`
  expect outcome(damaged).header == "Content-Type: text/plain; charset=KOI8-R"
  expect outcome("{damaged}\n\nmsgid \"\" msgstr \"charset=UTF-8\"").header == "charset=UTF-8"
  expect outcome("{after_header}\n\n{damaged}").header == outcome("").header
}

// A line of an entry's context or original. `part` is the keyword of the field that it's in.
data Line { part: Text, text: Text, has_keyword: Bool = true }

fn Line.keyword(self) -> Text {
  if @has_keyword { @part } else { "" }
}

// The texts are in capitals, so that no backslash makes an escape of them.
fn lines_of(part: Str, text: Str, is_wrapped: Bool) -> List<Line> {
  if not is_wrapped { return [Line { part, text }] }
  [Line { part, text: "" }, Line { part, text, has_keyword: false }]
}

fn part_of(lines: [Line], part: Str) -> List<u8>? {
  texts = lines.filter(line => line.part == part).map(line => line.text)
  if texts.is_empty() { none } else { texts.join("").into_bytes() }
}

// Compiles an entry between two good ones. It sorts what's kept, and numbers the lines that are
// left out from 0 at the entry's first.
fn among_neighbors(entry: Str, between: Str) -> Outcome {
  above = "msgid \"a\"\nmsgstr \"above\"{between}"
  found = outcome("{above}{entry}{between}msgid \"b\"\nmsgstr \"below\"")
  first_line = above.count("\n") + 1
  left_out = found.left_out.map(((line, problem)) => (Size(line - first_line), problem))
  Outcome { ..found, kept: found.kept.sorted(), left_out }
}

const neighbors: List<Text> = ["a=above", "b=below"]
const word_ends = ascii_set(` "\`)
const separators: List<Text> = ["\n\n", "\n\n#: open.c:1\n", "\n#: open.c:1\n", "\n"]

test "a typo in a context or an original costs its entry, and no other" {
  (has_context, is_plural, is_wrapped) = (each(true, false), each(false, true), each(false, true))
  between = each(separators)
  var lines = lines_of("msgid", "OPEN", is_wrapped)
  if has_context { lines = lines_of("msgctxt", "MENU", is_wrapped) + lines }
  if is_plural { lines += lines_of("msgid_plural", "ALL", is_wrapped) }
  translation: Text = if is_plural { "msgstr[0] \"X\"\nmsgstr[1] \"X\"" } else { `msgstr "X"` }
  source = lines.map(line => "{line.keyword()} \"{line.text}\"") + [translation]

  for at, line in lines {
    is_continued = lines.get(at + 1)?.part == line.part
    for typo in typos_in(source[at].trim()) {
      found = among_neighbors(with_line(source, at, typo), between)
      if text_of(typo, line.keyword(), is_continued) is some(text) {
        var reworded = copy lines
        reworded[at].text = text
        entry = Entry {
          context: part_of(reworded, "msgctxt"),
          id: part_of(reworded, "msgid") else panic("every entry has a msgid"),
          plural_id: part_of(reworded, "msgid_plural"),
          translations: List.filled(1 + Int(is_plural), copy "X".bytes),
        }

        expect (typo, found.kept, found.left_out)
          == (typo, ([shown(entry)] + neighbors).sorted(), [])
      } else if between == "\n" and at == 0 and "msg".starts_with(typo) {
        // This could be the start of a msgstr in the entry above. README.md gives it as a limit.
        expect found.left_out_lines()[0] == at and found.kept.has("b=below")
        expect found.kept.has("a=above") == (not is_wrapped)
        expect found.kept.any(entry => entry.starts_with("OPEN")) == has_context
      } else if line.keyword() == "msgid_plural" and typo.cut_in(word_ends).0 == "msgid" {
        // This reads as two entries, each with a fault. The first has no msgstr.
        expect (typo, found.kept, found.left_out.size) == (typo, neighbors, 2)
        expect lines[found.left_out_lines()[0]].keyword() == "msgid"
      } else {
        expect (typo, found.kept, found.left_out_lines()) == (typo, neighbors, [at])
      }
    }
  }
}

// Whether the line is still a comment, and still lists the flag.
fn has_flag(line: Str, flag: Str) -> Bool {
  list = line.trim().strip_prefix("#,") else return false
  list.replace(",", " ").words().has(flag)
}

test "a faulty line of flags neither passes a fuzzy entry for reviewed, nor costs another" {
  line = each("#, fuzzy", "#, fuzzy, c-format", "#, no-wrap, fuzzy")
  below = each("", "msgctxt \"MENU\"\n", "#| msgid \"OLD\"\n")
  between = each(separators)
  for typo in typos_in(line) {
    found = among_neighbors("{typo}\n{below}msgid \"OPEN\"\nmsgstr \"X\"", between)
    if not typo.trim().starts_with("#") {
      // With nothing above it and a comment below, it's a slip in the entry above.
      is_slip = between == "\n" and below.starts_with("#")
      expect (typo, found.kept) == (typo, copy neighbors[Int(is_slip)..])
      expect found.left_out_lines()[0] == 0
    } else if has_flag(typo, "fuzzy") {
      expect (typo, found.kept, found.left_out_lines())
        == (typo, neighbors, [1 + below.count("\n")])
    } else {
      // As in gettext, it's a valid comment that means nothing.
      expect (typo, found.kept.size, found.left_out) == (typo, 3, [])
    }
  }
}

test "no typo in a line of flags lets an unsafe translation off" {
  line = each("#, c-format", "#, no-c-format", "#, no-wrap, c-format")
  between = each(separators)
  for typo in typos_in(line) {
    found = among_neighbors("{typo}\nmsgid \"%d\"\nmsgstr \"%s\"", between)
    if has_flag(typo, "no-c-format") {
      expect (typo, found.kept.size, found.left_out) == (typo, 3, [])
    } else {
      expect (typo, found.kept) == (typo, neighbors) and not found.left_out.is_empty()
    }
  }
}
