// Makes the slips that an editor makes easy, which move whole lines or their marks.

import ../catalog
import ../src/entry { Entry }
import ./helpers { typos_in }

fn kept(lines: [Text]) -> List<Entry> {
  catalog.read_entries(catalog.compile(lines.join("\n")).binary)[1..]
}

const above: List<Text> = [`msgid "a"`, `msgstr "above"`]
const below: List<Text> = [`msgid "b"`, `msgstr "below"`]
const separators: List<List<Text>> = [[""], ["", "#: open.c:1"], ["#: open.c:1"], []]

// Every way to break a line in two, or to lose its start.
fn breaks_in(line: Str) -> List<Text> {
  var broken = List<Text>()
  for at in 1..line.size { broken += ["{line[..at]}\n{line[at..]}", "{line[at..]}"] }
  broken
}

test "no slip in a previous original passes a fuzzy entry for reviewed, or costs another" {
  previous: List<Text> = each(
    [`#| msgid "OLD"`],
    [`#| msgid ""`, `#| "OLD "`, `#| "TEXT"`],
    [`#| msgctxt "FILE"`, `#| msgid "OLD"`, `#| msgid_plural "OLDER"`],
  )

  context: List<Text> = each([], [`msgctxt "MENU"`])
  between = each(separators)
  for at, line in previous {
    for slip in typos_in(line) + breaks_in(line) {
      var entry: List<Text> = ["#, fuzzy"]
      entry += previous + context
      entry.push("msgid \"OPEN\"\nmsgstr \"X\"")
      entry[1 + at] = slip
      expect (slip, kept(above + between + entry + between + below)) == (slip, kept(above + below))
    }
  }
}

// A field's lines, with its text on the first or on one of its own.
fn lines_of(keyword: Str, text: Str, is_wrapped: Bool) -> List<Text> {
  if is_wrapped { ["{keyword} \"\"", "\"{text}\""] } else { ["{keyword} \"{text}\""] }
}

test "a line or a field that's doubled never takes an entry out of its context" {
  keywords: List<Text> =
    each(["msgctxt", "msgid", "msgstr"], ["msgctxt", "msgid", "msgid_plural", "msgstr[0]"])

  is_wrapped = each(false, true)
  between = each(separators)
  lines = keywords.flat_map(keyword => lines_of(keyword, "b", is_wrapped))
  field_size = lines.size / keywords.size
  for at in 0..lines.size {
    for end in [at + 1, (at + 1).round_up(field_size)] {
      entry = lines[..end] + lines[at..]
      found = kept(above + between + entry + between + below)
      expect (entry, found.filter(other => other.context is none)) == (entry, kept(above + below))
    }
  }
}
