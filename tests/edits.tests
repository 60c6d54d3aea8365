// Makes the slips that an editor makes easy, which move whole lines or their marks.

import ../catalog
import ../src/entry { Entry }
import ./helpers { typos_in }

fn kept(lines: [Text]) -> List<Entry> {
  catalog.read_entries(catalog.compile(lines.join("\n")).binary)[1..]
}

const above: List<Text> = [`msgid "a"`, `msgstr "above"`]
const below: List<Text> = [`msgid "b"`, `msgstr "below"`]
const separators: List<List<Text>> = [[""], ["", "#: open.c:1"], ["#: open.c:1"], []]

// Every way to break a line in two, or to lose its start.
fn breaks_in(line: Str) -> List<Text> {
  var broken = List<Text>()
  for at in 1..line.size { broken += ["{line[..at]}\n{line[at..]}", "{line[at..]}"] }
  broken
}

test "no slip in a previous original passes a fuzzy entry for reviewed, or costs another" {
  previous: List<Text> = each(
    [`#| msgid "OLD"`],
    [`#| msgid ""`, `#| "OLD "`, `#| "TEXT"`],
    [`#| msgctxt "FILE"`, `#| msgid "OLD"`, `#| msgid_plural "OLDER"`],
  )

  context: List<Text> = each([], [`msgctxt "MENU"`])
  between = each(separators)
  for at, line in previous {
    for slip in typos_in(line) + breaks_in(line) {
      var entry: List<Text> = ["#, fuzzy"]
      entry += previous + context
      entry.push("msgid \"OPEN\"\nmsgstr \"X\"")
      entry[1 + at] = slip
      expect (slip, kept(above + between + entry + between + below)) == (slip, kept(above + below))
    }
  }
}
