// A file that's committed with a merge conflict in it has two versions of some of its lines.

import ../catalog
import ../src/entry { Entry }

fn shown(entry: Entry) -> Text {
  context = entry.context.map(text => "{text.utf8_lossy()}|") else ""
  forms = entry.translations.map(form => form.utf8_lossy()).join("/")
  "{context}{entry.id.utf8_lossy()}={forms}"
}

// ; stands for a line break and ' for a quote.
fn compiled(lines: Str) -> catalog.Compiled {
  catalog.compile(lines.replace(";", "\n").replace("'", "\""))
}

fn kept(lines: Str) -> List<Text> { catalog.read_entries(compiled(lines).binary)[1..].map(shown) }

test "a commit's title in a merge marker doesn't cost the entry below" {
  title = each("Revert 'Update'", "Review fuzzy strings")
  expect kept("<<<<<<< HEAD;#: a.c:1;=======;#: a.c:2;>>>>>>> 1f2e ({title});msgid 'a';msgstr 'A'")
    == ["a=A"]
}

test "a marker's label changes neither the catalog nor the advice" {
  marker = each("<<<<<<<", "|||||||", "=======", ">>>>>>>")
  lines = [`msgid "a"`, `msgstr "A"`, "", "# note", `msgctxt "c"`, `msgid "b"`, `msgstr "B"`, `"b"`]
  words = ["", "HEAD", `"`, `"x"`, "fuzzy", "#, fuzzy", `msgid "x"`, `\`]
  for at in 0..=lines.size {
    (before, after) = (lines[..at].join("\n"), lines[at..].join("\n"))
    bare = catalog.compile("{before}\n{marker}\n{after}")
    for first in words {
      for second in words {
        expect catalog.compile("{before}\n{marker} {first} {second}\n{after}") == bare
      }
    }
  }
}

const sides = "<<<<<<<;msgid 'a';msgstr 'A';=======;msgid 'b';msgstr 'B';>>>>>>>"

test "the lines around a conflict belong to both of its sides" {
  expect kept(sides) == ["a=A", "b=B"]
  expect kept(each("#, fuzzy;{sides}", "msgctxt 'c';{sides}", "{sides};'more'")) == []
  expect kept("msgctxt '';{sides.replace("msgid", "'c';msgid")}") == []
}

// What's shown begins on line 4.
fn from_line_4(lines: Str) -> Text { "msgid '';msgstr 'charset=UTF-8';;{lines}" }

const unused =
  "<<<<<<<;msgid 'Unused';msgstr 'Unbenutzt';=======;msgid 'Spare';msgstr 'Übrig';>>>>>>>"

const unclosed = "<<<<<<<;{unused};=======;msgid 'Free';msgstr 'Frei'"
const reviewed = "msgid 'Free';msgstr 'Kostenlos'"

test "a flag above a conflict reaches each side of one inside it, and the sides after that" {
  source = from_line_4("#, fuzzy;{unclosed};>>>>>>>;;{reviewed}")
  expect kept(source) == ["Free=Kostenlos"]

  advice = compiled(source).advice
  expect advice.map(item => item.line) == [5, 6, 7, 9, 10, 12, 13, 14, 16]
  expect advice.filter(item => item.problem is :needs_review).map(item => item.line) == [7, 10, 14]
}

test "a flag or a context reaches each side of nested conflicts, even without the last marker" {
  above = each("#, fuzzy", "msgctxt 'disk'")
  expect kept("{above};{unclosed}{each(";>>>>>>>", "")};;{reviewed}") == ["Free=Kostenlos"]
}

test "a conflict on the second side doesn't hide that the first is cut off" {
  inner = "<<<<<<<;msgid 'A';msgstr 'Das ';=======;msgid 'B';msgstr 'Dies ';>>>>>>>"
  expect kept("<<<<<<<;msgid 'Keep';msgstr 'Die Datei ';=======;{inner};>>>>>>>;'nicht löschen'")
    == []
}

// There are few of each part, so that two versions often begin or end alike.
table Flag   | lines: Str {
  plain      | ""
  fuzzy      | "#, fuzzy;"
  not_printf | "#, no-c-format;"
}

table Context | lines: Str {
  missing     | ""
  short       | "msgctxt 'c';"
  wrapped     | "msgctxt '';'c';"
}

table Body | lines: Str {
  short    | "msgstr 'A';"
  wrapped  | "msgstr 'A';'B';"
  unsafe   | "msgstr '%s';"
  plural   | "msgid_plural 'p';msgstr[0] 'A';msgstr[1] 'B';"
}

data Written { flag: Flag, context: Context, body: Body }

// One version of a file, whose messages have its name in them.
fn lines_of(name: Str, entries: [Written]) -> List<Text> {
  var text = "msgid 'x';msgstr 'above';;"
  for at, entry in entries {
    text += "{entry.flag.lines}{entry.context.lines}msgid '{name}{at}';{entry.body.lines};"
  }

  "{text}#: y.c:1;msgid 'y';msgstr 'below'".split(';').map(line => "{line}")
}

type Version = List<Written> where it.size <= 2

test "a conflict keeps the entries around it, and none that no version has" (
  ours: Version,
  base: Version?,
  theirs: Version,
  has_same_messages: Bool,
) {
  var versions: List<List<Text>> = [lines_of("a", ours)], markers: List<Text> = ["<<<<<<<"]
  if base is some(entries) {
    versions.push(lines_of("a", entries))
    markers.push("|||||||")
  }

  versions.push(lines_of(if has_same_messages { "a" } else { "b" }, theirs))
  markers.push("=======")
  allowed = versions.flat_map(lines => kept(lines.join(";")))

  // Any of the lines that they all begin or end with can be outside the markers.
  first = versions[0]
  room = versions.map(lines => lines.size).min() else panic("there are at least two")
  for head in 3..=room {
    for tail in 3..=room - head {
      (before, after) = (first.first_items(head), first.last_items(tail))
      if versions.any(lines => lines[..head] != before or lines.last_items(tail) != after) { break }

      var source = before.join(";")
      for at, lines in versions {
        source += ";{markers[at]}"
        for line in lines[head..lines.size - tail] { source += ";{line}" }
      }

      source += ";>>>>>>>;{after.join(";")}"
      found = kept(source)
      expect (source, found.filter(entry => not allowed.has(entry))) == (source, [])
      expect (source, found.has("x=above"), found.has("y=below")) == (source, true, true)
    }
  }
}
