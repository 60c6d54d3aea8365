// A file that's committed with a merge conflict in it has two versions of some of its lines.

import ../catalog
import ../src/entry { Entry }

fn shown(entry: Entry) -> Text {
  context = entry.context.map(text => "{text.utf8_lossy()}|") else ""
  forms = entry.translations.map(form => form.utf8_lossy()).join("/")
  "{context}{entry.id.utf8_lossy()}={forms}"
}

// ; stands for a line break and ' for a quote.
fn kept(lines: Str) -> List<Text> {
  compiled = catalog.compile(lines.replace(";", "\n").replace("'", "\""))
  catalog.read_entries(compiled.binary)[1..].map(shown)
}

test "a commit's title in a merge marker doesn't cost the entry below" {
  title = each("Revert 'Update'", "Review fuzzy strings")
  expect kept("<<<<<<< HEAD;#: a.c:1;=======;#: a.c:2;>>>>>>> 1f2e ({title});msgid 'a';msgstr 'A'")
    == ["a=A"]
}

test "a marker's label changes neither the catalog nor the advice" {
  marker = each("<<<<<<<", "|||||||", "=======", ">>>>>>>")
  lines = [`msgid "a"`, `msgstr "A"`, "", "# note", `msgctxt "c"`, `msgid "b"`, `msgstr "B"`, `"b"`]
  words = ["", "HEAD", `"`, `"x"`, "fuzzy", "#, fuzzy", `msgid "x"`, `\`]
  for at in 0..=lines.size {
    (before, after) = (lines[..at].join("\n"), lines[at..].join("\n"))
    bare = catalog.compile("{before}\n{marker}\n{after}")
    for first in words {
      for second in words {
        expect catalog.compile("{before}\n{marker} {first} {second}\n{after}") == bare
      }
    }
  }
}

const sides = "<<<<<<<;msgid 'a';msgstr 'A';=======;msgid 'b';msgstr 'B';>>>>>>>"

test "the lines around a conflict belong to both of its sides" {
  expect kept(sides) == ["a=A", "b=B"]
  expect kept(each("#, fuzzy;{sides}", "msgctxt 'c';{sides}", "{sides};'more'")) == []
}
