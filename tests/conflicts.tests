// A file that's committed with a merge conflict in it has two versions of some of its lines.

import ../catalog
import ../src/entry { Entry }

fn shown(entry: Entry) -> Text {
  context = entry.context.map(text => "{text.utf8_lossy()}|") else ""
  forms = entry.translations.map(form => form.utf8_lossy()).join("/")
  "{context}{entry.id.utf8_lossy()}={forms}"
}

// ; stands for a line break and ' for a quote.
fn kept(lines: Str) -> List<Text> {
  compiled = catalog.compile(lines.replace(";", "\n").replace("'", "\""))
  catalog.read_entries(compiled.binary)[1..].map(shown)
}

test "a commit's title in a merge marker doesn't cost the entry below" {
  title = each("Revert 'Update'", "Review fuzzy strings")
  expect kept("<<<<<<< HEAD;#: a.c:1;=======;#: a.c:2;>>>>>>> 1f2e ({title});msgid 'a';msgstr 'A'")
    == ["a=A"]
}
