# catalog

A library for C that compiles a translator's PO file into a binary catalog, in the MO format that
gettext loads. It leaves out any translation that's marked fuzzy, or whose printf placeholders could
crash the program that shows it, and gives advice by line number. A faulty entry doesn't cost the
entries around it. The library takes and returns bytes, and never opens a file.

## Try it

    stet release catalog.stet --lib c -o out
    cc -O2 -iquote out hosts/c/pocat.c out/libcatalog.a -pthread -o out/pocat
    out/pocat compile examples/pl.po out/pl.mo
    out/pocat list out/pl.mo

The example has three mistakes, and the rest of it is compiled:

    examples/pl.po:13: left out: a string has no closing quote
    examples/pl.po:20: left out: the translation is marked fuzzy, so it needs review
    examples/pl.po:37: left out: the translation reads argument 1 as a string (%s), but it's a signed number (%d)

pocat exits with 0 if it wrote a catalog, even with advice. It exits with 1 if it couldn't read or
write a file, and with 2 for bad arguments.

## Call it from C

```c
#include <stdio.h>
#include <string.h>
#include "catalog.h"

int main(void) {
  const char *po = "msgid \"%d files\"\nmsgstr \"%s Dateien\"\n";
  catalog_CompiledOrTooLarge result = catalog_compile((catalog_Bytes){(const uint8_t *)po, strlen(po)});
  if (result.kind == catalog_CompiledOrTooLarge_failed) return 1;  // It would be over 4 GiB.

  for (size_t i = 0; i < result.ok.advice.size; i++) {
    catalog_Advice advice = result.ok.advice.data[i];
    printf("line %ld: %.*s\n", (long)advice.line, (int)advice.message.size, advice.message.data);
  }
  printf("%zu bytes\n", result.ok.binary.size);  // Save these as a .mo file.
  catalog_drop_Compiled(&result.ok);
}
```

| Function | Returns | Free it with |
|-|-|-|
| `catalog_compile(source)` | The binary catalog, and advice in order of line | `catalog_drop_Compiled` |
| `catalog_read_entries(binary)` | The entries of a binary catalog, or why it can't be read | `catalog_drop_EntryList` |
| `catalog_explain(reason)` | That reason as a sentence | `catalog_drop_Text` |

Each piece of advice has a `line`, a `severity` (`left_out` or `warning`), a `problem` for code to
test, and a `message`. Strings have a size, and no zero byte after them. Running out of memory aborts
the process, unless the call is inside `catalog_TRY`. Time and memory grow with the file: 300,000
entries (22 MB) take under a second and about 220 MB.

## Which translations are kept

| Original | Translation | Result |
|-|-|-|
| `%s has %d` | `%2$d hat %1$s` | Kept |
| `%s has %d` | `%s` | Kept, with a warning |
| `%s has %d` | `%d hat %s` | Left out: the wrong type |
| `%s has %d` | `%2$d` | Left out: printf can't skip an argument |
| `%s has %d` | `%2$d hat %s` | Left out: only some are numbered |
| `Failed` | `Fehler: %s` | Left out: there's no such argument |
| `%.4s` | `%s` | Left out: it may read past the string's end |

Only printf's placeholders are understood, and a message flagged `no-c-format` isn't compared.
NOTES.md has the finer rules.

## Which entry a faulty line belongs to
A faulty line that comes straight after a line of an entry's translation, with no blank line or
comment between, belongs to that entry. The entry is left out whole, with advice on its first faulty
line and no warnings. The header is kept, less its faulty lines. There are two exceptions:

- A line that may begin the next entry. Either its keyword is msgctxt or msgid, or a msgctxt, msgid,
  msgid_plural, unnumbered msgstr or msgstr[0] follows it before any blank line or comment.
- A merge marker, which begins with seven `<`, `=` or `>`.

**The rule's limit.** The text can't always show which entry a line was meant for, so the rule can be
wrong either way. The faulty line gets advice in both cases.

- A cut-off translation can still be kept, if:
  - a blank line, a comment or a merge marker comes before the faulty line;
  - the next entry follows with no blank line or comment, or a later form has also lost its number;
  - the faulty line is a msgid_plural, unnumbered msgstr or msgstr[0] under strings that a blank line
    or comment parts from their keyword. Those strings are taken for another entry's msgid.
- A good entry can be left out, if what's left of another comes straight after it, such as a lone
  msgstr, or a misspelled msgctxt with a comment below it. In that last case, the entry below the
  comment is read as having no context.

So put a blank line between entries, and none inside them, as gettext's tools do.

## What's proved
These hold for every input. The first three are about the entries that are read back from the
compiled bytes, apart from the header, and they start from what the parsers found.

- Each comes from an entry that has no syntax fault, isn't fuzzy and has no empty form. None of its
  forms reads an argument that the original doesn't, reads one as another type, reads further into a
  string, or skips one. The only entries that aren't compared are those flagged `no-c-format`, and
  those with no `c-format` flag whose original isn't a valid format.
- They're sorted by key, with no key twice. Two entries have the same key only if they have the same
  context and message.
- Each entry whose key isn't empty is judged on its own, given the header. If it's accepted, it's in
  the catalog, or is reported as a duplicate of one that is. If it's refused, there's advice. Only
  one with no translation is left out in silence.
- An entry reads back as it was written, if it has a translation and no byte 0 or 4.
- Compiling and reading always end, and never panic, so long as memory lasts.

## What's only tested
- **Parsing PO text:** where an entry ends, which entry a faulty line belongs to, recovery after a
  fault, flags, escapes and line numbers. Tests use tables of cases, every small typo in a
  translation, jumbles of lines, and a plain model of whole files.
- **Finding the placeholders** in a string, and that a good translation is accepted. 200,000 random
  pairs of formats are checked against glibc's own parser.
- **The header:** mending it, its charset and its plural rule.
- **That the bytes are what gettext expects.** They're compared with msgfmt's, and looked up through
  glibc's gettext.
- **Speed,** on large and deliberately slow files.

test/hosts.sh runs the tests in hosts/c/, which need a C compiler and glibc.
