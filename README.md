# catalog

This is a library for C programs that compiles a translator's PO file into a binary catalog, in the MO
format that gettext loads. A mistake such as `%s` in place of `%d` can crash the program that shows a
translation, so the library leaves out any translation with a mistake of that kind, and any that's marked
fuzzy. It tells the translator why, by line number, and compiles the entries around it. It can also read
a binary catalog back into entries.

The library takes and returns bytes, and never opens a file. pocat is a small command that calls it.

## Try it

These commands build the library and pocat, and compile an example.

    stet release catalog.stet --lib c -o out
    cc -O2 -iquote out hosts/c/pocat.c out/libcatalog.a -pthread -o out/pocat
    out/pocat compile examples/pl.po out/pl.mo

Three of the example's entries are left out, and pocat says why:

    examples/pl.po:13: left out: a string has no closing quote
    examples/pl.po:20: left out: the translation is marked fuzzy, so it needs review
    examples/pl.po:37: left out: the translation reads argument 1 as a string (%s), but it's a signed number (%d)

The others are in the catalog, and this prints them as PO text:

    out/pocat list out/pl.mo

pocat exits with 0 if it wrote a catalog, even with advice. It exits with 1 if it couldn't read or
write a file, and with 2 for bad arguments. It won't replace anything but a catalog or an empty file,
and changes no file but its output.

## Call it from C

This program is examples/advice.c. It compiles one entry, whose translation has the wrong placeholder.

```c
#include <stdio.h>
#include <string.h>
#include "catalog.h"

int main(void) {
  const char *po = "msgid \"%d files\"\nmsgstr \"%s Dateien\"\n";
  catalog_CompiledOrTooLarge result = catalog_compile((catalog_Bytes){(const uint8_t *)po, strlen(po)});
  if (result.kind == catalog_CompiledOrTooLarge_failed) return 1;  // It would be over 4 GiB.

  for (size_t i = 0; i < result.ok.advice.size; i++) {
    catalog_Advice advice = result.ok.advice.data[i];
    printf("line %ld: %.*s\n", (long)advice.line, (int)advice.message.size, advice.message.data);
  }
  printf("%zu bytes\n", result.ok.binary.size);  // Save these as a .mo file.
  catalog_drop_Compiled(&result.ok);
}
```

Once the library is built as above, these commands build the program and run it.

    cc -O2 -iquote out examples/advice.c out/libcatalog.a -pthread -o out/advice
    out/advice

It prints this:

```text
line 1: no header names a usable charset, so UTF-8 is assumed
line 2: the translation reads argument 1 as a string (%s), but it's a signed number (%d)
86 bytes
```

The library has three functions.

| Function | Returns | Free it with |
|-|-|-|
| `catalog_compile(source)` | The binary catalog, and advice in order of line | `catalog_drop_Compiled` |
| `catalog_read_entries(binary)` | The entries of a binary catalog, or why it can't be read | `catalog_drop_EntryList` |
| `catalog_explain(reason)` | That reason as a sentence | `catalog_drop_Text` |

Each piece of advice has a `line`, a `severity` (`left_out` or `warning`), a `problem` for code to
test, and a `message`. Strings have a size, and no zero byte after them.

## Which translations are kept

A translation's printf placeholders are compared with its original's, unless the entry is flagged
`no-c-format`. These examples show how, and NOTES.md has the finer rules.

| Original | Translation | Result |
|-|-|-|
| `%s has %d` | `%2$d hat %1$s` | Kept |
| `%s has %d` | `%s` | Kept, with a warning |
| `%s has %d` | `%d hat %s` | Left out: the wrong type |
| `%s has %d` | `%2$d` | Left out: printf can't skip an argument |
| `%s has %d` | `%2$d hat %s` | Left out: only some are numbered |
| `Failed` | `Fehler: %s` | Left out: there's no such argument |
| `%.4s` | `%s` | Left out: it may read past the string's end |
| `%.*s` | `%2$*1$.*1$s` | Left out: the precision may be far too large for a width |
| `%<PRIu32>` | `%#06<PRIx32>` | Kept |
| `%<PRIu64>` | `%lu` | Left out: the wrong type on some machines |
| `%b` | `%#B` | Kept |
| `%u` | `%b` | Left out: older systems lack `%b` and `%B`, so they match only each other |
| `%d%% more` | `%d% mehr` | Left out: `% m` would show an error message |

**A message may have several entries.** A program may use the originals of any of them. So of the entries
that would each be kept alone, the first is kept whose translation is also safe for the originals of all
the others that are compared. Against an entry with no plural, only the first form has to be safe. If no
translation is safe for all, none is kept.

**Missing plural forms are filled in.** An entry with fewer forms than the header's `nplurals` gets a warning,
and its last form is repeated in place of each missing one. So five files show as "5 pliki", where gettext
would fall back on "Jeden plik". No entry is filled past 6 forms, since no language needs more. Nothing is
filled in unless the header has both a usable number and a plural rule.

**One catalog serves every machine.** An entry with a macro such as `%<PRIu64>` goes in as MO's
system-dependent strings, which gettext expands as it loads them. A reader that knows nothing of those finds
just the other entries.

## What's proved, and what's only tested

In short, it's proved that no fuzzy or faulty entry gets into a catalog, apart from its header, and that a
catalog reads back as the entries that were kept. It's proved that if a translation was compared with its
original, it can't make printf misread that original's arguments. And it's proved that no input crashes or
hangs the library, so long as memory lasts.

The proofs have two gaps, both of which are only tested:

- They start from the entries that the PO parser found, with the flags, faults and lines that it gave.
- They use our own account of printf and gettext. src/printf.stet defines what a format reads, and
  src/plural_grammar.stet defines a plural rule. It isn't proved that glibc agrees, or that gettext finds,
  expands and shows what's in the catalog.

Nothing is proved about pocat, and no rule rests on a check at run time. These commands run the proofs and
the tests. The scripts in test/ need a C compiler, and glibc 2.35 or later with its iconv.

    stet prove --thorough
    stet test --thorough --scripts

### What's proved

These hold for every input, and describe the catalog as it reads back from the compiled bytes. They use
three words that src/good_entry.stet defines.

An entry is *good* if it has a context or a message, has no syntax fault, isn't fuzzy, has no empty
form, is valid UTF-8 or all ASCII where the header calls for that, and is safe. It's *safe* if:

- its own originals agree on each argument's type, and each form is a valid format;
- no form reads an argument that they don't, reads one as another type, reads further into a string,
  skips an argument, or pads by one that's only a string's precision in them;
- no form has a `%m` with a space, unless an original does;
- each form passes the check for wide percent signs, which is itself only tested.

Most entries are *compared*, but two kinds aren't, and those can be good without being safe. One is flagged
`no-c-format`, and not `c-format`. The other has no `c-format` flag, and an original that src/printf.stet
doesn't take for a format, such as `100%` or `%Y`. With another language's flag, that also covers a
placeholder that isn't allowed, such as Qt's `%n`.

Entries
- **Only good entries are in the catalog,** apart from the header. Each reads back as it was written,
  except that missing forms may be filled in.
- **No translation in the catalog can crash a program that uses the originals of any good, compared entry**
  with its context and message. That covers each form that the program can get, even one that's filled in.
- **For each context and message, the catalog has the first good entry that's safe for all those originals,**
  and no other. Any other good one that differs from it is reported, as a duplicate of a message that was
  kept, or with the line of an entry that it isn't safe for.
- **An entry that isn't good gets advice,** with its line and a kind of problem that's true of it, unless
  it has no translation. For one with neither context nor message, that's only tested. Advice is in order
  of line.
- Entries whose placeholders were compared and include a macro come after the others. Each kind is
  sorted by key, and no key comes twice. Two entries share a key only if they share context and message.
- **A form that's safe for its originals stays safe whichever type each macro stands for.**
- A catalog with macros has a hash table that leads to each entry without them, and has room for gettext
  to add the rest. A search of it always ends, and adding a key hides no other.

The header
- **The first entry is a header.** It names a charset from the list in src/header.stet, and is valid
  UTF-8 if it says so. Its plural rule, if any, is well formed, has at most 1000 bytes, and divides only
  by numbers from 1 to 2^32 - 1.
- If the file's first header has no syntax fault, its first usable charset is kept. So is each line,
  unless it names another charset, has a bad plural rule, or should be UTF-8 and isn't.
- If that header names no usable charset, and names one such as GBK, **every other entry in the catalog
  is all ASCII.** A later header's charset doesn't count.

Plural forms
- **Each form that was written keeps its number, and each that's filled in is exactly the last one.**
- **Every kept plural entry is filled up to the `nplurals` of the catalog's header, or 6 if that's less,**
  so long as that number is usable and the header has a plural rule. No other form is ever added.

Failure
- Compiling only fails if the catalog, with its forms filled in, would reach 4 GiB. Compiling and reading
  always end, and never panic, so long as memory lasts.

### What's only tested

- **Parsing PO text is tested,** which covers where an entry ends, which entry a faulty line belongs to,
  recovery after a fault, flags, escapes and line numbers. The tests use tables of cases, jumbles of lines,
  a plain model of whole files, and every small typo in an entry's fields, its flags, a `#|` line and the
  header. They compare merge conflicts, even nested ones and those with no last marker, with the files that
  they came from. Once lines are grouped into an entry, it's proved to keep their faults, its fuzzy flag and
  the fact that it has a context.
- **Our account of printf is compared with glibc's.** 200,000 random pairs of formats are checked against its
  parser. 200,000 random entries are run through printf, and have to be kept just if what it reads is safe.
  So is every spelling of an integer's length, and 1,512 spellings of `%m`. Each letter that glibc takes
  for a conversion has to be one here too.
- **Each of the 84 macros goes through glibc's gettext and printf,** on the machine that runs the tests.
  For other machines, every short format is expanded to each length, and read again.
- **Wide percent signs are converted to ASCII as gettext would,** with each character up to U+1FFFF around
  them, to see that none that's kept becomes a placeholder.
- **Our grammar of plural rules is compared with gettext's,** on 4,000 random rules.
- **The lists of charsets are tested,** since the claims and the code share them. iconv shows that no usable
  charset can hide a `%`. Other tests show which files need converting, and that no other is held to ASCII.
- **Warnings and the wording of advice are tested.** So are advice on the header, finding a damaged header,
  and leaving out a plural rule that has lost one of its strings.
- **The catalog's bytes are given to gettext,** which looks up every short message in every short context,
  and kept and missing messages in hash tables of many sizes. Without macros, the bytes are also compared
  with msgfmt's. Reading other tools' catalogs is only tested too.
- **Speed is tested** on large and deliberately slow files, with many duplicates or a huge `nplurals`.
- **pocat is tested to change only its output,** when the names that it picks are taken, when it's stopped or
  can't write, and when several runs share one output.

## Limits

These are the known ways in which a bad translation can still reach users, or a good one can be lost. The
last two sections are about running the library and pocat.

### Placeholders
- Only printf's placeholders are understood. Text that looks like one, such as the date `%d %B`, needs a
  `no-c-format` flag.
- Other languages' messages are held to printf's rules. So a `python-format` entry can be kept with `%2$d`,
  which Python refuses, and a correct `{0}%` under `python-brace-format` is left out.
- An unflagged original that printf can't read to its end, such as `%d%`, isn't compared, and only gets
  a warning. The same goes for one that's only partly numbered, or has a length that means nothing, as
  `%lm` does. If the program does pass it to printf, a translation can crash it.
- A wide percent sign (`％`) can be kept in a UTF-8 file, and becomes `%` in a locale that lacks it. If it ends
  the translation, printf reads no argument for it, but returns an error. printf can also misread what follows
  one. It gives up on `%d％ 13800138000，%s`, and shows the wrong number for the `%Ld` in `%d％ (%Ld)`.

### Duplicates
- An entry that's fuzzy, faulty, untranslated or unsafe by itself has no say in which duplicate is kept. So a
  program that uses its originals can get another entry's translation, and crash on it.
- Messages that are written differently aren't duplicates, even if some machine expands them alike, as
  with `%<PRIu64>` and `%lu`. Both are kept with no advice, and that machine may show either translation.
  Each is only checked against its own originals. So it may not be safe for the other if it wasn't
  compared, or if their plurals read different arguments.
- An entry with no plural can displace a later one that has all its forms, so every count shows the singular.

### Flags and comments
- A `no-c-format` flag stops at a blank line. Where there's none, the text can't show whose flag it is.
  So one that's left above an entry commented out by `#` still lets the next one off, with no advice.
- A fuzzy flag goes to the next entry if its own is commented out by `#`, or if it's at the end of a msgstr's line.
- A misspelled flag, such as `#, fuzy` or one after a no-break space, means nothing. So its translation is kept,
  with no advice.
- A comment that follows a string on its line can't contain a quote, since `"Den Kanal "#news" nicht "` looks
  just like one. So `msgstr "Beenden" # not "Ende"` is faulty too, and gets the advice to write `\"`.
- A line that's commented out, even by `#~`, is simply missing from its entry, with no advice.

### Charsets
- A file whose header names GBK, BIG5, SHIFT_JIS or another charset in rule 8 of NOTES.md keeps only its
  ASCII entries. But any other unknown name is read as UTF-8, since a typo in the header mustn't cost
  a whole file. So is a file whose charset is on a faulty line. If such a file isn't in UTF-8, the few
  entries that pass for it are shown garbled.
- Text isn't checked against a charset other than UTF-8, and a byte order mark doesn't count against the
  header's. If the file is really in another, its translations are garbled or never shown, with no advice.
- Only the first header counts. A later one gets advice, but the entries are read in the first one's charset.

### Plural forms
- If the header's plural rule is left out, gettext uses English's, so forms can be shown for the wrong counts.
- The header's `nplurals` is only usable if it's below 2^63, and nothing but spaces parts it from a `;` or the
  line's end. So `nplurals=3, plural=…` fills in nothing, though gettext accepts it, and its entries are
  expected to have two forms.
- `nplurals` isn't compared with the rule. If it's too small, some counts show the first form, with no advice.
- gettext ignores a rule that has spaces around its `=`, as in `plural = n>1`, and there's no advice.

### Faulty lines
It's best to put a blank line between entries, and none inside them, as gettext's tools do.

A faulty line that comes straight after a line of an entry's translation, with no blank line or
comment between, belongs to that entry. The entry is left out whole, with advice on its first faulty
line and no warnings. The header is kept, less its faulty lines. There are two exceptions:

- The line may begin the next entry. Either its keyword is msgctxt or msgid, or a msgctxt, msgid,
  msgid_plural, unnumbered msgstr or msgstr[0] follows it before any blank line or comment.
- The line is a merge marker, which begins with seven `<`, `=` or `>`.

The text can't always show which entry a line was meant for, so that rule can be wrong either way. The
faulty line gets advice in both cases.

- A cut-off translation can still be kept, if:
  - a blank line, a comment or a merge marker comes before the faulty line;
  - the next entry follows with no blank line or comment, or a later form has also lost its number;
  - an unescaped quote comes just before a keyword that begins an entry, as in `"Use "msgid" here"`;
  - the faulty line is a msgid_plural, unnumbered msgstr or msgstr[0] under strings that a blank line
    or comment parts from their keyword. Those strings are taken for another entry's msgid.
- A good entry can be left out, if what's left of another comes straight after it, such as a lone
  msgstr, or a misspelled msgctxt with a comment below it. In that last case, the entry below the
  comment is read as having no context.
- An entry can be kept without its context or its fuzzy flag, and may then displace a valid one, if:
  - a faulty line, even a merge marker, and then a blank one come just above its msgid;
  - a blank line and a comment part its msgctxt from its msgid;
  - its msgctxt is damaged past recognition, as when it's cut to `msg` straight after a translation;
  - a different msgid comes between its msgctxt and its own;
  - a `#~ msgstr`, or loose strings or a field and then a comment, come between it and its flags.
- A faulty line and then a blank one end the header, so a charset or a plural rule below them is lost.
- A `domain` line is faulty, and costs an entry that comes straight below it. A DOS end-of-file byte is
  faulty too, and costs an entry that comes straight above it.

Some damage doesn't look like a faulty line, so it may get no advice.

- Strings that have lost their keyword can join the translation above, even across a blank line.
- A lone msgctxt goes to the entry below it, which is then only found in that context.
- A file whose lines end in a bare CR is read as one line, so all that follows its first comment is lost.
  If there's a quote in that, the entry above the comment is faulty too.

### Merge conflicts
- If a conflict has lost its last marker, the text can't show where it ended. So an earlier side's last entry
  is left out if any translation further down could be the rest of it. In a long file, that usually costs
  the entry, and can cost one in each later conflict, until the markers are mended.
- If a conflict has lost any other marker, the text can't show its sides, and it's read from top to bottom.
  So a later side can be kept without the fuzzy flag or the context above the conflict, and an earlier one
  can be kept cut off. The remaining markers get advice.

### Calling the library
- Time and memory grow with the file. 300,000 entries (22 MB) take about a second and 260 MB, or 370 MB if
  they all have macros, or 600 MB if they're all duplicates with different placeholders.
- Running out of memory aborts the process, unless the call is inside `catalog_TRY`. A result that's made
  with a heap there has to be freed with that heap, as in `catalog_TRY(&heap, catalog_drop_Compiled(&result.ok))`.
  A plain `catalog_drop_Compiled` would crash.
- The format fixes the hash, so gettext itself slows down on messages that were made to share one.

### pocat
- It writes a new file beside its output and renames it, so SIGKILL or a crash can leave a `.pocat-*` behind.
- A catalog has no flags, so `pocat list` can't show that a macro was plain text under `no-c-format`.
- Any bytes compile, so `pocat compile pl.mo pl.mo` empties a catalog, and exits with 0.
- `pocat list` takes each byte that looks like a backslash for one, so it lists another tool's BIG5 text wrongly.
