# Reviews

## 2027-01-08, of 7d33e71
I built the library and pocat, and showed translations through glibc 2.36's gettext and printf. I tried
odd headers, line endings and charsets, doubled and joined files, the limits in README.md, and output
files that are linked or written by two runs at once. These found no bug:

- 3,674 installed catalogs, turned into PO text, compiled and read back.
- 5,037 merge conflicts made by git. Each kept entry was a good one of some side or resolution.
- 1.5 million damaged catalogs and PO files, on five threads, and catalogs cut at every byte.
- 15 large or deliberately slow files. The slowest, with a million entries, took 3 s.
- The test of wide percent signs, in six more locales.

### Bugs, worst first
Files have a UTF-8 header unless another is given.

1. **A translation of `%b` or `%B` can crash the program, and a correct one is left out.**

       msgid "Mask %b"
       msgstr "Maska %s"

   This should be left out for the wrong type. NOTES.md says that placeholders are printf's "as glibc
   has them", and glibc prints the original as "Mask 101" for 5. It's kept, with the warning "this
   message's placeholders aren't printf's", and the program dies of SIGSEGV. With `#, c-format` and
   `msgstr "Maska %b"`, it should be kept. It's left out, since "the original has a % that doesn't begin a
   placeholder". Dates such as `%d %B` look the same, so the owner may prefer a stated limit for
   unflagged messages.

2. **pocat destroys a file whose name is the output's with `.new` added.** README.md says that it "won't
   replace anything but a catalog or an empty file", so each of these files should survive. All three
   runs exit with 0.

   | Commands | What happened |
   |-|-|
   | `echo notes > q.mo.new; pocat compile pl.po q.mo` | q.mo.new is gone |
   | `cp pl.po pl.new; pocat compile pl.new pl` | The source, pl.new, is gone |
   | `cp pl.po k.po; ln -s k.po k.mo.new; pocat compile pl.po k.mo` | k.po now holds a binary catalog |

3. **Two runs of pocat with one output can leave a damaged catalog.** Run
   `pocat compile a.po o.mo & pocat compile b.po o.mo`, where the files translate the same 300,000
   messages differently. o.mo should be the whole catalog of a run that exited with 0, which README.md
   says means that it wrote one. In 9 of 40 tries it was neither run's catalog, though one run exited
   with 0. In 11 more it was the catalog of the run that failed, with "No such file or directory". In
   another 40 tries, `pocat list` called two results "cut short or damaged".

4. **Missing forms aren't filled in, or warned of, if no semicolon follows the header's number.**

       "Plural-Forms: nplurals=3, plural=n==1 ? 0 : n%10>=2 && n%10<=4 && (n%100<10 || n%100>=20) ? 1 : 2;\n"

       #, c-format
       msgid "One file"
       msgid_plural "%d files"
       msgstr[0] "Jeden plik"
       msgstr[1] "%d pliki"

   The header is kept, and gettext uses both its 3 and its rule. So the number is usable, and NOTES.md
   calls for a warning and "5 pliki". There's no advice at all, and 5 shows "Jeden plik". The same
   happens with `nplurals=3 plural=`. With all three forms written, 5 rightly shows the third, but the
   translator is warned that there should be 2.

5. **In a file whose lines end in a bare CR, all that follows the first comment is lost, with no advice.**

       printf 'msgid ""\rmsgstr "Content-Type: text/plain; charset=UTF-8\\n"\r\r#: a.c:1\rmsgid "Quit"\rmsgstr "Koniec"\r'

   By rule 5, "Koniec" should be kept, or the translator told why not. The catalog has only its header.
   Without the comment, "Koniec" is kept. Such files are rare, and msgfmt loses the entry too.

### For the owner to decide
These follow the rules as written, or are close to them, but could hurt a user. I saw each one.

Not among README.md's limits:

- **A duplicate can displace the safe translation.** "One file" with the plural "%s files" comes first,
  and then "One file" with "%d files". The second is left out as a duplicate, and the program that uses
  it gets `%s` and crashes. It's the same if the first is flagged `no-c-format` and the second `c-format`.
- **When a plural rule is left out, forms are shown for the wrong counts,** despite rule 10. With a stray
  `)` after `n==0 ? 0 : n==1 ? 1 : 2`, and the forms "none", "one" and "%d many", 1 shows "none" and 5 shows
  "one". There's advice.
- **`nplurals` isn't compared with the rule.** With `nplurals=2` and Polish's rule, 5 shows "Jeden plik". An
  entry with two forms gets no advice. One with all three gets a warning, and its third is never shown.
- **Only the first header counts.** With an ISO-8859-2 header above a UTF-8 file, "plików" shows as
  "plikĂłw". With a UTF-8 or empty header above a GBK file, "目录" shows as "Ŀ¼", despite rule 9. The second
  header gets advice, and the entries get none.
- `pocat compile pl.mo pl.mo` replaces a catalog by one with no translations, and exits with 0. An output
  that's a link to a catalog becomes a file, and the catalog that it led to stays as it was.

Already given in README.md or NOTES.md:

- **The program crashes** on `%s` for an unflagged `%d%`, with a warning. With no advice, it crashes on `%s`
  for `%d` straight below a commented-out entry's `no-c-format`, and on `%s` for a `no-c-format` `%lu` beside
  a good `%<PRIu64>`.
- **Unreviewed text is shown** under `#, fuzy`, with no advice, or if a faulty line and a blank one follow
  `#, fuzzy`.
- **The wrong text is shown.** "Do not delete" becomes "Do " if a blank line comes before its faulty last
  line, or "Do delete" if its middle line is under `#~`. An entry that a blank line and a comment part from
  its msgctxt displaces the one with no context. `charset=GBK;` counts as unknown, so "目录" is garbled.
- A good entry is left out if a lone msgstr comes straight after it.
- With `nplurals=3333333333`, 5 shows "Jeden plik", with a warning.
- `%d％` loses its sign when it's converted to ASCII.
