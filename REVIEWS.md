# Reviews

## 2027-01-08, of 7d33e71
I built the library and pocat, and showed translations through glibc 2.36's gettext and printf. I tried
odd headers, line endings and charsets, doubled and joined files, the limits in README.md, and output
files that are linked or written by two runs at once. These found no bug:

- 3,674 installed catalogs, turned into PO text, compiled and read back.
- 5,037 merge conflicts made by git. Each kept entry was a good one of some side or resolution.
- 1.5 million damaged catalogs and PO files, on five threads, and catalogs cut at every byte.
- 15 large or deliberately slow files. The slowest, with a million entries, took 3 s.
- The test of wide percent signs, in six more locales.

### Bugs, worst first
Files have a UTF-8 header unless another is given.

1. **A translation of `%b` or `%B` can crash the program, and a correct one is left out.**

       msgid "Mask %b"
       msgstr "Maska %s"

   This should be left out for the wrong type. NOTES.md says that placeholders are printf's "as glibc
   has them", and glibc prints the original as "Mask 101" for 5. It's kept, with the warning "this
   message's placeholders aren't printf's", and the program dies of SIGSEGV. With `#, c-format` and
   `msgstr "Maska %b"`, it should be kept. It's left out, since "the original has a % that doesn't begin a
   placeholder". Dates such as `%d %B` look the same, so the owner may prefer a stated limit for
   unflagged messages.

2. **pocat destroys a file whose name is the output's with `.new` added.** README.md says that it "won't
   replace anything but a catalog or an empty file", so each of these files should survive. All three
   runs exit with 0.

   | Commands | What happened |
   |-|-|
   | `echo notes > q.mo.new; pocat compile pl.po q.mo` | q.mo.new is gone |
   | `cp pl.po pl.new; pocat compile pl.new pl` | The source, pl.new, is gone |
   | `cp pl.po k.po; ln -s k.po k.mo.new; pocat compile pl.po k.mo` | k.po now holds a binary catalog |

3. **Two runs of pocat with one output can leave a damaged catalog.** Run
   `pocat compile a.po o.mo & pocat compile b.po o.mo`, where the files translate the same 300,000
   messages differently. o.mo should be the whole catalog of a run that exited with 0, which README.md
   says means that it wrote one. In 9 of 40 tries it was neither run's catalog, though one run exited
   with 0. In 11 more it was the catalog of the run that failed, with "No such file or directory". In
   another 40 tries, `pocat list` called two results "cut short or damaged".

4. **Missing forms aren't filled in, or warned of, if no semicolon follows the header's number.**

       "Plural-Forms: nplurals=3, plural=n==1 ? 0 : n%10>=2 && n%10<=4 && (n%100<10 || n%100>=20) ? 1 : 2;\n"

       #, c-format
       msgid "One file"
       msgid_plural "%d files"
       msgstr[0] "Jeden plik"
       msgstr[1] "%d pliki"

   The header is kept, and gettext uses both its 3 and its rule. So the number is usable, and NOTES.md
   calls for a warning and "5 pliki". There's no advice at all, and 5 shows "Jeden plik". The same
   happens with `nplurals=3 plural=`. With all three forms written, 5 rightly shows the third, but the
   translator is warned that there should be 2.

5. **In a file whose lines end in a bare CR, all that follows the first comment is lost, with no advice.**

       printf 'msgid ""\rmsgstr "Content-Type: text/plain; charset=UTF-8\\n"\r\r#: a.c:1\rmsgid "Quit"\rmsgstr "Koniec"\r'

   By rule 5, "Koniec" should be kept, or the translator told why not. The catalog has only its header.
   Without the comment, "Koniec" is kept. Such files are rare, and msgfmt loses the entry too.

### For the owner to decide
These follow the rules as written, or are close to them, but could hurt a user. I saw each one.

Not among README.md's limits:

- **A duplicate can displace the safe translation.** "One file" with the plural "%s files" comes first,
  and then "One file" with "%d files". The second is left out as a duplicate, and the program that uses
  it gets `%s` and crashes. It's the same if the first is flagged `no-c-format` and the second `c-format`.
- **When a plural rule is left out, forms are shown for the wrong counts,** despite rule 10. With a stray
  `)` after `n==0 ? 0 : n==1 ? 1 : 2`, and the forms "none", "one" and "%d many", 1 shows "none" and 5 shows
  "one". There's advice.
- **`nplurals` isn't compared with the rule.** With `nplurals=2` and Polish's rule, 5 shows "Jeden plik". An
  entry with two forms gets no advice. One with all three gets a warning, and its third is never shown.
- **Only the first header counts.** With an ISO-8859-2 header above a UTF-8 file, "plików" shows as
  "plikĂłw". With a UTF-8 or empty header above a GBK file, "目录" shows as "Ŀ¼", despite rule 9. The second
  header gets advice, and the entries get none.
- `pocat compile pl.mo pl.mo` replaces a catalog by one with no translations, and exits with 0. An output
  that's a link to a catalog becomes a file, and the catalog that it led to stays as it was.

Already given in README.md or NOTES.md:

- **The program crashes** on `%s` for an unflagged `%d%`, with a warning. With no advice, it crashes on `%s`
  for `%d` straight below a commented-out entry's `no-c-format`, and on `%s` for a `no-c-format` `%lu` beside
  a good `%<PRIu64>`.
- **Unreviewed text is shown** under `#, fuzy`, with no advice, or if a faulty line and a blank one follow
  `#, fuzzy`.
- **The wrong text is shown.** "Do not delete" becomes "Do " if a blank line comes before its faulty last
  line, or "Do delete" if its middle line is under `#~`. An entry that a blank line and a comment part from
  its msgctxt displaces the one with no context. `charset=GBK;` counts as unknown, so "目录" is garbled.
- A good entry is left out if a lone msgstr comes straight after it.
- With `nplurals=3333333333`, 5 shows "Jeden plik", with a warning.
- `%d％` loses its sign when it's converted to ASCII.

## 2027-01-08, of 5689f5b
This is a second review of the same code, so the bugs above still stand. I looked where the first didn't:
text that resembles a comment, one merge conflict inside another, the older charsets, and what printf
does after a wide percent sign. I showed translations through glibc's gettext and printf. These found no
bug:

- 1,050 files that msgmerge and msgcat made from 150 installed catalogs, with fuzzy and obsolete entries,
  and in several layouts. They differed from msgfmt's catalogs only by entries left out with advice.
- A million files of three entries, where the middle one's lines were lost, swapped, joined, split or
  mistyped. The harm that I saw there is among the known limits, or is listed for the owner below.
- A catalog of 2^32 - 1 bytes, which reads back, and one a byte larger, which is refused.
- `catalog_TRY` under 3,000 memory limits in valgrind, and a null source.
- 3,136 formats with the flags `I` and `'`, and widths up to 4095, in three locales with their own digits.
- pocat piped into itself, and with a write that fails.

### Bugs, worst first
Files have a UTF-8 header unless another is given.

1. **A merge conflict inside another lets a fuzzy translation through, or one from another context.**
   `git merge-file` made this, from a file whose earlier conflict had been left in it.

       #, fuzzy
       <<<<<<< ours
       <<<<<<< ours
       msgid "Unused"
       msgstr "Unbenutzt"
       =======
       msgid "Spare"
       msgstr "Übrig"
       >>>>>>> theirs
       =======
       msgid "Free"
       msgstr "Frei"
       >>>>>>> theirs

       msgid "Free"
       msgstr "Kostenlos"

   "Free" should show "Kostenlos", as it does with a single conflict. NOTES.md says that "flags just
   above a conflict apply to every side". It shows the fuzzy "Frei", and the good entry is left out as
   a duplicate, against rules 2 and 4. The markers do get advice.

   - It's the same with `msgctxt "disk"` in place of the flag, against rule 3.
   - Both also happen in a single conflict whose first or last marker has been deleted.
   - If the inner conflict is on the second side, the first side's translation can be cut off. With
     `msgstr "Die Datei "` there, and `"nicht löschen"` below the last marker, "Die Datei " is kept.
     NOTES.md says that it's left out.

2. **An unescaped quote before a `#` drops the rest of its line, with no advice.**

       msgid "Do not delete \"#news\""
       msgstr ""
       "Den Kanal "#news" nicht "
       "entfernen"

   By rule 8, this should be left out, with the advice to write `\"`. That's what happens without the
   `#`, and msgfmt refuses the file. It's kept, and shows "Den Kanal entfernen", which means the
   opposite. Likewise `msgstr "Zeilen, die mit "#" beginnen, werden ignoriert"` shows "Zeilen, die mit ",
   though msgfmt accepts that one. 46 installed translations have a quote before a `#`, so they're one
   slip away from this.

3. **Text that isn't valid in the header's charset is kept with no advice, and is never shown.** This goes
   for charsets other than UTF-8.

   | The header's charset | The file is saved as | msgid | msgstr | gettext shows |
   |-|-|-|-|-|
   | CP1250 | UTF-8 | Connect | Łącz | Connect |
   | GB2312 | GBK | Settings | 設定 | Settings |
   | EUC-KR | CP949 | Shop | 샾 | Shop |

   By rules 3 and 5, the program should find the translation, or the translator should be told why not.
   NOTES.md says that such bytes "are kept as they are", but gives no such limit to those rules. msgfmt
   reports "invalid multibyte sequence" on each one's line.

4. **A wide percent sign that passes the check can make printf misread a later argument.**

       msgid "%d%% of %lld"
       msgstr "%d％ (%Ld)"

   For 5 and 5000000000, this should show that number or be left out, by rule 1. It's kept with no advice,
   and in de_DE.ISO-8859-1 it shows "5% (705032704)". It's right in UTF-8, and with `%lld`. In that same
   locale, `%d％ 13800138000，%s` is kept, but printf stops after the `%d` and returns an error. README.md
   gives that limit only for a sign that ends a translation. Both cases need rare text and a rare locale.

### For the owner to decide
I saw each of these, and none is in the first review.

Not among README.md's limits:

- **What's left of an entry can change the good one above it,** despite rule 4. If `msgctxt "menu"` loses
  its keyword, and only a blank line parts it from `msgstr "Koniec"` above, users see "Koniecmenu". There's
  no advice, and msgfmt accepts it too.
- **A UTF-8 byte order mark doesn't count against the header's charset.** If an editor resaves an
  ISO-8859-2 file with one, "plików" shows as "plikĂłw", with no advice.
- With spaces, as in `nplurals = 2; plural = n>1;`, gettext ignores the rule, so 0 shows the wrong form.
  There's no advice.
- A `domain "d"` line, which msgfmt accepts, is a fault. It costs a good entry that comes straight below it.
- README.md offers `catalog_TRY`, but doesn't say that a result made with a heap has to be freed with that
  heap. A plain `catalog_drop_Compiled`, as in its example, then dies of SIGSEGV.
- pocat doesn't keep a catalog's permissions. Under `umask 077`, one that all users could read becomes private.
- `pocat list` prints "成功了" from msgfmt's BIG5 catalog as `成功\了`, which msgfmt refuses.

Already given in README.md or NOTES.md:

- **A `python-format` entry is held to C's rules.** `%2$d z %1$s` for `%s of %d` is kept with a warning, and
  Python raises an error on it. A correct `{0}%` for the `python-brace-format` "{0} percent" is left out.
- **A faulty line and then a blank one end the header,** so a charset and a plural rule below them are lost.
  An ISO-8859-2 file then loses its entries beyond ASCII, as it does if it says `ISO8859-2`. There's advice.
- `msgstr "A" #, fuzzy` keeps "A", and leaves out the next entry. A fuzzy flag also costs the next entry if
  its own was commented out by `#`. With a no-break space before "fuzzy", the flag means nothing.
- A lone msgctxt passes over a blank line, so the good entry below it is no longer found. There's no advice.
- An entry with no plural displaces a later one that has all its forms, so 5 shows "Jeden plik".
- A DOS end-of-file byte (26) on the last line costs the last entry, with advice.
