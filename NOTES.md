# Notes

## Rules that must always hold
1. No translation makes the program read an argument as the wrong type, or read one that it wasn't
   given. One catalog is safe on every machine, whatever sizes its macros have there. This holds
   for a program that uses the originals of any good, compared entry for that context and message.
2. A translation that's marked as needing review never reaches users.
3. The program finds a translation for every message that was kept, with macros or without, and never
   gets one from another context. It promptly gets the original for any other message.
4. When a faulty line belongs to my entry, none of that entry reaches users. But one faulty entry never
   costs me the valid entries around it.
5. If my translation is left out, I'm told why, and on which line.
6. A binary catalog reads back as exactly the entries that went in.
7. No file, however damaged, crashes or hangs the build tool.
8. If my file is in GBK, GB18030, BIG5, BIG5-HKSCS, SHIFT_JIS, SJIS, CP932, CP936, CP949, CP950 or
   JOHAB, and says so, none of its translations reaches users garbled.
9. Each form that I wrote is shown for the counts that I wrote it for, and one that's filled in is exactly
   my last.
10. pocat changes no file but the one that I named as its output.

README.md gives their limits.

## Other rules
These are the ones that neither SPEC.md nor README.md gives.

Placeholders
- Placeholders are C's printf's, as glibc has them, so "99% of" has one. An entry that's flagged for another
  language's, as with `python-format`, is treated like an unflagged one, and gets a warning if it's kept.
- A macro is `<PRI`, one of `d i o u x X`, a size and `>`. The size is 8, 16, 32 or 64, one of those
  after `LEAST` or `FAST`, or else `MAX` or `PTR`. It takes the place of an integer's length and
  conversion. Any other name, or a length before a macro, makes no placeholder.
- A macro's type is its size and its signedness. It never matches another size or an ordinary
  placeholder, and advice names it by a macro.
- Macros count in every entry whose placeholders are compared. In other entries, in contexts and in the
  header, they're plain text.
- Signedness and size are part of a type, so `%d`, `%u`, `%hd`, `%ld` and `%c` all differ. A `*` only
  matches a `*`.
- `%b` and `%B` take what `%u` takes in flags, widths and lengths, and only match at the same size.
- If the originals use a `*` argument only as a string's precision, a translation that uses it as a
  width or a number's precision is left out. A pointer counts as a number. A character doesn't, since
  printf ignores its precision.
- `%n`, a stray `%`, and a width or a number's precision over 4095 leave a translation out. In an
  original, they leave its entry out if it's flagged `c-format`, or has no format flag and printf could
  read it.
- `%Ld` and `%qd` count as `%lld`. If they're numbered, glibc reads an int, so they're treated as `%n` is.
- `%m` may have flags, and a width and a precision in digits. It reads no argument, and only its width
  is limited to 4095. With a `*` or an argument number, it's treated as `%n` is. A space is a flag, so
  "20% more" is a format, and needs `no-c-format`.
- If a form has a `%m` with a space, as in `%d% mehr`, any other fault in it is reported first.
- gettext turns `％` and `﹪` into `%` in a locale that lacks them. So after any spaces or digits, one
  has to be followed by CJK text or common punctuation, or else end the translation. In an EUC or
  GB2312 file, any such sign leaves a translation out.
- Every plural form is compared with the two originals together. If those disagree on an argument's
  type, the entry is left out. "One file" needn't show the count.

Entries
- An entry gets advice on its first fault only. One with no translation gets none, and nor does an
  obsolete one (`#~`).
- One bad or empty plural form leaves out the whole entry. The wrong number of forms is only a
  warning, since the header may be at fault.
- That warning gives the header's number, even if it's over 6, and every written form is kept. A number
  or a rule on a faulty line of the header doesn't count.
- Good entries after the one that's kept for a message are told that they're duplicates of it. Each of the
  others is told of one that it isn't safe for.
- Among duplicates, wide percent signs and a `%m` with a space count as they do for an entry's own originals.
  A macro in an entry that isn't compared would reach printf as plain text, so it's never safe for one that is.
- An empty context is different from none.
- Spaces and tabs can go before or inside the brackets of `msgstr[N]`.
- A string can't have byte 0 or 4, and can't go on to the next line by a backslash.
- A quote in a comment that follows a string is a fault even if it's escaped, or comes after a keyword.
  Nothing in that comment counts as a flag.
- Blank lines and comments are allowed inside an entry, but a blank line and a comment together end
  it. After a fault, so does a blank line alone. As in gettext, a lone msgctxt or line of flags belongs
  to the entry after it. But in the layouts that README.md lists, the entry below a lone msgctxt or
  fuzzy flag is kept without it.
- Flags other than `no-c-format` pass over blank lines. That one isn't stopped by a blank line on another
  side of a merge conflict.
- Every line that has no quotes, and isn't a comment, is reported. It spoils an entry that it's in the
  middle of, or that it belongs to by README.md's rule for faulty lines.
- A line that looks like a msgctxt or msgid with one typo in its keyword, or cut short there, counts as
  a misspelled keyword, whatever its quotes. So it spoils an entry that comes straight after it.
- For README.md's rule, a comment at the end of a line doesn't part it from the next, and a merge marker can
  be indented. A marker's label is ignored.
- Each side of a merge conflict is read, and its whole entries can be kept. Flags just above a conflict
  apply to every side. An entry that a conflict parts from its msgctxt, or from the end of its
  translation, is left out, with advice on the marker's line. This holds at any depth.
- Leaving out an entry is better than showing a cut-off one. A conflict that has lost its last marker may have
  ended anywhere below its `=======`, up to the end of the file or of the side that it's in. So if a wrapped
  translation, a loose string or a later plural form there could be the rest of an earlier side's last entry,
  that entry is left out. The same goes for each conflict in its last side, since the lost marker may be
  that one's.
- If a fuzzy entry has no msgstr, and another follows with no blank line or comment, that one counts
  as fuzzy too, since the flag may be its own. Comments don't count there if one is a `#|`.
- If an entry has a msgctxt and no msgstr, and the same msgid follows in that way with no msgctxt, both
  are left out. An empty msgid counts as the same as any.
- A fuzzy flag ends a translation if strings with no keyword come next, and either the translation is
  faulty or an entry follows them in that way. They may be what's left of its msgctxt or its `#|`.
- Flags follow `#,` or `#!`, as in gettext. A line of flags with a quote before its `#`, or in place of
  it, counts as a line with no quotes. Any such line that has the word "fuzzy" acts as that flag.
- A flag is dropped if a line with no quotes and then a blank line follow it, since its entry has been
  wrecked. A fuzzy flag below that line is kept.

The header
- It's kept even if it's fuzzy. Advice on its charset or its plural rule points to its msgstr.
- If a file has no other header, a faulty first entry is taken for it, so long as it has the usual
  `Content-Type: text/plain; charset=`. So a typo in its msgid or msgstr costs only that line.
- Text has to be valid UTF-8, unless the header names an ISO-8859, KOI8, EUC, Windows-125x or similar
  charset, whose bytes are kept as they are. Any other name, or none, is replaced by UTF-8. A charset is
  kept even if a bad plural rule shares its line.
- The charsets of rule 8 count in upper or lower case. In such a file, an entry with a byte beyond ASCII in its
  context, originals or forms gets advice to convert the file to UTF-8. As with invalid UTF-8, a syntax
  fault or a fuzzy flag is reported first. The header's own lines only have to be valid UTF-8.
- A plural rule that runs into a faulty line is left out whole.

Binary catalogs
- They're in GNU's MO format, written little-endian, and read in either byte order.
- If no kept entry has a macro, the catalog has revision 0.0 and no hash table. Otherwise it has revision
  0.1, and each entry with a macro in an original or a form goes in as system-dependent strings.
- System-dependent entries read back after the others, in the catalog's order, spelled as in a PO file.
  In our catalogs, they're sorted by that spelling.
- Revisions 0.0, 0.1 and 1.1 are read. Any other is refused, even 1.0.
- A system-dependent part has to be a macro or the flag `I`, which reads back as `I`. A catalog with
  system-dependent strings is refused if it lists any other part, even one that no string uses. We write
  `I` as plain text.
- One whose strings overlap, so that they add up to more than the file, is refused as damaged. A
  system-dependent part counts as the 8 bytes that refer to it.

pocat
- Its output is a new, ordinary file, with the permissions that the umask gives. If that name was a link
  to a catalog, the link is replaced, and the catalog that it led to stays as it was.
