// Runs a catalog far larger than any real one, and files that are built to be slow. test/library.sh
// gives it a time limit that a quadratic step would overrun.
#include <stdio.h>
#include <stdlib.h>
#include <time.h>

#include "catalog.h"

enum { REPEATS = 300000 };

// A file is `start`, then `first` many times, then `middle`, then `second` many times, then `end`.
// A repeated part can show its number, as %d.
typedef struct {
  const char *name, *start, *first, *middle, *second, *end;
  size_t kept, left_out;
} Case;

#define HEADER(forms) "msgid \"\" msgstr \"nplurals=" #forms "; plural=n;\"\n"

static const Case cases[] = {
  {"ordinary entries", "", "#: a.c:1\n#, c-format\nmsgid \"%%s has %%d of %d\"\nmsgstr \"%%2$d bei %%1$s\"\n\n",
   "", "", "", REPEATS, 0},
  {"entries with macros", "", "msgid \"%%s has %%<PRIu64> of %d\"\nmsgstr \"%%2$<PRIu64> bei %%1$s\"\n\n",
   "", "msgid \"%d\"\nmsgstr \"a\"\n", "", 2 * REPEATS, 0},
  {"macros", "msgid \"", "%%<PRIuLEAST16>%%%%<", "\"\nmsgstr \"", "%%%d$<PRIxLEAST16>", "\"", 1, 0},
  {"duplicates", "", "msgid \"a\"\nmsgstr \"%d\"\n", "", "", "", 1, REPEATS - 1},
  {"duplicates that all clash", "", "msgid \"a\" msgid_plural \"%%.%ds\" msgstr[0] \"%%.1s\"\n", "", "",
   "msgid \"a\" msgid_plural \"%d\" msgstr[0] \"%d\"\n", 0, REPEATS + 1},
  {"duplicates with many precisions", "",
   "msgid \"a\" msgid_plural \"%%s\" msgstr[0] \"%%.%d0s\"\n", "",
   "msgid \"a\" msgid_plural \"%%.%ds\" msgstr[0] \"%%.1s\"\n", "", 1, 2 * REPEATS - 1},
  {"duplicates of a long translation", "msgid \"%s\" msgstr \"", "%%1$.%ds", "\"\n", "msgid \"%%s\" msgstr \"%d\"\n",
   "", 1, REPEATS},
  {"pairs of duplicates", "", "msgid \"%%s %d\" msgstr \"%%s\"\n", "", "msgid \"%%s %d\" msgstr \"%%s\"\n", "", REPEATS,
   REPEATS},
  {"one long string", "msgid \"a\"\nmsgstr \"\"\n", "\"\\\"line\\n\"\n", "", "\n\"more\"\n", "", 1, 0},
  {"one long line", "", "msgid \"%d\" msgstr \"\\101\" ", "", "", "", REPEATS, 0},
  {"placeholders", "msgid \"", "%%s", "\"\nmsgstr \"", "%%%d$s", "\"", 1, 0},
  {"stars", "msgid \"", "%%*.*s%%#m", "\"\nmsgstr \"", "%%*.*s", "\"", 1, 0},
  {"placeholders and plural forms", "msgid \"a\"\nmsgid_plural \"", "%%s", "\"\nmsgstr[0] \"a\"\n",
   "msgstr[%d] \"%%s\"\n", "", 1, 0},
  {"missing forms", HEADER(6), "msgid \"%d\" msgid_plural \"b\" msgstr[0] \"c\"\n", "", "", "", REPEATS, 0},
  {"too many missing forms", HEADER(100000), "msgid \"%d\" msgid_plural \"b\" msgstr[0] \"c\"\n", "", "", "",
   REPEATS, 0},
  {"too many copies of a long form", HEADER(100000) "msgid \"a\" msgid_plural \"b\" msgstr[0] \"", "word ", "", "",
   "\"", 1, 0},
  {"millions of missing forms", HEADER(10000000) "msgid \"a\" msgid_plural \"b\" msgstr[0] \"c\"", "", "", "", "", 1, 0},
  {"faulty paragraphs", "msgid \"a\"\nmsgstr \"b\"\n", "\n\"fine\"\n", "", "\n\"unclosed\n", "", 1, REPEATS},
  {"slips", "msgid \"a\"\nmsgstr \"b\"\n", "msgsrt[%d] \"c\"\n", "", "\"unclosed\n", "", 0, 1},
  {"slips that a far msgid excuses", "", "msgstr[1] \"a\"\nmsgsrt \"b\"\n", "", "",
   "msgstr[1] \"a\"\nmsgid \"c\"\nmsgstr \"d\"\n", 1, REPEATS + 1},
  {"sides of a conflict", "<<<<<<<\n", "=======\n\"a\"\n", "", "", ">>>>>>>\n", 0, REPEATS + 3},
  {"conflicts in first sides", "", "<<<<<<<\n", "", "=======\nmsgid \"%d\" msgstr \"a\"\n>>>>>>>\n", "", REPEATS,
   3 * REPEATS},
  {"conflicts with no last marker", "", "<<<<<<<\nmsgid \"%d\" msgstr \"a\"\n=======\n", "", "\n", "", REPEATS,
   2 * REPEATS},
  {"loose strings in conflicts", "", "<<<<<<<\n=======\n\"a\"\n", "", "", "", 0, 2 * REPEATS + 1},
  {"header lines", "msgid \"\"\nmsgstr \"\"\n", "\"charset=%d\\n\"\n", "", "\"plural=n/0\\n\"\n", "", 0, 2},
};

static void fail(const Case *test, const char *what) {
  fprintf(stderr, "%s: %s\n", test->name, what);
  exit(1);
}

static void write_repeats(FILE *file, const Case *test) {
  fputs(test->start, file);
  for (int i = 1; i <= REPEATS; i++) fprintf(file, test->first, i);
  fputs(test->middle, file);
  for (int i = 1; i <= REPEATS; i++) fprintf(file, test->second, i);
  fputs(test->end, file);
}

static const Case one_hash = {.name = "keys with one hash", .kept = REPEATS + 1};

// A hash is shifted by 4 bits for each byte, so these pairs all add the same to it.
static void write_one_hash(FILE *file, const Case *test) {
  static const char *const pairs[] = {"aq", "ba", "cQ", "dA"};
  fputs("msgid \"%<PRIu8>\" msgstr \"%<PRIu8>\"\n", file);
  for (size_t i = 1; i < test->kept; i++) {
    fputs("msgid \"", file);
    for (int shift = 0; shift < 20; shift += 2) fputs(pairs[i >> shift & 3], file);
    fputs("\" msgstr \"a\"\n", file);
  }
}

static void run(const Case *test, void write_source(FILE *, const Case *)) {
  char *source;
  size_t size;
  FILE *file = open_memstream(&source, &size);
  write_source(file, test);
  fclose(file);

  clock_t start = clock();
  catalog_CompiledOrTooLarge compiled = catalog_compile((catalog_Bytes){(uint8_t *)source, size});
  if (compiled.kind != catalog_CompiledOrTooLarge_ok) fail(test, "not compiled");
  catalog_U8List binary = compiled.ok.binary;
  catalog_EntryListOrUnreadable entries = catalog_read_entries((catalog_Bytes){binary.data, binary.size});
  if (entries.kind != catalog_EntryListOrUnreadable_ok) fail(test, "not read back");
  printf("%s: %zu KB in %ld ms\n", test->name, size / 1000, (long)((clock() - start) * 1000 / CLOCKS_PER_SEC));

  size_t left_out = 0;
  for (size_t i = 0; i < compiled.ok.advice.size; i++) {
    left_out += compiled.ok.advice.data[i].severity == catalog_Severity_left_out;
  }
  if (entries.ok.size != test->kept + 1) fail(test, "wrong number of entries");
  if (left_out != test->left_out) fail(test, "wrong amount of advice");

  catalog_drop_EntryList(&entries.ok);
  catalog_drop_Compiled(&compiled.ok);
  free(source);
}

int main(void) {
  for (size_t i = 0; i < sizeof cases / sizeof *cases; i++) run(&cases[i], write_repeats);
  run(&one_hash, write_one_hash);
  return 0;
}
