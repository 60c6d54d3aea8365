// Has gettext look up every short message in every short context, in a catalog that has only some of
// them. Its argument is a folder that has an xx/LC_MESSAGES.
#include <libintl.h>
#include <limits.h>
#include <locale.h>
#include <stdio.h>
#include <stdlib.h>
#include <string.h>

#include "catalog.h"

// These are prefixes of each other, and sort on both sides of byte 4, which ends a context, and of 128.
static const char *const words[] = {"", "\003", "\005", "A", "a", "a\003", "a\005", "aa", "aé", "é", "éa"};

// A context of WORDS stands for none.
enum { WORDS = sizeof words / sizeof *words, KEYS = WORDS * (WORDS + 1), HEADER = WORDS * WORDS };
typedef enum { MISSING, FUZZY, SINGULAR, PLURAL, WITH_MACRO, KINDS } Kind;

static bool write_catalog(const char *path, const Kind *kinds) {
  char *source;
  size_t size;
  FILE *po = open_memstream(&source, &size);
  for (int key = KEYS - 1; key >= 0; key--) {
    if (key == HEADER || kinds[key] == MISSING) continue;
    if (kinds[key] == FUZZY) fputs("#, fuzzy\n", po);
    if (key / WORDS < WORDS) fprintf(po, "msgctxt \"%s\"\n", words[key / WORDS]);
    fprintf(po, "msgid \"%s\"\n", words[key % WORDS]);
    const char *plural = kinds[key] == PLURAL ? "z" : kinds[key] == WITH_MACRO ? "%<PRIu64>" : NULL;
    if (plural) fprintf(po, "msgid_plural \"%s\" msgstr[0] \"one\" msgstr[1] \"%d\"\n", plural, key);
    else fprintf(po, "msgstr \"%d\"\n", key);
  }
  fclose(po);

  catalog_CompiledOrTooLarge compiled = catalog_compile((catalog_Bytes){(uint8_t *)source, size});
  free(source);
  if (compiled.kind != catalog_CompiledOrTooLarge_ok) return false;
  FILE *file = fopen(path, "wb");
  bool is_written = file && fwrite(compiled.ok.binary.data, compiled.ok.binary.size, 1, file) && !fclose(file);
  catalog_drop_Compiled(&compiled.ok);
  return is_written;
}

static bool finds_just_what_was_kept(const char *domain, const Kind *kinds) {
  for (int key = 0; key < KEYS; key++) {
    if (key == HEADER) continue;
    char wanted[20] = "", expected[20] = "untranslated";
    if (key / WORDS < WORDS) sprintf(wanted, "%s\004", words[key / WORDS]);
    strcat(wanted, words[key % WORDS]);
    if (kinds[key] != MISSING && kinds[key] != FUZZY) sprintf(expected, "%d", key);

    const char *found = dngettext(domain, wanted, "untranslated", 2);
    if (strcmp(found, expected) != 0) {
      fprintf(stderr, "%s, key %d: expected \"%s\", and found \"%s\"\n", domain, key, expected, found);
      return false;
    }
  }
  return true;
}

int main(int count, char **args) {
  setenv("LANGUAGE", "xx", 1);
  if (count != 2 || !setlocale(LC_ALL, "C.UTF-8")) return 2;

  // Without macros gettext uses binary search, and with them it uses the hash table.
  for (int round = 0; round < 100; round++) {
    Kind kinds[KEYS];
    for (int key = 0; key < KEYS; key++) kinds[key] = rand() % (round < 50 ? WITH_MACRO : KINDS);

    char domain[20], path[PATH_MAX];
    sprintf(domain, "lookup%d", round);
    snprintf(path, sizeof path, "%s/xx/LC_MESSAGES/%s.mo", args[1], domain);
    bindtextdomain(domain, args[1]);
    if (!write_catalog(path, kinds) || !finds_just_what_was_kept(domain, kinds)) return 1;
  }
  return 0;
}
