// Has gettext look up every short message in every short context, in a catalog that has only some of
// them. Its argument is a folder that has an xx/LC_MESSAGES.
#include <stdio.h>
#include <stdlib.h>
#include <string.h>

#include "test_support.h"

// These are prefixes of each other, and sort on both sides of byte 4, which ends a context, and of 128.
static const char *const words[] = {"", "\003", "\005", "A", "a", "a\003", "a\005", "aa", "aé", "é", "éa"};

// A context of WORDS stands for none.
enum { WORDS = sizeof words / sizeof *words, KEYS = WORDS * (WORDS + 1), HEADER = WORDS * WORDS };
typedef enum { MISSING, FUZZY, SINGULAR, PLURAL, WITH_MACRO, KINDS } Kind;

static void use_entries(const Kind *kinds) {
  char *source;
  size_t size;
  FILE *po = open_memstream(&source, &size);
  for (int key = KEYS - 1; key >= 0; key--) {
    if (key == HEADER || kinds[key] == MISSING) continue;
    if (kinds[key] == FUZZY) fputs("#, fuzzy\n", po);
    if (key / WORDS < WORDS) fprintf(po, "msgctxt \"%s\"\n", words[key / WORDS]);
    fprintf(po, "msgid \"%s\"\n", words[key % WORDS]);
    const char *plural = kinds[key] == PLURAL ? "z" : kinds[key] == WITH_MACRO ? "%<PRIu64>" : NULL;
    if (plural) fprintf(po, "msgid_plural \"%s\" msgstr[0] \"one\" msgstr[1] \"%d\"\n", plural, key);
    else fprintf(po, "msgstr \"%d\"\n", key);
  }
  fclose(po);
  use(source);
  free(source);
}

static void expect_just_what_was_kept(const Kind *kinds) {
  for (int key = 0; key < KEYS; key++) {
    if (key == HEADER) continue;
    char wanted[20] = "", expected[20] = "untranslated";
    if (key / WORDS < WORDS) sprintf(wanted, "%s\004", words[key / WORDS]);
    strcat(wanted, words[key % WORDS]);
    if (kinds[key] != MISSING && kinds[key] != FUZZY) sprintf(expected, "%d", key);
    expect_shown(expected, "%s", ngettext(wanted, "untranslated", 2));
  }
}

int main(int count, char **args) {
  start_gettext(count, args);

  // Without macros gettext uses binary search, and with them it uses the hash table.
  for (int round = 0; round < 100; round++) {
    Kind kinds[KEYS];
    for (int key = 0; key < KEYS; key++) kinds[key] = rand() % (round < 50 ? WITH_MACRO : KINDS);
    use_entries(kinds);
    expect_just_what_was_kept(kinds);
  }
  return 0;
}
