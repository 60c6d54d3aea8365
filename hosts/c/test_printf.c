// Compiles random pairs of formats, and asks glibc's own parser about each translation that's kept.
#include <ctype.h>
#include <printf.h>
#include <stdio.h>
#include <stdlib.h>
#include <string.h>

#include "catalog.h"

enum { PAIRS = 200000, MAX_ARGUMENTS = 32, MAX_FORMAT = 200, UNREAD = -1 };

#define COUNT(items) (sizeof items / sizeof *items)
#define ONE_OF(items) items[rand() % COUNT(items)]

static const char *const conversions[] = {
  "d", "5i", "-3u", "#x", "ld", "llu", "hd", "hhx", "zu", "jd", "c", "lc",
  "s", ".3s", "ls", "S", "p", "f", "'.2g", "Lf", "le", "Id",
};
static const char *const fragments[] = {
  "%", "%", "%", "%%", "1$", "2$", "3$", "*", ".", "0", "7", " ", "l", "h", "L", "d", "s", "f", "n", "m", "b",
};

static void check(bool is_true, const char *what, const char *original, const char *translation) {
  if (is_true) return;
  fprintf(stderr, "%s: \"%s\" as \"%s\"\n", what, original, translation);
  exit(1);
}

static bool is_kept(const char *original, const char *translation) {
  char source[3 * MAX_FORMAT];
  int size = sprintf(source, "#, c-format\nmsgid \"%s\"\nmsgstr \"%s\"\n", original, translation);
  catalog_CompiledOrTooLarge compiled = catalog_compile((catalog_Bytes){(uint8_t *)source, size});
  check(compiled.kind == catalog_CompiledOrTooLarge_ok, "not compiled", original, translation);

  catalog_U8List binary = compiled.ok.binary;
  catalog_EntryListOrUnreadable entries = catalog_read_entries((catalog_Bytes){binary.data, binary.size});
  check(entries.kind == catalog_EntryListOrUnreadable_ok, "not read back", original, translation);
  bool has_entry = entries.ok.size == 2;  // The first is the header.
  catalog_drop_EntryList(&entries.ok);
  catalog_drop_Compiled(&compiled.ok);
  return has_entry;
}

static size_t types_of(const char *format, int *types) {
  // printf reads %ls and %lc as wide, but this parser only says so of their synonyms, %S and %C.
  char respelled[MAX_FORMAT], *end = respelled;
  for (const char *at = format; *at; at++) {
    bool is_wide = at[0] == 'l' && (at[1] == 's' || at[1] == 'c');
    *end++ = is_wide ? toupper(*++at) : *at;
  }
  *end = 0;

  for (int i = 0; i < MAX_ARGUMENTS; i++) types[i] = UNREAD;
  return parse_printf_format(respelled, MAX_ARGUMENTS, types);
}

static bool is_safe(const char *original, const char *translation) {
  int passed[MAX_ARGUMENTS], read[MAX_ARGUMENTS];
  size_t read_count = types_of(translation, read);
  if (read_count > types_of(original, passed)) return false;
  for (size_t i = 0; i < read_count; i++) {
    if (read[i] == UNREAD || read[i] != passed[i]) return false;
  }
  return true;
}

// Half of the time it inserts a fragment, and otherwise it replaces a character with one.
static void damage(char *format) {
  char rest[MAX_FORMAT];
  size_t at = rand() % strlen(format);
  strcpy(rest, format + at + rand() % 2);
  strcpy(format + at, ONE_OF(fragments));
  strcat(format, rest);
}

int main(void) {
  int kept = 0;
  for (int pair = 0; pair < PAIRS; pair++) {
    char original[MAX_FORMAT] = "text", translation[MAX_FORMAT] = "text";
    const char *chosen[3];
    int count = rand() % 4, shift = rand() % 3;
    for (int i = 0; i < count; i++) {
      chosen[i] = ONE_OF(conversions);
      sprintf(original + strlen(original), " %%%s", chosen[i]);
    }

    strcpy(translation, rand() % 2 ? original : "text");
    if (strcmp(translation, original) != 0) {
      for (int i = 0; i < count; i++) {
        int at = (i + shift) % count;
        sprintf(translation + strlen(translation), " %%%d$%s", at + 1, chosen[at]);
      }
    }
    check(is_kept(original, translation), "a faithful translation was left out", original, translation);

    for (int faults = 1 + rand() % 3; faults > 0; faults--) damage(translation);
    if (is_kept(original, translation)) {
      check(is_safe(original, translation), "an unsafe translation was kept", original, translation);
      kept++;
    }
  }

  // The damage has to be harmless often, and harmful often, for this to have shown anything.
  printf("%d of %d damaged translations were kept\n", kept, PAIRS);
  return PAIRS / 5 < kept && kept < PAIRS / 5 * 4 ? 0 : 1;
}
