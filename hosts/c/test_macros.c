// Shows messages with macros through gettext and printf. A bad hash table makes gettext loop forever,
// so test/library.sh gives this a time limit.
#include <stdio.h>
#include <stdlib.h>

#include "test_support.h"

static void test_examples(void) {
  use("#, c-format\nmsgid \"Copied %<PRIu64> bytes to %s\"\nmsgstr \"Do %2$s skopiowano %1$<PRIu64> B\"\n\n"
      "msgid \"Quit\"\nmsgstr \"Koniec\"\n");
  expect_shown("Do a skopiowano 5000000000 B", gettext("Copied %" PRIu64 " bytes to %s"), UINT64_C(5000000000), "a");
  expect_shown("Koniec", gettext("Quit"));
  expect_shown("Open", gettext("Open"));

  use("#, c-format\nmsgid \"%<PRIu32> items\"\nmsgstr \"%#06<PRIx32>\"\n");
  expect_shown("0x00ff", gettext("%" PRIu32 " items"), UINT32_C(255));

  use("msgid \"%<PRIdMAX> left\"\nmsgstr \"Jeszcze %<PRIiMAX>\"\n\n"
      "msgid \"%<PRItime> left\"\nmsgstr \"Jeszcze %<PRIiMAX>\"\n");
  expect_shown("Jeszcze 2", gettext("%" PRIdMAX " left"), INTMAX_C(2));
  expect_shown("Jeszcze %<PRIiMAX>", "%s", gettext("%<PRItime> left"));

  use("#, no-c-format\nmsgid \"Type %<PRIu64>\"\nmsgstr \"Wpisz %<PRIu64>\"\n\n"
      "#, c-format\nmsgctxt \"%<PRIu8>\"\nmsgid \"%<PRIu8> as %%<PRIu8>\"\nmsgstr \"%<PRIu8> jako %%<PRIu8>\"\n");
  expect_shown("Wpisz %<PRIu64>", "%s", gettext("Type %<PRIu64>"));
  expect_shown("7 jako %<PRIu8>", gettext("%<PRIu8>\004%" PRIu8 " as %%<PRIu8>"), 7);

  use("#, c-format\nmsgctxt \"disk\"\nmsgid \"One block\"\nmsgid_plural \"%<PRIuMAX> blocks\"\n"
      "msgstr[0] \"Ein Block\"\nmsgstr[1] \"%<PRIuMAX> Blöcke\"\n\n"
      "msgctxt \"disk\"\nmsgid \"One block\"\nmsgstr \"Block\"\n");
  expect_shown("Ein Block", ngettext("disk\004One block", "%" PRIuMAX " blocks", 1), UINTMAX_C(1));
  expect_shown("3 Blöcke", ngettext("disk\004One block", "%" PRIuMAX " blocks", 3), UINTMAX_C(3));
  expect_shown("3 blocks", ngettext("One block", "%" PRIuMAX " blocks", 3), UINTMAX_C(3));

  // A machine that expands these alike may show any of their translations, so those agree.
  use("msgid \"%<PRIu64>\" msgstr \"=%<PRIu64>\" msgid \"%<PRIuMAX>\" msgstr \"=%<PRIuMAX>\"\n"
      "msgid \"%lu\" msgstr \"=%lu\"\n");
  expect_shown("=1", gettext("%" PRIu64), UINT64_C(1));
  expect_shown("=1", gettext("%" PRIuMAX), UINTMAX_C(1));
  expect_shown("=1", gettext("%lu"), 1ul);
}

#define TEST_MACRO(name, type)                                                             \
  use("msgid \"%*<" #name "> %s\" msgstr \"%3$s %2$0*1$<" #name ">%2$<" #name ">\"");      \
  sprintf(expected, "a %030" name "%" name, (type)number, (type)number);                   \
  expect_shown(expected, gettext("%*" name " %s"), 30, (type)number, "a");

#define TEST_SIZE(size, type)                                                              \
  TEST_MACRO(PRId##size, type) TEST_MACRO(PRIi##size, type)                                \
  TEST_MACRO(PRIo##size, u##type) TEST_MACRO(PRIu##size, u##type)                          \
  TEST_MACRO(PRIx##size, u##type) TEST_MACRO(PRIX##size, u##type)

#define TEST_BITS(bits)                                                                    \
  TEST_SIZE(bits, int##bits##_t) TEST_SIZE(LEAST##bits, int_least##bits##_t)               \
  TEST_SIZE(FAST##bits, int_fast##bits##_t)

static void test_every_macro(void) {
  const uint64_t number = 0x8192a3b4c5d6e7f8;
  char expected[MAX_SHOWN];
  TEST_BITS(8) TEST_BITS(16) TEST_BITS(32) TEST_BITS(64) TEST_SIZE(MAX, intmax_t) TEST_SIZE(PTR, intptr_t)
}

// Of every three messages, one is plain, one has a macro and one is missing.
static void test_table(const char *start, int count) {
  char *source;
  size_t size;
  FILE *po = open_memstream(&source, &size);
  for (int i = 0; i < count; i++) {
    if (i % 3 < 2) fprintf(po, "msgid \"%s%d%s\" msgstr \"%d\"\n", start, i, i % 3 ? "" : "%<PRIu64>", i);
  }
  fclose(po);
  use(source);
  free(source);

  for (int i = 0; i < count + 100; i++) {
    char id[MAX_SHOWN], number[20];
    sprintf(id, "%s%d%s", start, i, i % 3 ? "" : "%" PRIu64);
    sprintf(number, "%d", i);
    expect_shown(i < count && i % 3 < 2 ? number : id, "%s", gettext(id));
  }
}

int main(int count, char **args) {
  start_gettext(count, args);
  test_examples();
  test_every_macro();
  for (int size = 1; size < 10000; size += 1 + size / 20) {
    test_table("", size);
    test_table("Déjà vu, numéro ", size);
    test_table("\017\017\017\017\017\017\017é", size);  // This one's hash overflows 32 bits.
  }
  return 0;
}
