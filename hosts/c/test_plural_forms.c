// Shows entries that lack some of their plural forms, through gettext and printf.
#include <stdio.h>

#include "test_support.h"

#define HEADER(forms) UTF8_HEADER("Plural-Forms: " forms "\\n")

#define TWO_POLISH_FORMS                                                                            \
  HEADER("nplurals=3; plural=n==1 ? 0 : n%10>=2 && n%10<=4 && (n%100<10 || n%100>=20) ? 1 : 2;")    \
  "#, c-format\nmsgid \"One file\"\nmsgid_plural \"%d files\"\nmsgstr[0] \"Jeden plik\"\nmsgstr[1] \"%d pliki\"\n"

int main(int count, char **args) {
  start_gettext(count, args);

  use(TWO_POLISH_FORMS);
  expect_shown("Jeden plik", ngettext("One file", "%d files", 1), 1);
  expect_shown("2 pliki", ngettext("One file", "%d files", 2), 2);
  expect_shown("5 pliki", ngettext("One file", "%d files", 5), 5);

  use(TWO_POLISH_FORMS "msgstr[2] \"%d plików\"\n");
  expect_shown("5 plików", ngettext("One file", "%d files", 5), 5);

  use(HEADER("nplurals=3333333333; plural=n==1 ? 0 : n<5 ? 1 : 2;")
      "msgid \"One file\"\nmsgid_plural \"%d files\"\nmsgstr[0] \"Jeden plik\"\nmsgstr[1] \"%d pliki\"\n");
  expect_shown("5 pliki", ngettext("One file", "%d files", 5), 5);

  use(HEADER("nplurals=6; plural=n<5 ? n : 5;")
      "msgctxt \"disk\"\nmsgid \"One block\"\nmsgid_plural \"%<PRIu64> blocks\"\n"
      "msgstr[0] \"A\"\nmsgstr[1] \"B\"\nmsgstr[2] \"C %<PRIu64>\"\n");
  expect_shown("A", ngettext("disk\004One block", "%" PRIu64 " blocks", 0), UINT64_C(0));
  expect_shown("B", ngettext("disk\004One block", "%" PRIu64 " blocks", 1), UINT64_C(1));
  for (uint64_t blocks = 2; blocks <= 100; blocks++) {
    char expected[MAX_SHOWN];
    sprintf(expected, "C %" PRIu64, blocks);
    expect_shown(expected, ngettext("disk\004One block", "%" PRIu64 " blocks", blocks), blocks);
  }
  return 0;
}
