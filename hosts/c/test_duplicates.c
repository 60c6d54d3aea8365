// Shows messages that have several entries, through gettext and printf.
#include "test_support.h"

#define FILES(placeholder) \
  "msgid \"One file\" msgid_plural \"" placeholder " files\" msgstr[0] \"Jeden plik\" msgstr[1] \"" placeholder " pliki\"\n"

int main(int count, char **args) {
  start_gettext(count, args);

  use(FILES("%s") FILES("%d"));
  expect_shown("5 files", ngettext("One file", "%d files", 5), 5);

  use("#, no-c-format\nmsgid \"%d files\" msgstr \"%s pliki\"\nmsgid \"%d files\" msgstr \"%d pliki\"\n");
  expect_shown("5 pliki", gettext("%d files"), 5);

  use(FILES("%d") "msgid \"One file\" msgstr \"Plik\"\n");
  expect_shown("5 pliki", ngettext("One file", "%d files", 5), 5);
  expect_shown("Jeden plik", gettext("One file"));

  // The first one's macro would be plain text, which printf doesn't understand.
  use("#, no-c-format\n" FILES("%<PRIu64> %s") FILES("%<PRIu64> %s"));
  expect_shown("5 a pliki", ngettext("One file", "%" PRIu64 " %s files", 5), UINT64_C(5), "a");
  return 0;
}
