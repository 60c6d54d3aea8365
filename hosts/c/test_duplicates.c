// Shows messages that have several entries, through gettext and printf.
#include "test_support.h"

#define FILES(placeholder) \
  "msgid \"One file\" msgid_plural \"" placeholder " files\" msgstr[0] \"Jeden plik\" msgstr[1] \"" placeholder " pliki\"\n"

#define OPEN_CONFLICT \
  UTF8_HEADER("") "<<<<<<< ours\nmsgid \"Open\"\nmsgstr \"Otwórz\"\n=======\nmsgid \"Open\"\nmsgstr \"Otwieraj\"\n\n"

int main(int count, char **args) {
  start_gettext(count, args);

  use(FILES("%s") FILES("%d"));
  expect_shown("5 files", ngettext("One file", "%d files", 5), 5);

  use("#, no-c-format\nmsgid \"%d files\" msgstr \"%s pliki\"\nmsgid \"%d files\" msgstr \"%d pliki\"\n");
  expect_shown("5 pliki", gettext("%d files"), 5);

  use(FILES("%d") "msgid \"One file\" msgstr \"Plik\"\n");
  expect_shown("5 pliki", ngettext("One file", "%d files", 5), 5);
  expect_shown("Jeden plik", gettext("One file"));

  use(UTF8_HEADER("") "msgid \"One file\" msgid_plural \"%d files\" msgstr[0] \"%d plik\" msgstr[1] \"%d pliki\"\n"
      "msgid \"One file\" msgstr \"Plik\"\n");
  expect_shown("Plik", ngettext("One file", "%d files", 5), 5);

  // Entries in different contexts aren't duplicates.
  use(UTF8_HEADER("") "msgctxt \"disk\" " FILES("%s") FILES("%d"));
  expect_shown("5 pliki", ngettext("One file", "%d files", 5), 5);

  // The first one's macro would be plain text, which printf doesn't understand.
  use("#, no-c-format\n" FILES("%<PRIu64> %s") FILES("%<PRIu64> %s"));
  expect_shown("5 a pliki", ngettext("One file", "%" PRIu64 " %s files", 5), UINT64_C(5), "a");

  // This conflict has lost its last marker, so a wrapped translation could be the rest of its first side.
  use(OPEN_CONFLICT "msgid \"Quit\"\nmsgstr \"\"\n\"Koniec\"\n");
  expect_shown("Otwieraj", gettext("Open"));
  expect_shown("Koniec", gettext("Quit"));

  use(OPEN_CONFLICT "msgid \"Quit\"\nmsgstr \"Koniec\"\n");
  expect_shown("Otwórz", gettext("Open"));
  return 0;
}
