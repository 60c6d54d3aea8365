// Shows messages from examples/pl.po as a real program would, through the C library's gettext. Its
// argument is a folder that has the compiled catalog in pl/LC_MESSAGES/demo.mo.
#include <locale.h>
#include <stdlib.h>

#include "test_support.h"

int main(int count, char **args) {
  setenv("LANGUAGE", "pl", 1);
  if (count != 2 || !setlocale(LC_ALL, "C.UTF-8")) return 2;
  bindtextdomain("demo", args[1]);
  textdomain("demo");

  expect_shown("Otwórz", gettext("menu\004Open"));
  expect_shown("Otwarte", gettext("door\004Open"));
  expect_shown("Open", gettext("Open"));
  expect_shown("Save", gettext("Save"));
  expect_shown("Quit", gettext("Quit"));

  expect_shown("Jeden plik", ngettext("%d file", "%d files", 1), 1);
  expect_shown("22 pliki", ngettext("%d file", "%d files", 22), 22);
  expect_shown("12 plików", ngettext("%d file", "%d files", 12), 12);

  expect_shown("Lalka, strona 7", gettext("Page %d of %s"), 7, "Lalka");
  expect_shown("Copied 512 bytes to disk", gettext("Copied %d bytes to %s"), 512, "disk");
  return 0;
}
