// Shows messages from examples/pl.po as a real program would, through the C library's gettext. Its
// argument is a folder that has the compiled catalog in pl/LC_MESSAGES/demo.mo.
#include <libintl.h>
#include <locale.h>
#include <stdio.h>
#include <stdlib.h>
#include <string.h>

static void expect(const char *found, const char *expected) {
  if (strcmp(found, expected) == 0) return;
  fprintf(stderr, "expected \"%s\", and found \"%s\"\n", expected, found);
  exit(1);
}

static void expect_files(int count, const char *expected) {
  char line[100];
  snprintf(line, sizeof line, ngettext("%d file", "%d files", count), count);
  expect(line, expected);
}

int main(int count, char **args) {
  setenv("LANGUAGE", "pl", 1);
  if (count != 2 || !setlocale(LC_ALL, "C.UTF-8")) return 2;
  bindtextdomain("demo", args[1]);
  textdomain("demo");

  expect(gettext("menu\004Open"), "Otwórz");
  expect(gettext("door\004Open"), "Otwarte");
  expect(gettext("Open"), "Open");
  expect(gettext("Save"), "Save");
  expect(gettext("Quit"), "Quit");

  expect_files(1, "Jeden plik");
  expect_files(22, "22 pliki");
  expect_files(12, "12 plików");

  char line[100];
  snprintf(line, sizeof line, gettext("Page %d of %s"), 7, "Lalka");
  expect(line, "Lalka, strona 7");
  snprintf(line, sizeof line, gettext("Copied %d bytes to %s"), 512, "disk");
  expect(line, "Copied 512 bytes to disk");
  return 0;
}
