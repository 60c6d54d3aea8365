// Shows translations of %b and %B through gettext and printf.
#include "test_support.h"

int main(int count, char **args) {
  start_gettext(count, args);

  use("msgid \"Mask %b\"\nmsgstr \"Maska %s\"\n");
  expect_shown("Mask 101", gettext("Mask %b"), 5);

  use("#, c-format\nmsgid \"Mask %b\"\nmsgstr \"Maska %#B\"\n");
  expect_shown("Maska 0B101", gettext("Mask %b"), 5);
  return 0;
}
