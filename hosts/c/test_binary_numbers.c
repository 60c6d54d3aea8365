// Shows translations of %b and %B through gettext and printf.
#include "test_support.h"

int main(int count, char **args) {
  start_gettext(count, args);

  use("msgid \"Mask %b\"\nmsgstr \"Maska %s\"\n");
  expect_shown("Mask 101", gettext("Mask %b"), 5);

  use("#, c-format\nmsgid \"Mask %b\"\nmsgstr \"Maska %#B\"\n");
  expect_shown("Maska 0B101", gettext("Mask %b"), 5);

  use(UTF8_HEADER("") "msgid \"Bits %hhb of %<PRIu8>\"\nmsgstr \"%2$<PRIx8>: %1$08hhB\"\n");
  expect_shown("ff: 00000101", gettext("Bits %hhb of %" PRIu8), 5, 255);
  return 0;
}
