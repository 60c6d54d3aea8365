#include <stdio.h>
#include <string.h>
#include "catalog.h"

int main(void) {
  const char *po = "msgid \"%d files\"\nmsgstr \"%s Dateien\"\n";
  catalog_CompiledOrTooLarge result = catalog_compile((catalog_Bytes){(const uint8_t *)po, strlen(po)});
  if (result.kind == catalog_CompiledOrTooLarge_failed) return 1;  // It would be over 4 GiB.

  for (size_t i = 0; i < result.ok.advice.size; i++) {
    catalog_Advice advice = result.ok.advice.data[i];
    printf("line %ld: %.*s\n", (long)advice.line, (int)advice.message.size, advice.message.data);
  }
  printf("%zu bytes\n", result.ok.binary.size);  // Save these as a .mo file.
  catalog_drop_Compiled(&result.ok);
}
