#include "test_support.h"

#include <limits.h>
#include <locale.h>
#include <stdarg.h>
#include <stdio.h>
#include <stdlib.h>
#include <string.h>

static const char *folder;

static void fail(const char *what, const char *subject) {
  fprintf(stderr, "%s: %s\n", what, subject);
  exit(1);
}

void start_gettext(int count, char **args) {
  if (count != 2) fail("one folder is needed", args[0]);
  folder = args[1];
  setenv("LANGUAGE", "xx", 1);
  if (!setlocale(LC_ALL, "C.UTF-8")) fail("no such locale", "C.UTF-8");
}

catalog_Compiled compile(const char *source) {
  catalog_CompiledOrTooLarge result = catalog_compile((catalog_Bytes){(const uint8_t *)source, strlen(source)});
  if (result.kind != catalog_CompiledOrTooLarge_ok) fail("not compiled", source);
  return result.ok;
}

// gettext never loads a catalog twice, so each one gets a domain of its own.
void install(catalog_Compiled compiled) {
  static int count;
  char domain[20], path[PATH_MAX];
  sprintf(domain, "catalog%d", ++count);
  snprintf(path, sizeof path, "%s/xx/LC_MESSAGES/%s.mo", folder, domain);

  FILE *file = fopen(path, "wb");
  if (!file || !fwrite(compiled.binary.data, compiled.binary.size, 1, file) || fclose(file)) fail("not written", path);
  catalog_drop_Compiled(&compiled);
  bindtextdomain(domain, folder);
  textdomain(domain);
}

void use(const char *source) { install(compile(source)); }

void expect_shown(const char *expected, const char *format, ...) {
  char shown[MAX_SHOWN];
  va_list arguments;
  va_start(arguments, format);
  vsnprintf(shown, sizeof shown, format, arguments);
  va_end(arguments);
  if (strcmp(shown, expected) == 0) return;
  fprintf(stderr, "%s: expected \"%s\", and found \"%s\"\n", textdomain(NULL), expected, shown);
  exit(1);
}
