// Compiles catalogs, and shows their messages as a real program would, through the C library's gettext
// and printf. Each of these ends the program if it fails.
#include <inttypes.h>
#include <libintl.h>

#include "catalog.h"

enum { MAX_SHOWN = 200 };

// The start of a PO file, with any more lines of its header.
#define UTF8_HEADER(more) "msgid \"\"\nmsgstr \"Content-Type: text/plain; charset=UTF-8\\n" more "\"\n\n"

// Takes main's arguments, which name a folder that has an xx/LC_MESSAGES, and has gettext look there.
void start_gettext(int count, char **args);

// The caller frees the result.
catalog_Compiled compile(const char *source);

// Has gettext use this catalog from now on, and frees it.
void install(catalog_Compiled compiled);

// Compiles a PO file, and has gettext use it from now on.
void use(const char *source);

// Checks what printf makes of a format and its arguments.
void expect_shown(const char *expected, const char *format, ...);
