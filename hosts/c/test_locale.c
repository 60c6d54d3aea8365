// In a locale that lacks a character, gettext puts similar ones in its place. This converts
// translations as it does for ASCII, and checks that none that's kept gains or loses a placeholder.
#include <iconv.h>
#include <locale.h>
#include <printf.h>
#include <stdio.h>
#include <string.h>
#include <wchar.h>

#include "test_support.h"

enum { MAX_TEXT = 100, LAST_CHARACTER = 0x1ffff };
enum { COUNT_AT = 8 };  // Where a catalog has its number of entries.

#define COUNT(items) (sizeof items / sizeof *items)

// Each character is tried between each of these pairs. All of them go with the original "%d".
static const char *const frames[][2] = {
  {"%d", "s"}, {"%d％", ""}, {"%d％", "s"}, {"%d﹪ 2", "s"}, {"％", "%d"}, {"%d", "％s"},
};
static const char *const charsets[] = {"UTF-8", "EUC-JP", "EUC-KR", "EUC-TW", "GB2312"};

static bool convert(iconv_t converter, char *text, char *out) {
  size_t left = strlen(text) + 1, room = MAX_TEXT;
  return iconv(converter, &text, &left, &out, &room) != (size_t)-1;
}

static bool is_kept(const char *charset, const char *translation) {
  char source[3 * MAX_TEXT];
  sprintf(source, "msgid \"\" msgstr \"charset=%s\" msgid \"%%d\" msgstr \"%s\"", charset, translation);
  catalog_Compiled compiled = compile(source);
  bool has_entry = compiled.binary.data[COUNT_AT] == 2;  // This counts the header too.
  catalog_drop_Compiled(&compiled);
  return has_entry;
}

static bool reads_one_int(const char *format) {
  int type;
  return parse_printf_format(format, 1, &type) == 1 && type == PA_INT;
}

static bool test_charset(const char *charset) {
  iconv_t encoder = iconv_open(charset, "UTF-8"), to_ascii = iconv_open("ASCII//TRANSLIT", charset);
  for (wint_t character = ' '; character <= LAST_CHARACTER; character++) {
    for (size_t i = 0; i < COUNT(frames); i++) {
      char text[MAX_TEXT], translation[MAX_TEXT], shown[MAX_TEXT];
      if (sprintf(text, "%s%lc%s", frames[i][0], character, frames[i][1]) < 0) continue;
      if (!convert(encoder, text, translation) || !convert(to_ascii, translation, shown)) continue;

      // The first frame has no wide sign, so nothing else beyond ASCII may be taken for one.
      bool is_safe = reads_one_int(shown);
      if (is_safe && (i > 0 || character < 0x100)) continue;
      if (is_kept(charset, translation) != is_safe) {
        fprintf(stderr, "in %s, \"%s\" was wrongly %s\n", charset, text, is_safe ? "left out" : "kept");
        return false;
      }
    }
  }
  iconv_close(encoder);
  iconv_close(to_ascii);
  return true;
}

int main(void) {
  if (!setlocale(LC_ALL, "C.UTF-8")) return 2;
  for (size_t i = 0; i < COUNT(charsets); i++) {
    if (!test_charset(charsets[i])) return 1;
  }
  return 0;
}
