// Checks what the proofs take on trust about a header: that the grammar of plural rules is gettext's,
// and that no charset on the list can hide a placeholder. Its argument is a folder that has an
// xx/LC_MESSAGES, and its input has the name of a charset on each line.
#include <errno.h>
#include <iconv.h>
#include <stdio.h>
#include <stdlib.h>
#include <string.h>

#include "test_support.h"

// gettext keeps every catalog that it loads mapped, so there can't be many more rules.
enum { RULES = 4000, MAX_RULE = 500 };

#define ONE_OF(items) items[rand() % (sizeof items / sizeof *items)]

static void check(bool is_true, const char *what, const char *subject) {
  if (is_true) return;
  fprintf(stderr, "%s: %s\n", what, subject);
  exit(1);
}

static catalog_Compiled compile_header(const char *charset, const char *setting, const char *rule) {
  char source[2 * MAX_RULE];
  sprintf(source,
    "msgid \"\" msgstr \"charset=%s\\nnplurals=3; %s%s;\\n\"\n"
    "msgid \"a\" msgid_plural \"as\" msgstr[0] \"0\" msgstr[1] \"1\" msgstr[2] \"2\"\n",
    charset, setting, rule);
  return compile(source);
}

static bool is_kept(const char *charset, const char *rule) {
  catalog_Compiled compiled = compile_header(charset, "plural=", rule);
  bool has_advice = compiled.advice.size > 0;
  catalog_drop_Compiled(&compiled);
  return !has_advice;
}

// Makes gettext use a catalog with this rule, even one that the library would leave out.
static void use_rule(const char *rule) {
  catalog_Compiled compiled = compile_header("UTF-8", "plural#", rule);
  uint8_t *mark = compiled.binary.data + compiled.binary.size - 1;
  while (*mark != '#') mark--;
  *mark = '=';
  install(compiled);
}

static const char *const operands[] = {"n", "n", "0", "1", "10", "007", "4294967295", "18446744073709551616"};
static const char *const operators[] = {
  "/", "%", " / ", " %\t", "*", "+", "-", "<", ">", "<=", ">=", " == ", "!=", "&&", " || ",
};

static char *write_expression(char *out, int depth) {
  switch (depth == 0 ? 0 : rand() % 6) {
    case 0: return stpcpy(out, ONE_OF(operands));
    case 1: return write_expression(stpcpy(out, "!"), depth - 1);
    case 2: return stpcpy(write_expression(stpcpy(out, "("), depth - 1), ")");
    case 3:
      out = stpcpy(write_expression(out, depth - 1), " ? ");
      return write_expression(stpcpy(write_expression(out, depth - 1), ":"), depth - 1);
    default: return write_expression(stpcpy(write_expression(out, depth - 1), ONE_OF(operators)), depth - 1);
  }
}

static void test_rules(void) {
  int kept = 0, malformed = 0;
  for (int round = 0; round < RULES; round++) {
    char rule[MAX_RULE], unreached[MAX_RULE + 4];
    size_t size = write_expression(rule, 2) - rule;
    const char typos[] = "n0 ()?:!=<&|/-x";
    if (round % 2) rule[rand() % size] = typos[rand() % strlen(typos)];

    // gettext uses English's rule if it can't parse a catalog's, and that never gives form 2.
    sprintf(unreached, "1?2:%s", rule);
    use_rule(unreached);
    bool is_parsed = *ngettext("a", "as", 1) == '2';
    malformed += !is_parsed;
    if (!is_kept("UTF-8", rule)) {
      check(!is_parsed || strpbrk(rule, "/%"), "a good rule was left out", rule);
      continue;
    }

    // A division by zero would end this program with SIGFPE.
    check(is_parsed, "a malformed rule was kept", rule);
    use_rule(rule);
    for (int count = -1; count <= 11; count++) check(*ngettext("a", "as", count) != 'a', "no form was found", rule);
    kept++;
  }

  printf("of %d plural rules, %d were kept and %d were malformed\n", RULES, kept, malformed);
  check(kept > RULES / 5 && malformed > RULES / 5 && kept + malformed < RULES, "too few of one kind", "rules");
}

// Tries each way to finish a character. A byte under 128 has to be that ASCII character, and can't be
// part of another. Nor can any other character become ASCII.
static void check_characters(iconv_t decoder, const char *charset, unsigned char *bytes, size_t size) {
  for (int last = 1; last < 256; last++) {
    bytes[size - 1] = last;
    unsigned char decoded[16];
    char *in = (char *)bytes, *out = (char *)decoded;
    size_t left = size, room = sizeof decoded;
    int error = iconv(decoder, &in, &left, &out, &room) == (size_t)-1 ? errno : 0;
    iconv(decoder, NULL, NULL, &out, &room);
    size_t count = sizeof decoded - room;
    if (size == 1 && last < 128) {
      check(!error && count == 1 && decoded[0] == last, "a charset changes ASCII", charset);
    } else if (!error) {
      check(last >= 128, "a charset has ASCII inside a character", charset);
      for (size_t i = 0; i < count; i++) check(decoded[i] >= 128, "a charset hides ASCII", charset);
    } else if (error == EINVAL && size < 3) {
      check_characters(decoder, charset, bytes, size + 1);
    }
  }
}

static void test_charsets(void) {
  int kept = 0;
  char charset[100];
  while (scanf("%99s", charset) == 1) {
    if (!is_kept(charset, "n")) continue;

    iconv_t decoder = iconv_open("UTF-8", charset);
    check(decoder != (iconv_t)-1, "iconv can't read a charset", charset);
    unsigned char bytes[3];
    check_characters(decoder, charset, bytes, 1);
    iconv_close(decoder);
    kept++;
  }

  check(kept == 42, "iconv should know each of the 42 names", "charsets");
}

int main(int count, char **args) {
  start_gettext(count, args);
  test_rules();
  test_charsets();
  return 0;
}
