// Compiles random formats and translations, and asks glibc what each of them reads.
#undef _FORTIFY_SOURCE  // Some formats skip an argument on purpose.
#include <ctype.h>
#include <printf.h>
#include <stdio.h>
#include <stdlib.h>
#include <string.h>

#include "test_support.h"

enum { PAIRS = 200000, MAX_ARGUMENTS = 32, MAX_FORMAT = 200, UNREAD = -1 };

#define COUNT(items) (sizeof items / sizeof *items)
#define ONE_OF(items) items[rand() % COUNT(items)]

static const char *const conversions[] = {
  "d", "5i", "-3u", "#x", "ld", "llu", "hd", "hhx", "zu", "jd", "c", "lc",
  "s", ".3s", "ls", "S", "p", "f", "'.2g", "Lf", "le", "Id", "b", "#08lB",
};
static const char *const fragments[] = {
  "%", "%", "%", "%%", "1$", "2$", "3$", "*", ".", "0", "7", " ", "l", "h", "L", "d", "s", "f", "n", "m", "b",
};

static void check(bool is_true, const char *what, const char *original, const char *translation) {
  if (is_true) return;
  fprintf(stderr, "%s: \"%s\" as \"%s\"\n", what, original, translation);
  exit(1);
}

static void check_entry(bool is_true, const char *what, const char *source) {
  if (is_true) return;
  fprintf(stderr, "%s:\n%s", what, source);
  exit(1);
}

static bool is_entry_kept(const char *source) {
  catalog_Compiled compiled = compile(source);
  catalog_U8List binary = compiled.binary;
  catalog_EntryListOrUnreadable entries = catalog_read_entries((catalog_Bytes){binary.data, binary.size});
  check_entry(entries.kind == catalog_EntryListOrUnreadable_ok, "not read back", source);
  bool has_entry = entries.ok.size == 2;  // The first is the header.
  catalog_drop_EntryList(&entries.ok);
  catalog_drop_Compiled(&compiled);
  return has_entry;
}

static bool is_kept(const char *original, const char *translation) {
  char source[3 * MAX_FORMAT];
  sprintf(source, "#, c-format\nmsgid \"%s\"\nmsgstr \"%s\"\n", original, translation);
  return is_entry_kept(source);
}

static size_t types_of(const char *format, int *types) {
  // printf reads %ls and %lc as wide, but this parser only says so of their synonyms, %S and %C.
  char respelled[MAX_FORMAT], *end = respelled;
  for (const char *at = format; *at; at++) {
    bool is_wide = at[0] == 'l' && (at[1] == 's' || at[1] == 'c');
    *end++ = is_wide ? toupper(*++at) : *at;
  }
  *end = 0;

  for (int i = 0; i < MAX_ARGUMENTS; i++) types[i] = UNREAD;
  return parse_printf_format(respelled, MAX_ARGUMENTS, types);
}

static bool is_safe(const char *original, const char *translation) {
  int passed[MAX_ARGUMENTS], read[MAX_ARGUMENTS];
  size_t read_count = types_of(translation, read);
  if (read_count > types_of(original, passed)) return false;
  for (size_t i = 0; i < read_count; i++) {
    if (read[i] == UNREAD || read[i] != passed[i]) return false;
  }
  return true;
}

// Half of the time it inserts a fragment, and otherwise it replaces a character with one.
static void damage(char *format) {
  char rest[MAX_FORMAT];
  size_t at = rand() % strlen(format);
  strcpy(rest, format + at + rand() % 2);
  strcpy(format + at, ONE_OF(fragments));
  strcat(format, rest);
}

static bool test_pairs(void) {
  int kept = 0;
  for (int pair = 0; pair < PAIRS; pair++) {
    char original[MAX_FORMAT] = "text", translation[MAX_FORMAT] = "text";
    const char *chosen[3];
    int count = rand() % 4, shift = rand() % 3;
    for (int i = 0; i < count; i++) {
      chosen[i] = ONE_OF(conversions);
      sprintf(original + strlen(original), " %%%s", chosen[i]);
    }

    strcpy(translation, rand() % 2 ? original : "text");
    if (strcmp(translation, original) != 0) {
      for (int i = 0; i < count; i++) {
        int at = (i + shift) % count;
        sprintf(translation + strlen(translation), " %%%d$%s", at + 1, chosen[at]);
      }
    }
    check(is_kept(original, translation), "a faithful translation was left out", original, translation);

    for (int faults = 1 + rand() % 3; faults > 0; faults--) damage(translation);
    if (is_kept(original, translation)) {
      check(is_safe(original, translation), "an unsafe translation was kept", original, translation);
      kept++;
    }
  }

  // The damage has to be harmless often, and harmful often, for this to have shown anything.
  printf("%d of %d damaged translations were kept\n", kept, PAIRS);
  return PAIRS / 5 < kept && kept < PAIRS / 5 * 4;
}

// printf reads these too, though no translation may have one.
static const char *const hazards[] = {"n", "hhn", "ln", "4096d", "5000s", ".9999f"};

// If printf can read an original, a missing flag lets no unsafe translation off.
static void test_unflagged(void) {
  for (int pair = 0; pair < PAIRS / 10; pair++) {
    char original[MAX_FORMAT] = "text", translation[MAX_FORMAT], source[3 * MAX_FORMAT];
    for (int count = 1 + rand() % 3; count > 0; count--) {
      sprintf(original + strlen(original), " %%%s", rand() % 3 ? ONE_OF(conversions) : ONE_OF(hazards));
    }
    damage(strcpy(translation, original));

    sprintf(source, "msgid \"%s\"\nmsgstr \"%s\"\n", original, translation);
    bool was_kept = is_entry_kept(source);
    check(!was_kept || is_safe(original, translation), "an unsafe translation was kept", original, translation);
    check(was_kept == is_kept(original, translation), "the flag made a difference", original, translation);
  }
}

// Asks glibc which bytes are conversions, so that none can be missing from both the library and these
// tests. An original with one has to be compared, with or without a flag.
static void test_every_conversion(void) {
  for (int byte = '!'; byte <= '~'; byte++) {
    char format[MAX_FORMAT], source[3 * MAX_FORMAT];
    sprintf(format, "%%%c;", byte);
    if (byte == '*' || parse_printf_format(format, 0, NULL) == 0) continue;

    check(is_kept(format, format) == (byte != 'n'), "a conversion was misjudged", format, format);
    sprintf(source, "msgid \"%s\"\nmsgstr \"%%s %%s\"\n", format);
    check_entry(!is_entry_kept(source), "an unsafe entry was kept", source);
  }
}

static const char *const lengths[] = {"", "hh", "h", "l", "ll", "L", "q", "j", "z", "Z", "t"};
enum { SPELLINGS = 2 * COUNT(lengths) };

// Writes one spelling of an integer's placeholder, and what printf shows for it.
static void spell(int spelling, char letter, char *format, char *shown) {
  sprintf(format, "%%%s%s%c", spelling % 2 ? "1$" : "", lengths[spelling / 2], letter);
  sprintf(shown, format, 0x1122334455667788);
}

// Tries every two spellings. A translation that's kept has to show the same number.
static void test_lengths(void) {
  for (const char *letter = "diouxXbB"; *letter; letter++) {
    for (int pair = 0; pair < SPELLINGS * SPELLINGS; pair++) {
      char original[MAX_FORMAT], translation[MAX_FORMAT], expected[MAX_FORMAT], shown[MAX_FORMAT];
      spell(pair / SPELLINGS, *letter, original, expected);
      spell(pair % SPELLINGS, *letter, translation, shown);
      check(!is_kept(original, translation) || !strcmp(shown, expected), "a wrong number was shown", original, translation);
    }
  }
}

// Tries every spelling of %m that these parts make. It's allowed just if glibc reads no argument for
// it, doesn't pad it past the limit, and it has no number. A missing flag changes nothing. Only an
// original can bring in one with a space.
static void test_errno(void) {
  static const char *const numbers[] = {"", "1$", "2$"};
  static const char *const flags[] = {"", "#", "-", "0", "+", " ", "'", "I", "-#"};
  static const char *const amounts[] = {"", "1", "20", "4095", "4096", "*", "*2$"};
  for (size_t spelling = 0;; spelling++) {
    size_t rest = spelling;
    const char *number = numbers[rest % COUNT(numbers)];
    const char *flag = flags[(rest /= COUNT(numbers)) % COUNT(flags)];
    const char *width = amounts[(rest /= COUNT(flags)) % COUNT(amounts)];
    size_t precision = rest / COUNT(amounts);
    if (precision > COUNT(amounts)) return;

    char placeholder[MAX_FORMAT / 2], format[MAX_FORMAT], source[3 * MAX_FORMAT];
    const char *limit = precision ? amounts[precision - 1] : "";
    sprintf(placeholder, "%%%s%s%s%s%sm", number, flag, width, precision ? "." : "", limit);
    bool is_numbered = strchr(placeholder, '$');
    bool is_allowed = !is_numbered && parse_printf_format(placeholder, 0, NULL) == 0
      && snprintf(NULL, 0, placeholder, 0) <= 4095;

    for (int is_string_numbered = 0; is_string_numbered <= 1; is_string_numbered++) {
      sprintf(format, "%s: %s", is_string_numbered ? "%1$s" : "%s", placeholder);
      check(is_kept("%s", format) == (is_allowed && *flag != ' '), "a translation's %m was misjudged", "%s", format);
      check(is_kept("%s% m", format) == is_allowed, "a translation's %m was misjudged", "%s% m", format);
      check(is_kept(format, "%s") == is_allowed, "an original's %m was misjudged", format, "%s");

      // An unflagged original that's only partly numbered isn't taken for a format.
      bool has_unnumbered = !is_string_numbered || !strcmp(width, "*") || !strcmp(limit, "*");
      if (has_unnumbered && strchr(format, '$')) continue;
      sprintf(source, "msgid \"%s\"\nmsgstr \"%%s %%s\"\n", format);
      check_entry(!is_entry_kept(source), "an unsafe entry was kept", source);
      sprintf(source, "msgid \"%s\"\nmsgstr \"%%s\"\n", format);
      check_entry(is_entry_kept(source) == is_allowed, "the flag made a difference", source);
    }
  }
}

// The program passes a huge precision to mean the whole string. No kept translation pads by it.
static void test_huge_precision(void) {
  enum { HUGE = 100000 };
  static const char *const uses[] = {"", "*1$", "-*1$", ".*1$", "*1$.*1$"};
  for (const char *letter = "diouxXbBcfeEgasp"; *letter; letter++) {
    for (size_t use = 0; use < COUNT(uses); use++) {
      char original[MAX_FORMAT], translation[MAX_FORMAT];
      sprintf(original, "%%.*s %%%c", *letter);
      sprintf(translation, "%%2$.*1$s %%3$%s%c", uses[use], *letter);
      int size = strchr("sp", *letter) ? snprintf(NULL, 0, translation, HUGE, "a", "b")
        : strchr("feEga", *letter) ? snprintf(NULL, 0, translation, HUGE, "a", 0.1)
        : snprintf(NULL, 0, translation, HUGE, "a", 'b');
      check(is_kept(original, translation) == (size < 30), "a huge precision was misjudged", original, translation);
    }
  }
}

// The rest tests stars, precisions and plural entries. It runs printf itself, with every conversion
// replaced by one that records what it was given. Argument N is the int MARK + N, so a value, a
// width or a precision shows which argument it came from. No format here has the digit 8.
enum { ENTRIES = 200000, MARK = 8800, MAX_READS = 64, WHOLE = -1, STAR = '*' };

// A star `pads` as a width or a number's precision, and `cuts` as a string's precision.
typedef struct { int argument, type, limit; bool pads, cuts; } Read;
typedef struct { Read items[MAX_READS]; int count; } Reads;

static Reads *recording;

static bool is_marked(int value) { return MARK < value && value <= MARK + MAX_ARGUMENTS; }

static void record(int value, int type, int limit) {
  recording->items[recording->count++] = (Read){value - MARK, type, limit, false, false};
}

static void record_star(int value, bool pads, bool cuts) {
  if (is_marked(value)) recording->items[recording->count++] = (Read){value - MARK, STAR, WHOLE, pads, cuts};
}

static int type_of(const struct printf_info *info) {
  if (strchr("fFeEgGaA", info->spec)) return 'f' | info->is_long_double << 8;
  int letter = strchr("di", info->spec) ? 'd' : strchr("ouxX", info->spec) ? 'u' : tolower(info->spec);
  bool is_long = info->is_long || info->spec == 'S' || info->spec == 'C';
  return letter | info->is_long_double << 8 | is_long << 9 | info->is_short << 10 | info->is_char << 11;
}

static int record_conversion(FILE *out, const struct printf_info *info, const void *const *values) {
  (void)out;
  record_star(info->width, true, false);
  record_star(info->prec, !strchr("sScC", info->spec), tolower(info->spec) == 's');
  record(*(const int *)values[0], type_of(info), tolower(info->spec) == 's' ? info->prec : WHOLE);
  return 0;
}

static int takes_an_int(const struct printf_info *info, size_t room, int *types, int *sizes) {
  (void)info, (void)sizes;
  if (room > 0) types[0] = PA_INT;
  return 1;
}

#define FOUR(n) MARK + n, MARK + n + 1, MARK + n + 2, MARK + n + 3

// Returns false if the format reads more arguments than any original has.
static bool add_reads(Reads *reads, const char *format) {
  if (parse_printf_format(format, 0, NULL) > MAX_ARGUMENTS) return false;
  char shown[MAX_FORMAT];
  recording = reads;
  snprintf(shown, sizeof shown, format, FOUR(1), FOUR(5), FOUR(9), FOUR(13), FOUR(17), FOUR(21), FOUR(25), FOUR(29));
  recording = NULL;
  return true;
}

// Whether the originals give the argument this type and no other, and read at least as far into it. If it
// pads, they also have to use it for more than cutting strings.
static bool is_passed(const Reads *passed, Read read) {
  bool reaches = false, only_cuts = true;
  for (int i = 0; i < passed->count; i++) {
    Read given = passed->items[i];
    if (given.argument != read.argument) continue;
    if (given.type != read.type) return false;
    bool are_fixed = read.limit != WHOLE && !is_marked(read.limit) && !is_marked(given.limit);
    reaches |= given.limit == WHOLE || given.limit == read.limit || (are_fixed && read.limit < given.limit);
    only_cuts &= given.cuts;
  }
  return reaches && !(read.pads && only_cuts);
}

static bool is_form_safe(const Reads *passed, const char *form) {
  Reads reads = {0};
  if (!add_reads(&reads, form)) return false;
  uint64_t used = 0;
  for (int i = 0; i < reads.count; i++) {
    if (!is_passed(passed, reads.items[i])) return false;
    used |= 1ull << (reads.items[i].argument - 1);
  }
  return (used & (used + 1)) == 0;  // No argument is skipped.
}

// An entry with one form has one original, and a plural entry has two.
typedef struct { char originals[2][MAX_FORMAT], forms[3][MAX_FORMAT]; int form_count; } Entry;

static bool is_entry_safe(const Entry *entry) {
  Reads passed = {0};
  bool is_safe = add_reads(&passed, entry->originals[0]) && add_reads(&passed, entry->originals[1]);
  for (int i = 0; i < passed.count; i++) is_safe &= is_passed(&passed, passed.items[i]);
  for (int i = 0; i < entry->form_count; i++) is_safe &= is_form_safe(&passed, entry->forms[i]);
  return is_safe;
}

static void write_entry(char *out, const Entry *entry) {
  out += sprintf(out, "#, c-format\nmsgid \"%s\"\n", entry->originals[0]);
  if (entry->form_count == 1) {
    sprintf(out, "msgstr \"%s\"\n", entry->forms[0]);
    return;
  }
  out += sprintf(out, "msgid_plural \"%s\"\n", entry->originals[1]);
  for (int i = 0; i < entry->form_count; i++) out += sprintf(out, "msgstr[%d] \"%s\"\n", i, entry->forms[i]);
}

static const char *const widths[] = {"", "", "-5", "*"};
static const char *const precisions[] = {"", "", ".", ".3", ".4", ".*", ".*"};
// glibc doesn't tell %ld from %zd, %jd or %td, so those are left to test_pairs.
static const char *const endings[] = {
  "s", "s", "s", "s", "ls", "S", "d", "i", "x", "ld", "hd", "g", "Lf", "c", "p", "b", "B",
};

// A part's `argument` is only used if it reads one.
typedef struct { const char *text; int argument; } Part;
typedef struct { Part width, precision, ending; } Placeholder;
typedef struct { Placeholder items[4]; int count, argument_count; } Message;

static Part next_amount(Message *message, const char *text) {
  return (Part){text, strchr(text, '*') ? ++message->argument_count : 0};
}

static Message random_message(void) {
  Message message = {.count = 1 + rand() % 3};
  for (int i = 0; i < message.count; i++) {
    message.items[i].width = next_amount(&message, ONE_OF(widths));
    message.items[i].precision = next_amount(&message, ONE_OF(precisions));
    message.items[i].ending = (Part){ONE_OF(endings), ++message.argument_count};
  }
  return message;
}

// Returns the message with one change or none.
static Message varied(Message message) {
  Placeholder *chosen = &message.items[rand() % message.count], before = *chosen;
  Part precision = {ONE_OF(precisions), 1 + rand() % message.argument_count};
  switch (rand() % 12) {
    case 0: chosen->precision = precision; break;
    case 1: chosen->precision = precision; message.items[message.count++] = before; break;
    case 2: before.precision = precision; message.items[message.count++] = before; break;
    case 3: chosen->ending.text = ONE_OF(endings); break;
    case 4: *chosen = message.items[--message.count]; break;
    case 5: *chosen = message.items[0]; message.items[0] = before; break;
    case 6: chosen->width = (Part){"*", precision.argument}; break;
  }
  return message;
}

static char *write_amount(char *out, Part amount, bool is_numbered) {
  out = stpcpy(out, amount.text);
  return is_numbered && strchr(amount.text, '*') ? out + sprintf(out, "%d$", amount.argument) : out;
}

static void write_format(char *out, Message message) {
  bool is_numbered = rand() % 3;
  out = stpcpy(out, "text");
  for (int i = 0; i < message.count; i++) {
    Placeholder placeholder = message.items[i];
    out = stpcpy(out, " %");
    if (is_numbered) out += sprintf(out, "%d$", placeholder.ending.argument);
    out = write_amount(out, placeholder.width, is_numbered);
    out = write_amount(out, placeholder.precision, is_numbered);
    out = stpcpy(out, placeholder.ending.text);
  }
}

// The replacements apply to the whole program, whose own output needs the real conversions.
static bool is_safe_in_printf(const Entry *entry) {
  const char *letters = "diouxXbBfFeEgGaAcCsSpn";
  for (const char *at = letters; *at; at++) register_printf_specifier(*at, record_conversion, takes_an_int);
  bool is_safe = is_entry_safe(entry);
  for (const char *at = letters; *at; at++) register_printf_specifier(*at, NULL, NULL);
  return is_safe;
}

static bool test_entries(void) {
  int kept[2] = {0, 0};
  for (int round = 0; round < ENTRIES; round++) {
    Message message = random_message();
    bool is_plural = round % 2;
    Entry entry = {.form_count = is_plural ? 2 + rand() % 2 : 1};
    for (int i = 0; i <= is_plural; i++) write_format(entry.originals[i], varied(message));
    for (int i = 0; i < entry.form_count; i++) write_format(entry.forms[i], varied(message));

    char source[6 * MAX_FORMAT];
    write_entry(source, &entry);
    bool is_safe = is_safe_in_printf(&entry);
    check_entry(is_entry_kept(source) == is_safe, is_safe ? "a safe entry was left out" : "an unsafe entry was kept", source);
    kept[is_plural] += is_safe;

    damage(entry.forms[rand() % entry.form_count]);
    write_entry(source, &entry);
    check_entry(!is_entry_kept(source) || is_safe_in_printf(&entry), "an unsafe entry was kept", source);
  }

  printf("%d singular and %d plural entries of %d were safe\n", kept[0], kept[1], ENTRIES);
  return kept[0] > ENTRIES / 10 && kept[1] > ENTRIES / 10 && kept[0] + kept[1] < ENTRIES / 5 * 4;
}

int main(void) {
  test_every_conversion();
  test_unflagged();
  test_lengths();
  test_errno();
  test_huge_precision();
  return test_pairs() && test_entries() ? 0 : 1;
}
