// A small build tool. It keeps the files, and the library does the rest.
//
//     pocat compile FILE.po FILE.mo    writes a binary catalog, and prints advice
//     pocat list FILE.mo               prints a binary catalog's entries as PO text
#include <errno.h>
#include <fcntl.h>
#include <inttypes.h>
#include <signal.h>
#include <stdio.h>
#include <stdlib.h>
#include <string.h>
#include <sys/stat.h>
#include <unistd.h>

#include "catalog.h"

static void fail(const char *path, const char *reason) {
  fprintf(stderr, "%s: %s\n", path, reason);
  exit(1);
}

// The caller frees the bytes.
static catalog_Bytes read_file(const char *path) {
  FILE *file = fopen(path, "rb");
  if (!file) fail(path, strerror(errno));

  uint8_t *data = NULL;
  size_t size = 0;
  for (size_t capacity = 1 << 16; !feof(file); capacity *= 2) {
    data = realloc(data, capacity);
    if (!data) fail(path, strerror(errno));
    size += fread(data + size, 1, capacity - size, file);
    if (ferror(file)) fail(path, strerror(errno));
  }
  fclose(file);
  return (catalog_Bytes){data, size};
}

// Any bytes compile, so swapped arguments would otherwise put an empty catalog in a PO file's place.
static bool is_replaceable(const char *path) {
  struct stat status;
  if (stat(path, &status)) {
    if (errno != ENOENT) fail(path, strerror(errno));
    return true;
  }
  if (!S_ISREG(status.st_mode)) return false;
  if (status.st_size == 0) return true;

  catalog_Bytes binary = read_file(path);
  catalog_EntryListOrUnreadable result = catalog_read_entries(binary);
  free((void *)binary.data);
  if (result.kind == catalog_EntryListOrUnreadable_failed) return result.failed != catalog_Unreadable_not_a_catalog;
  catalog_drop_EntryList(&result.ok);
  return true;
}

// Creates a file in the folder of `path`, under a name that nothing else has. The caller frees the name.
// mkstemp would make it private, where a catalog should get the permissions of any new file.
static int create_draft(const char *path, char **draft) {
  const char *slash = strrchr(path, '/');
  size_t folder_size = slash ? slash + 1 - path : 0;
  char name[64];
  *draft = malloc(folder_size + sizeof name);
  if (!*draft) fail(path, strerror(errno));
  memcpy(*draft, path, folder_size);

  for (unsigned long attempt = 0;; attempt++) {
    snprintf(name, sizeof name, ".pocat-%ld-%lu", (long)getpid(), attempt);
    strcpy(*draft + folder_size, name);
    int descriptor = open(*draft, O_WRONLY | O_CREAT | O_EXCL, 0666);
    if (descriptor >= 0) return descriptor;
    if (errno != EEXIST) fail(path, strerror(errno));
  }
}

// Running programs map their catalogs into memory, so a file is replaced and never rewritten.
static void replace_file(const char *path, catalog_U8List bytes) {
  // A signal would leave the draft behind. So it has to wait, and a limit on size only fails the write.
  sigset_t all, before;
  sigfillset(&all);
  sigprocmask(SIG_BLOCK, &all, &before);
  signal(SIGXFSZ, SIG_IGN);

  char *draft;
  FILE *file = fdopen(create_draft(path, &draft), "wb");
  if (!file || fwrite(bytes.data, 1, bytes.size, file) != bytes.size || fclose(file) || rename(draft, path)) {
    int error = errno;
    remove(draft);
    fail(path, strerror(error));
  }
  free(draft);
  sigprocmask(SIG_SETMASK, &before, NULL);
}

static void compile(const char *source_path, const char *binary_path) {
  if (!is_replaceable(binary_path)) fail(binary_path, "this isn't a binary catalog, so it won't be replaced");

  catalog_Bytes source = read_file(source_path);
  catalog_CompiledOrTooLarge result = catalog_compile(source);
  free((void *)source.data);
  if (result.kind == catalog_CompiledOrTooLarge_failed) fail(source_path, "the catalog would be over 4 GiB");

  for (size_t i = 0; i < result.ok.advice.size; i++) {
    const catalog_Advice *advice = &result.ok.advice.data[i];
    const char *severity = advice->severity == catalog_Severity_left_out ? "left out" : "warning";
    fprintf(stderr, "%s:%" PRId64 ": %s: %.*s\n", source_path, advice->line, severity,
            (int)advice->message.size, advice->message.data);
  }
  replace_file(binary_path, result.ok.binary);
  catalog_drop_Compiled(&result.ok);
}

static void print_field(const char *keyword, catalog_U8List text) {
  printf("%s \"", keyword);
  for (size_t i = 0; i < text.size; i++) {
    uint8_t byte = text.data[i];
    if (byte == '"' || byte == '\\') printf("\\%c", byte);
    else if (byte == '\n') fputs("\\n", stdout);
    else if (byte < ' ' || byte == 127) printf("\\%03o", byte);
    else putchar(byte);
  }
  puts("\"");
}

static void print_entry(const catalog_Entry *entry) {
  if (entry->context.is_some) print_field("msgctxt", entry->context.value);
  print_field("msgid", entry->id);
  if (entry->plural_id.is_some) print_field("msgid_plural", entry->plural_id.value);
  for (size_t i = 0; i < entry->translations.size; i++) {
    char keyword[32] = "msgstr";
    if (entry->plural_id.is_some) snprintf(keyword, sizeof keyword, "msgstr[%zu]", i);
    print_field(keyword, entry->translations.data[i]);
  }
}

static void list(const char *path) {
  catalog_Bytes binary = read_file(path);
  catalog_EntryListOrUnreadable result = catalog_read_entries(binary);
  free((void *)binary.data);
  if (result.kind == catalog_EntryListOrUnreadable_failed) {
    catalog_Text reason = catalog_explain(result.failed);
    fprintf(stderr, "%s: %.*s\n", path, (int)reason.size, reason.data);
    catalog_drop_Text(&reason);
    exit(1);
  }

  for (size_t i = 0; i < result.ok.size; i++) {
    if (i > 0) putchar('\n');
    print_entry(&result.ok.data[i]);
  }
  catalog_drop_EntryList(&result.ok);
  if (fflush(stdout) || ferror(stdout)) fail("standard output", strerror(errno));
}

int main(int count, char **args) {
  if (count == 4 && strcmp(args[1], "compile") == 0) {
    compile(args[2], args[3]);
  } else if (count == 3 && strcmp(args[1], "list") == 0) {
    list(args[2]);
  } else {
    fputs("usage: pocat compile FILE.po FILE.mo\n       pocat list FILE.mo\n", stderr);
    return 2;
  }
  return 0;
}
