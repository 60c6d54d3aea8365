// test/pocat.sh links this into a copy of pocat, to get in its way whenever it creates a file. So the
// tests needn't know which names it picks. $MEDDLE says what to do:
//
//     link    takes each of the first three names with a link to the file "notes"
//     stop    sends pocat SIGTERM as soon as the file exists
#include <fcntl.h>
#include <signal.h>
#include <stdbool.h>
#include <stdio.h>
#include <stdlib.h>
#include <string.h>
#include <unistd.h>

FILE *__real_fopen(const char *path, const char *mode);
int __real_open(const char *path, int flags, mode_t mode);

static bool is_asked_to(const char *action) { return strcmp(getenv("MEDDLE"), action) == 0; }

static void before_creating(const char *path) {
  static int links;
  if (is_asked_to("link") && links++ < 3 && symlink("notes", path)) abort();
}

static void after_creating(void) {
  if (is_asked_to("stop")) raise(SIGTERM);
}

FILE *__wrap_fopen(const char *path, const char *mode) {
  if (*mode != 'r') before_creating(path);
  FILE *file = __real_fopen(path, mode);
  if (*mode != 'r') after_creating();
  return file;
}

int __wrap_open(const char *path, int flags, mode_t mode) {
  if (flags & O_CREAT) before_creating(path);
  int file = __real_open(path, flags, mode);
  if (flags & O_CREAT) after_creating();
  return file;
}
