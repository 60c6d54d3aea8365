#!/bin/sh
# Tests the library from C, against the C library's gettext, printf and iconv.
. test/common.sh

# Builds and runs one test. A bad hash table or a quadratic step would overrun the time limit.
run() {
  name=test_$1
  shift
  build "$name" "hosts/c/$name.c" hosts/c/test_support.c
  timeout 120 "$work/$name" "$@"
}

# These put their catalogs in this folder, for gettext to load.
mkdir -p "$work/xx/LC_MESSAGES"
iconv -l | tr -d '/,' | run header "$work"
run lookup "$work"
run macros "$work"
run plural_forms "$work"
run binary_numbers "$work"
run duplicates "$work"

run locale
run printf
run sizes

# README.md shows the example in C as it is, and what it prints.
readme_block() { sed -n '/^```'"$1"'$/,/^```$/p' README.md | sed '1d;$d'; }
readme_block c | diff - examples/advice.c
build advice examples/advice.c
"$work/advice" > "$work/output"
readme_block text | diff - "$work/output"
