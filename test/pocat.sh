#!/bin/sh
# Tests what pocat prints, and what it does with files.
. test/common.sh

build test_gettext hosts/c/test_gettext.c hosts/c/test_support.c
build pocat hosts/c/pocat.c
build meddled hosts/c/pocat.c hosts/c/test_meddler.c -Wl,--wrap=fopen,--wrap=open
pocat=$work/pocat

# The example gets its advice, and the C library finds what was kept.
mkdir -p "$work/pl/LC_MESSAGES"
demo=$work/pl/LC_MESSAGES/demo.mo
"$pocat" compile examples/pl.po "$demo" 2> "$work/advice"
diff - "$work/advice" <<'END'
examples/pl.po:13: left out: a string has no closing quote
examples/pl.po:20: left out: the translation is marked fuzzy, so it needs review
examples/pl.po:37: left out: the translation reads argument 1 as a string (%s), but it's a signed number (%d)
END
"$work/test_gettext" "$work"

# What's read back compiles to the same catalog.
"$pocat" list "$demo" > "$work/again.po"
"$pocat" compile "$work/again.po" "$work/again.mo"
cmp "$demo" "$work/again.mo"

# Bad arguments get the usage, and write nothing.
mkdir "$work/usage"
cat > "$work/usage/a.po" <<'END'
msgid ""
msgstr "Content-Type: text/plain; charset=UTF-8\n"

msgid "Tab"
msgstr "a\tb \"c\"\n"
END
for arguments in "" "list" "compile a.po" "build a.po a.mo"; do
  status=0
  (cd "$work/usage" && "$pocat" $arguments) > "$work/output" 2> "$work/error" || status=$?
  test "$status" = 2
  test ! -s "$work/output"
  printf '%s\n' "usage: pocat compile FILE.po FILE.mo" "       pocat list FILE.mo" | diff - "$work/error"
  test "$(ls -A "$work/usage")" = a.po
done

# A control character other than a line break is listed in octal.
"$pocat" compile "$work/usage/a.po" "$work/a.mo"
"$pocat" list "$work/a.mo" > "$work/output"
sed 's/\\t/\\011/' "$work/usage/a.po" | diff - "$work/output"

expect_failure() {
  expected=$1
  shift
  status=0
  "$pocat" "$@" 2> "$work/error" || status=$?
  test "$status" = 1
  grep -qF "$expected" "$work/error"
}
head -c 100 "$demo" > "$work/short.mo"
expect_failure "cut short" list "$work/short.mo"
expect_failure "isn't a binary catalog" list examples/pl.po
LC_ALL=C sed s/PRIu64/PRIu63/ src/samples/system_big.mo > "$work/unknown.mo"
expect_failure "system-dependent part" list "$work/unknown.mo"
expect_failure "missing.po" compile "$work/missing.po" "$work/missing.mo"
test ! -e "$work/missing.mo"

# Swapped arguments mustn't cost a translator their work.
cp examples/pl.po "$work/pl.po"
expect_failure "won't be replaced" compile "$demo" "$work/pl.po"
cmp examples/pl.po "$work/pl.po"

# Nor is anything else replaced, such as a pipe or a device, unless it's a catalog or an empty file.
mkfifo "$work/pipe"
mkdir "$work/folder"
ln -s /dev/null "$work/device"
echo a > "$work/tiny"
for name in pipe folder device tiny; do
  before=$(ls -ldi "$work/$name"*)
  expect_failure "won't be replaced" compile examples/pl.po "$work/$name"
  test "$(ls -ldi "$work/$name"*)" = "$before"
done

: > "$work/empty.mo"
cp src/samples/big.mo "$work/big.mo"
for name in empty short big; do
  "$pocat" compile "$work/again.po" "$work/$name.mo"
  cmp "$demo" "$work/$name.mo"
done

# A file whose name is like the output's is left alone, even if it's the source or a link.
mkdir "$work/files"
cp examples/pl.po "$work/files/pl.po"
cd "$work/files"
umask 022

# Lists all but the named file, with what each one is and holds.
others() {
  ls -A | grep -vxF -- "$1" | while read -r name; do
    ls -ldi "./$name"
    cksum < "$name"
  done
}

expect_only_output() {
  before=$(others "$2")
  "$pocat" compile "$1" "$2" 2> "$work/advice"
  test "$(others "$2")" = "$before"
  test "$(stat -c %A "$2")" = -rw-r--r--
  cmp "$demo" "$2"
}
echo notes > q.mo.new
expect_only_output pl.po q.mo
cp pl.po pl.new
expect_only_output pl.new pl
cp pl.po k.po
ln -s k.po k.mo.new
expect_only_output pl.po k.mo

# The permissions come from the umask, and the output may have the longest name, or be a link.
(umask 007 && "$pocat" compile "$work/again.po" q.mo)
test "$(stat -c %A q.mo)" = -rw-rw----
expect_only_output pl.po "$(printf '%0255d' 0)"
ln -s "$work/files/q.mo" link.mo
expect_only_output pl.po link.mo

# Whichever name pocat picks for a file of its own may be taken.
echo notes > notes
MEDDLE=link "$work/meddled" compile "$work/again.po" taken.mo
test "$(cat notes)" = notes
test ! -L taken.mo
cmp "$demo" taken.mo
test "$(ls -lA | grep -c -- '-> notes$')" = 3

# A run that's stopped, or can't write, leaves nothing behind.
before=$(others stopped.mo)
status=0
MEDDLE=stop "$work/meddled" compile "$work/again.po" stopped.mo || status=$?
test "$status" = 143
test "$(others stopped.mo)" = "$before"

for run in 1 2 3 4; do
  seq 20000 | sed "s/.*/msgid \"&\" msgstr \"$run\"/" > "$work/run$run.po"
  "$pocat" compile "$work/run$run.po" "$work/run$run.mo" 2> "$work/advice"
done
before=$(others "")
for output in q.mo new.mo; do
  (ulimit -f 8 && expect_failure "$output: File too large" compile "$work/run1.po" "$output")
done
expect_failure "No such file" compile pl.po missing/new.mo
test "$(others "")" = "$before"

# Several runs at once all succeed, and leave the whole catalog of one of them.
before=$(others shared.mo)
for round in 1 2 3 4 5 6 7 8 9 10; do
  runs=
  for run in 1 2 3 4; do
    "$pocat" compile "$work/run$run.po" shared.mo 2> "$work/advice" &
    runs="$runs $!"
  done
  for run in $runs; do wait "$run"; done
  cksum "$work"/run?.mo | grep -q "^$(cksum < shared.mo) "
done
test "$(others shared.mo)" = "$before"
