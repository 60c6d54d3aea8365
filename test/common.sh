# The scripts in this folder begin by reading this file, in the package's folder. It builds the library
# for C in $work, which is removed when the script ends.
set -eu

work=$(mktemp -d)
trap 'rm -rf "$work"' EXIT

stet build --lib c catalog.stet -o "$work/lib"

# Builds $work/$1 from the library and the other arguments.
build() {
  program=$1
  shift
  cc -O2 -Wall -Wextra -Werror -iquote "$work/lib" "$@" "$work/lib/libcatalog.a" -pthread -o "$work/$program"
}
