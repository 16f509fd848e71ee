#!/bin/sh
# Builds the library for C, and runs the C programs against it. It runs in the package's folder.
set -eu

stet build --lib c sorter.stet -o dist/c

compile() {
  cc -O2 -Wall -Wextra -Werror -iquote dist/c "$1" dist/c/libsorter.a -pthread -o "dist/$(basename "$1" .c)"
}

# README.md's one block of C has to print its one block of text.
readme_block() { sed -n '/^```'"$1"'$/,/^```$/p' README.md | sed '1d;$d'; }
readme_block c >dist/example.c
compile dist/example.c
dist/example >dist/example.out
readme_block text | diff -u - dist/example.out

compile hosts/c/demo.c
dist/demo >dist/demo.out
diff -u hosts/c/demo.expected dist/demo.out

compile hosts/c/shift_test.c
dist/shift_test

# The same shift with trucks. A rush of three laps has to leave fewer parcels behind than none.
dist/shift_test 0 >dist/calm.out || { cat dist/calm.out; exit 1; }
dist/shift_test 2400 >dist/rushed.out || { cat dist/rushed.out; exit 1; }
cat dist/calm.out dist/rushed.out

missed() { sed -n 's/.* \([0-9][0-9]*\) missed theirs.*/\1/p' "dist/$1.out"; }
[ "$(missed rushed)" -lt "$(missed calm)" ]
