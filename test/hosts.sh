#!/bin/sh
# Builds the library for C, and runs the C programs against it. It runs in the package's folder.
set -eu

stet build --lib c sorter.stet -o dist/c

compile() {
  cc -O2 -Wall -Wextra -Werror -iquote dist/c "hosts/c/$1.c" dist/c/libsorter.a -pthread -o "dist/$1"
}

compile demo
dist/demo >dist/demo.out
diff -u hosts/c/demo.expected dist/demo.out

compile shift_test
dist/shift_test
