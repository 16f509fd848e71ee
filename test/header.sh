#!/bin/sh
# The released sorter.h lists the `every pub method` claims as not proved, and a note there says that
# they are. This checks that the note is true. It runs in the package's folder.
set -eu

fail() {
  echo "FAILED: $1"
  exit 1
}

stet release sorter.stet --lib c -o dist/release
header=dist/release/sorter.h

# The note is there, and covers all that's under such a heading.
grep -q 'EVERY CLAIM ON THIS TYPE IS PROVED' $header || fail "the header has lost its note"
awk '/^\/\/ Claims.*not proved/ { under = 1; next } !/^\/\/ - / { under = 0 } under' $header >dist/doubted
[ -s dist/doubted ] || echo "The header is mended, so the notes on Sorter and in README.md can go."
if grep -v '^// - `every pub method ' dist/doubted; then fail "those claims aren't proved"; fi

# Claims of that form do go to the prover. This call breaks one of them, and no other claim.
copy=$(mktemp -d)
trap 'rm -rf "$copy"' EXIT
cp -R package.stet sorter.stet calls core proofs terms workings "$copy"
cd "$copy"
printf '\nexport fn Sorter.forget_all(edit self) { @corrections.clear() }\n' >>sorter.stet
if stet prove sorter.stet Sorter.forget_all >verdict 2>&1; then fail "a false claim was proved"; fi
grep -q 'this claim is false' verdict || fail "$(cat verdict)"
