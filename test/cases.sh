#!/bin/sh
# Replays the transcripts in test/cases/, whose programs are in test/programs/.
#
# A case is a line that begins with `$ bugloc`, and then all that the command prints, down to its
# `[exit N]` line. What it writes to standard error comes last, marked with `stderr: `.
set -e
tests=$(dirname "$0")
cp "$tests"/programs/*.asm .

answer() {
  code=0
  "$PROGRAM" "$@" < /dev/null 2> errors || code=$?
  sed 's/^/stderr: /' errors
  echo "[exit $code]"
}

# Prints a transcript with the built program's answers in place of the ones that it has.
replay() {
  sed '/^\$ bugloc/,/^\[exit /{/^\$ bugloc/!d;}' "$1" | while IFS= read -r line; do
    printf '%s\n' "$line"
    case $line in '$ bugloc'*) answer ${line#'$ bugloc'} ;; esac
  done
}

status=0
for transcript in "$tests"/cases/*.txt; do
  replay "$transcript" | diff -u "$transcript" - || status=1
done
exit $status
