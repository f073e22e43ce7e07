#!/bin/sh
# Checks that the example at the top of README.md runs as shown.
set -e
project=$(dirname "$0")/..

fenced_block() {
  awk -v wanted="$1" '/^```/ { fences++; next } fences == 2 * wanted - 1' "$project/README.md"
}

fenced_block 1 | diff - "$project/examples/depot.asm"
arguments=$(fenced_block 2 | sed -n 's/^tmp\/bugloc //p')
(cd "$project" && "$PROGRAM" $arguments) > out
fenced_block 3 | diff - out
