#!/bin/sh
# Runs the example at the top of README.md just as it's printed, and compares the answers.
set -eu
export TZ=UTC
readme=$(dirname "$0")/../README.md

mkdir bin
ln -s "$PROGRAM" bin/herd
PATH=$PWD/bin:$PATH

# Prints the example's blocks that are marked with this language.
blocks() {
  sed -n '/^## An example$/,/^## /p' "$readme" | sed -n "/^\`\`\`$1\$/,/^\`\`\`\$/p" | grep -v '^```'
}

# Only the times that come from the clock have seconds.
without_clock() { sed -E 's/[0-9-]{10}T[0-9:]{8}(\.[0-9]{6})?/CLOCK/' "$1"; }

blocks sh > commands
blocks text > shown
sh -e commands > printed
without_clock shown > expected
without_clock printed | diff expected -
