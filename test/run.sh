#!/bin/sh
# Runs the built program, $PROGRAM, on a real disk. It starts in an empty folder.
set -eu
export TZ=UTC

"$PROGRAM" --help | grep -q usage
"$PROGRAM" farm init
"$PROGRAM" farm treat 17 9 --medicine penicillin --given 2020-03-01T08:00 --withhold 4d
"$PROGRAM" farm list | grep -qx '2 treatments.'

code=0
"$PROGRAM" missing list || code=$?
test "$code" = 3
