#!/bin/sh
# Runs the commands that README.md gives for backing up and restoring, just as they're printed.
set -eu
export TZ=UTC
readme=$(dirname "$0")/../README.md

mkdir bin
ln -s "$PROGRAM" bin/herd
PATH=$PWD/bin:$PATH

# Prints the block of commands that begins with this comment.
printed() { sed -n "/^# $1\$/,/^\`\`\`/p" "$readme" | sed '$d' | grep .; }
back_up=$(printed 'Back up')
restore=$(printed Restore)

treat() {
  herd farm treat "$@" --medicine penicillin --given 2020-03-01T08:00 --withhold 4d > /dev/null
}

withheld() { herd farm withheld 2020-03-02T06:00 | sed -n 's/ cows* withheld.*//p'; }

# Restores the backup, and checks how many cows it withholds.
expect_restored() {
  sh -c "$restore"
  test "$(withheld)" = "$1" || { echo "expected $1 cows, but the backup has $(withheld)"; exit 1; }
}

herd farm init
treat 1
sh -c "$back_up"
treat 2 3
sh -c "$back_up"
treat 4
expect_restored 3
