#!/bin/sh
# Runs each command on 200,000 treatments, one a year for 10,000 cows, and 20 years of collections.
set -eu
export TZ=UTC
cows=$(seq 10000)

# Runs a command, and checks the start of what it prints.
expect() {
  start=$1
  shift
  "$PROGRAM" farm "$@" > out
  head -n 1 out | grep -q "^$start" || { echo "$*: expected $start, but got $(head -n 1 out)"; exit 1; }
}

expect Created init
for year in $(seq 2001 2020); do
  expect Recorded treat $cows --medicine penicillin --given "$year-03-01T08:00" --withhold 4d
done
before=$(sed -n 's/^Recorded at \(.*\)\.$/\1/p' out)

expect Recorded release 200000 --from 2020-03-02T00:00 --until 2020-03-03T00:00
expect Recorded retract 199999
expect Recorded amend 199998 --withhold 1h
expect Recorded hold 1 --from 2020-03-06T00:00 --until 2020-03-07T00:00

expect '9,997 cows' withheld 2020-03-02T06:00
expect '10,000 cows' withheld 2020-03-02T06:00 --known "$before"
expect '1 cow ' withheld 2020-03-06T06:00
expect '200,000 treatments' list
expect '200,004 records' history
expect '21 records' history --cow 10000

# Every day's collection is entered after the treatments, so there are about 800,000 doubts.
days=$(seq 0 7304 | sed 's/.*/2001-01-01 + & days/' | date -f - +%FT06:00)
expect Recorded collect $days --out 1
expect '80 collections in doubt' doubts
test "$(wc -l < out)" = 799913
expect Recorded settle $days --note 'rang the dairy'
expect '0 collections in doubt' doubts --all
test "$(wc -l < out)" = 799913
expect Recorded amend 2 --withhold 8000d 2> warning
grep -q ' 7,241 collections in doubt' warning
expect Recorded cancel $days
expect '0 collections in doubt' doubts
expect Recorded collect $days
expect '7,241 collections in doubt' doubts
expect '7,305 collections' collections
expect '21,995 records' collections --history

# At this length there are about 700 million doubts, so the warning can't afford to find them all.
expect Recorded relabel --medicine PENICILLIN --withhold 8001d 2> warning
test "$(wc -l < out)" = 200001
test "$(grep -c ' 192024h ' out)" = 199999
test "$(wc -l < warning)" = 1
grep -q ' 7,241 collections in doubt' warning
expect Nothing relabel --medicine penicillin --withhold 8001d
expect Recorded relabel --medicine penicillin --withhold 1d 2> warning
test ! -s warning
expect '1 cow ' withheld 2020-03-06T06:00

# Under the head from before it, a commit of them all is ignored if it's unfinished, and is refused
# if it was sealed, even with a damaged byte.
cp farm/herd.head old.head
committed=$(wc -c < farm/herd.log)
expect Recorded relabel --medicine penicillin --withhold 2d 2> warning
cp old.head farm/herd.head
cp farm/herd.log sealed.log
end=$(wc -c < sealed.log)
for lost in 12 13 1000000; do
  head -c $((end - lost)) sealed.log > farm/herd.log
  expect '0 cows' withheld 2020-03-02T12:00
done
for at in $((committed + 2)) $((committed + 1000000)) $((end - 13)) $((end - 1)); do
  cp sealed.log farm/herd.log
  tail -c +$((at + 1)) sealed.log | head -c 1 | LC_ALL=C tr '\0-\377' '\1-\377\0' |
    dd of=farm/herd.log bs=1 seek="$at" conv=notrunc status=none
  code=0
  "$PROGRAM" farm withheld 2020-03-02T12:00 2> message || code=$?
  test "$code" = 3
  grep -q 'herd.head is older' message
done
