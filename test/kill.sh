#!/bin/sh
# Runs writers side by side on a real disk, and kills some of them at different moments. Each commit
# treats 500 cows, so one that's torn shows in the count. A reader asks about the past meanwhile,
# and has to get the same answers when it's all over.
set -eu
export TZ=UTC
. "$(dirname "$0")/killing.sh"
cows=$(seq 500)

"$PROGRAM" farm init
for writer in 1 2 3; do
  for round in $(seq 30); do
    medicine=m$writer-$round
    attempt "$medicine" "$(time_limit "$round" 30 2)" \
      treat $cows --medicine "$medicine" --given 2020-03-01T08:00 --withhold 4d || true
  done &
done

# Prints a checksum of each answer as known at time $1.
known_at() {
  for question in list history 'withheld 2020-03-02T06:00'; do
    "$PROGRAM" farm $question --known "$1" > answer || return 1
    cksum < answer
  done
}

for round in $(seq 8); do
  moment=$(date +%FT%T.%6NZ)
  known_at "$moment" > "known-$moment" || echo "a question at $moment failed" >> unexpected
done
wait_for_writers

"$PROGRAM" farm list > listed
awk 'NR > 2 { count[$3]++ } END { for (medicine in count) print medicine, count[medicine] }' listed > counts
check_commits 500 3

# The history has each treatment once, and nothing of a commit that was cut off.
"$PROGRAM" farm history > history
awk 'NR > 2 { print $1, $2, $3 }' listed > expected
awk 'NR > 2 { print $3, $4, $5 }' history | cmp - expected
test "$(awk 'NR > 2 { print $1 }' history | uniq | wc -l)" = "$(wc -l < counts)"

for earlier in known-*; do
  known_at "${earlier#known-}" | cmp - "$earlier" || { echo "$earlier has changed"; exit 1; }
done
