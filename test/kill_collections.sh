#!/bin/sh
# Runs writers side by side on a real disk, and kills some of them at different moments. Each round
# records 100 collections of its own and then settles them, so a commit that's torn shows in a count.
set -eu
export TZ=UTC
. "$(dirname "$0")/killing.sh"

"$PROGRAM" farm init
"$PROGRAM" farm treat 17 9 --medicine penicillin --given 1900-01-01T00:00 --withhold 40000d > /dev/null

for writer in 0 1 2; do
  for round in $(seq 20); do
    year=$((1900 + 20 * writer + round))
    times=$(seq -f "$year-03-01T06:00:00.%06g" 100)
    limit=$(time_limit "$round" 20 2)
    for command in collect settle; do
      attempt "$command-$year" "$limit" "$command" $times --note "$command-$year" || break
    done
  done &
done
wait_for_writers

"$PROGRAM" farm collections --history > history
awk 'NR > 2 { count[$4]++ } END { for (note in count) print note, count[note] }' history > counts
check_commits 100 6

# Both cows are in doubt at just the collections that were committed and not settled.
open=$((200 * ($(grep -c ^collect counts) - $(grep -c ^settle counts))))
"$PROGRAM" farm doubts > doubts
test "$(awk 'NR > 2' doubts | wc -l)" = "$open"
