#!/bin/sh
# Runs relabels side by side on a real disk, and kills some of them at different moments. Each gives
# 1,000 treatments a length of its own, so one that's torn shows in a count.
set -eu
export TZ=UTC
. "$(dirname "$0")/killing.sh"

"$PROGRAM" farm init
for medicine in meloxicam penicillin; do
  "$PROGRAM" farm treat $(seq 1000) --medicine $medicine --given 2020-03-01T08:00 --withhold 1h > /dev/null
done

for writer in 1 2 3; do
  for round in $(seq 20); do
    length=$((100 * writer + round))h
    attempt "penicillin $length" "$(time_limit "$round" 20 3)" \
      relabel --medicine penicillin --withhold "$length" || true
  done &
done
wait_for_writers

"$PROGRAM" farm history > history
awk '$2 == "amended" { count[$5 " " $7]++ } END { for (key in count) print key, count[key] }' history > counts
if grep -v '^penicillin ' counts; then echo "those weren't selected"; exit 1; fi
check_commits 1000 3

"$PROGRAM" farm list > listed
test "$(awk 'NR > 2 { print $3, $5 }' listed | uniq | wc -l)" = 2
