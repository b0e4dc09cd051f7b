#!/bin/sh
# Runs writers side by side on a real disk, and kills some of them at different moments. Each round
# records 100 collections of its own and then settles them, so a commit that's torn shows in a count.
set -eu
export TZ=UTC

"$PROGRAM" farm init
"$PROGRAM" farm treat 17 9 --medicine penicillin --given 1900-01-01T00:00 --withhold 40000d > /dev/null

# Runs a command for at most $limit seconds, and notes it if it was confirmed.
attempt() {
  code=0
  timeout --foreground --preserve-status -s KILL "$limit" "$PROGRAM" farm "$1" $times \
    --note "$1-$year" > /dev/null || code=$?
  case $code in
    0) echo "$1-$year" >> confirmed ;;
    137) return 1 ;;
    *) echo "$1-$year exited with $code" >> unexpected; return 1 ;;
  esac
}

for writer in 0 1 2; do
  for round in $(seq 20); do
    year=$((1900 + 20 * writer + round))
    times=$(seq -f "$year-03-01T06:00:00.%06g" 100)

    # The last round is left to finish, so that something is confirmed on a machine of any speed.
    limit=$(printf '0.%03d' $((round * 2)))
    if [ "$round" = 20 ]; then limit=60; fi
    if attempt collect; then attempt settle || true; fi
  done &
done
wait

if [ -e unexpected ]; then cat unexpected; exit 1; fi
"$PROGRAM" farm collections --history > history
awk 'NR > 2 { count[$4]++ } END { for (note in count) print note, count[note] }' history > counts
if grep -v ' 100$' counts; then echo "those commits were torn"; exit 1; fi

test "$(wc -l < confirmed)" -ge 6
while read -r note; do
  grep -qx "$note 100" counts || { echo "$note was confirmed and then lost"; exit 1; }
done < confirmed

# Both cows are in doubt at just the collections that were committed and not settled.
open=$((200 * ($(grep -c ^collect counts) - $(grep -c ^settle counts))))
"$PROGRAM" farm doubts > doubts
test "$(awk 'NR > 2' doubts | wc -l)" = "$open"
echo "$(wc -l < confirmed) were confirmed, and $(wc -l < counts) were committed"
