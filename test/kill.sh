#!/bin/sh
# Runs writers side by side on a real disk, and kills some of them at different moments. Each commit
# treats 500 cows, so one that's torn shows in the count. A reader asks about the past meanwhile,
# and has to get the same answers when it's all over.
set -eu
export TZ=UTC
cows=$(seq 500)

"$PROGRAM" farm init
: > confirmed
for writer in 1 2 3; do
  for round in $(seq 30); do
    # The last round is left to finish, so that something is confirmed on a machine of any speed.
    limit=$(printf '0.%03d' $((round * 2)))
    if [ "$round" = 30 ]; then limit=60; fi
    code=0
    timeout --foreground --preserve-status -s KILL "$limit" "$PROGRAM" farm treat $cows \
      --medicine "m$writer-$round" --given 2020-03-01T08:00 --withhold 4d > /dev/null || code=$?
    case $code in
      0) echo "m$writer-$round" >> confirmed ;;
      137) ;;
      *) echo "m$writer-$round exited with $code" >> unexpected ;;
    esac
  done &
done

# Prints a checksum of each answer as known at time $1.
known_at() {
  for question in list history 'withheld 2020-03-02T06:00'; do
    "$PROGRAM" farm $question --known "$1" > answer || return 1
    cksum < answer
  done
}

for round in $(seq 8); do
  moment=$(date +%FT%T.%6NZ)
  known_at "$moment" > "known-$moment" || echo "a question at $moment failed" >> unexpected
done
wait

if [ -e unexpected ]; then cat unexpected; exit 1; fi
"$PROGRAM" farm list > listed
awk 'NR > 2 { count[$3]++ } END { for (medicine in count) print medicine, count[medicine] }' listed > counts
if grep -v ' 500$' counts; then echo "those commits were torn"; exit 1; fi

# The history has each treatment once, and nothing of a commit that was cut off.
"$PROGRAM" farm history > history
awk 'NR > 2 { print $1, $2, $3 }' listed > expected
awk 'NR > 2 { print $3, $4, $5 }' history | cmp - expected
test "$(awk 'NR > 2 { print $1 }' history | uniq | wc -l)" = "$(wc -l < counts)"

for earlier in known-*; do
  known_at "${earlier#known-}" | cmp - "$earlier" || { echo "$earlier has changed"; exit 1; }
done

test "$(wc -l < confirmed)" -ge 3
while read -r medicine; do
  grep -qx "$medicine 500" counts || { echo "$medicine was confirmed and then lost"; exit 1; }
done < confirmed
echo "$(wc -l < confirmed) of 90 were confirmed, and $(wc -l < counts) were committed"
