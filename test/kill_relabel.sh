#!/bin/sh
# Runs relabels side by side on a real disk, and kills some of them at different moments. Each gives
# 1,000 treatments a length of its own, so one that's torn shows in a count.
set -eu
export TZ=UTC

"$PROGRAM" farm init
for medicine in meloxicam penicillin; do
  "$PROGRAM" farm treat $(seq 1000) --medicine $medicine --given 2020-03-01T08:00 --withhold 1h > /dev/null
done

for writer in 1 2 3; do
  for round in $(seq 20); do
    # The last round is left to finish, so that something is confirmed on a machine of any speed.
    limit=$(printf '0.%03d' $((round * 3)))
    if [ "$round" = 20 ]; then limit=60; fi
    length=$((100 * writer + round))h
    code=0
    timeout --foreground --preserve-status -s KILL "$limit" "$PROGRAM" farm relabel \
      --medicine penicillin --withhold "$length" > /dev/null || code=$?
    case $code in
      0) echo "$length" >> confirmed ;;
      137) ;;
      *) echo "$length exited with $code" >> unexpected ;;
    esac
  done &
done
wait

if [ -e unexpected ]; then cat unexpected; exit 1; fi
"$PROGRAM" farm history > history
awk '$2 == "amended" { count[$5 " " $7]++ } END { for (key in count) print key, count[key] }' history > counts
if grep -v '^penicillin .* 1000$' counts; then echo "those were torn, or not selected"; exit 1; fi

test "$(wc -l < confirmed)" -ge 3
while read -r length; do
  grep -qx "penicillin $length 1000" counts || { echo "$length was confirmed and then lost"; exit 1; }
done < confirmed

"$PROGRAM" farm list > listed
test "$(awk 'NR > 2 { print $3, $5 }' listed | uniq | wc -l)" = 2
echo "$(wc -l < confirmed) of 60 were confirmed, and $(wc -l < counts) were committed"
