#!/bin/sh
# Runs the commands that README.md gives for backing up and restoring, just as they're printed.
set -eu
export TZ=UTC
readme=$(dirname "$0")/../README.md

mkdir bin
ln -s "$PROGRAM" bin/herd
PATH=$PWD/bin:$PATH

# Prints the block of commands that begins with this comment.
printed() { sed -n "/^# $1\$/,/^\`\`\`/p" "$readme" | sed '$d' | grep .; }
back_up=$(printed 'Back up')
restore=$(printed Restore)

treat() {
  herd farm treat "$@" --medicine penicillin --given 2020-03-01T08:00 --withhold 4d > /dev/null
}

withheld() { herd farm withheld 2020-03-02T06:00 | sed -n 's/ cows* withheld.*//p' | tr -d ,; }

# Restores the backup, and checks how many cows it withholds.
expect_restored() {
  sh -c "$restore"
  test "$(withheld)" = "$1" || { echo "expected $1 cows, but the backup has $(withheld)"; exit 1; }
}

# Runs commands that mustn't succeed.
expect_failure() {
  if sh -c "$1" 2> /dev/null; then echo "this should have failed: $1"; exit 1; fi
}

echo "Each backup replaces the last, even if the store is empty."
herd farm init
sh -c "$back_up"
treat 1
expect_restored 0
treat 1
sh -c "$back_up"
treat 2 3
sh -c "$back_up"
treat 4
expect_restored 3

echo "A store that's damaged or lost isn't backed up, and can be restored."
for harm in 'rm farm/herd.head' 'truncate -s -1 farm/herd.log' 'rm -r farm'; do
  $harm
  expect_failure "$back_up"
  expect_restored 3
done

echo "A backup that can't write all of its copy leaves the one before."
treat $(seq 1000)
sh -c "$back_up"
for blocks in 0 1 8 64; do
  treat extra
  expect_failure "ulimit -f $blocks; $back_up"
  expect_restored 1000
done

# These stand in for the programs, and stop working after as many calls as the file "left" says.
mkdir mortal
for name in cp flock herd ln mkdir mv rm sync tar; do
  cat > "mortal/$name" <<END
#!/bin/sh
left=\$(cat left)
test "\$left" -gt 0 || exit 137
echo \$((left - 1)) > left
exec "$(command -v $name)" "\$@"
END
  chmod +x "mortal/$name"
done

# Runs the commands in $2 as if they were killed after $1 steps.
run_for() {
  echo "$1" > left
  PATH=$PWD/mortal:$PATH sh -c "$2" 2> /dev/null
}

echo "A backup that's stopped at any step leaves the one before, or the new one."
count=1000
for steps in $(seq 0 20); do
  treat "new$steps"
  if run_for "$steps" "$back_up"; then expect_restored $((count + 1)); break; fi
  sh -c "$restore"
  if [ "$(withheld)" != "$count" ]; then count=$((count + 1)); fi
  expect_restored "$count"
done
test "$steps" -gt 0 -a "$steps" -lt 20

echo "A restore that's stopped at any step gives no other answer, and can be run again."
count=$(withheld)
for steps in $(seq 0 20); do
  treat extra
  if run_for "$steps" "$restore"; then break; fi
  case $(withheld 2> /dev/null) in
    '' | "$count" | $((count + 1))) ;;
    *) echo "half a restore has $(withheld) cows"; exit 1 ;;
  esac
  expect_restored "$count"
done
test "$steps" -gt 0 -a "$steps" -lt 20

echo "Backups may run beside treatments, and beside each other."
jobs=
for job in 1 2 3; do
  for round in $(seq 5); do treat "$job-$round"; sh -c "$back_up"; done &
  jobs="$jobs $!"
done
for job in $jobs; do wait "$job"; done
expect_restored $((count + 15))

echo "With no backup, a restore leaves the store alone."
rm -r backup*
expect_failure "$restore"
test "$(withheld)" = $((count + 15))
