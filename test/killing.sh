# What the kill scripts share. Each labels its commits, and writes a file "counts" that has a line
# for each commit in the store, with its label and its number of rows.
: > confirmed

# time_limit ROUND LAST_ROUND STEP
# Prints the seconds that a round gets, which are STEP milliseconds more than the one before. The
# last round is left to finish, so that something is confirmed on a machine of any speed.
time_limit() {
  if [ "$1" = "$2" ]; then echo 60; else printf '0.%03d\n' $(($1 * $3)); fi
}

# attempt LABEL SECONDS COMMAND...
# Runs a command on the store, and kills it if it takes longer. Succeeds only if it was confirmed.
attempt() {
  label=$1 seconds=$2 code=0
  shift 2
  timeout --foreground --preserve-status -s KILL "$seconds" "$PROGRAM" farm "$@" > /dev/null || code=$?
  case $code in
    0) echo "$label" >> confirmed ;;
    137) ;;
    *) echo "$label exited with $code" >> unexpected ;;
  esac
  return "$code"
}

# Waits for the writers, and fails if anything went wrong other than a kill.
wait_for_writers() {
  wait
  if [ -e unexpected ]; then cat unexpected; exit 1; fi
}

# check_commits ROWS LEAST
# Checks that each commit has all its ROWS, and that at LEAST so many were confirmed and none lost.
check_commits() {
  if grep -v " $1\$" counts; then echo "those commits were torn"; exit 1; fi
  test "$(wc -l < confirmed)" -ge "$2"
  while read -r label; do
    grep -qx "$label $1" counts || { echo "$label was confirmed and then lost"; exit 1; }
  done < confirmed
  echo "$(wc -l < confirmed) were confirmed, and $(wc -l < counts) were committed"
}
