#!/bin/sh
# Tests the output and exit codes of the built program, $PROGRAM. It runs in an empty folder.
set -e
set -u

# Runs a command, saves what it prints in the files out and err, and checks its exit code.
expect_exit() {
  expected_code=$1
  shift
  code=0
  "$@" > out 2> err || code=$?
  if [ "$code" != "$expected_code" ]; then
    echo "$*: expected exit code $expected_code, but got $code: $(cat err)"
    exit 1
  fi
}

expect_text() {
  grep -qF -- "$2" "$1" || { echo "expected '$2' in $1, but got: $(cat "$1")"; exit 1; }
}

cp "$(dirname "$0")/../examples/jobs.json" "$(dirname "$0")/../examples/explained.json" .

# Prints the names of the exceptions in one group of the report in out.
group() {
  sed -n "/^== $1 /,/^== /p" out | sed -n 's/^\([a-z0-9-]*\): .*/\1/p' | paste -s -d ' ' -
}

expect_exit 0 "$PROGRAM" audit jobs.json
test "$(group Unused)" = 'cold-glycol kx200'
test "$(group Made)" = 'dead-head small-pump check-valve flat-curve twin-pumps'
test "$(group Still)" = 'last-step end-of-curve old-pipe mill-lane hot-water'

expect_exit 0 "$PROGRAM" audit jobs.json --explained explained.json
test "$(group Unused)" = 'cold-glycol kx200'
test "$(group Made)" = 'dead-head small-pump last-step check-valve flat-curve twin-pumps'
test "$(group Explained)" = 'old-pipe mill-lane hot-water'
test "$(group Still)" = 'end-of-curve'

expect_exit 0 "$PROGRAM" solve jobs.json --explained explained.json
expect_text out 'Laundry return: 384.029 m3/h at 36.78 m'

expect_exit 0 "$PROGRAM" replay jobs.json --off mill-lane
grep -q '^Mill Lane lift  *-  295.000  291.843$' out

expect_exit 0 "$PROGRAM" solve jobs.json
expect_text out 'Hilltop tank: 0.000 m3/h at 34.00 m'

# Canal Street matches, but a job at another site still needs old-pipe.
expect_exit 0 "$PROGRAM" audit jobs.json --site 'Canal Basin'
expect_text out 'Showing 2 of 15 saved jobs, at Canal Basin, with a tolerance of 2%.'
test "$(group Unused)" = 'cold-glycol kx200'
test "$(group Still)" = 'last-step end-of-curve old-pipe mill-lane hot-water'
test "$(grep -c '^  [A-Z]' out)" = 2
test "$(grep -c ' matches$' out)" = 2
test "$(grep -c '^  held back by a job outside this site$' out)" = 5

expect_exit 2 "$PROGRAM" replay jobs.json --site 'Canal basin'
expect_text err 'no job is at the site "Canal basin"'

expect_exit 2 "$PROGRAM" solve missing
expect_text err 'no such file or folder'

expect_exit 0 "$PROGRAM" --help
expect_text out usage
