#!/bin/sh
# Tests the output and exit codes of the built program, $PROGRAM. It runs in an empty folder.
set -eu

# Runs a command, saves what it prints in the files out and err, and checks its exit code.
expect_exit() {
  expected_code=$1
  shift
  code=0
  "$@" > out 2> err || code=$?
  if [ "$code" != "$expected_code" ]; then
    echo "$*: expected exit code $expected_code, but got $code: $(cat err)"
    exit 1
  fi
}

expect_text() {
  grep -qF -- "$2" "$1" || { echo "expected '$2' in $1, but got: $(cat "$1")"; exit 1; }
}

examples=$(dirname "$0")/../examples
expect_exit 0 "$PROGRAM" "$examples/morning.json"
diff "$examples/morning.txt" out

expect_exit 0 "$PROGRAM" --json < "$examples/morning.json"
expect_text out '"reason": "no_seats_down"'

mv out plan.json
expect_exit 0 "$PROGRAM" --keep plan.json "$examples/morning.json"
{ cat "$examples/morning.txt"; printf '\nChanges: none\n'; } | diff - out

# The city tour takes up its alternative.
sed '/"city tour"/{n;s/09:45/11:30/g;}' "$examples/morning.json" > day.json
expect_exit 0 "$PROGRAM" --keep plan.json day.json
expect_text out 'city tour   11:30        12:50        12:54'
sed -n '/^Changes/,$p' out > changes
printf 'Changes\nparty      change  was\ncity tour  added\n' | diff - changes

echo '{}' > empty.json
expect_exit 1 "$PROGRAM" empty.json
expect_text err mine

expect_exit 2 "$PROGRAM" missing
expect_text err 'no such file or folder'

expect_exit 0 "$PROGRAM" --help
expect_text out usage
