#!/bin/sh
# Tests the output and exit codes of the built program, $PROGRAM. It runs in an empty folder.
set -eu

# Runs a command, saves what it prints in the files out and err, and checks its exit code.
expect_exit() {
  expected_code=$1
  shift
  code=0
  "$@" > out 2> err || code=$?
  if [ "$code" != "$expected_code" ]; then
    echo "$*: expected exit code $expected_code, but got $code: $(cat err)"
    exit 1
  fi
}

expect_text() {
  grep -qF -- "$2" "$1" || { echo "expected '$2' in $1, but got: $(cat "$1")"; exit 1; }
}

example=$(dirname "$0")/../example

expect_exit 0 "$PROGRAM" --setup "$example/setup.json" "$example/pings.jsonl"
diff "$example/profiles.jsonl" out

expect_exit 0 "$PROGRAM" --setup "$example/setup.json" --period 600 "$example/flood.jsonl"
diff "$example/summaries.jsonl" out

# README.md's two examples print just what it shows.
(cd "$example/.." && sed -n 's/^    tmp\/main \(--setup example\)/"$PROGRAM" \1/p' README.md | sh) > out
test "$(grep -c '"rotor"' out)" = 2
sed -n 's/^    \({.*"\(rotor\|flow\)"\)/\1/p' "$example/../README.md" | diff - out

# A recording that was cut off keeps the profiles before the cut.
{ cat "$example/pings.jsonl"; head -c 200 "$example/pings.jsonl"; } > cut
expect_exit 1 "$PROGRAM" --setup "$example/setup.json" < cut
diff "$example/profiles.jsonl" out
expect_text err 'skipped line 2'

onto_full_disk() {
  timeout 20 "$PROGRAM" --setup "$example/setup.json" "$@" > /dev/full
}

# Lost output is reported whether or not a line was skipped, and without waiting for a feed to end.
{ echo damaged; cat "$example/pings.jsonl"; } > damaged
for pings in "$example/pings.jsonl" damaged cut; do
  expect_exit 101 onto_full_disk < "$pings"
  expect_text err "couldn't write"
done

yes "$(cat "$example/pings.jsonl")" | expect_exit 101 onto_full_disk

expect_exit 101 onto_full_disk --period 600 < "$example/flood.jsonl"
expect_text err "couldn't write a summary"
yes "$(cat "$example/flood.jsonl")" | expect_exit 101 onto_full_disk --period 60

expect_exit 2 "$PROGRAM" --setup missing
expect_text err 'no such file or folder'

expect_exit 0 "$PROGRAM" --help
expect_text out usage
