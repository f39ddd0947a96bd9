#!/bin/sh
# Stops the built program, $PROGRAM, while it's writing summaries. A script's background jobs ignore
# Ctrl-C, so this sends SIGTERM.
set -eu

example=$(dirname "$0")/../example
first=$(head -n 1 "$example/flood.jsonl")
later=$(echo "$first" | sed 's/T12:0/T13:0/')

# With this many heights, a ping takes a while, and a summary is more than a pipe holds.
sed 's/"step_m": 4/"step_m": 0.002/' "$example/setup.json" > setup.json
mkfifo feed flood summaries

# Starts the program on the input $1, and waits for the first byte of its first summary.
start() {
  "$PROGRAM" --setup setup.json --period 600 "$1" > summaries 2> err &
  program=$!
  exec 3< summaries
  dd bs=1 count=1 <&3 > out 2> /dev/null
}

# Reads the rest of the output, and expects the program to have ended quietly by the signal.
expect_stopped() {
  timeout 30 cat <&3 >> out || { kill -KILL "$program"; echo "it didn't stop"; exit 1; }
  exec 3<&-
  code=0
  wait "$program" || code=$?
  test "$code" = 143
  test ! -s err
  test "$(grep -c ']}$' out)" = "$(grep -c '' out)"
}

counts() { grep -o '"pings":[0-9]*' out | cut -d : -f 2 | xargs; }

# The signal comes partway through a summary, and its reader is slow. Two more pings and part of a
# line were taken from the feed along with the first two.
exec 4<> feed
printf '%s\n%s\n%s\n%s\n%s' "$first" "$later" "$later" "$later" "$later" >&4
start feed
kill "$program"
sleep 6
expect_stopped
test "$(counts)" = '1 3'

# The signal comes while it's working through the input $1, which would take minutes or never end.
expect_prompt_stop() {
  start "$1"
  head -n 1 <&3 >> out
  kill "$program"
  expect_stopped
  set -- $(counts)
  test "$#" = 2
  test "$1" = 1
  test "$2" -lt 20000
}

{ echo "$first"; yes "$later" | head -n 20000; } > long
expect_prompt_stop long

{ echo "$first"; yes "$later"; } > flood &
expect_prompt_stop flood
wait
