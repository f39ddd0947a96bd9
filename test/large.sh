#!/bin/sh
# Runs the built program, $PROGRAM, on a long deployment and on one very large ping.
set -eu

setup=$(dirname "$0")/../example/setup.json

# Prints $1 pings of $2 cells, in a flow of 2 m/s to the east.
pings() {
  awk -v pings="$1" -v cells="$2" 'BEGIN {
    cell = "{\"speed_m_s\":[0,0.684,0,-0.684],\"echo\":[90,90,90,90]}"
    for (ping = 0; ping < pings; ping++) {
      printf "{\"time\":\"%d\",\"heading_deg\":17,\"pitch_deg\":0,\"roll_deg\":0,", ping
      printf "\"depth_m\":11000,\"cells\":[%s", cell
      for (at = 1; at < cells; at++) printf ",%s", cell
      print "]}"
    }
  }'
}

right='"east_m_s":2.000,"north_m_s":0.000,"up_m_s":0.000,"speed_m_s":2.000,"coverage":1.000'

pings 20000 60 | "$PROGRAM" --setup "$setup" > out
test "$(grep -cF "$right" out)" = 20000

sed -e 's/"cell_size_m": 2/"cell_size_m": 0.001/' \
  -e 's/"highest_m": 24, "step_m": 4/"highest_m": 204, "step_m": 0.001/' "$setup" > fine.json
pings 1 220000 | "$PROGRAM" --setup fine.json > out
grep -qF "$right" out
test "$(tr ',' '\n' < out | grep -c four_beams)" = 200001
