#!/bin/sh
# Runs the built program, $PROGRAM, on a long deployment and on one very large ping.
set -eu

setup=$(dirname "$0")/../example/setup.json

# Prints $1 pings of $2 cells, a second apart, in a flow of 2 m/s to the east.
pings() {
  awk -v pings="$1" -v cells="$2" 'BEGIN {
    cell = "{\"speed_m_s\":[0,0.684,0,-0.684],\"echo\":[90,90,90,90]}"
    for (ping = 0; ping < pings; ping++) {
      printf "{\"time\":\"2027-01-08T%02d:%02d:%02dZ\",", ping / 3600, ping / 60 % 60, ping % 60
      printf "\"heading_deg\":17,\"pitch_deg\":0,\"roll_deg\":0,"
      printf "\"depth_m\":11000,\"cells\":[%s", cell
      for (at = 1; at < cells; at++) printf ",%s", cell
      print "]}"
    }
  }'
}

right='"east_m_s":2.000,"north_m_s":0.000,"up_m_s":0.000,"speed_m_s":2.000,"coverage":1.000'

pings 20000 60 | "$PROGRAM" --setup "$setup" > out
test "$(grep -cF "$right" out)" = 20000

steady='"speed_m_s":2.000,"toward_deg":90.0,"power_speed_m_s":2.000,"coverage":1.000'

pings 20000 60 | "$PROGRAM" --setup "$setup" --period 600 > out
test "$(grep -cF "$steady" out)" = 34
test "$(grep -cF '"pings":600,' out)" = 33
tail -n 1 out | grep -qF '{"start":"2027-01-08T05:30:00Z","pings":200,'

sed -e 's/"cell_size_m": 2/"cell_size_m": 0.001/' \
  -e 's/"highest_m": 24, "step_m": 4/"highest_m": 204, "step_m": 0.001/' "$setup" > fine.json
pings 1 220000 | "$PROGRAM" --setup fine.json > out
grep -qF "$right" out
test "$(tr ',' '\n' < out | grep -c four_beams)" = 200001

pings 2 220000 | "$PROGRAM" --setup fine.json --period 86400 > summary
grep -qF "$steady" summary
test "$(tr ',' '\n' < summary | grep -cF '"good_pings":2')" = 200001

# Limits and offsets change nothing for a sound instrument.
sed -e 's/"min_echo"/"max_misfit_m_s": 0.01, "max_depth_m": 11000, "max_tilt_deg": 0, &/' \
  -e 's/"azimuth_deg": 90/&, "echo_offset": 30/' fine.json > limited.json
pings 1 220000 > large
"$PROGRAM" --setup limited.json large | cmp - out

# Filling gives the same profile back when a third of the cells have dropped out.
sed 's/"min_echo"/"fill_dropouts": true, &/' limited.json > filling.json
tr '}' '\n' < large | awk 'NR % 3 == 2 { sub(/0,0.684,0,-0.684/, "null,null,null,null") }
  NF { printf "%s}", $0 }' > patchy
test "$(tr '}' '\n' < patchy | grep -c null)" = 73333
"$PROGRAM" --setup filling.json patchy | cmp - out

# Edits the large ping by $1, and expects every height to be rejected as $2.
expect_rejected() {
  sed "$1" large | "$PROGRAM" --setup limited.json > out
  grep -qF no_data out
  test "$(tr ',' '\n' < out | grep -cF "\"reason\":\"$2\"")" = 200001
}

expect_rejected 's/-0.684/0/g' beams_disagree
expect_rejected 's/"roll_deg":0/"roll_deg":1/' too_tilted

# The surface's echo and a code for no reading cost what the depth and null would.
sed 's/"min_echo"/"surface_rise": 40, "no_reading_m_s": -9.99, &/' filling.json > watchful.json
sed 's/null/-9.99/g' patchy | "$PROGRAM" --setup watchful.json > coded
"$PROGRAM" --setup filling.json patchy | cmp - coded

tr '}' '\n' < large | awk 'NR > 100000 { sub(/90,90,90,90/, "210,210,210,210") }
  NF { printf "%s}", $0 }' | "$PROGRAM" --setup watchful.json > heard
sed 's/"depth_m":11000/"depth_m":104.6/' large | "$PROGRAM" --setup watchful.json |
  sed 's/above_surface/near_surface/g' | cmp - heard

# A stuck beam is caught even where another has dropped out.
sed -e 's/-0.684/0/g' -e 's/null,null,null,null/null,0.684,0,0/g' patchy |
  "$PROGRAM" --setup limited.json > out
grep -qF '["missing","beams_disagree","beams_disagree","beams_disagree"]' out
test "$(tr ',' '\n' < out | grep -cF '"reason":"beams_disagree"')" = 200001
