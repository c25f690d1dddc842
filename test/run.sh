#!/bin/sh
# Runs the built program, $PROGRAM, on a large day, on the same in a drought and behind a slow boat,
# on one fed only at its summit, on the largest amounts, with a full disk and with a closed pipe.
set -eu

expect_line() {
  grep -qE -- "$1" out || { echo "expected '$1' in: $(head -n 4 out)"; exit 1; }
}

expect_balance() {
  awk '/^Total / { same = ($2 "" == $3 "") } END { exit !same }' out ||
    { echo "the water doesn't add up: $(grep '^Total ' out)"; exit 1; }
}

# Usage: plan LOCKS BOATS POUND_FIELDS LOCK_FIELDS. The boats come all day, and alternate in heading.
plan() {
  awk -v locks="$1" -v boats="$2" -v pound="$3" -v lock="$4" 'BEGIN {
    printf "{\"flight\": ["
    for (n = 0; n < locks; n++)
      printf "%s{\"pound\": {\"name\": \"P%d\", %s}, \"lock\": {\"name\": \"L%d\", %s}}\n",
        (n ? "," : ""), n, pound, n, lock
    printf "], \"boats\": ["
    for (n = 0; n < boats; n++)
      printf "%s{\"name\": \"B%d\", \"arrives\": \"%d:%02d\", \"heading\": \"%s\"}\n",
        (n ? "," : ""), n, n / 60 % 24, n % 60, (n % 2 ? "up" : "down")
    print "]}"
  }'
}

# Far more boats than the locks can pass, or than there's water for.
plan 100 10000 \
  '"area_m2": 900, "start_depth_m": 1.3, "min_depth_m": 1.2, "overflow_depth_m": 1.4, "inflow_l_per_s": 40' \
  '"volume_m3": 100' > busy.json
"$PROGRAM" busy.json --timeline > out
expect_line '^Boats: [0-9]+ finished, [0-9]+ stranded$'
[ "$(grep -cE '^B[0-9]+ +(up|down) ' out)" = 10000 ]
expect_balance

# The second pound is nearly dry, so the first boat down blocks the top lock for all the others.
sed '2s/"start_depth_m": 1.3/"start_depth_m": 0.1/; 2s/"inflow_l_per_s": 40/"inflow_l_per_s": 0/' \
  busy.json | "$PROGRAM" - > out
expect_line '^Drawn from the top pound: 100\.000 m³$'
[ "$(grep -cE '^B[0-9]+ +P1 is too shallow to enter, by 890\.000 m³$' out)" = 5000 ]
expect_balance

# The first boat down needs more than the day to cross the top pound, and none of the others passes it.
sed '1s/"P0"/&, "cruise_minutes": 1/; s/"B0"/&, "extra_cruise_minutes": 1440/' busy.json |
  "$PROGRAM" - > out
expect_line '^B2 +down +00:02 +stranded +- +1 +1437 +0$'
expect_line '^B0 +still crossing P0$'
[ "$(grep -cE '^B[0-9]+ +still crossing P0, behind B0$' out)" = 4999 ]
expect_balance

# Only the summit has an inflow, and no pound can spare a lockful, so water is run down the flight.
# The boats all go up, since those coming down would keep the top lock too busy to run any.
plan 100 10000 \
  '"area_m2": 900, "start_depth_m": 1.2, "min_depth_m": 1.2, "overflow_depth_m": 1.4, "inflow_l_per_s": 0' \
  '"volume_m3": 100, "run_l_per_s": 500' |
  sed '1s/"inflow_l_per_s": 0/"inflow_l_per_s": 400/; s/"down"/"up"/' |
  "$PROGRAM" --timeline - > out
expect_line '^[0-9:]+ +L98 +[0-9]+ +[0-9,]+\.[0-9]+$'
[ "$(grep -cE '^P[0-9]+ +1\.200 +1\.200 +1\.200 ' out)" = 100 ]
expect_balance

# Every amount at its limit, read from a pipe.
plan 1000 1000 \
  '"area_m2": 100000000, "start_depth_m": 100, "min_depth_m": 0, "overflow_depth_m": 100, "inflow_l_per_s": 10000000' \
  '"volume_m3": 1000000, "fill_minutes": 1, "empty_minutes": 1, "handling_minutes": 0' |
  "$PROGRAM" - > out
expect_line '^Total +10,864,000,000,000\.000 '
expect_balance

# The same with bywashes and no boats, so that every pound's inflow leaves by the bottom one's.
plan 1000 0 \
  '"area_m2": 100000000, "start_depth_m": 100, "min_depth_m": 0, "overflow_depth_m": 100, "inflow_l_per_s": 10000000, "bywash": true' \
  '"volume_m3": 1000000, "run_l_per_s": 10000000' |
  "$PROGRAM" - > out
expect_line '^P999 +0 +0\.000 +864,000,000,000\.000$'
expect_line '^Passed downstream +864,000,000,000\.000$'
expect_balance

# A report that can't be written is a failure.
if [ -c /dev/full ]; then
  code=0
  "$PROGRAM" busy.json > /dev/full 2> err || code=$?
  [ "$code" = 3 ]
fi

# A reader that stops early ends the run quietly, but not as a success.
{ "$PROGRAM" busy.json 2> err || echo $? > code; } | head -n 1 > out
[ "$(cat code)" = 141 ]
[ ! -s err ]
