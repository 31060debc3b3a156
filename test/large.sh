#!/bin/sh
# Runs large shows, with numbers at the ends of their ranges, through the built program.
set -eu

# Takes each motor's steps and speed, and the numbers of planets and of cues. The near planet is
# about as fast as the year -999999 allows.
show() {
  for axis in latitude daily precession pan tilt; do
    echo "motor $axis steps $1 speed $2 cable -36000..36000"
  done
  awk -v planets="$3" -v cues="$4" 'BEGIN {
    print "planet near radius 0.000001 period 36.6"
    print "planet far radius 1e12 period 1e12 inclination 180"
    for (i = 0; i < planets; i++) print "planet p" i, "radius", 2 + i, "period", 700 + 91 * i, "inclination", i % 180
    for (i = 0; i < cues; i++) print "cue c" i, "date", (i * 7919) % 1999999 - 999999 "-06-15 latitude", i % 181 - 90, "hold 0"
  }'
}

# The timeline has a row for each tick that the plan counts.
check_timeline() {
  ticks=$("$PROGRAM" plan "$1" | sed -n 's/^The show takes .* or \([0-9]*\) ticks\.$/\1/p')
  test "$("$PROGRAM" timeline "$1" | wc -l)" -eq $((ticks + 1))
}

show 16777216 16777216 8 20000 > many-cues.show
check_timeline many-cues.show
show 1 16777216 2000 20 > many-planets.show
check_timeline many-planets.show
show 1000000 1 2 3 > slow-motors.show
check_timeline slow-motors.show

{
  show 16777216 16777216 8 0
  echo "planet fast radius 0.000001 period 0.000001"
  echo "cue first date 1999-12-22 time 12:00 latitude 0"
  echo "cue last date 2000-01-11 time 12:00 latitude 0"
} > fast-orbit.show
check_timeline fast-orbit.show

# The longest runs: one winds the daily axis through 199 turns, and one crosses the whole calendar.
{
  show 16777216 16777216 2 0
  echo "cue dusk date 2027-01-08 time 17:00 latitude -90 hold 0"
  echo "run days date 2027-07-25 latitude 90 seconds 20000 hold 0"
} > long-run.show
check_timeline long-run.show
"$PROGRAM" pictures long-run.show run --every 100000
test "$(ls run | wc -l)" -eq 10

{
  show 16777216 16777216 0 0 | grep -v near
  echo "home period 1e7"
  echo "cue first date -999999-01-01 latitude 0 hold 0"
  echo "run ages date 999999-12-31 time 23:59:59 spin off seconds 20000 hold 0"
} > all-time.show
check_timeline all-time.show
"$PROGRAM" pictures all-time.show ages --every 100000

# The longest timed jumps: one unwinds 199 turns for a run, one makes a single step, and one none.
{
  show 16777216 16777216 2 0
  echo "cue dusk date 2027-01-08 time 17:00 latitude -90 hold 0"
  echo "run days date 2027-07-25 latitude 90 seconds 40 hold 0"
  echo "revisit dusk jump 20000 hold 0"
  echo "run again date 2027-07-25 seconds 40 hold 0"
  echo "cue nudge date 2027-07-25 time 17:00 latitude -89.99998 jump 20000 hold 0"
  echo "revisit nudge jump 20000 hold 0"
} > long-jumps.show
check_timeline long-jumps.show
"$PROGRAM" pictures long-jumps.show jumps --every 100000
test "$(ls jumps | wc -l)" -eq 30

{ show 16777216 4096 200 1; echo "scatter 1000000"; } > many-stars.show
"$PROGRAM" pictures many-stars.show dome
test -s dome/*-c0.png

{ echo "rate 1000000"; show 360 1 0 1; echo "revisit c0 hold 1000000"; } > long-hold.show
"$PROGRAM" pictures long-hold.show held
cmp held/*.png
