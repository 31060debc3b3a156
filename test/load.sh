#!/bin/sh
# Runs the show that the program is tuned on, with real threads and vector instructions. The
# checksums are of what comes of running every tick and drawing every pixel in turn.
set -eu
export LC_ALL=C
python3 "$(dirname "$0")/../bench/load.py" 150 > load.show

for STET_CORES in 1 4; do
  export STET_CORES
  test "$("$PROGRAM" timeline load.show | cksum)" = "4116138454 187368689"
  "$PROGRAM" pictures load.show "dome-$STET_CORES" --every 20000
  test "$(cd "dome-$STET_CORES" && cksum * | cksum)" = "3381932109 2372"
done
