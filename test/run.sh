#!/bin/sh
# Runs the example show through the built program, $PROGRAM.
set -eu
tour=$(dirname "$0")/../shows/tour.show

"$PROGRAM" plan "$tour" > sheet
grep -q '^far-future .* precession ' sheet
