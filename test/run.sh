#!/bin/sh
# Runs the example show through the built program, $PROGRAM.
set -eu
tour=$(dirname "$0")/../shows/tour.show

"$PROGRAM" plan "$tour" > sheet
grep -q '^far-future .* precession ' sheet

"$PROGRAM" pictures "$tour" cues
test "$(ls cues | wc -l)" -eq 6
cmp cues/0149-winter.png cues/5847-winter.png

"$PROGRAM" pictures "$tour" frames --every 1000
test "$(echo $(LC_ALL=C ls frames))" = \
  "1000-winter.png 2000-equator.png 3000-polar-day.png 4000-far-future.png 5000-winter.png 6000-winter.png"
cmp frames/1000-winter.png cues/0149-winter.png

# Another decoder accepts the pixels and their checksum.
python3 -c 'import sys, zlib
assert len(zlib.decompress(sys.stdin.buffer.read()[41:-16])) == 1024 * (1 + 3 * 1024)' < frames/4000-far-future.png
