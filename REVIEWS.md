# Reviews

## 2027-01-08, at a4064b3
One small bug. No motor passed its speed or cable, no lamp was open below the horizon, no file was
lost and nothing panicked.

Each show below begins with the first five `motor` lines of shows/tour.show.

### The bug: the least time that the cue sheet shows for a jump can be refused

    rate 500
    cue a date 2027-01-08 time 21:00 latitude 51

`plan` prints `0.28` under `jump s`. Now add `jump 0.28` to the cue.

- **The right answer:** the time that's copied from the cue sheet is accepted. README.md's advice for
  a jump that's too short is "Without the setting, the cue sheet shows the least that it can take."
- **What it did:** exit 1, with `line 7: latitude needs 17 steps in a tick, but its speed is 16`. The
  jump really takes 0.284 s, and `jump 0.284` is accepted.

The same happens with `rate 200`, `latitude 52` and `jump 0.72`.

### For the owner to decide
README.md or NOTES.md allows each of these, but they could spoil a show. All were seen.

1. **The sky may spin nearly a whole turn to save half a degree of travel.** With the daily cable at
   `-300..400`, the jump to `later` turns the sky 359.75 degrees backward, for 15 s, to show one
   minute later. The cable has room for the quarter of a degree forward. That keeps "each motor
   travels least", and rule 14 only forbids a full turn, but the audience sees the sky spin for
   nothing.

       cue dusk date 2027-01-08 time 17:00 latitude 52
       run day date 2027-01-09 seconds 30
       cue later date 2027-01-09 time 17:01 latitude 52

2. **A timed jump is refused where the other way round would be in time.** Add `jump 10` to `later`,
   and it's `daily needs 48 steps in a tick, but its speed is 32`, for one minute of sky. With the
   tour's own cable and no `later`, `jump 10` on `dusk` gets the same, though it's 3 degrees from
   park. The message doesn't say that the motor is going the long way.
3. **A motor with few steps to make may arrive long before the others.** After `cue a date 2027-01-08
   latitude 52`, take `cue b date 2026-01-08 latitude 0 jump 20`. The precession makes its one step
   back in the first of 1,000 ticks, while the ticket says that the motors arrive together. It's
   never more than a step ahead.
4. **A collision can be missed at under a quarter of the limit on dates.** Take `home period 0.5
   phase 10` and `planet X radius 1 period 0.1 phase 10`, which meet at every noon. A cue at noon on
   2500-01-01 is refused. One on 2600-01-01, 2.2 million turns away, is played, with `X.pan` at a
   meaningless 100 degrees.
5. **A show that's just at a limit may be refused.** With the latitude's cable at `-60..60`,
   `latitude 60` gets `doesn't reach 60.01 degrees`. With `steps 3600 speed 1`, a run of 2 seconds
   from latitude 0.05 to 10.05, or a step in each tick, gets `needs 2 steps in a tick`. The owner has
   already accepted both.

### What was tried
- About 36,000 random shows of cues, revisits, runs and timed jumps, against a separate model that
  counts time in exact fractions. It checked every row, the shutters, least travel, whole turns, the
  cue sheet's cables, and which mistake is named. Shows with a tie between steps were left out. One
  differed, by one step of 16,777,216 where the sky was 2e-10 of a turn from a tie, which is within
  README.md's allowance for rounding.
- About 10,000 shows at the ends of the ranges: 1 to 16,777,216 steps, the first and last years, the
  poles, the brightest stars, and long names. Their 25,000 pictures all decompress, with the right
  checksums. A timed revisit has its cue's picture.
- `jump` at 0, at its limit, on half a tick and with bad numbers; a cue called `jump`; bad dates;
  CRLF and Latin-1; and a show cut short at every byte.
- A show from a pipe or a link, the timeline piped back in, and a full disk for the output. For
  pictures: a linked folder, two runs at once, and links from a picture's name to one's own file,
  which stayed as it was.
- Large shows: 100,000 cues and runs on cables of 100 turns, 2,000 planets, 1.1 million stars, and
  jumps and runs of a million ticks. None took over 5 s, and one core prints the same timeline as
  four.
