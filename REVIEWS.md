# Reviews

## 2027-01-08, at a4064b3
One small bug. No motor passed its speed or cable, no lamp was open below the horizon, no file was
lost and nothing panicked.

Each show below begins with the first five `motor` lines of shows/tour.show.

### The bug: the least time that the cue sheet shows for a jump can be refused

    rate 500
    cue a date 2027-01-08 time 21:00 latitude 51

`plan` prints `0.28` under `jump s`. Now add `jump 0.28` to the cue.

- **The right answer:** the time that's copied from the cue sheet is accepted. README.md's advice for
  a jump that's too short is "Without the setting, the cue sheet shows the least that it can take."
- **What it did:** exit 1, with `line 7: latitude needs 17 steps in a tick, but its speed is 16`. The
  jump really takes 0.284 s, and `jump 0.284` is accepted.

The same happens with `rate 200`, `latitude 52` and `jump 0.72`.

### For the owner to decide
README.md or NOTES.md allows each of these, but they could spoil a show. All were seen.

1. **The sky may spin nearly a whole turn to save half a degree of travel.** With the daily cable at
   `-300..400`, the jump to `later` turns the sky 359.75 degrees backward, for 15 s, to show one
   minute later. The cable has room for the quarter of a degree forward. That keeps "each motor
   travels least", and rule 14 only forbids a full turn, but the audience sees the sky spin for
   nothing.

       cue dusk date 2027-01-08 time 17:00 latitude 52
       run day date 2027-01-09 seconds 30
       cue later date 2027-01-09 time 17:01 latitude 52

2. **A timed jump is refused where the other way round would be in time.** Add `jump 10` to `later`,
   and it's `daily needs 48 steps in a tick, but its speed is 32`, for one minute of sky. With the
   tour's own cable and no `later`, `jump 10` on `dusk` gets the same, though it's 3 degrees from
   park. The message doesn't say that the motor is going the long way.
3. **A motor with few steps to make may arrive long before the others.** After `cue a date 2027-01-08
   latitude 52`, take `cue b date 2026-01-08 latitude 0 jump 20`. The precession makes its one step
   back in the first of 1,000 ticks, while the ticket says that the motors arrive together. It's
   never more than a step ahead.
4. **A collision can be missed at under a quarter of the limit on dates.** Take `home period 0.5
   phase 10` and `planet X radius 1 period 0.1 phase 10`, which meet at every noon. A cue at noon on
   2500-01-01 is refused. One on 2600-01-01, 2.2 million turns away, is played, with `X.pan` at a
   meaningless 100 degrees.
5. **A show that's just at a limit may be refused.** With the latitude's cable at `-60..60`,
   `latitude 60` gets `doesn't reach 60.01 degrees`. With `steps 3600 speed 1`, a run of 2 seconds
   from latitude 0.05 to 10.05, or a step in each tick, gets `needs 2 steps in a tick`. The owner has
   already accepted both.

### What was tried
- About 36,000 random shows of cues, revisits, runs and timed jumps, against a separate model that
  counts time in exact fractions. It checked every row, the shutters, least travel, whole turns, the
  cue sheet's cables, and which mistake is named. Shows with a tie between steps were left out. One
  differed, by one step of 16,777,216 where the sky was 2e-10 of a turn from a tie, which is within
  README.md's allowance for rounding.
- About 10,000 shows at the ends of the ranges: 1 to 16,777,216 steps, the first and last years, the
  poles, the brightest stars, and long names. Their 25,000 pictures all decompress, with the right
  checksums. A timed revisit has its cue's picture.
- `jump` at 0, at its limit, on half a tick and with bad numbers; a cue called `jump`; bad dates;
  CRLF and Latin-1; and a show cut short at every byte.
- A show from a pipe or a link, the timeline piped back in, and a full disk for the output. For
  pictures: a linked folder, two runs at once, and links from a picture's name to one's own file,
  which stayed as it was.
- Large shows: 100,000 cues and runs on cables of 100 turns, 2,000 planets, 1.1 million stars, and
  jumps and runs of a million ticks. None took over 5 s, and one core prints the same timeline as
  four.

## 2027-01-09, at 42595a9
No new bug. The code hasn't changed since the review above, and its bug is still there. This one
looked at what's in the pictures, how shutters behave over time, and commands that are interrupted.

Each show below begins with the first five `motor` lines of shows/tour.show.

### For the owner to decide
Nothing in SPEC.md, README.md or NOTES.md rules these out. All were seen.

1. **The sun blinks as it sets in a slow run.** It shuts at tick 1883, opens at 1884, shuts at 1886,
   opens at 1887, and shuts for good at 1889. With `seconds 300` the three shuttings are 0.3 s apart,
   and with `seconds 20` there's only one. A rising sun can blink too. The lamp is never open below
   the horizon, and going by each tick's own steps is the rule that the owner gave, but the audience
   would see it flicker.

       sun Sol
       cue dusk date 2027-01-08 time 15:30 latitude 52
       run sunset time 16:30 seconds 60

2. **A collision between two ticks of a run is reported as a slow motor.** Twin passes through the
   home world, and the message is `Twin.pan needs 6399 steps in a tick, but its speed is 32`.
   README.md's advice is to give it more seconds, but with the most, 20000, it needs 6400.

       planet Twin radius 1 period 300 phase 90
       cue a date 2000-01-01 latitude 52
       run b date 2000-04-01 spin off seconds 60

3. **A second `scatter` with no seed adds no new stars.** Two lines of `scatter 1500` light exactly as
   many pixels as one, more brightly, since both have seed 0. Nothing says so.
4. **A bright star can seem to have a faint one's name.** Names get room in the file's order. With
   9,000 named stars and then one of magnitude -1, that one had no name, and another star's stood
   right beside it.
5. **`--every` may save nothing, without a word.** `--every 10000` on the tour, which is shorter than
   that, makes an empty folder and exits with 0.
6. **One's own pictures can be called leftovers.** `2027-01-08.png` and `01-title card.png` are counted
   as `pictures left from another run`. They aren't touched, but the message invites deleting them.

### What was tried
- 4,250 pictures from 400 random shows, decoded and compared with a separate model. The shows had
  runs, timed jumps, any obliquity, backward orbits, the poles, and years from about -100,000 to
  999,000. About 15,800 stars and lamps were each within 0.3 of a pixel of where the timeline's row
  puts them, and each row of a run or a hold was within half a step of its sky. Those near the
  horizon or another object weren't measured. Every caption read back right, and `--every` saved just
  its ticks, under the right names.
- `timeline` and `pictures` stopped by SIGINT, SIGTERM, SIGHUP and SIGKILL. No picture was cut short,
  and the next run cleared the hidden files that were left.
- The timeline to a pipe that doesn't block, to a reader that waits 70 s, and appended to a file. It
  had the same bytes each time, even with the show changed meanwhile. A closed output, a limit on
  file size, and a folder that's renamed during `pictures` each exit with 2.
- A hard link, a dangling link, a pipe and a folder at a picture's name; a folder's name with a
  newline or bytes that aren't UTF-8; file names of 255 and 256 bytes; and bad values of `--every`.
- Numbers such as `nan`, `-0`, `5e-324` and `52,5`; leap days before the year 0; planets called `pan`
  and `daily`; UTF-16 and lone CRs; and a show twice in one file. The 22 given cases pass.
- 302 pictures of 120,000 named stars took 7 s, and the timeline of a 10,000-tick run with 2,000
  planets took 8 s.
