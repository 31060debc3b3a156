# Little Planetarium Projector

This program plans shows for a homemade planetarium dome. You write a show file with your motors,
some invented stars and planets, and the dates and latitudes that you want to visit. The program
works out every step of a three-axis star ball and of the planet mirrors that ride beside it. It
keeps each motor within its speed and its cable, and shuts each lamp that would point below the
horizon. It can print a cue sheet for the presenter, print a timeline for the motors, or draw
pictures of the dome.

## A first show
This is [shows/first.show](shows/first.show). It begins at dusk, plays the night through, visits the
equator in April, and comes back.

    motor latitude    steps 3600  speed 10  cable -90..90
    motor daily       steps 3600  speed 10  cable -270..270
    motor precession  steps 3600  speed 10  cable -270..270
    motor pan         steps 3600  speed 10  cable -270..270
    motor tilt        steps 3600  speed 10  cable -30..30

    sun Sol color yellow
    star Nail ra 40 dec 89 magnitude 1.2

    cue dusk     date 2027-01-08  time 17:00  latitude 52
    run dawn     date 2027-01-09  time 07:00  seconds 30
    cue equator  date 2027-04-20  time 19:00  latitude 0  jump 8  hold 10
    revisit dusk

A *cue* is a date, a time and a latitude. The motors *jump* straight to it, and then *hold* still
while the audience looks. A *run* lets time pass on the way instead, and a *revisit* jumps back to
an earlier cue. Time is counted in *ticks*, of which there are 50 in a second unless you choose
another rate.

Build the program in this folder, and ask it to plan the show:

    stet build -o tmp/planetarium
    tmp/planetarium plan shows/first.show

It prints this cue sheet:

    cue                  date  latitude  jump s  paced by  arrives s  hold s
    dusk     2027-01-08 17:00        52    1.46  Sol.pan        1.46    5.00
    dawn     2027-01-09 07:00        52   30.00  (run)         36.46    5.00
    equator  2027-04-20 19:00         0    8.00  (timed)       49.46   10.00
    dusk     2027-01-08 17:00        52    2.62  daily         62.08    5.00
    (park)                                 1.46  Sol.pan       68.54    0.02

    motor               cable         used  travel
    latitude      -90.0..90.0    0.0..52.0   208.0
    daily       -270.0..270.0   0.0..213.6   427.2
    precession  -270.0..270.0     0.0..0.4     0.8
    Sol.pan     -270.0..270.0  -72.4..28.3   346.2
    Sol.tilt      -30.0..30.0     0.0..0.0     0.0

    The show takes 68.56 s, or 3428 ticks.

The first table says how many seconds each jump or run takes, when it arrives and how long it holds.
`paced by` names the slowest motor, which the others wait for. It says `(run)` or `(timed)` where the
show gave the time itself. Every show ends with `(park)`, which unwinds the cables with every lamp
shut. The second table says, in degrees, how much of each cable the show uses, and how far each
motor travels over all its ticks.

The other two commands make the timeline and the pictures:

    tmp/planetarium timeline shows/first.show > tmp/first.csv         # a row for each tick
    tmp/planetarium pictures shows/first.show tmp/dome                # a PNG for each cue
    tmp/planetarium pictures shows/first.show tmp/film --every 100    # or for every 100th tick

The program exits with 1 for a mistake in the show, and with 2 for a wrong option or a file that it
can't use. [shows/tour.show](shows/tour.show) is a longer show with planets, and
[shows/night.show](shows/night.show) has a sunset, a night and a planet's backward loop.

## The machine
Three axes carry one another. All of them are at step 0, or *parked*, before and after a show.

| Axis | At step 0 | Positive steps |
|-|-|-|
| `latitude` | The daily axis is level, and points north | Raise its north end |
| `daily` | The equinox is on the meridian, above the horizon | Turn the sky west |
| `precession` | The stars are as in the year 2000 | Go forward in time |
| `NAME.pan` | The beam points to the ball's longitude 0, the equinox of 2000 | Go east along the ecliptic |
| `NAME.tilt` | The beam is on the ecliptic | Go north of it |

The precession axis leans from the daily one by the obliquity, and carries the ball and the mirrors.
A mirror's angles are those of its beam.

## A show file
Each line has a keyword, a name, and then settings in any order. `#` starts a comment. Angles are in
degrees, and periods are in days.

| Line | Settings, with their defaults | Meaning |
|-|-|-|
| `rate N` | | Ticks in a second, or else 50. It goes before the cues. |
| `motor AXIS` | `steps`, `speed`, `cable` | Steps in a turn, the most steps in a tick, and the cable's ends in whole degrees from park. `pan` and `tilt` serve each mirror that has no `NAME.pan` or `NAME.tilt`. |
| `home` | `radius 1`, `period 365.256363`, `phase 100.46`, `obliquity 23.44`, `precession 25772` | The dome's own world. The precession is in its years. |
| `sun NAME` | `color white` | Gives the sun a lamp. |
| `planet NAME` | `radius`, `period`, `phase 0`, `inclination 0`, `node 0`, `color white` | The phase is its mean longitude at noon on 2000-01-01. |
| `star NAME` | `ra`, `dec`, `magnitude 2`, `color white` | Its coordinates in 2000. A star named `-` has no label. |
| `scatter N` | `seed 0` | Invents N background stars. Lines with the same seed make the stars of one line with their total. |
| `cue NAME` | `date`, `time 00:00`, `latitude`, `jump`, `hold 5` | The time is local mean time. The jump and the hold are in seconds. With no `jump`, it's as quick as the motors allow. |
| `revisit NAME` | `jump`, `hold 5` | Jumps to an earlier cue, or to the end of an earlier run. |
| `run NAME` | `seconds`, `date`, `time`, `latitude`, `spin on`, `hold 5` | Lets time pass. A date, time or latitude that's left out stays as it was. |

Names have ASCII letters, digits, `-` and `_`. The colors are white, blue, green, yellow, orange,
red and violet.

## Jumps
In a jump, every motor slows to arrive with the slowest one. To leave time to talk, `jump` says how
many seconds the jump to a cue or a revisit takes instead.

    cue equator date 2027-04-20 time 19:00 latitude 0 jump 20 hold 10
    revisit dusk jump 8

The motors take the same turns as they would without it, and spread their steps over that time. If
nothing has to move, the time still passes. The setting belongs to its own line, so a revisit
doesn't take its cue's. The first cue may have one, and a run may not.

A timed jump that's too short for a motor is refused, as in `daily needs 19 steps in a tick, but its
speed is 10`. It's never stretched, and no other turns are tried, so give it more seconds. Without
the setting, the cue sheet shows the least that it can take.

The program chooses which way round each motor turns. In a jump to a cue or a revisit, a motor
that's at most an eighth of a turn from its step takes that short way, if the cable has room for it
and for the runs directly after. Nor does it make a whole turn that those runs don't need. Within
those two rules, each motor's turns are chosen for the whole show at once, so that it travels least
from park to park.

## Runs
A jump goes straight to its cue, so one from 17:00 to 07:00 may turn the sky backward through the
day. A run plays the time between.

    cue dusk date 2027-01-08 time 17:00 latitude 52
    run dawn date 2027-01-09 time 07:00 seconds 30
    run spring date 2027-04-09 time 02:00 spin off seconds 60 hold 10

A run starts from the cue, revisit or run before it, with no jump, and may go back in time. After
tick k of n, the moment and the latitude are k/n of the way, and each motor has gone the shorter way
round to its nearest step for that sky. The run then holds, and is a cue in every other way.

`spin off` plays months without the days whirling past. The orbits and the precession still follow
the moment, but the clock only goes from the old time of day to the new: the shorter way round, or
forward for exactly 12 hours. So a year at noon draws the sun's figure of eight.

In a run, a lamp is open while its planet is above one height, so it doesn't blink as the motors
step. That height is as low as it can be while the open beam clears the horizon in every tick. A
hold's shutters always go by the lamp at rest. So a lamp that's only just up can be open in a hold,
even next to a run that keeps it shut.

No motor can unwind in a run, so the jump before it leaves enough cable, with extra whole turns if
need be. Runs in a row share that one winding. Besides a collision at any tick, or a date past the
limit, these are refused:

| Mistake | What to do |
|-|-|
| `a run needs a cue before it` | Begin with a cue. |
| `the run is too quick to follow` | A tick covers more than an eighth of a turn of the clock, the latitude, the precession or an orbit. Give it more seconds, or try `spin off`. |
| `daily needs 43 steps in a tick, but its speed is 10` | Give it more seconds. |
| `the cable of daily is too short for this run` | Let less time pass, or put a cue in the middle, so that a jump can unwind the cable. |

## The timeline and the pictures
A timeline's row has the tick, the cue, `jump`, `run` or `hold`, each motor's position in steps from
park, and 1 for each lamp that's open. To play a row, set the shutters, and then step the motors to
their positions within the tick, in any order.

A picture shows the dome from below, with north at the top and east on the left. It's drawn from the
motors' positions, so coarse gears show in it. In the caption, a cue's name of over 23 characters is
written at the size of the date, and one of over 36 as its first 33 and `...`. File names, the cue
sheet and the timeline have the whole name. A frame within a run has that tick's date and clock
under its name, rounded down to the minute. After the caption and the planets' names, stars' names
get room brightest first, and in the file's order for equal magnitudes.

`pictures` deletes nothing. Once it has saved its own, it counts the other files directly in the
folder whose names begin with digits and `-` and end in `.png`. If there are any, it names the first
in byte order on standard error, and still exits with 0:

    planetarium: pictures left from another run: 5, such as 1369-small-hours.png

## Limits and rounding
A hold, a run or a timed jump is rounded to whole ticks, and takes at least one. So `jump 0.00`
takes one tick even if nothing moves, though the cue sheet shows 0.00 for such a jump when it isn't
timed. A run or a timed jump may take at most 1,000,000 ticks.

Seconds on the cue sheet have two decimals up to a rate of 100, three up to 1,000, four up to 10,000,
and so on. So a hold's time, or a jump's of 1 to 1,000,000 ticks, gives the same ticks if it's
copied into the show.

A cue may be at most 10,000,000 turns from noon on 2000-01-01, either way, of the home world's
orbit, of its precession and of each planet's orbit. The sun has no orbit to count. Further off,
rounding would spoil the sky, so the show is refused. A planet's collision with the home world is
refused too, but can still be missed near that limit, from a few million turns on.

In a run, a lamp shuts early by at most its five motors' longest moves in any tick of that run, plus
a step each and 5 seconds of arc. Rounding can still make it blink if its planet's height changes by
less than 0.002 seconds of arc in a tick. A run in real time, at 50 ticks a second, turns the sky
150 times as far. Beyond about 100,000 turns from 2000 that limit grows, to about 0.3 at the limit
on dates.

## Speed
`timeline` and `pictures` use every core, or as many as `STET_CORES` says. `sh bench/time.sh
tmp/planetarium` times them on a show with 21 motors, 500 ticks a second and 9,060 stars. On four
cores of a shared Xeon with AVX-512:

| Job | Time | Memory |
|-|-|-|
| A timeline of 12.6 million rows, or 1.9 GB, to /dev/null | 0.1 s | 7.5 MB |
| The same to a file | 0.6 to 0.8 s | 7.5 MB |
| The same to a pipe | 1.0 to 1.3 s | 7.5 MB |
| 2,469 pictures, or 1.3 GB | 0.7 to 0.9 s | 10.5 MB |

A file or a pipe takes about as long to accept that many bytes from any program.

A run's sky is worked out for every tick, once to plan it, on one core, and again to print it. With
the same motors, a run of a million ticks takes 1.6 s to plan, or 1.8 s with its timeline, in 8 MB.

## What's proved
The compiler proves these rules for every show that's accepted, and for every tick of it, in runs
too. They take the show as it was read, and the sky as it was worked out. Those two jobs are only
tested, as the next section says.

- **Speed and cables.** No motor makes more steps in a tick than its speed, or passes either end of
  its cable. A cable's ends are never rounded outward.
- **Shutters.** By the program's sine table, an open lamp points at least 1.5 seconds of arc above
  the horizon all through its tick, in whatever order its motors step, and between steps too. In a
  cue's hold, a lamp that's 7 seconds of arc up is open.
- **No blinking.** A lamp that's open at one tick of a run is open at every other at which its planet
  is as high.
- **Pace.** A show goes from park through each cue in order, and ends at park with every lamp shut.
  A timed jump takes just its ticks, and any other the fewest that its slowest motor can. In either,
  every motor keeps within a step of an even pace, and is at its target on the last tick. One with
  few steps to make may be there sooner. The motors stand still for a hold.
- **Revisits.** In the holds of a cue and of its revisits, each motor points the same way and each
  shutter is the same, however the cables are wound.
- **The nearest step.** At a cue, each motor is on the step nearest to the sky's angle. Either step
  will do if the angle is halfway between two, to within 2^-33 of a turn.
- **Runs.** At every tick of a run, each motor is on the step nearest to that tick's angle, and has
  gone there the shorter way round, or the positive way on a tie. The run ends on its cue's steps.
- **Short ways.** The route that's chosen for a motor passes up no way of at most an eighth of a turn
  to a cue, if it leaves as much cable as the runs directly after ask for.
- **Jumps that are too short.** A timed jump is refused as too short just when a motor couldn't
  arrive in time along the route that was chosen for it. The other way round may have been quicker.
- **Cables that are too short.** In a show with no run, a cable is only called too short if it can't
  reach a cue's nearest step, or either one of a tie. With runs, it's only called so if no winding
  leaves as much cable as each run asks for.
- **Dates that are too far, and runs that are too quick.** Every cue is within the limit on dates
  that the program works out, and that limit refuses no show that keeps within it. Every run has
  passed the check that it's not too quick.
- **The timeline.** The rows that are made for any span of ticks have exactly those positions and
  shutters, with each one's tick, cue and phase.
- **The pictures.** The projector that a picture is drawn from has those same positions and
  shutters. The program removes no file, and writes none except where it saves a picture.

[src/rules.stet](src/rules.stet) says where each motor and shutter is at a tick, and has the main
claims. The proofs are about commands that finish. Arithmetic, indexes and `require` lines that
aren't proved are checked as the program runs. `stet prove --thorough` runs the proofs.

## What's only tested
Everything else is only tested, on examples and on shows that are drawn at random.
`stet test --thorough --scripts` runs the tests.

The proofs rest on these jobs:
- **Reading the show.** This includes turning seconds into ticks, giving each `jump` to its own line,
  and naming a mistake.
- **Working out the sky.** At a cue, and in each printed row of a run with the spin on or off, each
  motor is within half a step of a sky that the test works out for itself. At a cue, a star or a
  beam is within those half steps of its place on the dome. The calendar, the orbits and sidereal
  time are also checked against known values, and the sun against the clock on any world.
- **The sine table.** It's right to 3e-7, at each entry and between each pair. The error that this
  could cause is about a third of the 1.5 seconds of arc by which an open lamp is up.
- **The limits on dates and runs.** For any periods and date, a show is refused just when a cue is
  over 10,000,000 turns away, to the second. Otherwise the ball, the sun and a distant planet are
  within half a step, plus 2e-8 of a turn for rounding, of turns that are counted in whole numbers.
  A tick of a run may cover exactly an eighth of a turn, and not a second more.

The proofs leave out these:
- **Lamps in a run.** In slow runs across the horizon, by the clock, the date or the latitude, a lamp
  only opens as the test's own planet rises, and only shuts as it sinks. It's shut for no longer
  than "Limits and rounding" allows.
- **Turns.** The timeline takes the short ways, and a jump to a cue only makes a whole turn if the
  runs after it need the cable. On small shows, every other choice of turns that keeps those two
  rules is tried. None travels less, or as little while it stays nearer to park.
- **What a show needs.** A show is accepted if its cables are long enough, and a run asks for no
  more cable or speed than it uses.
- **Timed jumps.** Timing a show's jumps changes no position or shutter in a hold or a run.
- **The cue sheet.** It has the timeline's cable and travel. At any rate, a jump's or a hold's time
  gives the same ticks when it's copied from the sheet.
- **The whole timeline.** It has its header, and then each row once and in order, with the bytes of
  running the projector for every tick. It keeps the speed, cable, shutter and pace rules, going by
  the limits that a show was written with and by floating-point geometry. The drawn shows have up to
  nine lamps, and 16,777,216 steps in a turn.
- **What a picture shows.** It has the same bytes as one that's drawn and compressed a pixel at a
  time, though the program only works light out in full where an estimate could round the other way.
  A caption or an object's name is all in the picture, and clear of other writing. No star's name is
  moved or left out for a fainter one's. A revisit has the same directions with its cables wound
  differently, and the same picture in examples.
- **The pictures' files.** `pictures` draws the right ticks, and saves them under names that keep it
  from replacing a file of yours. It leaves every other file in its folder as it was, and counts just
  the leftovers.

The plain versions of the timeline, the pictures and the choice of turns are in src/plain_*.tests.
To change what the program writes, change those too, and `row_text` in src/timeline.stet.
[NOTES.md](NOTES.md) has the rules that must always hold, and the finer points.
