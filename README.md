# Little Planetarium Projector

Plans shows for a homemade dome. Give it invented stars, circular orbits and cues for dates and
latitudes, and it works out every step of a three-axis star ball and of the planet mirrors that ride
beside it, as the show jumps between cues or lets time pass. It writes a cue sheet, a motor timeline
and pictures of the dome.

    stet build -o tmp/planetarium
    tmp/planetarium plan shows/tour.show                             # the cue sheet, and how much cable is used
    tmp/planetarium timeline shows/tour.show > tmp/tour.csv          # a row for each tick
    tmp/planetarium pictures shows/tour.show tmp/dome                # a PNG for each cue
    tmp/planetarium pictures shows/tour.show tmp/film --every 100    # or for every 100th tick

It exits with 1 for a mistake in the show, and with 2 for a wrong option or a file that it can't
use.

## The machine
Three axes carry one another. All of them are at step 0, or *parked*, before and after a show.

| Axis | At step 0 | Positive steps |
|-|-|-|
| `latitude` | The daily axis is level, and points north | Raise its north end |
| `daily` | The equinox is on the meridian, above the horizon | Turn the sky west |
| `precession` | The stars are as in the year 2000 | Go forward in time |
| `NAME.pan` | The beam points to the ball's longitude 0, the equinox of 2000 | Go east along the ecliptic |
| `NAME.tilt` | The beam is on the ecliptic | Go north of it |

The precession axis leans from the daily one by the obliquity, and carries the ball and the mirrors.
A mirror's angles are those of its beam.

In a jump to a cue or a revisit, a motor that's at most an eighth of a turn from its step takes that
short way, if the cable has room for it and for the runs directly after. Nor does it make a whole
turn that those runs don't need. Within those two rules, each motor's turns are chosen for the whole
show at once, so that it travels least from park to park. In a jump, every motor slows to arrive
with the slowest one, or at the time that the show gives.

## A show file
Each line has a keyword, a name, and then settings in any order. `#` starts a comment. Angles are in
degrees, and periods in days. [shows/tour.show](shows/tour.show) is a longer example.

    motor latitude    steps 16000  speed 16  cable -90..90
    motor daily       steps 24000  speed 32  cable -400..400
    motor precession  steps 16000  speed 8   cable -200..200
    motor pan         steps 12800  speed 32  cable -270..270
    motor tilt        steps 12800  speed 8   cable -30..30
    planet Ember radius 1.6 period 739 phase 290 color red
    star Nail ra 40 dec 89 magnitude 1.2
    cue winter date 2027-01-08 time 21:00 latitude 52
    cue ancient date -2800-06-21 latitude 30 hold 10
    revisit winter

| Line | Settings, with their defaults | |
|-|-|-|
| `rate N` | | Ticks in a second, or else 50. It goes before the cues. |
| `motor AXIS` | `steps`, `speed`, `cable` | Steps in a turn, the most steps in a tick, and the cable's ends in whole degrees from park. `pan` and `tilt` serve each mirror that has no `NAME.pan` or `NAME.tilt`. |
| `home` | `radius 1`, `period 365.256363`, `phase 100.46`, `obliquity 23.44`, `precession 25772` | The dome's own world. The precession is in its years. |
| `sun NAME` | `color white` | Gives the sun a lamp. |
| `planet NAME` | `radius`, `period`, `phase 0`, `inclination 0`, `node 0`, `color white` | The phase is its mean longitude at noon on 2000-01-01. |
| `star NAME` | `ra`, `dec`, `magnitude 2`, `color white` | Its coordinates in 2000. A star named `-` has no label. |
| `scatter N` | `seed 0` | Invents N background stars. Lines with the same seed make the stars of one line with their total. |
| `cue NAME` | `date`, `time 00:00`, `latitude`, `jump`, `hold 5` | The time is local mean time. The jump and the hold are in seconds. With no `jump`, it's as quick as the motors allow. |
| `revisit NAME` | `jump`, `hold 5` | Jumps to an earlier cue, or to the end of an earlier run. |
| `run NAME` | `seconds`, `date`, `time`, `latitude`, `spin on`, `hold 5` | Lets time pass. A date, time or latitude that's left out stays as it was. |

A hold, a run or a timed jump is rounded to whole ticks, and lasts at least one. So `jump 0.00` takes
one tick even if nothing moves, though the cue sheet shows 0.00 for such a jump when it isn't timed.

Names have ASCII letters, digits, `-` and `_`. The colors are white, blue, green, yellow, orange,
red and violet.

A cue may be at most 10,000,000 turns from noon on 2000-01-01, either way, of the home world's
orbit, of its precession and of each planet's orbit. The sun has no orbit to count. Further off,
rounding would spoil the sky, so the show is refused. A planet's collision with the home world is
refused too, but can still be missed near that limit, from a few million turns on.

## Timed jumps
To leave time to talk, `jump` says how many seconds the jump to a cue or a revisit takes.

    cue equator date 2027-04-20 time 19:00 latitude 0 jump 20 hold 10
    revisit winter jump 8

It's rounded to ticks as a hold is, and may come to 1,000,000 ticks. The motors take the same turns
as they would without it, and spread their steps over that time. If nothing has to move, the time
still passes. It belongs to its own line, so a revisit doesn't take its cue's. The first cue may have
one, and a run may not.

A jump that's too short for a motor is refused, as in `daily needs 19 steps in a tick, but its speed
is 10`. It's never stretched, and no other turns are tried. Give it more seconds. Without the
setting, the cue sheet shows the least that it can take.

## Runs
A jump goes straight to its cue, so one from 17:00 to 07:00 may turn the sky backward through the
day. A run plays the time between. [shows/night.show](shows/night.show) has a sunset, a night and a
planet's backward loop.

    cue dusk date 2027-01-08 time 17:00 latitude 52
    run dawn date 2027-01-09 time 07:00 seconds 30
    run spring date 2027-04-09 time 02:00 spin off seconds 60 hold 10

A run starts from the cue, revisit or run before it, with no jump, and may go back in time. Its
`seconds` are rounded to ticks as a hold's are, and may come to 1,000,000 ticks. After tick k of n,
the moment and the latitude are k/n of the way, and each motor has gone the shorter way round to its
nearest step for that sky. The run then holds, and is a cue in every other way.

`spin off` plays months without the days whirling past. The orbits and the precession still follow
the moment, but the clock only goes from the old time of day to the new: the shorter way round, or
forward for exactly 12 hours. So a year at noon draws the sun's figure of eight.

In a run, a lamp is open while its planet is above one height, so it doesn't blink as the motors
step. That height is as low as it can be while the open beam clears the horizon in every tick. The
lamp shuts early by at most its five motors' longest moves in any tick of that run, plus a step each
and 5 seconds of arc. A hold's shutters always go by the lamp at rest. So a lamp that's only just up
can be open in a hold, even next to a run that keeps it shut.

Rounding can still cause a blink if a planet's height changes by less than 0.002 seconds of arc in a
tick. A run in real time, at 50 ticks a second, turns the sky 150 times as far. Beyond about 100,000
turns from 2000 that limit grows, to about 0.3 at the limit on dates.

No motor can unwind in a run, so the jump before it leaves enough cable, with extra whole turns if
need be. Runs in a row share that one winding. Besides a collision at any tick, or a date past the
limit, these are refused:

| Mistake | What to do |
|-|-|
| `a run needs a cue before it` | Begin with a cue. |
| `the run is too quick to follow` | A tick covers more than an eighth of a turn of the clock, the latitude, the precession or an orbit. Give it more seconds, or try `spin off`. |
| `daily needs 43 steps in a tick, but its speed is 10` | Give it more seconds. |
| `the cable of daily is too short for this run` | Let less time pass, or put a cue in the middle, so that a jump can unwind the cable. |

## The output
The cue sheet has a run's length under `jump s`, and `(run)` under `paced by`. A timed jump has
`(timed)` there. A motor's `used` and `travel` count every tick.

Seconds on the sheet have two decimals up to a rate of 100, three up to 1,000, four up to 10,000, and
so on. So a hold's time, or a jump's of 1 to 1,000,000 ticks, gives the same ticks if it's copied
into the show.

A timeline's row has the tick, the cue, `jump`, `run` or `hold`, each motor's position in steps from
park, and 1 for each lamp that's open. To play a row, set the shutters, and then step the motors to
their positions within the tick, in any order.

A picture shows the dome from below, with north at the top and east on the left. It's drawn from the
motors' positions, so coarse gears show in it. In the caption, a cue's name of over 23 characters is
written at the size of the date, and one of over 36 as its first 33 and `...`. File names, the cue
sheet and the timeline have the whole name. A frame within a run has that tick's date and clock
under its name, rounded down to the minute. After the caption and the planets' names, stars' names
get room brightest first, and in the file's order for equal magnitudes.

`pictures` deletes nothing. Once it has saved its own, it counts the other files directly in the
folder whose names begin with digits and `-` and end in `.png`. If there are any, it names the first
in byte order on standard error, and still exits with 0:

    planetarium: pictures left from another run: 5, such as 1369-small-hours.png

## Speed
`timeline` and `pictures` use every core, or as many as `STET_CORES` says. `sh bench/time.sh
tmp/planetarium` times them on a show with 21 motors, 500 ticks a second and 9,060 stars. On four
cores of a shared Xeon with AVX-512:

| Job | Time | Memory |
|-|-|-|
| A timeline of 12.6 million rows, or 1.9 GB, to /dev/null | 0.1 s | 7.5 MB |
| The same to a file | 0.6 to 0.8 s | 7.5 MB |
| The same to a pipe | 1.0 to 1.3 s | 7.5 MB |
| 2,469 pictures, or 1.3 GB | 0.7 to 0.9 s | 10.5 MB |

A file or a pipe takes about as long to accept that many bytes from any program.

A run's sky is worked out for every tick, once to plan it, on one core, and again to print it. With
the same motors, a run of a million ticks takes 1.6 s to plan, or 1.8 s with its timeline, in 8 MB.

## What's proved
These hold for every show that's accepted, and every tick of it, in runs too.
[src/rules.stet](src/rules.stet) says where each motor and shutter is at a tick, and has the claims.

They all rest on two jobs that are only tested:
- Reading the show. That includes turning seconds into ticks, and giving each `jump` to its own line.
- Working out the sky: the moment and latitude at each tick of a run, and the angle that a date and a
  latitude need of each motor, and how high that puts a planet.

The rules are:
- **Speed and cables.** No motor makes more steps in a tick than its speed, or passes either end of
  its cable. A cable's ends are never rounded outward.
- **Shutters.** An open lamp points above the horizon all through its tick, in whatever order its
  motors step, and between steps too. In a cue's hold, a lamp that's 7 seconds of arc up is open.
  Both measure a lamp's height with the program's sine table, whose accuracy is only tested. By that
  table, an open lamp is at least 1.5 seconds of arc up, which is about three times the error that
  the table could cause.
- **No blinking.** A lamp that's open at one tick of a run is open at every other at which its planet
  is as high. It's only tested that a lamp in a run opens as soon as it should.
- **Pace.** A show goes from park through each cue in order, and ends at park with every lamp shut.
  A timed jump takes just its ticks, and any other the fewest that its slowest motor can. In either,
  every motor keeps within a step of an even pace, and is at its target on the last tick. One with
  few steps to make may be there sooner. The motors stand still for a hold.
- **Revisits.** In the holds of a cue and of its revisits, each motor points the same way and each
  shutter is the same, however the cables are wound.
- **The nearest step.** At a cue, each motor is on the step nearest to the sky's angle. Either step
  will do if the angle is halfway between two, to within 2^-33 of a turn.
- **Runs.** At every tick of a run, each motor is on the step nearest to that tick's angle, and has
  gone there the shorter way round, or the positive way on a tie. The run ends on its cue's steps.
- **Short ways.** The route that's chosen for a motor passes up no way of at most an eighth of a turn
  to a cue, if it leaves as much cable as the runs directly after ask for. It's only tested that the
  timeline then takes those ways.
- **Jumps that are too short.** A timed jump is refused as too short just when a motor couldn't
  arrive in time along the route that was chosen for it. The other way round may have been quicker.
- **Cables that are too short.** In a show with no run, a cable is only called too short if it can't
  reach a cue's nearest step, or either one of a tie. With runs, it's only called so if no winding
  leaves as much cable as each run asks for. It's only tested that a run asks for no more cable or
  speed than it needs.
- **Dates that are too far, and runs that are too quick.** Every cue is within the limit on dates,
  and that limit refuses no show that keeps within it. Every run has passed the check that it's not
  too quick. It's only tested that those limits come to 10,000,000 turns and an eighth of a turn.
- **The timeline.** The rows that are made for any span of ticks have exactly those positions and
  shutters, with each one's tick, cue and phase. The header, and writing every span once and in
  order, are only tested.

The cue sheet is only tested.

Of the pictures, it's only proved that the projector they're drawn from has those same positions and
shutters, and that the program removes no file and writes none except where it saves a picture.
Which ticks it draws is only tested. So are the names that it saves them under, which keep it from
replacing a file of yours.

The proofs are about commands that finish. Arithmetic, indexes and `require` lines that aren't
proved are checked as the program runs.

## What's only tested
- The whole printed timeline keeps the speed, cable, shutter and pace rules, going by the limits
  that a show was written with and by floating-point geometry. It also has the bytes of running the
  projector for every tick. The drawn shows have up to nine lamps and 16,777,216 steps in a turn.
- At a cue, each motor is within half a step of a sky that the test works out for itself, and a star
  or a beam is within those half steps of its place on the dome. The calendar, the orbits and
  sidereal time are also checked against known values, and the sun against the clock on any world.
- The same half step holds in each printed row of a run, with the spin on or off. A show with runs
  is accepted with just the speed and cable that it uses, and its cue sheet has the timeline's cable
  and travel. A tick may cover exactly an eighth of a turn, and not a second more.
- In slow runs across the horizon, by the clock, the date or the latitude, a lamp only opens as the
  test's own planet rises and only shuts as it sinks. It shuts no earlier than is said above.
- For any periods and date, a show is refused just when a cue is over 10,000,000 turns away, to the
  second. Otherwise the ball, the sun and a distant planet are within half a step, plus 2e-8 of a
  turn for rounding, of turns that are counted in whole numbers.
- The sine table is right to 3e-7, at each entry and between each pair.
- A picture has the same bytes as one that's drawn and compressed a pixel at a time, on examples and
  on drawn shows. Light is really estimated, and only worked out in full where the estimate could
  round the other way.
- A caption or an object's name is all in the picture, and clear of other writing. No star's name
  is moved or left out for a fainter one's.
- `pictures` leaves every other file in its folder as it was, and counts just the leftovers.
- A revisit has the same directions with its cables wound differently, and the same picture in
  examples.
- A jump to a cue only makes a whole turn if the runs after it need the cable. No other choice of
  turns that keeps this rule and takes the short ways travels less, compared with trying them all on
  small shows. With no run, none travels as little while staying nearer to park.
- At any rate, a jump's or a hold's time gives the same ticks when it's copied from the cue sheet.
- Timing a show's jumps changes no position or shutter in a hold or a run.
- A show is accepted if its cables are long enough, and a mistake in one is named.

The plain versions of the timeline and the pictures are in src/plain_*.tests. To change what the
program writes, change those too, and `row_text` in src/timeline.stet.
