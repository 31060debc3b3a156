# Notes

## Open questions
- May a hold next to a run keep a lamp shut? A hold's shutters go by the lamp at rest, so if a run begins or ends with a planet only just up, its lamp can be open in the hold and shut in the run. For now rule 15 only compares the ticks of one run.
- Should `jump 0.00` take no ticks if nothing moves? That's what the cue sheet shows for such a jump. For now it takes one, as every timed jump takes at least one, and rule 17 leaves it out.

## Rules that must always hold
1. No motor makes more steps in a tick than its speed allows.
2. No motor ever turns past either end of its cable.
3. A lamp is never open while it points below the horizon, even for part of a tick.
4. In a jump all the motors keep pace and arrive together. Unless it's timed, that's as soon as the slowest one can.
5. Revisiting a cue puts every star and planet in exactly the same place, however the cables are wound.
6. At a cue, the dome shows the sky of that date and latitude, to the nearest step of each motor.
7. `pictures` never removes a file, or changes one that isn't this run's picture.
8. A caption is all in the picture, and clear of the compass letters.
9. No show is played with a cue that's more than 10,000,000 turns from noon on 2000-01-01, of the home world's orbit, its precession or a planet's orbit.
10. At every tick of a run, each motor is on the step nearest to that tick's sky, and has gone there the shorter way round. Rounding may settle a tie. Rules 1 to 3 hold in a run too.
11. No run is played if a tick covers more than an eighth of a turn of the clock, the latitude, the precession or an orbit.
12. A timed jump takes just the ticks that its own line gives it, even if nothing moves.
13. Timing a jump changes no motor's position in any hold.
14. A jump makes no whole turn that a run doesn't need, except to park. That comes before least travel, and before staying near park.
15. Within a run, a lamp never opens while its planet only sinks, or shuts while it only rises. README.md gives the limit that rounding puts on this.
16. No jump to a cue or a revisit passes up a way of at most an eighth of a turn, if the cable has room for it and for the runs directly after. That comes before least travel too.
17. A jump's or a hold's time, copied from the cue sheet, gives the same ticks. That goes for any jump of 1 to 1,000,000 ticks, which is all that `jump` can give.

## Other rules that a user would notice
- The ball's axes are latitude, daily and precession, so it can't turn the compass points around the dome. It carries the mirrors, each with a pan and a tilt motor.
- Motors start and stop within a tick, with no acceleration.
- A show ends with a leg called `(park)`, with every lamp shut, so each cable has to include 0. Lamps may be open on the way to the first cue.
- A lamp shuts early in a jump, by as far as its five axes could swing it in one tick. At rest it shuts within 3 seconds of arc of the horizon.
- The star ball has no shutter in the timeline. A cup is taken to block the stars below the horizon, and the sun doesn't dim them.
- The ball and the mirrors are all taken to be at the dome's center, so there's no parallax.
- A jump goes straight to its cue. It doesn't play through the dates between. After a run of many turns, the cable stays wound until the show parks, or a later run needs it.
- Of the routes that keep rules 14 and 16, each motor takes the one that travels least, even where another would shorten the show. Of two with equal travel, the one that stays nearer to park at its cues wins. A run's end counts as a cue.
- A hold, a run or a timed jump is rounded to whole ticks, and lasts at least one.
- A timed jump that's too short is refused and never stretched, even if other turns would have made it in time. The message names the motor that needs longest, or the first of those in the timeline's order.
- With `spin off`, a caption's date is the moment's, which may turn over at any reading of the clock. A frame within a run has no latitude in its caption.
- A cue that's halfway between two steps gets one that the cable reaches.
- A run that's halfway between two steps at a tick, and just at a motor's speed or its cable's end, may be refused for one step.
- A cue whose nearest step is past a cable's end is refused, as latitude 60 is with `steps 16000 cable -60..60`. That goes even for a mirror whose planet is below the horizon.
- A show is refused, before anything is written, if a cable can't reach a cue or a planet is at the home world's own position.
- A date that's too many turns away is reported before any collision or short cable. The message has the first such cue's line, and names the first that's too fast of the home world, the precession and the planets in the file's order.
- Those turns are counted exactly, from the periods' decimal digits, and so is a run's eighth of a turn, from the latitudes' too. A number of more than 15 digits may be rounded as it's read.
- After the dates, each cue and run is checked in the file's order. A run that's too quick is reported before a collision in it, and that before a motor's speed. Cables come next, a motor at a time in the timeline's order, and last the first timed jump that's too short.
- A run that ends where a cable doesn't reach is refused as one that the cable is too short for.
- Dates are Gregorian, with 24-hour days and a year 0, whatever the home world's period is.
- The clock follows the sun on every world, even one whose obliquity is over 90, which spins against its orbit. The equinox slides back along the ecliptic whatever the obliquity is.
- To keep the arithmetic in range, a motor has at most 16,777,216 steps in a turn or a tick, a cable 100 turns each way, a year six digits, and a radius or a period is from 1e-6 to 1e12. A rate, a scatter and any number of seconds are each at most a million. A show of more than about 9e18 ticks is refused.
- Pictures are named for their tick and cue. They replace files of the same name, and others in the folder stay. An object's name stays in the picture, and clear of the planets and of all other writing. If there's no such room beside it, it's left out.
- If a picture can't be saved, the error names the earliest such one. All those before it are saved, and a few after it may be. Leftovers aren't reported then, or if the folder can't be listed.
- A folder is never a leftover, but a link may be, wherever it leads. A control character in a leftover's name is escaped, so the message is one line.
