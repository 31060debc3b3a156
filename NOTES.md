# Notes

## Rules that must always hold
Comments in src/ cite these by number.

1. No motor makes more steps in a tick than its speed allows.
2. No motor ever turns past either end of its cable.
3. A lamp is never open while it points below the horizon, even for part of a tick.
4. In a jump all the motors keep pace and arrive together. A timed jump takes just the ticks that its own line gives it, even if nothing moves, and timing it changes no motor's position in any hold. Any other jump ends as soon as its slowest motor can.
5. Revisiting a cue puts every star and planet in exactly the same place, however the cables are wound.
6. At a cue, the dome shows the sky of that date and latitude, to the nearest step of each motor.
7. `pictures` never removes a file, or changes one that isn't this run's picture.
8. A caption is all in the picture, and clear of the compass letters.
9. No show is played with a cue that's more than 10,000,000 turns from noon on 2000-01-01, of the home world's orbit, its precession or a planet's orbit.
10. At every tick of a run, each motor is on the step nearest to that tick's sky, and has gone there the shorter way round. Rounding may settle a tie.
11. No run is played if a tick covers more than an eighth of a turn of the clock, the latitude, the precession or an orbit.
12. A jump to a cue or a revisit never passes up a way of at most an eighth of a turn, if the cable has room for it and for the runs directly after. Nor does it make a whole turn that a run doesn't need, so a cable that a run has wound stays wound until a later run needs it or the show parks. Of the routes that are left, each motor takes the one that travels least, even where another would shorten the show. Of two that travel equally, it takes the one that stays nearer to park at its cues and its runs' ends.
13. Within a run, a lamp never opens while its planet only sinks, or shuts while it only rises. README.md gives the limit that rounding puts on this.
14. A jump's or a hold's time, copied from the cue sheet, gives the same ticks. That goes for any jump of 1 to 1,000,000 ticks, which is all that `jump` can give.

## Other rules that a user would notice

### The machine
- The ball has no axis that turns the compass points around the dome.
- Motors start and stop within a tick, with no acceleration.
- Each cable has to include 0, where the motor parks.
- Lamps may be open on the way to the first cue. In a jump, a lamp shuts early by as far as its five axes could swing it in one tick. At rest it shuts within 3 seconds of arc of the horizon.
- The star ball has no shutter in the timeline. A cup is taken to block the stars below the horizon, and the sun doesn't dim them.
- The ball and the mirrors are all taken to be at the dome's center, so there's no parallax.

### The sky
- Dates are Gregorian, with 24-hour days and a year 0, whatever the home world's period is.
- The clock follows the sun on every world, even one whose obliquity is over 90, which spins against its orbit. The equinox slides back along the ecliptic whatever the obliquity is.

### What's refused
- A show is refused before anything is written, and only its first mistake is reported. Once it's read, dates that are too far come first. Then each cue and run is checked in the file's order, for being too quick, then for a collision, and then for a motor's speed. Cables come next, a motor at a time in the timeline's order, and last the first timed jump that's too short.
- The message for a date that's too far has the first such cue's line. It names the first that's too fast of the home world, the precession and the planets in the file's order.
- A date's turns are counted exactly, from the periods' decimal digits, and so is a run's eighth of a turn, from the latitudes' too. A number of more than 15 digits may be rounded as it's read.
- A cue whose nearest step is past a cable's end is refused, as latitude 60 is with `steps 16000 cable -60..60`. That goes even for a mirror whose planet is below the horizon. A run that ends at such a step is refused as one that the cable is too short for.
- A cue that's halfway between two steps gets one that the cable reaches. But a run that's halfway between two at a tick, and just at a motor's speed or its cable's end, may be refused for one step.
- The message for a timed jump that's too short names the motor that needs longest, or the first of those in the timeline's order.
- To keep the arithmetic in range, a motor has at most 16,777,216 steps in a turn or a tick, a cable 100 turns each way, a year six digits, and a radius or a period is from 1e-6 to 1e12. A rate, a scatter and any number of seconds are each at most a million. A show of more than about 9e18 ticks is refused.

### Pictures
- Pictures are named for their tick and cue, and replace files of the same name.
- An object's name stays in the picture, and clear of the planets and of all other writing. If there's no such room beside it, it's left out.
- With `spin off`, a caption's date is the moment's, which may turn over at any reading of the clock. A frame within a run has no latitude in its caption.
- If a picture can't be saved, the error names the earliest such one. All those before it are saved, and a few after it may be. Leftovers aren't reported then, or if the folder can't be listed.
- A folder is never a leftover, but a link may be, wherever it leads. A control character in a leftover's name is escaped, so the message is one line.
