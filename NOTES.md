# Notes

## Open questions about the spec
- **Which three axes?** They're taken to be the classic ones: latitude, daily and precession. So the ball can't turn the compass points around the dome.
- **How do the mirrors ride beside the ball?** They're taken to be bolted to its innermost axis, each with a pan and a tilt motor, so the ball carries them. A mirror that stands on the floor would need other steps.
- **Do motors need to accelerate?** The spec only limits speed, so they start and stop within a tick.

## Rules that must always hold
1. No motor makes more steps in a tick than its speed allows.
2. No motor ever turns past either end of its cable.
3. A lamp is never open while it points below the horizon, even for part of a tick.
4. In a jump all the motors keep pace and arrive together, as soon as the slowest one can.
5. Revisiting a cue puts every star and planet in exactly the same place, however the cables are wound.
6. At a cue, the dome shows the sky of that date and latitude, to the nearest step of each motor.
