# Time passes: a sunset, a night's turning, and then half a year in which Ember loops backward.
rate 50

# The night turns the daily axis by half a turn, and the loop takes the sun's mirror as far.
motor latitude    steps 16000  speed 16  cable -90..90
motor daily       steps 24000  speed 32  cable -400..400
motor precession  steps 16000  speed 8   cable -200..200
motor pan         steps 12800  speed 32  cable -270..270
motor tilt        steps 12800  speed 8   cable -30..30

sun Sol color yellow
planet Ember  radius 1.60  period 739.2  phase 290  inclination 2.2  node 40   color red
planet Moss   radius 4.10  period 3032   phase 330  inclination 1.4  node 110  color green

star Nail     ra 40   dec 89   magnitude 1.2
star Marker   ra 2    dec 8    magnitude 1     color blue
star Drifter  ra 340  dec -28  magnitude 0.9
scatter 2500 seed 7

cue afternoon  date 2026-09-26  time 16:00  latitude 35
run sunset                      time 19:00  seconds 20
run night      date 2026-09-27  time 05:00  seconds 40

# The clock goes back ten hours as the months pass, which keeps Ember in the south, near Marker.
cue summer     date 2026-07-01  time 04:00  latitude 35
run loop       date 2026-12-30  time 18:00  seconds 60  spin off  hold 10
revisit sunset
