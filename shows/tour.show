# A tour of an invented sky, from a world that orbits as the Earth does.
rate 50

# At 50 ticks a second, these turn at 18, 24, 9, 45 and 11 degrees a second.
motor latitude    steps 16000  speed 16  cable -90..90
motor daily       steps 24000  speed 32  cable -400..400
motor precession  steps 16000  speed 8   cable -200..200
motor pan         steps 12800  speed 32  cable -270..270
motor tilt        steps 12800  speed 8   cable -30..30

# Moss has the mirror with the slow old gearbox.
motor Moss.pan    steps 12800  speed 12  cable -190..190

sun Sol color yellow
planet Wisp   radius 0.62  period 178.3  phase 250  inclination 3.1  node 70   color violet
planet Ember  radius 1.60  period 739.2  phase 290  inclination 2.2  node 40   color red
planet Moss   radius 4.10  period 3032   phase 330  inclination 1.4  node 110  color green
planet Frost  radius 8.70  period 9373   phase 10   inclination 5.0  node 200  color blue

star Nail     ra 40   dec 89   magnitude 1.2
star Heir     ra 268  dec 43   magnitude 0     color blue
star Lantern  ra 104  dec -14  magnitude -1.2  color blue
star Cinder   ra 205  dec 22   magnitude 0.1   color orange
star Keel     ra 130  dec -62  magnitude -0.5  color yellow
star Drifter  ra 340  dec -28  magnitude 0.9

# The Kite and its tail.
star Kite     ra 72   dec 52   magnitude 0.4   color yellow
star -        ra 62   dec 46   magnitude 1.8
star -        ra 81   dec 45   magnitude 1.7
star -        ra 71   dec 35   magnitude 1.4   color blue
star -        ra 75   dec 31   magnitude 2.6
star -        ra 80   dec 30   magnitude 2.8

scatter 2500 seed 7

cue winter       date 2027-01-08   time 21:00  latitude 52   hold 20
cue small-hours  date 2027-01-09   time 04:00  latitude 52   hold 10
cue equator      date 2027-04-20   time 19:00  latitude 0    hold 10
cue polar-day    date 2027-12-21   time 00:00  latitude -80  hold 10
cue far-future   date 14000-01-08  time 21:00  latitude 52   hold 15
revisit winter hold 20
