motor latitude    steps 3600  speed 10  cable -90..90
motor daily       steps 3600  speed 10  cable -270..270
motor precession  steps 3600  speed 10  cable -270..270
motor pan         steps 3600  speed 10  cable -270..270
motor tilt        steps 3600  speed 10  cable -30..30

sun Sol color yellow
star Nail ra 40 dec 89 magnitude 1.2

cue dusk     date 2027-01-08  time 17:00  latitude 52
run dawn     date 2027-01-09  time 07:00  seconds 30
cue equator  date 2027-04-20  time 19:00  latitude 0  jump 8  hold 10
revisit dusk
