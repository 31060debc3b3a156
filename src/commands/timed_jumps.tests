// What the `jump` setting does to the cue sheet and the timeline.
import server/scenarios
import ../main { check_output }
import ../motors { tenth_motors }

test "the motors spread their steps over a timed jump" with scenarios {
  show = """
    rate 2
    sun Sol
    cue noon date 2027-06-21 time 12:00 latitude 52 hold 1
    cue night date 2027-06-21 time 22:00 latitude 40 jump 4.5 hold 1
    """
  check_output("timeline", tenth_motors.set_all(speed: 600).then(show), """
    tick,cue,phase,latitude,daily,precession,Sol.pan,Sol.tilt,Sol.open
    1,noon,jump,260,447,2,445,0,0
    2,noon,jump,520,895,4,891,0,0
    3,noon,hold,520,895,4,891,0,1
    4,noon,hold,520,895,4,891,0,1
    5,night,jump,506,662,4,891,0,1
    6,night,jump,493,429,4,891,0,1
    7,night,jump,480,196,4,892,0,1
    8,night,jump,466,-37,4,892,0,0
    9,night,jump,453,-270,4,893,0,0
    10,night,jump,440,-503,4,893,0,0
    11,night,jump,426,-736,4,894,0,0
    12,night,jump,413,-969,4,894,0,0
    13,night,jump,400,-1201,4,895,0,0
    14,night,hold,400,-1201,4,895,0,0
    15,night,hold,400,-1201,4,895,0,0
    16,(park),jump,266,-801,2,596,0,0
    17,(park),jump,133,-401,1,298,0,0
    18,(park),jump,0,0,0,0,0,0
    19,(park),hold,0,0,0,0,0,0

    """)
}

test "the cue sheet marks a timed jump, and not a revisit of its cue" with scenarios {
  show = """
    sun Sol
    planet Ember radius 1.6 period 739 phase 290 inclination 2
    cue winter date 2027-01-08 time 21:00 latitude 52 jump 12
    cue equator date 2027-04-20 time 19:00 latitude 0 jump 20.507 hold 10
    revisit winter
    revisit equator jump 30 hold 2
    """
  check_output("plan", tenth_motors.then(show), """
    cue                  date  latitude  jump s  paced by  arrives s  hold s
    winter   2027-01-08 21:00        52   12.00  (timed)       12.00    5.00
    equator  2027-04-20 19:00         0   20.50  (timed)       37.50   10.00
    winter   2027-01-08 21:00        52    2.02  Sol.pan       49.52    5.00
    equator  2027-04-20 19:00         0   30.00  (timed)       84.52    2.00
    (park)                                 2.68  daily         89.20    0.02

    motor               cable         used  travel
    latitude      -90.0..90.0    0.0..52.0   208.0
    daily       -270.0..270.0   0.0..133.6   408.0
    precession  -270.0..270.0     0.0..0.4     0.8
    Sol.pan     -270.0..270.0  -72.2..28.3   402.0
    Sol.tilt      -30.0..30.0     0.0..0.0     0.0
    Ember.pan   -270.0..270.0    0.0..78.7   276.6
    Ember.tilt    -30.0..30.0     0.0..2.2     5.8

    The show takes 89.22 s, or 4461 ticks.

    """)
}

test "a timed jump's time passes even if nothing moves" with scenarios {
  show = """
    rate 2
    sun Sol
    cue noon date 2027-06-21 time 12:00 latitude 52 hold 0.5
    revisit noon jump 1.5 hold 0.5
    """
  check_output("timeline", tenth_motors.set_all(speed: 600).then(show), """
    tick,cue,phase,latitude,daily,precession,Sol.pan,Sol.tilt,Sol.open
    1,noon,jump,260,447,2,445,0,0
    2,noon,jump,520,895,4,891,0,0
    3,noon,hold,520,895,4,891,0,1
    4,noon,jump,520,895,4,891,0,1
    5,noon,jump,520,895,4,891,0,1
    6,noon,jump,520,895,4,891,0,1
    7,noon,hold,520,895,4,891,0,1
    8,(park),jump,260,447,2,445,0,0
    9,(park),jump,0,0,0,0,0,0
    10,(park),hold,0,0,0,0,0,0

    """)
}

test "a timed jump winds the cable for a run, and may last a million ticks" with scenarios {
  show = """
    cue dusk date 2027-01-08 time 17:00 latitude 52 jump 15
    run day date 2027-01-09 seconds 20
    cue south date 2027-01-09 time 23:00 latitude -30 jump 20000
    """
  check_output("plan", tenth_motors.set(:daily, cable: (-400, 300)).then(show), """
    cue                 date  latitude    jump s  paced by  arrives s  hold s
    dusk    2027-01-08 17:00        52     15.00  (timed)       15.00    5.00
    day     2027-01-09 17:00        52     20.00  (run)         40.00    5.00
    south   2027-01-09 23:00       -30  20000.00  (timed)    20045.00    5.00
    (park)                                  1.90  daily      20051.90    0.02

    motor               cable          used  travel
    latitude      -90.0..90.0   -30.0..52.0   164.0
    daily       -400.0..300.0  -357.0..94.3   902.6
    precession  -270.0..270.0      0.0..0.4     0.8

    The show takes 20051.92 s, or 1002596 ticks.

    """)
}

test "a timed jump takes at least one tick, even with no seconds and nothing to move"
    with scenarios {
  show = """
    cue a date 2027-01-08 time 21:00 latitude 52
    revisit a hold 1
    revisit a jump 0.00 hold 1
    """
  check_output("plan", tenth_motors.then(show), """
    cue                 date  latitude  jump s  paced by  arrives s  hold s
    a       2027-01-08 21:00        52    1.28  daily          1.28    5.00
    a       2027-01-08 21:00        52    0.00  -              6.28    1.00
    a       2027-01-08 21:00        52    0.02  (timed)        7.30    1.00
    (park)                                1.28  daily          9.58    0.02
    
    motor               cable       used  travel
    latitude      -90.0..90.0  0.0..52.0   104.0
    daily       -270.0..270.0  0.0..63.2   126.4
    precession  -270.0..270.0   0.0..0.4     0.8
    
    The show takes 9.60 s, or 480 ticks.

    """)
}
