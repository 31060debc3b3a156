// How the motors follow a run, in the cue sheet and the timeline.
import server/scenarios
import ../main { check_output }
import ../motors { tenth_motors }

test "a night turns the sky forward, from a cable that's wound back for it" with scenarios {
  show = """
    sun Sol
    cue dusk date 2027-03-20 time 19:00 latitude 52
    run dawn date 2027-03-21 time 07:00 seconds 30
    revisit dusk hold 2
    """
  check_output("plan", tenth_motors.then(show), """
    cue                 date  latitude  jump s  paced by  arrives s  hold s
    dusk    2027-03-20 19:00        52    5.14  daily          5.14    5.00
    dawn    2027-03-21 07:00        52   30.00  (run)         40.14    5.00
    dusk    2027-03-20 19:00        52    3.60  daily         48.74    2.00
    (park)                                2.08  daily         52.82    0.02

    motor               cable           used  travel
    latitude      -90.0..90.0      0.0..52.0   104.0
    daily       -270.0..270.0  -256.9..103.1   720.0
    precession  -270.0..270.0       0.0..0.4     0.8
    Sol.pan     -270.0..270.0      -2.3..0.0     5.6
    Sol.tilt      -30.0..30.0       0.0..0.0     0.0

    The show takes 52.84 s, or 2642 ticks.

    """)
}

test "the cue sheet counts a mirror's doubling back" with scenarios {
  show = """
    sun Sol
    planet Mars radius 1.524 period 686.98 phase 355.45 inclination 1.85 node 49.6
    cue autumn date 2026-11-01 time 02:00 latitude 52
    run loop date 2027-06-01 time 22:00 spin off seconds 40
    """
  check_output("plan", tenth_motors.then(show), """
    cue                 date  latitude  jump s  paced by  arrives s  hold s
    autumn  2026-11-01 02:00        52    2.80  Sol.pan        2.80    5.00
    loop    2027-06-01 22:00        52   40.00  (run)         47.80    5.00
    (park)                                4.42  daily         57.22    0.02

    motor               cable          used  travel
    latitude      -90.0..90.0     0.0..52.0   104.0
    daily       -270.0..270.0    0.0..220.2   440.4
    precession  -270.0..270.0      0.0..0.4     0.8
    Sol.pan     -270.0..270.0  -140.0..69.8   419.6
    Sol.tilt      -30.0..30.0      0.0..0.0     0.0
    Mars.pan    -270.0..270.0    0.0..161.8   355.6
    Mars.tilt     -30.0..30.0      0.0..5.3    10.6

    The show takes 57.24 s, or 2862 ticks.

    """)
}

test "runs go back in time, south and through a month, and a revisit jumps to one's end"
    with scenarios {
  show = """
    rate 1
    cue start date 2027-01-09 time 03:00 latitude 52 hold 0
    run back date 2027-01-08 time 19:00 latitude 10 seconds 4 hold 0
    run south latitude -20 seconds 2.5 hold 0
    run month date 2027-02-08 spin off seconds 2 hold 0
    revisit back hold 2
    """
  check_output("timeline", tenth_motors.set_all(speed: 900).then(show), """
    tick,cue,phase,latitude,daily,precession
    1,start,jump,260,767,2
    2,start,jump,520,1534,4
    3,start,hold,520,1534,4
    4,back,run,415,1233,4
    5,back,run,310,933,4
    6,back,run,205,632,4
    7,back,run,100,331,4
    8,back,hold,100,331,4
    9,south,run,0,331,4
    10,south,run,-100,331,4
    11,south,run,-200,331,4
    12,south,hold,-200,331,4
    13,month,run,-200,484,4
    14,month,run,-200,637,4
    15,month,hold,-200,637,4
    16,back,jump,100,331,4
    17,back,hold,100,331,4
    18,back,hold,100,331,4
    19,(park),jump,0,0,0
    20,(park),hold,0,0,0

    """)
}

test "a run with no spin, on a world that spins backward, moves a mirror with its own motor"
    with scenarios {
  show = """
    rate 1
    motor Ash.tilt steps 1000 speed 50 cable -60..60
    home obliquity 177
    sun Sol
    planet Ash radius 2 period 1000 phase 100 inclination 30 node 20
    cue noon date 2027-06-22 time 12:00 latitude 10 hold 1
    run midnight time 00:00 date 2027-06-30 spin off seconds 5 hold 1
    """
  check_output("timeline", tenth_motors.set_all(speed: 600).then(show), """
    tick,cue,phase,latitude,daily,precession,Sol.pan,Sol.tilt,Ash.pan,Ash.tilt,Sol.open,Ash.open
    1,noon,jump,50,-452,2,450,0,522,28,0,0
    2,noon,jump,100,-904,4,901,0,1044,57,0,0
    3,noon,hold,100,-904,4,901,0,1044,57,1,1
    4,midnight,run,100,-559,4,915,0,1053,57,1,0
    5,midnight,run,100,-214,4,930,0,1062,57,0,0
    6,midnight,run,100,131,4,945,0,1072,56,0,0
    7,midnight,run,100,476,4,960,0,1081,56,0,0
    8,midnight,run,100,822,4,975,0,1090,56,0,0
    9,midnight,hold,100,822,4,975,0,1090,56,0,0
    10,(park),jump,50,411,2,487,0,545,28,0,0
    11,(park),jump,0,0,0,0,0,0,0,0,0
    12,(park),hold,0,0,0,0,0,0,0,0,0

    """)
}
