// Which way round a jump takes a motor.
import server/scenarios
import ../main { check_output }
import ../motors { tenth_motors, tour_motors }

test "a cue one minute later is a quarter of a degree forward, though further from park"
    with scenarios {
  show = """
    cue dusk date 2027-01-08 time 17:00 latitude 52
    run day date 2027-01-09 seconds 30
    cue later date 2027-01-09 time 17:01 latitude 52 jump 10
    """
  check_output("plan", tour_motors.set(:daily, cable: (-300, 400)).then(show), """
    cue                 date  latitude  jump s  paced by  arrives s  hold s
    dusk    2027-01-08 17:00        52    2.90  latitude       2.90    5.00
    day     2027-01-09 17:00        52   30.00  (run)         37.90    5.00
    later   2027-01-09 17:01        52   10.00  (timed)       52.90    5.00
    (park)                               15.18  daily         73.08    0.02

    motor               cable        used  travel
    latitude      -90.0..90.0   0.0..52.0   104.0
    daily       -300.0..400.0  0.0..364.3   728.5
    precession  -200.0..200.0    0.0..0.4     0.8

    The show takes 73.10 s, or 3655 ticks.

    """)
}

test "the first jump takes a short way, though the run then ends far from park" with scenarios {
  show = """
    cue dusk date 2027-01-08 time 17:00 latitude 52 jump 10
    run day date 2027-01-09 seconds 30
    """
  check_output("plan", tour_motors.then(show), """
    cue                 date  latitude  jump s  paced by  arrives s  hold s
    dusk    2027-01-08 17:00        52   10.00  (timed)       10.00    5.00
    day     2027-01-09 17:00        52   30.00  (run)         45.00    5.00
    (park)                               15.18  daily         65.18    0.02

    motor               cable        used  travel
    latitude      -90.0..90.0   0.0..52.0   104.0
    daily       -400.0..400.0  0.0..364.0   728.0
    precession  -200.0..200.0    0.0..0.4     0.8

    The show takes 65.20 s, or 3260 ticks.

    """)
}

const long_daily_cable = tenth_motors.set(:daily, cable: (-300, 450))

test "a jump of exactly an eighth of a turn goes the short way" with scenarios {
  show = """
    cue dusk date 2027-01-08 time 17:00 latitude 52
    run day date 2027-01-09 seconds 30
    cue later date 2027-01-09 time 19:59:30 latitude 52
    """
  check_output("plan", long_daily_cable.then(show), """
    cue                    date  latitude  jump s  paced by  arrives s  hold s
    dusk       2027-01-08 17:00        52    1.04  latitude       1.04    5.00
    day        2027-01-09 17:00        52   30.00  (run)         36.04    5.00
    later   2027-01-09 19:59:30        52    0.90  daily         41.94    5.00
    (park)                                   8.18  daily         55.12    0.02

    motor               cable        used  travel
    latitude      -90.0..90.0   0.0..52.0   104.0
    daily       -300.0..450.0  0.0..409.0   818.0
    precession  -270.0..270.0    0.0..0.4     0.8

    The show takes 55.14 s, or 2757 ticks.

    """)
}

test "a jump of one step over an eighth of a turn goes the way that travels least" with scenarios {
  show = """
    cue dusk date 2027-01-08 time 17:00 latitude 52
    run day date 2027-01-09 seconds 30
    cue later date 2027-01-09 time 19:59:50 latitude 52
    """
  check_output("plan", long_daily_cable.then(show), """
    cue                    date  latitude  jump s  paced by  arrives s  hold s
    dusk       2027-01-08 17:00        52    1.04  latitude       1.04    5.00
    day        2027-01-09 17:00        52   30.00  (run)         36.04    5.00
    later   2027-01-09 19:59:50        52    6.30  daily         47.34    5.00
    (park)                                   1.04  latitude      53.38    0.02

    motor               cable        used  travel
    latitude      -90.0..90.0   0.0..52.0   104.0
    daily       -300.0..450.0  0.0..364.0   728.0
    precession  -270.0..270.0    0.0..0.4     0.8

    The show takes 53.40 s, or 2670 ticks.

    """)
}

test "the first jump goes the long way round if that saves unwinding later" with scenarios {
  show = """
    cue a date 2027-01-08 time 04:00 latitude 52
    cue b date 2027-01-08 time 11:30 latitude 52
    revisit a
    revisit b
    """
  check_output("plan", tenth_motors.then(show), """
    cue                 date  latitude  jump s  paced by  arrives s  hold s
    a       2027-01-08 04:00        52    3.86  daily          3.86    5.00
    b       2027-01-08 11:30        52    2.26  daily         11.12    5.00
    a       2027-01-08 04:00        52    2.26  daily         18.38    5.00
    b       2027-01-08 11:30        52    2.26  daily         25.64    5.00
    (park)                                1.60  daily         32.24    0.02
    
    motor               cable         used  travel
    latitude      -90.0..90.0    0.0..52.0   104.0
    daily       -270.0..270.0  -192.5..0.0   610.6
    precession  -270.0..270.0     0.0..0.4     0.8
    
    The show takes 32.26 s, or 1613 ticks.

    """)
}
