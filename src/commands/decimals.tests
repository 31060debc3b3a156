// How many decimals the cue sheet gives its seconds.
import server/scenarios
import ../main { check_output }
import ../motors { tour_motors }

test "the cue sheet's seconds have three decimals at a rate of 500" with scenarios {
  show = """
    rate 500
    cue a date 2027-01-08 time 21:00 latitude 51
    """
  check_output("plan", tour_motors.then(show), """
    cue                 date  latitude  jump s  paced by  arrives s  hold s
    a       2027-01-08 21:00        51   0.284  latitude      0.284   5.000
    (park)                               0.284  latitude      5.568   0.002

    motor               cable       used  travel
    latitude      -90.0..90.0  0.0..51.0   102.0
    daily       -400.0..400.0  0.0..63.2   126.4
    precession  -200.0..200.0   0.0..0.4     0.8

    The show takes 5.570 s, or 2785 ticks.

    """)
}

test "the cue sheet's seconds have four decimals at a rate of 3,000, and can be copied"
    with scenarios {
  show = """
    rate 3000
    cue a date 2027-01-08 time 21:00 latitude 51 jump 0.0473
    """
  check_output("plan", tour_motors.then(show), """
    cue                 date  latitude  jump s  paced by  arrives s  hold s
    a       2027-01-08 21:00        51  0.0473  (timed)      0.0473  5.0000
    (park)                              0.0473  latitude     5.0947  0.0003

    motor               cable       used  travel
    latitude      -90.0..90.0  0.0..51.0   102.0
    daily       -400.0..400.0  0.0..63.2   126.4
    precession  -200.0..200.0   0.0..0.4     0.8

    The show takes 5.0950 s, or 15285 ticks.

    """)
}
