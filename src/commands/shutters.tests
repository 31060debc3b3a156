// When the timeline opens and shuts a lamp, in a run and next to one.
import server/scenarios { run_command, write_file }
import ../main { check_output, with_tool }
import ../motors { tenth_motors, tour_motors }

test "the sun's lamp shuts as it sets in a run" with scenarios {
  show = """
    rate 2
    sun Sol
    cue noon date 2027-06-21 time 12:00 latitude 52 hold 1
    run sunset time 22:00 seconds 5 hold 1
    """
  check_output("timeline", tenth_motors.set_all(speed: 600).then(show), """
    tick,cue,phase,latitude,daily,precession,Sol.pan,Sol.tilt,Sol.open
    1,noon,jump,260,447,2,445,0,0
    2,noon,jump,520,895,4,891,0,0
    3,noon,hold,520,895,4,891,0,1
    4,noon,hold,520,895,4,891,0,1
    5,sunset,run,520,1045,4,891,0,1
    6,sunset,run,520,1195,4,892,0,1
    7,sunset,run,520,1346,4,892,0,1
    8,sunset,run,520,1496,4,892,0,1
    9,sunset,run,520,1647,4,893,0,1
    10,sunset,run,520,1797,4,893,0,1
    11,sunset,run,520,1947,4,894,0,0
    12,sunset,run,520,2098,4,894,0,0
    13,sunset,run,520,2248,4,894,0,0
    14,sunset,run,520,2399,4,895,0,0
    15,sunset,hold,520,2399,4,895,0,0
    16,sunset,hold,520,2399,4,895,0,0
    17,(park),jump,390,1799,3,671,0,0
    18,(park),jump,260,1199,2,447,0,0
    19,(park),jump,130,599,1,223,0,0
    20,(park),jump,0,0,0,0,0,0
    21,(park),hold,0,0,0,0,0,0

    """)
}

test "the sun's lamp changes just once in a slow run" with scenarios {
  set_time_limit(120s)
  (cue, run, states) = each(
    ("date 2027-01-08 time 15:30 latitude 52", "time 16:30", "10"),
    ("date 2027-03-10 time 18:07 latitude 40", "date 2027-03-31 spin off", "01"),
  )
  with_tool(() => {
    write_file("a.show", tour_motors.then("sun Sol\ncue a {cue}\nrun b {run} seconds 60"))
    timeline = run_command("timeline a.show").stdout
    var shutters =
      timeline.lines().filter(row => row.contains(",run,")).map(row => row.last_bytes(1))
    shutters.dedup()
    expect shutters.join("") == states
  })
}

test "a sun that's barely up stays open into a run that's slow enough" with scenarios {
  with_tool(() => {
    show =
      "sun Sol\ncue dawn date 2027-01-08 time 08:12:30 latitude 52\nrun up time 08:20 seconds 4"
    write_file("a.show", tour_motors.then(show))
    rows = run_command("timeline a.show").stdout
    expect rows.lines()
      .filter(row => row.contains(",dawn,hold,") or row.contains(",up,"))
      .all(row => row.ends_with(",1"))
  })
}

test "a setting sun stays shut in the ticks when no motor steps" with scenarios {
  show = """
    rate 2
    sun Sol
    cue dusk date 2027-01-08 time 15:59:45 latitude 52 hold 0
    run sunset time 16:00 seconds 8 hold 0
    """
  check_output("timeline", tour_motors.set_all(speed: 4000).then(show), """
    tick,cue,phase,latitude,daily,precession,Sol.pan,Sol.tilt,Sol.open
    1,dusk,jump,2311,-806,17,-2574,0,0
    2,dusk,hold,2311,-806,17,-2574,0,1
    3,sunset,run,2311,-805,17,-2574,0,0
    4,sunset,run,2311,-805,17,-2574,0,0
    5,sunset,run,2311,-805,17,-2574,0,0
    6,sunset,run,2311,-805,17,-2574,0,0
    7,sunset,run,2311,-804,17,-2574,0,0
    8,sunset,run,2311,-804,17,-2574,0,0
    9,sunset,run,2311,-804,17,-2574,0,0
    10,sunset,run,2311,-804,17,-2574,0,0
    11,sunset,run,2311,-803,17,-2574,0,0
    12,sunset,run,2311,-803,17,-2574,0,0
    13,sunset,run,2311,-803,17,-2574,0,0
    14,sunset,run,2311,-803,17,-2574,0,0
    15,sunset,run,2311,-802,17,-2574,0,0
    16,sunset,run,2311,-802,17,-2574,0,0
    17,sunset,run,2311,-802,17,-2574,0,0
    18,sunset,run,2311,-801,17,-2574,0,0
    19,sunset,hold,2311,-801,17,-2574,0,0
    20,(park),jump,0,0,0,0,0,0
    21,(park),hold,0,0,0,0,0,0

    """)
}

test "a sun that's a few minutes from setting stays open through a slow run" with scenarios {
  show = """
    rate 2
    sun Sol
    cue dusk date 2027-01-08 time 15:57 latitude 52 hold 0
    run lower time 15:57:15 seconds 8 hold 0
    """
  check_output("timeline", tour_motors.set_all(speed: 4000).then(show), """
    tick,cue,phase,latitude,daily,precession,Sol.pan,Sol.tilt,Sol.open
    1,dusk,jump,2311,-852,17,-2574,0,0
    2,dusk,hold,2311,-852,17,-2574,0,1
    3,lower,run,2311,-851,17,-2574,0,1
    4,lower,run,2311,-851,17,-2574,0,1
    5,lower,run,2311,-851,17,-2574,0,1
    6,lower,run,2311,-851,17,-2574,0,1
    7,lower,run,2311,-850,17,-2574,0,1
    8,lower,run,2311,-850,17,-2574,0,1
    9,lower,run,2311,-850,17,-2574,0,1
    10,lower,run,2311,-850,17,-2574,0,1
    11,lower,run,2311,-849,17,-2574,0,1
    12,lower,run,2311,-849,17,-2574,0,1
    13,lower,run,2311,-849,17,-2574,0,1
    14,lower,run,2311,-848,17,-2574,0,1
    15,lower,run,2311,-848,17,-2574,0,1
    16,lower,run,2311,-848,17,-2574,0,1
    17,lower,run,2311,-848,17,-2574,0,1
    18,lower,run,2311,-847,17,-2574,0,1
    19,lower,hold,2311,-847,17,-2574,0,1
    20,(park),jump,0,0,0,0,0,0
    21,(park),hold,0,0,0,0,0,0

    """)
}

test "a hold's lamp is open at rest, even next to a run that keeps it shut" with scenarios {
  show = """
    rate 1
    sun Sol
    cue dawn date 2027-01-08 time 08:30 latitude 52 hold 2
    run morning time 10:00 seconds 5 hold 1
    """
  check_output("timeline", tenth_motors.set_all(speed: 900).then(show), """
    tick,cue,phase,latitude,daily,precession,Sol.pan,Sol.tilt,Sol.open
    1,dawn,jump,260,-624,2,-364,0,0
    2,dawn,jump,520,-1248,4,-727,0,0
    3,dawn,hold,520,-1248,4,-727,0,1
    4,dawn,hold,520,-1248,4,-727,0,1
    5,morning,run,520,-1203,4,-727,0,0
    6,morning,run,520,-1158,4,-727,0,1
    7,morning,run,520,-1113,4,-727,0,1
    8,morning,run,520,-1068,4,-727,0,1
    9,morning,run,520,-1023,4,-726,0,1
    10,morning,hold,520,-1023,4,-726,0,1
    11,(park),jump,260,-512,2,-363,0,0
    12,(park),jump,0,0,0,0,0,0
    13,(park),hold,0,0,0,0,0,0

    """)
}
