// These tests run the real main on a simulated machine.
import file_details
import sim
import server/scenarios { CommandResult, read_file_bytes, run_command, start_command, write_file }
import ./motors { degree_motors, tenth_motors, tour_motors }

fn small_show(first_hold: Int = 1, second_cue: Str = "night") -> Text {
  degree_motors.then("""
    rate 2
    sun Sol color yellow
    planet Ash radius 2 period 1000 phase 100 inclination 3 node 20
    star Nail ra 40 dec 89 magnitude 1
    scatter 5 seed 1
    cue noon date 2000-01-01 time 12:00 latitude 40 hold {first_hold}
    cue {second_cue} date 2000-01-01 time 22:00 latitude 40 hold 0
    revisit noon hold 0
    """)
}

fn with_tool(scene: fn()) {
  scenarios.run(main, autostart: false, files: [("small.show", small_show())], scene)
}

test "plan prints the cue sheet" with scenarios {
  with_tool(() => {
    expect run_command("plan small.show") == CommandResult {
      stdout: """
        cue                 date  latitude  jump s  paced by  arrives s  hold s
        noon    2000-01-01 12:00        40    2.50  Ash.pan        2.50    1.00
        night   2000-01-01 22:00        40    3.00  daily          6.50    0.50
        noon    2000-01-01 12:00        40    3.00  daily         10.00    0.50
        (park)                                2.50  Ash.pan       13.00    0.50

        motor               cable         used  travel
        latitude      -90.0..90.0    0.0..40.0    80.0
        daily       -270.0..270.0  -80.0..71.0   462.0
        precession  -180.0..180.0     0.0..0.0     0.0
        Sol.pan     -200.0..200.0   -80.0..0.0   162.0
        Sol.tilt      -30.0..30.0     0.0..0.0     0.0
        Ash.pan     -200.0..200.0   0.0..100.0   202.0
        Ash.tilt      -30.0..30.0     0.0..6.0    12.0

        The show takes 13.50 s, or 27 ticks.

        """,
    }
  })
}

const small_timeline: [u8] = embed "../test/small.csv"

test "timeline prints a row for each tick" with scenarios {
  with_tool(() => {
    expect run_command("timeline small.show")
      == CommandResult { stdout: small_timeline.utf8_lossy() }
  })
}

fn picture(name: Str) -> List<u8> {
  read_file_bytes("dome/{name}") else panic("{name} is missing")
}

test "pictures saves one for each cue, and a revisit's is the same" with scenarios {
  set_time_limit(120s)
  with_tool(() => {
    expect run_command("pictures small.show dome") == CommandResult {}
    expect picture("06-noon.png") == picture("21-noon.png")
    expect picture("06-noon.png") != picture("14-night.png")
  })
}

test "only a caption cuts a long name short" with scenarios {
  set_time_limit(120s)
  name = "midwinter-evening-over-amsterdam-seen-from-the-roof"
  with_tool(() => {
    write_file("long.show", small_show(second_cue: name))
    expect run_command("plan long.show").stdout.contains("\n{name} ")
    expect run_command("timeline long.show").stdout.contains(",{name},")
    expect run_command("pictures long.show dome") == CommandResult {}
    expect read_file_bytes("dome/14-{name}.png") is not none
  })
}

test "pictures says what an earlier run left in the folder" with scenarios {
  set_time_limit(120s)
  with_tool(() => {
    write_file("dome/notes.txt", "mine")
    write_file("dome/cover.png", "mine")
    expect run_command("pictures small.show dome") == CommandResult {}

    write_file("small.show", small_show(first_hold: 2))
    expect run_command("pictures small.show dome") == CommandResult {
      stderr: "planetarium: pictures left from another run: 2, such as 14-night.png\n",
    }

    expect picture("21-noon.png") == picture("23-noon.png")
  })
}

test "the first leftover goes by its bytes, and is named on one line" with scenarios {
  (first, second, shown) = each(
    ("10-noon.png", "9-(park).png", "10-noon.png"),
    ("1-a b\nc.png", "2-.png", `1-a b\x0ac.png`),
    (system.decode_file_name(concat(["1-", [0x80], ".png"])), "1-\u{e9}.png", `1-\x{80}.png`),
  )
  with_tool(() => {
    for name in [second, first] { write_file("dome/{name}", "old") }
    expect run_command("pictures small.show dome --every 99") == CommandResult {
      stderr: "planetarium: pictures left from another run: 2, such as {shown}\n",
    }
  })
}

test "leftovers aren't mentioned if a save fails, or the folder can't be listed" with scenarios {
  set_time_limit(120s)
  with_tool(() => {
    write_file("blocked/1-old.png", "old")
    write_file("blocked/14-night.png/mine", "mine")
    expect run_command("pictures small.show blocked") == CommandResult {
      exit_code: 2,
      stderr: "planetarium: \"blocked/14-night.png\": it's a folder\n",
    }

    write_file("dome/1-old.png", "old")
    file_details.chmod("dome", 0o300)
    expect run_command("pictures small.show dome") == CommandResult {}
    expect picture("06-noon.png") == picture("21-noon.png")
  })
}

// Returns every file that's in a folder or below it.
fn files_in(folder: Str) -> Map<Text, List<u8>> {
  files = scenarios.main_host().edit_disk(disk => disk.files)
  Map.of_pairs(files.filter_map((path, bytes) => (copy try path.strip_prefix("{folder}/"), bytes)))
}

fn save_drawn_pictures(folders: [Str]) -> List<CommandResult> {
  show = small_show(sim.one_of([1, 2, 40]), sim.one_of(["night", "late-night"]))
  write_file("drawn.show", show)
  options = sim.one_of(["", " --every 13", " --every 26", " --every {Int.max_value()}"])
  folders.map(folder => run_command("pictures drawn.show {folder}{options}"))
}

// It's often a picture's name, or nearly one.
fn drawn_file_name() -> Text {
  sim.one_of(["06", "13", "26", "6", "006", "0", "99", "9".repeat(30), "", "+6", "6x"])
    + sim.one_of(["-", "-", "-", "_"])
    + sim.one_of(["noon", "night", "(park)", "", "Noon", "\u{e9}", "in.png/06-noon"])
    + sim.one_of([".png", ".png", ".png", ".PNG", ".png.txt"])
}

// A run into a new folder shows which pictures are this run's.
test "pictures leaves all other files as they were, and counts those named like its own" (count: u8)
    with scenarios {
  set_time_limit(120s)
  with_tool(() => {
    _ = save_drawn_pictures(["used"])
    for _ in 0..count % 16 { write_file("used/{drawn_file_name()}", "mine") }
    var expected = files_in("used")
    results = save_drawn_pictures(["new", "used"])
    saved = files_in("new")
    left = expected.keys().sorted().filter(name => {
      rest = name[name.skip(0, ascii_set("0123456789"))..]
      is_named_so = rest != name and rest.starts_with("-") and rest.ends_with(".png")
      is_named_so and not name.has('/') and not saved.has(name)
    })

    stderr = left.first().map(first => {
      "planetarium: pictures left from another run: {left.size}, such as {first}\n"
    })

    expect results == [CommandResult {}, CommandResult { stderr: stderr else "" }]
    for name, bytes in saved { expected[name] = bytes }
    expect files_in("used") == expected
  })
}

test "a mistake in the show exits with 1, and other failures with 2" with scenarios {
  with_tool(() => {
    write_file("bad.show", small_show() + "\nrevisit dawn")
    expect run_command("plan bad.show") == CommandResult {
      exit_code: 1,
      stderr: "planetarium: line 14: no earlier cue is called \"dawn\"\n",
    }

    expect run_command("plan x")
      == CommandResult { exit_code: 2, stderr: "planetarium: \"x\": no such file or folder\n" }
    expect run_command("pictures small.show dome --every 0").exit_code == 2
    expect run_command("dance small.show").exit_code == 2
    expect run_command("--help").stdout.contains("usage")
  })
}

test "each command refuses a date that's too many turns away, and writes nothing" with scenarios {
  command = each("plan far.show", "timeline far.show", "pictures far.show dome")
  far = "home period 0.000001\nsun Sol\ncue far date 999999-01-08 time 21:00 latitude 52 hold 0"
  with_tool(() => {
    write_file("far.show", degree_motors.then(far))
    expect run_command(command) == CommandResult {
      exit_code: 1,
      stderr: "planetarium: line 8: the date is more than 10000000 turns of the home world from 2000\n",
    }

    expect not scenarios.main_host().edit_disk(disk => disk.is_folder("dome"))
  })
}

test "a reader that goes away ends the timeline with 141" with scenarios {
  with_tool(() => {
    process = start_command("timeline small.show")
    process.close_output()
    expect process.wait_for_exit(1m) == 141
  })
}

fn check_output(command: Str, show: Str, stdout: Str) {
  with_tool(() => {
    write_file("a.show", show)
    expect run_command("{command} a.show") == CommandResult { stdout }
  })
}

test "the sun's lamp shuts as it sets in a run" with scenarios {
  show = """
    rate 2
    sun Sol
    cue noon date 2027-06-21 time 12:00 latitude 52 hold 1
    run sunset time 22:00 seconds 5 hold 1
    """
  check_output("timeline", tenth_motors.set_all(speed: 600).then(show), """
    tick,cue,phase,latitude,daily,precession,Sol.pan,Sol.tilt,Sol.open
    1,noon,jump,260,447,2,445,0,0
    2,noon,jump,520,895,4,891,0,0
    3,noon,hold,520,895,4,891,0,1
    4,noon,hold,520,895,4,891,0,1
    5,sunset,run,520,1045,4,891,0,1
    6,sunset,run,520,1195,4,892,0,1
    7,sunset,run,520,1346,4,892,0,1
    8,sunset,run,520,1496,4,892,0,1
    9,sunset,run,520,1647,4,893,0,1
    10,sunset,run,520,1797,4,893,0,1
    11,sunset,run,520,1947,4,894,0,0
    12,sunset,run,520,2098,4,894,0,0
    13,sunset,run,520,2248,4,894,0,0
    14,sunset,run,520,2399,4,895,0,0
    15,sunset,hold,520,2399,4,895,0,0
    16,sunset,hold,520,2399,4,895,0,0
    17,(park),jump,390,1799,3,671,0,0
    18,(park),jump,260,1199,2,447,0,0
    19,(park),jump,130,599,1,223,0,0
    20,(park),jump,0,0,0,0,0,0
    21,(park),hold,0,0,0,0,0,0

    """)
}

test "the sun's lamp changes just once in a slow run" with scenarios {
  set_time_limit(120s)
  (cue, run, states) = each(
    ("date 2027-01-08 time 15:30 latitude 52", "time 16:30", "10"),
    ("date 2027-03-10 time 18:07 latitude 40", "date 2027-03-31 spin off", "01"),
  )
  with_tool(() => {
    write_file("a.show", tour_motors.then("sun Sol\ncue a {cue}\nrun b {run} seconds 60"))
    timeline = run_command("timeline a.show").stdout
    var shutters =
      timeline.lines().filter(row => row.contains(",run,")).map(row => row.last_bytes(1))
    shutters.dedup()
    expect shutters.join("") == states
  })
}

test "a sun that's barely up stays open into a run that's slow enough" with scenarios {
  with_tool(() => {
    show =
      "sun Sol\ncue dawn date 2027-01-08 time 08:12:30 latitude 52\nrun up time 08:20 seconds 4"
    write_file("a.show", tour_motors.then(show))
    rows = run_command("timeline a.show").stdout
    expect rows.lines()
      .filter(row => row.contains(",dawn,hold,") or row.contains(",up,"))
      .all(row => row.ends_with(",1"))
  })
}

test "a setting sun stays shut in the ticks when no motor steps" with scenarios {
  show = """
    rate 2
    sun Sol
    cue dusk date 2027-01-08 time 15:59:45 latitude 52 hold 0
    run sunset time 16:00 seconds 8 hold 0
    """
  check_output("timeline", tour_motors.set_all(speed: 4000).then(show), """
    tick,cue,phase,latitude,daily,precession,Sol.pan,Sol.tilt,Sol.open
    1,dusk,jump,2311,-806,17,-2574,0,0
    2,dusk,hold,2311,-806,17,-2574,0,1
    3,sunset,run,2311,-805,17,-2574,0,0
    4,sunset,run,2311,-805,17,-2574,0,0
    5,sunset,run,2311,-805,17,-2574,0,0
    6,sunset,run,2311,-805,17,-2574,0,0
    7,sunset,run,2311,-804,17,-2574,0,0
    8,sunset,run,2311,-804,17,-2574,0,0
    9,sunset,run,2311,-804,17,-2574,0,0
    10,sunset,run,2311,-804,17,-2574,0,0
    11,sunset,run,2311,-803,17,-2574,0,0
    12,sunset,run,2311,-803,17,-2574,0,0
    13,sunset,run,2311,-803,17,-2574,0,0
    14,sunset,run,2311,-803,17,-2574,0,0
    15,sunset,run,2311,-802,17,-2574,0,0
    16,sunset,run,2311,-802,17,-2574,0,0
    17,sunset,run,2311,-802,17,-2574,0,0
    18,sunset,run,2311,-801,17,-2574,0,0
    19,sunset,hold,2311,-801,17,-2574,0,0
    20,(park),jump,0,0,0,0,0,0
    21,(park),hold,0,0,0,0,0,0

    """)
}

test "one that's a little higher stays open" with scenarios {
  show = """
    rate 2
    sun Sol
    cue dusk date 2027-01-08 time 15:57 latitude 52 hold 0
    run lower time 15:57:15 seconds 8 hold 0
    """
  check_output("timeline", tour_motors.set_all(speed: 4000).then(show), """
    tick,cue,phase,latitude,daily,precession,Sol.pan,Sol.tilt,Sol.open
    1,dusk,jump,2311,-852,17,-2574,0,0
    2,dusk,hold,2311,-852,17,-2574,0,1
    3,lower,run,2311,-851,17,-2574,0,1
    4,lower,run,2311,-851,17,-2574,0,1
    5,lower,run,2311,-851,17,-2574,0,1
    6,lower,run,2311,-851,17,-2574,0,1
    7,lower,run,2311,-850,17,-2574,0,1
    8,lower,run,2311,-850,17,-2574,0,1
    9,lower,run,2311,-850,17,-2574,0,1
    10,lower,run,2311,-850,17,-2574,0,1
    11,lower,run,2311,-849,17,-2574,0,1
    12,lower,run,2311,-849,17,-2574,0,1
    13,lower,run,2311,-849,17,-2574,0,1
    14,lower,run,2311,-848,17,-2574,0,1
    15,lower,run,2311,-848,17,-2574,0,1
    16,lower,run,2311,-848,17,-2574,0,1
    17,lower,run,2311,-848,17,-2574,0,1
    18,lower,run,2311,-847,17,-2574,0,1
    19,lower,hold,2311,-847,17,-2574,0,1
    20,(park),jump,0,0,0,0,0,0
    21,(park),hold,0,0,0,0,0,0

    """)
}

test "a night turns the sky forward, from a cable that's wound back for it" with scenarios {
  show = """
    sun Sol
    cue dusk date 2027-03-20 time 19:00 latitude 52
    run dawn date 2027-03-21 time 07:00 seconds 30
    revisit dusk hold 2
    """
  check_output("plan", tenth_motors.then(show), """
    cue                 date  latitude  jump s  paced by  arrives s  hold s
    dusk    2027-03-20 19:00        52    5.14  daily          5.14    5.00
    dawn    2027-03-21 07:00        52   30.00  (run)         40.14    5.00
    dusk    2027-03-20 19:00        52    3.60  daily         48.74    2.00
    (park)                                2.08  daily         52.82    0.02

    motor               cable           used  travel
    latitude      -90.0..90.0      0.0..52.0   104.0
    daily       -270.0..270.0  -256.9..103.1   720.0
    precession  -270.0..270.0       0.0..0.4     0.8
    Sol.pan     -270.0..270.0      -2.3..0.0     5.6
    Sol.tilt      -30.0..30.0       0.0..0.0     0.0

    The show takes 52.84 s, or 2642 ticks.

    """)
}

test "the cue sheet counts a mirror's doubling back" with scenarios {
  show = """
    sun Sol
    planet Mars radius 1.524 period 686.98 phase 355.45 inclination 1.85 node 49.6
    cue autumn date 2026-11-01 time 02:00 latitude 52
    run loop date 2027-06-01 time 22:00 spin off seconds 40
    """
  check_output("plan", tenth_motors.then(show), """
    cue                 date  latitude  jump s  paced by  arrives s  hold s
    autumn  2026-11-01 02:00        52    2.80  Sol.pan        2.80    5.00
    loop    2027-06-01 22:00        52   40.00  (run)         47.80    5.00
    (park)                                4.42  daily         57.22    0.02

    motor               cable          used  travel
    latitude      -90.0..90.0     0.0..52.0   104.0
    daily       -270.0..270.0    0.0..220.2   440.4
    precession  -270.0..270.0      0.0..0.4     0.8
    Sol.pan     -270.0..270.0  -140.0..69.8   419.6
    Sol.tilt      -30.0..30.0      0.0..0.0     0.0
    Mars.pan    -270.0..270.0    0.0..161.8   355.6
    Mars.tilt     -30.0..30.0      0.0..5.3    10.6

    The show takes 57.24 s, or 2862 ticks.

    """)
}

test "runs go back in time, south and through a month, and a revisit jumps to one's end"
    with scenarios {
  show = """
    rate 1
    cue start date 2027-01-09 time 03:00 latitude 52 hold 0
    run back date 2027-01-08 time 19:00 latitude 10 seconds 4 hold 0
    run south latitude -20 seconds 2.5 hold 0
    run month date 2027-02-08 spin off seconds 2 hold 0
    revisit back hold 2
    """
  check_output("timeline", tenth_motors.set_all(speed: 900).then(show), """
    tick,cue,phase,latitude,daily,precession
    1,start,jump,260,767,2
    2,start,jump,520,1534,4
    3,start,hold,520,1534,4
    4,back,run,415,1233,4
    5,back,run,310,933,4
    6,back,run,205,632,4
    7,back,run,100,331,4
    8,back,hold,100,331,4
    9,south,run,0,331,4
    10,south,run,-100,331,4
    11,south,run,-200,331,4
    12,south,hold,-200,331,4
    13,month,run,-200,484,4
    14,month,run,-200,637,4
    15,month,hold,-200,637,4
    16,back,jump,100,331,4
    17,back,hold,100,331,4
    18,back,hold,100,331,4
    19,(park),jump,0,0,0
    20,(park),hold,0,0,0

    """)
}

test "each command refuses a run that can't be played, and writes nothing" with scenarios {
  command = each("plan a.show", "timeline a.show", "pictures a.show dome")
  dusk = "cue dusk date 2027-01-08 time 17:00 latitude 52\n"
  (show, message) = each(
    (
      tenth_motors.then("run dawn date 2027-01-09 time 07:00 latitude 52 seconds 30\n" + dusk),
      "line 6: a run needs a cue before it",
    ),
    (
      tenth_motors.then(dusk + "run later date 2027-02-27 seconds 1"),
      "line 7: the run is too quick to follow",
    ),
    (
      tenth_motors.then(dusk + "run dawn date 2027-01-09 time 07:00 seconds 1"),
      "line 7: daily needs 43 steps in a tick, but its speed is 10",
    ),
    (
      tenth_motors.set(:daily, cable: (-400, 300))
        .then(dusk + "run one date 2027-01-09 seconds 20\nrun two date 2027-01-10 seconds 20"),
      "line 8: the cable of daily is too short for this run",
    ),
    (
      tenth_motors.then(dusk + "run far date 2028-01-08 seconds 1\nhome period 0.001"),
      "line 7: the date is more than 10000000 turns of the home world from 2000",
    ),
  )
  with_tool(() => {
    write_file("a.show", show)
    expect run_command(command)
      == CommandResult { exit_code: 1, stderr: "planetarium: {message}\n" }
    expect not scenarios.main_host().edit_disk(disk => disk.is_folder("dome"))
  })
}

test "the motors spread their steps over a timed jump" with scenarios {
  show = """
    rate 2
    sun Sol
    cue noon date 2027-06-21 time 12:00 latitude 52 hold 1
    cue night date 2027-06-21 time 22:00 latitude 40 jump 4.5 hold 1
    """
  check_output("timeline", tenth_motors.set_all(speed: 600).then(show), """
    tick,cue,phase,latitude,daily,precession,Sol.pan,Sol.tilt,Sol.open
    1,noon,jump,260,447,2,445,0,0
    2,noon,jump,520,895,4,891,0,0
    3,noon,hold,520,895,4,891,0,1
    4,noon,hold,520,895,4,891,0,1
    5,night,jump,506,662,4,891,0,1
    6,night,jump,493,429,4,891,0,1
    7,night,jump,480,196,4,892,0,1
    8,night,jump,466,-37,4,892,0,0
    9,night,jump,453,-270,4,893,0,0
    10,night,jump,440,-503,4,893,0,0
    11,night,jump,426,-736,4,894,0,0
    12,night,jump,413,-969,4,894,0,0
    13,night,jump,400,-1201,4,895,0,0
    14,night,hold,400,-1201,4,895,0,0
    15,night,hold,400,-1201,4,895,0,0
    16,(park),jump,266,-801,2,596,0,0
    17,(park),jump,133,-401,1,298,0,0
    18,(park),jump,0,0,0,0,0,0
    19,(park),hold,0,0,0,0,0,0

    """)
}

test "the cue sheet marks a timed jump, and not a revisit of its cue" with scenarios {
  show = """
    sun Sol
    planet Ember radius 1.6 period 739 phase 290 inclination 2
    cue winter date 2027-01-08 time 21:00 latitude 52 jump 12
    cue equator date 2027-04-20 time 19:00 latitude 0 jump 20.507 hold 10
    revisit winter
    revisit equator jump 30 hold 2
    """
  check_output("plan", tenth_motors.then(show), """
    cue                  date  latitude  jump s  paced by  arrives s  hold s
    winter   2027-01-08 21:00        52   12.00  (timed)       12.00    5.00
    equator  2027-04-20 19:00         0   20.50  (timed)       37.50   10.00
    winter   2027-01-08 21:00        52    2.02  Sol.pan       49.52    5.00
    equator  2027-04-20 19:00         0   30.00  (timed)       84.52    2.00
    (park)                                 2.68  daily         89.20    0.02

    motor               cable         used  travel
    latitude      -90.0..90.0    0.0..52.0   208.0
    daily       -270.0..270.0   0.0..133.6   408.0
    precession  -270.0..270.0     0.0..0.4     0.8
    Sol.pan     -270.0..270.0  -72.2..28.3   402.0
    Sol.tilt      -30.0..30.0     0.0..0.0     0.0
    Ember.pan   -270.0..270.0    0.0..78.7   276.6
    Ember.tilt    -30.0..30.0     0.0..2.2     5.8

    The show takes 89.22 s, or 4461 ticks.

    """)
}

test "a timed jump's time passes even if nothing moves" with scenarios {
  show = """
    rate 2
    sun Sol
    cue noon date 2027-06-21 time 12:00 latitude 52 hold 0.5
    revisit noon jump 1.5 hold 0.5
    """
  check_output("timeline", tenth_motors.set_all(speed: 600).then(show), """
    tick,cue,phase,latitude,daily,precession,Sol.pan,Sol.tilt,Sol.open
    1,noon,jump,260,447,2,445,0,0
    2,noon,jump,520,895,4,891,0,0
    3,noon,hold,520,895,4,891,0,1
    4,noon,jump,520,895,4,891,0,1
    5,noon,jump,520,895,4,891,0,1
    6,noon,jump,520,895,4,891,0,1
    7,noon,hold,520,895,4,891,0,1
    8,(park),jump,260,447,2,445,0,0
    9,(park),jump,0,0,0,0,0,0
    10,(park),hold,0,0,0,0,0,0

    """)
}

test "a timed jump winds the cable for a run, and may last a million ticks" with scenarios {
  show = """
    cue dusk date 2027-01-08 time 17:00 latitude 52 jump 15
    run day date 2027-01-09 seconds 20
    cue south date 2027-01-09 time 23:00 latitude -30 jump 20000
    """
  check_output("plan", tenth_motors.set(:daily, cable: (-400, 300)).then(show), """
    cue                 date  latitude    jump s  paced by  arrives s  hold s
    dusk    2027-01-08 17:00        52     15.00  (timed)       15.00    5.00
    day     2027-01-09 17:00        52     20.00  (run)         40.00    5.00
    south   2027-01-09 23:00       -30  20000.00  (timed)    20045.00    5.00
    (park)                                  1.90  daily      20051.90    0.02

    motor               cable          used  travel
    latitude      -90.0..90.0   -30.0..52.0   164.0
    daily       -400.0..300.0  -357.0..94.3   902.6
    precession  -270.0..270.0      0.0..0.4     0.8

    The show takes 20051.92 s, or 1002596 ticks.

    """)
}

test "one minute later is a quarter of a degree forward, though that's further to park"
    with scenarios {
  show = """
    cue dusk date 2027-01-08 time 17:00 latitude 52
    run day date 2027-01-09 seconds 30
    cue later date 2027-01-09 time 17:01 latitude 52 jump 10
    """
  check_output("plan", tour_motors.set(:daily, cable: (-300, 400)).then(show), """
    cue                 date  latitude  jump s  paced by  arrives s  hold s
    dusk    2027-01-08 17:00        52    2.90  latitude       2.90    5.00
    day     2027-01-09 17:00        52   30.00  (run)         37.90    5.00
    later   2027-01-09 17:01        52   10.00  (timed)       52.90    5.00
    (park)                               15.18  daily         73.08    0.02

    motor               cable        used  travel
    latitude      -90.0..90.0   0.0..52.0   104.0
    daily       -300.0..400.0  0.0..364.3   728.5
    precession  -200.0..200.0    0.0..0.4     0.8

    The show takes 73.10 s, or 3655 ticks.

    """)
}

test "the first jump takes the short way too" with scenarios {
  show = """
    cue dusk date 2027-01-08 time 17:00 latitude 52 jump 10
    run day date 2027-01-09 seconds 30
    """
  check_output("plan", tour_motors.then(show), """
    cue                 date  latitude  jump s  paced by  arrives s  hold s
    dusk    2027-01-08 17:00        52   10.00  (timed)       10.00    5.00
    day     2027-01-09 17:00        52   30.00  (run)         45.00    5.00
    (park)                               15.18  daily         65.18    0.02

    motor               cable        used  travel
    latitude      -90.0..90.0   0.0..52.0   104.0
    daily       -400.0..400.0  0.0..364.0   728.0
    precession  -200.0..200.0    0.0..0.4     0.8

    The show takes 65.20 s, or 3260 ticks.

    """)
}

const long_daily_cable = tenth_motors.set(:daily, cable: (-300, 450))

test "a way of just an eighth of a turn is short" with scenarios {
  show = """
    cue dusk date 2027-01-08 time 17:00 latitude 52
    run day date 2027-01-09 seconds 30
    cue later date 2027-01-09 time 19:59:30 latitude 52
    """
  check_output("plan", long_daily_cable.then(show), """
    cue                    date  latitude  jump s  paced by  arrives s  hold s
    dusk       2027-01-08 17:00        52    1.04  latitude       1.04    5.00
    day        2027-01-09 17:00        52   30.00  (run)         36.04    5.00
    later   2027-01-09 19:59:30        52    0.90  daily         41.94    5.00
    (park)                                   8.18  daily         55.12    0.02

    motor               cable        used  travel
    latitude      -90.0..90.0   0.0..52.0   104.0
    daily       -300.0..450.0  0.0..409.0   818.0
    precession  -270.0..270.0    0.0..0.4     0.8

    The show takes 55.14 s, or 2757 ticks.

    """)
}

test "one that's a step longer is chosen by least travel" with scenarios {
  show = """
    cue dusk date 2027-01-08 time 17:00 latitude 52
    run day date 2027-01-09 seconds 30
    cue later date 2027-01-09 time 19:59:50 latitude 52
    """
  check_output("plan", long_daily_cable.then(show), """
    cue                    date  latitude  jump s  paced by  arrives s  hold s
    dusk       2027-01-08 17:00        52    1.04  latitude       1.04    5.00
    day        2027-01-09 17:00        52   30.00  (run)         36.04    5.00
    later   2027-01-09 19:59:50        52    6.30  daily         47.34    5.00
    (park)                                   1.04  latitude      53.38    0.02

    motor               cable        used  travel
    latitude      -90.0..90.0   0.0..52.0   104.0
    daily       -300.0..450.0  0.0..364.0   728.0
    precession  -270.0..270.0    0.0..0.4     0.8

    The show takes 53.40 s, or 2670 ticks.

    """)
}

test "the cue sheet's seconds have three decimals at a rate of 500" with scenarios {
  show = """
    rate 500
    cue a date 2027-01-08 time 21:00 latitude 51
    """
  check_output("plan", tour_motors.then(show), """
    cue                 date  latitude  jump s  paced by  arrives s  hold s
    a       2027-01-08 21:00        51   0.284  latitude      0.284   5.000
    (park)                               0.284  latitude      5.568   0.002

    motor               cable       used  travel
    latitude      -90.0..90.0  0.0..51.0   102.0
    daily       -400.0..400.0  0.0..63.2   126.4
    precession  -200.0..200.0   0.0..0.4     0.8

    The show takes 5.570 s, or 2785 ticks.

    """)
}

test "they have four at 3,000, and a jump's can be copied" with scenarios {
  show = """
    rate 3000
    cue a date 2027-01-08 time 21:00 latitude 51 jump 0.0473
    """
  check_output("plan", tour_motors.then(show), """
    cue                 date  latitude  jump s  paced by  arrives s  hold s
    a       2027-01-08 21:00        51  0.0473  (timed)      0.0473  5.0000
    (park)                              0.0473  latitude     5.0947  0.0003

    motor               cable       used  travel
    latitude      -90.0..90.0  0.0..51.0   102.0
    daily       -400.0..400.0  0.0..63.2   126.4
    precession  -200.0..200.0   0.0..0.4     0.8

    The show takes 5.0950 s, or 15285 ticks.

    """)
}

test "each command refuses a jump that can't be timed so, and writes nothing" with scenarios {
  command = each("plan a.show", "timeline a.show", "pictures a.show dome")
  (rest, message) = each(
    ("jump 15\nrun later time 18:00 seconds 20 jump 5", `line 7: run has no setting called "jump"`),
    ("jump 20000.02", "line 6: a jump may last at most 1000000 ticks"),
    ("jump 1", "line 6: latitude needs 11 steps in a tick, but its speed is 10"),
    (
      "\nrun later time 23:00 seconds 20\nrevisit dusk jump 1",
      "line 8: daily needs 19 steps in a tick, but its speed is 10",
    ),
  )
  with_tool(() => {
    write_file(
      "a.show",
      tenth_motors.then("cue dusk date 2027-01-08 time 17:00 latitude 52 {rest}"),
    )
    expect run_command(command)
      == CommandResult { exit_code: 1, stderr: "planetarium: {message}\n" }
    expect not scenarios.main_host().edit_disk(disk => disk.is_folder("dome"))
  })
}
