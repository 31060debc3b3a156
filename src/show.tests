import ./motors { Motors, degree_motors }

const one_cue = "cue a date 2027-01-08 latitude 52\n"

fn mistake_in(text: Str) -> Text {
  _ = Show.parse(text) catch mistake { return "{mistake}" }
  "none"
}

test "every kind of statement is read" {
  show = Show.parse(degree_motors.then("""
    rate 20
    home period 400 obliquity 30
    motor Ember.tilt steps 1000 speed 7 cable -10..20
    sun Sol color yellow
    planet Ember radius 1.5 period 687 phase 10 inclination 2 node 50 color red
    star Anvil ra 80 dec -20.5 magnitude 0.5 color blue
    star - ra 1 dec 2
    scatter 3 seed 9
    cue dusk date 2027-01-08 time 17:30 latitude -33.5 hold 1.5
    revisit dusk hold 0
    """))
  expect show.rate == 20 and show.home.obliquity == 30.0 and show.home.orbit.radius == 1.0
  expect show.axes.map(axis => axis.name).join(" ")
    == "latitude daily precession Sol.pan Sol.tilt Ember.pan Ember.tilt"
  expect show.axes[4].motor == Motor(360, 2, -30, 30)
  expect show.axes[6].motor == Motor(1000, 7, -27, 55)
  expect show.planets[1].orbit
    == Orbit { radius: 1.5, period: 687.0, phase: 10.0, inclination: 2.0, node: 50.0 }
  expect show.stars.size == 5 and show.stars[1].name is none
  expect show.stars[0] == Star {
    name: "Anvil",
    right_ascension: 80.0,
    declination: -20.5,
    magnitude: 0.5,
    color: :blue,
  }

  expect show.cues.map(cue => "{cue.name} {cue.when} {cue.latitude} {cue.hold_ticks}")
    == ["dusk 2027-01-08 17:30 -33.5 30", "dusk 2027-01-08 17:30 -33.5 1"]
}

test "what's left out has a default" {
  show = Show.parse("\u{feff}" + degree_motors.then(one_cue))
  expect show.rate == 50 and show.home == sky.earth
  expect "{show.cues[0].when} {show.cues[0].hold_ticks}" == "2027-01-08 00:00 250"
}

test "a seed always scatters the same stars" {
  stars =
    [1, 1, 2].map(seed => Show.parse(degree_motors.then("{one_cue}scatter 9 seed {seed}")).stars)
  expect stars[0] == stars[1] and stars[1] != stars[2]
}

fn stars_of(lines: Str) -> List<Star> { Show.parse(degree_motors.then(one_cue + lines)).stars }

test "a second scatter adds new stars" {
  stars = stars_of("scatter 1500\nscatter 1500")
  expect stars[1500] != stars[0]
  expect stars == stars_of("scatter 3000")
}

data DrawnScatter { count: u8, seed: Bool? }

test "the lines that share a seed make the stars of one line with their total, among any others" (
  scatters: List<DrawnScatter>,
) {
  var text = "", seeds = List<Int>()
  for scatter in scatters {
    text += "scatter {scatter.count % 8}{scatter.seed.map(seed => " seed {Int(seed)}") else ""}\n"
    seeds.grow_by(scatter.count % 8, Int(scatter.seed == true))
  }

  stars = stars_of(text)
  expect stars.size == seeds.size
  for seed in 0..2 {
    var own = List<Star>()
    for index, star in stars {
      if seeds[index] == seed { own.push(star) }
    }

    expect own == stars_of("scatter {own.size} seed {seed}")
  }
}

test "what's missing from the whole show is named" {
  expect mistake_in(degree_motors.then("")) == "the show has no cues"
  expect mistake_in(one_cue) == "the show has no motor for latitude"
  no_tilt = Motors { gears: degree_motors.gears[..Int(motors.Axis.tilt)] }
  expect mistake_in(no_tilt.then("sun Sol")) == "the show has no motor for Sol.tilt"
}

test "a wrong line is named" {
  (line, message) = each(
    ("rate 10", "the rate may only be given once, before the cues"),
    ("home\nhome", "home may only be given once"),
    ("motor pan steps 1 speed 1 cable 0..0", `the name "pan" is already taken`),
    ("motor Ash.pan steps 1 speed 1 cable 0..0", `there's no axis called "Ash.pan"`),
    ("motor x steps 1 speed 0 cable 0..0", "speed must be a whole number from 1 to 16777216"),
    ("motor x steps 1 speed 1 cable 10..20", "cable must be two whole angles either side of 0"),
    ("sun Sol\nplanet Sol radius 1 period 1", `the name "Sol" is already taken`),
    ("planet Ash radius 1 period 0", "period must be a number from"),
    ("sun Sol color plaid", "color must be one of white, blue,"),
    ("cue a date 2027-01-08 latitude 0", `the name "a" is already taken`),
    ("cue b date 2027-02-29 latitude 0", "date must be a date such as"),
    ("cue b date 2027-02-28 latitude 91", "latitude must be a number from -90 to 90"),
    ("revisit b", `no earlier cue is called "b"`),
    ("revisit a latitude 3", `revisit has no setting called "latitude"`),
    ("run a seconds 1", `the name "a" is already taken`),
    ("run b seconds 1\ncue b date 2027-01-08 latitude 0", `the name "b" is already taken`),
    ("run b time 07:00", "seconds is missing"),
    ("run b seconds -1", "seconds must be a number from 0 to 1000000"),
    ("run b seconds 20000.011", "a run may last at most 1000000 ticks"),
    ("run b seconds 1 spin no", `spin must be on or off, not "no"`),
    ("cue b date 2027-01-08 latitude 0 spin off", `cue has no setting called "spin"`),
    ("cue b date 2027-01-08 latitude 0 jump 20000.02", "a jump may last at most 1000000 ticks"),
    ("revisit a jump 20000.011", "a jump may last at most 1000000 ticks"),
    ("revisit a jump -1", "jump must be a number from 0 to 1000000"),
    ("revisit a jump nan", "jump must be a number from 0 to 1000000"),
    ("run b time 18:00 seconds 20 jump 5", `run has no setting called "jump"`),
  )
  expect mistake_in(degree_motors.then(one_cue + line))
    .starts_with("line {6 + line.lines().size}: {message}")
}

expect mistake_in(degree_motors.then("run b seconds 1\n" + one_cue))
  == "line 6: a run needs a cue before it"

test "a run starts from the line before it, and keeps what it leaves out" {
  show = Show.parse(degree_motors.then("""
    cue dusk date 2027-01-08 time 17:00 latitude 52
    run dawn date 2027-01-09 time 07:00 seconds 0.05
    run south latitude -20 spin off seconds 0 hold 1
    revisit dawn
    run spring date 2027-04-09 seconds 20000.009
    """))
  expect show.cues.map(cue => {
    start = match cue.approach {
      :run(run) => "{run.since} {run.from_latitude} {run.ticks} {run.spin.name}"
      :quickest_jump | :timed_jump(_) => "jump"
    }

    "{start} to {cue.when} {cue.latitude} {cue.hold_ticks}"
  })
    == [
      "jump to 2027-01-08 17:00 52 250",
      "2027-01-08 17:00 52 3 on to 2027-01-09 07:00 52 250",
      "2027-01-09 07:00 52 1 off to 2027-01-09 07:00 -20 50",
      "jump to 2027-01-09 07:00 52 250",
      "2027-01-09 07:00 52 1000000 on to 2027-04-09 07:00 52 250",
    ]
}

test "a run's latitude goes evenly, and ends just where it was written" {
  run = Show.parse(degree_motors.then(one_cue + "run b latitude 0.1 seconds 0.08")).cues[1]
  expect [0, 1, 2, 3].map(tick => run.after_tick(tick).1.to_fixed(3))
    == ["52.000", "39.025", "26.050", "13.075"]
  expect run.after_tick(4).1 == 0.1
}

test "a jump's time is rounded as a run's is, and belongs to its own line" {
  show = Show.parse(degree_motors.then("""
    cue dusk date 2027-01-08 latitude 52 jump 20.507
    run south latitude -20 seconds 1
    revisit dusk
    revisit dusk jump 0
    revisit south jump 0.05
    cue dawn date 2027-01-09 latitude 52
    revisit dawn jump 20000.009
    """))
  times = show.cues.map(cue => if cue.approach is :timed_jump(ticks) { ticks } else { none })
  expect times == [1025, none, none, 1, 3, none, 1_000_000]
}
