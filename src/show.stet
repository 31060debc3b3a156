// What a show file describes, and how it's read. README.md has the format.
import random
import time
import ./calendar { Date, Instant, LocalTime, Spin }
import ./fixed { Angle }
import ./motor { Motor, Steps }
import ./seconds
import ./sky { Home, Orbit }
import ./statement { Mistake, Name, Statement, whole_in }

pub table Color | rgb: [u8; 3] {
  white         | [255, 255, 255]
  blue          | [150, 185, 255]
  green         | [130, 240, 170]
  yellow        | [255, 230, 140]
  orange        | [255, 175, 100]
  red           | [255, 110, 90]
  violet        | [205, 150, 255]
}

// Its coordinates are in degrees, at the epoch.
pub data Star { name: Text?, right_ascension: F64, declination: F64, magnitude: F64, color: Color }

// Anything that has a lamp of its own, which includes the sun.
pub data Planet { name: Text, orbit: Orbit, color: Color }

pub data Axis { name: Text, motor: Motor }

// The mistake in a run or a timed jump that needs more steps in a tick than the motor can make.
pub fn Axis.too_slow(self, cue: Cue, steps: Int) -> Mistake {
  message = "{@name} needs {steps} steps in a tick, but its speed is {@motor.speed}"
  Mistake { line: cue.line, message }
}

pub type Hold = Int where 1 <= it <= 1 << 40

pub data Cue {
  name: Name,
  line: Int,
  when: LocalTime,
  latitude: F64,
  hold_ticks: Hold,
  approach: Approach,
}

// How a cue is reached. A jump that isn't timed is as quick as the motors allow.
pub type Approach = quickest_jump | timed_jump(ApproachTicks) | run(Frozen<Run>)

const most_ticks = 1_000_000

pub type ApproachTicks = Int where 1 <= it <= most_ticks

// How time passes on the way to a cue, from the time and latitude of the one before.
pub data Run { since: LocalTime, from_latitude: F64, ticks: ApproachTicks, spin: Spin }

// Returns the instant and the latitude after a tick of the cue's run. At the last, they're exactly
// the cue's own.
pub fn Cue.after_tick(self, tick: Int) -> (Instant, F64) {
  if @approach is :run(run) and tick < run.ticks {
    share = F64(tick) / F64(run.ticks)
    latitude = run.from_latitude + (@latitude - run.from_latitude) * share
    return (run.since.toward(@when, run.spin, tick, run.ticks), latitude)
  }

  (@when.instant(), @latitude)
}

pub spec fn Cue.has_sky_of(self, other: Cue) -> Bool {
  identical(@when, other.when) and identical(@latitude, other.latitude)
}

pub data Show {
  rate: Int,  // Ticks in a second.
  home: Home,
  lean: Angle,       // How far the precession axis leans, which is the home world's obliquity.
  axes: List<Axis>,  // In the projector's order.
  planets: List<Planet>,
  stars: List<Star>,
  cues: List<Cue>,
}

pub fn Show.motors(self) -> List<Motor> { @axes.map(axis => axis.motor) }

// A revisit has its cue's name, so this says that it has that cue's date, time and latitude.
pub spec fn Show.has_one_sky_per_name(self) -> Bool {
  every cue in @cues {
    every other in @cues {
      if cue.name == other.name { cue.has_sky_of(other) }
    }
  }
}

// What's been read so far.
type Draft {
  given_rate: Int? = none,
  home: Home? = none,
  motors: Map<Text, (Motor, Int)> = Map(),  // Each has the line that it's on.
  planets: Map<Text, Planet> = Map(),
  stars: List<Star> = [],
  scatters: Map<Int, random.Rng> = Map(),  // Where each seed's stars have got to.
  cues: List<Cue> = [],
  cue_indexes: Map<Text, Size> = Map(),
}
  claim every name, index in @cue_indexes { index < @cues.size and @cues[index].name == name }
  claim every cue in @cues {
    @cue_indexes.get(cue.name) is some(index)
      and @cues.get(index) is some(first)
      and cue.has_sky_of(first)
  }

const default_rate = 50

fn Draft.rate(self) -> Int { @given_rate else default_rate }

pub fn Show.parse(text: Str) -> Show {
  claim if succeeds { result.has_one_sky_per_name() }

  var draft = Draft {}
  for index, line in text.trim_prefix("\u{feff}").lines() {
    var statement = Statement.parse(index + 1, line) else continue
    draft.add(edit statement)
    statement.finish()
  }

  axes = draft.axes()
  if draft.cues.is_empty() { fail Mistake { line: none, message: "the show has no cues" } }
  home = draft.home else sky.earth
  Show {
    rate: draft.rate(),
    home,
    lean: sky.degrees(home.obliquity),
    axes,
    planets: draft.planets.values(),
    stars: take draft.stars,
    cues: take draft.cues,
  }
}

fn Draft.add(edit self, edit statement: Statement) {
  match statement.keyword {
    :rate => {
      if @given_rate is not none or not @cues.is_empty() {
        fail statement.mistake("the rate may only be given once, before the cues")
      }

      @given_rate = statement.whole_subject(1, 1_000_000)
    }
    :home => {
      if @home is not none { fail statement.mistake("home may only be given once") }
      @home = read_home(edit statement)
    }
    :motor => {
      if @motors.has(statement.subject) { fail duplicate(statement) }
      entry = (read_motor(edit statement), statement.line)
      @motors[statement.subject] = entry
    }
    :sun | :planet => {
      name = statement.name()
      if @planets.has(name) { fail duplicate(statement) }
      orbit = if statement.keyword == :sun { sky.sun } else { read_orbit(edit statement) }
      @planets[name] = Planet { name, orbit, color: read_color(edit statement) }
    }
    :star => @stars.push(read_star(edit statement))
    :scatter => scatter(edit statement, edit @scatters, edit @stars)
    :cue | :run => {
      if @cue_indexes.has(statement.subject) { fail duplicate(statement) }
      cue = if statement.keyword == :cue {
        read_cue(edit statement, @rate())
      } else {
        before = @cues.last() else fail statement.mistake("a run needs a cue before it")
        read_run(edit statement, @rate(), before)
      }

      @cue_indexes[cue.name] = @cues.size
      @cues.push(cue)
    }
    :revisit => {
      index = @cue_indexes.get(statement.subject)
        else fail statement.mistake("no earlier cue is called \"{statement.subject}\"")

      @cues.push(read_revisit(edit statement, @rate(), @cues[index]))
    }
  }
}

fn duplicate(statement: Statement) -> Mistake {
  statement.mistake("the name \"{statement.subject}\" is already taken")
}

// Gives each axis its motor. A mirror uses `pan` and `tilt` unless it has motors of its own.
fn Draft.axes(self) -> List<Axis> {
  var names: List<Text> = ["latitude", "daily", "precession"]
  for planet, _ in @planets { names.extend(["{planet}.pan", "{planet}.tilt"]) }
  known = Set.of(names + ["pan", "tilt"])
  for name, (_, line) in @motors {
    if not known.has(name) {
      fail Mistake { line, message: "there's no axis called \"{name}\"" }
    }
  }

  names.map(name => {
    shared_name = name.cut('.').1 else name
    (motor, _) = @motors.get(name)
      else @motors.get(shared_name)
      else fail Mistake { line: none, message: "the show has no motor for {name}" }

    Axis { name, motor }
  })
}

fn read_motor(edit statement: Statement) -> Motor {
  turn = statement.whole("steps", 1, motor.max_steps)
  speed = statement.whole("speed", 1, motor.max_steps)
  limit = 360 * motor.max_cable_turns
  expected = "two whole angles either side of 0 and within {limit}, such as -270..270"
  (low, high) = statement.setting<(Int, Int)>("cable", expected, none, text => {
    (low_text, high_text) = text.cut_text("..")
    (try whole_in(low_text, -limit, 0), try whole_in(try high_text, 0, limit))
  })

  Motor(turn, speed, last_step(low, turn), last_step(high, turn))
}

// Returns the furthest step toward an end of a cable that isn't past it.
fn last_step(degrees: Int, turn: Steps) -> Int {
  claim result.abs() * 360 <= degrees.abs() * turn < (result.abs() + 1) * 360
  claim result == 0 or (result < 0) == (degrees < 0)

  degrees * turn / 360
}

// Radii and periods may be anything that keeps the arithmetic finite.
const smallest = 1e-6
const largest = 1e12

fn read_home(edit statement: Statement) -> Home {
  Home {
    orbit: Orbit {
      radius: statement.number("radius", smallest, largest, sky.earth.orbit.radius),
      period: statement.number("period", smallest, largest, sky.earth.orbit.period),
      phase: statement.number("phase", -360.0, 360.0, sky.earth.orbit.phase),
    },
    obliquity: statement.number("obliquity", 0.0, 180.0, sky.earth.obliquity),
    precession: statement.number("precession", smallest, largest, sky.earth.precession),
  }
}

fn read_orbit(edit statement: Statement) -> Orbit {
  Orbit {
    radius: statement.number("radius", smallest, largest),
    period: statement.number("period", smallest, largest),
    phase: statement.number("phase", -360.0, 360.0, 0.0),
    inclination: statement.number("inclination", 0.0, 180.0, 0.0),
    node: statement.number("node", -360.0, 360.0, 0.0),
  }
}

fn read_color(edit statement: Statement) -> Color {
  names = Color.all.map(color => color.name).join(", ")
  statement.setting<Color>("color", "one of {names}", :white, Color.from_name)
}

fn read_star(edit statement: Statement) -> Star {
  Star {
    name: if statement.subject == "-" { none } else { statement.name() },
    right_ascension: statement.number("ra", 0.0, 360.0),
    declination: statement.number("dec", -90.0, 90.0),
    magnitude: statement.number("magnitude", -30.0, 30.0, 2.0),
    color: read_color(edit statement),
  }
}

// Invents background stars, spread evenly over the ball. As in a real sky, most are faint.
fn scatter(edit statement: Statement, edit scatters: Map<Int, random.Rng>, edit stars: List<Star>) {
  count = statement.whole_subject(0, 1_000_000)
  seed = statement.whole("seed", 0, Int.max_value(), 0)
  edit rng = scatters.get_or_insert(seed, random.new(seed))
  colors = [Color.white, :white, :white, :blue, :blue, :yellow, :orange]
  stars.reserve(count)
  for _ in 0..count {
    stars.push(Star {
      name: none,
      right_ascension: 360.0 * rng.float(),
      declination: (2.0 * rng.float() - 1.0).asin().to_degrees(),
      magnitude: 6.0 + 2.0 * (0.01 + 0.99 * rng.float()).log10(),
      color: colors[rng.below(colors.size)],
    })
  }
}

fn read_cue(edit statement: Statement, rate: Int) -> Cue {
  midnight = time.TimeOfDay.from_ms_since_midnight(0)
  Cue {
    name: statement.name(),
    line: statement.line,
    when: read_when(edit statement, none, midnight),
    latitude: read_latitude(edit statement, none),
    hold_ticks: read_hold(edit statement, rate),
    approach: read_jump(edit statement, rate),
  }
}

fn read_revisit(edit statement: Statement, rate: Int, first: Cue) -> Cue {
  Cue {
    ..first,
    line: statement.line,
    hold_ticks: read_hold(edit statement, rate),
    approach: read_jump(edit statement, rate),
  }
}

// Whatever is left out is as at the cue before.
fn read_run(edit statement: Statement, rate: Int, before: Cue) -> Cue {
  Cue {
    name: statement.name(),
    line: statement.line,
    when: read_when(edit statement, before.when.date, before.when.clock),
    latitude: read_latitude(edit statement, before.latitude),
    hold_ticks: read_hold(edit statement, rate),
    approach: :run(Frozen.of(Run {
      since: before.when,
      from_latitude: before.latitude,
      ticks: read_approach_ticks(edit statement, "seconds", rate, "a run"),
      spin: statement.setting<Spin>("spin", "on or off", :on, Spin.from_name),
    })),
  }
}

// `date` and `clock` are the defaults.
fn read_when(edit statement: Statement, date: Date?, clock: time.TimeOfDay) -> LocalTime {
  LocalTime {
    date: statement.setting<Date>("date", "a date such as 2027-01-08", date, Date.parse),
    clock: statement.setting("time", "a time such as 21:30", clock, calendar.parse_clock),
  }
}

fn read_latitude(edit statement: Statement, default: F64?) -> F64 {
  statement.number("latitude", -90.0, 90.0, default)
}

fn read_jump(edit statement: Statement, rate: Int) -> Approach {
  if not statement.has("jump") { return :quickest_jump }
  :timed_jump(read_approach_ticks(edit statement, "jump", rate, "a jump"))
}

fn read_approach_ticks(
  edit statement: Statement,
  name: Str,
  rate: Int,
  kind: Str,
) -> ApproachTicks {
  ApproachTicks.of(read_ticks(edit statement, name, rate, none))
    else fail statement.mistake("{kind} may last at most {most_ticks} ticks")
}

// Every cue stands still for at least a tick, so that its shutters don't depend on the jump to it.
fn read_hold(edit statement: Statement, rate: Int) -> Hold {
  read_ticks(edit statement, "hold", rate, 5.0)
}

fn read_ticks(edit statement: Statement, name: Str, rate: Int, default: F64?) -> Int {
  max(seconds.to_ticks(statement.number(name, 0.0, 1e6, default), rate), 1)
}
