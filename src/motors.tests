// The `motor` lines that tests begin their shows with. They're kept as numbers, so that a test can
// change the one that it's about.

// The cable's ends are in degrees.
pub data Gear { name: Text, turn: Int, speed: Int, low: Int, high: Int }

pub fn Gear.line(self) -> Text {
  "motor {@name} steps {@turn} speed {@speed} cable {@low}..{@high}\n"
}

pub type Axis = latitude | daily | precession | pan | tilt

pub data Motors { gears: List<Gear> }

// Makes a motor for each axis, in order.
pub fn Motors.new(gear: fn(Axis) -> Gear) -> Motors { Motors { gears: Axis.all.map(gear) } }

pub fn gear(axis: Axis, turn: Int, speed: Int, cable: (Int, Int)) -> Gear {
  (low, high) = cable
  Gear { name: axis.name, turn, speed, low, high }
}

// These have a step for each degree.
pub const degree_motors = Motors {
  gears: [
    gear(:latitude, 360, 10, (-90, 90)),
    gear(:daily, 360, 30, (-270, 270)),
    gear(:precession, 360, 5, (-180, 180)),
    gear(:pan, 360, 20, (-200, 200)),
    gear(:tilt, 360, 2, (-30, 30)),
  ],
}

// These have a step for each tenth of a degree, and all the same speed.
pub const tenth_motors = degree_motors.set_all(turn: 3600, speed: 10)
  .set(:precession, cable: (-270, 270))
  .set(:pan, cable: (-270, 270))

// These are the first five motors of shows/tour.show.
pub const tour_motors = Motors {
  gears: [
    gear(:latitude, 16_000, 16, (-90, 90)),
    gear(:daily, 24_000, 32, (-400, 400)),
    gear(:precession, 16_000, 8, (-200, 200)),
    gear(:pan, 12_800, 32, (-270, 270)),
    gear(:tilt, 12_800, 8, (-30, 30)),
  ],
}

// Changes one motor. What's left out stays as it was.
pub fn Motors.set(
  self,
  axis: Axis,
  turn: Int? = none,
  speed: Int? = none,
  cable: (Int, Int)? = none,
) -> Motors {
  var gears = copy @gears
  was = @gears[Int(axis)]
  gears[Int(axis)] =
    gear(axis, turn else was.turn, speed else was.speed, cable else (was.low, was.high))
  Motors { gears }
}

pub fn Motors.set_all(self, turn: Int? = none, speed: Int? = none) -> Motors {
  Motors {
    gears: @gears.map(was => Gear { ..was, turn: turn else was.turn, speed: speed else was.speed }),
  }
}

// Returns a show file that has these five lines, and then the rest from line 6 on.
pub fn Motors.then(self, rest: Str) -> Text { @gears.map(gear => gear.line()).join("") + rest }
