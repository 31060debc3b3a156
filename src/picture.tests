import sim
import ./drawn { Drawn, Lamps, between }
import ./motors { degree_motors, tour_motors }
import ./plain_picture
import ./plan
import ./playback
import ./show { Color }

fn show_of(statements: Str) -> Show {
  Show.parse(degree_motors.set_all(turn: 3600).then(statements))
}

type Picture { bands: List<Band> }

fn Picture.color_at(self, x: Int, y: Int) -> [u8] {
  @bands[y / band_height].lines[y % band_height][scanline.first_pixel + 3 * x..][..3]
}

// Returns the first cue's picture.
fn painted(statements: Str) -> Picture {
  show = show_of(statements)
  legs = plan.legs_of(show)
  machine = playback.projector_at(show, legs, legs[0].end())
  painter = Painter(show)
  var scene = Scene {}, bands = List.filled(side / band_height, Band())
  painter.compose(edit scene, machine, legs[0], legs[0].end())
  for index in 0..bands.size {
    painter.paint_band(edit bands[index], index * band_height, scene, machine.compass())
  }

  Picture { bands }
}

// The sidereal time is 280.46 degrees.
fn epoch_noon(latitude: Int) -> Text { "cue a date 2000-01-01 time 12:00 latitude {latitude}\n" }

test "the pole is to the north, a rising star to the left, and the noon sun to the south" {
  picture = painted(epoch_noon(45) + "star - ra 0 dec 90\nstar - ra 5 dec 0 color red\nsun Sol")
  expect picture.color_at(512, 512 - 235)[0] == 255
  expect picture.color_at(512 - 448, 512 + 30)[0] == 255
  expect picture.color_at(516, 512 + 355)[0] == 255
  expect picture.color_at(512, 512 + 235)[0] < 20
}

test "nothing below the horizon is drawn" {
  hidden = "star Low ra 0 dec -90\nplanet Ash radius 2 period 9 phase 100.46"
  cue = epoch_noon(1)
  expect painted(cue + hidden) == painted(cue)
}

test "names that would overlap move aside" {
  var scene = Scene {}, labels = Labels {}
  for _ in 0..5 { labels.add(edit scene, center, 10.0, lettering, "Ember") }
  expect labels.taken.map(label => (label.left, label.top))
    == [(526, 505), (438, 505), (482, 526), (482, 480)]
}

test "a name doesn't cover a neighboring planet" {
  var scene = Scene {}, labels = Labels {}
  labels.keep_clear(Point { x: 560.0, y: 520.0 }, 10.0)
  labels.add(edit scene, center, 10.0, lettering, "Ember")
  expect labels.taken[1].left == 438
}

// Returns the box of each piece of writing in a picture of the first cue, or of the jump to it.
fn writing_in(show: Show, is_hold: Bool = true) -> List<(Text, Area)> {
  writing_at(show, if is_hold { plan.legs_of(show)[0].end() } else { 1 })
}

fn writing_at(show: Show, tick: Int) -> List<(Text, Area)> {
  legs = plan.legs_of(show)
  machine = playback.projector_at(show, legs, tick)
  var scene = Scene {}
  Painter(show).compose(edit scene, machine, legs[plan.leg_at(legs, tick)], tick)
  scene.others.filter_map(figure => {
    :text(text) = figure else return none
    width = text.text.size * text.scale * canvas.glyph_width
    (text.text, Area { left: text.left, top: text.top, width, height: text.bottom() - text.top })
  })
}

// The sun is on the northern horizon, with a planet on each side of it and one above.
test "a name is left out if its only room is over the N and off the top" {
  show = show_of("""
    sun Sol
    planet A radius 0.12 period 365.256363 phase 190
    planet B radius 0.12 period 365.256363 phase 10
    planet C radius 0.12 period 365.256363 phase 180 inclination 90 node 269
    cue a date 2027-06-22 time 00:00 latitude 67
    """)
  written = writing_in(show).map(((text, _)) => text)
  expect written.has("C") and not written.has("Sol")
}

test "a bright star's name is just right of it, though two faint neighbors come first" {
  stars = [
    "star Faint ra 100.3 dec 40.1 magnitude 6\nstar Dim ra 99.8 dec 39.9 magnitude 6\n",
    "star Bright ra 100 dec 40 magnitude -1\ncue a date 2027-01-08 latitude 52",
  ]

  alone = writing_in(Show.parse(tour_motors.then(stars[1])))[7]
  expect alone.0 == "Bright" and writing_in(Show.parse(tour_motors.then(stars.join("")))).has(alone)
}

// The date's letters are 14 pixels high.
test "a long cue name is written at the date's size, and a longer one is cut short" {
  (name, written, height) = each(
    ("midwinter-over-helsinki", "midwinter-over-helsinki", 21),
    ("midwinter-over-amsterdam", "midwinter-over-amsterdam", 14),
    ("midwinter-evening-over-amsterdam", "midwinter-evening-over-amsterdam", 14),
    ("midwinter-evening-over-amsterdam-036", "midwinter-evening-over-amsterdam-036", 14),
    ("midwinter-evening-over-amsterdam-0037", "midwinter-evening-over-amsterdam-...", 14),
  )
  (is_hold, prefix) = each((true, ""), (false, "to "))
  (text, area) = writing_in(show_of("cue {name} date 2027-01-08 latitude 52"), is_hold)[4]
  expect (text, area.left, area.top, area.height) == (prefix + written, 20, 20, height)
}

fn check_all_is_legible(writing: [(Text, Area)]) {
  for (_, area) in writing {
    expect 0 <= area.left <= side - area.width and 0 <= area.top <= side - area.height
    expect writing.count(((_, other)) => area.overlaps(other)) == 1
  }
}

// No date or latitude takes more characters than these.
test "a caption of any length is all in the picture, and clear of the compass letters" {
  set_time_limit(120s)
  (length, is_hold) = (each(1..=100), each(true, false))
  place_and_time = "date -999999-12-31 time 23:59:59 latitude -0.0000012345678901234567"
  writing = writing_in(show_of("cue {"W".repeat(length)} {place_and_time}"), is_hold)
  expect writing.size == if is_hold { 7 } else { 5 }
  check_all_is_legible(writing)
}

test "a frame in a run has its name, and that tick's date and clock" {
  show = show_of("""
    cue dusk date 2027-01-08 time 17:00 latitude 52
    run dawn date 2027-01-09 time 07:00:59 seconds 2
    run spring date 2027-04-09 time 02:00 spin off seconds 4
    revisit dawn
    """)
  (leg, tick, caption) = each(
    (1, 1, "dawn/2027-01-08 17:08"),
    (1, 50, "dawn/2027-01-09 00:00"),
    (1, 100, "dawn/2027-01-09 07:00"),
    (1, 101, "dawn/2027-01-09 07:00:59/latitude 52"),
    (2, 100, "spring/2027-02-23 04:30"),
    (3, 1, "to dawn"),
  )
  writing = writing_at(show, plan.legs_of(show)[leg].start + tick)
  expect writing[4..].map(((text, _)) => text).join("/") == caption
}

test "a run's caption is legible, with a name of any size" {
  name = "W".repeat(each(23, 24, 36, 37))
  show = show_of("cue a date -999999-12-31 latitude 0\nrun {name} time 00:01 seconds 0")
  writing = writing_at(show, plan.legs_of(show)[1].arrival())
  expect writing.size == 6
  check_all_is_legible(writing)
}

// At the pole the equator is the horizon, so these stars crowd the edges and the other writing.
test "every name is all in the picture, and clear of all other writing" (count: u8) {
  set_time_limit(120s)
  var text = "cue {"c".repeat(1 + Sim.below(40))} date 2027-01-08 latitude 90\n"
  for _ in 0..=count {
    text += "star {"s".repeat(1 + Sim.below(12))} ra {between(0, 360)} dec {between(1, 4)}\n"
  }

  writing = writing_in(show_of(text))
  expect writing.any(((words, _)) => words.starts_with("s"))
  check_all_is_legible(writing)
}

// The stars are all up, and crowd one patch of the sky. Many have the same magnitude, and 0 is -0.
test "a star's name is placed as if no fainter star had one, nor a later one as bright" (
  count: u8,
) {
  set_time_limit(120s)
  magnitudes = List.filled_by(1 + count % 80, _ => sim.one_of([6.0, 0.0, between(-2, 9)]))
  places = magnitudes.map(_ => "ra {between(95, 105)} dec {between(35, 45)}")
  chosen = Sim.below(magnitudes.size)
  [crowded, clear] = [true, false].map(names_all => {
    var text = "cue a date 2027-01-08 latitude 52\n"
    for index, magnitude in magnitudes {
      is_ahead =
        magnitude < magnitudes[chosen] or (magnitude == magnitudes[chosen] and index <= chosen)
      written = if magnitude == 0.0 and index % 2 == 1 { "-0" } else { "{magnitude}" }
      text += "star {if names_all or is_ahead { "s{index}" } else { "-" }} {places[index]} magnitude {written}\n"
    }

    writing_in(show_of(text))
  }) else panic("there are two")

  expect clear.size > 7 and clear.all(writing => crowded.has(writing))
}

fn check_against_plain(show: Show, ticks: [Int]) {
  legs = plan.legs_of(show)
  (painter, plain) = (Painter(show), plain_picture.Painter(show))
  var easel = Easel()
  for tick in ticks {
    (machine, leg) = (playback.projector_at(show, legs, tick), legs[plan.leg_at(legs, tick)])
    painter.paint(edit easel, machine, leg, tick)
    expect easel.png() == plain.paint(machine, leg, tick).png()
  }
}

const tour: Str = embed "../shows/tour.show"

test "the example's pictures are the plain painter's, in a jump, at a cue and at park" {
  set_time_limit(120s)
  check_against_plain(Show.parse(tour), [100, 2737, 6995])
}

test "a picture is the plain painter's, with light off its edges and its caption cut short" {
  set_time_limit(120s)
  name = "Wide_".repeat(13)
  show = show_of("""
    sun Sol
    star {name} ra 0 dec 3 magnitude -30
    scatter 300
    cue {name} date 2027-03-23 time {each("06:10", "17:50")} latitude 0
    """)
  check_against_plain(show, [plan.legs_of(show)[0].end()])
}

// The stars crowd one patch of the sky as well as all of it, so that spots and names overlap.
fn drawn_stars() -> Text {
  var text = "scatter {sim.one_of([500, 63, 64, 0])} seed {Sim.below(1000)}\n"
  (right_ascension, declination) = (between(10, 350), between(-80, 80))
  for index in 0..Sim.below(40) {
    name = sim.one_of(["-", "S{index}", "Long_name-{index}".repeat(1 + Sim.below(8))])
    text += if index % 2 == 0 {
      "star {name} ra {between(0, 360)} dec {between(-90, 90)}"
    } else {
      "star {name} ra {right_ascension + between(-5, 5)} dec {declination + between(-5, 5)}"
    }

    text += " magnitude {between(-4, 8)} color {sim.one_of(Color.all).name}\n"
  }

  text
}

// The second picture is painted on the easel that the first one left.
test "a drawn show's pictures are the plain painter's, at any tick and then at a cue" (
  lamps: Lamps,
) {
  set_time_limit(120s)
  show = Drawn(lamps, slowest: 1000).show(drawn_stars())
  legs = plan.legs_of(show)
  check_against_plain(show, [
    1 + Sim.below(plan.total_ticks(legs)),
    legs[Sim.below(show.cues.size)].end(),
  ])
}

test "a frame within a run is the plain painter's" (lamps: Lamps) {
  set_time_limit(120s)
  show = Drawn.with_runs(lamps).show("scatter 50")
  run = plan.legs_of(show)[1]
  check_against_plain(show, [run.start + 1 + Sim.below(run.way.ticks())])
}

test "a frame of a timed jump is captioned as any jump's, even if nothing moves" {
  set_time_limit(120s)
  show =
    show_of("sun Sol\ncue noon date 2027-06-21 time 12:00 latitude 52 jump 9\nrevisit noon jump 2")
  legs = plan.legs_of(show)
  check_against_plain(show, [legs[0].arrival() / 2, legs[1].arrival()])
}
