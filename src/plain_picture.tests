// The plain way to paint the dome, a star at a time. The fast one has to match it.
import math { pi }
import ./plain_canvas as canvas { Canvas, Point, Rgb }
import ./fixed { Direction }
import ./plan { Leg }
import ./projector { Compass, Projector }
import ./show { Planet, Show }
import ./sky

const side = 1024
const center = Point { x: 512.0, y: 512.0 }
const dome_radius = 470.0
const lettering: Rgb = [150, 165, 195]
const star_lettering: Rgb = [85, 100, 130]

// What's the same in all of a show's pictures.
pub type Painter { show: read Show, backdrop: Canvas, star_directions: List<Direction> }

pub fn Painter.new(show: Show) -> Painter {
  backdrop = Canvas(side, empty_dome)
  star_directions =
    show.stars.map(star => show.home.star_direction(star.right_ascension, star.declination))
  Painter { show, backdrop, star_directions }
}

// The dome glows a little toward the horizon, and has a faint ring at every 30 degrees of altitude.
fn empty_dome(point: Point) -> Rgb {
  distance = point.distance_to(center)
  ring = (3.0 * distance / dome_radius).round()
  on_ring = max(1.0 - (distance - ring * dome_radius / 3.0).abs(), 0.0)
  line = on_ring * (if ring == 3.0 { 70.0 } else if ring < 3.0 { 10.0 } else { 0.0 })
  glow = if distance < dome_radius { 6.0 + 14.0 * (distance / dome_radius).powi(6) } else { 0.0 }
  [level(0.6 * glow + line), level(glow + 1.2 * line), level(2.4 * glow + 1.6 * line)]
}

fn level(light: F64) -> u8 { u8(light.to_int_clamped(0, 255)) }

// Returns none for what's below the horizon, where a cup around the star ball blocks its light.
fn place(compass: Compass, direction: Direction) -> Point? {
  up = F64(direction.dot(compass.zenith))
  if up <= 0.0 { return none }
  north = F64(direction.dot(compass.north))
  east = F64(direction.dot(compass.east))
  distance = dome_radius * north.hypot(east).atan2(up) / (pi / 2.0)
  azimuth = east.atan2(north)
  Point { x: center.x - distance * azimuth.sin(), y: center.y - distance * azimuth.cos() }
}

pub fn Painter.paint(self, machine: Projector, leg: Leg, tick: Int) -> Canvas {
  var picture = copy @backdrop, labels = Labels {}
  for (name, x, y) in [("N", 505, 10), ("E", 12, 502), ("S", 505, 993), ("W", 997, 502)] {
    labels.write(edit picture, x, y, 3, lettering, name)
  }

  add_caption(edit picture, edit labels, leg, tick)
  var lit = List<(Point, F64, Planet)>()
  compass = machine.compass()
  for index, planet in @show.planets {
    if not machine.lamps[index].is_open { continue }
    point = place(compass, machine.beam(index)) else panic("an open lamp is above the horizon")
    radius = if planet.orbit == sky.sun { 24.0 } else { 10.0 }
    picture.add_spot(point, radius, planet.color.rgb, 3.5)
    picture.add_spot(point, 3.0 * radius, planet.color.rgb, 0.35)
    labels.keep_clear(point, radius)
    lit.push((point, radius, planet))
  }

  for (point, radius, planet) in lit {
    labels.add(edit picture, point, radius, planet.color.rgb, planet.name)
  }

  var names = List<(F64, Point, F64, Str)>()
  for index, star in @show.stars {
    point = place(compass, @star_directions[index]) else continue
    brightness = (6.5 - star.magnitude).clamp(0.3, 9.0)
    radius = 1.5 + 0.07 * brightness * brightness + 0.2 * brightness
    picture.add_spot(point, radius, star.color.rgb, 0.25 + 0.45 * brightness)
    if star.name is some(name) { names.push((star.magnitude, point, radius, name)) }
  }

  // The brightest star that's left is named next, or the first of those.
  while not names.is_empty() {
    next = names.find_where(star => names.all(other => star.0 <= other.0)) else panic("there's one")
    (_, point, radius, name) = names.remove(next)
    labels.add(edit picture, point, radius, star_lettering, name)
  }

  picture
}

// The tick is left to the file's name, so that a revisited cue's picture is the same to the byte.
fn add_caption(edit picture: Canvas, edit labels: Labels, leg: Leg, tick: Int) {
  is_hold = tick > leg.arrival()
  title = "{if is_hold or leg.cue?.approach is some(:run(_)) { "" } else { "to " }}{leg.name()}"
  match leg.name().size {
    0..=23 => labels.write(edit picture, 20, 20, 3, lettering, title)
    24..=36 => labels.write(edit picture, 20, 20, 2, lettering, title)
    else => {
      kept = title.size - leg.name().size + 33
      labels.write(edit picture, 20, 20, 2, lettering, "{title[..kept]}...")
    }
  }

  if is_hold and leg.cue is some(cue) {
    labels.write(edit picture, 20, 54, 2, lettering, "{cue.when}")
    labels.write(edit picture, 20, 78, 2, lettering, "latitude {cue.latitude}")
  }

  if not is_hold and leg.cue is some(cue) and cue.approach is :run(run) {
    when = run.since.toward(cue.when, run.spin, tick - leg.start, run.ticks)
    labels.write(edit picture, 20, 54, 2, lettering, "{when.to_minute()}")
  }
}

const label_scale = 2
const line_gap = 4
const label_height = label_scale * canvas.glyph_height + line_gap

data Area { left: Int, top: Int, width: Int, height: Int = label_height }

fn Area.around(point: Point, radius: F64) -> Area {
  (x, y) = (point.x.to_int_clamped(0, side), point.y.to_int_clamped(0, side))
  reach = radius.to_int_clamped(0, side)
  Area { left: x - reach, top: y - reach, width: 2 * reach, height: 2 * reach }
}

fn Area.overlaps(self, other: Area) -> Bool {
  shares_columns = @left < other.left + other.width and other.left < @left + @width
  shares_columns and @top < other.top + other.height and other.top < @top + @height
}

type Labels { taken: List<Area> = [] }

fn Labels.keep_clear(edit self, point: Point, radius: F64) {
  @taken.push(Area.around(point, radius))
}

// All writing goes through here, so that later names keep clear of it.
fn Labels.write(
  edit self,
  edit picture: Canvas,
  left: Int,
  top: Int,
  scale: Int,
  color: Rgb,
  text: Str,
) {
  picture.add_text(left, top, scale, color, text)
  width = text.size * scale * canvas.glyph_width
  @taken.push(Area { left, top, width, height: scale * canvas.glyph_height + line_gap })
}

// Writes a name beside a spot, clear of the planets and other writing, or else leaves it out.
fn Labels.add(edit self, edit picture: Canvas, point: Point, radius: F64, color: Rgb, name: Str) {
  spot = Area.around(point, radius + 4.0)
  width = name.size * label_scale * canvas.glyph_width
  beside = spot.top + spot.height / 2 - label_scale * canvas.glyph_height / 2
  centered = spot.left + (spot.width - width) / 2
  choices = [
    Area { left: spot.left + spot.width, top: beside, width },
    Area { left: spot.left - width, top: beside, width },
    Area { left: centered, top: spot.top + spot.height, width },
    Area { left: centered, top: spot.top - label_height, width },
  ]

  label = choices.first_where(choice => {
    0 <= choice.left <= side - width
      and 0 <= choice.top <= side - choice.height
      and not @taken.any(other => choice.overlaps(other))
  }) else return

  @write(edit picture, label.left, label.top, label_scale, color, name)
}
