// Draws the dome as it looks to someone lying under it.
//
// Everything is placed from the simulated projector's motors, and never from a cue's date.
import masks
import parallel
import cpu/simd512
import ./canvas { Band, Estimate, Glow, Lettering, Point, Rgb, Spot, band_height }
import ./dome { Batch, batch_size, center, place }
import ./plan { Leg }
import ./png { Encoder }
import ./projector { Compass, Projector }
import ./scanline { Baseline }
import ./show { Show, Star }
import ./sky

const side = scanline.width
const lettering: Rgb = [150, 165, 195]
const star_lettering: Rgb = [85, 100, 130]

// What's the same in all of a show's pictures.
pub type Painter {
  show: read Show,
  upper_half: List<Baseline>,  // The empty dome's rows. The lower half is their mirror image.
  star_batches: List<Batch>,
  named_stars: List<Size>,  // Their indexes, in the order in which their names get room.
  star_glows: List<Glow>,
}

pub fn Painter.new(show: Show) -> Painter {
  Painter {
    show,
    upper_half: parallel.filled_by(side / 2, empty_row),
    star_batches: show.stars.chunks(batch_size).map(stars => {
      Batch(stars.map(star => show.home.star_direction(star.right_ascension, star.declination)))
    }),
    named_stars: brightest_first(show.stars),
    star_glows: show.stars.map(star => glow_of(star_spot(star, center))),
  }
}

// Returns the indexes of the stars that have names. Those of equal magnitude keep the file's order.
fn brightest_first(stars: [Star]) -> List<Size> {
  var named = List<Size>()
  for index, star in stars {
    if star.name is not none { named.push(index) }
  }

  named.sort_with((first, second) => stars[first].magnitude < stars[second].magnitude)
  named
}

fn Painter.baseline(self, y: Int) -> read Baseline { @upper_half[min(y, side - 1 - y)] }

fn empty_row(y: Int) -> Baseline {
  var pixels = [u8(0); 3 * side]
  for x in 0..side / 2 {
    color = empty_dome(canvas.middle(x, y))
    pixels.chunk(x, 3).copy_from(color)
    pixels.chunk(side - 1 - x, 3).copy_from(color)
  }

  Baseline(pixels)
}

// The dome glows a little toward the horizon, and has a faint ring at every 30 degrees of altitude.
fn empty_dome(point: Point) -> Rgb {
  distance = point.distance_to(center)
  ring = (3.0 * distance / dome.radius).round()
  on_ring = max(1.0 - (distance - ring * dome.radius / 3.0).abs(), 0.0)
  line = on_ring * (if ring == 3.0 { 70.0 } else if ring < 3.0 { 10.0 } else { 0.0 })
  glow = if distance < dome.radius { 6.0 + 14.0 * (distance / dome.radius).powi(6) } else { 0.0 }
  [level(0.6 * glow + line), level(glow + 1.2 * line), level(2.4 * glow + 1.6 * line)]
}

fn level(light: F64) -> u8 { u8(light.to_int_clamped(0, 255)) }

fn star_spot(star: Star, point: Point) -> Spot {
  brightness = (6.5 - star.magnitude).clamp(0.3, 9.0)
  radius = 1.5 + 0.07 * brightness * brightness + 0.2 * brightness
  Spot { center: point, radius, color: star.color.rgb, strength: 0.25 + 0.45 * brightness }
}

// Returns none for a star that's below the horizon.
fn Painter.exact_star(self, compass: Compass, index: Size) -> Spot? {
  direction = @star_batches[index / batch_size].direction(index % batch_size)
  point = try place(compass, direction)
  star_spot(@show.stars[index], point)
}

fn glow_of(spot: Spot) -> Glow { Glow(spot.radius, spot.color, spot.strength) }

// Everything that's in a picture. Each band lists the marks that reach it, in the order to draw
// them.
type Scene {
  star_count: Size = 0,
  others: List<Figure> = [],
  bands: List<List<Mark>> = List.filled(side / band_height, []),
}

type Figure = spot(Spot) | text(Lettering)

// The index is a star's, or after those, another figure's.
data Mark { index: u32, center: Estimate }

fn Scene.clear(edit self, star_count: Size) {
  @star_count = star_count
  @others.clear()
  for edit marks in @bands { marks.clear() }
}

inline fn Scene.mark(edit self, mark: Mark, rows: (Int, Int)) {
  for band in max(rows.0, 0) / band_height..=min(rows.1, side - 1) / band_height {
    @bands[band].push(mark)
  }
}

fn Scene.add(edit self, take figure: Figure) {
  index = u32(@star_count + @others.size)
  match figure {
    :spot(spot) => {
      estimate = Estimate.of(spot.center)
      @mark(Mark { index, center: estimate }, glow_of(spot).extent(estimate.y))
    }
    :text(text) =>
      @mark(Mark { index, center: Estimate { x: 0, y: 0 } }, (text.top, text.bottom() - 1))
  }

  @others.push(figure)
}

// The memory that a picture is made in, which is kept for the next one.
pub type Easel { scene: Scene = Scene {}, band: Band = Band(), encoder: Encoder = Encoder() }

pub fn Easel.new() -> Easel { Easel {} }

pub fn Easel.png(self) -> [u8] { @encoder.contents() }

pub fn Painter.paint(self, edit easel: Easel, machine: Projector, leg: Leg, tick: Int) {
  compass = machine.compass()
  @compose(edit easel.scene, machine, leg, tick)
  easel.encoder.begin(side)
  for top in 0..side by band_height {
    @paint_band(edit easel.band, top, easel.scene, compass)
    for row in 0..band_height {
      easel.encoder.add_line(edit easel.band.lines[row], @baseline(top + row))
    }
  }

  easel.encoder.finish()
}

simd fn Painter.paint_band(self, edit band: Band, top: Size, scene: Scene, compass: Compass) {
  simd512.enable()
  band.top = top
  for row in 0..band_height { band.lines[row] = @baseline(top + row).line }
  marks = scene.bands[top / band_height]
  for position, mark in marks {
    if marks.get(position + 6) is some(later) { @star_glows.prefetch(later.index) }
    if mark.index < @star_glows.size {
      band.add_spot(mark.center, @star_glows[mark.index], () => {
        @exact_star(compass, mark.index) else panic("the star is above the horizon")
      })

      continue
    }

    match scene.others[mark.index - @star_glows.size] {
      :spot(spot) => band.add_spot(mark.center, glow_of(spot), () => spot)
      :text(text) => band.add_text(text)
    }
  }
}

fn Painter.compose(self, edit scene: Scene, machine: Projector, leg: Leg, tick: Int) {
  scene.clear(@show.stars.size)
  var labels = Labels {}, lit = List<(Spot, Str)>()
  for (name, x, y) in [("N", 505, 10), ("E", 12, 502), ("S", 505, 993), ("W", 997, 502)] {
    labels.write(edit scene, x, y, 3, lettering, name)
  }

  add_caption(edit scene, edit labels, leg, tick)
  compass = machine.compass()
  for index, planet in @show.planets {
    if not machine.lamps[index].is_open { continue }
    point = place(compass, machine.beam(index)) else panic("an open lamp is above the horizon")
    radius = if planet.orbit == sky.sun { 24.0 } else { 10.0 }
    disk = Spot { center: point, radius, color: planet.color.rgb, strength: 3.5 }
    scene.add(:spot(disk))
    scene.add(:spot(Spot { ..disk, radius: 3.0 * radius, strength: 0.35 }))
    labels.keep_clear(point, radius)
    lit.push((disk, planet.name))
  }

  for (disk, name) in lit {
    labels.add(edit scene, disk.center, disk.radius, disk.color, name)
  }

  @add_stars(edit scene, compass)
  for index in @named_stars {
    spot = @exact_star(compass, index) else continue
    name = @show.stars[index].name else panic("the star has a name")
    labels.add(edit scene, spot.center, spot.radius, star_lettering, name)
  }
}

simd fn Painter.add_stars(self, edit scene: Scene, compass: Compass) {
  for number, batch in @star_batches {
    placed = batch.place(compass)
    var visible = placed.visible
    while visible != 0 {
      lane = masks.first_set_bit(visible)
      (index, estimate) = (number * batch_size + lane, placed.estimate(lane))
      scene.mark(
        Mark { index: u32(index), center: estimate },
        @star_glows[index].extent(estimate.y),
      )
      visible = masks.clear_first_set_bit(visible)
    }
  }
}

// The tick is left to the file's name, so that a revisited cue's picture is the same to the byte.
fn add_caption(edit scene: Scene, edit labels: Labels, leg: Leg, tick: Int) {
  // With "to " before it, a name has room for 23 large letters left of the N, or 36 small ones.
  name = leg.name()
  scale = if name.size <= 23 { 3 } else { 2 }
  shown = if name.size <= 36 { "{name}" } else { "{name.first_bytes(33)}..." }
  is_jump = leg.way is :jump(_) and not leg.is_hold(tick)
  labels.write(edit scene, 20, 20, scale, lettering, "{if is_jump { "to " } else { "" }}{shown}")
  cue = leg.cue else return
  if leg.is_hold(tick) {
    labels.write(edit scene, 20, 54, 2, lettering, "{cue.when}")
    labels.write(edit scene, 20, 78, 2, lettering, "latitude {cue.latitude}")
  } else if not is_jump {
    (when, _) = cue.after_tick(tick - leg.start)
    labels.write(edit scene, 20, 54, 2, lettering, "{when.to_minute()}")
  }
}

const label_scale = 2
const line_gap = 4
const label_height = label_scale * canvas.glyph_height + line_gap

data Area { left: Int, top: Int, width: Int, height: Int = label_height }

fn Area.around(point: Point, radius: F64) -> Area {
  (x, y) = (point.x.to_int_clamped(0, side), point.y.to_int_clamped(0, side))
  reach = radius.to_int_clamped(0, side)
  Area { left: x - reach, top: y - reach, width: 2 * reach, height: 2 * reach }
}

fn Area.overlaps(self, other: Area) -> Bool {
  shares_columns = @left < other.left + other.width and other.left < @left + @width
  shares_columns and @top < other.top + other.height and other.top < @top + @height
}

type Labels { taken: List<Area> = [] }

fn Labels.keep_clear(edit self, point: Point, radius: F64) {
  @taken.push(Area.around(point, radius))
}

// All writing goes through here, so that later names keep clear of it.
fn Labels.write(
  edit self,
  edit scene: Scene,
  left: Size,
  top: Int,
  scale: Int,
  color: Rgb,
  text: Str,
) {
  scene.add(:text(Lettering { left, top, scale, color, text }))
  width = text.size * scale * canvas.glyph_width
  @taken.push(Area { left, top, width, height: scale * canvas.glyph_height + line_gap })
}

// Writes a name beside a spot, clear of the planets and other writing, or else leaves it out.
fn Labels.add(edit self, edit scene: Scene, point: Point, radius: F64, color: Rgb, name: Str) {
  spot = Area.around(point, radius + 4.0)
  width = name.size * label_scale * canvas.glyph_width
  beside = spot.top + spot.height / 2 - label_scale * canvas.glyph_height / 2
  centered = spot.left + (spot.width - width) / 2
  choices = [
    Area { left: spot.left + spot.width, top: beside, width },
    Area { left: spot.left - width, top: beside, width },
    Area { left: centered, top: spot.top + spot.height, width },
    Area { left: centered, top: spot.top - label_height, width },
  ]

  label = choices.first_where(choice => {
    0 <= choice.left <= side - width
      and 0 <= choice.top <= side - choice.height
      and not @taken.any(other => choice.overlaps(other))
  }) else return

  @write(edit scene, label.left, label.top, label_scale, color, name)
}
