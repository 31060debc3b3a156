import ./helpers { degree_motors }

// Returns the first cue's picture.
fn painted(statements: Str) -> Canvas {
  show = Show.parse(degree_motors.replace("steps 360 ", "steps 3600 ") + statements)
  legs = plan.legs_of(show)
  Painter(show).paint(plan.projector_at(show, legs, legs[0].end()), legs[0], true)
}

// The sidereal time is 280.46 degrees.
const epoch_noon = "cue a date 2000-01-01 time 12:00 latitude 45\n"

test "the pole is to the north, a rising star to the left, and the noon sun to the south" {
  picture = painted(epoch_noon + "star - ra 0 dec 90\nstar - ra 5 dec 0 color red\nsun Sol")
  expect picture.color_at(512, 512 - 235)[0] == 255
  expect picture.color_at(512 - 448, 512 + 30)[0] == 255
  expect picture.color_at(516, 512 + 355)[0] == 255
  expect picture.color_at(512, 512 + 235)[0] < 20
}

test "nothing below the horizon is drawn" {
  hidden = "star Low ra 0 dec -90\nplanet Ash radius 2 period 9 phase 100.46"
  cue = epoch_noon.replace("45", "1")
  expect painted(cue + hidden) == painted(cue)
}

test "names that would overlap move aside" {
  var picture = Canvas(side, _ => [0, 0, 0]), labels = Labels {}
  for _ in 0..5 { labels.add(edit picture, center, 10.0, lettering, "Ember") }
  expect labels.taken.map(label => (label.left, label.top))
    == [(526, 505), (438, 505), (482, 526), (482, 480)]
}

test "a name doesn't cover a neighboring planet" {
  var picture = Canvas(side, _ => [0, 0, 0]), labels = Labels {}
  labels.keep_clear(Point { x: 560.0, y: 520.0 }, 10.0)
  labels.add(edit picture, center, 10.0, lettering, "Ember")
  expect labels.taken[1].left == 438
}
