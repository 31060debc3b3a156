// Reads a statement as if a planet had only a radius and a number of moons.
fn outcome(text: Str) -> Text {
  {
    var statement = Statement.parse(7, text) else return "blank"
    radius = statement.number("radius", 0.5, 9.0)
    moons = statement.whole("moons", 0, 3, default: 0)
    statement.finish()
    "{statement.name()} {radius} {moons}"
  } catch mistake {
    "{mistake}"
  }
}

test "settings come in any order, and may have defaults" {
  expect outcome("planet Ember radius 1.5") == "Ember 1.5 0"
  expect outcome("  planet\tOld_Blue-2  moons 3 radius 9 # far out") == "Old_Blue-2 9 3"
  expect outcome(each("", "  ", "# planet")) == "blank"
}

test "each mistake is explained" {
  expect outcome("plant a").starts_with("line 7: expected one of rate, home, motor,")
  expect outcome("planet") == "line 7: expected more after planet"
  expect outcome("planet a") == "line 7: radius is missing"
  expect outcome("planet a radius") == `line 7: "radius" has no value`
  expect outcome("planet a radius 1 radius 2") == `line 7: "radius" is given twice`
  expect outcome("planet a radius 1 mons 2") == `line 7: planet has no setting called "mons"`
  expect outcome("planet a radius nan")
    == `line 7: radius must be a number from 0.5 to 9, not "nan"`
  expect outcome("planet a radius 1 moons 4")
    == `line 7: moons must be a whole number from 0 to 3, not "4"`
  expect outcome("planet ../a radius 1")
    == `line 7: the name "../a" may only have A to Z, a to z, digits, - and _`
}
