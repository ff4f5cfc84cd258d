import ./cue_sheet
import ./plan as plans

pub const red = Color { red: 255, green: 0, blue: 0 }
pub const teal = Color { red: 0, green: 0x80, blue: 0x81 }
const off = Color { red: 0, green: 0, blue: 0 }

// What each cue in the sheet gives an arch of three bulbs, and a cake of one. Every cue finds the
// arch showing `kept`, and the cake not set.
pub fn wanted_by(sheet: Str, kept: Lights = none) -> List<List<Lights>> {
  plan = plans.parse("fixture arch 00000001 rgb 3 pixels\nfixture cake 00000002 rgb 1 solid")
  var fixtures = plan.fixtures.map(one => Fixture { hardware: one.hardware, mode: one.mode })
  fixtures[0].lights = kept
  var all = List<List<Lights>>()
  for step in cue_sheet.parse("color red #ff0000\n{sheet}", plan) {
    if step is :cue(cue) { all.push(cue.wanted(plan, fixtures).lights) }
  }

  all
}

pub fn complaint(sheet: Str) -> Text {
  _ = wanted_by(sheet) catch mistake { return "{mistake.line else 0}: {mistake.message}" }
  "accepted"
}

test "a cue gives colors only to the fixtures that it names" {
  expect wanted_by("cue a\nset cake Red\ncue b\ncue c\nset all #008081")
    == [[none, [red]], [none, none], [[teal, teal, teal], [teal]]]
}

test "a pattern repeats along the bulbs" {
  expect wanted_by("cue a\nset arch red off") == [[[red, off, red], none]]
}

test "the last line for a fixture wins, and only that one has to suit it" {
  expect wanted_by("cue a\nset all red off\nset cake off") == [[[red, off, red], [off]]]
  expect complaint("cue a\nset cake off\nset all red off")
    == "4: cake has 1 bulb, so it can't show 2 colors"
}

test "of several patterns that are too long, the lowest is named" {
  expect complaint("cue a\nset arch red off red off\nset cake red off")
    == "4: cake has 1 bulb, so it can't show 2 colors"
  expect complaint("cue a\nset cake red off\nset arch red off red off")
    == "4: arch has 3 bulbs, so it can't show 4 colors"
}

pub const half_red = Color { red: 128, green: 0, blue: 0 }
const half_teal = Color { red: 0, green: 0x40, blue: 0x41 }

test "dim takes the colors from the lines above it, or else the kept ones" {
  kept: Lights = [teal, red, off]
  expect wanted_by("cue a\ndim arch 50%", kept) == [[[half_teal, half_red, off], none]]
  expect wanted_by("cue a\nset all red\ndim arch 50%", kept)
    == [[[half_red, half_red, half_red], [red]]]
}

test "a set below a dim gives its colors in full" {
  expect wanted_by("cue a\nset all #008081\ndim all 50%\nset cake red")
    == [[[half_teal, half_teal, half_teal], [red]]]
}

test "dim leaves a fixture that hasn't been set alone" {
  expect wanted_by("cue a\ndim all {each(0, 40, 100)}%") == [[none, none]]
}

test "a pattern that's too long is refused at its own line, even if it's dimmed" {
  expect complaint("cue a\nset cake red off\ndim cake 0%")
    == "3: cake has 1 bulb, so it can't show 2 colors"
}
