import ./plan as plans

const red = Color { red: 255, green: 0, blue: 0 }
const teal = Color { red: 0, green: 0x80, blue: 0x81 }
const off = Color { red: 0, green: 0, blue: 0 }

// What each cue in the sheet gives an arch of three bulbs, and a cake of one. Every cue finds the
// arch showing `kept`, and the cake not set.
fn wanted_by(sheet: Str, kept: Lights = none) -> List<List<Lights>> {
  plan = plans.parse("fixture arch 00000001 rgb 3 pixels\nfixture cake 00000002 rgb 1 solid")
  var fixtures = plan.fixtures.map(one => Fixture { hardware: one.hardware, mode: one.mode })
  fixtures[0].lights = kept
  var all = List<List<Lights>>()
  for step in parse("color red #ff0000\n{sheet}", plan) {
    if step is :cue(cue) { all.push(cue.wanted(plan, fixtures)) }
  }

  all
}

fn complaint(sheet: Str) -> Text {
  _ = wanted_by(sheet) catch mistake { return "{mistake.line else 0}: {mistake.message}" }
  "accepted"
}

test "a cue gives colors only to the fixtures that it names" {
  expect wanted_by("cue a\nset cake Red\ncue b\ncue c\nset all #008081")
    == [[none, [red]], [none, none], [[teal, teal, teal], [teal]]]
}

test "a color is found whatever its case, and however its accent was typed" {
  spellings = ["carmín", "CARMÍN", "carmi\u{301}n"]
  expect wanted_by("color {each(spellings)} #ff0000\ncue a\nset cake {each(spellings)}")
    == [[none, [red]]]
}

test "a pattern repeats along the bulbs" {
  expect wanted_by("cue a\nset arch red off") == [[[red, off, red], none]]
}

test "the last line for a fixture wins, and only that one has to suit it" {
  expect wanted_by("cue a\nset all red off\nset cake off") == [[[red, off, red], [off]]]
  expect complaint("cue a\nset cake off\nset all red off")
    == "4: cake has 1 bulb, so it can't show 2 colors"
}

test "of several patterns that are too long, the lowest is named" {
  expect complaint("cue a\nset arch red off red off\nset cake red off")
    == "4: cake has 1 bulb, so it can't show 2 colors"
  expect complaint("cue a\nset cake red off\nset arch red off red off")
    == "4: arch has 3 bulbs, so it can't show 4 colors"
}

test "a set line has to be in a cue" {
  advice = "this 'set' isn't in a cue: a 'cue' line begins one, and a 'mode' line ends it"
  expect complaint(each("set all red", "set")) == "2: {advice}"
  expect complaint("cue a\nmode arch solid\nset all red") == "4: {advice}"
}

test "a wrong line is refused" {
  expect complaint("fade") == "2: expected 'color', 'cue', 'set', 'dim' or 'mode', but found 'fade'"
  expect complaint("cue") == "2: expected 'cue NAME'"
  expect complaint("mode arch") == "2: expected 'mode TARGET MODE'"
  expect complaint("cue a\nset arch") == "3: expected 'set TARGET COLOR...'"
  expect complaint("cue a\nset door red") == "3: there's no fixture or group called 'door'"
}

test "a wrong color is refused" {
  expect complaint("color pink") == "2: expected 'color NAME #RRGGBB'"
  expect complaint("color RED #ee0000") == "2: there's already a color called 'RED'"
  expect complaint("color #000000 red") == "2: a color's name can't begin with #"
  expect complaint("cue a\nset all pink") == "3: there's no color called 'pink' above this line"

  word = each("#", "#f00", "#ff000000", "#gg0000")
  expect complaint("color pink {word}") == "2: '{word}' isn't a color: expected # and 6 hex digits"
}

test "a sheet that's pasted with no-break spaces means what it looks like" {
  sheet = "cue a\n \n  set arch red #008081 "
  expect wanted_by(sheet.replace(" ", "\u{a0}")) == [[[red, teal, red], none]]
}

const half_red = Color { red: 128, green: 0, blue: 0 }
const half_teal = Color { red: 0, green: 0x40, blue: 0x41 }

test "dim takes the colors from the lines above it, or else the kept ones" {
  kept: Lights = [teal, red, off]
  expect wanted_by("cue a\ndim arch 50%", kept) == [[[half_teal, half_red, off], none]]
  expect wanted_by("cue a\nset all red\ndim arch 50%", kept)
    == [[[half_red, half_red, half_red], [red]]]
}

test "a set below a dim gives its colors in full" {
  expect wanted_by("cue a\nset all #008081\ndim all 50%\nset cake red")
    == [[[half_teal, half_teal, half_teal], [red]]]
}

test "dim leaves a fixture that hasn't been set alone" {
  expect wanted_by("cue a\ndim all {each(0, 40, 100)}%") == [[none, none]]
}

test "a pattern that's too long is refused at its own line, even if it's dimmed" {
  expect complaint("cue a\nset cake red off\ndim cake 0%")
    == "3: cake has 1 bulb, so it can't show 2 colors"
}

test "a wrong dim line is refused" {
  advice = "this 'dim' isn't in a cue: a 'cue' line begins one, and a 'mode' line ends it"
  expect complaint(each("dim all 40%", "dim")) == "2: {advice}"
  expect complaint("cue a\nmode arch solid\ndim all 40%") == "4: {advice}"
  expect complaint("cue a\ndim door 40%") == "3: there's no fixture or group called 'door'"

  words = each("", "arch", "40%", "arch 40 %", "arch 40% 40%", "arch cake 40%")
  expect complaint("cue a\ndim {words}") == "3: expected 'dim TARGET PERCENT%'"
}

test "a percentage is a whole number from 0 to 100, and then %" {
  expect wanted_by("cue a\nset cake red\ndim cake {"0".repeat(30)}50%") == [[none, [half_red]]]

  word = each(
    "40",
    "%",
    "%40",
    "40%%",
    "101%",
    "-0%",
    "+40%",
    "40.0%",
    "1_0%",
    "1e1%",
    "٤٠%",
    "18446744073709551656%",
  )
  expect complaint("cue a\ndim arch {word}")
    == "3: '{word}' isn't a percentage: expected a whole one from 0% to 100%"
}
