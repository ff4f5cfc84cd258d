import ./plan as plans

const red = Color { red: 255, green: 0, blue: 0 }
const teal = Color { red: 0, green: 0x80, blue: 0x81 }
const off = Color { red: 0, green: 0, blue: 0 }

// What each cue in the sheet gives an arch of three bulbs, and a cake of one.
fn wanted_by(sheet: Str) -> List<List<Lights>> {
  plan = plans.parse("fixture arch 00000001 rgb 3 pixels\nfixture cake 00000002 rgb 1 solid")
  var all = List<List<Lights>>()
  for step in parse("color red #ff0000\n{sheet}", plan) {
    if step is :cue(cue) { all.push(cue.wanted(plan)) }
  }

  all
}

fn complaint(sheet: Str) -> Text {
  _ = wanted_by(sheet) catch mistake { return "{mistake.line else 0}: {mistake.message}" }
  "accepted"
}

test "a cue gives colors only to the fixtures that it names" {
  expect wanted_by("cue a\nset cake Red\ncue b\ncue c\nset all #008081")
    == [[none, [red]], [none, none], [[teal, teal, teal], [teal]]]
}

test "a color is found whatever its case, and however its accent was typed" {
  spellings = ["carmín", "CARMÍN", "carmi\u{301}n"]
  expect wanted_by("color {each(spellings)} #ff0000\ncue a\nset cake {each(spellings)}")
    == [[none, [red]]]
}

test "a pattern repeats along the bulbs" {
  expect wanted_by("cue a\nset arch red off") == [[[red, off, red], none]]
}

test "the last line for a fixture wins, and only that one has to suit it" {
  expect wanted_by("cue a\nset all red off\nset cake off") == [[[red, off, red], [off]]]
  expect complaint("cue a\nset cake off\nset all red off")
    == "4: cake has 1 bulb, so it can't show 2 colors"
}

test "a set line has to be in a cue" {
  advice = "this 'set' isn't in a cue: a 'cue' line begins one, and a 'mode' line ends it"
  expect complaint("set all red") == "2: {advice}"
  expect complaint("cue a\nmode arch solid\nset all red") == "4: {advice}"
}

test "a wrong line is refused" {
  expect complaint("fade") == "2: expected 'color', 'cue', 'set' or 'mode', but found 'fade'"
  expect complaint("cue") == "2: expected 'cue NAME'"
  expect complaint("mode arch") == "2: expected 'mode TARGET MODE'"
  expect complaint("cue a\nset arch") == "3: expected 'set TARGET COLOR...'"
  expect complaint("cue a\nset door red") == "3: there's no fixture or group called 'door'"
}

test "a wrong color is refused" {
  expect complaint("color pink") == "2: expected 'color NAME #RRGGBB'"
  expect complaint("color RED #ee0000") == "2: there's already a color called 'RED'"
  expect complaint("color #000000 red") == "2: a color's name can't begin with #"
  expect complaint("cue a\nset all pink") == "3: there's no color called 'pink' above this line"

  word = each("#", "#f00", "#ff000000", "#gg0000")
  expect complaint("color pink {word}") == "2: '{word}' isn't a color: expected # and 6 hex digits"
}

test "a sheet that's pasted with no-break spaces means what it looks like" {
  sheet = "cue a\n \n  set arch red #008081 "
  expect wanted_by(sheet.replace(" ", "\u{a0}")) == [[[red, teal, red], none]]
}
