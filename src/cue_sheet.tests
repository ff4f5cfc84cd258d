import ./cues { complaint, half_red, red, teal, wanted_by }

test "a color is found whatever its case, and however its accent was typed" {
  spellings = ["carmín", "CARMÍN", "carmi\u{301}n"]
  expect wanted_by("color {each(spellings)} #ff0000\ncue a\nset cake {each(spellings)}")
    == [[none, [red]]]
}

test "a set line has to be in a cue" {
  advice = "this 'set' isn't in a cue: a 'cue' line begins one, and a 'mode' line ends it"
  expect complaint(each("set all red", "set")) == "2: {advice}"
  expect complaint("cue a\nmode arch solid\nset all red") == "4: {advice}"
}

test "a wrong line is refused" {
  expect complaint("fade") == "2: expected 'color', 'cue', 'set', 'dim' or 'mode', but found 'fade'"
  expect complaint("cue") == "2: expected 'cue NAME'"
  expect complaint("mode arch") == "2: expected 'mode TARGET MODE'"
  expect complaint("cue a\nset arch") == "3: expected 'set TARGET COLOR...'"
  expect complaint("cue a\nset door red") == "3: there's no fixture or group called 'door'"
}

test "a wrong color is refused" {
  expect complaint("color pink") == "2: expected 'color NAME #RRGGBB'"
  expect complaint("color RED #ee0000") == "2: there's already a color called 'RED'"
  expect complaint("color #000000 red") == "2: a color's name can't begin with #"
  expect complaint("cue a\nset all pink") == "3: there's no color called 'pink' above this line"

  word = each("#", "#f00", "#ff000000", "#gg0000")
  expect complaint("color pink {word}") == "2: '{word}' isn't a color: expected # and 6 hex digits"
}

test "a sheet that's pasted with no-break spaces means what it looks like" {
  sheet = "cue a\n \n  set arch red #008081 "
  expect wanted_by(sheet.replace(" ", "\u{a0}")) == [[[red, teal, red], none]]
}

test "a wrong dim line is refused" {
  advice = "this 'dim' isn't in a cue: a 'cue' line begins one, and a 'mode' line ends it"
  expect complaint(each("dim all 40%", "dim")) == "2: {advice}"
  expect complaint("cue a\nmode arch solid\ndim all 40%") == "4: {advice}"
  expect complaint("cue a\ndim door 40%") == "3: there's no fixture or group called 'door'"

  words = each("", "arch", "40%", "arch 40 %", "arch 40% 40%", "arch cake 40%")
  expect complaint("cue a\ndim {words}") == "3: expected 'dim TARGET PERCENT%'"
}

test "a percentage is a whole number from 0 to 100, and then %" {
  expect wanted_by("cue a\nset cake red\ndim cake {"0".repeat(30)}50%") == [[none, [half_red]]]

  word = each(
    "40",
    "%",
    "%40",
    "40%%",
    "101%",
    "-0%",
    "+40%",
    "40.0%",
    "1_0%",
    "1e1%",
    "٤٠%",
    "18446744073709551656%",
  )
  expect complaint("cue a\ndim arch {word}")
    == "3: '{word}' isn't a percentage: expected a whole one from 0% to 100%"
}
