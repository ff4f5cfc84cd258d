import ./cue_sheet
import ./plan as plans

const sheet = """
  cue dance
  mode all pixels
  cue Vals   de Sofía  // With her father.
    set all off

  cue Dance
  cue @1
  cue @
  cue @1a
  cue 3
  cue @99999999999999999999
  cue DANCE
  """

// The line of the cue that's found, or why none is.
fn lookup(typed: Str) -> Text {
  plan = plans.parse("fixture arch 00000001 rgb 3 solid")
  steps = cue_sheet.parse(sheet, plan)
  chosen = find(steps, typed) catch mistake { return mistake.message }
  "line {chosen.line}"
}

test "a name is found whatever its case and spacing, and however its accent was typed" {
  typed = each("Vals de Sofía", " vals  DE\tSOFÍA ", "vals\u{a0}de sofi\u{301}a\u{a0}")
  expect lookup(typed) == "line 3"
}

test "only a whole name is found" {
  typed = each("", "Vals", "Vals de Sofia", "Valsde Sofía", "dance // again", "all", "@+1", "@ 1")
  expect lookup(typed) == "there's no cue called '{typed}'"
}

test "@ and digits always mean a line, and nothing else does" {
  expect lookup(each("@1", "@001", " @1 ")) == "line 1"
  expect lookup("@7") == "line 7"
  expect lookup("@") == "line 8"
  expect lookup("@1A") == "line 9"
  expect lookup("3") == "line 10"
}

test "a line that doesn't begin a cue is refused" {
  typed = each("@0", "@2", "@4", "@5", "@13", "@99999999999999999999")
  expect lookup(typed) == "no cue begins on line {typed}"
}

test "each cue that shares a name is offered" {
  expect lookup("Dance") == "the cue name 'Dance' is ambiguous: use @1 or @6 or @12"
}
