const two_fixtures = "fixture Sofía 000000aB GRB 12 pixels\nfixture cake 00000002 rgb 1 white\n"
const any_line = Line { number: 1, words: [], comment: "" }

// The mistake in a line that follows those two.
fn complaint(third_line: Str) -> Text {
  _ = parse(two_fixtures + third_line) catch mistake {
    expect mistake.line == 3
    return mistake.message
  }

  "accepted"
}

test "fixtures keep their order" {
  expect parse(two_fixtures).fixtures == [
    Planned {
      name: "Sofía",
      hardware: Hardware { serial: 0xab, order: :grb, bulbs: 12 },
      mode: :pixels,
    },
    Planned { name: "cake", hardware: Hardware { serial: 2, order: :rgb, bulbs: 1 }, mode: :white },
  ]
}

test "a name stands for a fixture, a group or all of them" {
  plan = parse(two_fixtures + "group sweet cake\ngroup both sweet Sofía cake")
  expect plan.positions(any_line, "cake") == [1]
  expect plan.positions(any_line, "both") == [1, 0]
  expect plan.positions(any_line, "all") == [0, 1]
}

test "a name is found whatever its case, and however its accent was typed" {
  expect parse(two_fixtures).positions(any_line, each("SOFÍA", "sofi\u{301}a")) == [0]
}

test "a mode is read whatever its case" { expect parse_mode(any_line, "Pixels") == :pixels }

test "a wrong line is refused" {
  expect complaint("lamp a") == "expected 'fixture' or 'group', but found 'lamp'"
  expect complaint("fixture a 00000003 rgb 1") == "expected 'fixture NAME SERIAL ORDER BULBS MODE'"
  expect complaint("fixture a 3 rgb 1 solid") == "'3' isn't a serial number: expected 8 hex digits"
  expect complaint("fixture a 000000003 rgb 1 solid")
    == "'000000003' isn't a serial number: expected 8 hex digits"
  expect complaint("fixture a 00000003 rrb 1 solid")
    == "'rrb' isn't a color order, such as rgb or grb"
  expect complaint("fixture a 00000003 rgb 1 disco")
    == "'disco' isn't a mode: expected white, solid or pixels"
  expect complaint("group a") == "expected 'group NAME MEMBER...'"
  expect complaint("group a a") == "there's no fixture or group called 'a'"

  bulbs = each("0", "65536", "-1", "99999999999999999999")
  expect complaint("fixture a 00000003 rgb {bulbs} solid")
    == "'{bulbs}' isn't a number of bulbs from 1 to 65,535"
}

test "no name or serial number is used twice" {
  expect complaint("fixture a 00000002 rgb 1 solid")
    == "cake already has the serial number 00000002"
  expect complaint("fixture Cake 00000003 rgb 1 solid") == "the name 'Cake' is already taken"
  expect complaint("group cake Sofía") == "the name 'cake' is already taken"
  expect complaint("group All cake") == "'all' already means every fixture"
}

test "an empty plan is refused" {
  expect parse("// soon") fails source.Mistake { line: none, message: "the plan has no fixtures" }
}
