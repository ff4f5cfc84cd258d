import ./cue_sheet
import ./plan as plans
import ./rig as rigs

// The show for an arch of two bulbs and a cake of one, which both report white mode.
fn show_for(sheet: Str) -> Text {
  planned = plans.parse("fixture arch 00000001 grb 2 solid\nfixture cake 00000002 rgb 1 white")
  found = planned.fixtures.map(each_one => Fixture { hardware: each_one.hardware, mode: :white })
  rig = rigs.verify(planned, found)
  to_text(rig, encode(rig, cue_sheet.parse(sheet, rig.plan)))
}

const first_lines =
  "// made for: 00000001 grb 2, 00000002 rgb 1\n02 00 01 00 00  // opening modes\n"

test "a show opens by setting every mode" {
  expect show_for("cue a") == first_lines + "01  // cue a\n// end of show: 2 messages\n"
}

test "a fixture's first color is sent even if it's off, and isn't sent twice" {
  expect show_for("cue a\nset cake off\ncue b\nset all off\ncue c\nset all off")
    == first_lines + """
      01 01 00 00  // cue a
      01 00 00 00 00  // cue b
      01  // cue c
      // end of show: 4 messages

      """
}

test "a mode change affects only the frames after it" {
  expect show_for("cue a\nset arch #010203\nmode arch pixels\ncue b\nset arch #040506")
    == first_lines + """
      01 00 02 01 03  // cue a
      02 00 02  // mode arch pixels
      01 00 05 04 06 05 04 06  // cue b
      // end of show: 4 messages

      """
}

test "colors that the current mode can't carry are refused at their line" {
  expect show_for(
    "cue a\nset arch off\nset arch off #ffffff\nmode arch pixels"
  ) fails source.Mistake {
    line: 3,
    message: "arch is in solid mode here, which shows one color on all its bulbs",
  }

  expect show_for("cue a\nset all #fffffe\nset arch off") fails source.Mistake {
    line: 2,
    message: "cake is in white mode here, which shows one shade of white, such as #404040",
  }
}

const stripes_in_solid_mode =
  "mode arch pixels\ncue a\nset arch #800000 #000080\nmode arch solid\ncue b\n"

test "kept colors that the mode can't carry are refused at the line that dims them" {
  percent = each(1, 50, 100)
  expect show_for(stripes_in_solid_mode + "dim all {percent}%\ndim cake 0%") fails source.Mistake {
    line: 6,
    message: "arch is in solid mode here, which shows one color on all its bulbs",
  }

  expect show_for(
    "mode cake solid\ncue a\nset cake #ff0000\nmode cake white\ncue b\ndim cake {percent}%"
  ) fails source.Mistake {
    line: 6,
    message: "cake is in white mode here, which shows one shade of white, such as #404040",
  }
}

test "only the colors that a cue ends with have to suit the mode" {
  lines = each("dim arch 0%", "dim arch 50%\nset arch off", "set arch #ff0000 off\ndim all 0%")
  expect show_for(stripes_in_solid_mode + lines).contains("\n01 00 00 00 00  // cue b\n")
}

test "a set that doesn't suit the mode is blamed, and not the dim below it" {
  expect show_for("cue a\nset cake #ff0000\ndim all 50%") fails source.Mistake { line: 2, .. }
}

test "a fixture that dimming doesn't change is skipped" {
  expect show_for(
    "cue a\nset arch #010001\nset cake #404040\ncue b\ndim all 50%\ncue c\ndim all 100%"
  ).contains("\n01 01 00 20  // cue b\n01  // cue c\n")
}
