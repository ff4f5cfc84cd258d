// Plays a file of messages on a copy of the discovered chain, and describes what each one does.
// It never sees the cue sheet, so it shows what the bytes would really do.

import codec
import unicode
import ./chain { Fixture, Lights }
import ./fixture { Color }
import ./rig { Rig }
import ./source { Line }
import ./wire { Hop }

pub type Player { names: List<Text>, fixtures: List<Fixture> }

pub fn Player.new(rig: Rig) -> Player {
  Player { names: rig.plan.fixtures.map(planned => planned.name), fixtures: rig.fixtures }
}

// Plays the message on this line, and returns a heading, and a row for each fixture.
pub fn Player.play(edit self, line: Line) -> Text {
  message = line.bytes()
  hops = chain.receive(edit @fixtures, message) catch fault {
    fail line.mistake(match fault {
      chain.Fault(:unknown_kind) => "a message begins with 01 for a frame, or 02 for a setup"
      chain.Fault(:unknown_mode(at, code)) => "{@names[at]} gets an unknown mode, {code.hex(2)}"
      wire.Fault(:cut_short(at, needed, found)) =>
        "{@names[at]} takes {needed.with_noun("byte", "bytes")}, but gets {found}"
      wire.Fault(:left_over) => "the message goes on past the last fixture"
    })
  }

  is_frame = message[0] == chain.frame_kind
  label = if line.comment.is_empty() { "" } else { ": {line.comment}" }
  heading = "{if is_frame { "Frame" } else { "Setup" }} on line {line.number}{label}"
  "{heading}\n{if is_frame { @lights_table(hops) } else { @modes_table(hops) }}"
}

fn Player.lights_table(self, hops: [Hop]) -> Text {
  var rows = List<List<Text>>()
  for at, fixture in @fixtures {
    action = if hops[at].taken is none { "skipped" } else { "set" }
    rows.push(["  {@names[at]}", fixture.mode.name, action, describe(fixture.lights)])
  }

  unicode.format_table(rows, [:left, :left, :left, :left])
}

// Only the fixtures that were given a mode are listed, since no light has changed.
fn Player.modes_table(self, hops: [Hop]) -> Text {
  var rows = List<List<Text>>()
  for at, fixture in @fixtures {
    if hops[at].taken is none { continue }
    size = fixture.hardware.portion_size(fixture.mode)
    rows.push(["  {@names[at]}", fixture.mode.name, "now takes {size.with_noun("byte", "bytes")}"])
  }

  unicode.format_table(rows, [:left, :left, :left])
}

fn describe(lights: Lights) -> Text {
  colors = lights else return "not set yet"
  length = pattern_length(colors)
  pattern = colors[..length].map(color => color_name(color)).join(" ")
  if 1 < length < colors.size { "{pattern}, repeating" } else { pattern }
}

fn color_name(color: Color) -> Text {
  if color == fixture.off { "off" } else { "#{codec.hex([color.red, color.green, color.blue])}" }
}

// The length of the shortest pattern that gives these colors when it's repeated. This takes linear
// time, by Knuth, Morris and Pratt's table of how far each prefix overlaps its own start.
fn pattern_length(colors: [Color]) -> Size {
  var overlaps = List<Size>.filled(colors.size, 0), overlap: Size = 0
  for at in 1..colors.size {
    while overlap > 0 and colors[at] != colors[overlap] { overlap = overlaps[overlap - 1] }
    if colors[at] == colors[overlap] { overlap += 1 }
    overlaps[at] = overlap
  }

  colors.size - overlap
}
