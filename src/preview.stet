// Plays a file of messages on a copy of the discovered chain, and describes what each one does.
// It never sees the cue sheet, so it shows what the bytes would really do.

import codec
import colors { ColorSupport }
import unicode
import extra/tui
import ./chain { Fixture, Lights }
import ./fixture { Color }
import ./rig { Rig }
import ./source { Line }
import ./wire { Hop }

pub data View {
  shows_hops: Bool = false,  // Also show the bytes that each fixture takes and forwards.
  palette: ColorSupport = :plain,
}

pub type Player { names: List<Text>, fixtures: List<Fixture>, view: View }

const bytes_shown = 9   // A hop's bytes are abridged to this many, so that its row fits on a line.
const bulbs_shown = 24  // Only this many are drawn, though the row's text describes them all.

pub fn Player.new(rig: Rig, view: View) -> Player {
  Player { names: rig.plan.fixtures.map(planned => planned.name), fixtures: rig.fixtures, view }
}

// Plays the message on this line, and returns a heading, and a row for each fixture.
pub fn Player.play(edit self, line: Line) -> Text {
  message = line.bytes()
  hops = chain.receive(edit @fixtures, message) catch fault {
    fail line.mistake(match fault {
      chain.Fault(:unknown_kind) => "a message begins with 01 for a frame, or 02 for a setup"
      chain.Fault(:unknown_mode(at, code)) => "{@names[at]} gets an unknown mode, {code.hex(2)}"
      wire.Fault(:cut_short(at, needed, found)) =>
        "{@names[at]} takes {needed.with_noun("byte", "bytes")}, but gets {found}"
      wire.Fault(:left_over) => "the message goes on past the last fixture"
    })
  }

  is_frame = message[0] == chain.frame_kind
  label = if line.comment.is_empty() { "" } else { ": {line.comment}" }
  var text = "{if is_frame { "Frame" } else { "Setup" }} on line {line.number}{label}\n"
  if @view.shows_hops { text.add(@hops_table(message[0], hops) + "\n") }
  text + if is_frame { @lights_table(hops) } else { @modes_table(hops) }
}

fn Player.hops_table(self, kind: u8, hops: [Hop]) -> Text {
  var rows = List<List<Text>>()
  for at, hop in hops {
    action = if hop.taken is some(bytes) { "takes {abridged(bytes, bytes.size)}" } else { "skips" }
    start = [kind] + hop.forwarded.first_bytes(bytes_shown)
    rows.push(["  {@names[at]}", action, "forwards {abridged(start, 1 + hop.forwarded.size())}"])
  }

  unicode.format_table(rows, [:left, :left, :left])
}

// Shows `size` bytes that begin with `start`.
fn abridged(start: [u8], size: Int) -> Text {
  hex = source.spaced_hex(start.first_items(bytes_shown))
  if size > bytes_shown { "{hex} +{size - bytes_shown} more" } else { hex }
}

fn Player.lights_table(self, hops: [Hop]) -> Text {
  var rows = List<List<Text>>()
  for at, fixture in @fixtures {
    action = if hops[at].taken is none { "skipped" } else { "set" }
    rows.push(["  {@names[at]}", fixture.mode.name, action, describe(fixture.lights)])
  }

  listing = unicode.format_table(rows, [:left, :left, :left, :left])
  if @view.palette is :plain | :no_color { return listing }

  // The bulbs are added afterward, since a table's cell can't hold color codes.
  widest = min(@fixtures.map(one => one.hardware.bulbs).max() else 0, bulbs_shown)
  var text = ""
  for at, row in listing.lines() {
    text.add("  {draw_bulbs(@fixtures[at], widest, @view.palette)}{row}\n")
  }

  text
}

// Draws the first `width` bulbs, and pads them to that width.
fn draw_bulbs(drawn: Fixture, width: Int, palette: ColorSupport) -> Text {
  count = min(drawn.hardware.bulbs, width)
  padding = " ".repeat(width - count)
  lit = drawn.lights else return "?".repeat(count) + padding
  tui.format_runs(lit[..count].map(draw_bulb), palette) + padding
}

// A bulb that's off is a dot, since black wouldn't show on a dark terminal.
fn draw_bulb(color: Color) -> tui.Run {
  if color == fixture.off { return tui.Run { text: "·" } }
  tui.Run { text: "●", style: tui.Style { color: :rgb(color.red, color.green, color.blue) } }
}

// Only the fixtures that were given a mode are listed, since no light has changed.
fn Player.modes_table(self, hops: [Hop]) -> Text {
  var rows = List<List<Text>>()
  for at, fixture in @fixtures {
    if hops[at].taken is none { continue }
    size = fixture.hardware.portion_size(fixture.mode)
    rows.push(["  {@names[at]}", fixture.mode.name, "now takes {size.with_noun("byte", "bytes")}"])
  }

  unicode.format_table(rows, [:left, :left, :left])
}

fn describe(lights: Lights) -> Text {
  colors = lights else return "not set yet"
  length = pattern_length(colors)
  pattern = colors[..length].map(color => color_name(color)).join(" ")
  if 1 < length < colors.size { "{pattern}, repeating" } else { pattern }
}

fn color_name(color: Color) -> Text {
  if color == fixture.off { "off" } else { "#{codec.hex([color.red, color.green, color.blue])}" }
}

// The length of the shortest pattern that gives these colors when it's repeated. This takes linear
// time, by Knuth, Morris and Pratt's table of how far each prefix overlaps its own start.
fn pattern_length(colors: [Color]) -> Size {
  var overlaps = List<Size>.filled(colors.size, 0), overlap: Size = 0
  for at in 1..colors.size {
    while overlap > 0 and colors[at] != colors[overlap] { overlap = overlaps[overlap - 1] }
    if colors[at] == colors[overlap] { overlap += 1 }
    overlaps[at] = overlap
  }

  colors.size - overlap
}
