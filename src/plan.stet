// Reads and drafts the plan: which fixtures the chain should have, in what order, and what they're
// called.

import unicode
import ./chain { Fixture }
import ./fixture { Bulbs, Hardware, Mode, Order }
import ./source { Line, file_mistake }

// `mode` is the one that the show starts in.
pub data Planned { name: Text, hardware: Hardware, mode: Mode }

pub type Plan {
  pub readonly fixtures: List<Planned> = [],
  targets: Map<Text, List<Size>> = Map(),  // The positions for each name, by its `name_key`.
}

const everything = "all"

pub fn parse(text: Str) -> Plan {
  var plan = Plan {}, names_by_serial = Map<u32, Text>()
  for line in source.lines(text) {
    match line.words[0] {
      "fixture" => {
        planned = parse_fixture(line)
        serial = planned.hardware.serial
        if names_by_serial.get(serial) is some(other) {
          fail line.mistake("{other} already has the serial number {serial.hex(8)}")
        }

        names_by_serial[serial] = planned.name
        plan.add_target(line, planned.name, [plan.fixtures.size])
        plan.fixtures.push(planned)
      }
      "group" => plan.add_group(line)
      else => fail line.mistake("expected 'fixture' or 'group', but found '{line.words[0]}'")
    }
  }

  if plan.fixtures.is_empty() { fail file_mistake("the plan has no fixtures") }

  plan.targets[everything] = List.filled_by(plan.fixtures.size, position => position)
  plan
}

// The hardware that the chain should have, nearest first.
pub fn Plan.wiring(self) -> List<Hardware> {
  claim result.size == @fixtures.size
    and every at, planned in @fixtures { result[at] == planned.hardware }

  @fixtures.map(planned => planned.hardware)
}

// The positions, counted from 0, of the fixtures that a name on this line stands for.
pub fn Plan.positions(self, line: Line, name: Str) -> [Size] {
  from self

  @targets.get(unicode.name_key(name))
    else fail line.mistake("there's no fixture or group called '{name}'")
}

// A plan for just these fixtures, with made-up names for the user to replace.
pub fn draft(fixtures: [Fixture]) -> Text {
  var rows = List<List<Text>>()
  for index, fixture in fixtures {
    Hardware { serial, order, bulbs } = fixture.hardware
    rows.push([
      "fixture",
      "light{index + 1}",
      serial.hex(8),
      order.name,
      "{bulbs}",
      fixture.mode.name,
    ])
  }

  unicode.format_table(rows, [:left, :left, :left, :left, :right, :left])
}

pub fn parse_mode(line: Line, word: Str) -> Mode {
  Mode.from_name(word.lower_ascii())
    else fail line.mistake("'{word}' isn't a mode: expected white, solid or pixels")
}

fn parse_fixture(line: Line) -> Planned {
  [_, name, serial_word, order_word, bulbs_word, mode_word] =
    line.words else fail line.mistake("expected 'fixture NAME SERIAL ORDER BULBS MODE'")
  serial = parse_serial(serial_word)
    else fail line.mistake("'{serial_word}' isn't a serial number: expected 8 hex digits")
  order = Order.from_name(order_word.lower_ascii())
    else fail line.mistake("'{order_word}' isn't a color order, such as rgb or grb")
  bulbs = parse_bulbs(bulbs_word)
    else fail line.mistake("'{bulbs_word}' isn't a number of bulbs from 1 to 65,535")
  Planned { name, hardware: Hardware { serial, order, bulbs }, mode: parse_mode(line, mode_word) }
}

pub fn parse_serial(word: Str) -> u32? {
  if word.size != 8 { return none }
  u32.of(try word.parse_digits(16))
}

pub fn parse_bulbs(word: Str) -> Bulbs? { Bulbs.of(try word.parse_digits(10)) }

fn Plan.add_group(edit self, line: Line) {
  if line.words.size < 3 { fail line.mistake("expected 'group NAME MEMBER...'") }
  var members = Set<Size>()
  for member in line.words[2..] { members.extend(@positions(line, member)) }
  @add_target(line, line.words[1], members.keys())
}

fn Plan.add_target(edit self, line: Line, name: Str, take positions: List<Size>) {
  key = unicode.name_key(name)
  if key == everything {
    fail line.mistake("'{everything}' already means every fixture")
  }

  if @targets.has(key) { fail line.mistake("the name '{name}' is already taken") }
  @targets[key] = positions
}
