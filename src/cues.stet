// Reads the cue sheet, and works out which color each cue gives each bulb.

import codec
import unicode
import ./chain { Fixture, Lights }
import ./fixture { Bulbs, Color, Mode, Percent }
import ./plan { Plan, Planned, parse_mode }
import ./source { Line }

pub type Step = cue(Cue) | setup(Setup)

pub data Cue { line: Int, name: Text, settings: List<Setting> = [] }

// Colors that repeat along a fixture's bulbs.
pub type Pattern = List<Color> where it.size > 0

// A `set` or `dim` line.
pub data Setting { line: Int, positions: [Size], action: Action }

pub type Action = set(Pattern) | dim(Percent)

// A `mode` line.
pub data Setup { target: Text, positions: [Size], mode: Mode }

// The named colors, by their `name_key`.
type Palette { colors: Map<Text, Color> }

pub fn parse(text: Str, plan: Plan) -> List<Step> {
  var steps = List<Step>(), palette = Palette.new()
  for line in source.lines(text) {
    match line.words[0] {
      "color" => palette.define(line)
      "mode" => steps.push(:setup(parse_setup(line, plan)))
      "cue" => {
        if line.words.size < 2 { fail line.mistake("expected 'cue NAME'") }
        steps.push(:cue(Cue { line: line.number, name: line.words[1..].join(" ") }))
      }
      "set" | "dim" => {
        // A frame is read in one set of modes, so a mode line can't be inside a cue.
        if edit steps.last() is some(:cue(cue)) {
          cue.settings.push(parse_setting(line, plan, palette))
        } else {
          fail line.mistake(
            "this '{line.words[0]}' isn't in a cue: a 'cue' line begins one, and a 'mode' line ends it"
          )
        }
      }
      else => fail line.mistake(
        "expected 'color', 'cue', 'set', 'dim' or 'mode', but found '{line.words[0]}'"
      )
    }
  }

  if not steps.any(step => step is :cue(_)) {
    fail source.Mistake { line: none, message: "the sheet has no cues" }
  }

  steps
}

// The colors that the cue gives each fixture, when `fixtures` is the chain as it finds it.
pub fn Cue.wanted(self, plan: Plan, fixtures: [Fixture]) -> List<Lights> {
  require fixtures.size == plan.fixtures.size

  claim if succeeds {
    result.size == plan.fixtures.size and every at, planned in plan.fixtures {
      result[at] == @colors_at(at, planned.hardware.bulbs, fixtures[at].lights)
    }
  }

  claim succeeds == every at, planned in plan.fixtures { @fits(at, planned.hardware.bulbs) }

  var wanted = @colors_set(plan)
  if @settings.any(setting => setting.action is :dim(_)) { @dim(edit wanted, fixtures) }
  wanted
}

// The colors from the `set` lines alone. Where several name a fixture, the last wins.
fn Cue.colors_set(self, plan: Plan) -> List<Lights> {
  var wanted = List<Lights>.filled(plan.fixtures.size, none)
  for setting in reverse @settings {
    :set(pattern) = setting.action else continue
    for position in setting.positions {
      // Lines are read from the last, so a fixture has its winning colors as soon as it has any.
      if wanted[position] is none {
        wanted[position] = colors_for(plan.fixtures[position], pattern, setting.line)
      }
    }
  }

  wanted
}

// Dims each fixture by the `dim` lines below its last `set`. With no `set`, they dim its lights.
fn Cue.dim(self, edit wanted: [Lights], fixtures: [Fixture]) {
  // For each fixture, how many of the cue's lines its wanted colors already account for.
  var counted = List.filled(wanted.size, 0)
  for index, setting in @settings {
    if setting.action is :set(_) {
      for position in setting.positions { counted[position] = index + 1 }
    }
  }

  for index, setting in @settings {
    :dim(percent) = setting.action else continue
    for position in setting.positions {
      if counted[position] <= index {
        if wanted[position] is none { wanted[position] = fixtures[position].lights }
        dim_bulbs(edit wanted[position], percent)
        counted[position] = index + 1
      }
    }
  }
}

// Lights that no line has set so far are left alone.
fn dim_bulbs(edit lights: Lights, percent: Percent) {
  if edit lights is some(colors) {
    for edit color in colors { color = color.dimmed(percent) }
  }
}

// The line to blame if this fixture's mode can't carry its colors. Dimming keeps a gray gray and
// equal bulbs equal, so a `dim` is only at fault if the cue has no `set` for the fixture.
pub fn Cue.line_for(self, position: Int) -> Int? {
  naming = @settings.filter(setting => setting.positions.any(named => named == position))
  naming.last_where(setting => setting.action is :set(_))?.line else naming.last()?.line
}

fn colors_for(planned: Planned, pattern: Pattern, line: Int) -> List<Color> {
  bulbs = planned.hardware.bulbs
  if pattern.size > bulbs {
    message = "{planned.name} has {bulbs.with_noun("bulb", "bulbs")}, so it can't show {pattern.size} colors"
    fail source.Mistake { line, message }
  }

  List.filled_by(bulbs, bulb => pattern[bulb % pattern.size])
}

fn parse_setup(line: Line, plan: Plan) -> Setup {
  from plan

  [_, target, mode] = line.words else fail line.mistake("expected 'mode TARGET MODE'")
  Setup { target, positions: plan.positions(line, target), mode: parse_mode(line, mode) }
}

fn parse_setting(line: Line, plan: Plan, palette: Palette) -> Setting {
  from plan

  if line.words[0] == "dim" { return parse_dim(line, plan) }
  if line.words.size < 3 { fail line.mistake("expected 'set TARGET COLOR...'") }
  positions = plan.positions(line, line.words[1])
  Setting {
    line: line.number,
    positions,
    action: :set(line.words[2..].map(word => palette.color(line, word))),
  }
}

fn parse_dim(line: Line, plan: Plan) -> Setting {
  from plan

  [_, target, word] = line.words else fail line.mistake("expected 'dim TARGET PERCENT%'")
  positions = plan.positions(line, target)
  percent = parse_percent(word)
    else fail line.mistake("'{word}' isn't a percentage: expected a whole one from 0% to 100%")
  Setting { line: line.number, positions, action: :dim(percent) }
}

fn parse_percent(word: Str) -> Percent? {
  digits = try word.strip_suffix("%")
  Percent.of(try digits.parse_digits(10))
}

fn Palette.new() -> Palette { Palette { colors: Map.of_pairs([("off", fixture.off)]) } }

fn Palette.define(edit self, line: Line) {
  [_, name, value] = line.words else fail line.mistake("expected 'color NAME #RRGGBB'")
  key = unicode.name_key(name)
  if name.starts_with("#") { fail line.mistake("a color's name can't begin with #") }
  if @colors.has(key) { fail line.mistake("there's already a color called '{name}'") }
  @colors[key] = @color(line, value)
}

fn Palette.color(self, line: Line, word: Str) -> Color {
  digits = word.strip_prefix("#") else {
    return @colors.get(unicode.name_key(word))
      else fail line.mistake("there's no color called '{word}' above this line")
  }

  some([red, green, blue]) = codec.from_hex(digits)
    else fail line.mistake("'{word}' isn't a color: expected # and 6 hex digits")
  Color { red, green, blue }
}

// The rest of this file says what a cue means, a line at a time.

// What the cue gives each bulb of a fixture that had the lights `kept`, or none if it gives
// nothing.
pub spec fn Cue.colors_at(self, position: Int, bulbs: Bulbs, kept: Lights) -> Lights {
  @given(@settings.size, position, bulbs, kept)
}

// The same for the cue's first `count` lines.
spec fn Cue.given(self, count: Int, position: Int, bulbs: Bulbs, kept: Lights) -> Lights {
  decreases count

  if not 0 < count <= @settings.size { return none }
  above = @given(count - 1, position, bulbs, kept)
  setting = @settings[count - 1]
  if not setting.names(position) { return above }
  match setting.action {
    :set(pattern) => range_list(0, bulbs).map(bulb => pattern[bulb % pattern.size])
    :dim(percent) => (try (above else kept)).map(color => color.dimmed(percent))
  }
}

spec fn Setting.names(self, position: Int) -> Bool {
  any named in @positions { named == position }
}

spec fn Setting.sets(self, position: Int) -> Bool { @action is :set(_) and @names(position) }

// The pattern on the last `set` line that names this fixture, if any does.
spec fn Cue.pattern_at(self, position: Int) -> Pattern? {
  last = try @settings.last_where(setting => setting.sets(position))
  if last.action is :set(pattern) { pattern } else { none }
}

// Whether this fixture has a bulb for each color that it's given.
pub spec fn Cue.fits(self, position: Int, bulbs: Bulbs) -> Bool {
  pattern = @pattern_at(position) else return true
  pattern.size <= bulbs
}
