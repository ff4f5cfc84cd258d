// Reads the cue sheet, and works out which color each cue gives each bulb.

import codec
import unicode
import ./chain { Lights }
import ./fixture { Bulbs, Color, Mode }
import ./plan { Plan, Planned, parse_mode }
import ./source { Line }

pub type Step = cue(Cue) | setup(Setup)

pub data Cue { line: Int, name: Text, settings: List<Setting> = [] }

// Colors that repeat along a fixture's bulbs.
pub type Pattern = List<Color> where it.size > 0

// A `set` line.
pub data Setting { line: Int, positions: [Size], pattern: Pattern }

// A `mode` line.
pub data Setup { target: Text, positions: [Size], mode: Mode }

// The named colors, by their `name_key`.
type Palette { colors: Map<Text, Color> }

pub fn parse(text: Str, plan: Plan) -> List<Step> {
  var steps = List<Step>(), palette = Palette.new()
  for line in source.lines(text) {
    match line.words[0] {
      "color" => palette.define(line)
      "mode" => steps.push(:setup(parse_setup(line, plan)))
      "cue" => {
        if line.words.size < 2 { fail line.mistake("expected 'cue NAME'") }
        steps.push(:cue(Cue { line: line.number, name: line.words[1..].join(" ") }))
      }
      "set" => {
        // A frame is read in one set of modes, so a mode line can't be inside a cue.
        if edit steps.last() is some(:cue(cue)) {
          cue.settings.push(parse_setting(line, plan, palette))
        } else {
          fail line.mistake(
            "this 'set' isn't in a cue: a 'cue' line begins one, and a 'mode' line ends it"
          )
        }
      }
      else =>
        fail line.mistake("expected 'color', 'cue', 'set' or 'mode', but found '{line.words[0]}'")
    }
  }

  if not steps.any(step => step is :cue(_)) {
    fail source.Mistake { line: none, message: "the sheet has no cues" }
  }

  steps
}

// The colors that the cue gives each fixture. Where several lines name a fixture, the last wins.
pub fn Cue.wanted(self, plan: Plan) -> List<Lights> {
  claim if succeeds {
    result.size == plan.fixtures.size and every at, planned in plan.fixtures {
      result[at] == @colors_at(at, planned.hardware.bulbs)
    }
  }

  claim succeeds == every at, planned in plan.fixtures { @fits(at, planned.hardware.bulbs) }

  var wanted = List<Lights>.filled(plan.fixtures.size, none)
  for index, setting in reverse @settings {
    for done, position in setting.positions {
      // Lines are read from the last, so a fixture has its final colors as soon as it has any.
      invariant every at, planned in plan.fixtures {
        if wanted[at] is none {
          (every later in index + 1..@settings.size { not @settings[later].names(at) })
            and every earlier in 0..done { setting.positions[earlier] != at }
        } else {
          wanted[at] == @colors_at(at, planned.hardware.bulbs) and @fits(at, planned.hardware.bulbs)
        }
      }

      if wanted[position] is none {
        wanted[position] = setting.colors_for(plan.fixtures[position])
      }
    }
  }

  wanted
}

spec fn Setting.names(self, position: Int) -> Bool {
  any named in @positions { named == position }
}

// The pattern on the last line that names this fixture, if any does.
spec fn Cue.pattern_at(self, position: Int) -> Pattern? {
  @settings.last_where(setting => setting.names(position))?.pattern
}

// What the cue means each of this fixture's bulbs to show.
pub spec fn Cue.colors_at(self, position: Int, bulbs: Bulbs) -> Lights {
  pattern = try @pattern_at(position)
  range_list(0, bulbs).map(bulb => pattern[bulb % pattern.size])
}

// Whether this fixture has a bulb for each color that it's given.
pub spec fn Cue.fits(self, position: Int, bulbs: Bulbs) -> Bool {
  pattern = @pattern_at(position) else return true
  pattern.size <= bulbs
}

// The line that gives this fixture its colors, if any does.
pub fn Cue.line_for(self, position: Int) -> Int? {
  @settings.last_where(setting => setting.positions.any(named => named == position))?.line
}

fn Setting.colors_for(self, planned: Planned) -> List<Color> {
  bulbs = planned.hardware.bulbs
  if @pattern.size > bulbs {
    message = "{planned.name} has {bulbs.with_noun("bulb", "bulbs")}, so it can't show {@pattern.size} colors"
    fail source.Mistake { line: @line, message }
  }

  List.filled_by(bulbs, bulb => @pattern[bulb % @pattern.size])
}

fn parse_setup(line: Line, plan: Plan) -> Setup {
  from plan

  [_, target, mode] = line.words else fail line.mistake("expected 'mode TARGET MODE'")
  Setup { target, positions: plan.positions(line, target), mode: parse_mode(line, mode) }
}

fn parse_setting(line: Line, plan: Plan, palette: Palette) -> Setting {
  from plan

  if line.words.size < 3 { fail line.mistake("expected 'set TARGET COLOR...'") }
  positions = plan.positions(line, line.words[1])
  Setting {
    line: line.number,
    positions,
    pattern: line.words[2..].map(word => palette.color(line, word)),
  }
}

fn Palette.new() -> Palette { Palette { colors: Map.of_pairs([("off", fixture.off)]) } }

fn Palette.define(edit self, line: Line) {
  [_, name, value] = line.words else fail line.mistake("expected 'color NAME #RRGGBB'")
  key = unicode.name_key(name)
  if name.starts_with("#") { fail line.mistake("a color's name can't begin with #") }
  if @colors.has(key) { fail line.mistake("there's already a color called '{name}'") }
  @colors[key] = @color(line, value)
}

fn Palette.color(self, line: Line, word: Str) -> Color {
  digits = word.strip_prefix("#") else {
    return @colors.get(unicode.name_key(word))
      else fail line.mistake("there's no color called '{word}' above this line")
  }

  some([red, green, blue]) = codec.from_hex(digits)
    else fail line.mistake("'{word}' isn't a color: expected # and 6 hex digits")
  Color { red, green, blue }
}
