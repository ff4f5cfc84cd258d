// Reads the cue sheet into steps. What they mean is in cues.stet.

import codec
import unicode
import ./cues { Cue, Instruction, ModeChange, Step }
import ./fixture { Color, Percent }
import ./plan { Plan, parse_mode }
import ./source { Line, file_mistake }

// The named colors, by their `name_key`.
type Palette { colors: Map<Text, Color> }

pub fn parse(text: Str, plan: Plan) -> List<Step> {
  var steps = List<Step>(), palette = Palette.new()
  for line in source.lines(text) {
    match line.words[0] {
      "color" => palette.define(line)
      "mode" => steps.push(:mode_change(parse_mode_change(line, plan)))
      "cue" => {
        if line.words.size < 2 { fail line.mistake("expected 'cue NAME'") }
        steps.push(:cue(Cue { line: line.number, name: line.words[1..].join(" ") }))
      }
      "set" => open_cue(edit steps, line).instructions.push(parse_set(line, plan, palette))
      "dim" => open_cue(edit steps, line).instructions.push(parse_dim(line, plan))
      else => fail line.mistake(
        "expected 'color', 'cue', 'set', 'dim' or 'mode', but found '{line.words[0]}'"
      )
    }
  }

  if not steps.any(step => step is :cue(_)) { fail file_mistake("the sheet has no cues") }

  steps
}

// The cue that this line is in. A frame is read in one set of modes, so a `mode` line ends a cue.
fn open_cue(edit steps: List<Step>, line: Line) -> edit Cue fails source.Mistake {
  some(:cue(cue)) = edit steps.last() else fail line.mistake(
    "this '{line.words[0]}' isn't in a cue: a 'cue' line begins one, and a 'mode' line ends it"
  )
  cue
}

fn parse_mode_change(line: Line, plan: Plan) -> ModeChange {
  from plan

  [_, target, mode] = line.words else fail line.mistake("expected 'mode TARGET MODE'")
  ModeChange { target, positions: plan.positions(line, target), mode: parse_mode(line, mode) }
}

fn parse_set(line: Line, plan: Plan, palette: Palette) -> Instruction {
  from plan

  if line.words.size < 3 { fail line.mistake("expected 'set TARGET COLOR...'") }
  positions = plan.positions(line, line.words[1])
  Instruction {
    line: line.number,
    positions,
    action: :set(line.words[2..].map(word => palette.color(line, word))),
  }
}

fn parse_dim(line: Line, plan: Plan) -> Instruction {
  from plan

  [_, target, word] = line.words else fail line.mistake("expected 'dim TARGET PERCENT%'")
  positions = plan.positions(line, target)
  percent = parse_percent(word)
    else fail line.mistake("'{word}' isn't a percentage: expected a whole one from 0% to 100%")
  Instruction { line: line.number, positions, action: :dim(percent) }
}

fn parse_percent(word: Str) -> Percent? {
  digits = try word.strip_suffix("%")
  Percent.of(try digits.parse_digits(10))
}

fn Palette.new() -> Palette { Palette { colors: Map.of_pairs([("off", fixture.off)]) } }

fn Palette.define(edit self, line: Line) {
  [_, name, value] = line.words else fail line.mistake("expected 'color NAME #RRGGBB'")
  key = unicode.name_key(name)
  if name.starts_with("#") { fail line.mistake("a color's name can't begin with #") }
  if @colors.has(key) { fail line.mistake("there's already a color called '{name}'") }
  @colors[key] = @color(line, value)
}

fn Palette.color(self, line: Line, word: Str) -> Color {
  digits = word.strip_prefix("#") else {
    return @colors.get(unicode.name_key(word))
      else fail line.mistake("there's no color called '{word}' above this line")
  }

  some([red, green, blue]) = codec.from_hex(digits)
    else fail line.mistake("'{word}' isn't a color: expected # and 6 hex digits")
  Color { red, green, blue }
}
