// The steps of a cue sheet, and which color each cue gives each bulb.

import ./chain { Fixture, Lights, is_wired_as }
import ./fixture { Bulbs, Color, Mode, Percent }
import ./plan { Plan, Planned }
import ./source

pub type Step = cue(Cue) | mode_change(ModeChange)

pub data Cue { line: Int, name: Text, instructions: List<Instruction> = [] }

// Colors that repeat along a fixture's bulbs.
pub type Pattern = List<Color> where it.size > 0

// A line inside a cue, which changes the colors of the fixtures at `positions`.
pub data Instruction { line: Int, positions: [Size], action: Action }

pub type Action = set(Pattern) | dim(Percent)

// A `mode` line, which stands between cues.
pub data ModeChange { target: Text, positions: [Size], mode: Mode }

// What a cue asks of the chain. Each list has an entry for each fixture.
pub data Wanted { lights: List<Lights>, origins: List<Origin> }

// Which of a cue's lines a fixture's wanted lights come from. Each count starts at the cue's top.
type Origin {
  through_set: Size = 0,  // The lines through the fixture's last `set`, or 0 if it has none.
  counted: Size = 0,      // The lines that its lights account for, with any `dim` below that.
}

// What the cue gives each fixture, when `fixtures` is the chain as it finds it. A `set` replaces
// all that's above it, so only a fixture's last is worked out, and then dimmed by the lines below.
pub fn Cue.wanted(self, plan: Plan, fixtures: [Fixture]) -> Wanted {
  proved require is_wired_as(fixtures, plan.wiring())

  claim if succeeds {
    result.lights.size == plan.fixtures.size and every at, planned in plan.fixtures {
      result.lights[at] == @colors_at(at, planned.hardware.bulbs, fixtures[at].lights)
    }
  }

  claim succeeds == every at, planned in plan.fixtures { @fits(at, planned.hardware.bulbs) }

  var wanted = @last_sets(plan)
  @apply_dims(edit wanted.lights, edit wanted.origins, fixtures)
  wanted
}

// Finds each fixture's last `set`, and gives it that line's colors.
fn Cue.last_sets(self, plan: Plan) -> Wanted {
  claim if succeeds {
    result.lights.size == plan.fixtures.size
      and result.origins.size == plan.fixtures.size
      and (every at, planned in plan.fixtures {
        result.lights[at] == @set_at(at, planned.hardware.bulbs)
      })
      and every at, origin in result.origins { @is_last_set(origin, at) }
  }

  claim succeeds == every at, planned in plan.fixtures { @fits(at, planned.hardware.bulbs) }

  var lights = List<Lights>.filled(plan.fixtures.size, none)
  var origins = List.filled(plan.fixtures.size, Origin {})
  for index, instruction in reverse @instructions {
    // A fixture's origin is filled in along with its colors.
    invariant every at, origin in origins {
      if lights[at] is none { origin == Origin {} } else { @is_last_set(origin, at) }
    }

    :set(pattern) = instruction.action else continue
    for done, position in instruction.positions {
      // Lines are read from the last, so a fixture has its winning colors as soon as it has any.
      invariant every at, planned in plan.fixtures {
        if lights[at] is none {
          (every later in index + 1..@instructions.size { not @instructions[later].sets(at) })
            and every earlier in 0..done { instruction.positions[earlier] != at }
        } else {
          lights[at] == @set_at(at, planned.hardware.bulbs) and @fits(at, planned.hardware.bulbs)
        }
      }

      if lights[position] is none {
        lights[position] = colors_for(plan.fixtures[position], pattern, instruction.line)
        origins[position] = Origin { through_set: index + 1, counted: index + 1 }
      }
    }
  }

  Wanted { lights, origins }
}

// Dims each fixture by the `dim` lines below its last `set`. With no `set`, they dim what it shows.
fn Cue.apply_dims(self, edit lights: [Lights], edit origins: [Origin], fixtures: [Fixture]) {
  proved require lights.size == fixtures.size
    and origins.size == fixtures.size
    and (every at, one in fixtures { lights[at] == @set_at(at, one.hardware.bulbs) })
    and every at, origin in origins { @is_last_set(origin, at) }

  claim every at, one in fixtures { lights[at] == @colors_at(at, one.hardware.bulbs, one.lights) }

  for index, instruction in @instructions {
    invariant every at in 0..fixtures.size { @has_no_set_from(origins[at].counted, at) }

    :dim(percent) = instruction.action else continue
    for done, position in instruction.positions {
      // Each fixture's lights are what the cue's lines give it, as far as they've been counted.
      invariant every at, one in fixtures {
        lights[at] == @given(max(origins[at].counted, index), at, one.hardware.bulbs, one.lights)
      }

      invariant every earlier in 0..done { origins[instruction.positions[earlier]].counted > index }

      if origins[position].counted > index { continue }
      if lights[position] is none { lights[position] = fixtures[position].lights }
      dim_bulbs(edit lights[position], percent)
      origins[position].counted = index + 1
    }
  }
}

// Lights that no line has set so far are left alone.
fn dim_bulbs(edit lights: Lights, percent: Percent) {
  claim lights == dimmed(old lights, percent)

  if edit lights is some(colors) {
    for edit color in colors { color = color.dimmed(percent) }
  }
}

// The line to blame if a fixture's mode can't carry its wanted lights. Dimming keeps a gray gray
// and equal bulbs equal, so a `dim` is only at fault if the cue has no `set` for the fixture.
pub fn Cue.line_to_blame(self, origin: Origin) -> Int? {
  count = if origin.through_set > 0 { origin.through_set } else { origin.counted }
  @instructions.get(count - 1)?.line
}

fn colors_for(planned: Planned, pattern: Pattern, line: Int) -> List<Color> {
  bulbs = planned.hardware.bulbs
  if pattern.size > bulbs {
    message = "{planned.name} has {bulbs.with_noun("bulb", "bulbs")}, so it can't show {pattern.size} colors"
    fail source.Mistake { line, message }
  }

  List.filled_by(bulbs, bulb => pattern[bulb % pattern.size])
}

// A `dim` line makes no bulb brighter, leaves a fixture that hasn't been set alone, and changes
// none outside its target.
pub proof fn dim_only_darkens_its_target(cue: Cue, index: Int, position: Int, one: Fixture) {
  require 0 <= index < cue.instructions.size, cue.instructions[index].action is :dim(_)

  spec before = cue.given(index, position, one.hardware.bulbs, one.lights) else one.lights
  spec after = cue.given(index + 1, position, one.hardware.bulbs, one.lights) else one.lights
  claim is_no_brighter(after, before)
  claim if not cue.instructions[index].names(position) { after == before }
}

// If none of a cue's `dim` lines names a fixture, it gets just the colors of its last `set`.
pub proof fn undimmed_is_as_set(cue: Cue, position: Int, bulbs: Bulbs, kept: Lights) {
  require every instruction in cue.instructions {
    if instruction.action is :dim(_) { not instruction.names(position) }
  }

  claim cue.colors_at(position, bulbs, kept) == cue.set_at(position, bulbs)

  last = cue.instructions.find_last_where(instruction => instruction.sets(position))
  count = if last is some(index) { index + 1 } else { 0 }
  other_lines_change_nothing(cue, count, cue.instructions.size, position, bulbs, kept)
}

proof fn other_lines_change_nothing(
  cue: Cue,
  start: Int,
  end: Int,
  position: Int,
  bulbs: Bulbs,
  kept: Lights,
) {
  require 0 <= start <= end <= cue.instructions.size
  require every index in start..end { not cue.instructions[index].names(position) }
  decreases end

  claim cue.given(end, position, bulbs, kept) == cue.given(start, position, bulbs, kept)

  if start < end {
    other_lines_change_nothing(cue, start, end - 1, position, bulbs, kept)
  }
}

// The rest of this file says what a cue means, a line at a time.

// What the cue gives each bulb of a fixture that had the lights `kept`, or none if it gives
// nothing.
pub spec fn Cue.colors_at(self, position: Int, bulbs: Bulbs, kept: Lights) -> Lights {
  @given(@instructions.size, position, bulbs, kept)
}

// The same for the cue's first `count` lines.
spec fn Cue.given(self, count: Int, position: Int, bulbs: Bulbs, kept: Lights) -> Lights {
  decreases count
  claim if result is some(colors) {
    colors.size == bulbs or (kept is some(before) and colors.size == before.size)
  }

  if not 0 < count <= @instructions.size { return none }
  above = @given(count - 1, position, bulbs, kept)
  instruction = @instructions[count - 1]
  if not instruction.names(position) { return above }
  match instruction.action {
    :set(pattern) => range_list(0, bulbs).map(bulb => pattern[bulb % pattern.size])
    :dim(percent) => dimmed(above else kept, percent)
  }
}

spec fn dimmed(lights: Lights, percent: Percent) -> Lights {
  (try lights).map(color => color.dimmed(percent))
}

spec fn is_no_brighter(after: Lights, before: Lights) -> Bool {
  was = before else return after is none
  after is some(colors) and colors.size == was.size and every bulb, color in colors {
    color.red <= was[bulb].red and color.green <= was[bulb].green and color.blue <= was[bulb].blue
  }
}

// What the fixture's last `set` line gives it, if it has one.
spec fn Cue.set_at(self, position: Int, bulbs: Bulbs) -> Lights {
  pattern = try @pattern_at(position)
  range_list(0, bulbs).map(bulb => pattern[bulb % pattern.size])
}

// Whether this origin has the fixture's last `set` if there is one, and nothing else.
spec fn Cue.is_last_set(self, origin: Origin, position: Int) -> Bool {
  count = origin.through_set
  origin.counted == count
    and @has_no_set_from(count, position)
    and (count == 0 or @instructions[count - 1].sets(position))
}

spec fn Cue.has_no_set_from(self, start: Int, position: Int) -> Bool {
  0 <= start <= @instructions.size
    and every later in start..@instructions.size { not @instructions[later].sets(position) }
}

spec fn Instruction.names(self, position: Int) -> Bool {
  any named in @positions { named == position }
}

spec fn Instruction.sets(self, position: Int) -> Bool { @action is :set(_) and @names(position) }

// The pattern on the last `set` line that names this fixture, if any does.
spec fn Cue.pattern_at(self, position: Int) -> Pattern? {
  last = try @instructions.last_where(instruction => instruction.sets(position))
  if last.action is :set(pattern) { pattern } else { none }
}

// Whether this fixture has a bulb for each color that it's given.
pub spec fn Cue.fits(self, position: Int, bulbs: Bulbs) -> Bool {
  pattern = @pattern_at(position) else return true
  pattern.size <= bulbs
}
