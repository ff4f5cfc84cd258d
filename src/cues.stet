// The steps of a cue sheet, and which color each cue gives each bulb.

import ./chain { Fixture, Lights }
import ./fixture { Bulbs, Color, Mode, Percent }
import ./plan { Plan, Planned }
import ./source

pub type Step = cue(Cue) | mode_change(ModeChange)

pub data Cue { line: Int, name: Text, instructions: List<Instruction> = [] }

// Colors that repeat along a fixture's bulbs.
pub type Pattern = List<Color> where it.size > 0

// A line inside a cue, which changes the colors of the fixtures at `positions`.
pub data Instruction { line: Int, positions: [Size], action: Action }

pub type Action = set(Pattern) | dim(Percent)

// A `mode` line, which stands between cues.
pub data ModeChange { target: Text, positions: [Size], mode: Mode }

// The colors that the cue gives each fixture, when `fixtures` is the chain as it finds it.
pub fn Cue.wanted(self, plan: Plan, fixtures: [Fixture]) -> List<Lights> {
  proved require fixtures.size == plan.fixtures.size
    and every at, planned in plan.fixtures { fixtures[at].hardware == planned.hardware }

  claim if succeeds {
    result.size == plan.fixtures.size and every at, planned in plan.fixtures {
      result[at] == @colors_at(at, planned.hardware.bulbs, fixtures[at].lights)
    }
  }

  claim succeeds == every at, planned in plan.fixtures { @fits(at, planned.hardware.bulbs) }

  var wanted = @colors_set(plan)
  if @instructions.any(instruction => instruction.action is :dim(_)) {
    @dim(edit wanted, fixtures)
  } else {
    prove every at, planned in plan.fixtures {
      wanted[at] == @colors_at(at, planned.hardware.bulbs, fixtures[at].lights)
    } by {
      undimmed_is_as_set(self, at, planned.hardware.bulbs, fixtures[at].lights)
    }
  }

  wanted
}

// The colors from the `set` lines alone. Where several name a fixture, the last wins.
fn Cue.colors_set(self, plan: Plan) -> List<Lights> {
  claim if succeeds {
    result.size == plan.fixtures.size
      and every at, planned in plan.fixtures { result[at] == @set_at(at, planned.hardware.bulbs) }
  }

  claim succeeds == every at, planned in plan.fixtures { @fits(at, planned.hardware.bulbs) }

  var wanted = List<Lights>.filled(plan.fixtures.size, none)
  for index, instruction in reverse @instructions {
    invariant every at, planned in plan.fixtures {
      if wanted[at] is none {
        every later in index..@instructions.size { not @instructions[later].sets(at) }
      } else {
        wanted[at] == @set_at(at, planned.hardware.bulbs) and @fits(at, planned.hardware.bulbs)
      }
    }

    :set(pattern) = instruction.action else continue
    for done, position in instruction.positions {
      // Lines are read from the last, so a fixture has its winning colors as soon as it has any.
      invariant every at, planned in plan.fixtures {
        if wanted[at] is none {
          (every later in index + 1..@instructions.size { not @instructions[later].sets(at) })
            and every earlier in 0..done { instruction.positions[earlier] != at }
        } else {
          wanted[at] == @set_at(at, planned.hardware.bulbs) and @fits(at, planned.hardware.bulbs)
        }
      }

      if wanted[position] is none {
        wanted[position] = colors_for(plan.fixtures[position], pattern, instruction.line)
      }
    }
  }

  wanted
}

// Dims each fixture by the `dim` lines below its last `set`. With no `set`, they dim its lights.
fn Cue.dim(self, edit wanted: [Lights], fixtures: [Fixture]) {
  proved require wanted.size == fixtures.size
    and every at, one in fixtures { wanted[at] == @set_at(at, one.hardware.bulbs) }

  claim every at, one in fixtures { wanted[at] == @colors_at(at, one.hardware.bulbs, one.lights) }

  // For each fixture, how many of the cue's lines its wanted colors already account for.
  var counted = @lines_through_last_set(wanted.size)
  for index, instruction in @instructions {
    invariant every at in 0..fixtures.size { @has_no_set_from(counted[at], at) }
    invariant every at, one in fixtures {
      wanted[at] == @given(max(counted[at], index), at, one.hardware.bulbs, one.lights)
    }

    :dim(percent) = instruction.action else continue
    for done, position in instruction.positions {
      invariant every at in 0..fixtures.size { @has_no_set_from(counted[at], at) }
      invariant every at, one in fixtures {
        wanted[at] == @given(max(counted[at], index), at, one.hardware.bulbs, one.lights)
      }

      invariant every earlier in 0..done { counted[instruction.positions[earlier]] > index }

      if counted[position] <= index {
        if wanted[position] is none { wanted[position] = fixtures[position].lights }
        dim_bulbs(edit wanted[position], percent)
        counted[position] = index + 1
      }
    }
  }
}

// For each fixture, how many lines the cue has through its last `set`, or 0 if it has none.
fn Cue.lines_through_last_set(self, fixture_count: Size) -> List<Int> {
  claim result.size == fixture_count and every at, count in result {
    @has_no_set_from(count, at) and (count == 0 or @instructions[count - 1].sets(at))
  }

  var counts = List.filled(fixture_count, 0)
  for index, instruction in @instructions {
    if instruction.action is :set(_) {
      for position in instruction.positions { counts[position] = index + 1 }
    }
  }

  counts
}

// Lights that no line has set so far are left alone.
fn dim_bulbs(edit lights: Lights, percent: Percent) {
  claim lights == dimmed(old lights, percent)

  if edit lights is some(colors) {
    for edit color in colors { color = color.dimmed(percent) }
  }
}

// The line to blame if this fixture's mode can't carry its colors. Dimming keeps a gray gray and
// equal bulbs equal, so a `dim` is only at fault if the cue has no `set` for the fixture.
pub fn Cue.line_for(self, position: Int) -> Int? {
  naming =
    @instructions.filter(instruction => instruction.positions.any(named => named == position))
  naming.last_where(instruction => instruction.action is :set(_))?.line else naming.last()?.line
}

fn colors_for(planned: Planned, pattern: Pattern, line: Int) -> List<Color> {
  bulbs = planned.hardware.bulbs
  if pattern.size > bulbs {
    message = "{planned.name} has {bulbs.with_noun("bulb", "bulbs")}, so it can't show {pattern.size} colors"
    fail source.Mistake { line, message }
  }

  List.filled_by(bulbs, bulb => pattern[bulb % pattern.size])
}

// A `dim` line makes no bulb brighter, leaves a fixture that hasn't been set alone, and changes
// none outside its target.
pub proof fn dim_only_darkens_its_target(cue: Cue, index: Int, position: Int, one: Fixture) {
  require 0 <= index < cue.instructions.size, cue.instructions[index].action is :dim(_)

  spec before = cue.given(index, position, one.hardware.bulbs, one.lights) else one.lights
  spec after = cue.given(index + 1, position, one.hardware.bulbs, one.lights) else one.lights
  claim is_no_brighter(after, before)
  claim if not cue.instructions[index].names(position) { after == before }
}

// If none of a cue's `dim` lines names a fixture, it gets just the colors of its last `set`.
pub proof fn undimmed_is_as_set(cue: Cue, position: Int, bulbs: Bulbs, kept: Lights) {
  require every instruction in cue.instructions {
    if instruction.action is :dim(_) { not instruction.names(position) }
  }

  claim cue.colors_at(position, bulbs, kept) == cue.set_at(position, bulbs)

  last = cue.instructions.find_last_where(instruction => instruction.sets(position))
  count = if last is some(index) { index + 1 } else { 0 }
  other_lines_change_nothing(cue, count, cue.instructions.size, position, bulbs, kept)
}

proof fn other_lines_change_nothing(
  cue: Cue,
  start: Int,
  end: Int,
  position: Int,
  bulbs: Bulbs,
  kept: Lights,
) {
  require 0 <= start <= end <= cue.instructions.size
  require every index in start..end { not cue.instructions[index].names(position) }
  decreases end

  claim cue.given(end, position, bulbs, kept) == cue.given(start, position, bulbs, kept)

  if start < end {
    other_lines_change_nothing(cue, start, end - 1, position, bulbs, kept)
  }
}

// The rest of this file says what a cue means, a line at a time.

// What the cue gives each bulb of a fixture that had the lights `kept`, or none if it gives
// nothing.
pub spec fn Cue.colors_at(self, position: Int, bulbs: Bulbs, kept: Lights) -> Lights {
  @given(@instructions.size, position, bulbs, kept)
}

// The same for the cue's first `count` lines.
spec fn Cue.given(self, count: Int, position: Int, bulbs: Bulbs, kept: Lights) -> Lights {
  decreases count
  claim if result is some(colors) {
    colors.size == bulbs or (kept is some(before) and colors.size == before.size)
  }

  if not 0 < count <= @instructions.size { return none }
  above = @given(count - 1, position, bulbs, kept)
  instruction = @instructions[count - 1]
  if not instruction.names(position) { return above }
  match instruction.action {
    :set(pattern) => range_list(0, bulbs).map(bulb => pattern[bulb % pattern.size])
    :dim(percent) => dimmed(above else kept, percent)
  }
}

spec fn dimmed(lights: Lights, percent: Percent) -> Lights {
  (try lights).map(color => color.dimmed(percent))
}

spec fn is_no_brighter(after: Lights, before: Lights) -> Bool {
  was = before else return after is none
  after is some(colors) and colors.size == was.size and every bulb, color in colors {
    color.red <= was[bulb].red and color.green <= was[bulb].green and color.blue <= was[bulb].blue
  }
}

// What the fixture's last `set` line gives it, if it has one.
spec fn Cue.set_at(self, position: Int, bulbs: Bulbs) -> Lights {
  pattern = try @pattern_at(position)
  range_list(0, bulbs).map(bulb => pattern[bulb % pattern.size])
}

spec fn Cue.has_no_set_from(self, start: Int, position: Int) -> Bool {
  0 <= start <= @instructions.size
    and every later in start..@instructions.size { not @instructions[later].sets(position) }
}

spec fn Instruction.names(self, position: Int) -> Bool {
  any named in @positions { named == position }
}

spec fn Instruction.sets(self, position: Int) -> Bool { @action is :set(_) and @names(position) }

// The pattern on the last `set` line that names this fixture, if any does.
spec fn Cue.pattern_at(self, position: Int) -> Pattern? {
  last = try @instructions.last_where(instruction => instruction.sets(position))
  if last.action is :set(pattern) { pattern } else { none }
}

// Whether this fixture has a bulb for each color that it's given.
pub spec fn Cue.fits(self, position: Int, bulbs: Bulbs) -> Bool {
  pattern = @pattern_at(position) else return true
  pattern.size <= bulbs
}
