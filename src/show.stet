// Turns a cue sheet's steps into the messages of a show, and writes those as text.

import ./chain { Fixture, is_wired_as, laid_over, wiring_of, yields, yields_without_resending }
import ./compose
import ./cues { Cue, ModeChange, Step }
import ./fixture { Mode }
import ./plan { Plan }
import ./records
import ./rig { Rig }
import ./source

pub data Message { bytes: List<u8>, label: Text }

pub fn encode(rig: Rig, steps: [Step]) -> List<Message> {
  // There's an opening message and one for each step, and each does just what the sheet means.
  claim if succeeds {
    result.size == steps.size + 1
      and yields_without_resending(rig.fixtures, result[0].bytes, meant(rig, steps, 0))
      and every at in 0..steps.size {
        yields_without_resending(
          meant(rig, steps, at),
          result[at + 1].bytes,
          meant(rig, steps, at + 1),
        )
      }
  }

  // A sheet is refused just if one of its cues doesn't suit the modes that are in force there.
  claim succeeds == every at in 0..steps.size { suits(steps[at], meant(rig, steps, at)) }

  // A message depends only on its own step, and on the chain that the steps above it leave.
  claim if succeeds {
    opening(rig.plan) returns _ and result[0] == opening(rig.plan) and every at in 0..steps.size {
      message_for(rig.plan, meant(rig, steps, at), steps[at]) returns own and result[at + 1] == own
    }
  }

  var fixtures = copy rig.fixtures, messages = List<Message>()
  send(edit fixtures, edit messages, opening(rig.plan))
  for done, step in steps {
    invariant fixtures == meant(rig, steps, done)
    invariant messages.size == done + 1
    invariant every at in 0..done {
      message_for(rig.plan, meant(rig, steps, at), steps[at]) returns own
        and messages[at + 1] == own
    }

    invariant every at in 0..done {
      yields_without_resending(
        meant(rig, steps, at),
        messages[at + 1].bytes,
        meant(rig, steps, at + 1),
      )
    }

    invariant every at in 0..done { suits(steps[at], meant(rig, steps, at)) }

    message = message_for(rig.plan, fixtures, step)
    send(edit fixtures, edit messages, message)
  }

  messages
}

fn message_for(plan: Plan, fixtures: [Fixture], step: Step) -> Message {
  proved require is_wired_as(fixtures, plan.wiring())

  claim succeeds == suits(step, fixtures)
  claim if succeeds {
    yields_without_resending(fixtures, result.bytes, after_step(fixtures, step))
  }

  match step {
    :cue(cue) => frame(plan, fixtures, cue)
    :mode_change(change) => setup(plan, change)
  }
}

// Each message is played on a copy of the chain, so that the next is built for the modes and the
// lights that it leaves.
fn send(edit fixtures: [Fixture], edit messages: List<Message>, take message: Message) {
  claim messages == old messages + [old message]
  claim every after: [Fixture] {
    if yields_without_resending(old fixtures, (old message).bytes, after) { fixtures == after }
  }

  message.play_on(edit fixtures)
  messages.push(message)
}

pub fn Message.play_on(self, edit fixtures: [Fixture]) {
  _ = chain.receive(edit fixtures, @bytes) catch _ {
    panic("the chain accepts every message that's composed for it")
  }
}

// This skips nobody, even if the reply has them in the right mode. A rehearsal may have changed
// their modes since the reply was saved.
fn opening(plan: Plan) -> Message {
  claim every fixtures: [Fixture] {
    if fixtures.size == plan.fixtures.size {
      yields_without_resending(fixtures, result.bytes, opened(plan, fixtures))
    }
  }

  modes = plan.fixtures.map(planned => some(planned.mode))
  Message { bytes: compose.setup(modes), label: "opening modes" }
}

fn setup(plan: Plan, change: ModeChange) -> Message {
  claim every fixtures: [Fixture] {
    if fixtures.size == plan.fixtures.size {
      yields_without_resending(fixtures, result.bytes, after_mode_change(fixtures, change))
    }
  }

  var modes = List<Mode?>.filled(plan.fixtures.size, none)
  for position in change.positions { modes[position] = change.mode }
  prove every fixtures: [Fixture] {
    if fixtures.size == plan.fixtures.size {
      compose.with_modes(fixtures, modes) == after_mode_change(fixtures, change)
    }
  }

  Message { bytes: compose.setup(modes), label: "mode {change.target} {change.mode.name}" }
}

fn frame(plan: Plan, fixtures: [Fixture], cue: Cue) -> Message {
  proved require is_wired_as(fixtures, plan.wiring())

  claim succeeds == cue_suits(cue, fixtures)
  claim if succeeds {
    yields_without_resending(fixtures, result.bytes, after_cue(fixtures, cue))
  }

  wanted = cue.wanted(plan, fixtures)
  bytes = compose.frame(fixtures, wanted.lights) catch compose.CannotShow { position } {
    name = plan.fixtures[position].name
    mode = fixtures[position].mode
    fail source.Mistake {
      line: cue.line_to_blame(wanted.origins[position]),
      message: "{name} is in {mode.name} mode here, which shows {mode.abilities}",
    }
  }

  Message { bytes, label: "cue {cue.name}" }
}

// One line for each message, between the two records.
pub fn to_text(rig: Rig, messages: [Message]) -> Text {
  var text = "// {records.made_for(wiring_of(rig.fixtures))}\n"
  for message in messages {
    text.add("{source.spaced_hex(message.bytes)}  // {message.label}\n")
  }

  text.add("// {records.end_of_show(messages.size)}\n")
  text
}

// Two sheets that begin with the same `count` steps get the same messages that far. So adding,
// removing or editing a mode line changes no frame above it.
pub proof fn later_steps_change_nothing_earlier(rig: Rig, one: [Step], other: [Step], count: Int) {
  require 0 <= count <= min(one.size, other.size), one[..count] == other[..count]

  claim if encode(rig, one) returns first and encode(rig, other) returns second {
    first[..count + 1] == second[..count + 1]
  }

  same_start_means_the_same(rig, one, other, count)
}

proof fn same_start_means_the_same(rig: Rig, one: [Step], other: [Step], count: Int) {
  require 0 <= count <= min(one.size, other.size), one[..count] == other[..count]
  decreases count

  claim every at in 0..=count { meant(rig, one, at) == meant(rig, other, at) }

  if count > 0 { same_start_means_the_same(rig, one, other, count - 1) }
}

// Whatever modes and lights the chain starts with, it accepts each message of the whole show, and
// is then as the sheet means. A fixture that no cue has set so far has the lights it started with.
pub proof fn plays_from_anywhere(rig: Rig, steps: [Step], start: [Fixture], at: Int) {
  require is_wired_as(start, rig.plan.wiring()), rig.fixtures.all(one => one.lights is none)
  require 0 <= at <= steps.size

  claim if encode(rig, steps) returns whole {
    before = if at == 0 { start } else { laid_over(meant(rig, steps, at - 1), start) }
    yields(before, whole[at].bytes, laid_over(meant(rig, steps, at), start))
  }

  if at == 0 {
    prove laid_over(meant(rig, steps, 0), start) == opened(rig.plan, start)
  } else if encode(rig, steps) returns whole {
    chain.unknown_lights_stay(
      meant(rig, steps, at - 1),
      whole[at].bytes,
      meant(rig, steps, at),
      start,
    )
  }
}

// The rest of this file says what a cue sheet means, without any bytes.

// The chain as the sheet means it to be, after the opening and the first `count` steps.
pub spec fn meant(rig: Rig, steps: [Step], count: Int) -> [Fixture] {
  decreases count
  claim is_wired_as(result, rig.plan.wiring())

  if not 0 < count <= steps.size { return opened(rig.plan, rig.fixtures) }
  after_step(meant(rig, steps, count - 1), steps[count - 1])
}

spec fn opened(plan: Plan, fixtures: [Fixture]) -> [Fixture] {
  range_list(0, min(fixtures.size, plan.fixtures.size))
    .map(at => Fixture { ..fixtures[at], mode: plan.fixtures[at].mode })
}

spec fn after_step(fixtures: [Fixture], step: Step) -> [Fixture] {
  match step {
    :cue(cue) => after_cue(fixtures, cue)
    :mode_change(change) => after_mode_change(fixtures, change)
  }
}

// A cue changes the lights of the fixtures that it names, and nothing else.
spec fn after_cue(fixtures: [Fixture], cue: Cue) -> [Fixture] {
  range_list(0, fixtures.size).map(at => {
    before = fixtures[at]
    Fixture {
      ..before,
      lights: cue.colors_at(at, before.hardware.bulbs, before.lights) else before.lights,
    }
  })
}

// A mode line changes the modes of the fixtures that it names, and nothing else.
spec fn after_mode_change(fixtures: [Fixture], change: ModeChange) -> [Fixture] {
  range_list(0, fixtures.size).map(at => {
    is_named = any position in change.positions { position == at }
    if is_named { Fixture { ..fixtures[at], mode: change.mode } } else { fixtures[at] }
  })
}

spec fn suits(step: Step, fixtures: [Fixture]) -> Bool {
  :cue(cue) = step else return true
  cue_suits(cue, fixtures)
}

spec fn cue_suits(cue: Cue, fixtures: [Fixture]) -> Bool {
  every at, fixture in fixtures {
    cue.fits(at, fixture.hardware.bulbs)
      and if cue.colors_at(at, fixture.hardware.bulbs, fixture.lights) is some(colors) {
        fixture.hardware.can_show(fixture.mode, colors)
      }
  }
}
