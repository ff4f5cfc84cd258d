// Turns a cue sheet's steps into the messages of a show, and writes those as text.

import ./chain { Fixture }
import ./compose
import ./cues { Cue, Setup, Step }
import ./fixture { Mode }
import ./plan { Plan }
import ./rig { Rig }
import ./source

pub data Message { bytes: List<u8>, label: Text }

pub fn encode(rig: Rig, steps: [Step]) -> List<Message> {
  var fixtures = copy rig.fixtures, messages = List<Message>()
  send(edit fixtures, edit messages, opening(rig.plan))
  for step in steps {
    message = match step {
      :cue(cue) => frame(rig.plan, fixtures, cue)
      :setup(change) => setup(rig.plan, change)
    }

    send(edit fixtures, edit messages, message)
  }

  messages
}

// Each message is played on a copy of the chain, so that the next is built for the modes and the
// lights that it leaves.
fn send(edit fixtures: [Fixture], edit messages: List<Message>, take message: Message) {
  _ = chain.receive(edit fixtures, message.bytes) catch _ {
    panic("the chain accepts every message that's composed for it")
  }

  messages.push(message)
}

// This skips nobody, even if the reply has them in the right mode. A rehearsal may have changed
// their modes since the reply was saved.
fn opening(plan: Plan) -> Message {
  modes = plan.fixtures.map(planned => some(planned.mode))
  Message { bytes: compose.setup(modes), label: "opening modes" }
}

fn setup(plan: Plan, change: Setup) -> Message {
  var modes = List<Mode?>.filled(plan.fixtures.size, none)
  for position in change.positions { modes[position] = change.mode }
  Message { bytes: compose.setup(modes), label: "mode {change.target} {change.mode.name}" }
}

fn frame(plan: Plan, fixtures: [Fixture], cue: Cue) -> Message {
  wanted = cue.wanted(plan)
  bytes = compose.frame(fixtures, wanted) catch compose.CannotShow { position } {
    name = plan.fixtures[position].name
    mode = fixtures[position].mode
    fail source.Mistake {
      line: cue.line_for(position),
      message: "{name} is in {mode.name} mode here, which shows {mode.abilities}",
    }
  }

  Message { bytes, label: "cue {cue.name}" }
}

// One line for each message.
pub fn to_text(messages: [Message]) -> Text {
  var text = ""
  for message in messages {
    text.add("{source.spaced_hex(message.bytes)}  // {message.label}\n")
  }

  text
}
