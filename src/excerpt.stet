// Encodes the part of a show that the command line chooses.

import ./chain { Fixture }
import ./cues { Step }
import ./jump
import ./rig { Rig }
import ./show { Message }
import ./span { Chosen, Span }

// The whole sheet is encoded first, so a mistake in it is reported even outside the chosen cues.
pub fn encode(rig: Rig, steps: [Step], first: Text?, last: Text?) -> List<Message> {
  whole = show.encode(rig, steps)
  cut(rig, whole, span.choose(steps, first, last))
}

fn cut(rig: Rig, take messages: List<Message>, chosen: Span) -> List<Message> {
  if chosen.last is some(cue) { messages.truncate(count_through(cue)) }
  first = chosen.first else return messages
  later = messages.split_off(count_through(first))
  var sent = jump.messages(played(rig.fixtures, messages), first.name)
  sent.append(later)
  sent
}

// How many messages the whole show has up to this cue's frame: its opening, and one for each step.
fn count_through(cue: Chosen) -> Int { cue.at + 2 }

// The chain as these messages leave it.
fn played(start: [Fixture], messages: [Message]) -> List<Fixture> {
  var fixtures = copy start
  for message in messages { message.play_on(edit fixtures) }
  fixtures
}
