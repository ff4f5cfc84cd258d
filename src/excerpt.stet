// Encodes the part of a show that the command line chooses.

import ./cues { Step }
import ./rig { Rig }
import ./show { Message }
import ./span

// The whole sheet is encoded first, so a mistake in it is reported even outside the chosen cues.
pub fn encode(rig: Rig, steps: [Step], to: Text?) -> List<Message> {
  var messages = show.encode(rig, steps)
  if to is some(typed) { messages.truncate(count_through(span.find(steps, typed))) }
  messages
}

// How many messages the whole show has up to this cue's frame: its opening, and one for each step.
fn count_through(cue: span.Chosen) -> Int { cue.at + 2 }
