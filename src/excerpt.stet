// Encodes the part of a show that the command line chooses.

import ./chain { Fixture, yields_without_resending }
import ./cues { Step }
import ./jump
import ./rig { Rig }
import ./show { Message, meant }
import ./span { Chosen, Span }

// The whole sheet is encoded first, so a mistake in it is reported even outside the chosen cues.
pub fn encode(rig: Rig, steps: [Step], first: Text?, last: Text?) -> List<Message> {
  claim succeeds
    == (show.encode(rig, steps) returns _ and span.choose(steps, first, last) returns _)

  // Any jump is to the chain as the sheet means it there, and all the rest is the whole show's.
  claim if succeeds
      and show.encode(rig, steps) returns all
      and span.choose(steps, first, last) returns chosen {
    end = if chosen.last is some(cue) { cue.at + 2 } else { all.size }
    if chosen.first is some(cue) {
      result == jump.messages(meant(rig, steps, cue.at + 1), cue.name) + all[cue.at + 2..end]
    } else {
      result == all[..end]
    }
  }

  whole = show.encode(rig, steps)
  cut(rig, whole, span.choose(steps, first, last))
}

fn cut(rig: Rig, take messages: List<Message>, chosen: Span) -> List<Message> {
  if chosen.last is some(cue) { messages.truncate(count_through(cue)) }
  first = chosen.first else return messages
  later = messages.split_off(count_through(first))
  var sent = jump.messages(played(rig, messages), first.name)
  sent.append(later)
  sent
}

// How many messages the whole show has up to this cue's frame: its opening, and one for each step.
fn count_through(cue: Chosen) -> Int { cue.at + 2 }

// The chain as these messages leave it.
fn played(rig: Rig, messages: [Message]) -> List<Fixture> {
  claim every steps: [Step] {
    if begins_show(rig, steps, messages) { result == meant(rig, steps, messages.size - 1) }
  }

  var fixtures = copy rig.fixtures
  for done, message in messages {
    invariant every steps: [Step] {
      if begins_show(rig, steps, messages) {
        fixtures == if done == 0 { rig.fixtures } else { meant(rig, steps, done - 1) }
      }
    }

    message.play_on(edit fixtures)
  }

  fixtures
}

// Whether these messages open the show, and then do what its first steps mean.
spec fn begins_show(rig: Rig, steps: [Step], messages: [Message]) -> Bool {
  messages.size > 0
    and yields_without_resending(rig.fixtures, messages[0].bytes, meant(rig, steps, 0))
    and every at in 1..messages.size {
      yields_without_resending(meant(rig, steps, at - 1), messages[at].bytes, meant(rig, steps, at))
    }
}
