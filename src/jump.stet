// Builds the messages that take a chain straight to a cue, whatever it was doing.

import ./chain { Fixture, is_wired_as, laid_over, wiring_of, yields, yields_without_resending }
import ./compose
import ./fixture { Mode }
import ./show { Message }

// `target` is the chain as the whole show leaves it after the cue.
pub fn messages(target: [Fixture], cue_name: Str) -> List<Message> {
  claim result.size == if target.any(one => carrying_mode(one) != one.mode) { 3 } else { 2 }

  // The first message gives every fixture its mode, whatever it was in.
  claim every start: [Fixture] {
    if is_wired_as(start, wiring_of(target)) {
      yields_without_resending(start, result[0].bytes, laid_over(prepared(target), start))
    }
  }

  // The frame skips just the fixtures that have no look.
  claim yields_without_resending(prepared(target), result[1].bytes, lit(target))
  claim if result.size == 3 {
    yields_without_resending(lit(target), result[2].bytes, target)
  } else {
    lit(target) == target
  }

  // No lights are taken as known, so the frame skips only the fixtures that have no look.
  ready = target.map(one => Fixture { hardware: one.hardware, mode: carrying_mode(one) })
  modes_for = compose.setup(ready.map(one => some(one.mode)))
  frame = compose.frame(ready, target.map(one => one.lights)) catch _ {
    panic("pixels mode carries any look")
  }

  var sent: List<Message> = [
    Message { bytes: modes_for, label: "modes for cue {cue_name}" },
    Message { bytes: frame, label: "cue {cue_name}" },
  ]

  restored = target.map(one => mode_to_restore(one))
  if restored.any(mode => mode is not none) {
    sent.push(Message { bytes: compose.setup(restored), label: "modes after cue {cue_name}" })
  }

  sent
}

// A fixture keeps its colors through a mode change, so its own mode may not be able to send them.
fn carrying_mode(target: Fixture) -> Mode {
  // The mode that's chosen can send the look, and one is only borrowed where it's needed.
  claim if target.lights is some(colors) and colors.size == target.hardware.bulbs {
    target.hardware.can_show(result, colors)
      and (result == target.mode) == target.hardware.can_show(target.mode, colors)
  }

  look = target.lights else return target.mode
  if target.hardware.can_show(target.mode, look) { return target.mode }
  if target.hardware.can_show(:solid, look) { :solid } else { :pixels }
}

// Returns none if the fixture borrows no mode.
fn mode_to_restore(target: Fixture) -> Mode? {
  if carrying_mode(target) == target.mode { none } else { target.mode }
}

// The rest of this file is only for the proofs.

// Whatever modes and lights the chain starts with, it accepts each message and ends as the target.
// On the way, each fixture has the lights that it started with, and then those that it ends with.
pub proof fn arrives_from_anywhere(target: [Fixture], cue_name: Str, start: [Fixture]) {
  require is_wired_as(start, wiring_of(target))

  claim if messages(target, cue_name) returns sent {
    yields(start, sent[0].bytes, laid_over(prepared(target), start))
      and yields(laid_over(prepared(target), start), sent[1].bytes, laid_over(lit(target), start))
      and if sent.size == 3 {
        yields(laid_over(lit(target), start), sent[2].bytes, laid_over(target, start))
      } else {
        sent.size == 2 and lit(target) == target
      }
  }

  // What each message does to the known lights carries over to any others.
  if messages(target, cue_name) returns sent {
    chain.unknown_lights_stay(prepared(target), sent[1].bytes, lit(target), start)
    if sent.size == 3 {
      // Giving back the borrowed modes changes no light.
      chain.unknown_lights_stay(lit(target), sent[2].bytes, target, start)
    }
  }
}

// What's known of the chain after the first message.
spec fn prepared(target: [Fixture]) -> [Fixture] {
  target.map(one => Fixture { ..one, mode: carrying_mode(one), lights: none })
}

// What's known of it after the frame.
spec fn lit(target: [Fixture]) -> [Fixture] {
  target.map(one => Fixture { ..one, mode: carrying_mode(one) })
}
