// Builds the messages that take a chain straight to a cue, whatever it was doing.

import ./chain { Fixture }
import ./compose
import ./fixture { Mode }
import ./show { Message }

// `target` is the chain as the whole show leaves it after the cue.
pub fn messages(target: [Fixture], cue_name: Str) -> List<Message> {
  // No lights are taken as known, so the frame skips only the fixtures that have no look.
  ready = target.map(one => Fixture { hardware: one.hardware, mode: carrying_mode(one) })
  modes_for = compose.setup(ready.map(one => some(one.mode)))
  frame = compose.frame(ready, target.map(one => one.lights)) catch _ {
    panic("pixels mode carries any look")
  }

  var sent: List<Message> = [
    Message { bytes: modes_for, label: "modes for cue {cue_name}" },
    Message { bytes: frame, label: "cue {cue_name}" },
  ]

  restored = target.map(one => mode_to_restore(one))
  if restored.any(mode => mode is not none) {
    sent.push(Message { bytes: compose.setup(restored), label: "modes after cue {cue_name}" })
  }

  sent
}

// A fixture keeps its colors through a mode change, so its own mode may not be able to send them.
fn carrying_mode(target: Fixture) -> Mode {
  look = target.lights else return target.mode
  if target.hardware.can_show(target.mode, look) { return target.mode }
  if target.hardware.can_show(:solid, look) { :solid } else { :pixels }
}

// Returns none if the fixture borrows no mode.
fn mode_to_restore(target: Fixture) -> Mode? {
  if carrying_mode(target) == target.mode { none } else { target.mode }
}
