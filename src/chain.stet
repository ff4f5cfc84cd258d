// What a chain of fixtures does with a message. It sees only the bytes, as the real one does.

import ./fixture { Color, Hardware, Mode, means }
import ./wire

// A message's first byte, which every fixture forwards as it is.
pub const frame_kind: u8 = 1  // A portion is colors, in the fixture's current mode.
pub const setup_kind: u8 = 2  // A portion is one byte, the fixture's new mode.

// A color for each bulb, or none if that isn't known or isn't given.
pub type Lights = List<Color>?

pub data Fixture { hardware: Hardware, mode: Mode, lights: Lights = none }

pub type Fault = unknown_kind | unknown_mode(position: Int, code: u8)

// Each fixture's hardware, nearest first. No message changes this.
pub fn wiring_of(chain: [Fixture]) -> List<Hardware> {
  claim is_wired_as(chain, result)

  chain.map(fixture => fixture.hardware)
}

// Whether the chain has just this hardware, in this order, whatever its modes and lights.
pub spec fn is_wired_as(chain: [Fixture], wiring: [Hardware]) -> Bool {
  chain.size == wiring.size and every at in 0..chain.size { chain[at].hardware == wiring[at] }
}

// Passes a message down the chain, and returns what happened at each hop.
pub fn receive(edit chain: [Fixture], message: [u8]) -> List<wire.Hop> {
  // Whoever wrote the message, the hops are the ones that its bytes make, and each fixture acts on
  // just the bytes that it takes.
  claim if succeeds {
    if message[0] == frame_kind {
      wire.travels(message[1..], frame_sizes(old chain), result)
        and every i in 0..chain.size { took_colors((old chain)[i], result[i].taken, chain[i]) }
    } else {
      message[0] == setup_kind
        and wire.travels(message[1..], setup_sizes(old chain), result)
        and every i in 0..chain.size { took_mode((old chain)[i], result[i].taken, chain[i]) }
    }
  }

  // A message that's right by the protocol is accepted, and does just what the protocol says.
  claim every after: [Fixture] {
    if yields(old chain, message, after) { succeeds and chain == after }
  }

  // A frame that resends nothing skips just the fixtures that it doesn't change.
  claim every after: [Fixture] {
    if yields_without_resending(old chain, message, after) and message[0] == frame_kind {
      succeeds
        and every i in 0..chain.size { (result[i].taken is none) == (chain[i] == (old chain)[i]) }
    }
  }

  kind = message.first() else fail Fault.unknown_kind
  if kind == frame_kind { return receive_frame(edit chain, message[1..]) }
  if kind == setup_kind { return receive_setup(edit chain, message[1..]) }
  fail Fault.unknown_kind
}

pub fn frame_sizes(chain: [Fixture]) -> List<Size> {
  chain.map(fixture => fixture.hardware.portion_size(fixture.mode))
}

pub fn setup_sizes(chain: [Fixture]) -> List<Size> { List.filled(chain.size, 1) }

fn receive_frame(edit chain: [Fixture], body: [u8]) -> List<wire.Hop> {
  // No frame, however it's damaged, changes a mode.
  claim every i in 0..chain.size { chain[i].mode == (old chain)[i].mode }

  claim every portions: [wire.Portion] {
    if wire.delivers(body, frame_sizes(old chain), portions, 0) {
      succeeds and every i in 0..chain.size {
        result[i].taken == portions[i] and took_colors((old chain)[i], portions[i], chain[i])
      }
    }
  }

  hops = wire.unpack(body, frame_sizes(chain))
  for at, hop in hops {
    edit fixture = chain[at]
    if hop.taken is some(bytes) {
      fixture.lights = fixture.hardware.decode(fixture.mode, bytes)
    }
  }

  hops
}

fn receive_setup(edit chain: [Fixture], body: [u8]) -> List<wire.Hop> {
  // No setup message, however it's damaged, changes a light.
  claim every i in 0..chain.size { chain[i].lights == (old chain)[i].lights }

  claim every portions: [wire.Portion] {
    if wire.delivers(body, setup_sizes(old chain), portions, 0)
        and portions.all(portion => is_mode_or_skip(portion)) {
      succeeds and every i in 0..chain.size { took_mode((old chain)[i], portions[i], chain[i]) }
    }
  }

  hops = wire.unpack(body, setup_sizes(chain))
  for at, hop in hops {
    if hop.taken is some(bytes) {
      chain[at].mode =
        Mode.from_code(bytes[0]) else fail Fault.unknown_mode(position: at, code: bytes[0])
    }
  }

  hops
}

// The rest of this file is only for the proofs.

// Whether the protocol has this message take a chain from `before` to `after`.
pub spec fn yields(before: [Fixture], message: [u8], after: [Fixture]) -> Bool {
  any portions: [wire.Portion] { yields_by(before, message, portions, after) }
}

spec fn yields_by(
  before: [Fixture],
  message: [u8],
  portions: [wire.Portion],
  after: [Fixture],
) -> Bool {
  if message.size == 0 or portions.size != before.size or after.size != before.size { return false }
  if message[0] == frame_kind {
    wire.delivers(message[1..], frame_sizes(before), portions, 0)
      and every i in 0..before.size { took_colors(before[i], portions[i], after[i]) }
  } else {
    message[0] == setup_kind
      and wire.delivers(message[1..], setup_sizes(before), portions, 0)
      and every i in 0..before.size { took_mode(before[i], portions[i], after[i]) }
  }
}

// The same, except that a frame mustn't send a fixture the colors that `before` says it has. This
// holds of the chain as it's known, whose lights start as none. Only `yields` holds of the real
// one, where a fixture may happen to be showing its first colors already.
pub spec fn yields_without_resending(before: [Fixture], message: [u8], after: [Fixture]) -> Bool {
  any portions: [wire.Portion] {
    yields_without_resending_by(before, message, portions, after)
  }
}

pub spec fn yields_without_resending_by(
  before: [Fixture],
  message: [u8],
  portions: [wire.Portion],
  after: [Fixture],
) -> Bool {
  yields_by(before, message, portions, after)
    and if message[0] == frame_kind {
      every i in 0..before.size { portions[i] is none or after[i] != before[i] }
    }
}

// The chain `known`, with any lights that it doesn't give left as they are in `start`.
pub spec fn laid_over(known: [Fixture], start: [Fixture]) -> [Fixture] {
  range_list(0, min(known.size, start.size))
    .map(at => Fixture { ..known[at], lights: known[at].lights else start[at].lights })
}

// A message does the same whatever the lights that weren't known turn out to be, though it may then
// resend them.
pub proof fn unknown_lights_stay(
  before: [Fixture],
  message: [u8],
  after: [Fixture],
  start: [Fixture],
) {
  require yields_without_resending(before, message, after), start.size == before.size

  claim yields(laid_over(before, start), message, laid_over(after, start))
}

spec fn took_colors(before: Fixture, portion: wire.Portion, after: Fixture) -> Bool {
  bytes = portion else return after == before
  after.hardware == before.hardware
    and after.mode == before.mode
    and after.lights is some(colors)
    and means(before.hardware, before.mode, bytes, colors)
}

spec fn took_mode(before: Fixture, portion: wire.Portion, after: Fixture) -> Bool {
  bytes = portion else return after == before
  after.hardware == before.hardware and after.lights == before.lights and bytes == [after.mode.code]
}

spec fn is_mode_or_skip(portion: wire.Portion) -> Bool {
  bytes = portion else return true
  bytes.size == 1 and Mode.from_code(bytes[0]) is not none
}
