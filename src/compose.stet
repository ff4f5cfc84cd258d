// Builds the messages that take a chain from what it's doing to what's wanted.

import ./chain {
  Fixture, Lights, frame_kind, frame_sizes, setup_kind, setup_sizes, yields_without_resending,
  yields_without_resending_by,
}
import ./fixture { Mode, means }
import ./wire

// The first fixture whose mode can't carry the colors wanted for it. The position counts from 0.
pub data CannotShow { position: Int }

// Builds a frame. A fixture is skipped if nothing is wanted of it, or it already shows what is.
pub fn frame(fixtures: [Fixture], wanted: [Lights]) -> List<u8> {
  require wanted.size == fixtures.size

  claim succeeds == every i in 0..fixtures.size {
    if wanted[i] is some(colors) { fixtures[i].hardware.can_show(fixtures[i].mode, colors) }
  }

  claim if succeeds {
    yields_without_resending(fixtures, result, with_lights(fixtures, wanted))
  }

  portions = frame_portions(fixtures, wanted)
  message = [frame_kind] + wire.pack(portions)
  proof wire.packing_delivers(portions, frame_sizes(fixtures))

  // These are the portions that `yields_without_resending` asks for.
  prove yields_without_resending_by(fixtures, message, portions, with_lights(fixtures, wanted))
  message
}

fn frame_portions(fixtures: [Fixture], wanted: [Lights]) -> List<wire.Portion> {
  require wanted.size == fixtures.size

  claim if succeeds {
    result.size == fixtures.size
      and every i in 0..fixtures.size { carries(result[i], fixtures[i], wanted[i]) }
  }

  var portions = List<wire.Portion>()
  portions.reserve(fixtures.size)
  for position, fixture in fixtures {
    if wanted[position] is some(colors) and not fixture.hardware.can_show(fixture.mode, colors) {
      fail CannotShow { position }
    }

    portions.push(portion(fixture, wanted[position]))
  }

  portions
}

fn portion(fixture: Fixture, wanted: Lights) -> wire.Portion {
  claim carries(result, fixture, wanted)

  colors = try wanted
  if fixture.lights == colors { return none }
  fixture.hardware.encode(fixture.mode, colors)
}

// Builds a setup message. A fixture is skipped if it has no mode here.
pub fn setup(modes: [Mode?]) -> List<u8> {
  claim every fixtures: [Fixture] {
    if fixtures.size == modes.size {
      yields_without_resending(fixtures, result, with_modes(fixtures, modes))
    }
  }

  portions = setup_portions(modes)
  message = [setup_kind] + wire.pack(portions)
  prove every fixtures: [Fixture] {
    if fixtures.size == modes.size {
      yields_without_resending(fixtures, message, with_modes(fixtures, modes))
    }
  } by {
    wire.packing_delivers(portions, setup_sizes(fixtures))
  }

  message
}

fn setup_portions(modes: [Mode?]) -> List<wire.Portion> { modes.map(mode => mode_portion(mode)) }

fn mode_portion(mode: Mode?) -> wire.Portion { [(try mode).code] }

// The rest of this file is only for the proofs.

pub spec fn with_lights(fixtures: [Fixture], wanted: [Lights]) -> [Fixture] {
  range_list(0, fixtures.size).map(at => {
    if wanted.get(at) is some(some(colors)) {
      Fixture { ..fixtures[at], lights: colors }
    } else {
      fixtures[at]
    }
  })
}

pub spec fn with_modes(fixtures: [Fixture], modes: [Mode?]) -> [Fixture] {
  range_list(0, fixtures.size).map(at => {
    if modes.get(at) is some(some(mode)) { Fixture { ..fixtures[at], mode } } else { fixtures[at] }
  })
}

spec fn carries(portion: wire.Portion, fixture: Fixture, wanted: Lights) -> Bool {
  is_unchanged = wanted is none or wanted == fixture.lights
  bytes = portion else return is_unchanged
  not is_unchanged
    and wanted is some(colors)
    and means(fixture.hardware, fixture.mode, bytes, colors)
}
