import ./chain { Lights }
import ./fixture { Color, Hardware }
import ./source

const gray = Color { red: 0x40, green: 0x40, blue: 0x40 }
const gold = Color { red: 0xff, green: 0xb3, blue: 0x00 }

fn lamp(mode: Mode, take lights: Lights) -> Fixture {
  Fixture { hardware: Hardware { serial: 1, order: :grb, bulbs: 2 }, mode, lights }
}

fn hex_for(target: [Fixture]) -> List<Text> {
  messages(target, "a").map(message => source.spaced_hex(message.bytes))
}

test "a mode that carries the look is kept, even if another would take fewer bytes" {
  expect hex_for([lamp(:white, [gray, gray])]) == ["02 00 00", "01 00 40"]
  expect hex_for([lamp(:solid, [gray, gray])]) == ["02 00 01", "01 00 40 40 40"]
  expect hex_for([lamp(:pixels, [gold, gold])]) == ["02 00 02", "01 00 b3 ff 00 b3 ff 00"]
}

test "solid is borrowed for one color, and pixels for several" {
  expect hex_for([lamp(:white, [gold, gold])]) == ["02 00 01", "01 00 b3 ff 00", "02 00 00"]

  mode = each(Mode.white, Mode.solid)
  expect hex_for([lamp(mode, [gray, gold])])
    == ["02 00 02", "01 00 40 40 40 b3 ff 00", "02 00 {mode.code.hex(2)}"]
}

test "a fixture that no cue has set gets its mode, and no colors" {
  expect hex_for([lamp(:white, none)]) == ["02 00 00", "01"]
  expect hex_for([lamp(:pixels, none), lamp(:white, [fixture.off, fixture.off])])
    == ["02 00 02 00 00", "01 01 00 00"]
}
