import ./fixture { Color, Hardware, Order }

const blush = Color { red: 0xf4, green: 0xa6, blue: 0xc0 }
const gold = Color { red: 0xff, green: 0xb3, blue: 0x00 }

fn lamp(order: Order, mode: Mode, take lights: Lights = none) -> Fixture {
  Fixture { hardware: Hardware { serial: 1, order, bulbs: 2 }, mode, lights }
}

test "a frame has each fixture's bytes in its own order and mode" {
  fixtures = [lamp(:rgb, :solid), lamp(:bgr, :pixels)]
  wanted: List<Lights> = [[blush, blush], [blush, gold]]
  expect frame(fixtures, wanted) == [1, 0, 0xf4, 0xa6, 0xc0, 0, 0xc0, 0xa6, 0xf4, 0x00, 0xb3, 0xff]

  var after = copy fixtures
  hops = chain.receive(edit after, frame(fixtures, wanted))
  expect hops.all(hop => hop.taken is not none)
  expect after == [lamp(:rgb, :solid, [blush, blush]), lamp(:bgr, :pixels, [blush, gold])]
}

test "fixtures that are left out or already right are skipped" {
  fixtures = [lamp(:rgb, :solid), lamp(:rgb, :solid, [gold, gold]), lamp(:rgb, :solid)]
  expect frame(fixtures, [none, [gold, gold], [gold, gold]]) == [1, 2, 0, 0xff, 0xb3, 0x00]
}

test "colors that the mode can't carry are refused, even if they're already showing" {
  fixtures = [lamp(:rgb, :pixels), lamp(:rgb, :solid, [blush, gold])]
  expect frame(fixtures, [[blush, gold], [blush, gold]]) fails CannotShow { position: 1 }
}

test "a setup message has a mode for each fixture that's named" {
  modes: List<Mode?> = [none, :pixels, :white]
  expect setup(modes) == [2, 1, 0, 2, 0, 0]

  var after = List.filled(3, lamp(:rgb, :solid, [gold, gold]))
  _ = chain.receive(edit after, setup(modes))
  expect after == [Mode.solid, :pixels, :white].map(mode => lamp(:rgb, mode, [gold, gold]))
}
