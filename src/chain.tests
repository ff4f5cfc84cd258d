const red = Color { red: 255, green: 0, blue: 0 }
const green = Color { red: 0, green: 255, blue: 0 }

fn two_fixtures() -> List<Fixture> {
  [
    Fixture { hardware: Hardware { serial: 1, order: :rgb, bulbs: 1 }, mode: :solid },
    Fixture { hardware: Hardware { serial: 2, order: :grb, bulbs: 2 }, mode: :solid },
  ]
}

fn after(messages: List<List<u8>>) -> List<Fixture> {
  var chain = two_fixtures()
  for message in messages { _ = receive(edit chain, message) }
  chain
}

test "the same bytes are different colors in different orders" {
  chain = after([[1, 0, 255, 0, 0, 0, 255, 0, 0]])
  expect chain[0].lights == [red]
  expect chain[1].lights == [green, green]
}

test "a skipped fixture keeps its lights" {
  chain = after([[1, 0, 255, 0, 0], [1, 1, 0, 255, 0, 0], [1]])
  expect chain[0].lights == [red]
  expect chain[1].lights == [green, green]
}

test "a setup message changes how many bytes later frames take, and no light" {
  solid: List<u8> = [1, 1, 0, 255, 0, 0]
  to_pixels: List<u8> = [2, 1, 0, 2]
  pixels: List<u8> = [1, 1, 0, 0, 255, 0, 255, 0, 0]
  expect after([solid, to_pixels])[1].lights == [green, green]
  expect after([solid, to_pixels, pixels])[1].lights == [red, green]
  expect after([to_pixels, solid]) fails wire.Fault.cut_short(1, 6, 3)
  expect after([pixels]) fails wire.Fault.left_over
}

test "an unknown kind or mode is refused" {
  expect after([[]]) fails Fault.unknown_kind
  expect after([[9, 0, 1, 2, 3]]) fails Fault.unknown_kind
  expect after([[2, 1, 0, 3]]) fails Fault.unknown_mode(1, 3)
}

test "no message crashes the chain" (is_frame: Bool, body: List<u8>) {
  kind: List<u8> = [if is_frame { frame_kind } else { setup_kind }]
  _ = after([kind + body]) catch _ { return }
}
