const blush = Color { red: 0xf4, green: 0xa6, blue: 0xc0 }
const gold = Color { red: 0xff, green: 0xb3, blue: 0x00 }

fn two_bulbs(order: Order) -> Hardware { Hardware { serial: 1, order, bulbs: 2 } }

test "the bytes come in the order that the name spells" {
  order = each(Order.all)
  initials = Color { red: 'r', green: 'g', blue: 'b' }
  expect two_bulbs(order).encode(:solid, [initials, initials]) == order.name.bytes
  expect two_bulbs(order).decode(:solid, order.name) == [initials, initials]
}

test "each mode's bytes, worked by hand" {
  hardware = two_bulbs(:grb)
  expect hardware.encode(:white, [gray(0x40), gray(0x40)]) == [0x40]
  expect hardware.encode(:solid, [blush, blush]) == [0xa6, 0xf4, 0xc0]
  expect hardware.encode(:pixels, [blush, gold]) == [0xa6, 0xf4, 0xc0, 0xb3, 0xff, 0x00]
}

test "a mode can't show what its bytes can't hold" {
  hardware = two_bulbs(:rgb)
  expect not hardware.can_show(:white, [blush, blush])
  expect not hardware.can_show(:white, [gray(1), gray(2)])
  expect not hardware.can_show(:solid, [blush, gold])
  expect not hardware.can_show(:pixels, [blush])
}

test "any bytes decode to colors that encode to the same bytes" (
  order: Order,
  mode: Mode,
  supply: [u8; 6],
) {
  hardware = two_bulbs(order)
  bytes = supply[..hardware.portion_size(mode)]
  expect hardware.encode(mode, hardware.decode(mode, bytes)) == bytes
}

test "dimming rounds to the nearest whole number, with halves going up" {
  expect gold.dimmed(50) == Color { red: 0x80, green: 0x5a, blue: 0x00 }
  expect Color { red: 49, green: 50, blue: 250 }.dimmed(1) == Color { red: 0, green: 1, blue: 3 }
  expect blush.dimmed(100) == blush and blush.dimmed(0) == off
}
