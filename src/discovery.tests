fn complaint(text: Str) -> Text {
  _ = parse(text) catch mistake { return mistake.message }
  "accepted"
}

test "a reply, worked by hand" {
  expect parse("03 ff") == []
  expect parse("03\n02 01 01 2c ff a1 5c 01 // the arch\n0500000100000007 ff") == [
    Fixture { hardware: Hardware { serial: 0xffa15c01, order: :grb, bulbs: 300 }, mode: :solid },
    Fixture { hardware: Hardware { serial: 7, order: :bgr, bulbs: 1 }, mode: :white },
  ]
}

test "a damaged reply is refused" {
  expect complaint("") == "a discovery reply begins with 03"
  expect complaint("01 ff") == "a discovery reply begins with 03"
  expect complaint("03 0000000100000007") == "the reply is cut off after 1 fixture"
  expect complaint("03 0600000100000007 ff") == "position 1 has an unknown color order, 06"
  expect complaint("03 0003000100000007 ff") == "position 1 has an unknown mode, 03"
  expect complaint("03 0000000000000007 ff") == "position 1 has no bulbs"
  expect complaint("03 ff 00") == "there are bytes after the ff that ends the reply"
  expect complaint("03 ff 03 ff") == "there are bytes after the ff that ends the reply"
}

test "a reply that's cut off anywhere isn't taken for a shorter chain" {
  whole = "030000ffffffffffff0000ffffffffffffff"
  expect complaint(whole) == "accepted"
  expect complaint(whole[..each(0..whole.size)]) != "accepted"
}
