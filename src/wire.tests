fn taken(body: [u8], sizes: [Size]) -> List<Portion> { unpack(body, sizes).map(hop => hop.taken) }

fn after_skipping(count: Size) -> List<Portion> {
  var portions = List<Portion>.filled(count, none)
  portions.push([7])
  portions
}

test "bodies, worked by hand" {
  expect pack([]) == []
  expect pack([[1, 2, 3], [4]]) == [0, 1, 2, 3, 0, 4]
  expect pack([none, none, [9], none, [0]]) == [2, 0, 9, 1, 0, 0]
}

test "skips at the end aren't sent" {
  expect pack([[9], none, none]) == [0, 9]
  expect pack([none, none]) == []
}

test "a long run of skips takes several counts" {
  expect pack(after_skipping(255)) == [255, 0, 7]
  expect pack(after_skipping(256)) == [255, 1, 0, 7]
  expect pack(after_skipping(510)) == [255, 255, 0, 7]

  count = each(254, 255, 256, 510, 511)
  portions = after_skipping(count)
  expect taken(pack(portions), List<Size>.filled(count + 1, 1)) == portions
}

test "each fixture lowers the skip count that it forwards" {
  body: List<u8> = [2, 0, 9]
  hops = unpack(body, [3, 3, 1])
  expect hops.map(hop => hop.forwarded.skip) == [1, 0, 0]
  expect hops.map(hop => hop.forwarded.size()) == [3, 2, 0]
}

test "a body that doesn't fit the chain is refused" {
  expect taken([1, 0, 5, 5], [1, 3]) fails :cut_short(1, 3, 2)
  expect taken([0, 5, 0, 5], [1]) fails :left_over
  expect taken([3], [1, 1]) fails :left_over
}

test "each fixture takes what was packed for it" (portions: List<Portion>, skipped_size: u8) {
  var sizes = List<Size>()
  for portion in portions { sizes.push(portion?.size else Int(skipped_size)) }
  expect taken(pack(portions), sizes) == portions
}
