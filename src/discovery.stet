// Reads the discovery reply: 03, an eight-byte descriptor from each fixture in chain order, and
// then ff.

import ./chain { Fixture }
import ./fixture { Bulbs, Hardware, Mode, Order }
import ./source { file_mistake }

const reply_kind: u8 = 3
const end_marker: u8 = 0xff  // No descriptor begins with this, so a cut-off reply is noticed.
const descriptor_size = 8

// Returns the fixtures, nearest first. A reply doesn't say what their lights are showing.
pub fn parse(text: Str) -> List<Fixture> {
  claim if succeeds { result.all(fixture => fixture.lights is none) }

  var bytes = List<u8>()
  for line in source.lines(text) { bytes.append(line.bytes()) }
  if bytes.first() != reply_kind { fail file_mistake("a discovery reply begins with 03") }

  var fixtures = List<Fixture>(), rest = bytes[1..]
  while rest.first() != end_marker {
    if rest.size < descriptor_size {
      fail file_mistake(
        "the reply is cut off after {fixtures.size.with_noun("fixture", "fixtures")}"
      )
    }

    fixtures.push(parse_descriptor(rest[..descriptor_size], fixtures.size + 1))
    rest = rest[descriptor_size..]
  }

  if rest.size > 1 {
    fail file_mistake("there are bytes after the ff that ends the reply")
  }

  fixtures
}

fn parse_descriptor(descriptor: [u8], position: Int) -> Fixture {
  require descriptor.size == descriptor_size

  order = Order.from_code(descriptor[0])
    else fail file_mistake("position {position} has an unknown color order, {descriptor[0].hex(2)}")
  mode = Mode.from_code(descriptor[1])
    else fail file_mistake("position {position} has an unknown mode, {descriptor[1].hex(2)}")
  bulbs = Bulbs.of(Int(descriptor.be16(2) else panic("a descriptor has eight bytes")))
    else fail file_mistake("position {position} has no bulbs")
  serial = descriptor.be32(4) else panic("a descriptor has eight bytes")
  Fixture { hardware: Hardware { serial, order, bulbs }, mode }
}
