// Reads the discovery reply: 03, eight bytes from each fixture in chain order, and then ff.

import ./chain { Fixture }
import ./fixture { Bulbs, Hardware, Mode, Order }
import ./source

const reply_kind: u8 = 3
const end_marker: u8 = 0xff  // No record begins with this, so a reply that's cut off is noticed.
const record_size = 8

// Returns the fixtures, nearest first. A reply doesn't say what their lights are showing.
pub fn parse(text: Str) -> List<Fixture> {
  claim if succeeds { result.all(fixture => fixture.lights is none) }

  var bytes = List<u8>()
  for line in source.lines(text) { bytes.append(line.bytes()) }
  if bytes.first() != reply_kind { fail damaged("a discovery reply begins with 03") }

  var fixtures = List<Fixture>(), rest = bytes[1..]
  while rest.first() != end_marker {
    if rest.size < record_size {
      fail damaged("the reply is cut off after {fixtures.size.with_noun("fixture", "fixtures")}")
    }

    fixtures.push(parse_record(rest[..record_size], fixtures.size + 1))
    rest = rest[record_size..]
  }

  if rest.size > 1 {
    fail damaged("there are bytes after the ff that ends the reply")
  }

  fixtures
}

fn parse_record(record: [u8], position: Int) -> Fixture {
  require record.size == record_size

  order = Order.from_code(record[0])
    else fail damaged("position {position} has an unknown color order, {record[0].hex(2)}")
  mode = Mode.from_code(record[1])
    else fail damaged("position {position} has an unknown mode, {record[1].hex(2)}")
  bulbs = Bulbs.of(Int(record.be16(2) else panic("a record has eight bytes")))
    else fail damaged("position {position} has no bulbs")
  serial = record.be32(4) else panic("a record has eight bytes")
  Fixture { hardware: Hardware { serial, order, bulbs }, mode }
}

fn damaged(message: Str) -> source.Mistake { source.Mistake { line: none, message } }
