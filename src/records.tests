const first = "// made for: 00a15c01 grb 2, 00c30023 brg 1000"
const last = "// end of show: 2 messages"

const wiring: List<Hardware> = [
  Hardware { serial: 0xa15c01, order: :grb, bulbs: 2 },
  Hardware { serial: 0xc30023, order: :brg, bulbs: 1000 },
]

fn complaint(lines: [Str]) -> Text {
  _ = parse(lines.join("\n")) catch mistake {
    return mistake.message.trim_prefix("the show is incomplete or damaged: ")
  }

  "accepted"
}

test "blank lines, other comments and CRLF do no harm" {
  ending = each("\n", "\r\n")
  lines = ["\u{feff}// Sofía", "", first, "// made for Sofía", "01", "", "02", "//", last, "// ok"]
  text = lines.join(ending) + ending
  show = parse(text)
  expect show.made_for == wiring
  expect show.messages.map(line => line.number) == [5, 7]
}

test "a record is found whatever spaces it has" {
  gap = each("  ", "\t", "\u{a0}")
  text = " {first} \n01\n02\n{last}".replace(" ", gap)
  expect parse(text).made_for == wiring
  expect parse("{first}\n01\n02\n{last}".replace("// ", "//")).made_for == wiring
}

test "a comment is only a record if it's alone on its line, and begins with the label" {
  text = "// not made for: us\n01 {first}\n02 {last}\n// the end of show: 9 messages"
  show = parse(text)
  expect show.made_for is none and show.messages.size == 2
}

test "the records have to be around every message, once each" {
  no_start = "it doesn't begin with 'made for:'"
  expect complaint(["01", "02", last]) == no_start
  expect complaint(["01", first, "02", last]) == no_start
  expect complaint([last, "01", "02", first]) == no_start

  no_end = "it doesn't end with 'end of show:'"
  expect complaint([first]) == no_end
  expect complaint([first, "01", "02"]) == no_end
  expect complaint([first, "01", last, "02"]) == no_end
  expect complaint([first, "01", "02", last, "01"]) == no_end

  too_many = "it has more than two records"
  expect complaint([first, first, "01", "02", last]) == too_many
  expect complaint([first, "01", "02", last, last]) == too_many
  expect complaint([first, "01", "02", last, first, "01", "02", last]) == too_many
}

test "the count has to be right" {
  expect complaint([first, "01", last]) == "it should have 2 messages, but has 1"
  expect complaint([first, "01", "01", "02", last]) == "it should have 2 messages, but has 3"
  expect complaint([first, "01", "// end of show: 1 {each("message", "messages")}"]) == "accepted"
}

test "a malformed first record is refused" {
  rest = each(
    "",
    " Sofía",
    "00a15c01 grb 2",
    " 00a15c01 grb",
    " 00a15c01 grb 2 solid",
    " 00a15c01 grb 2,",
    " 00a15c01 grb 2 00c30023 brg 4",
    " a15c01 grb 2",
    " 00A15C01 grb 2",
    " 00a15c01 grg 2",
    " 00a15c01 grb 0",
    " 00a15c01 grb 02",
    " 00a15c01 grb 1,000",
    " 00a15c01 grb 65536",
  )

  expect complaint(["// made for:{rest}", "01", "02", last]) == "the record on line 1 can't be read"
}

test "a malformed last record is refused" {
  rest = each(
    "",
    " 2",
    " 2 message",
    " 2 messages sent",
    " two messages",
    " +2 messages",
    " 02 messages",
    " 99999999999999999999 messages",
  )

  expect complaint([first, "01", "02", "// end of show:{rest}"])
    == "the record on line 4 can't be read"
}

// Capitalizes the characters at these positions, which count on around the line.
fn with_capitals(line: Str, positions: [u8]) -> Text {
  var chars: List<Text> = line.char_list().map(char => "{char}")
  for position in positions {
    at = Int(position) % chars.size
    chars[at] = chars[at].upper_ascii()
  }

  chars.join("")
}

test "a record with capitals anywhere is still found, and is refused" (positions: List<u8>) {
  record = each(first, last, "// end of show: 1 message").replace(" ", each(" ", "\u{a0}"))
  changed = with_capitals(record, positions)
  if changed != record {
    expect complaint([changed, "01", "02"]) == "the record on line 1 can't be read"
    expect complaint([first, "01", changed, "02", last]) == "the record on line 3 can't be read"
    expect complaint([first, "01 {changed}", "02", last]) == "accepted"
  }
}

test "the records read back as they were written" (
  nearest: Hardware,
  others: List<Hardware>,
  count: u8,
) {
  written = [nearest] + others
  text = "// {made_for(written)}\n01\n{"02\n".repeat(count)}// {end_of_show(Int(count) + 1)}\n"
  expect parse(text).made_for == written
}
