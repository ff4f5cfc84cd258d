import ./plan
import ./rig as rigs

// The plan starts the arch in solid mode, but it reports pixels mode.
fn preview(messages: Str, view: View = View {}, arch_bulbs: Int = 3) -> Text {
  planned =
    plan.parse("fixture arch 00000001 grb {arch_bulbs} solid\nfixture Sofía 00000002 rgb 1 white")
  found = planned.fixtures.map(one => Fixture { hardware: one.hardware, mode: :pixels })
  var player = Player(rigs.verify(planned, found), view), text = ""
  for line in source.lines(messages) { text.add(player.play(line)) }
  text
}

fn complaint(messages: Str) -> Text {
  _ = preview(messages) catch source.Mistake(mistake) { return mistake.message }
  "accepted"
}

test "each message is decoded in the modes that the chain has by then" {
  expect preview("01 00 010203 000000 010203 // stripes\n02 01 00 00\n01 01 00 40") == """
    Frame on line 1: stripes
      arch   pixels  set      #020103 off, repeating
      Sofía  pixels  skipped  not set yet
    Setup on line 2
      Sofía  white  now takes 1 byte
    Frame on line 3
      arch   pixels  skipped  #020103 off, repeating
      Sofía  white   set      #404040

    """
}

test "the hops show what each fixture takes and forwards" {
  expect preview("02 02\n01 00 010203 040506 070809 00 0a0b0c", View { shows_hops: true }) == """
    Setup on line 1
      arch   skips  forwards 02 01
      Sofía  skips  forwards 02

    Frame on line 2
      arch   takes 01 02 03 04 05 06 07 08 09  forwards 01 00 0a 0b 0c
      Sofía  takes 0a 0b 0c                    forwards 01

      arch   pixels  set  #020103 #050406 #080709
      Sofía  pixels  set  #0a0b0c

    """
}

test "on a color terminal, each row begins with its bulbs" {
  frame = "01 00 010203 000000 010203"
  lit = "\u{1b}[0;38;2;2;1;3m●\u{1b}[0m"
  expect preview(frame, View { palette: :true_color }) == """
    Frame on line 1
      {lit}·{lit}  arch   pixels  set      #020103 off, repeating
      ?    Sofía  pixels  skipped  not set yet

    """
  expect preview(frame, View { palette: :no_color }) == preview(frame)
}

test "a terminal with fewer colors gets the bulbs too" {
  palette: ColorSupport = each(:ansi16, :ansi256)
  expect preview("01 00 ff0000 000000 ff0000", View { palette }).count("●") == 2
}

test "a terminal draws a fixture's first 24 bulbs, and the text describes them all" {
  (bulbs, drawn) = each((2, 2), (23, 23), (24, 24), (25, 24), (200, 24))

  // Each bulb's blue is its number, so the drawing shows which were chosen.
  numbers = List.filled_by(bulbs, index => index + 1)
  colors = numbers.map(number => "0000{number.hex(2)}")
  drawing = numbers[..drawn].map(number => "\u{1b}[0;38;2;0;0;{number}m●").join("") + "\u{1b}[0m"
  padding = " ".repeat(drawn - 1)
  expect preview("01 01 00 000000\n01 00 {colors.join(" ")}", View { palette: :true_color }, bulbs)
    == """
      Frame on line 1
        {"?".repeat(drawn)}  arch   pixels  skipped  not set yet
        ·{padding}  Sofía  pixels  set      off
      Frame on line 2
        {drawing}  arch   pixels  set      #{colors.join(" #")}
        ·{padding}  Sofía  pixels  skipped  off

      """
}

test "a message that doesn't suit the chain is refused" {
  expect complaint("07") == "a message begins with 01 for a frame, or 02 for a setup"
  expect complaint("02 01 00 09") == "Sofía gets an unknown mode, 09"
  expect complaint("01 00 010203") == "arch takes 9 bytes, but gets 3"
  expect complaint("01 03") == "the message goes on past the last fixture"
}

test "the pattern is the shortest that repeats to give the colors" (first: Bool, rest: List<Bool>) {
  colors = ([first] + rest).map(is_lit => Color { ..fixture.off, red: if is_lit { 1 } else { 0 } })
  var length = 1
  while List.filled_by(colors.size, at => colors[at % length]) != colors { length += 1 }
  expect pattern_length(colors) == length
}
