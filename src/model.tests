// Checks whole shows against fixtures that are modeled from README.md's protocol. The model shares
// no code with the program: it copies the message at every hop, and finds each color's byte from
// the letters of its order.
import codec
import server/scenarios { read_file, run_command }
import ./main

type Order = rgb | rbg | grb | gbr | brg | bgr
type Mode = white | solid | pixels
type BulbCount = Int where 1 <= it <= 3

// With so few colors, a cue often repeats what a fixture already shows.
table Shade | hex: Str {
  black     | "000000"
  gray      | "404040"
  rose      | "e0457b"
  sky       | "0102ff"
}

// The mode that a fixture is really in may be neither the planned one nor the one it reported.
data Lamp { order: Order, bulbs: BulbCount, planned: Mode, reported: Mode, actual: Mode }

data Paint { target: u8, shades: [Shade; 3] }
type Step = cue(List<Paint>) | change(target: u8, mode: Mode)

// A mode, and a color in hex for each bulb, or no colors before the first frame that sets them.
data State { mode: Mode, colors: List<Text> = [] }

// Takes this fixture's part from the front of the message, and returns whether it had one.
fn hop(lamp: Lamp, edit state: State, edit message: List<u8>) -> Bool {
  if message.size == 1 { return false }
  if message[1] > 0 {
    message[1] -= 1
    if message[1] == 0 { message.remove_range(1, 2) }
    return false
  }

  if message[0] == 2 {
    state.mode = Mode.all[message[2]]
    message.remove_range(1, 3)
    return true
  }

  size = match state.mode {
    :white => 1
    :solid => 3
    :pixels => 3 * lamp.bulbs
  }

  own = copy message[2..2 + size]
  message.remove_range(1, 2 + size)
  state.colors = List.filled_by(lamp.bulbs, bulb => codec.hex("rgb".bytes.map(letter => {
    place = lamp.order.name.find(letter) else panic("an order has all three letters")
    match state.mode {
      :white => own[0]
      :solid => own[place]
      :pixels => own[3 * bulb + place]
    }
  })))

  true
}

// The colors nearest to these that the mode can show, since a sheet with others would be refused.
fn showable(shades: [Shade], mode: Mode, bulbs: Int) -> List<Text> {
  List.filled_by(bulbs, bulb => match mode {
    :white => if shades[0] is :black { "000000" } else { "404040" }
    :solid => "{shades[0].hex}"
    :pixels => "{shades[bulb].hex}"
  })
}

// Returns the cue sheet, and the states that it means the chain to be in after each message.
fn write_sheet(lamps: [Lamp], steps: [Step]) -> (Text, List<List<State>>) {
  var sheet = "", states = lamps.map(lamp => State { mode: lamp.planned })
  var history: List<List<State>> = [states]
  for step in steps {
    match step {
      :change(target, mode) => {
        at = Int(target) % lamps.size
        sheet.add("mode lamp{at} {mode.name}\n")
        states[at].mode = mode
      }
      :cue(paints) => {
        sheet.add("cue next\n")
        for paint in paints {
          at = Int(paint.target) % lamps.size
          states[at].colors = showable(paint.shades, states[at].mode, lamps[at].bulbs)
          sheet.add("set lamp{at} #{states[at].colors.join(" #")}\n")
        }
      }
    }

    history.push(states)
  }

  (sheet, history)
}

// Reads the colors back from a fixture's row in the preview of a frame.
fn previewed(row: Str, bulbs: Int) -> List<Text> {
  if row.ends_with("not set yet") { return [] }
  words = row.trim_suffix(", repeating").words().list()
  pattern = words[3..]
  List.filled_by(
    bulbs,
    bulb => pattern[bulb % pattern.size].replace("off", "000000").replace("#", ""),
  )
}

test "the fixtures and the preview both show what the cue sheet means" (
  first: Lamp,
  others: List<Lamp>,
  steps: List<Step>,
) with scenarios {
  lamps = [first] + others
  var plan = "", reply = "03\n"
  for at, lamp in lamps {
    plan.add("fixture lamp{at} {at.hex(8)} {lamp.order.name} {lamp.bulbs} {lamp.planned.name}\n")
    reply.add(
      "{Int(lamp.order).hex(2)} {Int(lamp.reported).hex(2)} {lamp.bulbs.hex(4)} {at.hex(8)}\n"
    )
  }

  reply.add("ff")
  (sheet, history) = write_sheet(lamps, steps)
  scenarios.run(
    main.main,
    autostart: false,
    files: [("plan", plan), ("reply", reply), ("cues", sheet)],
    () => {
      expect run_command("encode plan reply cues -o show").stderr == ""
      show = read_file("show") else panic("the show was saved")
      preview = run_command("preview plan reply show").stdout
      sections = preview.split_text("\n\n").list()
      expect show.lines().size == history.size and sections.size == history.size

      var states = lamps.map(lamp => State { mode: lamp.actual })
      for index, line in show.lines() {
        var message =
          codec.from_hex(line.cut('/').0.replace(" ", "")) else panic("a message is hex")
        for at, lamp in lamps {
          before = states[at].colors
          took = hop(lamp, edit states[at], edit message)
          if message[0] == 1 {
            expect took == (states[at].colors != before)
            expect previewed(sections[index].lines()[1 + at], lamp.bulbs) == states[at].colors
          }
        }

        expect message.size == 1
        expect states == history[index]
      }
    },
  )
}
