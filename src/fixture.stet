// One fixture: what it is, and how colors are written in the bytes that it takes.

pub data Color { red: u8, green: u8, blue: u8 }

pub const off = Color { red: 0, green: 0, blue: 0 }

pub type Percent = Int where 0 <= it <= 100

pub fn Color.dimmed(self, percent: Percent) -> Color {
  claim is_nearest(result.red, @red, percent)
    and is_nearest(result.green, @green, percent)
    and is_nearest(result.blue, @blue, percent)

  Color { red: share(@red, percent), green: share(@green, percent), blue: share(@blue, percent) }
}

// This rounds to the nearest whole number, with halves going up.
fn share(level: u8, percent: Percent) -> u8 { u8((Int(level) * percent + 50) / 100) }

// Whether `rounded` is at most a half above the exact product, and less than a half below it.
spec fn is_nearest(rounded: Int, level: Int, percent: Int) -> Bool {
  -50 < 100 * rounded - level * percent <= 50
}

// The order in which a fixture's bulbs expect a color's three bytes.
pub table Order | code: u8 {
  rgb           | 0
  rbg           | 1
  grb           | 2
  gbr           | 3
  brg           | 4
  bgr           | 5
}

pub table Mode | code: u8 | abilities: Str {
  white        | 0        | "one shade of white, such as #404040"
  solid        | 1        | "one color on all its bulbs"
  pixels       | 2        | "any color on each bulb"
}

pub type Bulbs = Int where 1 <= it <= 0xffff  // The discovery reply has two bytes for this.

// What no message can change about a fixture.
pub data Hardware { serial: u32, order: Order, bulbs: Bulbs }

pub fn Order.from_code(code: u8) -> Order? { Order.all.first_where(order => order.code == code) }

pub fn Mode.from_code(code: u8) -> Mode? { Mode.all.first_where(mode => mode.code == code) }

fn Order.bytes(self, color: Color) -> [u8; 3] {
  Color { red, green, blue } = color
  match self {
    :rgb => [red, green, blue]
    :rbg => [red, blue, green]
    :grb => [green, red, blue]
    :gbr => [green, blue, red]
    :brg => [blue, red, green]
    :bgr => [blue, green, red]
  }
}

fn Order.color(self, first: u8, second: u8, third: u8) -> Color {
  // The bytes come in the order that the name spells.
  claim result.channel(@name[0]) == first
    and result.channel(@name[1]) == second
    and result.channel(@name[2]) == third

  match self {
    :rgb => Color { red: first, green: second, blue: third }
    :rbg => Color { red: first, blue: second, green: third }
    :grb => Color { green: first, red: second, blue: third }
    :gbr => Color { green: first, blue: second, red: third }
    :brg => Color { blue: first, red: second, green: third }
    :bgr => Color { blue: first, green: second, red: third }
  }
}

spec fn Color.channel(self, initial: u8) -> u8? {
  match initial {
    'r' => @red
    'g' => @green
    'b' => @blue
    else => none
  }
}

// As in `00a15c01 grb 12`.
pub fn Hardware.summary(self) -> Text { "{@serial.hex(8)} {@order.name} {@bulbs}" }

// How many bytes the fixture takes from a frame.
pub fn Hardware.portion_size(self, mode: Mode) -> Size {
  match mode {
    :white => 1
    :solid => 3
    :pixels => 3 * @bulbs
  }
}

// Whether the mode can carry these colors exactly. There's one color for each bulb.
pub fn Hardware.can_show(self, mode: Mode, colors: [Color]) -> Bool {
  colors.size == @bulbs and match mode {
    :white => colors.all(color => color == gray(colors[0].red))
    :solid => colors.all(color => color == colors[0])
    :pixels => true
  }
}

fn gray(level: u8) -> Color { Color { red: level, green: level, blue: level } }

// The bytes that make the fixture show these colors.
pub fn Hardware.encode(self, mode: Mode, colors: [Color]) -> List<u8> {
  require @can_show(mode, colors)

  claim result.size == @portion_size(mode)
  claim means(self, mode, result, colors)

  match mode {
    :white => [colors[0].red]
    :solid => copy @order.bytes(colors[0])[..]
    :pixels => {
      var bytes = List<u8>()
      for color in colors { bytes.extend(@order.bytes(color)) }
      bytes
    }
  }
}

// The colors that the fixture shows when it takes these bytes.
pub fn Hardware.decode(self, mode: Mode, bytes: [u8]) -> List<Color> {
  require bytes.size == @portion_size(mode)

  claim means(self, mode, bytes, result)

  // Colors that some bytes would give are never refused.
  claim @can_show(mode, result)

  List.filled_by(@bulbs, bulb => @bulb_color(mode, bytes, bulb))
}

fn Hardware.bulb_color(self, mode: Mode, bytes: [u8], bulb: Int) -> Color {
  match mode {
    :white => gray(bytes[0])
    :solid => @order.color(bytes[0], bytes[1], bytes[2])
    :pixels => @order.color(bytes[3 * bulb], bytes[3 * bulb + 1], bytes[3 * bulb + 2])
  }
}

// Whether these bytes stand for exactly these colors, by README.md's table of modes. This calls
// none of the code above, so a slip that encoding and decoding share can't satisfy it.
pub spec fn means(hardware: Hardware, mode: Mode, bytes: [u8], colors: [Color]) -> Bool {
  colors.size == hardware.bulbs and match mode {
    :white => bytes.size == 1 and every color in colors {
      color.red == bytes[0] and color.green == bytes[0] and color.blue == bytes[0]
    }
    :solid => bytes.size == 3 and every color in colors { hardware.order.spells(color, bytes, 0) }
    :pixels => bytes.size == 3 * colors.size
      and every bulb, color in colors { hardware.order.spells(color, bytes, 3 * bulb) }
  }
}

// Whether the three bytes from `start` are this color's, in the order of the name's letters.
spec fn Order.spells(self, color: Color, bytes: [u8], start: Int) -> Bool {
  color.channel(@name[0]) == bytes[start]
    and color.channel(@name[1]) == bytes[start + 1]
    and color.channel(@name[2]) == bytes[start + 2]
}
