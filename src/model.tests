// Checks whole shows against fixtures that are modeled from README.md's protocol. The model shares
// no code with the program: it copies the message at every hop, and finds each color's byte from
// the letters of its order.
import codec
import server/scenarios { CommandResult, read_file, run_command, write_file }
import ./main

type Order = rgb | rbg | grb | gbr | brg | bgr
type Mode = white | solid | pixels
type BulbCount = Int where 1 <= it <= 300  // This needs both of the reply's bytes.

// With so few colors, a cue often repeats what a fixture already shows.
table Shade | hex: Str {
  off       | "000000"
  gray      | "404040"
  rose      | "e0457b"
  sky       | "0102ff"
}

// The mode that a fixture is really in may be neither the planned one nor the one it reported.
data Lamp { order: Order, bulbs: BulbCount, planned: Mode, reported: Mode, actual: Mode }

// A number that's too large wraps around, and where there's no group yet, a lamp stands in for one.
type Member = lamp(Size) | group(Size)
type Target = named(Member) | all
type Group = List<Member> where it.size > 0
type Lamps = List<Lamp> where it.size > 0
data Party { lamps: Lamps, groups: List<Group> }

// A color, which the sheet gives by its name or in hex.
data Ink { shade: Shade, is_named: Bool }
data Paint { target: Target, first: Ink, rest: List<Ink> }
type Percent = Int where 0 <= it <= 100
type Action = set(Paint) | dim(target: Target, percent: Percent)
type Step = cue(List<Action>) | change(target: Target, mode: Mode)

// A mode, and a color in hex for each bulb, or no colors before the first frame that sets them.
data State { mode: Mode, colors: List<Text> = [] }

fn portion_size(lamp: Lamp, mode: Mode) -> Int {
  match mode {
    :white => 1
    :solid => 3
    :pixels => 3 * lamp.bulbs
  }
}

// Takes this fixture's part from the front of the message, and returns it if it had one.
fn hop(lamp: Lamp, edit state: State, edit message: List<u8>) -> List<u8>? {
  if message.size == 1 { return none }
  if message[1] > 0 {
    message[1] -= 1
    if message[1] == 0 { message.remove_range(1, 2) }
    return none
  }

  if message[0] == 2 {
    code = message[2]
    state.mode = Mode.all[code]
    message.remove_range(1, 3)
    return [code]
  }

  size = portion_size(lamp, state.mode)
  own = copy message[2..2 + size]
  message.remove_range(1, 2 + size)
  state.colors = List.filled_by(lamp.bulbs, bulb => codec.hex("rgb".bytes.map(letter => {
    place = lamp.order.name.find(letter) else panic("an order has all three letters")
    match state.mode {
      :white => own[0]
      :solid => own[place]
      :pixels => own[3 * bulb + place]
    }
  })))

  own
}

// A member's name, when only the first `defined` groups exist.
fn Party.member_name(self, member: Member, defined: Int) -> Text {
  match member {
    :group(number) if defined > 0 => "group{number % defined}"
    :group(number) | :lamp(number) => "lamp{number % @lamps.size}"
  }
}

fn Party.target_name(self, target: Target) -> Text {
  match target {
    :named(member) => @member_name(member, @groups.size)
    :all => "all"
  }
}

// The lamps that each name stands for.
type Names = Map<Text, List<Int>>

fn Party.names(self) -> Names {
  var names = Names()
  names["all"] = List.filled_by(@lamps.size, at => at)
  for at in 0..@lamps.size { names["lamp{at}"] = [at] }
  for index, group in @groups {
    members = group.flat_map(member => copy names[@member_name(member, index)])
    names["group{index}"] = names["all"].filter(at => members.has(at))
  }

  names
}

fn Party.plan(self) -> Text {
  var plan = ""
  for at, lamp in @lamps {
    plan.add("fixture lamp{at} {at.hex(8)} {lamp.order.name} {lamp.bulbs} {lamp.planned.name}\n")
  }

  for index, group in @groups {
    plan.add("group group{index} {group.map(member => @member_name(member, index)).join(" ")}\n")
  }

  plan
}

fn Party.reply(self) -> Text {
  var reply = "03\n"
  for at, lamp in @lamps {
    reply.add(
      "{Int(lamp.order).hex(2)} {Int(lamp.reported).hex(2)} {lamp.bulbs.hex(4)} {at.hex(8)}\n"
    )
  }

  reply + "ff"
}

fn Party.made_for(self) -> Text {
  var line = "// made for:"
  for at, lamp in @lamps {
    line.add("{if at > 0 { "," } else { "" }} {at.hex(8)} {lamp.order.name} {lamp.bulbs}")
  }

  line
}

// The nearest pattern to this one that the lamp can show. It's the same one if that suits it.
fn showable(pattern: [Ink], mode: Mode, bulbs: Int) -> List<Ink> {
  first = pattern[0].shade
  pattern.first_items(bulbs).map(ink => match mode {
    :white => Ink { ..ink, shade: if first is :off { :off } else { :gray } }
    :solid => Ink { ..ink, shade: first }
    :pixels => ink
  })
}

// Why a lamp can't show a pattern of this length.
fn objection(length: Int, mode: Mode, bulbs: Int) -> Text {
  if length > bulbs {
    "has {bulbs.with_noun("bulb", "bulbs")}, so it can't show {length} colors"
  } else if mode is :white {
    "is in white mode here, which shows one shade of white, such as #404040"
  } else {
    "is in solid mode here, which shows one color on all its bulbs"
  }
}

// A cue sheet, and the states that it means the chain to be in after each message.
data Sheet {
  lines: List<Text>,
  history: List<List<State>>,
  mistakes: List<Text> = [],  // One for each lamp that's left with colors that it can't show.
}

// Every cue suits the lamps, except perhaps the step at `careless_at`.
fn write_sheet(party: Party, steps: [Step], careless_at: Int? = none) -> Sheet {
  names = party.names()
  var states = party.lamps.map(lamp => State { mode: lamp.planned })
  var sheet = Sheet {
    lines: Shade.all[1..].map(shade => "color {shade.name} #{shade.hex}"),
    history: [states],
  }

  for index, step in steps {
    match step {
      :change(target, mode) => {
        name = party.target_name(target)
        sheet.lines.push("mode {name} {mode.name}")
        for at in names[name] { states[at].mode = mode }
      }
      :cue(actions) =>
        sheet.add_cue(party, names, actions, edit states, is_careless: careless_at == index)
    }

    sheet.history.push(states)
  }

  sheet
}

// If a lamp can't show what the actions leave it with, a further line overrides that, unless the
// cue is careless.
fn Sheet.add_cue(
  edit self,
  party: Party,
  names: Names,
  actions: [Action],
  edit states: [State],
  is_careless: Bool,
) {
  @lines.push("cue next")

  // For each lamp that's named, its last pattern and that line, or else none and its last dim's.
  var patterns = Map<Int, (List<Ink>?, Int)>()
  for action in actions {
    match action {
      :set(paint) => {
        name = party.target_name(paint.target)
        pattern = [paint.first] + paint.rest
        @add_set(name, pattern)
        for at in names[name] {
          patterns[at] = (pattern, @lines.size)
          states[at].colors = repeated(pattern, party.lamps[at].bulbs)
        }
      }
      :dim(target, percent) => {
        name = party.target_name(target)
        @lines.push("dim {name} {percent}%")
        for at in names[name] {
          if patterns.get(at) is not some((some(_), _)) { patterns[at] = (none, @lines.size) }
          states[at].colors = states[at].colors.map(hex => dimmed(hex, percent))
        }
      }
    }
  }

  for at, (last, line) in patterns {
    bulbs = party.lamps[at].bulbs
    mode = states[at].mode
    asked = last else [Ink { shade: :gray, is_named: true }]
    if asked.size <= bulbs and sending_mode(states[at]) == mode { continue }
    if is_careless {
      @mistakes.push("cues:{line}: lamp{at} {objection(asked.size, mode, bulbs)}")
    } else {
      pattern = showable(asked, mode, bulbs)
      @add_set("lamp{at}", pattern)
      states[at].colors = repeated(pattern, bulbs)
    }
  }
}

fn repeated(pattern: [Ink], bulbs: Int) -> List<Text> {
  List.filled_by(bulbs, bulb => "{pattern[bulb % pattern.size].shade.hex}")
}

fn dimmed(hex: Str, percent: Percent) -> Text {
  levels = codec.from_hex(hex) else panic("a color is hex")
  codec.hex(levels.map(level => {
    hundredths = Int(level) * percent
    u8(hundredths / 100 + if hundredths % 100 >= 50 { 1 } else { 0 })
  }))
}

fn Sheet.add_set(edit self, name: Str, pattern: [Ink]) {
  words = pattern.map(ink => if ink.is_named { "{ink.shade.name}" } else { "#{ink.shade.hex}" })
  @lines.push("set {name} {words.join(" ")}")
}

// Reads the colors back from a fixture's row in the preview of a frame.
fn previewed(row: Str, bulbs: Int) -> List<Text> {
  if row.ends_with("not set yet") { return [] }
  words = row.trim_suffix(", repeating").words().list()
  pattern = words[3..]
  List.filled_by(
    bulbs,
    bulb => pattern[bulb % pattern.size].replace("off", "000000").replace("#", ""),
  )
}

// What `--hops` prints of some bytes.
fn first_nine(bytes: [u8]) -> Text {
  start = bytes.first_items(9).map(byte => byte.hex(2)).join(" ")
  if bytes.size > 9 { "{start} +{bytes.size - 9} more" } else { start }
}

// The rows of each table that's printed, without the spaces that line up their columns.
fn tables(printed: Str) -> List<List<Text>> {
  printed.split_text("\n\n").map(section => {
    rows = section.lines().filter(line => line.starts_with(" "))
    rows.map(row => row.words().list().join(" "))
  })
}

fn message_on(line: Str) -> List<u8> {
  codec.from_hex(line.cut('/').0.replace(" ", "")) else panic("a message is hex")
}

fn with_files(party: Party, sheet: Sheet, scene: fn()) {
  scenarios.run(
    main.main,
    autostart: false,
    files: [("plan", party.plan()), ("reply", party.reply()), ("cues", sheet.lines.join("\n"))],
    scene,
  )
}

// Saves the show with these options, checks its records, and returns the lines between them.
fn Party.save_show(self, options: Str = "") -> List<Text> {
  expect run_command("encode plan reply cues {options} -o show") == CommandResult {}
  show = read_file("show") else panic("the show was saved")
  lines = show.lines()
  expect lines[0] == @made_for() and lines.last() == "// end of show: {lines.size - 2} messages"
  lines[1..lines.size - 1].map(line => "{line}")
}

// Previews the saved show, which has to be accepted without a warning.
fn preview_show(options: Str = "") -> Text {
  outcome = run_command("preview plan reply show {options}")
  expect outcome.exit_code == 0 and outcome.stderr.is_empty()
  outcome.stdout
}

fn check_show(party: Party, steps: [Step]) {
  sheet = write_sheet(party, steps)
  with_files(party, sheet, () => {
    lines = party.save_show()
    plain = tables(preview_show())
    with_hops = tables(preview_show("--hops"))
    count = sheet.history.size
    expect lines.size == count and plain.size == count and with_hops.size == 2 * count

    var states = party.lamps.map(lamp => State { mode: lamp.actual })
    for index, line in lines {
      var message = message_on(line)
      var hop_rows = List<Text>(), mode_rows = List<Text>()
      for at, lamp in party.lamps {
        edit state = states[at]
        before = state.colors
        taken = hop(lamp, edit state, edit message)
        action = if taken is some(bytes) { "takes {first_nine(bytes)}" } else { "skips" }
        hop_rows.push("lamp{at} {action} forwards {first_nine(message)}")
        if message[0] == 1 {
          row = plain[index][at]
          expect (taken is none) == (state.colors == before)
          expect row.starts_with(
            "lamp{at} {state.mode.name} {if taken is none { "skipped" } else { "set" }} "
          )
          expect previewed(row, lamp.bulbs) == state.colors
        } else if taken is not none {
          size = portion_size(lamp, state.mode).with_noun("byte", "bytes")
          mode_rows.push("lamp{at} {state.mode.name} now takes {size}")
        }
      }

      expect message.size == 1
      expect states == sheet.history[index]
      expect with_hops[2 * index] == hop_rows
      expect with_hops[2 * index + 1] == plain[index]
      if message[0] == 2 { expect plain[index] == mode_rows }
    }
  })
}

test "the fixtures and the preview both show what the cue sheet means" (
  party: Party,
  steps: List<Step>,
) with scenarios {
  if steps.any(step => step is :cue(_)) {
    check_show(party, steps)
  } else {
    with_files(party, write_sheet(party, steps), () => {
      expect run_command("encode plan reply cues")
        == CommandResult { exit_code: 2, stderr: "partylights: cues: the sheet has no cues\n" }
    })

    check_show(party, steps + [:cue([])])
  }
}

// Drawn chains are seldom long enough for a skip to need a second count.
test "a show skips hundreds of fixtures to reach the last" with scenarios {
  skipped = each(255, 256, 511)
  lamp = Lamp { order: :gbr, bulbs: 5, planned: :white, reported: :solid, actual: :pixels }
  last = Target.named(:lamp(skipped))
  stripes = Paint {
    target: last,
    first: Ink { shade: :rose, is_named: true },
    rest: [Ink { shade: :sky, is_named: false }],
  }

  party = Party { lamps: List.filled(skipped + 1, lamp), groups: [] }
  check_show(party, [:change(last, :pixels), :cue([:set(stripes)])])
}

test "a cue is refused, at its line, just when a lamp can't show what it's left with" (
  party: Party,
  earlier: List<Step>,
  actions: List<Action>,
  later: List<Step>,
) with scenarios {
  check_refusal(party, earlier + [:cue(actions)] + later, careless_at: earlier.size)
}

// Where a cue has several mistakes, no rule says which one is named.
fn check_refusal(party: Party, steps: [Step], careless_at: Int) {
  sheet = write_sheet(party, steps, careless_at)
  refusals = sheet.mistakes.map(mistake => CommandResult {
    exit_code: 2,
    stderr: "partylights: {mistake}\n",
  })

  with_files(party, sheet, () => {
    outcome = run_command("encode plan reply cues -o show")
    if refusals.is_empty() {
      expect outcome == CommandResult {}
    } else {
      expect refusals.has(outcome)
      expect read_file("show") is none
    }
  })
}

// Drawn sheets seldom dim several colors, or colors that were kept through a mode change.
test "kept colors are dimmed in any mode that can carry the result, and refused in any other" (
  party: Party,
  paint: Paint,
  mode: Mode,
  dims: List<(Target, Percent)>,
) with scenarios {
  steps: List<Step> = [
    :change(:all, :pixels),
    :cue([:set(paint)]),
    :change(:all, mode),
    :cue(dims.map(((target, percent)) => Action.dim(target, percent))),
  ]

  check_show(party, steps)
  check_refusal(party, steps, careless_at: 3)
}

// The lamps from `kept` on are replaced, in both the plan and the chain. Each has its position as
// its serial number, so only orders, bulbs and the chain's length can differ.
test "a show is previewed on just the chains that are wired as the one it was made for" (
  lamps: Lamps,
  kept: Size,
  others: List<Lamp>,
  actions: List<Action>,
) with scenarios {
  party = Party { lamps, groups: [] }
  now = Party { ..party, lamps: Lamps.of(lamps.first_items(kept) + others) else lamps }
  before = lamps.map(lamp => (lamp.order, lamp.bulbs))
  after = now.lamps.map(lamp => (lamp.order, lamp.bulbs))
  with_files(party, write_sheet(party, [:cue(actions)]), () => {
    expect run_command("encode plan reply cues -o show") == CommandResult {}
    write_file("plan", now.plan())
    write_file("reply", now.reply())
    outcome = run_command("preview plan reply show")
    if before == after {
      expect outcome.exit_code == 0
    } else {
      var at = 0
      while before.get(at) == after.get(at) { at += 1 }
      neighbor = if at == 0 { "the controller" } else { "lamp{at - 1}" }
      expect outcome.exit_code == 1 and outcome.stdout.is_empty()
      expect outcome.stderr.starts_with(
        "partylights: mismatch at position {at + 1}, after {neighbor}: the show was made for "
      )
    }
  })
}

// Sends a show's line down the chain, and returns whether each lamp took anything from it.
fn Party.play(self, edit states: [State], line: Str) -> List<Bool> {
  var message = message_on(line), takers = List<Bool>()
  for at, lamp in @lamps {
    takers.push(hop(lamp, edit states[at], edit message) is not none)
  }

  expect message.size == 1
  takers
}

// Each mode carries all that the one before it does.
fn sending_mode(look: State) -> Mode {
  least = if Set.of(look.colors).size > 1 {
    Mode.pixels
  } else if look.colors.any(hex => hex != hex[..2].repeat(3)) {
    Mode.solid
  } else {
    Mode.white
  }

  Mode.all[max(Int(least), Int(look.mode))]
}

// Checks the lines that jump to these looks, against the whole show's lines as far as that cue.
fn Party.check_jump(self, jump: [Str], looks: [State], from_the_top: [Str], stale: Shade) {
  start =
    @lamps.map(lamp => State { mode: lamp.actual, colors: List.filled(lamp.bulbs, "{stale.hex}") })
  var expected = copy start, states = copy start
  for line in from_the_top { _ = @play(edit expected, line) }

  expect jump[0].ends_with("  // modes for cue next")
  expect @play(edit states, jump[0]).all(took => took)
  expect states.map(state => state.mode) == looks.map(sending_mode)
  expect states.map(state => state.colors) == start.map(state => state.colors)

  expect jump[1].ends_with("  // cue next")
  expect @play(edit states, jump[1]) == looks.map(look => not look.colors.is_empty())
  expect states.map(state => state.colors) == expected.map(state => state.colors)

  borrowers = looks.map(look => sending_mode(look) != look.mode)
  expect jump.size == if borrowers.has(true) { 3 } else { 2 }
  if jump.size == 3 {
    expect jump[2].ends_with("  // modes after cue next")
    expect @play(edit states, jump[2]) == borrowers
  }

  expect states == expected
}

// The mode lines for `all` make it common for a lamp to keep colors that its mode can't carry.
test "any run of cues leaves the lamps as the whole show would, however they start" (
  party: Party,
  earlier: List<Step>,
  mode: Mode,
  later: List<Step>,
  picks: (Size, Size),
  stale: Shade,
) with scenarios {
  var steps: List<Step> = [:change(:all, :pixels)]
  steps += earlier + [:change(:all, mode), :cue([])] + later
  sheet = write_sheet(party, steps)

  // For each cue, its line's number in the sheet, and its frame's index among the show's lines.
  var cue_lines = List<Int>(), frames = List<Int>()
  for index, line in sheet.lines {
    if line == "cue next" { cue_lines.push(index + 1) }
  }

  for index, step in steps {
    if step is :cue(_) { frames.push(index + 2) }
  }

  first = picks.0 % frames.size
  last = first + picks.1 % (frames.size - first)

  with_files(party, sheet, () => {
    whole_text = run_command("encode plan reply cues").stdout
    whole = whole_text.lines()
    expect party.messages("--to @{cue_lines[last]}") == whole[1..frames[last] + 1].join("\n")

    jump = party.messages("--only @{cue_lines[first]}")
    below = frames[first] + 1
    party.check_jump(jump.lines(), sheet.history[frames[first] - 1], whole[1..below], stale)
    expect party.messages("--from @{cue_lines[first]}")
      == (jump.lines() + whole[below..whole.size - 1]).join("\n")
    expect party.messages("--from @{cue_lines[first]} --to @{cue_lines[last]}")
      == (jump.lines() + whole[below..frames[last] + 1]).join("\n")
  })
}

// What `encode` writes between its records with these options. `preview` has to accept the show.
fn Party.messages(self, options: Str) -> Text {
  lines = @save_show(options)
  _ = preview_show()
  lines.join("\n")
}
