// What the tests of whole commands share. They run the real main on a simulated machine, which
// starts with just the files of one of the parties here.
import server/scenarios { CommandResult, read_file, run_command, write_file }
import ../main

// Each field is a file of that name.
pub data Files { plan: Text, reply: Text, cues: Text, show: Text? = none }

pub fn with_files(given: Files, scene: fn()) {
  scenarios.run(
    main.main,
    autostart: false,
    files: [("plan", given.plan), ("reply", given.reply), ("cues", given.cues)],
    () => {
      if given.show is some(text) { write_file("show", text) }
      scene()
    },
  )
}

pub fn stopped(exit_code: u8, message: Str) -> CommandResult {
  CommandResult { exit_code: Int(exit_code), stderr: "partylights: {message}\n" }
}

pub const older_show = "// made for: 00000001 rgb 1\n01\n// end of show: 1 message\n"

// With these options, `encode` is refused whether it prints or saves, and an older show stays.
pub fn expect_refusal(options: Str, refusal: CommandResult) {
  write_file("show", older_show)
  expect run_command("encode plan reply cues {options}") == refusal
  expect run_command("encode plan reply cues {options} -o show") == refusal
  expect read_file("show") == older_show
}

const example_plan: Str = embed "../../example/plan.txt"
const example_reply: Str = embed "../../example/reply.hex"
const example_cues: Str = embed "../../example/cues.txt"

// The party in example/, which has no show yet.
pub const example = Files { plan: example_plan, reply: example_reply, cues: example_cues }

pub const example_made_for = "// made for: 00a15c01 grb 12, 00c30010 rgb 6, 00c30021 grb 4, 00c30022 grb 4, 00c30023 brg 4, 00c30024 grb 4, 000b0007 rgb 1"

// Worked by hand from the protocol in README.md.
pub const example_show = """
  {example_made_for}
  02 00 01 00 01 00 01 00 01 00 01 00 01 00 00  // opening modes
  01 00 a6 f4 c0 00 f4 a6 c0 00 a6 f4 c0 00 a6 f4 c0 00 c0 f4 a6 00 a6 f4 c0 00 40  // cue guests arrive
  01 00 b3 ff 00 00 ff b3 00  // cue entrance
  02 00 02  // mode arch pixels
  02 01 00 02  // mode honor pixels
  01 00{" 45 e0 7b a6 f4 c0 b3 ff 00".repeat(4)} 00{" ff b3 00 e0 45 7b".repeat(3)}  // cue waltz
  01 04 00 00 ff b3  // cue toast
  02 06 00 01  // mode cake solid
  01 00{" 00".repeat(36)} 00{" 00".repeat(18)}{" 00 00 00 00".repeat(4)} 00 e0 45 7b  // cue cake
  // end of show: 9 messages

  """

pub fn unplug_table2() {
  write_file("reply", example.reply.replace("02 01 00 04 00 c3 00 22\n", ""))
}

pub const table2_is_missing = "mismatch at position 4, after table1: the plan has table2 (00c30022), but the chain has table3 (00c30023)"

// An arch and two tables, with the show for their cues.
pub const small = Files {
  plan: """
    fixture arch 00a15c01 grb 2 solid
    fixture table2 00c30022 grb 4 solid
    fixture table3 00c30023 brg 4 solid
    group guests table2 table3
    """,
  reply: "03\n02 01 0002 00a15c01\n02 01 0004 00c30022\n04 01 0004 00c30023\nff\n",
  cues: "cue guests arrive\nset all #f4a6c0\ncue toast\nset table3 #ffb300\n",
  show: small_show,
}

pub const small_show = """
  // made for: 00a15c01 grb 2, 00c30022 grb 4, 00c30023 brg 4
  02 00 01 00 01 00 01  // opening modes
  01 00 a6 f4 c0 00 a6 f4 c0 00 c0 f4 a6  // cue guests arrive
  01 02 00 00 ff b3  // cue toast
  // end of show: 3 messages

  """

pub fn swap_tables() {
  var planned = small.plan.lines(), found = small.reply.lines()
  planned.swap(1, 2)
  found.swap(2, 3)
  write_file("plan", planned.join("\n"))
  write_file("reply", found.join("\n"))
}

// An arch, two tables and a cake, with these cues. Both of the members of `tables` hold table3.
pub fn cake_party(cues: Str) -> Files {
  Files {
    plan: """
      fixture arch 00a15c01 grb 2 solid
      fixture table2 00c30022 grb 4 solid
      fixture table3 00c30023 brg 4 solid
      fixture cake 000b0007 rgb 1 white
      group guests table2 table3
      group tables guests table3
      """,
    reply: """
      03
      02 01 0002 00a15c01
      02 01 0004 00c30022
      04 01 0004 00c30023
      00 00 0001 000b0007
      ff
      """,
    cues,
  }
}

// A sheet for that party, with `mode` lines between its cues and below the last.
pub const cake_cues = """
  cue guests arrive
  set arch #f4a6c0
  set table3 #f4a6c0
  mode arch pixels
  cue Vals de Sofía
  set arch #e0457b #ffb300
  cue toast
  set table3 #ffb300
  mode cake solid
  cue cake
  set cake #e0457b
  mode arch solid

  """

// With these options, `encode` prints or saves these messages for the cake party, and `preview`
// accepts them.
pub fn expect_messages(options: Str, messages: Str) {
  expected = """
    // made for: 00a15c01 grb 2, 00c30022 grb 4, 00c30023 brg 4, 000b0007 rgb 1
    {messages}
    // end of show: {messages.lines().size} messages

    """
  expect run_command("encode plan reply cues {options}") == CommandResult { stdout: expected }
  expect run_command("encode plan reply cues {options} -o show") == CommandResult {}
  expect read_file("show") == expected
  expect run_command("preview plan reply show").exit_code == 0
}
