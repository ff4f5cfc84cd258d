// These tests run the real main on a simulated machine.
import server/scenarios { CommandResult, read_file, run_command, start_command, write_file }
import ./commands/parties {
  cake_cues, cake_party, example, example_made_for, example_show, expect_messages, expect_refusal,
  older_show, small, small_show, stopped, table2_is_missing, unplug_table2, with_files,
}

test "list prints the chain as a plan would have it" with scenarios {
  with_files(example, () => {
    expect run_command("list reply") == CommandResult {
      stdout: """
        fixture  light1  00a15c01  grb  12  solid
        fixture  light2  00c30010  rgb   6  solid
        fixture  light3  00c30021  grb   4  solid
        fixture  light4  00c30022  grb   4  solid
        fixture  light5  00c30023  brg   4  pixels
        fixture  light6  00c30024  grb   4  solid
        fixture  light7  000b0007  rgb   1  white

        """,
    }
  })
}

test "check says whether the chain matches the plan" with scenarios {
  with_files(example, () => {
    expect run_command("check plan reply")
      == CommandResult { stdout: "The chain matches the plan: 7 fixtures.\n" }
    unplug_table2()
    expect run_command("check plan reply") == stopped(1, table2_is_missing)
  })
}

test "encode prints the messages, or saves them" with scenarios {
  with_files(example, () => {
    expect run_command("encode plan reply cues") == CommandResult { stdout: example_show }
    expect run_command("encode plan reply cues -o show") == CommandResult {}
    expect read_file("show") == example_show
  })
}

test "a mismatch is named before the cues are read, and nothing is written" with scenarios {
  with_files(example, () => {
    unplug_table2()
    expect run_command("encode plan reply cues") == stopped(1, table2_is_missing)
    expect run_command("encode plan reply missing") == stopped(1, table2_is_missing)
    expect run_command("encode plan reply cues -o show") == stopped(1, table2_is_missing)
    expect read_file("show") is none
  })
}

test "every command notices a fixture that's added or missing at the far end" with scenarios {
  cake = "00 00 00 01 00 0b 00 07\n"
  (ending, mismatch) = each(
    ("", "7, after table4: the plan has cake (000b0007), but the chain ends"),
    (
      cake + "00 00 00 01 00 0b 00 08\n",
      "8, after cake: the plan ends, but the chain has an unknown fixture (000b0008)",
    ),
  )

  command = each("check plan reply", "encode plan reply cues -o new", "preview plan reply show")
  with_files(example, () => {
    write_file("show", example_show)
    write_file("reply", example.reply.replace(cake, ending))
    expect run_command(command) == stopped(1, "mismatch at position {mismatch}")
    expect read_file("new") is none
  })
}

test "a mistake in the last cue writes none of them" with scenarios {
  with_files(example, () => {
    write_file("show", older_show)
    write_file("bad", "cue a\nset all off\ncue b\nset arch off #ffffff")
    refusal =
      stopped(2, "bad:4: arch is in solid mode here, which shows one color on all its bulbs")
    expect run_command("encode plan reply bad") == refusal
    expect run_command("encode plan reply bad -o show") == refusal
    expect read_file("show") == older_show
  })
}

test "a sheet with no cues is refused, and the older show stays" with scenarios {
  sheet = each("", "// cue toast\n", "color gold #ffb300\nmode arch pixels\n")
  with_files(example, () => {
    write_file("show", older_show)
    write_file("cues", sheet)
    refusal = stopped(2, "cues: the sheet has no cues")
    expect run_command("encode plan reply cues") == refusal
    expect run_command("encode plan reply cues -o show") == refusal
    expect read_file("show") == older_show
  })
}

test "a mismatch or a wrong line is reported before a lack of cues" with scenarios {
  with_files(example, () => {
    write_file("cues", "color gold #ffb300\nmode arch")
    expect run_command("encode plan reply cues")
      == stopped(2, "cues:2: expected 'mode TARGET MODE'")
    write_file("cues", "")
    unplug_table2()
    expect run_command("encode plan reply cues") == stopped(1, table2_is_missing)
  })
}

test "a file that's missing or wrong is named" with scenarios {
  with_files(example, () => {
    expect run_command("list x") == stopped(2, "x: no such file or folder")
    write_file("x", "03\nzz")
    expect run_command("list x") == stopped(2, "x:2: 'zz' isn't bytes in hex")
    write_file("x", "03")
    expect run_command("list x") == stopped(2, "x: the reply is cut off after 0 fixtures")
  })
}

test "a file that isn't UTF-8 is refused" with scenarios {
  with_files(example, () => {
    write_file("x", concat(["03 ff // Sof", [0xed], "a"]))
    expect run_command("list x") == stopped(2, "x: it isn't UTF-8 text")
  })
}

type Input = plan | reply | cues | show

// Changes one byte of one of the example's files, or cuts the file off there.
test "damaged input is accepted or refused, and never crashes the program" (
  input: Input,
  position: u16,
  new_byte: u8?,
) with scenarios {
  with_files(example, () => {
    write_file("show", example_show)
    var bytes = (read_file(input.name) else panic("the example has this file")).into_bytes()
    index = Int(position) % bytes.size
    if new_byte is some(byte) { bytes[index] = byte } else { bytes.truncate(index) }
    write_file(input.name, bytes)

    encoded = run_command("encode plan reply cues")
    expect encoded.exit_code <= 2 and encoded.stdout.is_empty() == (encoded.exit_code != 0)
    expect run_command("preview plan reply show --hops").exit_code <= 2
  })
}

test "a reader that goes away ends the tool with 141" with scenarios {
  with_files(example, () => {
    process = start_command("list reply")
    process.close_output()
    expect process.wait_for_exit(1m) == 141
  })
}

test "a mode line reaches every fixture of a group, or of the whole chain" with scenarios {
  with_files(example, () => {
    write_file(
      "modes",
      "mode guests pixels\nmode tables solid\nmode all white\ncue dim\nset all #101010",
    )
    expect run_command("encode plan reply modes") == CommandResult {
      stdout: """
        {example_made_for}
        02 00 01 00 01 00 01 00 01 00 01 00 01 00 00  // opening modes
        02 02 00 02 00 02 00 02 00 02  // mode guests pixels
        02 01 00 01 00 01 00 01 00 01 00 01  // mode tables solid
        02 00 00 00 00 00 00 00 00 00 00 00 00 00 00  // mode all white
        01 00 10 00 10 00 10 00 10 00 10 00 10 00 10  // cue dim
        // end of show: 5 messages

        """,
    }
  })
}

test "--only can't be given with --from or --to" with scenarios {
  others = each("--from toast", "--to toast", "--from toast --to toast")
  with_files(cake_party(cake_cues), () => {
    expect_refusal(
      "--only toast {others}",
      stopped(2, "--only can't be given with --from or --to (see --help)"),
    )
  })
}

fn given_twice(option: Str) -> CommandResult { stopped(2, "{option} was given twice (see --help)") }

test "an option that chooses a cue can't be given twice, even for the same cue" with scenarios {
  option = each("--from", "--to", "--only")
  first = each("@1", "toast")
  with_files(cake_party(cake_cues), () => {
    expect_refusal("{option} {first} {option} toast", given_twice(option))
    expect_refusal("{option}={first} {option}=toast", given_twice(option))
  })
}

test "-o can't be given twice, by either of its names" with scenarios {
  first = each("-o", "--out")
  second = each("-o", "--out")
  other = each("new", "newer")
  with_files(example, () => {
    expect run_command("encode {first} new plan reply cues {second} {other}")
      == given_twice("--out")
    expect read_file("new") is none and read_file("newer") is none
  })
}

test "--hops can't be given twice" with scenarios {
  with_files(small, () => {
    expect run_command("preview plan reply show --hops --hops") == given_twice("--hops")
    expect run_command("preview --hops plan --hops -- reply show") == given_twice("--hops")

    // After `--`, it's the name of a file.
    write_file("--hops", small_show)
    expect run_command("preview --hops -- plan reply --hops")
      == run_command("preview plan reply show --hops")
  })
}

test "dim reaches each fixture of a group once, until a later set" with scenarios {
  sheet = """
    cue dinner
    set arch #ffb300
    set table2 #f4a6c0
    set table3 #ffb300
    cue toast
    dim TABLES 40%
    cue dance
    set table2 #f4a6c0
    """

  with_files(cake_party(sheet), () => {
    expect_messages(
      "",
      """
        02 00 01 00 01 00 01 00 00  // opening modes
        01 00 b3 ff 00 00 a6 f4 c0 00 00 ff b3  // cue dinner
        01 01 00 42 62 4d 00 00 66 48  // cue toast
        01 01 00 a6 f4 c0  // cue dance
        """,
    )
  })
}

test "dim works in white, solid and pixels modes" with scenarios {
  sheet = """
    mode arch pixels
    cue waltz
    set arch #e0457b #ffb300
    set guests #f4a6c0
    set cake #414141
    cue toast
    dim all 50%
    """

  with_files(cake_party(sheet), () => {
    expect_messages(
      "",
      """
        02 00 01 00 01 00 01 00 00  // opening modes
        02 00 02  // mode arch pixels
        01 00 45 e0 7b b3 ff 00 00 a6 f4 c0 00 c0 f4 a6 00 41  // cue waltz
        01 00 23 70 3e 5a 80 00 00 53 7a 60 00 60 7a 53 00 21  // cue toast
        """,
    )
  })
}

test "a second dim dims the rounded result of the first, and a later set is in full"
    with scenarios {
  sheet = """
    cue toast
    set guests #ffb300
    set arch #0509ff
    dim all 50%
    dim arch 50%
    set table3 #ffb300
    """

  with_files(cake_party(sheet), () => {
    expect_messages(
      "",
      """
        02 00 01 00 01 00 01 00 00  // opening modes
        01 00 03 02 40 00 5a 80 00 00 00 ff b3  // cue toast
        """,
    )
  })
}

test "dimmed colors stay from cue to cue, and a fixture that isn't set is left alone"
    with scenarios {
  sheet = """
    cue before
    dim all 50%
    cue candle
    set cake #c8c8c8
    cue lower
    dim cake 25%
    cue lowest
    dim cake 25%
    cue dark
    dim all 0%
    """

  with_files(cake_party(sheet), () => {
    expect_messages(
      "",
      """
        02 00 01 00 01 00 01 00 00  // opening modes
        01  // cue before
        01 03 00 c8  // cue candle
        01 03 00 32  // cue lower
        01 03 00 0d  // cue lowest
        01 03 00 00  // cue dark
        """,
    )
  })
}

test "a wrong dim line is refused, and the older show stays" with scenarios {
  (ending, mistake) = each(
    (
      "cue toast\ndim arch 101%\n",
      "4: '101%' isn't a percentage: expected a whole one from 0% to 100%",
    ),
    ("dim arch 40\n", "3: '40' isn't a percentage: expected a whole one from 0% to 100%"),
    (
      "mode table2 pixels\n\ndim arch 40%\ncue toast\n",
      "5: this 'dim' isn't in a cue: a 'cue' line begins one, and a 'mode' line ends it",
    ),
  )

  with_files(cake_party("cue dinner\nset arch #ffb300\n" + ending), () => {
    expect_refusal("", stopped(2, "cues:{mistake}"))
  })
}

test "a jump sends the dimmed looks, and a later dim goes on from them" with scenarios {
  sheet = "cue dinner\nset guests #ffb300\ncue toast\ndim all 50%\ncue speech\ndim table3 50%"
  with_files(cake_party(sheet), () => {
    expect_messages(
      "--from toast",
      """
        02 00 01 00 01 00 01 00 00  // modes for cue toast
        01 01 00 5a 80 00 00 00 80 5a  // cue toast
        01 02 00 00 40 2d  // cue speech
        """,
    )
  })
}
