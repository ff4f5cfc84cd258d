// Tests `list` and `check`, and then what the commands share: their inputs, their output and the
// command line. The tests of `encode` and `preview` are in commands/.
import server/scenarios { CommandResult, read_file, run_command, start_command, write_file }
import ./commands/parties {
  Files, cake_cues, cake_party, example, example_show, expect_refusal, small, small_show, stopped,
  table2_is_missing, unplug_table2, with_files,
}

test "list prints the chain as a plan would have it" with scenarios {
  with_files(example, () => {
    expect run_command("list reply") == CommandResult {
      stdout: """
        fixture  light1  00a15c01  grb  12  solid
        fixture  light2  00c30010  rgb   6  solid
        fixture  light3  00c30021  grb   4  solid
        fixture  light4  00c30022  grb   4  solid
        fixture  light5  00c30023  brg   4  pixels
        fixture  light6  00c30024  grb   4  solid
        fixture  light7  000b0007  rgb   1  white

        """,
    }
  })
}

test "list lines up counts of bulbs that have several digits" with scenarios {
  reply = "03\n02 02 012c 00a15c01\n04 01 0004 00c30023\n00 00 0001 000b0007\nff\n"
  with_files(Files { ..small, reply }, () => {
    expect run_command("list reply") == CommandResult {
      stdout: """
        fixture  light1  00a15c01  grb  300  pixels
        fixture  light2  00c30023  brg    4  solid
        fixture  light3  000b0007  rgb    1  white

        """,
    }
  })
}

test "check says whether the chain matches the plan" with scenarios {
  with_files(example, () => {
    expect run_command("check plan reply")
      == CommandResult { stdout: "The chain matches the plan: 7 fixtures.\n" }
    unplug_table2()
    expect run_command("check plan reply") == stopped(1, table2_is_missing)
  })
}

test "check ignores modes, and names a wrong color order before a missing fixture" with scenarios {
  with_files(small, () => {
    write_file("reply", "03\n02 02 0002 00a15c01\n02 00 0004 00c30022\n04 01 0004 00c30023\nff\n")
    expect run_command("check plan reply")
      == CommandResult { stdout: "The chain matches the plan: 3 fixtures.\n" }

    write_file("reply", "03\n02 01 0002 00a15c01\n00 01 0004 00c30022\nff\n")
    expect run_command("check plan reply") == stopped(
      1,
      "mismatch at position 2, after arch: table2 is planned as grb, but its color order is rgb",
    )
  })
}

test "every command notices a fixture that's added or missing at the far end" with scenarios {
  cake = "00 00 00 01 00 0b 00 07\n"
  (ending, mismatch) = each(
    ("", "7, after table4: the plan has cake (000b0007), but the chain ends"),
    (
      cake + "00 00 00 01 00 0b 00 08\n",
      "8, after cake: the plan ends, but the chain has an unknown fixture (000b0008)",
    ),
  )

  command = each("check plan reply", "encode plan reply cues -o new", "preview plan reply show")
  with_files(example, () => {
    write_file("show", example_show)
    write_file("reply", example.reply.replace(cake, ending))
    expect run_command(command) == stopped(1, "mismatch at position {mismatch}")
    expect read_file("new") is none
  })
}

test "a file that's missing or wrong is named" with scenarios {
  with_files(example, () => {
    expect run_command("list x") == stopped(2, "x: no such file or folder")
    write_file("x", "03\nzz")
    expect run_command("list x") == stopped(2, "x:2: 'zz' isn't bytes in hex")
    write_file("x", "03")
    expect run_command("list x") == stopped(2, "x: the reply is cut off after 0 fixtures")
  })
}

test "a file that isn't UTF-8 is refused" with scenarios {
  with_files(example, () => {
    write_file("x", concat(["03 ff // Sof", [0xed], "a"]))
    expect run_command("list x") == stopped(2, "x: it isn't UTF-8 text")
  })
}

type Input = plan | reply | cues | show

// Changes one byte of one of the example's files, or cuts the file off there.
test "damaged input is accepted or refused, and never crashes the program" (
  input: Input,
  position: u16,
  new_byte: u8?,
) with scenarios {
  with_files(example, () => {
    write_file("show", example_show)
    var bytes = (read_file(input.name) else panic("the example has this file")).into_bytes()
    index = Int(position) % bytes.size
    if new_byte is some(byte) { bytes[index] = byte } else { bytes.truncate(index) }
    write_file(input.name, bytes)

    encoded = run_command("encode plan reply cues")
    expect encoded.exit_code <= 2 and encoded.stdout.is_empty() == (encoded.exit_code != 0)
    expect run_command("preview plan reply show --hops").exit_code <= 2
  })
}

test "a reader that goes away ends the tool with 141" with scenarios {
  with_files(example, () => {
    process = start_command("list reply")
    process.close_output()
    expect process.wait_for_exit(1m) == 141
  })
}

test "--only can't be given with --from or --to" with scenarios {
  others = each("--from toast", "--to toast", "--from toast --to toast")
  with_files(cake_party(cake_cues), () => {
    expect_refusal(
      "--only toast {others}",
      stopped(2, "--only can't be given with --from or --to (see --help)"),
    )
  })
}

fn given_twice(option: Str) -> CommandResult { stopped(2, "{option} was given twice (see --help)") }

test "an option that chooses a cue can't be given twice, even for the same cue" with scenarios {
  option = each("--from", "--to", "--only")
  first = each("@1", "toast")
  with_files(cake_party(cake_cues), () => {
    expect_refusal("{option} {first} {option} toast", given_twice(option))
    expect_refusal("{option}={first} {option}=toast", given_twice(option))
  })
}

test "-o can't be given twice, by either of its names" with scenarios {
  first = each("-o", "--out")
  second = each("-o", "--out")
  other = each("new", "newer")
  with_files(example, () => {
    expect run_command("encode {first} new plan reply cues {second} {other}")
      == given_twice("--out")
    expect read_file("new") is none and read_file("newer") is none
  })
}

test "--hops can't be given twice" with scenarios {
  with_files(small, () => {
    expect run_command("preview plan reply show --hops --hops") == given_twice("--hops")
    expect run_command("preview --hops plan --hops -- reply show") == given_twice("--hops")

    // After `--`, it's the name of a file.
    write_file("--hops", small_show)
    expect run_command("preview --hops -- plan reply --hops")
      == run_command("preview plan reply show --hops")
  })
}
