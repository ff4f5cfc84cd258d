// Tests `-o`: what it replaces, what it leaves alone, and what happens when saving fails.
import file_details
import server/scenarios {
  CommandResult, check_all_or_nothing, check_concurrent, main_host, read_file, read_file_bytes,
  run_command, write_file,
}
import ../fixture { Hardware }
import ./parties {
  example, older_show, small, small_show, stopped, swap_tables, table2_is_missing, unplug_table2,
  with_files,
}

const blackout = "cue blackout\nset all off\n"

fn not_a_show(name: Str) -> CommandResult {
  stopped(2, "{name} isn't a show, so it wasn't replaced")
}

fn expect_replaced(older: [u8], is_replaced: Bool) {
  write_file("older", older)
  outcome = run_command("encode plan reply cues -o older")
  if is_replaced {
    expect outcome == CommandResult {} and read_file("older") == small_show
  } else {
    expect outcome == not_a_show("older") and read_file_bytes("older") == older
  }
}

test "an input is never overwritten" with scenarios {
  input = each("plan", "reply", "cues")
  with_files(example, () => {
    before = read_file(input)
    expect run_command("encode plan reply cues -o ./{input}")
      == stopped(2, "./{input} is one of the inputs")
    expect read_file(input) == before
  })
}

test "-o doesn't replace another cue sheet, or an older reply" with scenarios {
  (name, contents) = each(
    (
      "cues",
      "// made for: Sofía\ncue guests arrive\nset all #f4a6c0\ncue toast\nset table3 #ffb300\n",
    ),
    ("hall.hex", "03\n02 01 0002 00a15c01\n04 01 0004 00c30023\n02 01 0004 00c30022\nff\n"),
  )

  with_files(small, () => {
    write_file("blackout", blackout)
    write_file(name, contents)
    expect run_command("encode plan reply blackout -o {name}") == not_a_show(name)
    expect read_file(name) == contents
    expect run_command("encode plan reply cues") == CommandResult { stdout: small_show }
  })
}

test "-o replaces a show that's cut off, and was made for another chain" with scenarios {
  with_files(small, () => {
    write_file("blackout", blackout)
    write_file("show", small_show.cut_text(" 00 a6 f4 c0 00 c0").0)
    swap_tables()
    expect run_command("encode plan reply blackout -o show") == CommandResult {}
    expect run_command("preview plan reply show") == CommandResult {
      stdout: """
        Setup on line 2: opening modes
          arch    solid  now takes 3 bytes
          table3  solid  now takes 3 bytes
          table2  solid  now takes 3 bytes

        Frame on line 3: cue blackout
          arch    solid  set  off
          table3  solid  set  off
          table2  solid  set  off

        """,
    }
  })
}

// How a file can begin. CHAIN stands for a list of fixtures.
table Opening       | text: Str                      | is_show: Bool {
  record            | "// made for: CHAIN"           | true
  respaced_record   | "\t//made\u{a0}for:  CHAIN "   | true
  marked_record     | "\u{feff}// made for: CHAIN"   | true
  blank_line        | ""                             | false
  blank_line_above  | "\n// made for: CHAIN"         | false
  comment_above     | "// Sofía\n// made for: CHAIN" | false
  message_beside    | "01 // made for: CHAIN"        | false
  no_slashes        | "made for: CHAIN"              | false
  one_slash         | "/ // made for: CHAIN"         | false
  capitals          | "// Made for: CHAIN"           | false
  no_chain          | "// made for:"                 | false
  more_words        | "// made for: CHAIN and Sofía" | false
  control_character | "// made for:\u{c}CHAIN"       | false
  other_record      | "// end of show: 0 messages"   | false
  handwritten       | "01 02 00 00 ff b3"            | false
  sheet             | "cue toast"                    | false
}

test "-o replaces a file just if its first line is a made for: record" (
  nearest: Hardware,
  others: List<Hardware>,
  has_crlf: Bool,
  rest: List<u8>?,
) with scenarios {
  wiring = ([nearest] + others).map(one => "{one.serial.hex(8)} {one.order.name} {one.bulbs}")
  ending = if has_crlf { "\r\n" } else { "\n" }
  with_files(small, () => {
    for opening in Opening.all {
      var older = opening.text.replace("CHAIN", wiring.join(", ")).into_bytes()
      if rest is some(bytes) { older.append(concat([ending, bytes])) }
      expect_replaced(older, opening.is_show or older.is_empty())
    }
  })
}

test "-o doesn't replace a file whose first line isn't UTF-8" (rest: List<u8>) with scenarios {
  start = each("", "// made for: 00a15c01 grb 2")
  with_files(small, () => expect_replaced(concat([start, [0xff], rest]), false))
}

test "-o doesn't replace a file that it can't read, even if that's a show" with scenarios {
  with_files(small, () => {
    main_host().edit_disk((edit disk) => {
      with Fs, Disk, FileInfo, FileControl = edit disk { file_details.chmod("show", 0o200) }
    })

    expect run_command("encode plan reply cues -o show") == not_a_show("show")
  })
}

test "-o replaces an empty file, and a show whose first line takes several reads" with scenarios {
  with_files(small, () => {
    expect_replaced("", true)
    expect_replaced("\u{3000}".repeat(3000) + small_show, true)
    expect_replaced("// made for: {"00000001 rgb 1, ".repeat(600)}00000002 rgb 1\n", true)
    expect_replaced("// made for: {"00000001 rgb 1, ".repeat(600)}00000002 rgb\n", false)
  })
}

test "every other refusal comes before that of a file that isn't a show" with scenarios {
  with_files(example, () => {
    write_file("notes", "Order the cake.")
    command = "encode plan reply cues -o notes"
    expect run_command("{command} --only lunch")
      == stopped(2, "cues: there's no cue called 'lunch'")
    write_file("cues", "")
    expect run_command(command) == stopped(2, "cues: the sheet has no cues")
    unplug_table2()
    expect run_command(command) == stopped(1, table2_is_missing)
  })
}

test "a show that can't be saved is reported" with scenarios {
  with_files(example, () => {
    expect run_command("encode plan reply cues -o nowhere/show")
      == stopped(3, "couldn't write the messages: nowhere/show: no such file or folder")
  })
}

test "whatever fails, the saved show is the old one or the new one" with scenarios {
  with_files(example, () => {
    write_file("show", older_show)
    check_all_or_nothing("encode plan reply cues -o show")
  })
}

test "two runs can replace one show at the same time" with scenarios {
  with_files(small, () => {
    write_file("blackout", blackout)
    check_concurrent(
      "encode plan reply blackout -o show",
      "encode plan reply cues --only toast -o show",
    )
  })
}
