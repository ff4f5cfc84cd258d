// Tests the whole show that `encode` writes, and the sheets that it refuses.
import server/scenarios { CommandResult, read_file, run_command, write_file }
import ./parties {
  Files, example, example_made_for, example_show, expect_refusal, stopped, table2_is_missing,
  unplug_table2, with_files,
}

test "encode prints the messages, or saves them" with scenarios {
  with_files(example, () => {
    expect run_command("encode plan reply cues") == CommandResult { stdout: example_show }
    expect run_command("encode plan reply cues -o show") == CommandResult {}
    expect read_file("show") == example_show
  })
}

test "a mode line reaches every fixture of a group, or of the whole chain" with scenarios {
  with_files(example, () => {
    write_file(
      "modes",
      "mode guests pixels\nmode tables solid\nmode all white\ncue dim\nset all #101010",
    )
    expect run_command("encode plan reply modes") == CommandResult {
      stdout: """
        {example_made_for}
        02 00 01 00 01 00 01 00 01 00 01 00 01 00 00  // opening modes
        02 02 00 02 00 02 00 02 00 02  // mode guests pixels
        02 01 00 01 00 01 00 01 00 01 00 01  // mode tables solid
        02 00 00 00 00 00 00 00 00 00 00 00 00 00 00  // mode all white
        01 00 10 00 10 00 10 00 10 00 10 00 10 00 10  // cue dim
        // end of show: 5 messages

        """,
    }
  })
}

test "a mismatch is named before the cues are read, and nothing is written" with scenarios {
  with_files(example, () => {
    unplug_table2()
    expect run_command("encode plan reply cues") == stopped(1, table2_is_missing)
    expect run_command("encode plan reply missing") == stopped(1, table2_is_missing)
    expect run_command("encode plan reply cues -o show") == stopped(1, table2_is_missing)
    expect read_file("show") is none
  })
}

test "a mistake in the last cue writes none of them" with scenarios {
  sheet = "cue a\nset all off\ncue b\nset arch off #ffffff"
  mistake = "cues:4: arch is in solid mode here, which shows one color on all its bulbs"
  with_files(Files { ..example, cues: sheet }, () => expect_refusal("", stopped(2, mistake)))
}

test "a sheet with no cues is refused, and the older show stays" with scenarios {
  sheet = each("", "// cue toast\n", "color gold #ffb300\nmode arch pixels\n")
  with_files(Files { ..example, cues: sheet }, () => {
    expect_refusal("", stopped(2, "cues: the sheet has no cues"))
  })
}

test "a mismatch or a wrong line is reported before a lack of cues" with scenarios {
  with_files(example, () => {
    write_file("cues", "color gold #ffb300\nmode arch")
    expect run_command("encode plan reply cues")
      == stopped(2, "cues:2: expected 'mode TARGET MODE'")
    write_file("cues", "")
    unplug_table2()
    expect run_command("encode plan reply cues") == stopped(1, table2_is_missing)
  })
}
