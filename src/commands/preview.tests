// Tests `preview`: first what it prints, and then its checks of a show's records.
import server/scenarios { CommandResult, run_command, start_command, write_file }
import ./parties {
  Files, example, example_made_for, example_show, small, small_show, stopped, swap_tables,
  table2_is_missing, unplug_table2, with_files,
}

const no_records =
  "partylights: warning: show has no records, so its chain and its length weren't checked\n"

fn damaged(reason: Str) -> CommandResult {
  stopped(2, "show: the show is incomplete or damaged: {reason}")
}

test "preview shows every table after each frame" with scenarios {
  with_files(example, () => {
    write_file("show", example_show)
    expect run_command("preview plan reply show").stdout.contains("""

      Frame on line 8: cue toast
        arch    pixels  skipped  #e0457b #f4a6c0 #ffb300, repeating
        honor   pixels  skipped  #ffb300 #e0457b, repeating
        table1  solid   skipped  #f4a6c0
        table2  solid   skipped  #f4a6c0
        table3  solid   set      #ffb300
        table4  solid   skipped  #f4a6c0
        cake    white   skipped  #404040

      """)

    unplug_table2()
    expect run_command("preview plan reply show") == stopped(1, table2_is_missing)
  })
}

test "preview draws the bulbs on a terminal, unless color is turned off" with scenarios {
  with_files(example, () => {
    write_file("show", "01 02 00 a6 f4 c0")
    command = "COLORTERM=truecolor preview plan reply show"
    expect run_command(command, has_terminal: true).stdout.contains(
      "  \u{1b}[0;38;2;244;166;192m●●●●\u{1b}[0m          table1  solid   set      #f4a6c0\n"
    )

    piped = run_command(command).stdout
    expect piped.contains("\n  table1  solid   set      #f4a6c0\n")
    expect run_command("NO_COLOR=1 {command}", has_terminal: true).stdout == piped

    redirected = start_command(command, has_piped_output: true, has_terminal: true)
    expect redirected.wait_for_exit(1m) == 0 and redirected.stdout() == piped
  })
}

test "--hops follows a message down the chain" with scenarios {
  with_files(example, () => {
    write_file("show", example_show)
    printed = run_command("preview plan reply show --hops").stdout
    expect printed.contains(
      "arch    takes a6 f4 c0  forwards 01 00 f4 a6 c0 00 a6 f4 c0 +14 more\n"
    )
    expect printed.contains("""
      Frame on line 8: cue toast
        arch    skips           forwards 01 03 00 00 ff b3
        honor   skips           forwards 01 02 00 00 ff b3
        table1  skips           forwards 01 01 00 00 ff b3
        table2  skips           forwards 01 00 00 ff b3
        table3  takes 00 ff b3  forwards 01
        table4  skips           forwards 01
        cake    skips           forwards 01
      """)
  })
}

test "--hops prints a message's hops above its lights" with scenarios {
  show = """
    // made for: 00a15c01 grb 2, 00c30022 grb 4, 00c30023 brg 4
    01 02 00 00 ff b3  // cue toast
    // end of show: 1 message
    """

  with_files(Files { ..small, show }, () => {
    expect run_command("preview plan reply show --hops") == CommandResult {
      stdout: """
        Frame on line 2: cue toast
          arch    skips           forwards 01 01 00 00 ff b3
          table2  skips           forwards 01 00 00 ff b3
          table3  takes 00 ff b3  forwards 01

          arch    solid  skipped  not set yet
          table2  solid  skipped  not set yet
          table3  solid  set      #ffb300

        """,
    }
  })
}

test "preview stops at the first wrong message" with scenarios {
  with_files(example, () => {
    write_file("show", "02 00 02\n01 00 010203\n01")
    expect run_command("preview plan reply show") == CommandResult {
      exit_code: 2,
      stderr: "{no_records}partylights: show:2: arch takes 36 bytes, but gets 3\n",
      stdout: "Setup on line 1\n  arch  pixels  now takes 36 bytes\n",
    }
  })
}

test "preview stops at a wrong message even if the records are right" with scenarios {
  show = """
    // made for: 00a15c01 grb 2, 00c30022 grb 4, 00c30023 brg 4
    02 00 02  // mode arch pixels
    01 00 45 e0 7b  // cue waltz
    01  // cue toast
    // end of show: 3 messages
    """

  with_files(Files { ..small, show }, () => {
    expect run_command("preview plan reply show") == CommandResult {
      exit_code: 2,
      stderr: "partylights: show:3: arch takes 6 bytes, but gets 3\n",
      stdout: "Setup on line 2: mode arch pixels\n  arch  pixels  now takes 6 bytes\n",
    }
  })
}

test "the plan is checked before the show's records" with scenarios {
  with_files(example, () => {
    write_file("show", example_made_for)
    unplug_table2()
    expect run_command("preview plan reply show") == stopped(1, table2_is_missing)
  })
}

test "a show that has lost any one line is refused, and nothing is printed" with scenarios {
  var lines = example_show.lines()
  lost = each(0..lines.size)
  lines.remove_range(lost, lost + 1)
  with_files(example, () => {
    write_file("show", lines.join("\n"))
    expect run_command("preview plan reply show") == damaged(match lost {
      0 => "it doesn't begin with 'made for:'"
      10 => "it doesn't end with 'end of show:'"
      else => "it should have 9 messages, but has 8"
    })
  })
}

test "a show with no messages is refused, whatever chain it was made for" with scenarios {
  empty = each("", "// Nothing yet.\n", "// made for: 00000001 rgb 1\n// end of show: 0 messages\n")
  with_files(example, () => {
    write_file("show", empty)
    expect run_command("preview plan reply show") == stopped(2, "show: the show has no messages")
  })
}

test "a show that has lost all its messages is damaged, and not empty" with scenarios {
  with_files(example, () => {
    write_file("show", "{example_made_for}\n// end of show: 9 messages\n")
    expect run_command("preview plan reply show") == damaged("it should have 9 messages, but has 0")
  })
}

// The count has two digits, a cue's name has a letter of two bytes, and two names look like
// records.
test "a show that's cut off at any byte is refused, and nothing is printed" with scenarios {
  with_files(example, () => {
    write_file("cues", "cue made for: Sofía\ncue end of show: 3 messages\n" + "cue a\n".repeat(8))
    whole = run_command("encode plan reply cues").stdout
    for size in 0..whole.size - 1 {
      write_file("show", whole.bytes[..size])
      outcome = run_command("preview plan reply show")
      expect outcome.exit_code == 2 and outcome.stdout.is_empty()
      has_record = size >= "// made for:".size and whole.bytes[..size].utf8() is not none
      expect outcome.stderr.contains("show: the show is incomplete or damaged") == has_record
    }

    write_file("show", whole.trim_suffix("\n"))
    expect run_command("preview plan reply show").exit_code == 0
  })
}

test "damage is reported before a show's chain is compared" with scenarios {
  with_files(small, () => {
    write_file("show", small_show.cut_text(" 00 a6 f4 c0 00 c0").0)
    swap_tables()
    expect run_command("preview plan reply show") == damaged("it doesn't end with 'end of show:'")
  })
}

test "a show in capitals is damaged, and so doesn't pass on another chain" with scenarios {
  with_files(small, () => {
    write_file("show", small_show.upper_ascii())
    swap_tables()
    expect run_command("preview plan reply show") == damaged("the record on line 1 can't be read")
  })
}

test "after two tables are swapped, a show is refused until it's encoded again" with scenarios {
  with_files(small, () => {
    expect run_command("encode plan reply cues") == CommandResult { stdout: small_show }
    swap_tables()
    expect run_command("preview plan reply show") == stopped(
      1,
      "mismatch at position 2, after arch: the show was made for 00c30022 grb 4, but the chain has table3 (00c30023 brg 4), so encode it again",
    )

    expect run_command("encode plan reply cues -o show") == CommandResult {}
    expect run_command("preview plan reply show").stdout.contains("table3  solid  set      #ffb300")
  })
}

test "other names and modes don't put a show out of date" with scenarios {
  with_files(small, () => {
    renamed = small.plan.replace("table2", "abuela").replace("table3", "primos")
    write_file("plan", renamed.replace("2 solid", "2 pixels"))
    write_file("reply", small.reply.replace("04 01", "04 00"))
    write_file("show", small_show + "\n// Checked at the rehearsal.\n")
    expect run_command("preview plan reply show") == CommandResult {
      stdout: """
        Setup on line 2: opening modes
          arch    solid  now takes 3 bytes
          abuela  solid  now takes 3 bytes
          primos  solid  now takes 3 bytes

        Frame on line 3: cue guests arrive
          arch    solid  set  #f4a6c0
          abuela  solid  set  #f4a6c0
          primos  solid  set  #f4a6c0

        Frame on line 4: cue toast
          arch    solid  skipped  #f4a6c0
          abuela  solid  skipped  #f4a6c0
          primos  solid  set      #ffb300

        """,
    }
  })
}

test "a show with no records is previewed unchecked" with scenarios {
  with_files(small, () => {
    write_file("show", small_show.lines()[1..4].join("\n"))
    expect run_command("preview plan reply show") == CommandResult {
      stderr: no_records,
      stdout: """
        Setup on line 1: opening modes
          arch    solid  now takes 3 bytes
          table2  solid  now takes 3 bytes
          table3  solid  now takes 3 bytes

        Frame on line 2: cue guests arrive
          arch    solid  set  #f4a6c0
          table2  solid  set  #f4a6c0
          table3  solid  set  #f4a6c0

        Frame on line 3: cue toast
          arch    solid  skipped  #f4a6c0
          table2  solid  skipped  #f4a6c0
          table3  solid  set      #ffb300

        """,
    }

    swap_tables()
    expect run_command("preview plan reply show").exit_code == 0
  })
}

test "a copied message lights the wrong table, but not without a warning" with scenarios {
  with_files(small, () => {
    write_file("show", "01 02 00 00 ff b3  // cue toast\n")
    swap_tables()
    expect run_command("preview plan reply show") == CommandResult {
      stderr: no_records,
      stdout: """
        Frame on line 1: cue toast
          arch    solid  skipped  not set yet
          table3  solid  skipped  not set yet
          table2  solid  set      #ff00b3

        """,
    }
  })
}
