// Tests the messages that `dim` lines give.
import server/scenarios { CommandResult, run_command }
import ./parties { Files, cake_party, expect_messages, expect_refusal, small, stopped, with_files }

test "dim reaches each fixture of a group once, until a later set" with scenarios {
  sheet = """
    cue dinner
    set arch #ffb300
    set table2 #f4a6c0
    set table3 #ffb300
    cue toast
    dim TABLES 40%
    cue dance
    set table2 #f4a6c0
    """

  with_files(cake_party(sheet), () => {
    expect_messages(
      "",
      """
        02 00 01 00 01 00 01 00 00  // opening modes
        01 00 b3 ff 00 00 a6 f4 c0 00 00 ff b3  // cue dinner
        01 01 00 42 62 4d 00 00 66 48  // cue toast
        01 01 00 a6 f4 c0  // cue dance
        """,
    )
  })
}

test "dim works in white, solid and pixels modes" with scenarios {
  sheet = """
    mode arch pixels
    cue waltz
    set arch #e0457b #ffb300
    set guests #f4a6c0
    set cake #414141
    cue toast
    dim all 50%
    """

  with_files(cake_party(sheet), () => {
    expect_messages(
      "",
      """
        02 00 01 00 01 00 01 00 00  // opening modes
        02 00 02  // mode arch pixels
        01 00 45 e0 7b b3 ff 00 00 a6 f4 c0 00 c0 f4 a6 00 41  // cue waltz
        01 00 23 70 3e 5a 80 00 00 53 7a 60 00 60 7a 53 00 21  // cue toast
        """,
    )
  })
}

test "a second dim dims the rounded result of the first, and a later set is in full"
    with scenarios {
  sheet = """
    cue toast
    set guests #ffb300
    set arch #0509ff
    dim all 50%
    dim arch 50%
    set table3 #ffb300
    """

  with_files(cake_party(sheet), () => {
    expect_messages(
      "",
      """
        02 00 01 00 01 00 01 00 00  // opening modes
        01 00 03 02 40 00 5a 80 00 00 00 ff b3  // cue toast
        """,
    )
  })
}

test "dimmed colors stay from cue to cue, and a fixture that isn't set is left alone"
    with scenarios {
  sheet = """
    cue before
    dim all 50%
    cue candle
    set cake #c8c8c8
    cue lower
    dim cake 25%
    cue lowest
    dim cake 25%
    cue dark
    dim all 0%
    """

  with_files(cake_party(sheet), () => {
    expect_messages(
      "",
      """
        02 00 01 00 01 00 01 00 00  // opening modes
        01  // cue before
        01 03 00 c8  // cue candle
        01 03 00 32  // cue lower
        01 03 00 0d  // cue lowest
        01 03 00 00  // cue dark
        """,
    )
  })
}

test "a pattern that doesn't suit is allowed if it's replaced, or dimmed to black" with scenarios {
  sheet = """
    color Rosé #e0457b
    cue dinner
    set all ROSÉ off #ffb300
    set arch rosé
    dim guests 0%
    cue toast
    set arch #e0457b
    """

  with_files(Files { ..small, cues: sheet }, () => {
    expect run_command("encode plan reply cues") == CommandResult {
      stdout: """
        // made for: 00a15c01 grb 2, 00c30022 grb 4, 00c30023 brg 4
        02 00 01 00 01 00 01  // opening modes
        01 00 45 e0 7b 00 00 00 00 00 00 00 00  // cue dinner
        01  // cue toast
        // end of show: 3 messages

        """,
    }
  })
}

test "kept colors that the mode can't carry are refused at their last dim" with scenarios {
  sheet = """
    mode arch pixels
    cue waltz
    set arch #e0457b #ffb300
    mode arch solid
    cue toast
    dim all 50%
    dim arch 100%
    dim guests 40%
    """

  mistake = "cues:7: arch is in solid mode here, which shows one color on all its bulbs"
  with_files(Files { ..small, cues: sheet }, () => expect_refusal("", stopped(2, mistake)))
}

test "a wrong dim line is refused, and the older show stays" with scenarios {
  (ending, mistake) = each(
    (
      "cue toast\ndim arch 101%\n",
      "4: '101%' isn't a percentage: expected a whole one from 0% to 100%",
    ),
    ("dim arch 40\n", "3: '40' isn't a percentage: expected a whole one from 0% to 100%"),
    (
      "mode table2 pixels\n\ndim arch 40%\ncue toast\n",
      "5: this 'dim' isn't in a cue: a 'cue' line begins one, and a 'mode' line ends it",
    ),
  )

  with_files(cake_party("cue dinner\nset arch #ffb300\n" + ending), () => {
    expect_refusal("", stopped(2, "cues:{mistake}"))
  })
}

test "a jump sends the dimmed looks, and a later dim goes on from them" with scenarios {
  sheet = "cue dinner\nset guests #ffb300\ncue toast\ndim all 50%\ncue speech\ndim table3 50%"
  with_files(cake_party(sheet), () => {
    expect_messages(
      "--from toast",
      """
        02 00 01 00 01 00 01 00 00  // modes for cue toast
        01 01 00 5a 80 00 00 00 80 5a  // cue toast
        01 02 00 00 40 2d  // cue speech
        """,
    )
  })
}
