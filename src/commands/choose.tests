// Tests `--from`, `--to` and `--only`.
import server/scenarios { write_file }
import ./parties {
  cake_cues, cake_party, expect_messages, expect_refusal, small, stopped, with_files,
}

const two_dances = """
  cue dance
  set table2 #e0457b
  cue toast
  set table3 #ffb300

  // After dinner.
  cue Dance
  set arch #0000ff
  cue cake
  set arch #0000ff
  set table3 off
  cue goodnight
  set all off
  """

test "--to leaves out everything below its cue, even a mode line" with scenarios {
  with_files(cake_party(cake_cues), () => {
    expect_messages(
      "--to toast",
      """
        02 00 01 00 01 00 01 00 00  // opening modes
        01 00 a6 f4 c0 01 00 c0 f4 a6  // cue guests arrive
        02 00 02  // mode arch pixels
        01 00 45 e0 7b b3 ff 00  // cue Vals de Sofía
        01 02 00 00 ff b3  // cue toast
        """,
    )
  })
}

test "--from sends every look so far, and then the rest of the show" with scenarios {
  with_files(cake_party(cake_cues), () => {
    expect_messages(
      "--from 'vals  de SOFÍA'",
      """
        02 00 02 00 01 00 01 00 00  // modes for cue Vals de Sofía
        01 00 45 e0 7b b3 ff 00 01 00 c0 f4 a6  // cue Vals de Sofía
        01 02 00 00 ff b3  // cue toast
        02 03 00 01  // mode cake solid
        01 03 00 e0 45 7b  // cue cake
        02 00 01  // mode arch solid
        """,
    )
  })
}

test "--from and --to choose a run of cues" with scenarios {
  with_files(cake_party(two_dances), () => {
    expect_messages(
      "--from @7 --to cake",
      """
        02 00 01 00 01 00 01 00 00  // modes for cue Dance
        01 00 00 00 ff 00 45 e0 7b 00 00 ff b3  // cue Dance
        01 02 00 00 00 00  // cue cake
        """,
    )
  })
}

test "the first cue is jumped to like any other, and a run may end where it starts" with scenarios {
  with_files(cake_party(cake_cues), () => {
    expect_messages(
      "--from 'guests arrive' --to @1",
      """
        02 00 01 00 01 00 01 00 00  // modes for cue guests arrive
        01 00 a6 f4 c0 01 00 c0 f4 a6  // cue guests arrive
        """,
    )
  })
}

test "--only gives back borrowed modes, though the show ends there" with scenarios {
  sheet = """
    mode arch pixels
    cue waltz
    set arch #e0457b #ffb300
    set table2 #404040
    set table3 #f4a6c0
    mode all white
    cue candles
    set cake #808080
    cue goodnight
    set all off
    """

  with_files(cake_party(sheet), () => {
    expect_messages(
      "--only candles",
      """
        02 00 02 00 00 00 01 00 00  // modes for cue candles
        01 00 45 e0 7b b3 ff 00 00 40 00 c0 f4 a6 00 80  // cue candles
        02 00 00 01 00 00  // modes after cue candles
        """,
    )
  })
}

test "a cue that's missing or ambiguous is refused, and the older show stays" with scenarios {
  option = each("--from", "--to", "--only")
  with_files(cake_party(two_dances), () => {
    expect_refusal("{option} good", stopped(2, "cues: there's no cue called 'good'"))
    expect_refusal("{option} @2", stopped(2, "cues: no cue begins on line @2"))
    expect_refusal(
      "{option} dance",
      stopped(2, "cues: the cue name 'dance' is ambiguous: use @1 or @7"),
    )
  })
}

test "a run of cues can't go backward" with scenarios {
  with_files(cake_party(cake_cues), () => {
    expect_refusal(
      "--from cake --to toast",
      stopped(2, "cues: the --to cue, 'toast' (@7), comes before the --from cue, 'cake' (@10)"),
    )
  })
}

const unsuitable_cue = "cue last dance\nset arch #e0457b #ffb300\n"
const arch_is_solid = "cues:14: arch is in solid mode here, which shows one color on all its bulbs"

test "a mismatch is reported first, then the sheet, then --from and then --to" with scenarios {
  options = "--to supper --from lunch"
  with_files(cake_party(cake_cues), () => {
    expect_refusal(options, stopped(2, "cues: there's no cue called 'lunch'"))
    write_file("cues", cake_cues + unsuitable_cue)
    expect_refusal(options, stopped(2, arch_is_solid))
    write_file("cues", "")
    expect_refusal(options, stopped(2, "cues: the sheet has no cues"))
    write_file("reply", small.reply)
    mismatch =
      "mismatch at position 4, after table3: the plan has cake (000b0007), but the chain ends"
    expect_refusal(options, stopped(1, mismatch))
  })
}

test "a sheet is refused for a cue that isn't chosen" with scenarios {
  with_files(cake_party(cake_cues + unsuitable_cue + "cue goodnight\nset all off"), () => {
    expect_refusal("--only toast", stopped(2, arch_is_solid))
    expect_refusal("--only goodnight", stopped(2, arch_is_solid))
  })
}
