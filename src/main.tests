// These tests run the real main on a simulated machine, which starts with the files in example/.
import server/scenarios { CommandResult, run_command, start_command, write_file }

const example_plan: Str = embed "../example/plan.txt"
const example_reply: Str = embed "../example/reply.hex"

fn with_example(scene: fn()) {
  scenarios.run(
    main,
    autostart: false,
    files: [("plan", example_plan), ("reply", example_reply)],
    scene,
  )
}

fn stopped(exit_code: u8, message: Str) -> CommandResult {
  CommandResult { exit_code: Int(exit_code), stderr: "partylights: {message}\n" }
}

fn unplug_table2() {
  write_file("reply", example_reply.replace("02 01 00 04 00 c3 00 22\n", ""))
}

const table2_is_missing = "mismatch at position 4, after table1: the plan has table2 (00c30022), but the chain has table3 (00c30023)"

test "list prints the chain as a plan would have it" with scenarios {
  with_example(() => {
    expect run_command("list reply") == CommandResult {
      stdout: """
        fixture  light1  00a15c01  grb  12  solid
        fixture  light2  00c30010  rgb   6  solid
        fixture  light3  00c30021  grb   4  solid
        fixture  light4  00c30022  grb   4  solid
        fixture  light5  00c30023  brg   4  pixels
        fixture  light6  00c30024  grb   4  solid
        fixture  light7  000b0007  rgb   1  white

        """,
    }
  })
}

test "check says whether the chain matches the plan" with scenarios {
  with_example(() => {
    expect run_command("check plan reply")
      == CommandResult { stdout: "The chain matches the plan: 7 fixtures.\n" }
    unplug_table2()
    expect run_command("check plan reply") == stopped(1, table2_is_missing)
  })
}

test "a file that's missing or wrong is named" with scenarios {
  with_example(() => {
    expect run_command("list x") == stopped(2, "x: no such file or folder")
    write_file("x", "03\nzz")
    expect run_command("list x") == stopped(2, "x:2: 'zz' isn't bytes in hex")
    write_file("x", "03")
    expect run_command("list x") == stopped(2, "x: the reply is cut off after 0 fixtures")
  })
}

test "a reader that goes away ends the tool with 141" with scenarios {
  with_example(() => {
    process = start_command("list reply")
    process.close_output()
    expect process.wait_for_exit(1m) == 141
  })
}
