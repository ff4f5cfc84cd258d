// These tests run the real main on a simulated machine, which starts with the files in example/.
import server/scenarios { CommandResult, run_command, start_command, write_file }

const example_reply: [u8] = embed "../example/reply.hex"

fn with_example(scene: fn()) {
  scenarios.run(main, autostart: false, files: [("reply", example_reply)], scene)
}

fn stopped(exit_code: u8, message: Str) -> CommandResult {
  CommandResult { exit_code: Int(exit_code), stderr: "partylights: {message}\n" }
}

test "list prints the chain as a plan would have it" with scenarios {
  with_example(() => {
    expect run_command("list reply") == CommandResult {
      stdout: """
        fixture  light1  00a15c01  grb  12  solid
        fixture  light2  00c30010  rgb   6  solid
        fixture  light3  00c30021  grb   4  solid
        fixture  light4  00c30022  grb   4  solid
        fixture  light5  00c30023  brg   4  pixels
        fixture  light6  00c30024  grb   4  solid
        fixture  light7  000b0007  rgb   1  white

        """,
    }
  })
}

test "a file that's missing or wrong is named" with scenarios {
  with_example(() => {
    expect run_command("list x") == stopped(2, "x: no such file or folder")
    write_file("x", "03\nzz")
    expect run_command("list x") == stopped(2, "x:2: 'zz' isn't bytes in hex")
    write_file("x", "03")
    expect run_command("list x") == stopped(2, "x: the reply is cut off after 0 fixtures")
  })
}

test "a reader that goes away ends the tool with 141" with scenarios {
  with_example(() => {
    process = start_command("list reply")
    process.close_output()
    expect process.wait_for_exit(1m) == 141
  })
}
