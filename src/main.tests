// These tests run the real main on a simulated machine.
import server/scenarios { CommandResult, run_command, start_command }

fn with_tool(scene: fn()) {
  scenarios.run(main, autostart: false, files: [("in", "a\tb\n")], scene)
}

test "it reads a file or standard input, with a stop every 8 columns" with scenarios {
  with_tool(() => {
    expect run_command("in") == CommandResult { stdout: "a       b\n" }
    expect run_command("", input: "漢\tb") == CommandResult { stdout: "漢      b" }
    expect run_command("-", input: "\t") == CommandResult { stdout: "        " }
    expect run_command("", input: "") == CommandResult {}
  })
}

test "the options choose the stops" with scenarios {
  with_tool(() => {
    expect run_command("--every 3 in") == CommandResult { stdout: "a  b\n" }
    expect run_command("-s 2,5 -e 2", input: "\ta\tb\tc") == CommandResult { stdout: "  a  b c" }
    expect run_command("--stops 2", input: "\ta\tb") == CommandResult { stdout: "  a       b" }
  })
}

test "--columns prints each line's final column" with scenarios {
  with_tool(() => {
    expect run_command("--columns in") == CommandResult { stdout: "9\n" }
    expect run_command("-c", input: "漢\r\n\n\te\u{301}") == CommandResult { stdout: "2\n0\n9\n" }
    expect run_command("-c", input: "") == CommandResult {}
  })
}

test "--columns needs no memory for a tab's spaces" with scenarios {
  with_tool(() => {
    expect run_command("-c --every 1000000000000 in") == CommandResult { stdout: "1000000000001\n" }
  })
}

test "bad stops are refused before anything is printed" with scenarios {
  with_tool(() => {
    for (arguments, message) in [
      ("--stops=", "--stops must be columns"),
      ("--stops 0,4", "--stops must be columns"),
      ("--stops 4,,8", "--stops must be columns"),
      ("--stops 4,+8", "--stops must be columns"),
      ("--stops 99999999999999999999", "--stops must be columns"),
      ("--stops 4,4", "greater than the one before"),
      ("--stops 8,4", "greater than the one before"),
      ("--every 0", "--every"),
      ("--every -1", "--every"),
    ] {
      result = run_command("{arguments} in")
      expect result.exit_code == 2 and result.stdout == "" and result.stderr.contains(message)
    }
  })
}

test "a missing file is reported" with scenarios {
  with_tool(() => {
    expect run_command("x")
      == CommandResult { exit_code: 2, stderr: "tabstops: \"x\": no such file or folder\n" }
  })
}

test "a reader that goes away ends the tool with 141" with scenarios {
  with_tool(() => {
    process = start_command("in")
    process.close_output()
    expect process.wait_for_exit(1m) == 141
  })
}
