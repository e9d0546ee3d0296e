// These tests run the real main on a simulated computer.
import server/scenarios { CommandResult, run_command }

// Runs the command, with `machine` in the file m.
fn run(machine: Str, arguments: Str) -> CommandResult {
  var result = CommandResult {}
  scenarios.run(main, autostart: false, files: [("m", machine)], () => {
    result = run_command(arguments)
  })

  result
}

fn refusal(message: Str) -> CommandResult {
  CommandResult { exit_code: 2, stderr: "reels: {message}\n" }
}

test "a missing file is refused" with scenarios {
  expect run("", "x") == refusal("\"x\": no such file or folder")
}

test "a mistake is reported with its file and line" with scenarios {
  expect run("reel a\nprize 2 b", "m") == refusal("m:2: \"b\" isn't on any reel")
}

test "an empty file is refused" with scenarios {
  expect run("", "m") == refusal("m: a machine needs at least one reel line")
}
