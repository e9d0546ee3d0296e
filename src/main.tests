// These tests run the real main on a simulated computer.
import server/scenarios { CommandResult, run_command }

// Runs the command, with `machine` in the file m.
fn run(machine: Str, arguments: Str) -> CommandResult {
  var result = CommandResult {}
  scenarios.run(main, autostart: false, files: [("m", machine)], () => {
    result = run_command(arguments)
  })

  result
}

fn refusal(message: Str) -> CommandResult {
  CommandResult { exit_code: 2, stderr: "reels: {message}\n" }
}

test "a missing file is refused" with scenarios {
  expect run("", "x") == refusal("\"x\": no such file or folder")
}

test "a mistake is reported with its file and line" with scenarios {
  expect run("reel a\nprize 2 b", "m") == refusal("m:2: \"b\" isn't on any reel")
}

test "an empty file is refused" with scenarios {
  expect run("", "m") == refusal("m: a machine needs at least one reel line")
}

// These odds were counted by hand.
const small_machine = """
  reel a b b
  reel a a b c
  prize 1 a *
  prize 4 a a
  prize 2 a|b c
  prize 9 c c
  """

test "prints the exact odds" with scenarios {
  stdout = """
    EXACT ODDS, without holds or nudges
    Prize      Pays  Ways  One in     Return
    c c           9     0   never    0.0000%
    a a           4     2    6.00   66.6667%
    a|b c         2     3    4.00   50.0000%
    a *           1     1   12.00    8.3333%
    Any prize           6    2.00  125.0000%
    Equally likely outcomes: 12
    Tokens paid per token played: 15 / 12


    """

  expect run(small_machine, "m") == CommandResult { stdout }
}
