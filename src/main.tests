// Runs the real main on a simulated computer. The tests here are of its options and its limit on
// time. The rest are in the main_*.tests files, by subject, and share these helpers.
import server/scenarios { CommandResult, run_command }
import ./sample_machines { small_machine, two_bells }

// Runs the command, with `machine` in the file m.
pub fn run(machine: Str, arguments: Str) -> CommandResult {
  var result = CommandResult {}
  scenarios.run(main, autostart: false, files: [("m", machine)], () => {
    result = run_command(arguments)
  })

  result
}

pub fn refusal(message: Str) -> CommandResult {
  CommandResult { exit_code: 2, stderr: "reels: {message}\n" }
}

// Expects a run to succeed, and to print its machine's odds and then this.
pub fn expect_report(machine: Str, arguments: Str, report: Str) {
  exact_odds = run(machine, "m --spins 0").stdout
  expect run(machine, arguments) == CommandResult { stdout: "{exact_odds}\n{report}" }
}

test "a miss rate of 0 is refused" with scenarios {
  expect run(small_machine, "m --miss 0") == refusal("--miss must be at least 1 (see --help)")
}

test "--service refuses what --miss does, in the same words" with scenarios {
  value = each("0", "-1", "1.5", "x", "9223372036854775808", "")
  refused = run(two_bells, "m --service {value}")
  stderr = run(two_bells, "m --miss {value}").stderr.replace("--miss", "--service")
  expect refused == CommandResult { exit_code: 2, stderr } and stderr.contains("service")
}

test "a run that's too long for the clock is refused, after its odds" with scenarios {
  machine =
    each("reel a b\nprize 1000000000 a\nhopper 1000000000", "reel a\nprize 9223372036854775807 a")

  expect run(machine, "m --spins 200000") == CommandResult {
    ..refusal("the run would take over 290,000 years, so try fewer spins or smaller prizes"),
    stdout: run(machine, "m --spins 0").stdout,
  }
}
