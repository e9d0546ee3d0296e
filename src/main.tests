// These tests run the real main on a simulated computer.
import server/scenarios { CommandResult, run_command }

// Runs the command, with `machine` in the file m.
fn run(machine: Str, arguments: Str) -> CommandResult {
  var result = CommandResult {}
  scenarios.run(main, autostart: false, files: [("m", machine)], () => {
    result = run_command(arguments)
  })

  result
}

fn refusal(message: Str) -> CommandResult {
  CommandResult { exit_code: 2, stderr: "reels: {message}\n" }
}

test "a missing file is refused" with scenarios {
  expect run("", "x") == refusal("\"x\": no such file or folder")
}

test "a mistake is reported with its file and line" with scenarios {
  expect run("reel a\nprize 2 b", "m") == refusal("m:2: \"b\" isn't on any reel")
}

test "an empty file is refused" with scenarios {
  expect run("", "m") == refusal("m: a machine needs at least one reel line")
}

// These odds were counted by hand.
const small_machine = """
  reel a b b
  reel a a b c
  prize 1 a *
  prize 4 a a
  prize 2 a|b c
  prize 9 c c
  """

test "prints the exact odds" with scenarios {
  stdout = """
    EXACT ODDS, without holds or nudges
    Prize      Pays  Ways  One in     Return
    c c           9     0   never    0.0000%
    a a           4     2    6.00   66.6667%
    a|b c         2     3    4.00   50.0000%
    a *           1     1   12.00    8.3333%
    Any prize           6    2.00  125.0000%
    Equally likely outcomes: 12
    Tokens paid per token played: 15 / 12

    """

  expect run(small_machine, "m --spins 0") == CommandResult { stdout }
}

const feature_lines = "\nhold 100% 1\nnudge 30% 1\nhopper 3"

// This run has a hold, a nudge, a slip and an empty hopper.
test "prints sample spins, the fault log and the totals" with scenarios {
  report = """
    SAMPLE SPINS, with [held] reels and > nudges
    Spin   Took  Reel 1  Reel 2  Result
       1   0.7s  b       b       loses
       2  61.4s  b > a   a       wins 4
       3   0.7s  b       b       loses
       4   0.7s  b       b       loses
       5   1.1s  -       -       void, token returned
       6   0.7s  b       a       loses
       7   0.6s  b       [a]     loses
       8  61.3s  b > a   [a]     wins 4

    FAULT LOG
           Time  Spin  Event
    0:00:02.118     2  the hopper needs a refill, with 1 token still to pay
    0:01:03.946     5  reel 2 slipped at step 8: expected a symbol, saw a gap
    0:01:04.583     5  reel 2 is back on its index
    0:01:04.708     5  the spin is void, and its token was returned
    0:01:07.181     8  the hopper needs a refill, with 1 token still to pay

    ODDS CHECK, on 5 landings with no reel held, before nudges
    Prize      Expected  Seen  Standard errors
    c c             0.0     0                -
    a a             0.8     0             -1.0
    a|b c           1.3     0             -1.3
    a *             0.4     0             -0.7
    Any prize       2.5     0             -2.2

    TOTALS
    Tokens played                            8
    Spins that landed as intended            7
    Void spins, each refunded                1
    Spins with a hold                        2
    Nudges                                   2
    Tokens won                               8
    Return, with holds and nudges    114.2857%
    Tokens out of the hopper                 9
    Hopper refills                           2
    Reel motor pulses                    1,364
    Missed steps                             1
    Time on the cabinet's clock    0:02:07.306

    """

  result = run(small_machine + feature_lines, "m --spins 8 --miss 800")
  expect result.exit_code == 0 and result.stdout.cut_text("\n\n").1 == report
}

test "the samples and the log can be cut short" with scenarios {
  stdout =
    run(small_machine + feature_lines, "m --spins 8 --miss 800 --samples 0 --faults 1").stdout
  expect not stdout.contains("SAMPLE")
  expect stdout.contains("still to pay\n4 entries not shown\n")
}

test "a run without missed steps has no faults" with scenarios {
  expect run(small_machine, "m --spins 50").stdout.contains("FAULT LOG\nNo faults\n")
}

test "a jam is logged, and ends the run with exit code 1" with scenarios {
  result = run(small_machine, "m --miss 1")
  expect result.exit_code == 1
  expect result.stdout.contains(
    "-  reel 2 can't reach its index, so the cabinet is out of service\n"
  )
  expect result.stderr == "reels: a reel jammed, so the cabinet is out of service\n"
}

test "a miss rate of 0 is refused" with scenarios {
  expect run(small_machine, "m --miss 0") == refusal("--miss must be at least 1 (see --help)")
}

test "a prize that needs billions of refills is paid at once" with scenarios {
  result = run("reel a\nprize 100000000000 a\nhopper 1", "m --spins 1")
  expect result.exit_code == 0
  expect result.stdout.contains("\n99,999,999,987 entries not shown\n")
}

test "a run that's too long for the clock is refused, after its odds" with scenarios {
  machine =
    each("reel a b\nprize 1000000000 a\nhopper 1000000000", "reel a\nprize 9223372036854775807 a")

  expect run(machine, "m --spins 200000") == CommandResult {
    ..refusal("the run would take over 290,000 years, so try fewer spins or smaller prizes"),
    stdout: run(machine, "m --spins 0").stdout,
  }
}

test "a symbol with a zero-width space isn't taken for a different one" with scenarios {
  expect run("reel bar bell bar\u{200b}\nprize 3 bar", "m --spins 0")
    == refusal("m:1: \"bar\" is written in two ways that look alike, so type each of them again")
}

test "a zero-width space by itself isn't taken for a stop" with scenarios {
  expect run("reel bar \u{200b} bell\nprize 3 bar", "m --spins 0")
    == refusal("m:1: symbol 2 of this reel is invisible")
}
