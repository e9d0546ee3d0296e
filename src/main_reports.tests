// The command's reports: the exact odds, and what it prints of a run and of its payouts.
import server/scenarios { CommandResult }
import ./main { expect_report, run }
import ./sample_machines { small_machine }

const feature_lines = "\nhold 100% 1\nnudge 30% 1\nhopper 3"

test "prints the exact odds" with scenarios {
  stdout = """
    EXACT ODDS, without holds or nudges
    Prize      Pays  Ways  One in     Return
    c c           9     0   never    0.0000%
    a a           4     2    6.00   66.6667%
    a|b c         2     3    4.00   50.0000%
    a *           1     1   12.00    8.3333%
    Any prize           6    2.00  125.0000%
    Equally likely outcomes: 12
    Tokens paid per token played: 15 / 12

    """

  expect run(small_machine, "m --spins 0") == CommandResult { stdout }
}

test "of equal prizes the first is paid, and prizes may come before the reels" with scenarios {
  stdout = """
    EXACT ODDS, without holds or nudges
    Prize      Pays  Ways  One in     Return
    c c           9     0   never    0.0000%
    * a           5     6    2.00  250.0000%
    a|b a         5     0   never    0.0000%
    b *           1     4    3.00   33.3333%
    Any prize          10    1.20  283.3333%
    Equally likely outcomes: 12
    Tokens paid per token played: 34 / 12

    """

  prizes = "prize 5 * a\r\nprize 5 a|b a\r\nprize 9 c c\r\nprize 1 b *\r\n"
  reels = "reel a\u{a0}b b\r\nreel a c a b\r\n"
  expect run(prizes + reels, "m --spins 0") == CommandResult { stdout }
}

test "odds in the billions are printed with their commas" with scenarios {
  stdout = """
    EXACT ODDS, without holds or nudges
    Prize               Pays  Ways  One in                Return
    a          1,000,000,000     1    2.00  50,000,000,000.0000%
    Any prize                    1    2.00  50,000,000,000.0000%
    Equally likely outcomes: 2
    Tokens paid per token played: 1,000,000,000 / 2

    """

  expect run("reel a b\nprize 1000000000 a\nhopper 1000000000\n", "m --spins 0")
    == CommandResult { stdout }
}

// This run has a hold, a nudge, a slip and an empty hopper.
test "prints sample spins, the fault log and the totals" with scenarios {
  report = """
    SAMPLE SPINS, with [held] reels and > nudges
    Spin   Took  Reel 1  Reel 2  Result
       1   0.7s  b       b       loses
       2  61.4s  b > a   a       wins 4
       3   0.7s  b       b       loses
       4   0.7s  b       b       loses
       5   1.1s  -       -       void, token returned
       6  61.3s  a       a       wins 4
       7   0.7s  b       a       loses
       8   0.6s  b       [a]     loses
       9  61.3s  b > a   [a]     wins 4

    FAULT LOG
           Time  Spin  Event
    0:00:02.118     2  the hopper needs a refill, with 1 token still to pay
    0:01:03.946     5  reel 2 slipped at step 8: expected a symbol, saw a gap
    0:01:04.583     5  reel 2 is back on its index
    0:01:04.708     5  the spin is void, and its token was returned
    0:01:05.861     6  the hopper needs a refill, with 1 token still to pay
    0:02:08.440     9  the hopper needs a refill, with 1 token still to pay

    ODDS CHECK, on 6 landings with no reel held, before nudges
    Prize      Expected  Seen  Standard errors
    c c             0.0     0                -
    a a             1.0     1              0.0
    a|b c           1.5     0             -1.4
    a *             0.5     0             -0.7
    Any prize       3.0     1             -1.6

    TOTALS
    Tokens played                            9
    Spins that landed as intended            8
    Void spins, each refunded                1
    Spins with a hold                        2
    Nudges                                   2
    Tokens won                              12
    Return, with holds and nudges    150.0000%
    Tokens out of the hopper                13
    Hopper refills                           3
    Reel motor pulses                    1,544
    Missed steps                             1
    Time on the cabinet's clock    0:03:08.565

    """

  result = run(small_machine + feature_lines, "m --spins 9 --miss 800")
  expect result.exit_code == 0 and result.stdout.cut_text("\n\n").1 == report
}

test "the samples and the log can be cut short" with scenarios {
  stdout =
    run(small_machine + feature_lines, "m --spins 9 --miss 800 --samples 0 --faults 1").stdout
  expect not stdout.contains("SAMPLE")
  expect stdout.contains("still to pay\n5 entries not shown\n")
}

test "a run without missed steps has no faults" with scenarios {
  expect run(small_machine, "m --spins 50").stdout.contains("FAULT LOG\nNo faults\n")
}

test "a count that's just under the expected one is 0.0 standard errors off" with scenarios {
  report = """
    FAULT LOG
    No faults

    ODDS CHECK, on 1,000 landings with no reel held, before nudges
    Prize      Expected  Seen  Standard errors
    a             333.3   333              0.0
    Any prize     333.3   333              0.0

    TOTALS
    Tokens played                        1,000
    Spins that landed as intended        1,000
    Void spins, each refunded                0
    Spins with a hold                        0
    Nudges                                   0
    Tokens won                             333
    Return, with holds and nudges     33.3000%
    Tokens out of the hopper               333
    Hopper refills                           0
    Reel motor pulses                   83,957
    Missed steps                             0
    Time on the cabinet's clock    0:10:16.127

    """

  expect_report("reel a b c\nprize 1 a", "m --spins 1000 --samples 0 --seed 3", report)
}

test "a prize that empties the hopper twice is paid in full" with scenarios {
  stdout = """
    EXACT ODDS, without holds or nudges
    Prize      Pays  Ways  One in     Return
    bell bell     8     1    4.00  200.0000%
    Any prize           1    4.00  200.0000%
    Equally likely outcomes: 4
    Tokens paid per token played: 8 / 4

    SAMPLE SPINS, with [held] reels and > nudges
    Spin    Took  Reel 1  Reel 2  Result
       1    0.7s  bell    plum    loses
       2    0.7s  plum    bell    loses
       3    0.7s  plum    plum    loses
       4    0.6s  plum    plum    loses
       5    0.6s  plum    plum    loses
       6  121.9s  bell    bell    wins 8

    FAULT LOG
           Time  Spin  Event
    0:00:04.542     6  the hopper needs a refill, with 5 tokens still to pay
    0:01:05.042     6  the hopper needs a refill, with 2 tokens still to pay

    ODDS CHECK, on 6 landings with no reel held, before nudges
    Prize      Expected  Seen  Standard errors
    bell bell       1.5     1             -0.5
    Any prize       1.5     1             -0.5

    TOTALS
    Tokens played                            6
    Spins that landed as intended            6
    Void spins, each refunded                0
    Spins with a hold                        0
    Nudges                                   0
    Tokens won                               8
    Return, with holds and nudges    133.3333%
    Tokens out of the hopper                 8
    Hopper refills                           2
    Reel motor pulses                    1,092
    Missed steps                             0
    Time on the cabinet's clock    0:02:05.292

    """

  machine = "reel bell plum\nreel bell plum\nprize 8 bell bell\nhopper 3\n"
  expect run(machine, "m --spins 6 --seed 2") == CommandResult { stdout }
}

test "a prize that needs billions of refills is paid at once" with scenarios {
  result = run("reel a\nprize 100000000000 a\nhopper 1", "m --spins 1")
  expect result.exit_code == 0
  expect result.stdout.contains("\n99,999,999,987 entries not shown\n")
}
