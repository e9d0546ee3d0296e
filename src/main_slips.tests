// The command with --miss: void spins, games that are played again, homing and jams.
import server/scenarios { CommandResult }
import ./main { expect_report, run }
import ./sample_machines { orchard, small_machine }

const bars_and_bells = """
  reel bar plum bell lemon
  reel bar bell lemon plum
  reel bar lemon plum bell
  prize 10 bar bar bar
  prize 4 bell bell bell
  """

const coin = "reel a b\nprize 1 a"

test "missed steps don't change the odds of a long reel" with scenarios {
  report = """
    FAULT LOG
    182,943 entries not shown

    ODDS CHECK, on 39,023 landings with no reel held, before nudges
    Prize      Expected  Seen  Standard errors
    w             390.2   416              1.3
    Any prize     390.2   416              1.3

    TOTALS
    Tokens played                        100,000
    Spins that landed as intended         39,023
    Void spins, each refunded             60,977
    Spins with a hold                          0
    Nudges                                     0
    Tokens won                            37,440
    Return, with holds and nudges       95.9434%
    Tokens out of the hopper              98,417
    Hopper refills                            12
    Reel motor pulses                 42,808,545
    Missed steps                         142,653
    Time on the cabinet's clock    118:39:41.654

    """

  machine = "reel w{" x".repeat(99)}\nprize 90 w"
  expect_report(machine, "m --miss 300 --spins 100000 --samples 0 --faults 0", report)
}

test "a worn Orchard counts only the spins that aren't void" with scenarios {
  report = """
    SAMPLE SPINS, with [held] reels and > nudges
    Spin  Took  Reel 1  Reel 2  Reel 3  Result
       1  2.4s  -       -       -       void, token returned
       2  2.1s  -       -       -       void, token returned
       3  1.0s  orange  bell    bell    loses
       4  2.5s  -       -       -       void, token returned
       5  1.2s  cherry  plum    orange  wins 1
       6  1.8s  -       -       -       void, token returned
       7  1.5s  cherry  orange  plum    wins 1
       8  1.9s  -       -       -       void, token returned
       9  1.7s  plum    plum    bar     loses
      10  1.4s  -       -       -       void, token returned
      11  1.6s  -       -       -       void, token returned
      12  1.6s  -       -       -       void, token returned

    FAULT LOG
    62,978 entries not shown

    ODDS CHECK, on 10,657 landings with no reel held, before nudges
    Prize                          Expected   Seen  Standard errors
    seven seven seven                   1.3      2              0.6
    bar bar bar                         5.3      7              0.7
    bar|seven bar|seven bar|seven      17.3     24              1.6
    bell bell bell                     16.0     12             -1.0
    cherry cherry cherry               32.0     26             -1.1
    plum plum plum                     63.9     73              1.1
    orange orange orange               85.3     87              0.2
    lemon lemon lemon                 106.6    121              1.4
    cherry cherry *                   287.7    290              0.1
    cherry * *                      1,811.7  1,846              0.9
    Any prize                       2,427.1  2,488              1.4

    TOTALS
    Tokens played                        30,000
    Spins that landed as intended        12,585
    Void spins, each refunded            17,415
    Spins with a hold                     1,928
    Nudges                                  385
    Tokens won                           11,571
    Return, with holds and nudges      91.9428%
    Tokens out of the hopper             28,986
    Hopper refills                            3
    Reel motor pulses                14,562,395
    Missed steps                         28,689
    Time on the cabinet's clock    15:15:27.361

    """

  expect_report(orchard, "m --miss 500 --spins 30000 --faults 0", report)
}

test "a new Orchard plays those same games" with scenarios {
  report = """
    SAMPLE SPINS, with [held] reels and > nudges
    Spin  Took  Reel 1  Reel 2  Reel 3  Result
       1  1.6s  orange  bell    bell    loses
       2  1.4s  cherry  plum    orange  wins 1
       3  1.7s  cherry  orange  plum    wins 1
       4  1.6s  plum    plum    bar     loses
       5  0.6s  [plum]  [plum]  orange  loses
       6  1.4s  orange  bar     orange  loses
       7  1.6s  seven   cherry  plum    loses
       8  1.5s  orange  cherry  bell    loses
       9  1.6s  lemon   seven   bar     loses
      10  1.4s  bar     bell    lemon   loses
      11  1.1s  orange  cherry  orange  loses
      12  1.1s  orange  plum    bell    loses

    FAULT LOG
    3 entries not shown

    ODDS CHECK, on 10,657 landings with no reel held, before nudges
    Prize                          Expected   Seen  Standard errors
    seven seven seven                   1.3      2              0.6
    bar bar bar                         5.3      7              0.7
    bar|seven bar|seven bar|seven      17.3     24              1.6
    bell bell bell                     16.0     12             -1.0
    cherry cherry cherry               32.0     26             -1.1
    plum plum plum                     63.9     73              1.1
    orange orange orange               85.3     87              0.2
    lemon lemon lemon                 106.6    121              1.4
    cherry cherry *                   287.7    290              0.1
    cherry * *                      1,811.7  1,846              0.9
    Any prize                       2,427.1  2,488              1.4

    TOTALS
    Tokens played                       12,585
    Spins that landed as intended       12,585
    Void spins, each refunded                0
    Spins with a hold                    1,928
    Nudges                                 385
    Tokens won                          11,571
    Return, with holds and nudges     91.9428%
    Tokens out of the hopper            11,571
    Hopper refills                           3
    Reel motor pulses                5,895,838
    Missed steps                             0
    Time on the cabinet's clock    4:42:24.555

    """

  expect_report(orchard, "m --spins 12585 --faults 0", report)
}

test "a hold lasts through five void spins" with scenarios {
  report = """
    SAMPLE SPINS, with [held] reels and > nudges
    Spin  Took  Reel 1  Reel 2  Reel 3  Result
       1  0.8s  lemon   bar     plum    loses
       2  0.8s  -       -       -       void, token returned
       3  0.8s  -       -       -       void, token returned
       4  0.8s  -       -       -       void, token returned
       5  0.8s  -       -       -       void, token returned
       6  0.8s  -       -       -       void, token returned
       7  1.9s  bar     [bar]   bar     wins 10
       8  0.9s  -       -       -       void, token returned

    FAULT LOG
           Time  Spin  Event
    0:00:01.409     2  reel 3 slipped at step 12: expected a symbol, saw a gap
    0:00:01.845     2  reel 3 is back on its index
    0:00:01.970     2  the spin is void, and its token was returned
    0:00:01.990     3  reel 1 slipped at step 1: expected a gap, saw the index
    0:00:02.346     3  reel 3 slipped at step 12: expected a symbol, saw a gap
    0:00:02.624     3  reel 1 is back on its index
    0:00:02.624     3  reel 3 is back on its index
    0:00:02.749     3  the spin is void, and its token was returned
    0:00:03.234     4  reel 3 slipped at step 1: expected a gap, saw the index
    0:00:03.403     4  reel 3 is back on its index
    0:00:03.528     4  the spin is void, and its token was returned
    0:00:03.948     5  reel 3 slipped at step 5: expected a gap, saw a symbol
    8 entries not shown

    ODDS CHECK, on 1 landing with no reel held, before nudges
    Prize           Expected  Seen  Standard errors
    bar bar bar          0.0     0             -0.1
    bell bell bell       0.0     0             -0.1
    Any prize            0.0     0             -0.2

    TOTALS
    Tokens played                            8
    Spins that landed as intended            2
    Void spins, each refunded                6
    Spins with a hold                        1
    Nudges                                   0
    Tokens won                              10
    Return, with holds and nudges    500.0000%
    Tokens out of the hopper                16
    Hopper refills                           0
    Reel motor pulses                    1,741
    Missed steps                             7
    Time on the cabinet's clock    0:00:07.867

    """

  expect_report(bars_and_bells + "\nhold 100% 2", "m --miss 500 --spins 8 --seed 69", report)
}

test "a game that slips in a nudge is played again from its beginning" with scenarios {
  report = """
    SAMPLE SPINS, with [held] reels and > nudges
    Spin  Took  Reel 1              Reel 2      Reel 3      Result
       1  0.8s  bell                lemon       lemon       loses
       2  1.1s  bell > lemon > bar  plum > bar  bar         void, token returned
       3  1.1s  -                   -           -           void, token returned
       4  2.3s  bell > lemon > bar  plum > bar  bar         wins 10
       5  2.3s  bell > lemon > bar  bar         bell > bar  wins 10
       6  1.0s  -                   -           -           void, token returned
       7  0.9s  -                   -           -           void, token returned
       8  1.1s  -                   -           -           void, token returned

    FAULT LOG
    17 entries not shown

    ODDS CHECK, on 3 landings with no reel held, before nudges
    Prize           Expected  Seen  Standard errors
    bar bar bar          0.0     0             -0.2
    bell bell bell       0.0     0             -0.2
    Any prize            0.1     0             -0.3

    TOTALS
    Tokens played                            8
    Spins that landed as intended            3
    Void spins, each refunded                5
    Spins with a hold                        0
    Nudges                                   6
    Tokens won                              20
    Return, with holds and nudges    666.6667%
    Tokens out of the hopper                25
    Hopper refills                           0
    Reel motor pulses                    2,612
    Missed steps                             6
    Time on the cabinet's clock    0:00:10.764

    """

  machine = bars_and_bells + "\nnudge 100% 3"
  expect_report(machine, "m --miss 500 --spins 8 --faults 0 --seed 56", report)
}

test "a worn reel that's on its index has to go all the way around to be homed" with scenarios {
  report = """
    SAMPLE SPINS, with [held] reels and > nudges
    Spin  Took  Reel 1  Result
       1  0.9s  -       void, token returned
       2  0.8s  -       void, token returned

    FAULT LOG
           Time  Spin  Event
    0:00:00.200     1  reel 1 slipped at step 4: expected a symbol, saw a gap
    0:00:00.934     1  reel 1 is back on its index
    0:00:01.059     1  the spin is void, and its token was returned
    0:00:01.120     2  reel 1 slipped at step 4: expected a symbol, saw a gap
    0:00:01.714     2  reel 1 is back on its index
    0:00:01.839     2  the spin is void, and its token was returned

    TOTALS
    Tokens played                            2
    Spins that landed as intended            0
    Void spins, each refunded                2
    Spins with a hold                        0
    Nudges                                   0
    Tokens won                               0
    Return, with holds and nudges            -
    Tokens out of the hopper                 2
    Hopper refills                           0
    Reel motor pulses                      190
    Missed steps                            47
    Time on the cabinet's clock    0:00:01.839

    """

  expect_report(coin, "m --miss 4 --spins 2 --seed 25", report)
}

test "a jam is logged, and ends the run with exit code 1" with scenarios {
  result = run(small_machine, "m --miss 1")
  expect result.exit_code == 1
  expect result.stdout.contains(
    "-  reel 2 can't reach its index, so the cabinet is out of service\n"
  )
  expect result.stderr == "reels: a reel jammed, so the cabinet is out of service\n"
}

// Seed 16 leaves the reel on its index, and seed 1 doesn't.
test "a dead motor is jammed at power-on, even if it rests on its index" with scenarios {
  stdout = """
    EXACT ODDS, without holds or nudges
    Prize      Pays  Ways  One in    Return
    a             1     1    2.00  50.0000%
    Any prize           1    2.00  50.0000%
    Equally likely outcomes: 2
    Tokens paid per token played: 1 / 2

    FAULT LOG
           Time  Spin  Event
    0:00:00.480     -  reel 1 can't reach its index, so the cabinet is out of service

    TOTALS
    Tokens played                            0
    Spins that landed as intended            0
    Void spins, each refunded                0
    Spins with a hold                        0
    Nudges                                   0
    Tokens won                               0
    Return, with holds and nudges            -
    Tokens out of the hopper                 0
    Hopper refills                           0
    Reel motor pulses                       24
    Missed steps                            24
    Time on the cabinet's clock    0:00:00.480

    """

  stderr = "reels: a reel jammed, so the cabinet is out of service\n"
  expect run(coin, "m --miss 1 --spins 9 --seed {each(1, 16)}")
    == CommandResult { exit_code: 1, stdout, stderr }
}
