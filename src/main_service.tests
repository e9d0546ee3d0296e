// The command with --service.
import server/scenarios { CommandResult }
import ./main { expect_report, run }
import ./sample_machines { two_bells }

const sevens = """
  reel seven cherry bar lemon
  reel seven bar cherry lemon
  reel seven lemon cherry bar
  prize 20 seven seven seven
  prize 2 bar|seven bar|seven bar|seven
  prize 1 cherry * *
  """

test "a service replaces only the motors that slipped in the last void spin" with scenarios {
  report = """
    SAMPLE SPINS, with [held] reels and > nudges
    Spin  Took  Reel 1  Reel 2  Reel 3  Result
       1  1.1s  -       -       -       void, token returned
       2  0.8s  seven   cherry  cherry  loses
       3  1.2s  -       -       -       void, token returned
       4  1.0s  -       -       -       void, token returned
       5  1.1s  bar     bar     seven   wins 2
       6  0.9s  seven   cherry  bar     loses

    FAULT LOG
           Time  Spin  Event
    0:00:00.595     1  reel 3 slipped at step 12: expected a symbol, saw a gap
    0:00:01.072     1  reel 3 is back on its index
    0:00:01.197     1  the spin is void, and its token was returned
    0:00:02.450     3  reel 2 slipped at step 13: expected a gap, saw a symbol
    0:00:02.484     3  reel 1 slipped at step 4: expected a symbol, saw a gap
    0:00:03.041     3  reel 2 is back on its index
    0:00:03.041     3  reel 1 is back on its index
    0:00:03.166     3  the spin is void, and its token was returned
    0:00:03.444     4  reel 3 slipped at step 8: expected a symbol, saw a gap
    0:00:04.058     4  reel 3 is back on its index
    0:00:04.183     4  the spin is void, and its token was returned
    0:10:04.183     4  reel 3 has a new motor
    0:10:04.503     4  the cabinet is back in service

    ODDS CHECK, on 3 landings with no reel held, before nudges
    Prize                          Expected  Seen  Standard errors
    seven seven seven                   0.0     0             -0.2
    bar|seven bar|seven bar|seven       0.3     1              1.2
    cherry * *                          0.8     0             -1.0
    Any prize                           1.1     1             -0.1

    TOTALS
    Tokens played                            6
    Spins that landed as intended            3
    Void spins, each refunded                3
    Spins with a hold                        0
    Nudges                                   0
    Tokens won                               2
    Return, with holds and nudges     66.6667%
    Tokens out of the hopper                 5
    Hopper refills                           0
    Reel motor pulses                    2,054
    Missed steps                             4
    Motors replaced                          1
    Time on the cabinet's clock    0:10:06.476

    """

  expect_report(sevens, "m --spins 6 --miss 400 --service 2 --faults 30 --seed 152", report)
}

test "the count of void spins starts again after a service" with scenarios {
  report = """
    SAMPLE SPINS, with [held] reels and > nudges
    Spin  Took  Reel 1  Reel 2  Reel 3  Result
       1  1.0s  -       -       -       void, token returned
       2  1.1s  -       -       -       void, token returned
       3  1.0s  -       -       -       void, token returned
       4  1.0s  -       -       -       void, token returned
       5  0.8s  lemon   lemon   bar     loses
       6  1.0s  seven   seven   bar     wins 2

    FAULT LOG
           Time  Spin  Event
    0:00:00.457     1  reel 1 slipped at step 0: expected the index, saw a gap
    0:00:00.893     1  reel 3 slipped at step 4: expected a symbol, saw a gap
    0:00:01.112     1  reel 1 is back on its index
    0:00:01.112     1  reel 3 is back on its index
    0:00:01.237     1  the spin is void, and its token was returned
    0:00:01.440     2  reel 3 slipped at step 9: expected a gap, saw a symbol
    0:00:01.554     2  reel 1 slipped at step 0: expected the index, saw a gap
    0:00:02.208     2  reel 3 is back on its index
    0:00:02.208     2  reel 1 is back on its index
    0:00:02.333     2  the spin is void, and its token was returned
    0:10:02.333     2  reel 1 has a new motor
    0:10:02.333     2  reel 3 has a new motor
    0:10:02.653     2  the cabinet is back in service
    0:10:03.248     3  reel 2 slipped at step 4: expected a symbol, saw a gap
    0:10:03.526     3  reel 2 is back on its index
    0:10:03.651     3  the spin is void, and its token was returned
    0:10:03.834     4  reel 2 slipped at step 5: expected a gap, saw a symbol
    0:10:04.543     4  reel 2 is back on its index
    0:10:04.668     4  the spin is void, and its token was returned
    0:20:04.668     4  reel 2 has a new motor
    0:20:04.988     4  the cabinet is back in service

    ODDS CHECK, on 2 landings with no reel held, before nudges
    Prize                          Expected  Seen  Standard errors
    seven seven seven                   0.0     0             -0.2
    bar|seven bar|seven bar|seven       0.2     1              1.8
    cherry * *                          0.5     0             -0.8
    Any prize                           0.8     1              0.4

    TOTALS
    Tokens played                            6
    Spins that landed as intended            2
    Void spins, each refunded                4
    Spins with a hold                        0
    Nudges                                   0
    Tokens won                               2
    Return, with holds and nudges    100.0000%
    Tokens out of the hopper                 6
    Hopper refills                           0
    Reel motor pulses                    2,060
    Missed steps                             9
    Motors replaced                          3
    Time on the cabinet's clock    0:20:06.803

    """

  expect_report(sevens, "m --spins 6 --miss 100 --service 2 --faults 40 --seed 6", report)
}

test "new motors put an end to the void spins" with scenarios {
  report = """
    SAMPLE SPINS, with [held] reels and > nudges
    Spin  Took  Reel 1  Reel 2  Reel 3  Result
       1  1.2s  -       -       -       void, token returned
       2  1.2s  -       -       -       void, token returned
       3  1.1s  -       -       -       void, token returned
       4  1.2s  -       -       -       void, token returned
       5  1.2s  -       -       -       void, token returned
       6  0.8s  bar     cherry  cherry  loses
       7  0.8s  seven   seven   lemon   loses

    FAULT LOG
    39 entries not shown

    ODDS CHECK, on 9,995 landings with no reel held, before nudges
    Prize                          Expected   Seen  Standard errors
    seven seven seven                 156.2    177              1.7
    bar|seven bar|seven bar|seven   1,093.2  1,080             -0.4
    cherry * *                      2,498.8  2,501              0.1
    Any prize                       3,748.1  3,758              0.2

    TOTALS
    Tokens played                       10,000
    Spins that landed as intended        9,995
    Void spins, each refunded                5
    Spins with a hold                        0
    Nudges                                   0
    Tokens won                           8,201
    Return, with holds and nudges     82.0510%
    Tokens out of the hopper             8,206
    Hopper refills                           0
    Reel motor pulses                3,238,880
    Missed steps                            90
    Motors replaced                          3
    Time on the cabinet's clock    2:40:45.167

    """

  expect_report(
    sevens,
    "m --spins 10000 --miss 20 --service 5 --samples 7 --faults 0 --seed 1",
    report,
  )
}

test "a long run is serviced partway through" with scenarios {
  report = """
    FAULT LOG
    1,982 entries not shown

    ODDS CHECK, on 19,348 landings with no reel held, before nudges
    Prize                          Expected   Seen  Standard errors
    seven seven seven                 302.3    295             -0.4
    bar|seven bar|seven bar|seven   2,116.2  2,018             -2.3
    cherry * *                      4,837.0  4,829             -0.1
    Any prize                       7,255.5  7,142             -1.7

    TOTALS
    Tokens played                       20,000
    Spins that landed as intended       19,348
    Void spins, each refunded              652
    Spins with a hold                        0
    Nudges                                 666
    Tokens won                          16,841
    Return, with holds and nudges     87.0426%
    Tokens out of the hopper            17,493
    Hopper refills                           0
    Reel motor pulses                6,472,284
    Missed steps                           666
    Motors replaced                          2
    Time on the cabinet's clock    5:25:39.242

    """

  expect_report(
    sevens + "\nnudge 10% 1",
    "m --spins 20000 --miss 8000 --service 3 --samples 0 --faults 0 --seed 2",
    report,
  )
}

test "the best player's cabinet is serviced, even after the last spin" with scenarios {
  report = """
    BEST PLAY, with holds and nudges
    Prize                          Pays  One in     Return
    seven seven seven                20    8.00  250.0000%
    bar|seven bar|seven bar|seven     2    2.46   81.2500%
    cherry * *                        1    2.37   42.1875%
    Any prize                              1.05  373.4375%
    Games with a hold: 0.0000%
    This machine can be beaten.

    SAMPLE SPINS, with [held] reels and > nudges
    Spin  Took  Reel 1  Reel 2                  Reel 3                Result
       1  1.2s  bar     cherry > lemon > seven  seven                 wins 2
       2  1.1s  bar     bar                     lemon > cherry > bar  wins 2
       3  1.2s  seven   bar                     lemon > cherry > bar  void, token returned

    FAULT LOG
           Time  Spin  Event
    0:00:03.524     3  reel 3 slipped at step 12: expected a symbol, saw a gap
    0:00:03.624     3  reel 3 is back on its index
    0:00:03.749     3  the spin is void, and its token was returned
    0:10:03.749     3  reel 3 has a new motor
    0:10:04.069     3  the cabinet is back in service

    ODDS CHECK, on 2 landings with no reel held, before nudges
    Prize                          Expected  Seen  Standard errors
    seven seven seven                   0.0     0             -0.2
    bar|seven bar|seven bar|seven       0.2     0             -0.5
    cherry * *                          0.5     0             -0.8
    Any prize                           0.8     0             -1.1

    BEST PLAY CHECK, on 2 games
    Prize                          Expected  Seen  Standard errors
    seven seven seven                   0.3     0             -0.5
    bar|seven bar|seven bar|seven       0.8     2              1.7
    cherry * *                          0.8     0             -1.2
    Any prize                           1.9     2              0.3

    TOTALS
    Tokens played                            3
    Spins that landed as intended            2
    Void spins, each refunded                1
    Spins with a hold                        0
    Nudges                                   4
    Tokens won                               4
    Return, with holds and nudges    200.0000%
    Tokens out of the hopper                 5
    Hopper refills                           0
    Reel motor pulses                    1,040
    Missed steps                             1
    Motors replaced                          1
    Time on the cabinet's clock    0:10:04.069

    """

  expect_report(
    sevens + "\nnudge 100% 2",
    "m --spins 3 --miss 300 --service 1 --best --seed 2555",
    report,
  )
}

test "a cabinet with a jammed reel isn't serviced" with scenarios {
  stdout = """
    EXACT ODDS, without holds or nudges
    Prize      Pays  Ways  One in    Return
    bell bell     3     1    4.00  75.0000%
    Any prize           1    4.00  75.0000%
    Equally likely outcomes: 4
    Tokens paid per token played: 3 / 4

    SAMPLE SPINS, with [held] reels and > nudges
    Spin  Took  Reel 1  Reel 2  Result
       1  1.3s  -       -       void, token returned

    FAULT LOG
           Time  Spin  Event
    0:00:00.480     1  reel 1 slipped at step 1: expected a gap, saw the index
    0:00:00.480     1  reel 2 slipped at step 1: expected a gap, saw the index
    0:00:01.593     1  reel 2 can't reach its index, so the cabinet is out of service
    0:00:01.593     1  reel 1 is back on its index
    0:00:01.718     1  the spin is void, and its token was returned

    TOTALS
    Tokens played                            1
    Spins that landed as intended            0
    Void spins, each refunded                1
    Spins with a hold                        0
    Nudges                                   0
    Tokens won                               0
    Return, with holds and nudges            -
    Tokens out of the hopper                 1
    Hopper refills                           0
    Reel motor pulses                      250
    Missed steps                           135
    Motors replaced                          0
    Time on the cabinet's clock    0:00:01.718

    """

  stderr = "reels: a reel jammed, so the cabinet is out of service\n"
  expect run(two_bells, "m --spins 5 --miss 2 --service 1 --seed 58")
    == CommandResult { exit_code: 1, stdout, stderr }
}

test "a cabinet that needs no service has 0 motors replaced" with scenarios {
  report = """
    SAMPLE SPINS, with [held] reels and > nudges
    Spin  Took  Reel 1  Reel 2  Result
       1  0.7s  plum    plum    loses
       2  0.7s  plum    bell    loses
       3  0.7s  plum    plum    loses

    FAULT LOG
    No faults

    ODDS CHECK, on 3 landings with no reel held, before nudges
    Prize      Expected  Seen  Standard errors
    bell bell       0.8     0             -1.0
    Any prize       0.8     0             -1.0

    TOTALS
    Tokens played                            3
    Spins that landed as intended            3
    Void spins, each refunded                0
    Spins with a hold                        0
    Nudges                                   0
    Tokens won                               0
    Return, with holds and nudges      0.0000%
    Tokens out of the hopper                 0
    Hopper refills                           0
    Reel motor pulses                      555
    Missed steps                             0
    Motors replaced                          0
    Time on the cabinet's clock    0:00:02.081

    """

  expect_report(two_bells, "m --spins 3 --service 1 --seed 1", report)
}
