// The command with --best.
import server/scenarios { CommandResult }
import ./main { expect_report, refusal, run }
import ./sample_machines { orchard }

test "best play's odds follow the exact ones, and say if the machine can be beaten" with scenarios {
  stdout = """
    EXACT ODDS, without holds or nudges
    Prize      Pays  Ways  One in    Return
    a a           3     1    4.00  75.0000%
    Any prize           1    4.00  75.0000%
    Equally likely outcomes: 4
    Tokens paid per token played: 3 / 4

    BEST PLAY, with holds and nudges
    Prize      Pays  One in     Return
    a a           3    2.67  112.5000%
    Any prize          2.67  112.5000%
    Games with a hold: 50.0000%
    This machine can be beaten.

    """

  expect run("reel a b\nreel a b\nprize 3 a a\nhold 100% 1", "m --best --spins 0")
    == CommandResult { stdout }
}

test "the Orchard can be beaten if holds come more often" with scenarios {
  machine = orchard.replace("hold   20%", "hold   35%")
  report = """
    BEST PLAY, with holds and nudges
    Prize                          Pays    One in     Return
    seven seven seven               200  2,414.29    8.2840%
    bar bar bar                      50    665.48    7.5134%
    bar|seven bar|seven bar|seven    25    198.44   12.5980%
    bell bell bell                   20    316.10    6.3271%
    cherry cherry cherry             15    222.80    6.7325%
    plum plum plum                   10     85.57   11.6862%
    orange orange orange              8     67.48   11.8557%
    lemon lemon lemon                 6     56.86   10.5516%
    cherry cherry *                   4     36.05   11.0953%
    cherry * *                        1      6.60   15.1431%
    Any prize                                4.20  101.7869%
    Games with a hold: 22.4053%
    This machine can be beaten.

    """

  expect_report(machine, "m --best --spins 0", report)
}

test "a return of just 100% can't be beaten" with scenarios {
  report = """
    BEST PLAY, with holds and nudges
    Prize      Pays  One in     Return
    a             3    3.00  100.0000%
    a             2   never    0.0000%
    Any prize          3.00  100.0000%
    Games with a hold: 0.0000%

    SAMPLE SPINS, with [held] reels and > nudges
    Spin  Took  Reel 1  Result
       1  0.6s  c       loses

    FAULT LOG
    No faults

    ODDS CHECK, on 1 landing with no reel held, before nudges
    Prize      Expected  Seen  Standard errors
    a               0.3     0             -0.7
    a               0.0     0                -
    Any prize       0.3     0             -0.7

    BEST PLAY CHECK, on 1 game
    Prize      Expected  Seen  Standard errors
    a               0.3     0             -0.7
    a               0.0     0                -
    Any prize       0.3     0             -0.7

    TOTALS
    Tokens played                            1
    Spins that landed as intended            1
    Void spins, each refunded                0
    Spins with a hold                        0
    Nudges                                   0
    Tokens won                               0
    Return, with holds and nudges      0.0000%
    Tokens out of the hopper                 0
    Hopper refills                           0
    Reel motor pulses                       89
    Missed steps                             0
    Time on the cabinet's clock    0:00:00.734

    """

  expect_report("reel a b c\nprize 3 a\nprize 2 a", "m --best --spins 1", report)
}

test "the best player plays the Orchard, and is checked against its odds" with scenarios {
  report = """
    BEST PLAY, with holds and nudges
    Prize                          Pays    One in    Return
    seven seven seven               200  3,513.41   5.6925%
    bar bar bar                      50  1,002.54   4.9873%
    bar|seven bar|seven bar|seven    25    294.95   8.4760%
    bell bell bell                   20    383.80   5.2111%
    cherry cherry cherry             15    249.88   6.0030%
    plum plum plum                   10     99.44  10.0565%
    orange orange orange              8     77.42  10.3334%
    lemon lemon lemon                 6     61.78   9.7127%
    cherry cherry *                   4     34.54  11.5807%
    cherry * *                        1      6.02  16.6045%
    Any prize                                4.07  88.6577%
    Games with a hold: 11.4840%

    SAMPLE SPINS, with [held] reels and > nudges
    Spin  Took  Reel 1  Reel 2  Reel 3  Result
       1  1.6s  orange  bell    bell    loses
       2  1.4s  cherry  plum    orange  wins 1
       3  1.7s  cherry  orange  plum    wins 1
       4  1.6s  plum    plum    bar     loses
       5  0.6s  [plum]  [plum]  orange  loses
       6  1.4s  orange  bar     orange  loses
       7  1.6s  seven   cherry  plum    loses
       8  1.5s  orange  cherry  bell    loses
       9  1.6s  lemon   seven   bar     loses
      10  1.4s  bar     bell    lemon   loses
      11  1.1s  orange  cherry  orange  loses
      12  1.1s  orange  plum    bell    loses

    FAULT LOG
    5 entries not shown

    ODDS CHECK, on 26,564 landings with no reel held, before nudges
    Prize                          Expected   Seen  Standard errors
    seven seven seven                   3.3      3             -0.2
    bar bar bar                        13.3     14              0.2
    bar|seven bar|seven bar|seven      43.2     49              0.9
    bell bell bell                     39.8     35             -0.8
    cherry cherry cherry               79.7     80              0.0
    plum plum plum                    159.4    164              0.4
    orange orange orange              212.5    227              1.0
    lemon lemon lemon                 265.6    284              1.1
    cherry cherry *                   717.2    735              0.7
    cherry * *                      4,515.9  4,594              1.3
    Any prize                       6,050.0  6,185              2.0

    BEST PLAY CHECK, on 30,000 games
    Prize                          Expected   Seen  Standard errors
    seven seven seven                   8.5     13              1.5
    bar bar bar                        29.9     23             -1.3
    bar|seven bar|seven bar|seven     101.7    109              0.7
    bell bell bell                     78.2     75             -0.4
    cherry cherry cherry              120.1    123              0.3
    plum plum plum                    301.7    305              0.2
    orange orange orange              387.5    425              1.9
    lemon lemon lemon                 485.6    490              0.2
    cherry cherry *                   868.6    886              0.6
    cherry * *                      4,981.4  5,085              1.6
    Any prize                       7,363.1  7,534              2.3

    TOTALS
    Tokens played                        30,000
    Spins that landed as intended        30,000
    Void spins, each refunded                 0
    Spins with a hold                     3,436
    Nudges                                1,338
    Tokens won                           27,839
    Return, with holds and nudges      92.7967%
    Tokens out of the hopper             27,839
    Hopper refills                            5
    Reel motor pulses                14,351,922
    Missed steps                              0
    Time on the cabinet's clock    11:18:40.654

    """

  expect_report(orchard, "m --best --spins 30000 --faults 0", report)
}

test "the best player nudges to a loss, and past a prize, to set up a hold" with scenarios {
  machine = """
    reel bar plum cherry lemon bell melon
    reel bar lemon bell plum melon cherry
    reel bar bell melon lemon cherry plum
    prize 12 bar bar bar
    prize 1 cherry * *
    hold 80% 2
    nudge 50% 2
    """

  report = """
    BEST PLAY, with holds and nudges
    Prize        Pays  One in     Return
    bar bar bar    12    7.77  154.4325%
    cherry * *      1    8.41   11.8919%
    Any prize            4.04  166.3244%
    Games with a hold: 50.1233%
    This machine can be beaten.

    SAMPLE SPINS, with [held] reels and > nudges
    Spin  Took  Reel 1  Reel 2                Reel 3               Result
       1  1.0s  plum    melon                 plum > bar           loses
       2  0.9s  cherry  bar                   [bar]                wins 1
       3  1.1s  lemon   bell                  cherry > plum > bar  loses
       4  0.9s  lemon   melon > cherry > bar  [bar]                loses
       5  0.6s  lemon   [bar]                 [bar]                loses
       6  0.6s  plum    [bar]                 [bar]                loses
       7  0.6s  plum    [bar]                 [bar]                loses
       8  0.8s  bell    bell                  bar                  loses

    FAULT LOG
    No faults

    ODDS CHECK, on 3 landings with no reel held, before nudges
    Prize        Expected  Seen  Standard errors
    bar bar bar       0.0     0             -0.1
    cherry * *        0.5     0             -0.8
    Any prize         0.5     0             -0.8

    BEST PLAY CHECK, on 8 games
    Prize        Expected  Seen  Standard errors
    bar bar bar       1.0     0             -1.1
    cherry * *        1.0     1              0.1
    Any prize         2.0     1             -0.8

    TOTALS
    Tokens played                            8
    Spins that landed as intended            8
    Void spins, each refunded                0
    Spins with a hold                        5
    Nudges                                   5
    Tokens won                               1
    Return, with holds and nudges     12.5000%
    Tokens out of the hopper                 1
    Hopper refills                           0
    Reel motor pulses                    1,885
    Missed steps                             0
    Time on the cabinet's clock    0:00:06.941

    """

  expect_report(machine, "m --best --spins 8 --seed 13", report)
}

test "the best player settles ties, and keeps its holds through void spins" with scenarios {
  machine = """
    reel bar plum bell lemon
    reel bar plum bell lemon
    reel bar plum bell lemon
    prize 5 bar bar bar
    prize 5 bell bell bell
    hold 100% 1
    nudge 60% 2
    """

  report = """
    BEST PLAY, with holds and nudges
    Prize           Pays  One in     Return
    bar bar bar        5    8.42   59.3750%
    bell bell bell     5    8.42   59.3750%
    Any prize               4.21  118.7500%
    Games with a hold: 75.0000%
    This machine can be beaten.

    SAMPLE SPINS, with [held] reels and > nudges
    Spin  Took  Reel 1       Reel 2              Reel 3       Result
       1  0.8s  bar          bell                bar          loses
       2  0.6s  [bar]        bell                bar          loses
       3  1.1s  -            -                   -            void, token returned
       4  0.7s  [bar]        plum                bell         loses
       5  0.7s  [bar]        bell                bell         loses
       6  1.2s  -            -                   -            void, token returned
       7  0.7s  [bar]        plum                bar          loses
       8  1.3s  [bar]        bar                 bar          wins 5
       9  0.8s  plum > bell  plum                lemon        loses
      10  1.5s  [bell]       bar > plum > bell   bell         wins 5
      11  1.1s  -            -                   -            void, token returned
      12  0.8s  lemon        bell                plum         loses
      13  1.4s  bell         [bell]              plum > bell  wins 5
      14  1.6s  bar          bell > lemon > bar  bar          wins 5
      15  0.8s  bar          plum                bell         loses
      16  0.7s  [bar]        lemon               bell         loses

    FAULT LOG
    3,922 entries not shown

    ODDS CHECK, on 2,028 landings with no reel held, before nudges
    Prize           Expected  Seen  Standard errors
    bar bar bar         31.7    35              0.6
    bell bell bell      31.7    34              0.4
    Any prize           63.4    69              0.7

    BEST PLAY CHECK, on 7,737 games
    Prize           Expected   Seen  Standard errors
    bar bar bar        918.8    989              2.5
    bell bell bell     918.8    913             -0.2
    Any prize        1,837.5  1,902              1.7

    TOTALS
    Tokens played                        9,000
    Spins that landed as intended        7,737
    Void spins, each refunded            1,263
    Spins with a hold                    5,709
    Nudges                               2,548
    Tokens won                           9,510
    Return, with holds and nudges    122.9159%
    Tokens out of the hopper            10,773
    Hopper refills                           3
    Reel motor pulses                2,077,550
    Missed steps                         1,384
    Time on the cabinet's clock    2:19:34.522

    """

  expect_report(
    machine,
    "m --best --spins 9000 --miss 1500 --seed 2 --samples 16 --faults 0",
    report,
  )
}

test "there's no best play check if no game is finished" with scenarios {
  stdout = """
    EXACT ODDS, without holds or nudges
    Prize      Pays  Ways  One in    Return
    a             2     1    3.00  66.6667%
    Any prize           1    3.00  66.6667%
    Equally likely outcomes: 3
    Tokens paid per token played: 2 / 3

    BEST PLAY, with holds and nudges
    Prize      Pays  One in     Return
    a             2    2.00  100.0000%
    Any prize          2.00  100.0000%
    Games with a hold: 0.0000%

    FAULT LOG
           Time  Spin  Event
    0:00:00.720     -  reel 1 can't reach its index, so the cabinet is out of service

    TOTALS
    Tokens played                            0
    Spins that landed as intended            0
    Void spins, each refunded                0
    Spins with a hold                        0
    Nudges                                   0
    Tokens won                               0
    Return, with holds and nudges            -
    Tokens out of the hopper                 0
    Hopper refills                           0
    Reel motor pulses                       36
    Missed steps                            36
    Time on the cabinet's clock    0:00:00.720

    """

  stderr = "reels: a reel jammed, so the cabinet is out of service\n"
  expect run("reel a b c\nprize 2 a\nnudge 50% 1", "m --best --miss 1")
    == CommandResult { exit_code: 1, stdout, stderr }
}

test "a machine that's too large for best play gets only its exact odds" with scenarios {
  stdout = """
    EXACT ODDS, without holds or nudges
    Prize          Pays  Ways  One in    Return
    a a a a a a a   100     1  128.00  78.1250%
    Any prize               1  128.00  78.1250%
    Equally likely outcomes: 128
    Tokens paid per token played: 100 / 128

    """

  machine = "reel a b\n".repeat(7) + "prize 100 a a a a a a a\nhold 20% 2"
  message =
    "this machine is too large for best play, which takes at most 6 reels and 50,000,000 outcomes"
  expect run(machine, each("m --best", "m --best --spins 0"))
    == CommandResult { ..refusal(message), stdout }
}
