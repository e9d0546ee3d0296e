// The command, on machines where the usual player has many ways to hold.
import crc
import server/scenarios { CommandResult }
import ./main { run }

// Poker that pays only for three to five of a high card.
fn high_card_poker() -> Text {
  hands = [
    (500, "ccccc"),
    (25, "cccc* ccc*c cc*cc c*ccc *cccc"),
    (3, "ccc** cc*c* cc**c c*cc* c*c*c c**cc *ccc* *cc*c *c*cc **ccc"),
  ]

  var text = "reel A 2 3 4 5 6 7 8 9 T J Q K\n".repeat(5)
  for (tokens, shapes) in hands {
    for card in "A K Q J T".words() {
      for shape in shapes.words() {
        text.add("prize {tokens}{shape.replace("c", " {card}").replace("*", " *")}\n")
      }
    }
  }

  text + "hold 100% 4\n"
}

test "the usual player holds toward poker hands, and settles their ties" with scenarios {
  samples = """
    SAMPLE SPINS, with [held] reels and > nudges
    Spin  Took  Reel 1  Reel 2  Reel 3  Reel 4  Reel 5  Result
       1  1.4s  T       7       8       6       T       loses
       2  1.1s  [T]     Q       8       K       [T]     loses
       3  1.1s  [T]     Q       2       7       [T]     loses
       4  0.9s  [T]     8       5       6       [T]     loses
       5  1.0s  [T]     K       A       Q       [T]     loses
       6  1.0s  [T]     4       J       5       [T]     loses
       7  1.2s  [T]     9       5       6       [T]     loses
       8  1.0s  [T]     3       9       Q       [T]     loses
       9  1.2s  [T]     3       7       J       [T]     loses
      10  1.1s  [T]     8       Q       8       [T]     loses
      11  1.1s  [T]     9       6       4       [T]     loses
      12  1.2s  [T]     K       8       6       [T]     loses
      13  1.0s  [T]     J       5       7       [T]     loses
      14  1.4s  [T]     T       Q       J       [T]     wins 3
      15  1.3s  T       8       3       A       4       loses
      16  1.2s  8       2       4       [A]     4       loses
      17  1.3s  T       T       8       [A]     J       loses
      18  1.1s  [T]     [T]     A       4       8       loses
      19  0.8s  [T]     [T]     8       2       A       loses
      20  1.6s  [T]     [T]     T       2       2       wins 3
      21  1.6s  Q       A       J       Q       8       loses
      22  1.1s  [Q]     4       7       [Q]     4       loses
      23  1.1s  [Q]     3       2       [Q]     2       loses
      24  1.2s  [Q]     8       2       [Q]     3       loses
      25  1.0s  [Q]     J       K       [Q]     5       loses
      26  0.8s  [Q]     5       K       [Q]     T       loses
      27  1.3s  [Q]     9       7       [Q]     2       loses
      28  1.0s  [Q]     5       9       [Q]     4       loses
      29  1.0s  [Q]     7       7       [Q]     6       loses
      30  1.1s  [Q]     T       9       [Q]     4       loses
    """

  played = run(high_card_poker(), "m --spins 2000 --samples 30")
  expect played.exit_code == 0 and played.stdout.contains(samples)
  expect crc.crc32(0, played.stdout) == 1034721875
}

test "the usual player holds in batches, even with too many ways to hold to list" with scenarios {
  machine = """
    reel a b c
    reel c b a
    reel a c b
    reel a b c
    reel a c b
    reel b a c
    reel b a c
    reel c b a
    prize 30 b c * b c b a b
    prize 30 * c a * b c b b
    prize 90 b a b b c b c b
    prize 30 b b c c b a b c
    prize 30 a a c b b b a b
    prize 30 a * b a a b b *
    prize 30 a a a a a c a a
    prize 30 b b a a b b c *
    prize 30 a b a b * a * a
    prize 90 * c b b c * * c
    prize 90 c b c b b * b *
    prize 30 c b a * b c b a
    hold 100% 6
    """

  stdout = """
    EXACT ODDS, without holds or nudges
    Prize            Pays  Ways    One in    Return
    b a b b c b c b    90     1  6,561.00   1.3717%
    * c b b c * * c    90    27    243.00  37.0370%
    c b c b b * b *    90     9    729.00  12.3457%
    b c * b c b a b    30     3  2,187.00   1.3717%
    * c a * b c b b    30     9    729.00   4.1152%
    b b c c b a b c    30     1  6,561.00   0.4572%
    a a c b b b a b    30     1  6,561.00   0.4572%
    a * b a a b b *    30     9    729.00   4.1152%
    a a a a a c a a    30     1  6,561.00   0.4572%
    b b a a b b c *    30     3  2,187.00   1.3717%
    a b a b * a * a    30     9    729.00   4.1152%
    c b a * b c b a    30     3  2,187.00   1.3717%
    Any prize                76     86.33  68.5871%
    Equally likely outcomes: 6,561
    Tokens paid per token played: 4,500 / 6,561

    SAMPLE SPINS, with [held] reels and > nudges
    Spin   Took  Reel 1  Reel 2  Reel 3  Reel 4  Reel 5  Reel 6  Reel 7  Reel 8  Result
       1  12.5s  c       b       c       b       b       b       b       b       wins 90
       2   1.3s  c       a       b       c       c       c       b       b       loses
       3   1.1s  b       b       [b]     b       [c]     b       a       a       loses
       4   0.9s  a       a       [b]     [b]     [c]     b       b       a       loses
       5   1.0s  a       c       [b]     [b]     [c]     a       a       b       loses
       6  12.1s  a       [c]     [b]     [b]     [c]     b       c       c       wins 90
       7   1.3s  b       a       c       c       c       c       a       a       loses
       8   1.1s  a       b       c       a       [c]     c       b       a       loses

    FAULT LOG
    106 entries not shown

    ODDS CHECK, on 869 landings with no reel held, before nudges
    Prize            Expected  Seen  Standard errors
    b a b b c b c b       0.1     0             -0.4
    * c b b c * * c       3.6     2             -0.8
    c b c b b * b *       1.2     1             -0.2
    b c * b c b a b       0.4     0             -0.6
    * c a * b c b b       1.2     4              2.6
    b b c c b a b c       0.1     0             -0.4
    a a c b b b a b       0.1     0             -0.4
    a * b a a b b *       1.2     1             -0.2
    a a a a a c a a       0.1     0             -0.4
    b b a a b b c *       0.4     2              2.5
    a b a b * a * a       1.2     3              1.7
    c b a * b c b a       0.4     0             -0.6
    Any prize            10.1    13              0.9

    TOTALS
    Tokens played                        5,000
    Spins that landed as intended        5,000
    Void spins, each refunded                0
    Spins with a hold                    4,131
    Nudges                                   0
    Tokens won                          58,140
    Return, with holds and nudges  1,162.8000%
    Tokens out of the hopper            58,140
    Hopper refills                         106
    Reel motor pulses                2,627,933
    Missed steps                             0
    Time on the cabinet's clock    5:01:30.060

    """

  expect run(machine, "m --spins 5000 --samples 8 --faults 0") == CommandResult { stdout }
}

test "a machine with too many reels for batches is held, nudged and serviced" with scenarios {
  machine = """
    reel a b c
    reel a b c
    reel a b c
    reel a b c
    reel a b c
    reel a b c
    reel a b c
    reel a b c
    reel a b c
    prize 900 a a a a a a a a a
    prize 40 b b b b b * * * *
    prize 6 * * * * * * c c c
    hold 60% 8
    nudge 20% 2
    """

  stdout = """
    EXACT ODDS, without holds or nudges
    Prize              Pays  Ways     One in    Return
    a a a a a a a a a   900     1  19,683.00   4.5725%
    b b b b b * * * *    40    81     243.00  16.4609%
    * * * * * * c c c     6   726      27.11  22.1308%
    Any prize                 808      24.36  43.1642%
    Equally likely outcomes: 19,683
    Tokens paid per token played: 8,496 / 19,683

    SAMPLE SPINS, with [held] reels and > nudges
    Spin  Took  Reel 1  Reel 2  Reel 3  Reel 4  Reel 5  Reel 6  Reel 7  Reel 8  Reel 9  Result
       1  1.3s  c       b       b       b       c       a       a       b       c       loses
       2  1.4s  c       c       c       b       c       a       b       a       a       loses
       3  1.1s  b       b       b       a       b       [a]     c       [a]     [a]     loses
       4  0.9s  [b]     [b]     [b]     a       [b]     b       b       a       a       loses
       5  1.3s  a       b       b       b       c       b       a       b       c       loses
       6  1.3s  a       c       a       b       c       b       c       b       c       loses
       7  1.4s  b       c       b       c       a       b       b       a       a       loses
       8  1.2s  [b]     c       [b]     b       c       a       c       b       c       loses

    FAULT LOG
           Time  Spin  Event
    0:01:24.840    18  the hopper needs a refill, with 400 tokens still to pay
    0:03:16.315    20  reel 9 slipped at step 0: expected the index, saw a gap
    0:03:17.731    20  reel 9 is back on its index
    0:03:17.856    20  the spin is void, and its token was returned
    0:13:17.856    20  reel 9 has a new motor
    0:13:18.096    20  the cabinet is back in service
    342 entries not shown

    ODDS CHECK, on 2,233 landings with no reel held, before nudges
    Prize              Expected  Seen  Standard errors
    a a a a a a a a a       0.1     1              2.6
    b b b b b * * * *       9.2     7             -0.7
    * * * * * * c c c      82.4    81             -0.2
    Any prize              91.7    89             -0.3

    TOTALS
    Tokens played                         4,500
    Spins that landed as intended         4,491
    Void spins, each refunded                 9
    Spins with a hold                     2,258
    Nudges                                  615
    Tokens won                          156,222
    Return, with holds and nudges   3,478.5571%
    Tokens out of the hopper            156,231
    Hopper refills                          303
    Reel motor pulses                 4,747,980
    Missed steps                              9
    Motors replaced                           9
    Time on the cabinet's clock    13:27:01.019

    """

  expect run(machine, "m --spins 4500 --samples 8 --miss 20000 --service 1 --faults 6")
    == CommandResult { stdout }
}
