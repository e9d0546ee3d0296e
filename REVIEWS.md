# Reviews

## 2027-01-08, at b29e528

One small bug, in reading a machine's file. None in the odds, best play, the mechanism or services.

### What I tried
- 13,000 random small machines with `--best`, most with `--miss` and `--service`, against a separate
  model that finds best play by value iteration and sends every pulse. The best return, the fault
  log, the tokens, the pulses, the clock and the exit code all agreed. About 5,000 had a service and
  1,200 a jam, and 61 services came with a reel held.
- 15,000 random runs in batches, on 1, 3 or 4 cores, against the same runs one game at a time, with
  up to 8 reels, 256 symbols and 255 prizes. All printed the same odds, log and totals.
- Both sides of the limits of 290,000 years and 50,000,000 outcomes, the largest numbers in the file
  and the options, a jam just as a service falls due, 1,200 reels, and a million samples.
- Speed. Long runs were about as quick with `--service` as without, or quicker. The slowest `--best`
  that I ran took 76 s, for five reels of 34 stops with 20 nudges after every loss.
- An empty file, a link, a folder, bad UTF-8, a full output disk, and odd symbols.

### Bugs
1. **An invisible tag character still changes the odds without warning.** U+E007F is the last
   character of an emoji such as Scotland's flag, and shows as nothing by itself.

       printf 'reel bar bar\363\240\201\277 x\nprize 1 bar\n' > tag.reels
       tmp/main tag.reels --spins 0

   The reel reads as `bar bar x`. It should be refused with exit code 2, since NOTES.md refuses two
   symbols "that differ only in invisible characters", and it is with U+200B in that place. The
   program exits with 0, and gives `bar` 1 way in 3 where a reader sees 2.

   A symbol that's only U+E007F is accepted too, though "a symbol that's invisible is refused".
   With `reel bar \363\240\201\277 x`, it counts 3 outcomes where a reader sees 2.

### For the owner to decide
1. **Should a `#` inside a word start a comment?** It does, and drops the rest of the line without
   warning. `reel C C# D D# E` with `prize 4 C#` is read as `reel C C` with `prize 4 C`. It prints a
   return of 400% and exits with 0, where its author meant 80%. Many formats treat `#` that way, but
   README.md shows it only after a space, and doesn't say that a symbol can't contain it.
2. **Should a service home a held reel?** This is the open question in NOTES.md. The ticket homes
   the reels as at power-on, but the program leaves held ones alone, as SPEC.md asks. To see it, run
   the Orchard with `--miss 2000 --service 1 --seed 13 --spins 8`. Reels 1 and 3 keep their bells
   through the service after spin 5. I'd keep that, as homing them would cost the player the hold.
3. **Should symbols that differ only in capitals be refused?** NOTES.md says that capitals count. So
   a mistyped `reel bar Bar x`, with `prize 1 bar`, prints 1 way in 3 without warning.

You've already settled that no machine is refused for its memory. "Any 3 alike" on 8 reels took
about 600 MB and 5 s, as README.md says.

## 2027-01-08, again, at e0d2fd9

Two bugs: holds make a machine with many prizes very slow, and another blank character is read as a
symbol. I found no wrong odds, choices or payouts for a machine as it was read. The bug above is
still there.

### What I tried
- 6,000 random machines with the usual player, with up to 12 reels and 70 prizes, against a separate
  model. The landings, holds, nudges and prizes agreed in each of 200 samples that wasn't void. Two
  runs in three had `--miss`, and half of those `--service`.
- 6,000 small ones with `--best`, against a model in exact fractions, with many ties, offers of up
  to 100% and prizes up to the largest allowed. Each prize's odds, "Games with a hold" and "can be
  beaten" agreed. So did the samples, which I ran where no prize was over a million.
- Machines that a collector might copy: reels of 52 to 368 stops, a raffle wheel of 10,000, and
  poker. On four, ten million best-play games fitted the printed odds. The slowest `--best` took
  90 s and 2 GB, for four reels of 84 different symbols, which is in line with README.md.
- The fairness of the draws on 500 seeds, and the rate of missed steps on 200.
- The Orchard cut off at every byte, given twice over, piped in, and replaced during a run. Also the
  program's output as its input, emoji and escape codes as symbols, and odd forms of the options.

I didn't get a jam during a service through the command either. It takes a motor that misses nothing
in a whole spin and then most of its homing, so only the tests that plant their misses reach it.

### Bugs
1. **With holds, a poker machine's million spins take from half a minute to over two.** Poker's
   hands pay anywhere on the line, so they take thousands of prize lines. Save this as poker.py:

       import itertools, sys
       reels, cards = int(sys.argv[1]), "A23456789TJQK"
       pays = {(2, 2): 2, (3,): 3, (2, 3): 9, (4,): 25, (5,): 500}
       prizes = {}
       for hand in itertools.product(cards, repeat=reels):
           shape = tuple(sorted(n for n in map(hand.count, cards) if n > 1))
           if shape in pays:
               prizes[" ".join(c if hand.count(c) > 1 else "*" for c in hand)] = pays[shape]
       for _ in range(reels): print("reel", *cards)
       for line, tokens in prizes.items(): print("prize", tokens, line)
       print("hold 100% 4")

   Then run `python3 poker.py 5 > poker.reels`, or the same with 6.

   | On four cores | 5 reels, 4,108 prizes | 6 reels, 16,913 prizes |
   |-|-|-|
   | `tmp/main poker.reels` | **33 s** | **130 s** |
   | With `--best` | 1.2 s | 13 s |
   | Without the `hold` line | 0.6 s | 5 s |
   | With `--spins 0` | 0.06 s | 2 s |

   It should take seconds. SPEC.md asks for a million spins to be checked quickly, and `--best`
   both finds best play and plays as many spins in a tenth of the time or less. README.md says that
   such a machine's games are played one at a time, but so are those of `--best`. I saw nothing
   wrong in what the slow runs print.

2. **A blank Braille character is accepted as a symbol.** U+2800 shows as a space, and is used as
   one in text from chats and forums.

       printf 'reel bar \342\240\200 x\nprize 1 bar\n' > blank.reels
       tmp/main blank.reels --spins 0

   The reel reads as `bar   x`. It should be refused with exit code 2, since NOTES.md says that "a
   symbol that's invisible is refused". The program exits with 0, and counts 3 outcomes where a
   reader sees 2. With `reel bar bar\342\240\200 x`, it gives `bar` 1 way where a reader sees 2.
   U+1D159 and U+FFF9 are accepted in both places too. This is as small as the bug with U+E007F, and
   breaks the same rule.

### For the owner to decide
1. **Should the program show the strips as it read them?** Any word on a `reel` line is a symbol,
   and the output never lists them. Typing the Orchard's first `cherry` as `chery` takes its return
   from 62.7625% to 54.6875%, without warning. Likewise, `reel a b // note` has four stops,
   `"double bar"` is two symbols, and `reel a, b, a` has only one `a`. A symbol that no prize names
   may be a real blank, so I wouldn't refuse it. A count of each reel's symbols would show all of
   these, and the `#` and the capitals of the last review too.
