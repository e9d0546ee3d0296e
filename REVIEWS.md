# Reviews

## 2027-01-08, at b29e528

One small bug, in reading a machine's file. None in the odds, best play, the mechanism or services.

### What I tried
- 13,000 random small machines with `--best`, most with `--miss` and `--service`, against a separate
  model that finds best play by value iteration and sends every pulse. The best return, the fault
  log, the tokens, the pulses, the clock and the exit code all agreed. About 5,000 had a service and
  1,200 a jam, and 61 services came with a reel held.
- 15,000 random runs in batches, on 1, 3 or 4 cores, against the same runs one game at a time, with
  up to 8 reels, 256 symbols and 255 prizes. All printed the same odds, log and totals.
- Both sides of the limits of 290,000 years and 50,000,000 outcomes, the largest numbers in the file
  and the options, a jam just as a service falls due, 1,200 reels, and a million samples.
- Speed. Long runs were about as quick with `--service` as without, or quicker. The slowest `--best`
  that I ran took 76 s, for five reels of 34 stops with 20 nudges after every loss.
- An empty file, a link, a folder, bad UTF-8, a full output disk, and odd symbols.

### Bugs
1. **An invisible tag character still changes the odds without warning.** U+E007F is the last
   character of an emoji such as Scotland's flag, and shows as nothing by itself.

       printf 'reel bar bar\363\240\201\277 x\nprize 1 bar\n' > tag.reels
       tmp/main tag.reels --spins 0

   The reel reads as `bar bar x`. It should be refused with exit code 2, since NOTES.md refuses two
   symbols "that differ only in invisible characters", and it is with U+200B in that place. The
   program exits with 0, and gives `bar` 1 way in 3 where a reader sees 2.

   A symbol that's only U+E007F is accepted too, though "a symbol that's invisible is refused".
   With `reel bar \363\240\201\277 x`, it counts 3 outcomes where a reader sees 2.

### For the owner to decide
1. **Should a `#` inside a word start a comment?** It does, and drops the rest of the line without
   warning. `reel C C# D D# E` with `prize 4 C#` is read as `reel C C` with `prize 4 C`. It prints a
   return of 400% and exits with 0, where its author meant 80%. Many formats treat `#` that way, but
   README.md shows it only after a space, and doesn't say that a symbol can't contain it.
2. **Should a service home a held reel?** This is the open question in NOTES.md. The ticket homes
   the reels as at power-on, but the program leaves held ones alone, as SPEC.md asks. To see it, run
   the Orchard with `--miss 2000 --service 1 --seed 13 --spins 8`. Reels 1 and 3 keep their bells
   through the service after spin 5. I'd keep that, as homing them would cost the player the hold.
3. **Should symbols that differ only in capitals be refused?** NOTES.md says that capitals count. So
   a mistyped `reel bar Bar x`, with `prize 1 bar`, prints 1 way in 3 without warning.

You've already settled that no machine is refused for its memory. "Any 3 alike" on 8 reels took
about 600 MB and 5 s, as README.md says.
