# Notes

## Open questions
None.

## Rules that must always hold
1. A reel that I hold never moves, however often its game is played again, and a void spin gives me
   no holds but the ones that it had.
2. A nudge moves my reel on by exactly one symbol, and moves no other reel.
3. Nothing pays until all the reels have stopped and passed their position checks.
4. A reel that passes its check really shows the symbol that was drawn for it.
5. If a slip is detected, my spin wins nothing, and I get its token back exactly once.
6. The hopper gives me exactly what I'm owed, even if it runs empty partway.
7. The printed odds are exactly those of the strips and prizes that the machine plays.
8. My spin is void only if a motor missed a step in it.
9. I get holds and nudges only after a loss, and no more of them than the machine's file allows.
10. If N of my spins aren't void, they're the same games, in order, as the first N of that seed
    without `--miss`: the same holds, landings, nudges and prizes.
11. No reel counts as homed unless it really moved onto its index.

## Other rules
- Only the largest prize that fits is paid, and of equal ones the first in the file.
- The base game has no holds or nudges, and the exact odds cover only that. What holds and nudges
  add depends on the player, so it's only measured.
- No machine is refused for the memory that its odds take.
- Holds last for one game, which may earn holds again. At least one reel always spins.
- After a void spin, the next token plays that game again from its beginning, even if the slip came
  in a nudge. It has the same drawn stops, held reels, and offers of nudges and of later holds. This
  goes on until the game isn't void, or the run ends.
- Each try is a spin of its own. It takes a token, and counts toward `--spins` and `--samples`.
- A held reel can't be nudged, and a slip in a nudge voids the whole spin.
- A game with nudges pays for the line that's showing after the last of them.
- The simulated player holds toward the one prize that gains most in expected value, and nudges only
  if that reaches a prize, taking the largest within reach.
- The reels stop from left to right.
- Every reel is homed when the power comes on. After that, only a reel that slipped is.
- A reel that doesn't reach its index within three turns' worth of pulses is jammed. The cabinet
  then takes no more tokens, and the run ends early.
- A reel that's on its index when homing starts must be seen to leave it and come back, within those
  same three turns.
- A refund waits until the slipped reels are homed. If one is jammed, the token still comes back
  once all the reels have stopped.
- The odds check, "Spins with a hold", "Nudges" and the measured return leave out void spins.
- The odds check prints "0.0", with no sign, for a distance that rounds to zero.
- The hopper starts full, and pays 8 tokens a second. An empty hopper is logged and refilled, which
  takes a minute.
- The clock may jump over any pulses, so long as the output is that of sending each. It ends at
  290,000 years.
- A run prints the same on any number of cores.
- A prize that names a symbol which is on no reel is refused as a likely typing mistake. One that
  just can't be won is listed as "never".
- Any of Unicode's spaces parts two words, and any of its line breaks ends a line.
- A symbol that's invisible is refused. So are two that differ only in invisible characters, or in
  how an accent is encoded. Capitals count, and so does the alphabet that a letter is from.
