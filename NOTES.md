# Notes

## Open questions
SPEC.md is silent on these. Each says what the program does for now.

- **Which prize pays if several fit?** Only the largest. Of equal ones, the first in the file.
- **What is the "base game"?** A spin with no reel held, before any nudge. The exact odds cover
  only that. What holds and nudges add depends on the player, so it's only measured.
- **Can a held reel be nudged?** No, since "a held reel never moves".
- **Does a slip during a nudge void the spin?** Yes, the whole spin, like any other slip.

## Rules that must always hold
1. A reel that I hold never moves.
2. A nudge moves my reel on by exactly one symbol, and moves no other reel.
3. Nothing pays until all the reels have stopped and passed their position checks.
4. A reel that passes its check really shows the symbol that was drawn for it.
5. If a slip is detected, my spin wins nothing, and I get its token back exactly once.
6. The hopper gives me exactly what I'm owed, even if it runs empty partway.
7. The printed odds are exactly those of the strips and prizes that the machine plays.
