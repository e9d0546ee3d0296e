# Notes

## Rules that must always hold
They hold whether the usual player or the best one is playing.

1. A reel that I hold never moves, however often its game is played again or the cabinet is
   serviced.
2. A nudge moves my reel on by exactly one symbol, and moves no other reel.
3. Nothing pays until all the reels have stopped and passed their position checks.
4. A reel that passes its check really shows the symbol that was drawn for it.
5. My spin is void exactly when a motor missed a step in it, even in a nudge. It then wins nothing,
   and I get its token back exactly once.
6. My next token plays a void game again from its beginning, with the same drawn stops, the same
   holds and no others, and the same offers of nudges and of later holds. So if N of my spins aren't
   void, they're the same games, in order, as the first N of that seed without `--miss`: the same
   holds, landings, nudges and prizes.
7. The hopper gives me exactly what I'm owed, even if it runs empty partway.
8. The printed odds are exactly those of the strips and prizes that the machine plays.
9. I get holds and nudges only after a loss, and no more of them than the machine's file allows.
10. No reel counts as homed unless it really moved onto its index.
11. No way of holding and nudging returns more in the long run than the best-play return that's
    printed, and the best player's own choices earn just that, to the places shown.
12. The best player's choices never depend on a draw or an offer that it hasn't seen yet. It knows
    only the file, where the reels stand, which are held and what's on offer now. So while nudging,
    it doesn't know whether holds will follow.
13. A new motor never misses a step.
14. A service takes no token and pays none.
15. With `--service N`, I never get more than N void spins in a row without a service among them.
16. No word in my file is ever cut short by a `#`.
17. Wherever one of the blank characters that README.md lists slips into my file, the file is
    refused or has the same odds. Only a tag inside a flag is excepted.

## Other rules
These are the ones that neither SPEC.md nor README.md gives.

### The machine's file
- Any of Unicode's spaces parts two words, and any of its line breaks ends a line.
- Letters that look alike but are from different alphabets make different symbols.
- A prize that names a symbol which is on no reel is refused as a likely typing mistake. One that
  just can't be won is listed as "never".
- A blank character or a `#` in a word is reported before any other mistake in the file. Of several,
  it's the first, so a blank just before a `#` is named by its code.

### Holds and nudges
- A game with holds may earn holds again.
- A held reel can't be nudged.
- A game with nudges pays for the line that's showing after the last of them.
- The usual player holds toward the one prize that gains most in expected value, and nudges only if
  that reaches a prize, taking the largest within reach.
- The best player may nudge to a loss, or past a prize, to set up a hold.
- Of equal holds, the best player takes the fewest reels, and then the leftmost: 1 and 4 before 2
  and 3. Of equal ways to nudge, it takes the fewest nudges, then the most on reel 1, then on reel
  2, and so on. It makes them from left to right. A difference under a billionth of a token may
  count as none.

### The mechanism
- Every reel is homed when the power comes on. Outside a service, only a reel that slipped is homed
  after that.
- A reel that's on its index when homing starts must be seen to leave it and come back, within the
  same three turns' worth of pulses that any reel gets.
- A refund waits until the slipped reels are homed. If one is jammed, the token still comes back
  once all the reels have stopped.
- The hopper starts full, and pays 8 tokens a second. An empty hopper is logged and refilled, which
  takes a minute. A service doesn't refill it.
- A new motor leaves its reel where it stood. A step that an old one misses in a service's homing is
  counted, but voids no spin and earns no new motor.

### What's printed
- A run prints the same on any number of cores.
- Each try at a game is a spin of its own. It takes a token, and counts toward `--spins` and
  `--samples`.
- The odds check, the best play check, "Spins with a hold", "Nudges" and the measured return leave
  out void spins.
- The odds check prints "0.0", with no sign, for a distance that rounds to zero.
- Best play's odds follow the exact odds, and no other option changes them. Each is right to its
  last place, though one that's all but halfway may round either way.
- "This machine can be beaten." goes by the return as it's printed, so that has to be over
  100.0000%. It doesn't change the exit code.
- The best play check comes just before the totals, and is left out if no game was finished.
- New motors are logged from left to right, once the service's ten minutes are over. The return to
  service isn't logged if a reel jams. Those entries count toward `--faults`.
