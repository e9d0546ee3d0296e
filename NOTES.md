# Notes

## Open questions
None.

## Rules that must always hold
1. A reel that I hold never moves, however often its game is played again or the cabinet is
   serviced, and a void spin gives me no holds but the ones that it had.
2. A nudge moves my reel on by exactly one symbol, and moves no other reel.
3. Nothing pays until all the reels have stopped and passed their position checks.
4. A reel that passes its check really shows the symbol that was drawn for it.
5. If a slip is detected, my spin wins nothing, and I get its token back exactly once.
6. The hopper gives me exactly what I'm owed, even if it runs empty partway.
7. The printed odds are exactly those of the strips and prizes that the machine plays.
8. My spin is void only if a motor missed a step in it.
9. I get holds and nudges only after a loss, and no more of them than the machine's file allows.
10. If N of my spins aren't void, they're the same games, in order, as the first N of that seed
    without `--miss`: the same holds, landings, nudges and prizes.
11. No reel counts as homed unless it really moved onto its index.
12. No way of holding and nudging returns more in the long run than the best-play return that's
    printed, and the best player's own choices earn just that, to the places shown.
13. The best player's choices never depend on a draw or an offer that it hasn't seen yet.
14. Rules 1 to 11, and 15 to 17, hold for the best player too.
15. A new motor never misses a step.
16. A service takes no token and pays none.
17. With `--service N`, I never get more than N void spins in a row without a service among them.
18. No word in my file is ever cut short by a `#`.
19. Wherever one of the blank characters that README.md lists slips into my file, the file is refused
    or has the same odds. Only a tag inside a flag is excepted.

## Other rules
- Only the largest prize that fits is paid, and of equal ones the first in the file.
- The base game has no holds or nudges, and the exact odds cover only that. What holds and nudges
  add depends on the player. It's calculated for the best one, and only measured for the usual one.
- No machine is refused for the memory that its odds take.
- Holds last for one game, which may earn holds again. At least one reel always spins.
- After a void spin, the next token plays that game again from its beginning, even if the slip came
  in a nudge. It has the same drawn stops, held reels, and offers of nudges and of later holds. This
  goes on until the game isn't void, or the run ends.
- Each try is a spin of its own. It takes a token, and counts toward `--spins` and `--samples`.
- A held reel can't be nudged, and a slip in a nudge voids the whole spin.
- A game with nudges pays for the line that's showing after the last of them.
- The usual player holds toward the one prize that gains most in expected value, and nudges only if
  that reaches a prize, taking the largest within reach.
- With `--best`, the player wins the most tokens per game in the long run, from the same draws. It
  knows the file, where the reels stand, which are held and what's on offer now. While nudging, it
  doesn't know whether holds will follow. It may nudge to a loss, or past a prize, to set up a hold.
- Of equal holds, it takes the fewest reels, and then the leftmost: 1 and 4 before 2 and 3. Of equal
  ways to nudge, it takes the fewest nudges, then the most on reel 1, then on reel 2, and so on. It
  makes them from left to right. A difference under a billionth of a token may count as none.
- Best play's odds follow the exact odds, and no other option changes them. Each is right to its
  last place, though one that's all but halfway may round either way.
- "This machine can be beaten." is printed if best play's return, as printed, is over 100.0000%. It
  doesn't change the exit code.
- The best play check comes just before the totals. It counts the prizes paid in every spin that
  isn't void, and is left out if there's no such spin.
- With `--best`, a machine with over 6 reels or 50,000,000 outcomes prints only its exact odds, and
  exits with 2, even if it has no holds or nudges.
- The reels stop from left to right.
- Every reel is homed when the power comes on. After that, only a reel that slipped is, except in a
  service.
- A reel that doesn't reach its index within three turns' worth of pulses is jammed. The cabinet
  then takes no more tokens, and the run ends early.
- A reel that's on its index when homing starts must be seen to leave it and come back, within those
  same three turns.
- A refund waits until the slipped reels are homed. If one is jammed, the token still comes back
  once all the reels have stopped.
- With `--service N`, the cabinet is serviced straight after the refund of the Nth void spin in a
  row, even on the run's last spin, but not if a reel has jammed. The count then starts from zero.
- A service gives a new motor to each reel that slipped in that last spin, and leaves it where it
  stood. That takes ten minutes in all, and then each is logged, from left to right.
- The cabinet then homes every reel that isn't held, and logs that it's back in service, unless one
  jams. A step that's missed in that homing is counted, but voids no spin and earns no new motor.
- A service's log entries carry the last spin's number, and count toward `--faults`. Its time is on
  the cabinet's clock, but isn't part of what any spin "Took". It doesn't refill the hopper.
- "Motors replaced" is in the totals just if `--service` is given. The pulses and missed steps
  include those of the old motors.
- The odds check, "Spins with a hold", "Nudges" and the measured return leave out void spins.
- The odds check prints "0.0", with no sign, for a distance that rounds to zero.
- The hopper starts full, and pays 8 tokens a second. An empty hopper is logged and refilled, which
  takes a minute.
- The clock may jump over any pulses, so long as the output is that of sending each. It ends at
  290,000 years.
- A run prints the same on any number of cores.
- A prize that names a symbol which is on no reel is refused as a likely typing mistake. One that
  just can't be won is listed as "never".
- Any of Unicode's spaces parts two words, and any of its line breaks ends a line.
- A symbol that's invisible is refused. So are two that differ only in invisible characters, or in
  how an accent is encoded. Letters that look alike but are from different alphabets are different.
- A blank character or a `#` in a word is reported before any other mistake in the file. Of several,
  it's the first, so a blank just before a `#` is named by its code.
