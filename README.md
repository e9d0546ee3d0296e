# Token Reel Machine

A play-money reel cabinet. Give it symbol strips, prizes and hold rules, and it counts the exact
odds. Then it plays a million spins on a simulated mechanism, with a controller, accelerating
stepper motors, position sensors and a payout hopper, and checks that each reel lands where
intended.

    stet build
    tmp/main machines/orchard.reels                # the odds, and a million spins
    tmp/main machines/orchard.reels --miss 20000   # with motors that miss one step in 20,000
    tmp/main machines/orchard.reels --spins 0      # just the odds
    tmp/main machines/orchard.reels --best         # with the best holds and nudges

It prints the odds, sample spins, a fault log, the prizes seen beside those expected, and totals.
`--seed` chooses another run, and `--samples` and `--faults` say how many spins and log entries to
show. It exits with 1 if a reel jams, 2 for a mistake in the file or the options, and 3 if output
was lost. A run that would take the cabinet over 290,000 years, as prizes in the billions can, prints
only its odds and exits with 2.

## A machine's file

    reel  seven cherry bar lemon    # one line for each reel, in the order that symbols come up
    reel  seven bar cherry lemon
    reel  seven lemon cherry bar

    prize 20  seven seven seven     # the tokens that it pays, and what each reel has to show
    prize  2  bar|seven bar|seven bar|seven
    prize  1  cherry * *            # * is any symbol

    hold  20% 2                     # after 20% of losses, up to 2 reels may be held for a spin
    nudge  5% 3                     # 5% of spins that land on a loss get up to 3 nudges
    hopper 250                      # the tokens that the hopper takes, or 500 without this line

Only `reel` is required. A spin costs one token, and pays only the largest prize that fits.

A `#` starts a comment only at the start of a line or after any kind of space, and anything may
follow it. A symbol can't contain `#`, so a line whose first `#` comes straight after part of a word,
as in `C#` or `30# note`, is refused.

A line is also refused if it has one of these blank characters outside its comment, and the message
gives the character's code:
- U+2800, U+1D159, and U+FFF9 to U+FFFB.
- The fillers U+115F, U+1160, U+3164 and U+FFA0.
- A tag, U+E0020 to U+E007F, that's no part of a whole flag. A flag is U+1F3F4, one or more tags
  below U+E007F, and one U+E007F.

Flags and Braille letters are good symbols. A symbol can't be `*`, contain `|`, be invisible, or
differ from another only in invisible characters or in how an accent is encoded.

Every other word on a reel line is a symbol just as it's typed, so a misspelling makes a new one and
changes the odds without warning. Capitals count, so `bar` and `Bar` are two symbols. The strips
aren't printed, and a symbol that no prize names is allowed, since it may be a real blank. Not every
character that a font shows as blank can be caught.

### Machines that take a lot of memory

Counting the odds keeps a number for each set of prizes that the reels so far could still win. That
takes a few MB for most machines, including large ones whose prizes run from the left. But prizes
that pay anywhere on the line, or that wait for the last reel, multiply those sets with each reel.

| Prizes | Reels | Memory | Time |
|-|-|-|-|
| Any 3 alike, of 12 symbols | 7 | 50 MB | 0.2 s |
| | 8 | 625 MB | 5 s |
| `a` on the last reel and on any other, of 2 symbols | 20 | 100 MB | 0.3 s |
| | 24 | 1.5 GB | 8 s |

Each further reel takes about twelve times the memory for the first kind, and twice for the second.
No machine is refused for this, so one can use up all the memory that there is.

## Best play

The exact odds leave out holds and nudges, and the usual simulated player doesn't make the most of
them. `--best` works out the way of holding and nudging that wins the most tokens per game in the
long run. It prints that way's odds, which are calculated and never sampled, and has the simulated
player follow it, with the same draws. If the return is over 100%, it says that the machine can be
beaten. The Orchard returns 88.6577% this way, and the Harbor 108.3798%.

The best play check compares the prizes that were paid, after nudges, with those odds. Its standard
errors are only a guide, since holds link one game to the next.

With `--best`, a machine with over 6 reels or over 50,000,000 outcomes prints only its exact odds,
and exits with 2. Inside those limits, the time grows with the outcomes, the holds and the nudges.
The memory grows with the number of different lines, where symbols that fit the same prizes count as
one.

| With a million spins, on four cores | Time | Memory |
|-|-|-|
| The Orchard | 0.1 s | 3 MB |
| The Harbor | 3 s | 11 MB |
| The Harbor, with `hold 100% 4` and `nudge 100% 30` | 27 s | 15 MB |
| Six reels of 19 stops and 9 different symbols, with 5 holds and 3 nudges | 10 s | 50 MB |
| The same, with 20 nudges | 54 s | 65 MB |
| Six reels of 19 different symbols, with 2 holds and 3 nudges | 66 s | 2.5 GB |
| The same, with 5 holds | 132 s | 2.5 GB |

Nearly all of that goes to finding best play. The best player's games are then played one at a time,
which takes 0.1 s for each million on the Orchard.

## Servicing

    tmp/main machines/orchard.reels --miss 20 --service 5

With `--service N`, where N is at least 1, the cabinet is serviced once N spins in a row have been
void. That comes straight after the last one's refund, even on the run's last spin, but not if a reel
has jammed.

1. Each reel that slipped in that last spin gets a new motor, which never misses a step. That takes
   ten minutes on the cabinet's clock, however many there are.
2. The cabinet restarts, and homes its reels as at power-on. A held reel is left alone, since the
   void game is played again with its holds. An old motor can jam here, which ends the run.
3. Play goes on, and the count of void spins in a row starts from zero.

The fault log lists each new motor and the return to service, under that last spin's number. The
service is no part of the time that the spin took. The totals gain a row, "Motors replaced", and
their pulses and missed steps include those of the old motors. It works with `--best`, and a long run
is as quick with it as without.

## The mechanism

A symbol is four motor steps wide. Each reel has one sensor that sees when a symbol is exactly on
the pay line, and one that sees the first symbol, or *index*. The controller knows nothing else
about the motor. It counts its pulses, and compares the count with the sensors after each one. If
they disagree, the reel has slipped: it's driven back to its index, the spin is void, and the token
is returned. The next token plays that same game again, with the same holds, so worn motors cost
only time.

The simulated clock jumps between the pulses that matter: one that's missed, the readings that
expose it, a reel reaching its index, the end of a move, and the hopper running empty. The time in
between comes from the speed ramp. All that's printed is the same as if each pulse were sent alone.

Games are played in one of two ways:
- **One at a time.** That's the games in the sample spins, a run of under about 4,000, a run with
  `--best`, and any machine with over 8 reels, 256 symbols on a reel, 255 prizes, or 127 nudges that
  one reel could use.
- **In batches,** which is the rest. All the cores plan games as good motors would play them, and
  the cabinet takes and pays those in order. A motor catches up with its moves in one jump when it's
  about to miss a step, or a service is due. Only that game's moves are then planned again, from
  where the reels stopped.

| On four cores | A million spins | With `--miss 20000` | A billion | With `--miss 20000` |
|-|-|-|-|-|
| machines/orchard.reels, three reels | 10 ms | 13 ms | 5 s | 7 s |
| machines/harbor.reels, five reels | 14 ms | 21 ms | 7 s | 15 s |

Those take at most 6 MB. With `STET_CORES=1`, a run takes under 3 MB and about three times as long.
The build uses the branch counts in src/main.counts, which `stet build --profile` makes.

The usual player looks up its holds in a list. If there are too many ways to hold, it uses the masks
to rule out most prizes, 64 at a time, and weighs only the rest. So with holds after every loss, a
million spins of poker take 1 s for five reels and 4,108 prizes, and 5 s for six reels and 16,913.

| In src/ | What's there |
|-|-|
| machine, machine_file | A machine's design, and its file |
| sieve, paytable, odds | The prizes as bit masks, and the exact count |
| motor, misses, hopper | The simulated mechanism |
| cabinet, driver, ramp, payout | The controller |
| reel | A driver wired to its motor, and the clock |
| session, game, strategy, player, inspector, score | Playing games one at a time, and checking each |
| best_player, grid, ranking, reach | The best player's choices |
| best_play, best_odds, sequels, prospects | Finding best play, and its odds |
| batch, draws, generators, moves | Planning a batch |
| packed, planner, and the three lookups | A machine as tables that a batch can use |
| long_run, runner, room | Playing batches on the cabinet |
| rules, runner_rules, shaft | The rules of a batched game, as its claims state them |
| proofs/ | Lemmas |

## What's proved

These hold for every machine, whichever steps the simulated motors miss. The simulated sensors
never lie, and a motor never gains a step. Nothing proves that a run ends, or that it never panics.

**Prizes and odds** (paytable, odds)
- A line pays the largest prize whose symbols it shows, and of equal ones the first in the file. The
  claims compare the symbols' names, and use no masks.
- The count of outcomes, each prize's ways to win, the wins and the tokens returned are those of
  trying every way that the reels can stop, on the machine that's played.

These begin with the machine as it was read, and end with the counts. Reading the file, and printing
the counts and their percentages, are only tested.

**Homing** (reel, cabinet)
- No reel counts as homed unless it really moved onto its index, at power-on, after a slip or in a
  service. That a reel is jammed only if three turns' worth of pulses don't get it there is only
  tested.

**Services** (reel, cabinet, runner)
- A new motor never misses a step, and stays on its reel.
- A service takes no token and pays none.
- No more than N spins in a row are void without a service among them. It's proved that a service
  falls due after the Nth, unless a reel has jammed, and never sooner. That play waits for it is
  checked as the program runs.
- A service moves no held reel.

It's only tested that N is the number given to `--service`, that the motors replaced are those that
slipped in the last spin, that all the reels but the held ones are restarted, and that a service
which is due after the run's last spin takes place.

**Games** (cabinet, game, batch, moves, runner). These hold for both players, whether a game is
played by itself or in a batch, and when it's played again after a slip.
- A held reel never moves, even while other reels are nudged or homed.
- A reel that spins and passes its position check really is on the symbol that was drawn for it.
- A nudge turns its reel by exactly one symbol, unless that reel slips. It moves no other reel.
- A prize is paid only if every reel stops and passes its check, and it's the one for the symbols
  that are really showing.
- A game is void exactly when a step is missed in it. It then wins nothing, keeps just the holds
  that it had, and gets exactly one token back.
- A void game is played again with the same draw. In a batch, the spins that aren't void are the
  games that were planned, in order, with their holds, landings, nudges and prizes.
- Holds come only after a loss, and nudges only after landing on one. Both have to have been drawn,
  and stay within the machine's limits.
- The hopper pays out the tokens that were counted as won, and those refunds, and nothing else, even
  if it runs empty. It's refilled only for a token that's owed, and each refill is logged or counted.

In a batch, a motor gets the pulses of many games at once, after those games are paid. So there the
rules are proved of where each reel will be once it has had its pulses, and it's proved to get just
there. A reel's nudges are counted together, as one symbol for each.

**The best player** (game)
- Its holds are the same whatever is drawn for the game that they're for.
- Its nudges don't depend on whether holds will follow. It's proved to choose them only by where the
  reels stand and which are held. That it gets its turn to nudge either way is only tested.

That its choices are the best, and that their odds are right, is only tested.

**Where the proofs stop.** The rules above leave out these things, which are only tested:
- That a jump does what its pulses would, one at a time. So it's only tested that a motor can follow
  the speed ramp, new or old, and that the jump over a lone slip and its homing has the right pulses.
- Times on the clock, apart from how long a payout takes. So it's only tested that the clock puts a
  payout after the last reel has stopped, that the reels stop from left to right, and that a run is
  refused just when it would pass 290,000 years.
- That a player gets all the holds and nudges that are due. It's only proved to get no others.
- That the cores hand over every batch, in order.
- That a whole run plays the same games with and without `--miss`. The claims are about one try or
  one batch.

## What's checked as it runs

After a game that's played by itself, an inspector looks at the motors and the hopper themselves, and
stops the program if they disagree with the draw, the holds, the nudges or the prize. It also checks
that a game is void exactly when a step was missed, and that its last token came out after the last
reel pulse.

In a batch, every move of every reel is checked to end on the line that's paid for, before it's paid.
Each motor's real position is checked against the plan whenever it slips, before a service, and at the
end of the run.

The proofs rely on these other checks:
- A batch that comes from another core was planned with this cabinet's masks and limits. A proof
  can't follow it there.
- A batch starts with the reels where the last finished game left them.
- The jump over a lone slip passes no second miss, and ends with the reel on its index.
- No hold from a single game is still on when a batch's moves are sent to a motor.
- No spin starts while a service is due, and no service starts unless one is.
- No reel starts homing before the time of its last pulse.

## What else is only tested

- Whole runs, against a plain version that plays one game at a time and sends every pulse
  (src/plain_session.tests). That also covers the fault log and the counts of prizes seen. The two
  share the code for a single pulse, for choosing the steps that are missed, and for a new motor.
- That the draws are fair, and how often holds and nudges are offered.
- Best play, on small machines, against a plain version that tries every choice at every stop and
  works in exact fractions (src/plain_best.tests). Every choice has to match, ties included, and every
  chance to 40 places. A few large machines are checked against known returns (test/best.sh).
- The usual player's choices, ties included, against a plain version that weighs every prize
  (src/plain_player.tests), and that they're quick with thousands of prizes (test/many_prizes.py).
- That no `#` cuts a word short, that blank characters are refused, and that a file can't let every
  reel be held.
- All that's printed.
