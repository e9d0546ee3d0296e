# Token Reel Machine

This is a command for collectors who build play-money reel machines, and who want the mechanism and
the advertised odds to agree. You describe a machine's symbol strips, prizes, holds and nudges in a
file, and it counts the exact odds. Then it plays a million spins on a simulated cabinet, which has
a controller, stepper motors, position sensors and a payout hopper, and it checks that each reel
lands where intended.

## An example

Save this machine as bells.reels. It has three reels of four symbols, and two prizes. After a loss,
it sometimes lets the player hold up to two reels still for the next spin, or nudge a reel on by one
symbol.

    reel  bell cherry lemon lemon
    reel  bell lemon cherry lemon
    reel  bell lemon lemon cherry

    prize 18  bell bell bell
    prize  1  cherry * *

    hold  25% 2
    nudge 10% 1

Build the program, and run it on that file.

    stet build
    tmp/main bells.reels --samples 5 --seed 20

It prints this.

    EXACT ODDS, without holds or nudges
    Prize           Pays  Ways  One in    Return
    bell bell bell    18     1   64.00  28.1250%
    cherry * *         1    16    4.00  25.0000%
    Any prize               17    3.76  53.1250%
    Equally likely outcomes: 64
    Tokens paid per token played: 34 / 64

    SAMPLE SPINS, with [held] reels and > nudges
    Spin  Took  Reel 1         Reel 2  Reel 3  Result
       1  0.8s  lemon          bell    lemon   loses
       2  0.9s  bell > cherry  [bell]  lemon   wins 1
       3  0.8s  lemon          cherry  cherry  loses
       4  0.7s  lemon          cherry  cherry  loses
       5  1.0s  cherry         lemon   lemon   wins 1

    FAULT LOG
    No faults

    ODDS CHECK, on 884,326 landings with no reel held, before nudges
    Prize            Expected     Seen  Standard errors
    bell bell bell   13,817.6   13,706             -1.0
    cherry * *      221,081.5  220,862             -0.5
    Any prize       234,899.1  234,568             -0.8

    TOTALS
    Tokens played                      1,000,000
    Spins that landed as intended      1,000,000
    Void spins, each refunded                  0
    Spins with a hold                    115,674
    Nudges                                24,428
    Tokens won                           859,989
    Return, with holds and nudges       85.9989%
    Tokens out of the hopper             859,989
    Hopper refills                             0
    Reel motor pulses                305,025,561
    Missed steps                               0
    Time on the cabinet's clock    248:30:41.788

**The exact odds** count every way that the reels can stop, which here is 4 × 4 × 4, or 64.
- "Ways" is how many of those outcomes pay the prize, and "One in" is how many spins it takes on
  average to win it.
- "Return" is the share of the tokens played that the prize gives back in the long run. Three bells
  pay 18 tokens in 1 of 64 spins, so they return 18 / 64, or 28.125%.

**The sample spins** are the first of the run, with the time that each took on the cabinet's clock.
A reel in brackets was held, and each `>` is a nudge. The simulated player, which this page calls
the usual player, chooses those sensibly but not perfectly.

**The fault log** lists slips, jams, refunds, services and refills of the hopper.

**The odds check** compares the prizes that the reels landed on with those that the exact odds
expect. "Standard errors" is how far apart the two counts are, in units of the gap that luck alone
typically makes. For a common prize, luck keeps it between -2 and 2 about 19 times in 20, and almost
never takes it past 4. A prize that's expected only a few times can stray further.

**The totals** cover the whole run. Their return is measured, and includes the holds and nudges that
the exact odds leave out.

## Options and exit codes

| Option | What it does |
|-|-|
| `--spins N` | Plays N spins in place of a million. With 0, it prints just the odds. |
| `--seed N` | Chooses another run. The same seed, which is 1 by default, repeats a run. |
| `--samples N` | Shows N sample spins in place of 12. |
| `--faults N` | Shows N entries of the fault log in place of 12. |
| `--miss N` | Makes the motors miss one step in N, at random. |
| `--service N` | Services the cabinet after N void spins in a row. |
| `--best` | Finds the best holds and nudges, gives their odds, and plays that way. |

There are two larger machines to try them on, machines/orchard.reels and machines/harbor.reels.

The program exits with 1 if a reel jams, 2 for a mistake in the file or the options, and 3 if output
was lost. A run that would take the cabinet over 290,000 years, as prizes in the billions can,
prints only its odds and exits with 2.

## A machine's file

    reel  seven cherry bar lemon    # one line for each reel, in the order that symbols come up
    reel  seven bar cherry lemon
    reel  seven lemon cherry bar

    prize 20  seven seven seven     # the tokens that it pays, and what each reel has to show
    prize  2  bar|seven bar|seven bar|seven
    prize  1  cherry * *            # * is any symbol

    hold  20% 2                     # after 20% of losses, up to 2 reels may be held for a spin
    nudge  5% 3                     # 5% of spins that land on a loss get up to 3 nudges
    hopper 250                      # the tokens that the hopper takes, or 500 without this line

Only `reel` is required. A spin costs one token, and pays only the largest prize that fits. Of equal
ones, it pays the first in the file. A hold has to leave at least one reel to spin.

No machine is refused for the memory that its odds take, so one with many reels can use up all that
there is. "Time and memory" below says which kinds do.

A `#` starts a comment only at the start of a line or after any kind of space, and anything may
follow it. A symbol can't contain `#`, so a line whose first `#` comes straight after part of a word,
as in `C#` or `30# note`, is refused.

A line is also refused if it has one of these blank characters outside its comment, and the message
gives the character's code:
- U+2800, U+1D159, and U+FFF9 to U+FFFB.
- The fillers U+115F, U+1160, U+3164 and U+FFA0.
- A tag, U+E0020 to U+E007F, that's no part of a whole flag. A flag is U+1F3F4, one or more tags
  below U+E007F, and one U+E007F.

Flags and Braille letters are good symbols. A symbol can't be `*`, contain `|`, be invisible, or
differ from another only in invisible characters or in how an accent is encoded.

Every other word on a reel line is a symbol just as it's typed, so a misspelling makes a new one and
changes the odds without warning. Capitals count, so `bar` and `Bar` are two symbols. The strips
aren't printed, and a symbol that no prize names is allowed, since it may be a real blank. Not every
character that a font shows as blank can be caught.

## Best play

    tmp/main machines/orchard.reels --best

The exact odds leave out holds and nudges, and the usual player doesn't make the most of them.
`--best` works out the way of holding and nudging that wins the most tokens per game in the long
run. It prints that way's odds, which are calculated and never sampled, and has the simulated
player follow it, with the same draws. If the return is over 100%, it says that the machine can be
beaten. The Orchard returns 88.6577% this way, and the Harbor 108.3798%.

The best play check compares the prizes that were paid, after nudges, with those odds. Its standard
errors are only a guide, since holds link one game to the next.

With `--best`, a machine with over 6 reels or over 50,000,000 outcomes prints only its exact odds,
and exits with 2. That's so even if it has no holds or nudges.

## Worn motors

    tmp/main machines/orchard.reels --miss 20000

A symbol is four motor steps wide, and the reels stop from left to right. Each reel has one sensor
that sees when a symbol is exactly on the pay line, and one that sees the first symbol, or *index*.
The controller knows nothing else about the motor. It counts its pulses, and compares the count with
the sensors after each one.

If they disagree, the reel has slipped. It's *homed*, or driven back to its index, the spin is void,
and the token is returned. The next token plays that same game again, with the same holds, so worn
motors cost only time. A reel that doesn't reach its index within three turns' worth of pulses is
jammed. The cabinet then takes no more tokens, and the run ends early.

### Servicing

    tmp/main machines/orchard.reels --miss 20 --service 5

With `--service N`, where N is at least 1, the cabinet is serviced once N spins in a row have been
void. That comes straight after the last one's refund, even on the run's last spin, but not if a reel
has jammed.

1. Each reel that slipped in that last spin gets a new motor, which never misses a step. That takes
   ten minutes on the cabinet's clock, however many there are.
2. The cabinet restarts, and homes its reels as at power-on. A held reel is left alone, since the
   void game is played again with its holds. An old motor can jam here, which ends the run.
3. Play goes on, and the count of void spins in a row starts from zero.

The fault log lists each new motor and the return to service, under that last spin's number. The
service is no part of the time that the spin took. The totals gain a row, "Motors replaced", and
their pulses and missed steps include those of the old motors. It works with `--best`, and a long run
is as quick with it as without.

## What's proved

These hold for every machine, whichever steps the simulated motors miss. The simulated sensors
never lie, and a motor never gains a step. Nothing proves that a run ends, or that it never panics.
Each group names the modules that have its claims, and "What's only tested" says where it stops.
A *batch* is a few thousand games that are planned together, which is how long runs are played.

**Prizes and odds** (paytable, odds)
- A line pays the largest prize whose symbols it shows, and of equal ones the first in the file. The
  claims compare the symbols' names, and use no masks.
- The count of outcomes, each prize's ways to win, the wins and the tokens returned are those of
  trying every way that the reels can stop, on the machine that's played.

These begin with the machine as it was read, and end with the counts.

**Homing** (reel, cabinet)
- No reel counts as homed unless it really moved onto its index, at power-on, after a slip or in a
  service.

**Services** (reel, cabinet, runner)
- A new motor never misses a step, and stays on its reel.
- A service takes no token and pays none.
- No more than N spins in a row are void without a service among them. It's proved that a service
  falls due after the Nth, unless a reel has jammed, and never sooner. That play waits for it is
  checked as the program runs.
- A service moves no held reel.

**Games** (cabinet, game, batch, moves, runner). These hold for both players, whether a game is
played by itself or in a batch, and when it's played again after a slip.
- A held reel never moves, even while other reels are nudged or homed.
- A reel that spins and passes its position check really is on the symbol that was drawn for it.
- A nudge turns its reel by exactly one symbol, unless that reel slips. It moves no other reel.
- A prize is paid only if every reel stops and passes its check, and it's the one for the symbols
  that are really showing.
- A game is void exactly when a step is missed in it. It then wins nothing, keeps just the holds
  that it had, and gets exactly one token back.
- A void game is played again with the same draw. In a batch, the spins that aren't void are the
  games that were planned, in order, with their holds, landings, nudges and prizes.
- Holds come only after a loss, and nudges only after landing on one. Both have to have been drawn,
  and stay within the machine's limits.
- The hopper pays out the tokens that were counted as won, and those refunds, and nothing else, even
  if it runs empty. It's refilled only for a token that's owed, and each refill is logged or counted.

In a batch, a motor gets the pulses of many games at once, after those games are paid. So there the
rules are proved of where each reel will be once it has had its pulses, and it's proved to get just
there. A reel's nudges are counted together, as one symbol for each.

**The best player** (game)
- Its holds are the same whatever is drawn for the game that they're for.
- When it gets its turn to nudge, it goes only by where the reels stand and which are held, and not
  by whether holds will follow.

## What's checked as it runs

After a game that's played by itself, an inspector looks at the motors and the hopper themselves, and
stops the program if they disagree with the draw, the holds, the nudges or the prize. It also checks
that a game is void exactly when a step was missed, and that its last token came out after the last
reel pulse.

In a batch, every move of every reel is checked to end on the line that's paid for, before it's paid.
Each motor's real position is checked against the plan whenever it slips, before a service, and at the
end of the run.

The proofs rely on these other checks:
- A batch that comes from another core was planned with this cabinet's masks and limits. A proof
  can't follow it there.
- A batch starts with the reels where the last finished game left them.
- The jump over a lone slip passes no second miss, and ends with the reel on its index.
- No hold from a single game is still on when a batch's moves are sent to a motor.
- No spin starts while a service is due, and no service starts unless one is.
- No reel starts homing before the time of its last pulse.

## What's only tested

Nothing in this section is proved.

**Files and reports**
- A machine's file is read correctly. No `#` cuts a word short, blank characters are refused, and a
  file can't let every reel be held.
- All that's printed is right, including the counts of the odds and their percentages.

**Whole runs**
- A run goes as it does in a plain version that plays one game at a time and sends every pulse
  (src/plain_session.tests). That also covers the fault log and the counts of prizes seen. The two
  share the code for a single pulse, for choosing the steps that are missed, and for a new motor.
- A whole run plays the same games with and without `--miss`. The claims are about one try or one
  batch.
- The cores hand over every batch, in order.
- The draws are fair, and holds and nudges are offered as often as the file says.
- A player gets all the holds and nudges that are due. It's only proved to get no others.

**Motors and the clock**
- A jump over many pulses does what they would, one at a time. That includes that a motor, new or
  old, can follow the speed ramp, and that the jump over a lone slip and its homing has the right
  pulses.
- A reel is jammed only if three turns' worth of pulses don't get it to its index.
- The times on the clock are right, of which only the length of a payout is proved. So the clock
  puts a payout after the last reel has stopped, the reels stop from left to right, and a run is
  refused just when it would pass 290,000 years.

**Services**
- The N in the claims is the number given to `--service`.
- The motors replaced are those that slipped in the last spin, and all the reels but the held ones
  are restarted.
- A service that's due after the run's last spin takes place.

**The players' choices**
- The best player's choices are the best, and their odds are right. On small machines, they're
  compared with a plain version that tries every choice at every stop and works in exact fractions
  (src/plain_best.tests). Every choice has to match, ties included, and every chance to 40 places. A
  few large machines are checked against known returns (test/best.sh).
- The best player gets its turn to nudge whether or not holds will follow.
- The usual player's choices, ties included, match those of a plain version that weighs every prize
  (src/plain_player.tests). They're quick even with thousands of prizes (test/many_prizes.py).

To check all of this, run `stet prove --thorough` and `stet test --thorough --scripts`.

## Time and memory

### Long runs

| On four cores | A million spins | With `--miss 20000` | A billion | With `--miss 20000` |
|-|-|-|-|-|
| machines/orchard.reels, three reels | 10 ms | 13 ms | 5 s | 7 s |
| machines/harbor.reels, five reels | 14 ms | 21 ms | 7 s | 15 s |

Those take at most 6 MB. With `STET_CORES=1`, a run takes under 3 MB and about three times as long.

Some machines are too large for batches, and take longer. Those are the ones with over 8 reels, 256
symbols on a reel, 255 prizes, or 127 nudges that one reel could use. With holds after every loss, a
million spins of poker take 1 s for five reels and 4,108 prizes, and 5 s for six reels and 16,913.

### Machines that take a lot of memory

Counting the odds keeps a number for each set of prizes that the reels so far could still win. That
takes a few MB for most machines, including large ones whose prizes run from the left. But prizes
that pay anywhere on the line, or that wait for the last reel, multiply those sets with each reel.

| Prizes | Reels | Memory | Time |
|-|-|-|-|
| Any 3 alike, of 12 symbols | 7 | 50 MB | 0.2 s |
| | 8 | 625 MB | 5 s |
| `a` on the last reel and on any other, of 2 symbols | 20 | 100 MB | 0.3 s |
| | 24 | 1.5 GB | 8 s |

Each further reel takes about twelve times the memory for the first kind, and twice for the second.

### Finding best play

The time that `--best` takes grows with the outcomes, the holds and the nudges. The memory grows
with the number of different lines, where symbols that fit the same prizes count as one.

| With a million spins, on four cores | Time | Memory |
|-|-|-|
| The Orchard | 0.1 s | 3 MB |
| The Harbor | 3 s | 11 MB |
| The Harbor, with `hold 100% 4` and `nudge 100% 30` | 27 s | 15 MB |
| Six reels of 19 stops and 9 different symbols, with 5 holds and 3 nudges | 10 s | 50 MB |
| The same, with 20 nudges | 54 s | 65 MB |
| Six reels of 19 different symbols, with 2 holds and 3 nudges | 66 s | 2.5 GB |
| The same, with 5 holds | 132 s | 2.5 GB |

Nearly all of that goes to finding best play. The best player's games are then played one at a time,
which takes 0.1 s for each million on the Orchard.

## How it works

The simulated clock jumps between the pulses that matter: one that's missed, the readings that
expose it, a reel reaching its index, the end of a move, and the hopper running empty. The time in
between comes from the speed ramp. All that's printed is the same as if each pulse were sent alone.

Games are played in one of two ways:
- **One at a time.** That's the games in the sample spins, a run of under about 4,000, a run with
  `--best`, and any machine that's too large for batches.
- **In batches,** which is the rest. All the cores plan games as good motors would play them, and
  the cabinet takes and pays those in order. A motor catches up with its moves in one jump when it's
  about to miss a step, or a service is due. Only that game's moves are then planned again, from
  where the reels stopped.

The usual player looks up its holds in a list. If there are too many ways to hold, it uses the masks
to rule out most prizes, 64 at a time, and weighs only the rest. If there are also more reels than
prizes, or over 64 reels, it weighs every prize.

The build uses the branch counts in src/main.counts, which `stet build --profile` makes.

| In src/ | What's there |
|-|-|
| main | The command, its options and its exit codes |
| machine, machine_file, spelling | A machine's design, its file, and the rules for a word's characters |
| sieve, paytable, odds | The prizes as bit masks, and the exact count |
| odds_report, session_report, figures | The printed tables, and the numbers in them |
| hardware | The units and sensor readings that the mechanism and the controller share |
| motor, misses, hopper | The simulated mechanism |
| driver, ramp, payout, fault_log | The controller's side of a reel and of the hopper, and its log |
| reel | A driver wired to its motor, and the clock |
| cabinet | The controller's state, the claims that always hold of it, and homing |
| cabinet_game, cabinet_service, cabinet_batches | Its parts for a single game, a service and batched games |
| cabinet_rules | The terms of its claims |
| session, game, strategy, inspector, score | Playing games one at a time, and checking and counting each |
| player, hold_chooser, aim | The usual player's nudges and holds, and what a hold gains for a prize |
| hold_list, hold_pruner, hold_weigher | Its three ways to find the same holds |
| best_player, grid, ranking, reach | The best player's choices |
| best_play, best_odds, sequels, prospects | Finding best play, and its odds |
| batch, draws, generators, moves | Planning a batch |
| packed, planner, prize_lookup, hold_lookup, nudge_lookup | A machine as tables that a batch can use |
| long_run, runner, room | Playing batches on the cabinet |
| rules, runner_rules, shaft | The rules of a batched game, as its claims state them |
| proofs/ | Lemmas |

A module's tests are in the .tests file of the same name. Those of the whole command are in
main.tests and main_*.tests, and the plain versions are in plain_*.tests. The tests share what's in
helpers.tests, sample_machines.tests and planted_misses.tests. The scripts in test/ run the built
program at full size.
