# Token Reel Machine

A play-money reel cabinet. Give it symbol strips, prizes and hold rules, and it counts the exact
odds. Then it plays a million spins on a simulated mechanism, with a controller, accelerating
stepper motors, position sensors and a payout hopper, and checks that each reel lands where
intended.

    stet build
    tmp/main machines/orchard.reels                # the odds, and a million spins
    tmp/main machines/orchard.reels --miss 20000   # with motors that miss one step in 20,000
    tmp/main machines/orchard.reels --spins 0      # just the odds

It prints the odds, sample spins, a fault log, the prizes seen beside those expected, and totals.
`--seed` chooses another run, and `--samples` and `--faults` say how many spins and log entries to
show. It exits with 1 if a reel jams, 2 for a mistake in the file or the options, and 3 if output
was lost.

## A machine's file

    reel  seven cherry bar lemon    # one line for each reel, in the order that symbols come up
    reel  seven bar cherry lemon
    reel  seven lemon cherry bar

    prize 20  seven seven seven     # the tokens that it pays, and what each reel has to show
    prize  2  bar|seven bar|seven bar|seven
    prize  1  cherry * *            # * is any symbol

    hold  20% 2                     # after 20% of losses, up to 2 reels may be held for a spin
    nudge  5% 3                     # 5% of spins that land on a loss get up to 3 nudges
    hopper 250                      # the tokens that the hopper takes, or 500 without this line

Only `reel` is required. A spin costs one token, and pays only the largest prize that fits.

## The mechanism

A symbol is four motor steps wide. Each reel has one sensor that sees when a symbol is exactly on
the pay line, and one that sees the first symbol, or *index*. The controller knows nothing else
about the motor. It counts its pulses, and compares the count with the sensors after each one. If
they disagree, the reel has slipped: it's driven back to its index, the spin is void, and the token
is returned.

The simulated clock jumps between the pulses that matter: one that's missed, the readings that
expose it, a reel reaching its index, the end of a move, and the hopper running empty. The time in
between comes from the speed ramp. All that's printed is the same as if each pulse were sent alone.

Games are played in one of two ways:
- **One at a time.** That's the sample spins, a run of under about 4,000, and any machine with over
  8 reels, 256 symbols on a reel, 255 prizes, or 127 nudges that one reel could use.
- **In batches,** which is the rest. All the cores plan games as good motors would play them, and
  the cabinet takes and pays those in order. A motor catches up with its moves in one jump when it's
  about to miss a step, and the games after that slip are planned again.

| On four cores | A million spins | With `--miss 20000` | A billion | With `--miss 20000` |
|-|-|-|-|-|
| machines/orchard.reels, three reels | 10 ms | 13 ms | 5 s | 7 s |
| machines/harbor.reels, five reels | 14 ms | 21 ms | 7 s | 15 s |

Those take at most 6 MB. With `STET_CORES=1`, a run takes under 3 MB and about three times as long.
The build uses the branch counts in src/main.counts, which `stet build --profile` makes.

| In src/ | What's there |
|-|-|
| machine, machine_file | A machine's design, and its file |
| sieve, paytable, odds | The prizes as bit masks, and the exact count |
| motor, misses, hopper | The simulated mechanism |
| cabinet, driver, ramp, payout | The controller |
| reel | A driver wired to its motor, and the clock |
| session, game, player, inspector, score | Playing games one at a time, and checking each |
| batch, draws, generators, moves | Planning a batch |
| packed, planner, and the three lookups | A machine as tables that a batch can use |
| long_run, runner, room | Playing batches on the cabinet |

## What's proved

These hold for every machine, whichever steps the simulated motors miss. The simulated sensors
never lie, and a motor never gains a step.

In every run:
- A reel that passes its position check really is where its driver has counted it to be.
- A game that's voided wins nothing, and gets exactly one token back.
- The hopper pays out the tokens that were counted as won, and those refunds, and nothing else, even
  if it runs empty.

For games that are played one at a time, **but not for batches, which are most of a long run:**
- A held reel gets no pulse during its game, even while other reels are nudged or homed.
- A reel that spins and passes its position check really is on the symbol that was drawn for it.
- A nudge moves no other reel. Unless its own reel fails the check, that has turned by exactly one
  symbol.
- A prize is paid only once every reel has stopped and passed its check, and it's what the paytable
  gives for the symbols that are really showing. The paytable's lookup is only tested.
- A game is void exactly when a reel fails its check.

## What's checked as it runs

After a game that's played by itself, an inspector looks at the motors and the hopper themselves, and
stops the program if they disagree with the draw, the holds, the nudges or the prize. It also checks
that a game is void exactly when a step was missed, and that its last token came out after the last
reel pulse.

In a batch, every move of every reel is checked to end on the line that's paid for, before it's paid.
Each motor's real position is checked against the plan whenever it slips, and at the end of the run.

## What's only tested

- That batches keep the rules above. Whole runs are compared with a plain version that plays one
  game at a time and sends every pulse (src/plain_session.tests).
- The exact odds, against trying every outcome, and the paytable, against comparing symbols' names.
- That motors which miss no steps follow the speed ramp and pass their checks, and that games end.
- That jumping gives the same as sending each pulse, and as a clock that ticks every microsecond.
- That the draws are fair, and when holds and nudges are offered.
- Reading the file, the player's choices, and all that's printed.
