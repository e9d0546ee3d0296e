#!/bin/sh
# Runs the built program, $PROGRAM, with --best at full size. It runs in an empty folder.
set -eu
. "$(dirname "$0")/helpers.sh"

# Prints the last word of the "Any prize" row under this heading of the file out.
any_prize() { sed -n "/^$1/,/^\$/p" out | awk '/^Any prize/ { print $NF }'; }

timeout 60 "$PROGRAM" "$harbor" --best > out
expect_equal "the Harbor's return" "$(any_prize 'BEST PLAY,')" 108.3798%
expect_check_to_agree 'BEST PLAY CHECK'

# The spins that aren't void are the games that good motors play, on any number of cores.
games() { sed -n '/^BEST PLAY/,/^$/p; /^Spins with a hold/,/^Return/p' out | tr -s ' '; }
"$PROGRAM" "$orchard" --best --miss 2000 > out
expect_check_to_agree 'BEST PLAY CHECK'
worn_games=$(games)
spins=$(awk '/^Spins that landed/ { gsub(",", "", $NF); print $NF }' out)
for cores in 1 7; do
  STET_CORES=$cores "$PROGRAM" "$orchard" --best --spins "$spins" > out
  expect_equal 'games' "$(games)" "$worn_games"
done

# Writes reels of these sizes, each with one a, and a prize for all six.
six_reels() {
  for size; do
    awk -v size="$size" 'BEGIN { printf "reel a"; while (--size) printf " b"; print "" }'
  done
  echo 'prize 50000000 a a a a a a'
}

# This is at both limits. Three nudges reach the prize from 9 choose 3, or 84, of its outcomes.
{ six_reels 10 20 20 20 25 25; echo 'nudge 100% 3'; } > limit.reels
"$PROGRAM" limit.reels --best > out
expect_equal 'the exact return' "$(any_prize 'EXACT ODDS')" 100.0000%
expect_equal 'the return with nudges' "$(any_prize 'BEST PLAY,')" 8,400.0000%

# If each a is held as it comes, the prize takes as many games as the slowest reel does.
{ six_reels 10 20 20 20 25 25; echo 'hold 100% 5'; } > limit.reels
"$PROGRAM" limit.reels --best > out
expect_equal 'the return with holds' "$(any_prize 'BEST PLAY,' | tr -d ,)" "$(awk 'BEGIN {
  for (n = 2000; n >= 0; n--) games += 1 - (1 - 0.9^n) * (1 - 0.95^n)^3 * (1 - 0.96^n)^2
  printf "%.4f%%", 5e9 / games
}')"

six_reels 10 20 20 20 25 26 > over.reels
code=0
"$PROGRAM" over.reels --best > out 2> err || code=$?
expect_equal 'the exit code' "$code" 2
grep -q 'too large for best play' err
"$PROGRAM" over.reels --spins 0 | diff - out
