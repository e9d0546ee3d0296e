#!/bin/sh
# Runs the built program, $PROGRAM, at full size. It runs in an empty folder.
set -eu
. "$(dirname "$0")/helpers.sh"

# Prints the number at the end of the line of the file out that begins with these words.
total() { grep "^$1" out | awk '{ gsub(",", "", $NF); print $NF }'; }

# A million spins with good motors.
"$PROGRAM" "$orchard" > out
expect_equal 'odds' "$(grep '^Tokens paid' out)" 'Tokens paid per token played: 5,021 / 8,000'
expect_equal 'landings' "$(total 'Spins that landed')" 1000000
expect_equal 'missed steps' "$(total 'Missed steps')" 0
expect_equal 'paid out' "$(total 'Tokens out')" "$(total 'Tokens won')"
expect_check_to_agree 'ODDS CHECK'

# A million with worn ones, and the whole fault log.
"$PROGRAM" "$orchard" --miss 20000 --faults 1000000 > out
void=$(total 'Void spins')
[ "$void" -gt 20000 ] || { echo "only $void spins were void"; exit 1; }
expect_equal 'spins' $(($(total 'Spins that landed') + void)) 1000000
expect_equal 'refunds in the log' "$(grep -c 'its token was returned' out)" "$void"
expect_equal 'paid out' "$(total 'Tokens out')" $(($(total 'Tokens won') + void))
expect_check_to_agree 'ODDS CHECK'

# The spins that weren't void were the games that good motors play.
games() { sed -n '/^ODDS CHECK/,/^$/p; /^Spins with a hold/,/^Return/p' out | tr -s ' '; }
worn_games=$(games)
"$PROGRAM" "$orchard" --spins $((1000000 - void)) > out
expect_equal 'games' "$worn_games" "$(games)"

# Services put an end to the void spins, and change no game.
"$PROGRAM" "$orchard" --miss 20 --service 5 > out
expect_equal 'void spins' "$(total 'Void spins')" 5
expect_equal 'motors' "$(total 'Motors replaced')" 3
serviced_games=$(games)
"$PROGRAM" "$orchard" --spins 999995 > out
expect_equal 'games' "$serviced_games" "$(games)"

# Sample spins are played one at a time, so this compares those with batches, over rare services.
serviced_harbor() {
  "$PROGRAM" "$harbor" --spins 100000 --miss 20000 --service 3 --faults 999999 --samples "$1" > out
  expect_equal 'motors' "$(total 'Motors replaced')" "$(grep -c 'has a new motor' out)"
  grep -q 'back in service' out
  sed -n '/^FAULT LOG/,$p' out > "$2"
}

serviced_harbor 0 batched
serviced_harbor 100000 singly
cmp batched singly

# Ten reels of 100 symbols, and 900 prizes for runs of 2 to 10 from the left. A run of two or more
# comes up in 1 of 100 outcomes.
awk 'BEGIN {
  for (reel = 0; reel < 10; reel++) {
    line = "reel"; for (s = 0; s < 100; s++) line = line " s" s; print line
  }
  for (s = 0; s < 100; s++) for (run = 2; run <= 10; run++) {
    line = "prize " run
    for (reel = 0; reel < 10; reel++) line = line (reel < run ? " s" s : " *")
    print line
  }
  print "hold 50% 9"; print "nudge 50% 20"
}' > wide.reels
"$PROGRAM" wide.reels --spins 2000 > out
expect_equal 'wins' "$(grep -m 1 '^Any prize' out | awk '{ print $3 }')" 1,000,000,000,000,000,000
expect_equal 'landings' "$(total 'Spins that landed')" 2000

# These checksums are of all that a build printed which sent every reel pulse on its own.
expect_checksum() {
  checksum=$1
  shift
  "$PROGRAM" "$@" > out
  expect_equal "checksum of $*" "$(cksum < out | awk '{ print $1 }')" "$checksum"
}

expect_checksum 2141656678 "$orchard" --faults 999999
expect_checksum 2666844406 "$orchard" --faults 999999 --miss 20000
expect_checksum 3847941365 "$harbor" --faults 999999
expect_checksum 2126291493 "$harbor" --faults 999999 --miss 20000
expect_checksum 3319380402 "$harbor" --spins 50001 --seed 7 --miss 300 --samples 9000
expect_checksum 1720317774 wide.reels --spins 20000 --miss 100000

# The cores plan batches at the same time, and take turns at the cabinet.
for cores in 1 2 7; do
  export STET_CORES=$cores
  expect_checksum 3763428097 "$harbor" --spins 300000 --miss 20000
done
