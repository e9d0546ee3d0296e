#!/bin/sh
# Tests the exit codes of the built program, $PROGRAM. It runs in an empty folder.
set -eu

# Runs a command, saves what it prints in the files out and err, and checks its exit code.
expect_exit() {
  expected_code=$1
  shift
  code=0
  "$@" > out 2> err || code=$?
  if [ "$code" != "$expected_code" ]; then
    echo "$*: expected exit code $expected_code, but got $code: $(cat err)"
    exit 1
  fi
}

expect_text() {
  grep -qF -- "$2" "$1" || { echo "expected '$2' in $1, but got: $(cat "$1")"; exit 1; }
}

expect_exit 2 "$PROGRAM" missing
expect_text err 'no such file or folder'

expect_exit 0 "$PROGRAM" --help
expect_text out usage

printf 'reel a b\nprize 1 a\n' > coin.reels
expect_exit 1 "$PROGRAM" coin.reels --miss 1
expect_text err 'a reel jammed'

# A jam also stops the cores that are planning ahead.
expect_exit 1 "$PROGRAM" coin.reels --miss 2 --spins 9000000000000000000
expect_text err 'a reel jammed'

expect_exit 0 "$PROGRAM" coin.reels --spins 100 --seed 5 --miss 500
mv out first
expect_exit 0 "$PROGRAM" coin.reels --spins 100 --seed 5 --miss 500
diff first out

if [ -w /dev/full ]; then
  code=0
  "$PROGRAM" coin.reels > /dev/full 2> err || code=$?
  [ "$code" = 3 ] || { echo "expected exit code 3 for lost output, but got $code"; exit 1; }
fi
