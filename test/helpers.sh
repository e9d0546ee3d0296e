# What the scripts here share. Each reads it with `.`, and it has no #! so that it isn't run itself.

orchard="$(dirname "$0")/../machines/orchard.reels"
harbor="$(dirname "$0")/../machines/harbor.reels"

expect_equal() { [ "$2" = "$3" ] || { echo "$1: expected $3, but got $2"; exit 1; }; }

# Expects each row under this heading of the file out to be within four standard errors of its odds.
expect_check_to_agree() {
  sed -n "/^$1/,/^\$/p" out | tail -n +3 | awk '
    NF > 0 { rows += 1; if ($NF > 4 || $NF < -4) { print "far from the odds: " $0; exit 1 } }
    END { if (rows == 0) { print "no odds were checked"; exit 1 } }'
}
