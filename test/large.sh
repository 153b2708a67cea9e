#!/bin/sh
# Runs large populations through the built program, and compares its answers with what was planted.
set -eu

fail() { echo "$1"; exit 1; }
rows() { tail -n +2 "$1" | sort; }
peak_runs() { sed 's/.*peak_runs=//' stats; }

# 200 million pairs, with short matches everywhere. Exactly the planted segments are found.
"$PROGRAM" generate -n 20000 --sites 20000 --founders 1000 --planted 2000 --truth truth |
  "$PROGRAM" find --mismatches 0 --min-length 3000 --stats > found 2> stats
rows truth > expected
[ "$(wc -l < expected)" -eq 2000 ] || fail "the truth file is incomplete"
rows found | diff expected -
[ "$(peak_runs)" -lt 200000 ] || fail "over one pair in 1,000 was active: $(cat stats)"

# With errors inside the allowance, each planted pair is found once. An error in the first or last
# whole window, or outside those, cuts an end short, but three can take under five windows off.
"$PROGRAM" generate -n 5000 --sites 20000 --planted 2000 --errors 3 --truth truth > in
"$PROGRAM" find in --mismatches 3 > found
rows truth > expected
rows found | paste expected - | awk '
  $1 != $7 || $2 != $8 || $9 < $3 || $10 > $4 || $11 <= $5 - 5 * 64 || $12 > 3 { print; bad = 1 }
  END { exit bad }'

# The rows come in the same order on every run, whatever the threads do.
"$PROGRAM" find in --mismatches 3 | cmp found -

# When everyone is the same, every window is crowded, and none of the 5 billion pairs is tracked.
"$PROGRAM" generate -n 100000 --sites 1000 --founders 1 | "$PROGRAM" find -l 1 --stats > found 2> stats
grep -qx 'samples=100000 sites=1000 segments=0 peak_runs=0' stats || fail "a crowd: $(cat stats)"

# Two chromosomes as long as the longest human one.
"$PROGRAM" generate -n 2 --sites 250000000 --planted 1 --planted-length 100000000 --truth truth |
  "$PROGRAM" find > found
rows truth > expected
rows found | diff expected -
