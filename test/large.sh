#!/bin/sh
# Runs large populations through the built program, and compares its answers with what was planted.
set -eu
. "$(dirname "$0")/helpers"

rows() { tail -n +2 "$1" | sort; }

# 200 million pairs, with short matches everywhere. Exactly the planted segments are found.
"$PROGRAM" generate -n 20000 --sites 20000 --founders 1000 --planted 2000 --truth truth |
  "$PROGRAM" find --mismatches 0 --min-length 3000 --stats > found 2> err
rows truth > expected
[ "$(wc -l < expected)" -eq 2000 ] || fail "the truth file is incomplete"
rows found | diff expected -
[ "$(peak_runs)" -lt 200000 ] || fail "over one pair in 1,000 was active: $(cat err)"

# With errors inside the allowance, each planted pair is found once. An error in the first or last
# whole window, or outside those, cuts an end short, but three can take under five windows off.
"$PROGRAM" generate -n 5000 --sites 20000 --planted 2000 --errors 3 --truth truth > in
"$PROGRAM" find in --mismatches 3 > found
rows truth > expected
rows found | paste expected - | awk '
  $1 != $7 || $2 != $8 || $9 < $3 || $10 > $4 || $11 <= $5 - 5 * 64 || $12 > 3 { print; bad = 1 }
  END { exit bad }'

# The rows come in the same order on every run, whatever the threads do.
"$PROGRAM" find in --mismatches 3 | cmp found -

# When everyone is the same, every window is crowded, and none of the 5 billion pairs is tracked.
"$PROGRAM" generate -n 100000 --sites 1000 --founders 1 | "$PROGRAM" find -l 1 --stats > found 2> err
grep -qx 'samples=100000 sites=1000 segments=0 peak_runs=0' err || fail "a crowd: $(cat err)"

# Short windows are crowded by chance alone, which hides every planted pair.
"$PROGRAM" generate -n 40000 --planted 100 | "$PROGRAM" find -w 8 > found 2> err
[ -z "$(rows found)" ] || fail "a crowd started a match"
echo 'segments: warning: every window is crowded in 40000 of the chromosomes, first s1' | diff - err

# Two chromosomes as long as the longest human one.
"$PROGRAM" generate -n 2 --sites 250000000 --planted 1 --planted-length 100000000 --truth truth |
  "$PROGRAM" find > found
rows truth > expected
rows found | diff expected -

# Twins with an error in every 100 sites, and an allowance for them all, are one segment. Only the
# matches in its first 2,000 sites need runs, and 16 is as many as fit there.
"$PROGRAM" generate -n 2 --sites 16000000 --planted 1 --planted-length 16000000 --errors 160000 |
  "$PROGRAM" find --mismatches 1000000 --stats > found 2> err
[ "$(rows found | cut -f 3-)" = "$(printf '26\t16000000\t15999974\t118630')" ] || fail "$(cat found)"
[ "$(peak_runs)" -le 16 ] || fail "runs piled up for one pair: $(cat err)"

# A file of several pieces, with many relatives. Sifting changes no row, whether or not crowds get in
# its way.
"$PROGRAM" generate -n 4000 --sites 20000 --founders 100 --stretch 1500 > in
for options in "" "-w 32 -m 3" "-w 50 -m 2 -l 1500" "-g 45" "-g 20"; do
  expect_same_rows "$options" 100
done

# A pipe, which is read in order, gives the same.
cat in | "$PROGRAM" find -g 20 | cmp expected -

# Output that's lost while the search goes on is an error.
expect_exit 3 find in > /dev/full

# A bad line in the last piece has its number, and nothing is printed.
echo 's1 0' >> in
expect_exit 1 find in > found
[ ! -s found ] || fail "rows were printed, though a line is bad"
grep -qx 'segments: line 4001: an earlier chromosome has the same name' err || fail "$(cat err)"
