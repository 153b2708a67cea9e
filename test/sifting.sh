#!/bin/sh
# Sifting finds just what a run for every match does, which is how --stats searches, with large
# allowances and long segments.
set -eu

compare() {
  "$PROGRAM" find in --stats $1 > expected 2> stats
  [ "$(wc -l < expected)" -gt 20 ] || { echo "$1: too few segments: $(cat stats)"; exit 1; }
  "$PROGRAM" find in $1 | cmp expected -
}

# Each planted segment has about as many errors as are allowed, among long mosaics' chance matches.
for errors in 5 20 40 63; do
  "$PROGRAM" generate -n 100 --sites 300000 --founders 15 --stretch 8000 \
    --planted 50 --planted-length 70000 --errors $errors > in
  for options in "-l 70000" "-l 20000" "-l 14000 -w 50" "-l 9000 -w 24" "-l 30000 -w 32 -g 7"; do
    compare "-m $errors $options"
  done
done
