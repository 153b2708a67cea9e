#!/bin/sh
# Sifting finds just what a run for every match does, which is how --stats searches, with large
# allowances and long segments.
set -eu
. "$(dirname "$0")/helpers"

# Each planted segment has about as many errors as are allowed, among long mosaics' chance matches.
for errors in 5 20 40 63; do
  "$PROGRAM" generate -n 100 --sites 300000 --founders 15 --stretch 8000 \
    --planted 50 --planted-length 70000 --errors $errors > in
  for options in "-l 70000" "-l 20000" "-l 14000 -w 50" "-l 9000 -w 24" "-l 30000 -w 32 -g 7"; do
    expect_same_rows "-m $errors $options" 20
  done
done
