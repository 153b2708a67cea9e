#!/bin/sh
# Panels on which sifting is far more work than a run for every match. slow/times.sh has them at
# full size.
set -eu
. "$(dirname "$0")/helpers"
. "$(dirname "$0")/timing"

# Duplicated samples, and close relatives.
"$PROGRAM" generate -n 200 --sites 1000000 --founders 20 | with_copies 85 > in
time_relatives "-l 300"
"$PROGRAM" generate -n 520 --sites 500000 --founders 7 --stretch 200000 > in
time_find "-l 300"

# A large allowance.
"$PROGRAM" generate -n 300 --sites 1000000 --founders 2 --planted 10 --planted-length 50000 \
  --errors 30 > in
time_relatives "-m 60 -l 20000"
time_find "-m 20 -l 10000"

exit $late
