#!/bin/sh
# The panels of test/times.sh at full size. It needs 4 GB of disk and an idle machine. Run it from
# the project's top, after `stet build`.
set -eu
PROGRAM=$PWD/tmp/main SKIP_FILE=/dev/stderr is_alone=yes
. test/helpers
. test/timing
folder=$(mktemp -d)
trap 'rm -r "$folder"' EXIT
cd "$folder"

# Duplicated samples, and close relatives.
"$PROGRAM" generate -n 1000 --sites 2000000 --founders 100 | with_copies 85 > in
time_relatives "-l 300"
"$PROGRAM" generate -n 4000 --sites 1000000 --founders 52 --stretch 200000 > in
time_relatives "-l 300"
time_find ""

# A large allowance.
"$PROGRAM" generate -n 300 --sites 8000000 --founders 2 --planted 10 --planted-length 50000 \
  --errors 30 > in
time_relatives "-m 60 -l 20000"
time_relatives "-m 20 -l 10000"
"$PROGRAM" generate -n 2000 --sites 1000000 --planted 1000 --planted-length 1000000 \
  --errors 1000 > in
time_find "-m 60 -l 100000"

exit $late
