#!/bin/sh
# The panels of test/times.sh at full size, by the clock on the wall. It needs 4 GB of disk and an
# idle machine. Run it from the project's top, after `stet build`.
set -eu
PROGRAM=$PWD/tmp/main SKIP_FILE=/dev/stderr clock=%e
. test/timing
folder=$(mktemp -d)
trap 'rm -r "$folder"' EXIT
cd "$folder"

# Duplicated samples, and close relatives.
"$PROGRAM" generate -n 1000 --sites 2000000 --founders 100 | with_copies 85 > in
compare_relatives "-l 300"
"$PROGRAM" generate -n 4000 --sites 1000000 --founders 52 --stretch 200000 > in
compare_relatives "-l 300"
compare ""

exit $late
