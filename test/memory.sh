#!/bin/sh
# Beyond the chromosomes, memory follows the pairs that are active at once, sifted or not.
set -eu
. "$(dirname "$0")/helpers"
need_gnu_time

# Takes the options of generate, those of find, and the bytes that each live run may cost.
check() {
  "$PROGRAM" generate $1 > in
  options=$2 run_bytes=$3

  # 16 MB is for a batch's spare room for leads. One core's peak is steady.
  check_on_cores 1 16000 1

  # As much again is for the other cores' heaps. Each keeps some of what's freed, more or less by
  # which jobs it happens to get, so the lowest of a few tries counts.
  check_on_cores 4 32000 4
}

# Takes the number of cores, the KB that a search may take besides its runs, and the most tries.
check_on_cores() {
  export STET_CORES=$1

  # The same input with nothing to search shows what reading it takes on this machine.
  measure cksum find in -l 4000000000
  floor=$kb
  for _ in $(seq "$3"); do
    measure_both_ways "$options"
    limit=$((floor + $2 + runs * run_bytes / 1024))
    echo "$options, cores=$1: $stats_kb KB with --stats and $kb KB without, for $runs runs," \
      "of at most $limit KB"
    if [ "$stats_kb" -le "$limit" ] && [ "$kb" -le "$limit" ]; then return; fi
  done

  fail "that's too much memory"
}

# Many times more segments end in a usual batch than there are pairs active at once.
check "-n 1500 --sites 50000 --founders 3 --stretch 1500" "-g 100000" 110
check "-n 400 --sites 400000 --founders 3 --stretch 600" "-g 100000 -l 500" 110

# Many matches are alive at the end of each batch, and nearly none becomes a segment.
check "-n 2000 --sites 30000 --founders 30" "-m 40 -l 5000" 50
check "-n 1000 --sites 30000 --founders 30" "-m 40 -l 5000 -w 16" 50
