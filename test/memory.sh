#!/bin/sh
# Beyond the chromosomes, memory follows the pairs that are active at once, sifted or not.
set -eu
. "$(dirname "$0")/helpers"
need_gnu_time

# Takes the options of generate, those of find, and the bytes that each live run may cost.
check() {
  "$PROGRAM" generate $1 > in

  for cores in 1 4; do
    export STET_CORES=$cores

    # The same input with nothing to search shows what reading it takes on this machine.
    measure cksum find in -l 4000000000
    floor=$kb
    measure_both_ways "$2"

    # 16 MB is for a batch's spare room for leads. Each further core has a heap that keeps some of
    # what's freed, more or less by which jobs it happens to get. Only one core's peak is steady.
    limit=$((floor + 16000 + runs * $3 / 1024 + 12000 * (cores - 1)))
    echo "$*, cores=$cores: $stats_kb KB with --stats and $kb KB without, for $runs runs," \
      "of at most $limit KB"
    [ "$stats_kb" -le "$limit" ] && [ "$kb" -le "$limit" ] || fail "that's too much"
  done
}

# Many times more segments end in a usual batch than there are pairs active at once.
check "-n 1500 --sites 50000 --founders 3 --stretch 1500" "-g 100000" 110
check "-n 400 --sites 400000 --founders 3 --stretch 600" "-g 100000 -l 500" 110

# Many matches are alive at the end of each batch, and nearly none becomes a segment.
check "-n 2000 --sites 30000 --founders 30" "-m 40 -l 5000" 50
check "-n 1000 --sites 30000 --founders 30" "-m 40 -l 5000 -w 16" 50
