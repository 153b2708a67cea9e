#!/bin/sh
# Beyond the chromosomes, memory follows the pairs that are active at once, sifted or not.
set -eu

[ -x /usr/bin/time ] || { echo "it needs GNU time, to measure memory" > "$SKIP_FILE"; exit 0; }

# Finds the segments with these options, and sets $sum to their checksum and $kb to the peak memory.
measure() {
  sum=$(STET_CORES=$cores /usr/bin/time -f %M -o peak "$PROGRAM" find in $1 2> stats | cksum)
  kb=$(cat peak)
}

# Takes the options of generate, those of find, and the bytes that each live run may cost.
check() {
  "$PROGRAM" generate $1 > in

  for cores in 1 4; do
    # The same input with nothing to search shows what reading it takes on this machine.
    measure "-l 4000000000"
    floor=$kb
    measure "$2 --stats"
    expected=$sum unsifted=$kb runs=$(sed 's/.*peak_runs=//' stats)
    measure "$2"
    [ "$sum" = "$expected" ] || { echo "$2: sifting changed the rows"; exit 1; }

    # 16 MB is for a batch's spare room for leads. Each further core has a heap that keeps some of
    # what's freed, more or less by which jobs it happens to get. Only one core's peak is steady.
    limit=$((floor + 16000 + runs * $3 / 1024 + 12000 * (cores - 1)))
    echo "$*, cores=$cores: $unsifted KB with --stats and $kb KB without, for $runs runs," \
      "of at most $limit KB"
    [ "$unsifted" -le "$limit" ] && [ "$kb" -le "$limit" ] || exit 1
  done
}

# Many times more segments end in a usual batch than there are pairs active at once.
check "-n 1500 --sites 50000 --founders 3 --stretch 1500" "-g 100000" 110
check "-n 400 --sites 400000 --founders 3 --stretch 600" "-g 100000 -l 500" 110

# Many matches are alive at the end of each batch, and nearly none becomes a segment.
check "-n 2000 --sites 30000 --founders 30" "-m 40 -l 5000" 50
check "-n 1000 --sites 30000 --founders 30" "-m 40 -l 5000 -w 16" 50
